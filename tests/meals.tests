import ../harvest { advance }
import ../farm/field { Crop, Field }
import ../farm/household { FoodFallback, Household }
import ../farm/report { DayBook, Hunger }
import ../farm/week { Week }
import ./village { food_found, herd_of, home_with, millet, simple_week, week_with }

// It has 2 kg of spare grain for 20 kg of meals.
fn poor_home(food_fallbacks: [FoodFallback]) -> Household {
  Household { ..home_with(42, seed: 40, cash: 100), herd: herd_of([7000]), food_fallbacks }
}

fn lean_week() -> Week {
  var week = Week { ..week_with([]), kin_grain: 2 }
  week.family.can_cut = 3
  week.family.hunger_toll = 5000
  week.market.work_on_offer = 2
  week.market.credit_limit = 50
  week
}

test "seed that's ranked last is eaten after everything else" {
  expect food_found(advance(poor_home(FoodFallback.all), lean_week())) == [
    (:spend_cash, 3),
    (:work_for_wages, 5),
    (:sell_goats, 2),
    (:borrow, 2),
    (:ask_kin, 2),
    (:eat_less, 3),
    (:eat_seed, 1),
  ]
}

test "seed that's ranked first spares everything else" {
  week = Week { ..lean_week(), choices: [:rank_food_fallbacks(FoodFallback.all.reversed())] }
  expect food_found(advance(poor_home(FoodFallback.all), week)) == [(:eat_seed, 18)]
}

test "the week's last ranking is the one in force, and it's kept" {
  week = Week {
    ..lean_week(),
    choices: [:rank_food_fallbacks([:eat_seed]), :rank_food_fallbacks([:ask_kin, :eat_less])],
  }

  home = poor_home(FoodFallback.all)
  expect food_found(advance(home, week)) == [(:ask_kin, 2), (:eat_less, 3)]
  expect advance(home, week).household.food_fallbacks == [:ask_kin, :eat_less]
}

test "an empty ranking replaces the old one" {
  week = Week { ..lean_week(), choices: [:rank_food_fallbacks([])] }
  expect advance(poor_home(FoodFallback.all), week).report.hunger == Hunger { unmet: 18 }
}

test "a reserve that's set in a lean week is eaten last, and only as far as it's needed" {
  home = Household { ..home_with(30), food_fallbacks: [:ask_kin, :eat_seed] }
  week = Week { ..lean_week(), choices: [:reserve_seed(25), :sell_grain(99)] }
  expect food_found(advance(home, week)) == [(:ask_kin, 2), (:eat_seed, 18)]
  expect advance(home, week).household.store.seed == 7

  kept = advance(Household { ..home, food_fallbacks: [:ask_kin] }, week)
  expect kept.household.store.seed == 25 and kept.report.hunger.unmet == 18
}

test "a fallback that's ranked twice gives no more" {
  home = poor_home([:ask_kin, :eat_less, :ask_kin, :eat_less])
  expect food_found(advance(home, lean_week())) == [(:ask_kin, 2), (:eat_less, 3)]
}

test "a fallback that's ranked ahead of the cash leaves the cash alone" {
  home = Household { ..poor_home([:sell_goats, :spend_cash]), herd: herd_of([25_000; 4]) }
  outcome = advance(home, lean_week())
  expect outcome.report.goats.sold == 3
  expect outcome.household.cash == 100 + 750 - 18 * 30
}

test "nothing is sold or borrowed for grain that the market doesn't have" {
  var week = lean_week()
  week.market.grain_on_sale = 3
  outcome = advance(poor_home(FoodFallback.all), week)
  expect outcome.report.seed_eaten == 10
  expect outcome.report.goats.sold == 0 and outcome.report.days.wages == 0
  expect outcome.household.debt == 0
}

test "a fallback that raised too little for a kilogram is still reported" {
  fallback = each(FoodFallback.sell_goats, FoodFallback.work_for_wages, FoodFallback.borrow)
  var week = lean_week()
  week.market.grain.buy = 150
  home = poor_home([fallback, :ask_kin])
  expect advance(home, week).household.cash > home.cash
  expect food_found(advance(home, week)) == [(fallback, 0), (:ask_kin, 2)]
}

test "working for food takes days from the weeding" {
  crop = Crop { sown: 20, expected: 600, weeks_left: 3, weeds: 6 }
  var home = poor_home([:work_for_wages])
  home.fields = [Field { plot: millet, stage: :growing(crop) }]
  expect advance(home, week_with([])).report.days == DayBook { wages: 8, weeding: 2, idle: 0 }
}

test "meals come before bills" {
  outcome = advance(poor_home([:spend_cash]), Week { ..lean_week(), bill: 100 })
  expect outcome.report.grain.bought == 3 and outcome.household.unpaid_bills == 90
}

test "what's left from a goat that's sold for a bill buys no meals until the next week" {
  home = Household {
    ..home_with(0),
    herd: herd_of([20_000]),
    food_fallbacks: [:spend_cash],
    bill_fallbacks: [:sell_goats],
  }

  first = advance(home, Week { ..simple_week(food: 20), bill: 100 })
  expect first.report.hunger == Hunger { unmet: 20 }
  expect first.report.goats.sold == 1 and first.household.cash == 2400

  second = advance(first.household, simple_week(food: 20))
  expect food_found(second) == [(:spend_cash, 20)] and second.household.cash == 1900
}

test "seed that isn't ranked is kept, even though the family goes hungry" {
  hungry = advance(poor_home([:eat_less]), lean_week())
  expect hungry.report.hunger == Hunger { cut: 3, unmet: 15 }
  expect hungry.household.store.seed == 40
}
