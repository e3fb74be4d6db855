// Money that the player's choices raised buys meals when a fallback of the same kind comes up.

import ../harvest { advance }
import ../farm/hindsight { Effect, later_costs }
import ../farm/household { FoodFallback, Household }
import ../farm/units { Money }
import ../farm/week { Choice, Week }
import ./village { food_found, herd_of, home_with, simple_week, with_grain_at }

// All of its 20 kg are seed.
fn bare_home(food_fallbacks: [FoodFallback], cash: Money = 0) -> Household {
  Household { ..home_with(20, 20, cash), food_fallbacks }
}

// Meals cost 800, all the paid work earns 900, and a goat of 20 kg fetches 2,500.
fn week_buying_meals(choices: [Choice]) -> Week {
  var week = with_grain_at(simple_week(choices, food: 20), buy: 40, sell: 20)
  week.market.work_on_offer = 9
  week
}

test "chosen wages buy meals before the seed is eaten" {
  outcome =
    advance(bare_home([:work_for_wages, :eat_seed]), week_buying_meals([:work_for_wages(9)]))
  expect outcome.report.seed_eaten == 0 and outcome.report.grain.bought == 20
  expect outcome.household.cash == 100
  expect food_found(outcome) == [(:work_for_wages, 20)]
}

test "choosing to work isn't blamed for eaten seed" {
  costs =
    later_costs(bare_home([:work_for_wages, :eat_seed]), [week_buying_meals([:work_for_wages(9)])])
  expect costs.map(later => later.effect) == [Effect { wages: 100, cost: -100 }]
}

test "the family works only for what its chosen wages don't cover" {
  outcome =
    advance(bare_home([:work_for_wages, :eat_seed]), week_buying_meals([:work_for_wages(3)]))
  expect outcome.done == [3] and outcome.report.days.wages == 8
  expect outcome.report.seed_eaten == 0 and outcome.report.grain.bought == 20
  expect outcome.household.cash == 0
  expect food_found(outcome) == [(:work_for_wages, 20)]
}

test "a goat that the player sold spares the other" {
  home = Household { ..bare_home([:sell_goats, :eat_seed]), herd: herd_of([20_000; 2]) }
  outcome = advance(home, week_buying_meals([:sell_goats(1)]))
  expect outcome.report.grain.bought == 20 and outcome.household.store.seed == 20
  expect outcome.household.herd.goats.size == 1 and outcome.household.cash == 1700
  expect food_found(outcome) == [(:sell_goats, 20)]
}

test "a chosen loan buys meals before it pays a bill" {
  var week = Week { ..week_buying_meals([:borrow(1000)]), bill: 1000 }
  week.market.credit_limit = 1000
  outcome = advance(bare_home([:borrow, :eat_seed]), week)
  expect outcome.report.seed_eaten == 0 and outcome.report.grain.bought == 20
  expect outcome.report.cash.bills_paid == 200 and outcome.household.unpaid_bills == 800
  expect outcome.household.cash == 0 and outcome.household.debt == 1000
}

test "other choices are paid from other cash first" {
  home = Household { ..bare_home([:work_for_wages, :eat_seed], cash: 500), debt: 1000 }
  outcome = advance(home, week_buying_meals([:work_for_wages(9), :repay(1000)]))
  expect outcome.report.seed_eaten == 10 and outcome.report.grain.bought == 10
  expect outcome.household.cash == 0
}

test "a fallback that's ranked twice frees its money once" {
  var week = week_buying_meals([:work_for_wages(3)])
  week.market.work_on_offer = 3
  outcome = advance(bare_home([:work_for_wages, :work_for_wages, :eat_seed], cash: 500), week)
  expect outcome.report.seed_eaten == 13 and outcome.report.grain.bought == 7
  expect outcome.household.cash == 520
  expect food_found(outcome) == [(:work_for_wages, 7), (:eat_seed, 13)]
}

test "wages that are ranked behind the seed don't save it" {
  home = bare_home([:borrow, :eat_seed, :work_for_wages])
  outcome = advance(home, week_buying_meals([:work_for_wages(9)]))
  expect outcome.report.seed_eaten == 20 and outcome.household.cash == 900
  expect food_found(outcome) == [(:eat_seed, 20)]
}

test "nobody goes hungry with chosen wages in hand" {
  outcome = advance(bare_home([:work_for_wages]), week_buying_meals([:work_for_wages(9)]))
  expect outcome.report.hunger.unmet == 0 and outcome.household.cash == 100
}

test "freed money that buys nothing has no step, and a later fallback adds to it" {
  var week = week_buying_meals([:borrow(30)])
  week.market.credit_limit = 30
  week.market.work_on_offer = 1
  outcome = advance(bare_home([:borrow, :work_for_wages, :eat_seed]), week)
  expect food_found(outcome) == [(:work_for_wages, 3), (:eat_seed, 17)]
  expect outcome.household.cash == 10
}

test "what a chosen sale of grain raised waits for spend_cash" {
  home = Household { ..home_with(50, seed: 20), food_fallbacks: [:work_for_wages, :spend_cash] }
  var week = week_buying_meals([:sell_grain(30), :work_for_wages(2)])
  week.market.work_on_offer = 2
  expect food_found(advance(home, week)) == [(:work_for_wages, 5), (:spend_cash, 15)]
}

test "change from last week's goat waits for spend_cash" {
  home = Household { ..bare_home([:sell_goats, :eat_seed]), herd: herd_of([20_000]) }
  first = advance(home, week_buying_meals([:sell_goats(1)]))
  second = advance(first.household, week_buying_meals([]))
  expect food_found(second) == [(:eat_seed, 20)] and second.household.cash == 1700
}
