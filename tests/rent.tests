// Rent in grain. A rent that's out of range is tested in hosts/rust/tests/calls.rs, since only a
// caller in Rust can give one.

import ../harvest { advance }
import ../farm/bills { BillStep, ForcedSale }
import ../farm/dues { Due, DueLine }
import ../farm/field { Field }
import ../farm/hindsight { Effect, compare, later_costs }
import ../farm/household { FoodFallback, Household }
import ../farm/report { CashBook, GrainBook, RentBook }
import ../farm/store { Lot }
import ../farm/week { Week }
import ./village { herd_of, home_with, millet, simple_week, with_grain_at }

test "rent is handed over from the store, and costs what that grain is worth" {
  week = simple_week(food: 20, rent: 30)
  outcome = advance(home_with(100), week)
  expect outcome.report.grain == GrainBook { eaten: 20, given: 30 }
  expect outcome.report.rent == RentBook { handed_over: 30 }
  expect outcome.household.store.total() == 50 and outcome.household.unpaid_bills == 0
  expect compare(home_with(100), [week], [simple_week(food: 20)]) == [Effect { cost: 600 }]
}

test "meals come first, and the rest of the rent waits as a bill at that week's price" {
  first = advance(home_with(100), simple_week(food: 20, rent: 90))
  expect first.report.grain == GrainBook { eaten: 20, given: 80 }
  expect first.report.rent == RentBook { handed_over: 80, charged: 250 }
  expect first.household.unpaid_bills == 250

  second = advance(first.household, with_grain_at(simple_week(), buy: 50, sell: 20))
  expect second.report.rent == RentBook {} and second.household.unpaid_bills == 250
}

test "rent takes the oldest grain, and is booked with what the player gave" {
  var home = home_with(0)
  older = Lot { kg: 40, weeks_old: 10 }
  newer = Lot { kg: 60, weeks_old: 2 }
  home.store.lots = [older, newer]
  if each(false, true) { home.store.lots.reverse() }

  outcome = advance(home, simple_week([:give_grain(10)], rent: 50))
  expect outcome.done == [10] and outcome.report.rent == RentBook { handed_over: 50 }
  expect outcome.report.grain == GrainBook { given: 60 }
  expect outcome.household.store.lots == [Lot { kg: 40, weeks_old: 3 }]
}

test "rent can be paid from the week's harvest" {
  home = Household { ..home_with(0), fields: [Field { plot: millet, stage: :ripe(200) }] }
  outcome = advance(home, simple_week(rent: 120))
  expect outcome.report.days.harvesting == 4
  expect outcome.report.rent == RentBook { handed_over: 120 }
  expect outcome.household.store.total() == 80
}

test "rent is handed over before grain is sold for a due" {
  home = Household { ..home_with(100), bill_fallbacks: [:sell_grain, :work_for_wages] }
  outcome = advance(home, simple_week(dues: [Due { label: 1, amount: 1000 }], rent: 70))
  expect outcome.report.rent == RentBook { handed_over: 70 }
  expect outcome.bill_steps == [
    BillStep { fallback: :sell_grain, raised: 600 },
    BillStep { fallback: :work_for_wages, raised: 400 },
  ]

  expect outcome.report.grain.sold == 30 and outcome.report.days.wages == 4
  expect outcome.report.dues == [DueLine { label: 1, fee: 0, paid: 1000, left: 0 }]
}

test "the charge is raised and paid with the plain bills, in the same week" {
  home = Household { ..home_with(0, cash: 300), bill_fallbacks: [:work_for_wages] }
  report = advance(home, simple_week(rent: 20)).report
  expect report.grain == GrainBook {} and report.rent == RentBook { charged: 500 }
  expect report.days.wages == 2 and report.cash == CashBook { wages: 200, bills_paid: 500 }
}

test "grain that's sold cheap is charged for dear when the rent comes" {
  dear = with_grain_at(simple_week(rent: 60), buy: 50, sell: 40)
  weeks = [simple_week([:sell_grain(100)]), dear]
  second = advance(advance(home_with(100), weeks[0]).household, weeks[1])
  expect second.report.rent == RentBook { charged: 3000 }
  expect second.report.cash.bills_paid == 2000 and second.household.unpaid_bills == 1000
  expect later_costs(home_with(100), weeks).map(later => later.effect)
    == [Effect { cost: 2600, grain_sold: 100, earned_from_grain: 2000 }]
}

test "the landlord leaves the seed, unless the player releases it" {
  home = Household { ..home_with(100, seed: 40), food_fallbacks: [:eat_seed] }
  kept = advance(home, simple_week(rent: 70))
  expect kept.report.rent == RentBook { handed_over: 60, charged: 250 }
  expect kept.household.store.seed == 40 and kept.household.store.total() == 40

  released = advance(home, simple_week([:reserve_seed(0)], rent: 70))
  expect released.report.rent == RentBook { handed_over: 70 }
}

test "seed from the week's crop is safe from the landlord only if the player harvests first" {
  home = Household { ..home_with(0), fields: [Field { plot: millet, stage: :ripe(200) }] }
  missed = advance(home, simple_week([:reserve_seed(40)], food: 20, rent: 180))
  expect missed.done == [0] and missed.report.rent == RentBook { handed_over: 180 }
  expect missed.household.store.total() == 0

  kept = advance(home, simple_week([:harvest(0, 1), :reserve_seed(40)], food: 20, rent: 180))
  expect kept.done == [1, 40] and kept.report.rent == RentBook { handed_over: 140, charged: 1000 }
  expect kept.household.store.seed == 40 and kept.household.store.total() == 40
}

test "a reserve of any size is safe from a landlord and a creditor, until it's released" {
  pressing = Due { label: 1, amount: 2000, patience: 0 }
  first = advance(home_with(1000), simple_week([:reserve_seed(1000)], dues: [pressing], rent: 300))
  expect first.report.grain == GrainBook {} and first.report.rent == RentBook { charged: 7500 }

  second = advance(first.household, simple_week([:reserve_seed(0)]))
  expect second.forced_sale == ForcedSale { grain: 100 }
  expect second.household.dues.is_empty() and second.household.unpaid_bills == 7500
}

test "the player can buy grain for the rent, but no fallback finds any" {
  home = Household { ..home_with(0, cash: 1000), food_fallbacks: FoodFallback.all }
  outcome =
    advance(home, Week { ..simple_week(rent: 30), kin_grain: 50, choices: [:buy_grain(10)] })
  expect outcome.report.rent == RentBook { handed_over: 10, charged: 500 }
  expect outcome.report.grain == GrainBook { bought: 10, given: 10 }
  expect outcome.food_steps.is_empty()
}

test "no rent is carried over in grain" {
  owing = advance(home_with(100, seed: 100), simple_week(rent: 30)).household
  next = advance(owing, simple_week([:reserve_seed(0)])).household
  expect next.store.spare() == 100 and next.unpaid_bills == 750
}

test "rent takes the grain ahead of a pressing due, and its charge forces no sale" {
  home = Household { ..home_with(100), herd: herd_of([20_000, 20_000]) }
  pressing = Due { label: 1, amount: 2500, patience: 0 }  // This is just what one goat fetches.
  outcome = advance(home, simple_week(dues: [pressing], rent: 110))
  expect outcome.report.rent == RentBook { handed_over: 100, charged: 250 }
  expect outcome.forced_sale == ForcedSale { goats: 1 }
  expect outcome.household.dues.is_empty() and outcome.household.unpaid_bills == 250
}
