import ../harvest { advance }
import ../farm/report { CashBook, GrainBook }
import ../farm/week { Choice }
import ./village { home_with, week_with }

test "a week's grain is lost, sold, given, bought and eaten" {
  var week = week_with([:sell_grain(30), :give_grain(5), :buy_grain(2)])
  week.season.store_loss = 1000
  outcome = advance(home_with(100), week)
  expect outcome.done == [30, 5, 2]
  expect outcome.report.grain == GrainBook { lost: 10, sold: 30, given: 5, bought: 2, eaten: 20 }
  expect outcome.report.cash == CashBook { grain_sales: 600, grain_purchases: 60 }
  expect outcome.household.store.total() == 37 and outcome.household.cash == 540
}

test "reserved seed isn't sold, given or eaten as ordinary grain" {
  outcome = advance(home_with(100), week_with([:reserve_seed(40), :sell_grain(99), :give_grain(9)]))
  expect outcome.done == [40, 60, 0]
  expect outcome.report.grain.eaten == 0 and outcome.household.store.seed == 40
}

test "the player can release the seed, and can't reserve more than there is" {
  week = week_with([:reserve_seed(0), :sell_grain(30), :reserve_seed(99)])
  expect advance(home_with(40, seed: 40), week).done == [0, 30, 10]
}

test "buying stops when the cash or the market's grain runs out" {
  week = week_with([:buy_grain(70), :buy_grain(70)])
  expect advance(home_with(0, cash: 119), week).done == [3, 0]
  expect advance(home_with(0, cash: 9000), week).done == [70, 30]
}

test "grain that's bought a little at a time spoils like any other" {
  // Both ways put by 90 kg, in one week or over thirty.
  (weeks, purchases, kg) = each((1, 90, 1), (30, 1, 3))
  var home = home_with(0, cash: 2700)
  var week = week_with(List.filled(purchases, Choice.buy_grain(kg)))
  week.family.food = 0
  for _ in 0..weeks { home = advance(home, week).household }

  var damp = week_with([])
  damp.season.store_loss = 3000
  expect advance(home, damp).report.grain.lost == 27
}

test "an impossible household is refused" {
  expect advance(home_with(5, seed: 6), week_with([])) fails :seed_not_in_store
  expect advance(home_with(Int.max_value()), week_with([])) fails :too_large
  expect advance(home_with(0, cash: Int.max_value()), week_with([])) fails :too_large
}
