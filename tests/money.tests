import ../farm/advance { advance }
import ../farm/household { Household }
import ../farm/report { CashBook, GoatBook }
import ./village { herd_of, home_with, week_with }

test "a week's goats are traded, and then graze" {
  home = Household { ..home_with(100, cash: 70), herd: herd_of([2000, 18_000]) }
  var week = week_with([:sell_goats(1), :buy_goats(2)])
  week.season.grazing = -100
  outcome = advance(home, week)
  expect outcome.done == [1, 1] and outcome.household.cash == 10
  expect outcome.report.goats == GoatBook { sold: 1, bought: 1, died: 1 }
  expect outcome.report.cash == CashBook { goat_sales: 180, goat_purchases: 240 }
  expect outcome.household.herd == herd_of([19_900])
}
