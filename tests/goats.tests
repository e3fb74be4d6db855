// Goats over a whole week. farm/herd.tests has the rules of the herd itself.

import ../harvest { advance }
import ../farm/household { Household }
import ../farm/report { CashBook, GoatBook }
import ./village { herd_of, home_with, week_with }

test "a week's goats are traded, and then graze" {
  home = Household { ..home_with(100, cash: 70), herd: herd_of([2000, 18_000]) }
  var week = week_with([:sell_goats(1), :buy_goats(2)])
  week.season.grazing = -100
  outcome = advance(home, week)
  expect outcome.done == [1, 1] and outcome.household.cash == 10
  expect outcome.report.goats == GoatBook { sold: 1, bought: 1, died: 1 }
  expect outcome.report.cash == CashBook { goat_sales: 180, goat_purchases: 240 }
  expect outcome.household.herd == herd_of([19_900])
}

test "good grazing fattens the goats, and the week's kids are in its books" {
  var home = Household { ..home_with(100), herd: herd_of([5000, 20_000]) }
  home.herd.goats[1].weeks_bred = 2
  var week = week_with([])
  week.season.grazing = 300
  outcome = advance(home, week)
  expect outcome.report.goats == GoatBook { born: 1 }
  expect outcome.household.herd == herd_of([5300, 20_000, 2000])
}
