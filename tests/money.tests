import ../harvest { advance }
import ../farm/bills { BillStep }
import ../farm/household { BillFallback, Household }
import ../farm/report { CashBook }
import ../farm/units { Sum }
import ../farm/week { Choice, Week }
import ./village { herd_of, home_with, simple_week, week_with }

fn week_billing(bill: Sum, choices: [Choice]) -> Week {
  var week = Week { ..week_with(choices), bill }
  week.market.credit_limit = 500
  week.market.weekly_interest = 150
  week
}

// After its meals it has 30 kg of spare grain.
fn home_ranking(bill_fallbacks: [BillFallback]) -> Household {
  Household { ..home_with(90, seed: 40, cash: 50), herd: herd_of([20_000]), bill_fallbacks }
}

test "a bill that cash covers needs no fallback" {
  outcome = advance(home_ranking(BillFallback.all), week_billing(50, []))
  expect outcome.bill_steps.is_empty()
  expect outcome.household.cash == 0 and outcome.household.unpaid_bills == 0
}

test "a bill forces the sale of just enough grain" {
  outcome = advance(home_ranking([:sell_grain, :sell_goats]), week_billing(151, []))
  expect outcome.bill_steps == [BillStep { fallback: :sell_grain, raised: 120 }]
  expect outcome.household.cash == 19
}

test "a bill takes neither the week's meals nor the seed, and the rest of it waits" {
  outcome = advance(home_ranking(BillFallback.all), week_billing(2000, []))
  expect outcome.bill_steps.map(step => Int(step.raised)) == [600, 560, 200, 500]
  expect outcome.report.grain.eaten == 20 and outcome.household.store.total() == 40
  expect outcome.household.unpaid_bills == 90

  next = advance(outcome.household, week_billing(0, []))
  expect next.report.interest == 8 and next.report.cash.bills_paid == 98
}

test "a new ranking applies at once, and is kept" {
  week = week_billing(300, [:rank_bill_fallbacks([:sell_goats, :borrow])])
  outcome = advance(home_ranking([:sell_grain]), week)
  expect outcome.report.cash == CashBook { goat_sales: 200, borrowed: 50, bills_paid: 300 }
  expect outcome.household.bill_fallbacks == [:sell_goats, :borrow]
}

test "borrowing stops at the lender's limit, and repaying at the debt or the cash" {
  week = week_billing(0, [:borrow(300), :borrow(300), :repay(999)])
  expect advance(home_with(50, cash: 40), week).done == [300, 200, 500]
  expect advance(Household { ..home_with(50, cash: 40), debt: 600 }, week).done == [0, 0, 40]
}

test "interest is charged on the debt that the week began with, and rounded up" {
  var week = simple_week([:repay(1001), :borrow(5000)])
  week.market.credit_limit = 5000
  week.market.weekly_interest = 100
  outcome = advance(Household { ..home_with(0, cash: 1001), debt: 1001 }, week)
  expect outcome.report.interest == 11
  expect outcome.household.cash == 4989 and outcome.household.debt == 5000
}
