// The cash that may be left over once money has been raised for bills or dues, since grain, days
// and goats only come whole. Only claims use these terms.

import ../farm/bills { BillStep, ForcedSale }
import ../farm/household { BillFallback }
import ../farm/report { Report }
import ../farm/week { Market }

// If anything was raised after the meals, `cash` is only what was left over from the last of it.
pub spec fn is_only_leftover(
  cash: Int,
  steps: [BillStep],
  sale: ForcedSale,
  report: Report,
  market: Market,
) -> Bool {
  if sale.goats > 0 { return cash < report.cash.goat_sales }
  if sale.grain > 0 { return cash < market.grain.sell }

  step = steps.last() else return true
  is_leftover_from(cash, step.fallback, step.raised, market)
}

pub spec fn is_leftover_from(cash: Int, source: BillFallback, raised: Int, market: Market) -> Bool {
  match source {
    :sell_grain => cash < market.grain.sell
    :work_for_wages => cash < market.daily_wage
    :sell_goats => cash < raised
    :borrow => cash <= 0
  }
}
