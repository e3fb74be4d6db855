// Raises money by one fallback, whether it's for meals or for bills.

import ../claims/deal_books { Deal, booked, raises_money }
import ../claims/turn_changes { regains_nothing, respects_choices }
import ./household { BillFallback }
import ./turn { Turn }
import ./units { Count, Money }

// Gives up the fewest kilograms, days or goats that raise `target`, or else all that it can.
// Returns how many that was, or for a loan, the coins.
pub fn raise_money(edit turn: Turn, source: BillFallback, target: Money) -> Count {
  claim respects_choices(turn, old turn) and regains_nothing(turn, old turn)
  claim every deal: Deal {
    booked(deal, turn.report) == booked(deal, old turn.report)
      or (raises_money(deal, source) and turn.home.cash > old turn.home.cash)
  }

  market = turn.week.market
  match source {
    :sell_grain => turn.sell_grain(target.ceil_div(market.grain.sell))
    :work_for_wages => turn.work_for_wages(target.ceil_div(market.daily_wage))
    :sell_goats => turn.sell_goats(turn.home.herd.goats.size, target)
    :borrow => turn.borrow(target)
  }
}
