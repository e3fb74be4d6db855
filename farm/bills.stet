// Pays what's due, from cash and then by the family's fallbacks.

import ./deals { Deal, booked, is_in_bill_steps, raises_money }
import ./household { BillFallback }
import ./turn { Turn }
import ./units { Money }

// A fallback that was used, and the money that it raised.
pub data BillStep { fallback: BillFallback, raised: Money }

pub fn settle_bills(edit turn: Turn) -> List<BillStep> {
  claim turn.carries_on(old turn) and turn.home.fields == old turn.home.fields
  claim turn.keeps_meals(old turn) and turn.regains_nothing(old turn)
  claim every deal: Deal {
    booked(deal, turn.report) == booked(deal, old turn.report) or is_in_bill_steps(deal, result)
  }

  var steps = List<BillStep>()
  for fallback in copy turn.home.bill_fallbacks {
    invariant every deal: Deal {
      booked(deal, turn.report) == booked(deal, old turn.report) or is_in_bill_steps(deal, steps)
    }

    cash = turn.home.cash
    if cash >= turn.home.unpaid_bills { break }

    raise(edit turn, fallback, turn.home.unpaid_bills - cash)
    if turn.home.cash > cash {
      steps.push(BillStep { fallback, raised: turn.home.cash - cash })
    }
  }

  turn.pay_bills()
  steps
}

// Gives up the fewest kilograms, days or goats that raise `target`, or else all that it can.
pub fn raise(edit turn: Turn, source: BillFallback, target: Money) {
  claim turn.carries_on(old turn) and turn.regains_nothing(old turn)
  claim every deal: Deal {
    booked(deal, turn.report) == booked(deal, old turn.report)
      or (raises_money(deal, source) and turn.home.cash > old turn.home.cash)
  }

  market = turn.week.market
  _ = match source {
    :sell_grain => turn.sell_grain(target.ceil_div(market.grain.sell))
    :work_for_wages => turn.work_for_wages(target.ceil_div(market.daily_wage))
    :sell_goats => turn.sell_goats(turn.home.herd.goats.size, target)
    :borrow => turn.borrow(target)
  }
}
