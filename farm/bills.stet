// Pays the dues and the plain bills, from cash and then by the family's fallbacks.

import ./deals { Deal, booked, is_in_bill_steps, raises_money }
import ./dues { owed_on }
import ./household { BillFallback }
import ./turn { Turn }
import ./units { Money }

// A fallback that was used, and the money that it raised.
pub data BillStep { fallback: BillFallback, raised: Money }

pub fn settle_bills(edit turn: Turn) -> List<BillStep> {
  claim turn.carries_on(old turn) and turn.home.fields == old turn.home.fields
  claim turn.keeps_meals(old turn) and turn.regains_nothing(old turn)
  claim every deal: Deal {
    booked(deal, turn.report) == booked(deal, old turn.report) or is_in_bill_steps(deal, result)
  }

  demanded = owed_on(turn.accounts, :payable) + turn.home.unpaid_bills
  var steps = List<BillStep>()
  for fallback in copy turn.home.bill_fallbacks {
    invariant every deal: Deal {
      booked(deal, turn.report) == booked(deal, old turn.report) or is_in_bill_steps(deal, steps)
    }

    cash = turn.home.cash
    if cash >= demanded { break }

    raise(edit turn, fallback, as_target(demanded - cash))
    if turn.home.cash > cash {
      steps.push(BillStep { fallback, raised: turn.home.cash - cash })
    }
  }

  _ = turn.pay_dues(:payable, turn.home.cash)
  turn.pay_bills()
  steps
}

// No family can raise as much as fits in 64 bits, so any larger sum takes the same: all it has.
fn as_target(lacking: i128) -> Money { Int(min(lacking, Int.max_value())) }

// Gives up the fewest kilograms, days or goats that raise `target`, or else all that it can.
pub fn raise(edit turn: Turn, source: BillFallback, target: Money) {
  claim turn.carries_on(old turn) and turn.regains_nothing(old turn)
  claim every deal: Deal {
    booked(deal, turn.report) == booked(deal, old turn.report)
      or (raises_money(deal, source) and turn.home.cash > old turn.home.cash)
  }

  market = turn.week.market
  _ = match source {
    :sell_grain => turn.sell_grain(target.ceil_div(market.grain.sell))
    :work_for_wages => turn.work_for_wages(target.ceil_div(market.daily_wage))
    :sell_goats => turn.sell_goats(turn.home.herd.goats.size, target)
    :borrow => turn.borrow(target)
  }
}
