// Pays the dues and the plain bills, from cash, by the family's fallbacks, and last by force.

import ./deals { Deal, booked, forced, is_in_bill_steps, raises_money }
import ./dues { owed_on }
import ./household { BillFallback }
import ./turn { Turn }
import ./units { Count, Kg, Money }

// A fallback that was used, and the money that it raised.
pub data BillStep { fallback: BillFallback, raised: Money }

// What creditors made the family sell for its pressing dues. The books count it with other sales.
pub data ForcedSale { grain: Kg = 0, goats: Count = 0 }

pub fn settle_bills(edit turn: Turn) -> (List<BillStep>, ForcedSale) {
  claim turn.carries_on(old turn) and turn.home.fields == old turn.home.fields
  claim turn.keeps_meals(old turn) and turn.regains_nothing(old turn)
  claim every deal: Deal {
    booked(deal, turn.report) == booked(deal, old turn.report) + forced(deal, result.1)
      or is_in_bill_steps(deal, result.0)
  }

  demanded = owed_on(turn.accounts, :payable) + turn.home.unpaid_bills
  var steps = List<BillStep>()
  for fallback in copy turn.home.bill_fallbacks {
    invariant every deal: Deal {
      booked(deal, turn.report) == booked(deal, old turn.report) or is_in_bill_steps(deal, steps)
    }

    cash = turn.home.cash
    _ = top_up(edit turn, fallback, demanded)
    if turn.home.cash > cash {
      steps.push(BillStep { fallback, raised: turn.home.cash - cash })
    }
  }

  forced_sale = force_sale(edit turn)
  _ = turn.pay_dues(:payable, turn.home.cash)
  turn.pay_bills()
  (steps, forced_sale)
}

fn force_sale(edit turn: Turn) -> ForcedSale {
  pressing = owed_on(turn.accounts, :pressing)
  grain = top_up(edit turn, :sell_grain, pressing)
  goats = top_up(edit turn, :sell_goats, pressing)
  ForcedSale { grain, goats }
}

// Raises what cash lacks of `needed`, and returns how much was given up for it.
fn top_up(edit turn: Turn, source: BillFallback, needed: i128) -> Count {
  if turn.home.cash >= needed { return 0 }

  // No family can raise as much as fits in 64 bits, so any larger sum takes the same: all it has.
  raise(edit turn, source, Int(min(needed - turn.home.cash, Int.max_value())))
}

// Gives up the fewest kilograms, days or goats that raise `target`, or else all that it can.
// Returns how many that was, or for a loan, the coins.
pub fn raise(edit turn: Turn, source: BillFallback, target: Money) -> Count {
  claim turn.carries_on(old turn) and turn.regains_nothing(old turn)
  claim every deal: Deal {
    booked(deal, turn.report) == booked(deal, old turn.report)
      or (raises_money(deal, source) and turn.home.cash > old turn.home.cash)
  }

  market = turn.week.market
  match source {
    :sell_grain => turn.sell_grain(target.ceil_div(market.grain.sell))
    :work_for_wages => turn.work_for_wages(target.ceil_div(market.daily_wage))
    :sell_goats => turn.sell_goats(turn.home.herd.goats.size, target)
    :borrow => turn.borrow(target)
  }
}
