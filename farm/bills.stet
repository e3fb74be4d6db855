// Pays the dues and the plain bills, from cash, by the family's fallbacks, and last by force.

import ../claims/deal_books { Deal, booked, forced, is_in_bill_steps, raises_money }
import ../claims/due_books { are_paid_down_from, is_out_of_patience }
import ../claims/fallbacks_left { could_raise }
import ../claims/leftover_cash { is_leftover_from, is_only_leftover }
import ../claims/turn_changes { keeps_meals, regains_nothing, respects_choices }
import ./dues { owed_on, total_left }
import ./household { BillFallback }
import ./raising { raise_money }
import ./turn { Turn }
import ./units { Count, Kg, Money }

// A fallback that was used, and the money that it raised.
pub data BillStep { fallback: BillFallback, raised: Money }

// What creditors made the family sell for its pressing dues. The books count it with other sales.
pub data ForcedSale { grain: Kg = 0, goats: Count = 0 }

pub fn settle_bills(edit turn: Turn) -> (List<BillStep>, ForcedSale) {
  claim respects_choices(turn, old turn) and turn.home.fields == old turn.home.fields
  claim keeps_meals(turn, old turn) and regains_nothing(turn, old turn)
  claim every deal: Deal {
    booked(deal, turn.report) == booked(deal, old turn.report) + forced(deal, result.1)
      or is_in_bill_steps(deal, result.0)
  }

  claim are_paid_down_from(turn.accounts, old turn.accounts)
  claim every at, account in turn.accounts {
    (old turn).accounts[at].is_in(:payable) or account.paid == (old turn).accounts[at].paid
  }

  claim is_only_leftover(turn.home.cash, result.0, result.1, turn.report, turn.week.market)
  claim if result.1 != ForcedSale {} {
    (old turn).accounts.any(account => account.left > 0 and is_out_of_patience(account.due))
      and every fallback in turn.home.bill_fallbacks { not could_raise(turn, fallback) }
  }

  demanded = as_target(owed_on(turn.accounts, :payable) + turn.home.unpaid_bills)
  var steps = List<BillStep>()
  for rank, fallback in copy turn.home.bill_fallbacks {
    // Each deal that's made here has a step to show for it.
    invariant every deal: Deal {
      booked(deal, turn.report) == booked(deal, old turn.report) or is_in_bill_steps(deal, steps)
    }

    invariant turn.home.cash >= demanded
      or every tried in turn.home.bill_fallbacks[..rank] { not could_raise(turn, tried) }

    // Any cash beyond what's demanded is left over from the last step.
    invariant if steps.last() is some(step) {
      is_leftover_from(turn.home.cash - demanded, step.fallback, step.raised, turn.week.market)
    }

    cash = turn.home.cash
    _ = top_up(edit turn, fallback, demanded)
    if turn.home.cash > cash {
      steps.push(BillStep { fallback, raised: turn.home.cash - cash })
    }
  }

  prove total_left(turn.accounts, :pressing) <= total_left(turn.accounts, :payable)
  forced_sale = force_sale(edit turn)

  // A forced sale raises no more than what's demanded either, and all of that is then paid.
  prove is_only_leftover(
    turn.home.cash - demanded,
    steps,
    forced_sale,
    turn.report,
    turn.week.market,
  )
  _ = turn.pay_dues(:payable, turn.home.cash)
  turn.pay_bills()
  (steps, forced_sale)
}

fn force_sale(edit turn: Turn) -> ForcedSale {
  spec needed = min(total_left(old turn.accounts, :pressing), Int.max_value())

  // **Forced sales.** The ranked fallbacks have covered the pressing dues, or else are exhausted.
  proved require turn.home.cash >= min(total_left(turn.accounts, :pressing), Int.max_value())
    or every fallback in turn.home.bill_fallbacks { not could_raise(turn, fallback) }

  // It takes the fewest kilograms that cover them, and goats only if all the spare grain doesn't.
  spec lacking = max(needed - old turn.home.cash, 0)
  spec price = old turn.week.market.grain.sell
  claim result.grain
    == min(lacking.ceil_div(price), old (turn.home.store.held() - turn.home.store.seed))
  claim result.goats == 0 or result.grain * price < lacking
  claim turn.home.cash >= needed or turn.home.herd.goats.is_empty()
  claim result != ForcedSale {} or turn.home.cash == old turn.home.cash
  claim is_only_leftover(turn.home.cash - needed, [], result, turn.report, turn.week.market)
  claim result.goats == 0 or turn.report.cash.goat_sales > 0

  claim respects_choices(turn, old turn) and regains_nothing(turn, old turn)
  claim every deal: Deal {
    booked(deal, turn.report) == booked(deal, old turn.report) + forced(deal, result)
  }

  pressing = as_target(owed_on(turn.accounts, :pressing))
  grain = top_up(edit turn, :sell_grain, pressing)
  goats = top_up(edit turn, :sell_goats, pressing)
  ForcedSale { grain, goats }
}

// No family can have as much as fits in 64 bits, so any larger sum takes the same: all it has.
fn as_target(sum: i128) -> Money { Int(min(sum, Int.max_value())) }

// Raises what cash lacks of `needed`, and returns how much was given up for it.
fn top_up(edit turn: Turn, source: BillFallback, needed: Money) -> Count {
  claim respects_choices(turn, old turn) and regains_nothing(turn, old turn)
  claim turn.accounts == old turn.accounts and keeps_meals(turn, old turn)
  claim turn.report.days.weeding == old turn.report.days.weeding
  claim every deal: Deal {
    booked(deal, turn.report)
      == booked(deal, old turn.report) + if raises_money(deal, source) { result } else { 0 }
  }

  claim if result == 0 {
    turn.home.cash == old turn.home.cash
  } else {
    turn.home.cash > old turn.home.cash
  }

  claim turn.home.cash >= needed or not could_raise(turn, source)
  claim result == 0
    or (old turn.home.cash < needed
      and is_leftover_from(
        turn.home.cash - needed,
        source,
        turn.home.cash - old turn.home.cash,
        turn.week.market,
      ))
  claim source is not :sell_goats
    or turn.home.cash - old turn.home.cash <= turn.report.cash.goat_sales

  if turn.home.cash >= needed { 0 } else { raise_money(edit turn, source, needed - turn.home.cash) }
}
