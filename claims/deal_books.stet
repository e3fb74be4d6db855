// What a family sells, buys, gives, earns, borrows and repays, and what accounts for it. Only
// claims use these terms.

import ../farm/bills { BillStep, ForcedSale }
import ../farm/household { BillFallback, FoodFallback }
import ../farm/meals { FoodStep }
import ../farm/report { RentBook, Report }
import ../farm/units { Count }
import ../farm/week { Choice }

pub spec type Deal =
  | sell_grain
  | buy_grain
  | give_grain
  | work_for_wages
  | sell_goats
  | buy_goats
  | borrow
  | repay

// The deal's line in the books, in the same unit as the choice that makes it.
pub spec fn booked(deal: Deal, report: Report) -> Int {
  match deal {
    :sell_grain => report.grain.sold
    :buy_grain => report.grain.bought
    :give_grain => report.grain.given
    :work_for_wages => report.days.wages
    :sell_goats => report.goats.sold
    :buy_goats => report.goats.bought
    :borrow => report.cash.borrowed
    :repay => report.cash.repaid
  }
}

pub spec fn is_made_by(deal: Deal, choice: Choice) -> Bool {
  match deal {
    :sell_grain => choice is :sell_grain(_)
    :buy_grain => choice is :buy_grain(_)
    :give_grain => choice is :give_grain(_)
    :work_for_wages => choice is :work_for_wages(_)
    :sell_goats => choice is :sell_goats(_)
    :buy_goats => choice is :buy_goats(_)
    :borrow => choice is :borrow(_)
    :repay => choice is :repay(_)
  }
}

// How much of the deal the player chose. `done` has an entry for each choice made so far.
pub spec fn chosen(deal: Deal, choices: [Choice], done: [Count]) -> Int {
  amount = done.last() else return 0
  earlier = chosen(deal, choices, done[..done.size - 1])
  if choices.get(done.size - 1) is some(choice) and is_made_by(deal, choice) {
    earlier + amount
  } else {
    earlier
  }
}

// How much of the deal creditors forced.
pub spec fn forced(deal: Deal, sale: ForcedSale) -> Int {
  match deal {
    :sell_grain => sale.grain
    :sell_goats => sale.goats
    else => 0
  }
}

// How much of the deal went to the landlord.
pub spec fn taken_as_rent(deal: Deal, rent: RentBook) -> Int {
  if deal is :give_grain { rent.handed_over } else { 0 }
}

pub spec fn finds_food(deal: Deal, fallback: FoodFallback) -> Bool {
  match fallback {
    :spend_cash => deal is :buy_grain
    :work_for_wages => deal is :work_for_wages | :buy_grain
    :sell_goats => deal is :sell_goats | :buy_grain
    :borrow => deal is :borrow | :buy_grain
    :ask_kin | :eat_less | :eat_seed => false
  }
}

pub spec fn raises_money(deal: Deal, fallback: BillFallback) -> Bool {
  match fallback {
    :sell_grain => deal is :sell_grain
    :work_for_wages => deal is :work_for_wages
    :sell_goats => deal is :sell_goats
    :borrow => deal is :borrow
  }
}

pub spec fn is_in_food_steps(deal: Deal, steps: [FoodStep]) -> Bool {
  steps.any(step => finds_food(deal, step.fallback))
}

pub spec fn is_in_bill_steps(deal: Deal, steps: [BillStep]) -> Bool {
  steps.any(step => raises_money(deal, step.fallback))
}

pub spec fn has_no_deals_since(earlier: Report, report: Report) -> Bool {
  every deal: Deal { booked(deal, report) == booked(deal, earlier) }
}
