// What a household carries from one week to the next.

import ./dues { OpenDue }
import ./field { Field }
import ./herd { Herd }
import ./store { Store }
import ./units { Money, PartDay, Share, Sum }

// The whole state of a game. It's plain data, so the caller can save it, or keep it for undo.
pub data Household {
  store: Store,
  herd: Herd,
  cash: Money = 0,
  fields: List<Field> = [],
  // What's been borrowed and not repaid.
  debt: Sum = 0,
  // Bills, interest and charges for rent that couldn't be paid. They join next week's bill.
  unpaid_bills: Money = 0,
  // The dues that are still owed, in order of arrival.
  dues: List<OpenDue> = [],
  // The share of the coming week's workdays that's lost to last week's hunger.
  weakness: Share = 0,
  // What weakness has cost beyond the whole days that it took. It's kept until the parts make a
  // day.
  part_day_lost: PartDay = 0,
  // What the family does when spare grain won't cover its meals, first resort first. It never uses
  // a fallback that isn't listed.
  food_fallbacks: List<FoodFallback> = [],
  // What the family does when cash won't cover its bills and dues, first resort first.
  bill_fallbacks: List<BillFallback> = [],
}

pub type FoodFallback =
  // Buys grain with any of the cash in hand.
  | spend_cash
  // Buys grain with the wages of this week's chosen work, and then of days that would have gone to
  // weeding, or been idle.
  | work_for_wages
  // Buys grain with what this week's chosen sales of goats raised, and then by selling the
  // heaviest.
  | sell_goats
  // Buys grain with this week's chosen loans, and then by borrowing more.
  | borrow
  // Takes up to the week's `kin_grain`.
  | ask_kin
  // Goes without up to the family's `can_cut`.
  | eat_less
  | eat_seed

pub type BillFallback = sell_grain | work_for_wages | sell_goats | borrow
