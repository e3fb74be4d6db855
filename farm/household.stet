// What a household carries from one week to the next.

import ./field { Field }
import ./herd { Herd }
import ./store { Store }
import ./units { Money, Sum }

// The whole state of a game. It's plain data, so the caller can save it, or keep it for undo.
pub data Household {
  store: Store,
  herd: Herd,
  cash: Money = 0,
  fields: List<Field> = [],
  // What's been borrowed and not repaid.
  debt: Sum = 0,
  // Bills and interest that couldn't be paid. They're due again next week.
  unpaid_bills: Money = 0,
  // What the family does when cash won't cover its bills, first resort first.
  bill_fallbacks: List<BillFallback> = [],
}

pub type BillFallback = sell_grain | work_for_wages | sell_goats | borrow
