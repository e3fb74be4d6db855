// The books of one week.

import ./units { Kg, Money }

pub data Report { grain: GrainBook = GrainBook {}, cash: CashBook = CashBook {} }

// The grain that entered and left the store.
pub data GrainBook {
  bought: Kg = 0,
  eaten: Kg = 0,
  sold: Kg = 0,
  given: Kg = 0,
  // Spoiled in the store.
  lost: Kg = 0,
}

pub spec fn GrainBook.net(self) -> Int { @bought - (@eaten + @sold + @given + @lost) }

// The money that came in and went out.
pub data CashBook { grain_sales: Money = 0, grain_purchases: Money = 0 }

pub spec fn CashBook.net(self) -> Int { @grain_sales - @grain_purchases }
