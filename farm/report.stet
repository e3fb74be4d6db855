// The books of one week.

import ./dues { DueLine }
import ./field { CropLoss }
import ./units { Count, Days, Kg, Money }
import ./week { Week }

pub data Report {
  grain: GrainBook = GrainBook {},
  cash: CashBook = CashBook {},
  days: DayBook,
  goats: GoatBook = GoatBook {},
  hunger: Hunger = Hunger {},
  // How much of the grain that was eaten had been reserved as seed.
  seed_eaten: Kg = 0,
  // The interest that was added to the bills.
  interest: Money = 0,
  // What each field's crop lost before it could reach the store.
  crop_losses: List<CropLoss> = [],
  // The week's dues, old and new, in order of arrival.
  dues: List<DueLine> = [],
  rent: RentBook = RentBook {},
}

// The books show no more than the week had to offer, and at its prices.
pub spec fn Report.keeps_to(self, week: Week) -> Bool {
  market = week.market
  @grain.bought <= market.grain_on_sale
    and @cash.grain_purchases == @grain.bought * market.grain.buy
    and @cash.grain_sales == @grain.sold * market.grain.sell
    and @days.wages <= market.work_on_offer
    and @goats.bought <= market.goats_on_sale
    and @grain.received <= week.kin_grain
    and @hunger.cut <= week.family.can_cut
}

// The grain that entered and left the store.
pub data GrainBook {
  harvested: Kg = 0,
  bought: Kg = 0,
  // Given by relatives.
  received: Kg = 0,
  eaten: Kg = 0,
  sown: Kg = 0,
  sold: Kg = 0,
  // Given away by choice, or handed over as rent.
  given: Kg = 0,
  // Spoiled in the store.
  lost: Kg = 0,
}

pub spec fn GrainBook.net(self) -> Int {
  @harvested + @bought + @received - (@eaten + @sown + @sold + @given + @lost)
}

// The money that came in and went out.
pub data CashBook {
  wages: Money = 0,
  grain_sales: Money = 0,
  goat_sales: Money = 0,
  borrowed: Money = 0,
  grain_purchases: Money = 0,
  goat_purchases: Money = 0,
  repaid: Money = 0,
  // Plain bills, interest and charges for rent.
  bills_paid: Money = 0,
  // Dues and their fees, whether paid by choice or with the bills.
  dues_paid: Money = 0,
}

pub spec fn CashBook.net(self) -> Int {
  @wages
    + @grain_sales
    + @goat_sales
    + @borrowed
    - (@grain_purchases + @goat_purchases + @repaid + @bills_paid + @dues_paid)
}

// Where the family's workdays went.
pub data DayBook {
  wages: Days = 0,
  sowing: Days = 0,
  weeding: Days = 0,
  harvesting: Days = 0,
  // Lost to last week's hunger, with any part of a day that was carried over.
  too_weak: Days = 0,
  idle: Days,
}

pub spec fn DayBook.total(self) -> Int {
  @wages + @sowing + @weeding + @harvesting + @too_weak + @idle
}

// The goats that joined and left the herd.
pub data GoatBook { born: Count = 0, bought: Count = 0, sold: Count = 0, died: Count = 0 }

pub spec fn GoatBook.net(self) -> Int { @born + @bought - (@sold + @died) }

// How the week's rent was met.
pub data RentBook {
  // The grain book counts this as given.
  handed_over: Kg = 0,
  // What was added to the plain bills for the rest.
  charged: Money = 0,
}

// The part of the week's meals that wasn't eaten.
pub data Hunger {
  // What the family chose to go without, by `eat_less`.
  cut: Kg = 0,
  // What no fallback could cover.
  unmet: Kg = 0,
}
