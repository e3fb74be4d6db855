// A week in progress. Only this module can change the household, and each of its actions writes in
// the books what it did. An action does as much as it can of what's wanted, and returns how much.

import ./household { Household }
import ./report { Report }
import ./units { Kg }
import ./week { Week }

pub type Turn {
  pub readonly week: read Week,
  pub readonly home: Household,
  pub readonly report: Report = Report {},
}
  claim every pub method { @follows(old self) }

// Every change since `earlier` is in the books.
pub spec fn Turn.follows(self, earlier: Turn) -> Bool {
  identical(@week, earlier.week)
    and @opening_grain() == earlier.opening_grain()
    and @opening_cash() == earlier.opening_cash()
}

pub spec fn Turn.opening_grain(self) -> Int { @home.store.held() - @report.grain.net() }
pub spec fn Turn.opening_cash(self) -> Int { @home.cash - @report.cash.net() }

pub fn Turn.new(take home: Household, week: Week) -> Turn { Turn { week, home } }

// Grain

pub fn Turn.age_store(edit self) {
  @report.grain.lost += @home.store.age(@week.season.store_loss)
}

pub fn Turn.reserve_seed(edit self, wanted: Kg) -> Kg {
  @home.store.seed = min(wanted, @home.store.total())
  @home.store.seed
}

pub fn Turn.sell_grain(edit self, wanted: Kg) -> Kg {
  kg = @home.store.take_spare(wanted)
  proceeds = kg * @week.market.grain.sell
  @home.cash += proceeds
  @report.grain.sold += kg
  @report.cash.grain_sales += proceeds
  kg
}

pub fn Turn.grain_on_sale(self) -> Kg { @week.market.grain_on_sale - @report.grain.bought }

pub fn Turn.buy_grain(edit self, wanted: Kg) -> Kg {
  price = @week.market.grain.buy
  kg = min(wanted, min(@grain_on_sale(), @home.cash / price))
  @home.store.add(kg)
  @home.cash -= kg * price
  @report.grain.bought += kg
  @report.cash.grain_purchases += kg * price
  kg
}

pub fn Turn.give_grain(edit self, wanted: Kg) -> Kg {
  kg = @home.store.take_spare(wanted)
  @report.grain.given += kg
  kg
}

// Meals

// The part of this week's meals that's still to be found.
pub fn Turn.shortfall(self) -> Kg { @week.family.food - @report.grain.eaten }

pub fn Turn.eat_spare_grain(edit self) {
  @report.grain.eaten += @home.store.take_spare(@shortfall())
}
