// A week in progress. Only this module can change the household, and each of its actions writes in
// the books what it did. An action does as much as it can of what's wanted, and returns how much.

import ../claims/deal_books { has_no_deals_since }
import ../claims/due_books {
  all_dues, are_accounts_of, are_carried_over, are_lines_of, are_paid_down_from,
}
import ../claims/field_books { book_since, fields_balance, is_worked_from, one_book_changes }
import ../claims/turn_changes {
  books_its_weeding, keeps_meals, keeps_seed, regains_nothing, respects_choices, sows_nothing,
}
import ./dues { Account, Group, Label, carry_over, open_accounts, pay_toward, put_off }
import ./household { BillFallback, FoodFallback, Household }
import ./report { DayBook, RentBook, Report }
import ./units { Count, Days, Kg, Money, whole }
import ./week { Week }

pub type Turn {
  pub readonly week: read Week,
  pub readonly home: Household,
  pub readonly report: Report,
  // The week's dues. Those in `home` and `report` aren't up to date until `close_accounts`.
  pub readonly accounts: List<Account>,
  // The household as the week found it.
  pub readonly opening: ProofOnly<Household>,
}
  claim every pub method {
    identical(@week, old @week) and identical(@opening, old @opening)
  }
  // A fallback is judged to be exhausted by the books, so they mustn't overstate what it gave.
  claim @report.keeps_to(@week)
  // **Grain.**
  claim @home.store.held() == @opening.store.held() + @report.grain.net()
  // **Money.**
  claim @home.cash == @opening.cash + @report.cash.net()
  claim @home.debt == @opening.debt + @report.cash.borrowed - @report.cash.repaid
  claim @home.unpaid_bills + @report.cash.bills_paid
    == @opening.unpaid_bills + @week.bill + @report.interest + @report.rent.charged
  claim @home.debt <= max(@opening.debt, @week.market.credit_limit)
  claim every pub method { @home.debt <= max(old @home.debt, @week.market.credit_limit) }
  // **Goats.**
  claim @home.herd.goats.size == @opening.herd.goats.size + @report.goats.net()
  claim @report.goats.died == 0 or @week.season.grazing < 0
  // **Weakness.**
  claim @report.days.too_weak * whole + @home.part_day_lost
    == @week.family.workdays * @opening.weakness + @opening.part_day_lost
  // **Seed.**
  claim @home.store.has_its_seed()
  claim every pub method except [age_store, reserve_seed] { keeps_seed(self, old self) }
  claim every pub method except [eat_seed] { @report.seed_eaten == old @report.seed_eaten }
  // **Rankings.**
  claim every pub method except [rank_food_fallbacks] {
    @home.food_fallbacks == old @home.food_fallbacks
  }
  claim every pub method except [rank_bill_fallbacks] {
    @home.bill_fallbacks == old @home.bill_fallbacks
  }
  // **Workdays.**
  claim @report.days.total() == @week.family.workdays
  claim @report.cash.wages == @report.days.wages * @week.market.daily_wage
  claim every pub method { @report.days.idle <= old @report.days.idle }
  claim every pub method except [grow] { books_its_weeding(self, old self) }
  // **Dues.**
  claim are_accounts_of(@accounts, all_dues(@opening.dues, @week.dues))
  claim @accounts.sum(account => account.paid) == @report.cash.dues_paid
  claim every pub method { are_paid_down_from(@accounts, old @accounts) }
  // **Fields.** Until the crops grow, they change only by the work that's in the books.
  claim if @report.crop_losses.is_empty() { fields_balance(@opening.fields, @home.fields, @report) }
  claim every pub method except [grow] { @report.crop_losses == old @report.crop_losses }
  claim every pub method except [sow, grow] { sows_nothing(self, old self) }
  claim every pub method except [sow, weed, harvest, grow] { @home.fields == old @home.fields }

// Opens the week's books. Its bill and dues arrive, and last week's hunger takes its workdays.
pub fn Turn.new(take home: Household, week: Week) -> Turn {
  proved require home.store.has_its_seed()

  // These say all that the proof of a week needs, so that it doesn't search the body.
  claim identical(result.opening, old home) and identical(result.week, week)
  claim identical(result.home, Household {
    ..old home,
    unpaid_bills: result.home.unpaid_bills,
    part_day_lost: result.home.part_day_lost,
  })

  claim identical(result.report, Report {
    days: DayBook { too_weak: result.report.days.too_weak, idle: result.report.days.idle },
  })

  claim every account in result.accounts { account.paid == 0 }

  spec opening = home
  home.unpaid_bills += week.bill
  work_lost = week.family.workdays * home.weakness + home.part_day_lost
  too_weak = work_lost / whole
  home.part_day_lost = work_lost % whole
  days = DayBook { too_weak, idle: week.family.workdays - too_weak }
  accounts = open_accounts(home.dues, week.dues)
  Turn { week, opening: proof_only(opening), home, report: Report { days }, accounts }
}

// Grain

pub fn Turn.age_store(edit self) {
  spec exact = (old @home.store).exact_spoilage(old @week.season.store_loss)

  claim -whole < (@report.grain.lost - old @report.grain.lost) * whole - exact < whole
  claim @home.store.seed == min(old @home.store.seed, @home.store.held())

  @report.grain.lost += @home.store.age(@week.season.store_loss)
}

pub fn Turn.reserve_seed(edit self, wanted: Kg) -> Kg {
  @home.store.seed = min(wanted, @home.store.total())
  @home.store.seed
}

pub fn Turn.sell_grain(edit self, wanted: Kg) -> Kg {
  kg = @home.store.take_spare(wanted)
  proceeds = kg * @week.market.grain.sell
  @home.cash += proceeds
  @report.grain.sold += kg
  @report.cash.grain_sales += proceeds
  kg
}

pub fn Turn.grain_on_sale(self) -> Kg { @week.market.grain_on_sale - @report.grain.bought }

pub fn Turn.buy_grain(edit self, wanted: Kg) -> Kg {
  price = @week.market.grain.buy
  kg = min(wanted, min(@grain_on_sale(), @home.cash / price))
  @home.store.add(kg)
  @home.cash -= kg * price
  @report.grain.bought += kg
  @report.cash.grain_purchases += kg * price
  kg
}

pub fn Turn.give_grain(edit self, wanted: Kg) -> Kg {
  kg = @home.store.take_spare(wanted)
  @report.grain.given += kg
  kg
}

// Rent counts as given, so it never takes the seed.
pub fn Turn.pay_rent(edit self) {
  spec spare = old (@home.store.held() - @home.store.seed)

  claim respects_choices(self, old self) and regains_nothing(self, old self)
  claim if old @report.rent == RentBook {} {
    @report.rent.handed_over == min(@week.rent, spare)
      and @report.grain.given == old @report.grain.given + @report.rent.handed_over
      and @report.rent.charged == (@week.rent - @report.rent.handed_over) * @week.market.grain.buy
      and (@report.rent.charged == 0 or @home.store.held() == @home.store.seed)
  }

  kg = @give_grain(@week.rent)
  charge = (@week.rent - kg) * @week.market.grain.buy
  @home.unpaid_bills += charge
  @report.rent.handed_over += kg
  @report.rent.charged += charge
}

// Work. Each job moves days out of `idle`, so none can be used twice.

pub fn Turn.work_for_wages(edit self, wanted: Days) -> Days {
  days = min(@free_days(wanted), @week.market.work_on_offer - @report.days.wages)
  pay = days * @week.market.daily_wage
  @home.cash += pay
  @report.cash.wages += pay
  @report.days.idle -= days
  @report.days.wages += days
  days
}

pub fn Turn.sow(edit self, index: Size, wanted: Kg) -> Kg {
  claim every at, field in @home.fields {
    field.sown() == (old @home.fields)[at].sown() + if at == index { result } else { 0 }
  }

  if not @week.season.can_sow { return 0 }

  edit field = @home.fields[index]
  possible = min(field.room_for_seed(), @report.days.idle * field.plot.sown_per_day)
  kg = @home.store.take_for_sowing(min(wanted, possible))
  if kg > 0 { field.sow(kg) }

  days = kg.ceil_div(field.plot.sown_per_day)
  @report.grain.sown += kg
  @report.days.idle -= days
  @report.days.sowing += days
  prove if @report.crop_losses.is_empty() {
    earlier = book_since(@opening.fields[index], (old @home.fields)[index])
    book_since(@opening.fields[index], @home.fields[index]).sowing_days
      == earlier.sowing_days + days
  }

  proof one_book_changes(@opening.fields, old @home.fields, @home.fields, index)
  kg
}

pub fn Turn.weed(edit self, index: Size, wanted: Days) -> Days {
  days = @home.fields[index].weed(@free_days(wanted))
  @report.days.idle -= days
  @report.days.weeding += days
  proof one_book_changes(@opening.fields, old @home.fields, @home.fields, index)
  days
}

pub fn Turn.harvest(edit self, index: Size, wanted: Days) -> Days {
  (kg, days) = @home.fields[index].harvest(@free_days(wanted))
  @home.store.add(kg)
  @report.grain.harvested += kg
  @report.days.idle -= days
  @report.days.harvesting += days
  prove if @report.crop_losses.is_empty() {
    earlier = book_since(@opening.fields[index], (old @home.fields)[index])
    book = book_since(@opening.fields[index], @home.fields[index])
    is_worked_from(@opening.fields[index], @home.fields[index])
      and book.reaped == earlier.reaped + kg
      and book.harvesting_days == earlier.harvesting_days + days
  }

  proof one_book_changes(@opening.fields, old @home.fields, @home.fields, index)
  days
}

fn Turn.free_days(self, wanted: Days) -> Days { min(wanted, @report.days.idle) }

// Goats

// Stops early if the sales have raised `target`.
pub fn Turn.sell_goats(edit self, wanted: Count, target: Money = Int.max_value()) -> Count {
  (count, proceeds) = @home.herd.sell(wanted, target, @week.market.goats.sell)
  @home.cash += proceeds
  @report.goats.sold += count
  @report.cash.goat_sales += proceeds
  count
}

pub fn Turn.buy_goats(edit self, wanted: Count) -> Count {
  on_sale = @week.market.goats_on_sale - @report.goats.bought
  (count, cost) = @home.herd.buy(min(wanted, on_sale), @home.cash, @week.market.goats.buy)
  @home.cash -= cost
  @report.goats.bought += count
  @report.cash.goat_purchases += cost
  count
}

// Loans, bills and dues

pub fn Turn.charge_interest(edit self) {
  interest = (@home.debt * @week.market.weekly_interest).ceil_div(whole)
  @home.unpaid_bills += interest
  @report.interest += interest
}

pub fn Turn.borrow(edit self, wanted: Money) -> Money {
  // The lender may have lowered the limit to less than the debt.
  if @home.debt >= @week.market.credit_limit { return 0 }

  amount = min(wanted, @week.market.credit_limit - @home.debt)
  @home.debt += amount
  @home.cash += amount
  @report.cash.borrowed += amount
  amount
}

pub fn Turn.repay(edit self, wanted: Money) -> Money {
  amount = min(wanted, min(@home.debt, @home.cash))
  @home.debt -= amount
  @home.cash -= amount
  @report.cash.repaid += amount
  amount
}

pub fn Turn.pay_bills(edit self) {
  amount = min(@home.unpaid_bills, @home.cash)
  @home.unpaid_bills -= amount
  @home.cash -= amount
  @report.cash.bills_paid += amount
}

pub fn Turn.pay_dues(edit self, group: Group, wanted: Money) -> Money {
  amount = pay_toward(edit @accounts, group, min(wanted, @home.cash))
  @home.cash -= amount
  @report.cash.dues_paid += amount
  amount
}

pub fn Turn.put_off_dues(edit self, label: Label) -> Count {
  if put_off(edit @accounts, label) { 1 } else { 0 }
}

pub fn Turn.rank_bill_fallbacks(edit self, ranking: [BillFallback]) -> Count {
  @home.bill_fallbacks = ranking
  ranking.size
}

// Meals

// The part of this week's meals that's still to be found.
pub fn Turn.shortfall(self) -> Kg { @week.family.food - @report.grain.eaten - @report.hunger.cut }

pub spec fn Turn.is_short(self) -> Bool {
  @report.grain.eaten + @report.hunger.cut < @week.family.food
}

pub fn Turn.eat_spare_grain(edit self) {
  @report.grain.eaten += @home.store.take_spare(@shortfall())
}

pub fn Turn.eat_kin_grain(edit self) {
  kg = min(@shortfall(), @week.kin_grain - @report.grain.received)
  @report.grain.received += kg
  @report.grain.eaten += kg
}

pub fn Turn.eat_less(edit self) {
  @report.hunger.cut += min(@shortfall(), @week.family.can_cut - @report.hunger.cut)
}

// There's none of the fallback left, or it can't buy another kilogram. This doesn't count money
// that its kind has already raised, which meals.feed has claims for.
pub spec fn Turn.has_exhausted(self, fallback: FoodFallback) -> Bool {
  market = @week.market
  is_sold_out = @report.grain.bought >= market.grain_on_sale
  match fallback {
    :spend_cash => is_sold_out or @home.cash < market.grain.buy
    :work_for_wages =>
      is_sold_out or @report.days.idle == 0 or @report.days.wages >= market.work_on_offer
    :sell_goats => is_sold_out or @home.herd.goats.is_empty()
    :borrow => is_sold_out or @home.debt >= market.credit_limit
    :ask_kin => @report.grain.received >= @week.kin_grain
    :eat_less => @report.hunger.cut >= @week.family.can_cut
    :eat_seed => @home.store.seed == 0
  }
}

// The spare grain is gone, and so are the first `count` of the family's fallbacks.
pub spec fn Turn.has_tried(self, count: Int) -> Bool {
  @home.store.held() == @home.store.seed
    and every rank, fallback in @home.food_fallbacks { rank >= count or @has_exhausted(fallback) }
}

pub fn Turn.eat_seed(edit self) {
  // **Seed.** It has to be ranked, and all that's ranked ahead of it has to be exhausted.
  proved require @home.food_fallbacks.find(:eat_seed) is some(rank) and @has_tried(rank)

  // What's reported as eaten seed went into the week's meals.
  claim @report.seed_eaten - old @report.seed_eaten == @report.grain.eaten - old @report.grain.eaten

  kg = @home.store.take_seed(@shortfall())
  @report.grain.eaten += kg
  @report.seed_eaten += kg
}

pub fn Turn.record_hunger(edit self) {
  // **Hunger.**
  proved require not @is_short() or @has_tried(@home.food_fallbacks.size)

  family = @week.family
  missed = family.food - @report.grain.eaten
  @home.weakness = if missed == 0 { 0 } else { family.hunger_toll * missed / family.food }
  @report.hunger.unmet = @shortfall()
}

pub spec fn Turn.has_reported_meals(self) -> Bool {
  @report.grain.eaten + @report.hunger.cut + @report.hunger.unmet == @week.family.food
}

pub fn Turn.rank_food_fallbacks(edit self, ranking: [FoodFallback]) -> Count {
  @home.food_fallbacks = ranking
  ranking.size
}

// The end of the week

pub fn Turn.close_accounts(edit self) {
  spec dues = old all_dues(@opening.dues, @week.dues)

  claim @report.dues == @accounts.map(account => account.line())
  claim @report.dues.sum(line => line.paid) == @accounts.sum(account => account.paid)
  claim are_lines_of(@report.dues, dues) and are_carried_over(@home.dues, dues, @report.dues)

  // `carry_over` speaks of the accounts' dues, and the claim of the week's.
  prove @accounts.map(account => account.due) == dues
  @report.dues = @accounts.map(account => account.line())
  @home.dues = carry_over(@accounts)
}

pub fn Turn.grow(edit self) {
  claim regains_nothing(self, old self) and keeps_meals(self, old self)
  claim has_no_deals_since(old @report, @report)
  claim @home.fields.size == old @home.fields.size
  claim if (old @report.crop_losses).is_empty() {
    @report.crop_losses.size == @home.fields.size and every at, field in @home.fields {
      field.has_grown_from((old @home.fields)[at], @report.crop_losses[at])
        and @report.crop_losses[at].matches_weather(field, @week.season)
    }
  }

  for edit field in @home.fields { @report.crop_losses.push(field.grow(@week.season)) }

  (born, died) = @home.herd.graze(@week.season.grazing)
  @report.goats.born += born
  @report.goats.died += died
}
