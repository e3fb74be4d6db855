// Compares a week's trades and fallbacks with a plain model, which goes one kilogram or one coin at
// a time.

import ../harvest { advance }
import ../farm/bills { BillStep }
import ../farm/field { Crop, Field }
import ../farm/herd { Breed, Herd }
import ../farm/household { BillFallback, FoodFallback, Household }
import ../farm/meals { FoodStep }
import ../farm/week { Choice, Family, Market, Prices, Week }
import ./village { herd_of, home_with, millet }

// The numbers are small, so that fallbacks often run out.
type Few = Int where 0 <= it <= 6
type Some = Int where 1 <= it <= 6
type Many = Int where 0 <= it <= 40

type Setup {
  food: Many,
  bill: Many,
  spare: Many,
  seed: Few,
  cash: Few,
  goat_kgs: List<Some>,
  workdays: Few,
  weeds: Few,
  work_on_offer: Few,
  on_sale: Many,
  goats_on_sale: Few,
  credit: Few,
  kin: Few,
  can_cut: Few,
  buy: Some,
  sell: Some,
  wage: Some,
}

// What the family has left.
type Model {
  spare: Int,
  seed: Int,
  cash: Int,
  goat_kgs: List<Int>,
  days: Int,
  jobs: Int,
  on_sale: Int,
  goats_on_sale: Int,
  credit: Int,
  kin: Int,
  can_cut: Int,
}

fn use_one(edit left: Int) -> Bool {
  if left == 0 { return false }
  left -= 1
  true
}

fn Model.raise_once(edit self, source: BillFallback, setup: Setup) -> Bool {
  raised = match source {
    :sell_grain => if use_one(edit @spare) { setup.sell } else { 0 }
    :work_for_wages => if @days > 0 and use_one(edit @jobs) and use_one(edit @days) {
      setup.wage
    } else {
      0
    }
    :sell_goats => if @goat_kgs.pop() is some(kg) { kg } else { 0 }
    :borrow => if use_one(edit @credit) { 1 } else { 0 }
  }

  @cash += raised
  raised > 0
}

fn Model.buy_one(edit self, source: BillFallback?, savings: Int, setup: Setup) -> Bool {
  if @on_sale == 0 { return false }
  while @cash - savings < setup.buy {
    if not @raise_once(source else return false, setup) { return false }
  }

  @cash -= setup.buy
  use_one(edit @on_sale)
}

fn Model.cover_one(edit self, fallback: FoodFallback, savings: Int, setup: Setup) -> Bool {
  match fallback {
    :spend_cash => @buy_one(none, savings, setup)
    :work_for_wages => @buy_one(:work_for_wages, savings, setup)
    :sell_goats => @buy_one(:sell_goats, savings, setup)
    :borrow => @buy_one(:borrow, savings, setup)
    :ask_kin => use_one(edit @kin)
    :eat_less => use_one(edit @can_cut)
    :eat_seed => use_one(edit @seed)
  }
}

type Trade = sell_grain | buy_grain | give_grain | work | sell_goat | buy_goat | borrow | repay

table choice_for(trade: Trade, amount: Few) -> Choice {
  :sell_grain | _ => :sell_grain(amount)
  :buy_grain  | _ => :buy_grain(amount)
  :give_grain | _ => :give_grain(amount)
  :work       | _ => :work_for_wages(amount)
  :sell_goat  | _ => :sell_goats(amount)
  :buy_goat   | _ => :buy_goats(amount)
  :borrow     | _ => :borrow(amount)
  :repay      | _ => :repay(amount)
}

table fallback_for(trade: Trade) -> FoodFallback? {
  :work      => :work_for_wages
  :sell_goat => :sell_goats
  :borrow    => :borrow
  else       => none
}

fn Model.trade_one(edit self, trade: Trade, setup: Setup) -> Bool {
  match trade {
    :sell_grain => return @raise_once(:sell_grain, setup)
    :work => return @raise_once(:work_for_wages, setup)
    :sell_goat => return @raise_once(:sell_goats, setup)
    :borrow => return @raise_once(:borrow, setup)
    :give_grain => return use_one(edit @spare)
    :buy_grain => {
      if not @buy_one(none, 0, setup) { return false }
      @spare += 1
    }
    :buy_goat => {
      // There's room for 10 goats, and an adult of 9 kg costs 18 coins.
      if @cash < 18 or @goat_kgs.size >= 10 or not use_one(edit @goats_on_sale) { return false }
      @cash -= 18
      @goat_kgs.push(9)
    }
    :repay => {
      if @credit == setup.credit or not use_one(edit @cash) { return false }
      @credit += 1
    }
  }

  true
}

fn Setup.model(self) -> Model {
  Model {
    spare: @spare,
    seed: @seed,
    cash: @cash,
    goat_kgs: @goat_kgs.map(kg => Int(kg)).sorted(),
    days: @workdays,
    jobs: @work_on_offer,
    on_sale: @on_sale,
    goats_on_sale: @goats_on_sale,
    credit: @credit,
    kin: @kin,
    can_cut: @can_cut,
  }
}

fn Setup.household(self) -> Household {
  breed = Breed { birth_grams: 1000, adult_grams: 9000, weeks_per_kid: 9 }
  crop = Crop { sown: 20, expected: 600, weeks_left: 3, weeds: @weeds }
  Household {
    ..home_with(@spare + @seed, @seed, @cash),
    herd: Herd { ..herd_of(@goat_kgs.map(kg => kg * 1000)), breed },
    fields: [Field { plot: millet, stage: :growing(crop) }],
  }
}

fn Setup.week(self) -> Week {
  Week {
    family: Family { food: @food + @can_cut, workdays: @workdays, can_cut: @can_cut },
    market: Market {
      grain: Prices { buy: @buy, sell: @sell },
      grain_on_sale: @on_sale,
      goats: Prices { buy: 2, sell: 1 },
      goats_on_sale: @goats_on_sale,
      daily_wage: @wage,
      work_on_offer: @work_on_offer,
      credit_limit: @credit,
    },
    bill: @bill,
    kin_grain: @kin,
  }
}

fn expect_agreement(
  setup: Setup,
  trades: [(Trade, Few)],
  for_food: [FoodFallback],
  for_bills: [BillFallback],
) {
  // For each coin that a trade raised, `to_free` has the fallback that frees it for meals.
  var model = setup.model(), done = List<Int>(), to_free = List<FoodFallback>()
  for (trade, amount) in trades {
    cash = model.cash
    var count = 0
    while count < amount and model.trade_one(trade, setup) { count += 1 }
    done.push(count)
    if fallback_for(trade) is some(fallback) { to_free.grow_by(model.cash - cash, fallback) }
  }

  var short: Int = setup.food + setup.can_cut, savings = model.cash, food_steps = List<FoodStep>()
  while short > 0 and use_one(edit model.spare) { short -= 1 }
  for fallback in for_food {
    if fallback == :spend_cash { savings = 0 }
    while to_free.find(fallback) is some(at) and use_one(edit savings) { _ = to_free.remove(at) }
    before = model
    var covered = 0
    while covered < short and model.cover_one(fallback, savings, setup) { covered += 1 }
    short -= covered
    if model != before { food_steps.push(FoodStep { fallback, covered }) }
  }

  var bill_steps = List<BillStep>()
  for fallback in for_bills {
    cash = model.cash
    while model.cash < setup.bill and model.raise_once(fallback, setup) {}
    if model.cash != cash {
      bill_steps.push(BillStep { fallback, raised: model.cash - cash })
    }
  }

  var week = setup.week()
  week.choices = trades.map(((trade, amount)) => choice_for(trade, amount))
  week.choices += [:rank_food_fallbacks(for_food), :rank_bill_fallbacks(for_bills)]
  outcome = advance(setup.household(), week)
  home = outcome.household
  report = outcome.report

  expect outcome.done.map(amount => Int(amount)) == done + [for_food.size, for_bills.size]
  expect outcome.food_steps == food_steps and outcome.bill_steps == bill_steps
  expect report.hunger.unmet == short and report.hunger.cut == setup.can_cut - model.can_cut
  expect home.store.seed == model.seed and home.store.total() == model.spare + model.seed
  expect home.cash == max(model.cash - setup.bill, 0)
  expect home.unpaid_bills == max(setup.bill - model.cash, 0)
  expect home.debt == setup.credit - model.credit
  expect home.herd.goats.size == model.goat_kgs.size
  expect report.grain.received == setup.kin - model.kin
  expect report.days.wages == setup.workdays - model.days
  expect report.days.weeding == min(model.days, setup.weeds)
}

test "the fallbacks agree with the model" (
  setup: Setup,
  for_food: List<FoodFallback>,
  for_bills: List<BillFallback>,
) {
  expect_agreement(setup, [], for_food, for_bills)
}

test "the player's trades, and the fallbacks after them, agree with the model" (
  setup: Setup,
  trades: List<(Trade, Few)>,
  for_food: List<FoodFallback>,
  for_bills: List<BillFallback>,
) {
  expect_agreement(setup, trades, for_food, for_bills)
}
