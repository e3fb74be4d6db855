// Compares a week's fallbacks with a plain model, which finds one kilogram or one coin at a time.

import ../harvest { advance }
import ../farm/field { Crop, Field }
import ../farm/herd { Breed, Herd }
import ../farm/household { BillFallback, FoodFallback, Household }
import ../farm/week { Family, Market, Prices, Week }
import ./village { herd_of, home_with, millet }

// The numbers are small, so that fallbacks often run out.
type Few = Int where 0 <= it <= 6
type Some = Int where 1 <= it <= 6
type Many = Int where 0 <= it <= 40

type Setup {
  food: Many,
  bill: Many,
  spare: Many,
  seed: Few,
  cash: Few,
  goat_kgs: List<Some>,
  workdays: Few,
  weeds: Few,
  work_on_offer: Few,
  on_sale: Many,
  credit: Few,
  kin: Few,
  can_cut: Few,
  buy: Some,
  sell: Some,
  wage: Some,
}

// What the family has left.
type Model {
  spare: Int,
  seed: Int,
  cash: Int,
  goat_kgs: List<Some>,
  days: Int,
  jobs: Int,
  on_sale: Int,
  credit: Int,
  kin: Int,
  can_cut: Int,
}

fn use_one(edit left: Int) -> Bool {
  if left == 0 { return false }
  left -= 1
  true
}

fn Model.raise_once(edit self, source: BillFallback, setup: Setup) -> Bool {
  raised = match source {
    :sell_grain => if use_one(edit @spare) { setup.sell } else { 0 }
    :work_for_wages => if @days > 0 and use_one(edit @jobs) and use_one(edit @days) {
      setup.wage
    } else {
      0
    }
    :sell_goats => if @goat_kgs.pop() is some(kg) { Int(kg) } else { 0 }
    :borrow => if use_one(edit @credit) { 1 } else { 0 }
  }

  @cash += raised
  raised > 0
}

fn Model.buy_one(edit self, source: BillFallback?, savings: Int, setup: Setup) -> Bool {
  if @on_sale == 0 { return false }
  while @cash - savings < setup.buy {
    if not @raise_once(source else return false, setup) { return false }
  }

  @cash -= setup.buy
  use_one(edit @on_sale)
}

fn Model.cover_one(edit self, fallback: FoodFallback, savings: Int, setup: Setup) -> Bool {
  match fallback {
    :spend_cash => @buy_one(none, savings, setup)
    :work_for_wages => @buy_one(:work_for_wages, savings, setup)
    :sell_goats => @buy_one(:sell_goats, savings, setup)
    :borrow => @buy_one(:borrow, savings, setup)
    :ask_kin => use_one(edit @kin)
    :eat_less => use_one(edit @can_cut)
    :eat_seed => use_one(edit @seed)
  }
}

fn Setup.model(self) -> Model {
  Model {
    spare: @spare,
    seed: @seed,
    cash: @cash,
    goat_kgs: @goat_kgs.sorted(),
    days: @workdays,
    jobs: @work_on_offer,
    on_sale: @on_sale,
    credit: @credit,
    kin: @kin,
    can_cut: @can_cut,
  }
}

fn Setup.household(self) -> Household {
  breed = Breed { birth_grams: 1000, adult_grams: 9000, weeks_per_kid: 9 }
  crop = Crop { sown: 20, expected: 600, weeks_left: 3, weeds: @weeds }
  Household {
    ..home_with(@spare + @seed, @seed, @cash),
    herd: Herd { ..herd_of(@goat_kgs.map(kg => kg * 1000)), breed },
    fields: [Field { plot: millet, stage: :growing(crop) }],
  }
}

fn Setup.week(self) -> Week {
  Week {
    family: Family { food: @food + @can_cut, workdays: @workdays, can_cut: @can_cut },
    market: Market {
      grain: Prices { buy: @buy, sell: @sell },
      grain_on_sale: @on_sale,
      goats: Prices { buy: 9, sell: 1 },
      goats_on_sale: 0,
      daily_wage: @wage,
      work_on_offer: @work_on_offer,
      credit_limit: @credit,
    },
    bill: @bill,
    kin_grain: @kin,
  }
}

test "the fallbacks agree with the model" (
  setup: Setup,
  for_food: List<FoodFallback>,
  for_bills: List<BillFallback>,
) {
  var model = setup.model(), short: Int = setup.food + setup.can_cut, savings: Int = setup.cash
  while short > 0 and use_one(edit model.spare) { short -= 1 }
  for fallback in for_food {
    if fallback == :spend_cash { savings = 0 }
    while short > 0 and model.cover_one(fallback, savings, setup) { short -= 1 }
  }

  for fallback in for_bills {
    while model.cash < setup.bill and model.raise_once(fallback, setup) {}
  }

  var week = setup.week()
  week.choices = [:rank_food_fallbacks(for_food), :rank_bill_fallbacks(for_bills)]
  outcome = advance(setup.household(), week)
  home = outcome.household
  report = outcome.report

  expect report.hunger.unmet == short and report.hunger.cut == setup.can_cut - model.can_cut
  expect home.store.seed == model.seed and home.store.total() == model.spare + model.seed
  expect home.cash == max(model.cash - setup.bill, 0)
  expect home.unpaid_bills == max(setup.bill - model.cash, 0)
  expect home.debt == setup.credit - model.credit
  expect home.herd.goats.size == model.goat_kgs.size
  expect report.grain.received == setup.kin - model.kin
  expect report.days.wages == setup.workdays - model.days
  expect report.days.weeding == min(model.days, setup.weeds)
}
