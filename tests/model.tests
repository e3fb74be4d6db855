// Compares a week's trades, fallbacks, rent and dues with a plain model, which goes one kilogram or
// one coin at a time.

import ../harvest { advance }
import ../farm/bills { BillStep, ForcedSale }
import ../farm/dues { Due, DueLine, OpenDue, put_off }
import ../farm/field { Crop, Field }
import ../farm/herd { Breed, Herd }
import ../farm/household { BillFallback, FoodFallback, Household }
import ../farm/meals { FoodStep }
import ../farm/report { RentBook }
import ../farm/week { Choice, Family, Market, Prices, Week }
import ./village { herd_of, home_with, millet }

// The numbers are small, so that fallbacks often run out.
type Few = Int where 0 <= it <= 6
type Some = Int where 1 <= it <= 6
type Many = Int where 0 <= it <= 40

type Setup {
  food: Many,
  bill: Many,
  spare: Many,
  seed: Few,
  cash: Few,
  goat_kgs: List<Some>,
  workdays: Few,
  weeds: Few,
  work_on_offer: Few,
  on_sale: Many,
  goats_on_sale: Few,
  credit: Few,
  kin: Few,
  can_cut: Few,
  buy: Some,
  sell: Some,
  wage: Some,
}

// With few labels and weeks, dues often share them.
type Tag = Int where 1 <= it <= 2
type Soon = Int where 0 <= it <= 2

// A due that arrived `age` weeks ago, which is 0 for a new one.
type Terms { label: Tag, amount: Many, fee: Few, age: Few, deadline: Soon, patience: Soon? }

// Its weeks are numbered so that this one is 0.
type ModelDue { line: DueLine, deadline: Int, is_pressing: Bool, is_put_off: Bool = false }

fn Terms.model(self) -> ModelDue {
  deadline = @deadline - @age
  fee = if @amount > 0 and @age > @deadline { @fee } else { 0 }
  ModelDue {
    line: DueLine { label: @label, fee, paid: 0, left: @amount + fee },
    deadline,
    is_pressing: @patience is some(weeks) and @age >= @deadline + weeks,
  }
}

fn Terms.brought(self) -> Due {
  Due {
    label: @label,
    amount: @amount,
    weeks_to_deadline: @deadline,
    late_fee: @fee,
    patience: @patience.map(weeks => weeks),
  }
}

fn Terms.carried(self, owed: Int, weeks_on: Int) -> OpenDue {
  OpenDue {
    label: @label,
    owed,
    weeks_to_deadline: @deadline - @age - weeks_on,
    late_fee: @fee,
    patience: @patience.map(weeks => weeks),
  }
}

fn ModelDue.counts(self) -> Bool { @deadline <= 0 and not @is_put_off }

fn ModelDue.goes_before(self, other: ModelDue) -> Bool {
  if @is_pressing != other.is_pressing { @is_pressing } else { @deadline < other.deadline }
}

// What the family has left.
type Model {
  spare: Int,
  seed: Int,
  cash: Int,
  goat_kgs: List<Int>,
  days: Int,
  jobs: Int,
  on_sale: Int,
  goats_on_sale: Int,
  credit: Int,
  kin: Int,
  can_cut: Int,
  dues: List<ModelDue> = [],
}

fn use_one(edit left: Int) -> Bool {
  if left == 0 { return false }
  left -= 1
  true
}

fn Model.raise_once(edit self, source: BillFallback, setup: Setup) -> Bool {
  raised = match source {
    :sell_grain => if use_one(edit @spare) { setup.sell } else { 0 }
    :work_for_wages => if @days > 0 and use_one(edit @jobs) and use_one(edit @days) {
      setup.wage
    } else {
      0
    }
    :sell_goats => if @goat_kgs.pop() is some(kg) { kg } else { 0 }
    :borrow => if use_one(edit @credit) { 1 } else { 0 }
  }

  @cash += raised
  raised > 0
}

fn Model.buy_one(edit self, source: BillFallback?, savings: Int, setup: Setup) -> Bool {
  if @on_sale == 0 { return false }
  while @cash - savings < setup.buy {
    if not @raise_once(source else return false, setup) { return false }
  }

  @cash -= setup.buy
  use_one(edit @on_sale)
}

fn Model.cover_one(edit self, fallback: FoodFallback, savings: Int, setup: Setup) -> Bool {
  match fallback {
    :spend_cash => @buy_one(none, savings, setup)
    :work_for_wages => @buy_one(:work_for_wages, savings, setup)
    :sell_goats => @buy_one(:sell_goats, savings, setup)
    :borrow => @buy_one(:borrow, savings, setup)
    :ask_kin => use_one(edit @kin)
    :eat_less => use_one(edit @can_cut)
    :eat_seed => use_one(edit @seed)
  }
}

fn Model.pay_one(edit self, is_included: fn(ModelDue) -> Bool) -> Bool {
  var first: Int? = none
  for at, due in @dues {
    if due.line.left == 0 or not is_included(due) { continue }
    if first is some(earlier) and not due.goes_before(@dues[earlier]) { continue }
    first = at
  }

  at = first else return false
  if not use_one(edit @cash) { return false }
  @dues[at].line.left -= 1
  @dues[at].line.paid += 1
  true
}

fn Model.put_off(edit self, label: Int) -> Bool {
  before = @dues
  for edit due in @dues {
    if due.line.label == label and due.line.left > 0 and due.deadline <= 0 and not due.is_pressing {
      due.is_put_off = true
    }
  }

  @dues != before
}

fn Model.force_sale(edit self, setup: Setup) -> ForcedSale {
  pressing = @dues.filter(due => due.is_pressing).sum(due => due.line.left)
  var sale = ForcedSale {}
  while @cash < pressing and @raise_once(:sell_grain, setup) { sale.grain += 1 }
  while @cash < pressing and @raise_once(:sell_goats, setup) { sale.goats += 1 }
  sale
}

type Trade =
  | sell_grain
  | buy_grain
  | give_grain
  | work
  | sell_goat
  | buy_goat
  | borrow
  | repay
  | pay(Tag)
  | put_off(Tag)

table choice_for(trade: Trade, amount: Few) -> Choice {
  :sell_grain     | _ => :sell_grain(amount)
  :buy_grain      | _ => :buy_grain(amount)
  :give_grain     | _ => :give_grain(amount)
  :work           | _ => :work_for_wages(amount)
  :sell_goat      | _ => :sell_goats(amount)
  :buy_goat       | _ => :buy_goats(amount)
  :borrow         | _ => :borrow(amount)
  :repay          | _ => :repay(amount)
  :pay(label)     | _ => :pay_dues(label, amount)
  :put_off(label) | _ => :put_off_dues(label)
}

table fallback_for(trade: Trade) -> FoodFallback? {
  :work      => :work_for_wages
  :sell_goat => :sell_goats
  :borrow    => :borrow
  else       => none
}

fn Model.trade_one(edit self, trade: Trade, setup: Setup) -> Bool {
  match trade {
    :sell_grain => return @raise_once(:sell_grain, setup)
    :work => return @raise_once(:work_for_wages, setup)
    :sell_goat => return @raise_once(:sell_goats, setup)
    :borrow => return @raise_once(:borrow, setup)
    :give_grain => return use_one(edit @spare)
    :pay(label) => return @pay_one(due => due.line.label == label)
    :put_off(label) => return @put_off(label)
    :buy_grain => {
      if not @buy_one(none, 0, setup) { return false }
      @spare += 1
    }
    :buy_goat => {
      // There's room for 10 goats, and an adult of 9 kg costs 18 coins.
      if @cash < 18 or @goat_kgs.size >= 10 or not use_one(edit @goats_on_sale) { return false }
      @cash -= 18
      @goat_kgs.push(9)
    }
    :repay => {
      if @credit == setup.credit or not use_one(edit @cash) { return false }
      @credit += 1
    }
  }

  true
}

fn Setup.model(self) -> Model {
  Model {
    spare: @spare,
    seed: @seed,
    cash: @cash,
    goat_kgs: @goat_kgs.map(kg => Int(kg)).sorted(),
    days: @workdays,
    jobs: @work_on_offer,
    on_sale: @on_sale,
    goats_on_sale: @goats_on_sale,
    credit: @credit,
    kin: @kin,
    can_cut: @can_cut,
  }
}

fn Setup.household(self) -> Household {
  breed = Breed { birth_grams: 1000, adult_grams: 9000, weeks_per_kid: 9 }
  crop = Crop { sown: 20, expected: 600, weeks_left: 3, weeds: @weeds }
  Household {
    ..home_with(@spare + @seed, @seed, @cash),
    herd: Herd { ..herd_of(@goat_kgs.map(kg => kg * 1000)), breed },
    fields: [Field { plot: millet, stage: :growing(crop) }],
  }
}

fn Setup.week(self) -> Week {
  Week {
    family: Family { food: @food + @can_cut, workdays: @workdays, can_cut: @can_cut },
    market: Market {
      grain: Prices { buy: @buy, sell: @sell },
      grain_on_sale: @on_sale,
      goats: Prices { buy: 2, sell: 1 },
      goats_on_sale: @goats_on_sale,
      daily_wage: @wage,
      work_on_offer: @work_on_offer,
      credit_limit: @credit,
    },
    bill: @bill,
    kin_grain: @kin,
  }
}

fn expect_agreement(
  setup: Setup,
  trades: [(Trade, Few)],
  for_food: [FoodFallback],
  for_bills: [BillFallback],
  dues: [Terms] = [],
  rent: Many = 0,
) {
  carried = dues.filter(due => due.age > 0)
  brought = dues.filter(due => due.age == 0)

  // For each coin that a trade raised, `to_free` has the fallback that frees it for meals.
  var model = setup.model(), done = List<Int>(), to_free = List<FoodFallback>()
  model.dues = (carried + brought).map(due => due.model())
  for (trade, amount) in trades {
    cash = model.cash
    most = if trade is :put_off(_) { 1 } else { amount }
    var count = 0
    while count < most and model.trade_one(trade, setup) { count += 1 }
    done.push(count)
    if fallback_for(trade) is some(fallback) { to_free.grow_by(model.cash - cash, fallback) }
  }

  var short: Int = setup.food + setup.can_cut, savings = model.cash, food_steps = List<FoodStep>()
  while short > 0 and use_one(edit model.spare) { short -= 1 }
  for fallback in for_food {
    if fallback == :spend_cash { savings = 0 }
    while to_free.find(fallback) is some(at) and use_one(edit savings) { _ = to_free.remove(at) }
    before = model
    var covered = 0
    while covered < short and model.cover_one(fallback, savings, setup) { covered += 1 }
    short -= covered
    if model != before { food_steps.push(FoodStep { fallback, covered }) }
  }

  var rent_book = RentBook {}
  for _ in 0..rent {
    if use_one(edit model.spare) {
      rent_book.handed_over += 1
    } else {
      rent_book.charged += setup.buy
    }
  }

  bills = setup.bill + rent_book.charged
  demanded = bills + model.dues.filter(due => due.counts()).sum(due => due.line.left)
  var bill_steps = List<BillStep>()
  for fallback in for_bills {
    cash = model.cash
    while model.cash < demanded and model.raise_once(fallback, setup) {}
    if model.cash != cash {
      bill_steps.push(BillStep { fallback, raised: model.cash - cash })
    }
  }

  forced_sale = model.force_sale(setup)
  while model.pay_one(due => due.counts()) {}

  var still_owed = List<OpenDue>()
  for at, due in carried + brought {
    left = model.dues[at].line.left
    if left > 0 { still_owed.push(due.carried(left, 1)) }
  }

  start = Household { ..setup.household(), dues: carried.map(due => due.carried(due.amount, 0)) }
  var week = Week { ..setup.week(), dues: brought.map(due => due.brought()), rent }
  week.choices = trades.map(((trade, amount)) => choice_for(trade, amount))
  week.choices += [:rank_food_fallbacks(for_food), :rank_bill_fallbacks(for_bills)]
  outcome = advance(start, week)
  home = outcome.household
  report = outcome.report

  expect outcome.done.map(amount => Int(amount)) == done + [for_food.size, for_bills.size]
  expect outcome.food_steps == food_steps and outcome.bill_steps == bill_steps
  expect outcome.forced_sale == forced_sale and report.rent == rent_book
  expect report.dues == model.dues.map(due => due.line) and home.dues == still_owed
  expect report.cash.dues_paid == model.dues.sum(due => due.line.paid)
  expect report.hunger.unmet == short and report.hunger.cut == setup.can_cut - model.can_cut
  expect home.store.seed == model.seed and home.store.total() == model.spare + model.seed
  expect home.cash == max(model.cash - bills, 0)
  expect home.unpaid_bills == max(bills - model.cash, 0)
  expect home.debt == setup.credit - model.credit
  expect home.herd.goats.size == model.goat_kgs.size
  expect report.grain.received == setup.kin - model.kin
  expect report.days.wages == setup.workdays - model.days
  expect report.days.weeding == min(model.days, setup.weeds)
}

test "the fallbacks agree with the model" (
  setup: Setup,
  for_food: List<FoodFallback>,
  for_bills: List<BillFallback>,
) {
  expect_agreement(setup, [], for_food, for_bills)
}

test "the player's trades, and the fallbacks after them, agree with the model" (
  setup: Setup,
  trades: List<(Trade, Few)>,
  for_food: List<FoodFallback>,
  for_bills: List<BillFallback>,
) {
  expect_agreement(setup, trades, for_food, for_bills)
}

type FewDues = List<Terms> where it.size <= 6

test "dues, and the choices and sales that they bring, agree with the model" (
  setup: Setup,
  dues: FewDues,
  trades: List<(Trade, Few)>,
  for_food: List<FoodFallback>,
  for_bills: List<BillFallback>,
) {
  // A creditor only finds something to sell if the meals and the fallbacks have left it.
  food = each(0, setup.food)
  ranking = for_bills.first_items(each(0, 1, for_bills.size))
  expect_agreement(Setup { ..setup, food }, trades, for_food, ranking, dues)
}

test "rent, and what's raised for its charge, agree with the model" (
  setup: Setup,
  rent: Many,
  dues: FewDues,
  trades: List<(Trade, Few)>,
  for_food: List<FoodFallback>,
  for_bills: List<BillFallback>,
) {
  // The landlord only finds grain if the meals have left some.
  food = each(0, setup.food)
  expect_agreement(Setup { ..setup, food }, trades, for_food, for_bills, dues, rent)
}

test "a tenant's meals are just what an owner's would be" (
  setup: Setup,
  rent: Many,
  trades: List<(Trade, Few)>,
  for_food: List<FoodFallback>,
) {
  start = Household { ..setup.household(), food_fallbacks: for_food }
  week = Week {
    ..setup.week(),
    choices: trades.map(((trade, amount)) => choice_for(trade, amount)),
  }

  owner = advance(start, week)
  tenant = advance(start, Week { ..week, rent })
  expect tenant.food_steps == owner.food_steps and tenant.report.hunger == owner.report.hunger
  expect tenant.report.grain.eaten == owner.report.grain.eaten
  expect tenant.report.seed_eaten == owner.report.seed_eaten
}
