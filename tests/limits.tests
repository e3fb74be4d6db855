// Whatever the caller's types allow is played or refused, and never overflows.

import ../harvest { advance, play }
import ../farm/bills { ForcedSale, settle_bills }
import ../farm/dues { Due, OpenDue }
import ../farm/field { Crop, Field, Plot }
import ../farm/herd { Breed, Goat, Herd }
import ../farm/hindsight { Effect, compare, later_costs }
import ../farm/household { BillFallback, FoodFallback, Household }
import ../farm/store { Lot, Store }
import ../farm/turn { Turn }
import ../farm/units { whole }
import ../farm/week { Family, Market, Prices, Season, Week }
import ./village { home_with, simple_week, week_with }

const million = 1_000_000
const billion = 1_000_000_000
const everything = Int.max_value()

test "any weeks can be played from any household" (start: Household, weeks: List<Week>) {
  var home = start
  for week in weeks {
    outcome = advance(home, week) catch problem {
      // What's refused is mended or skipped, so that the later weeks are still played.
      if problem is :seed_not_in_store { home.store.seed = home.store.total() }
      continue
    }

    expect outcome.done.size == week.choices.size
    expect outcome.report.crop_losses.size == home.fields.size
    home = outcome.household
  }
}

fn largest_household() -> Household {
  plot = Plot {
    seed: million,
    yield_per_kg: 1000,
    weeks_to_ripen: everything,
    sown_per_day: million,
    harvested_per_day: million,
    weekly_weeds: 1000,
    weed_loss: million,
  }

  crop = Crop { sown: million, expected: billion, weeks_left: 9, weeds: billion }
  lot = Lot { kg: billion, weeks_old: billion }
  Household {
    store: Store { lots: [lot], spoiling: whole - 1 },
    herd: Herd {
      breed: Breed { birth_grams: million, adult_grams: million, weeks_per_kid: everything },
      room: million,
      goats: List.filled(million, Goat { grams: million, weeks_bred: everything }),
    },
    cash: billion * billion,
    fields: [
      Field { plot },
      Field { plot, stage: :growing(crop) },
      Field { plot, stage: :ripe(billion) },
    ],
    debt: million * million,
    unpaid_bills: billion * billion,
    food_fallbacks: FoodFallback.all,
    bill_fallbacks: BillFallback.all,
  }
}

fn largest_week() -> Week {
  prices = Prices { buy: billion, sell: billion }
  Week {
    family: Family { food: million, workdays: 1000, can_cut: million, hunger_toll: whole },
    market: Market {
      grain: prices,
      grain_on_sale: million,
      goats: prices,
      goats_on_sale: million,
      daily_wage: billion,
      work_on_offer: 1000,
      weekly_interest: whole,
    },
    season: Season { can_sow: true, grazing: million },
    bill: million * million,
    choices: [
      :sow(0, everything),
      :harvest(2, everything),
      :sell_grain(everything),
      :sell_goats(everything),
    ],
  }
}

test "the largest household can sell everything at the highest prices" {
  outcome = advance(largest_household(), largest_week())
  expect outcome.done == [million, 999, 1998 * million, million]
  expect advance(outcome.household, largest_week()) fails :too_large
}

test "the largest sale of goats can buy the dearest meals" {
  home = Household { ..largest_household(), food_fallbacks: [:sell_goats] }
  week = Week {
    ..largest_week(),
    choices: [:work_for_wages(1000), :sell_grain(everything), :sell_goats(everything)],
  }

  expect advance(home, week).report.grain.bought == million
}

test "the oldest grain can spoil at the highest rate" {
  var home = largest_household()
  home.store.loss_rise = whole
  expect advance(home, Week { ..largest_week(), choices: [] }).report.grain.lost == billion
}

test "trading goats back and forth stops when the market has none left" {
  var week = Week { ..largest_week(), choices: [] }
  for _ in 0..10 {
    week.choices += [:sell_goats(everything), :buy_goats(everything)]
  }

  expect advance(largest_household(), week).done[..5] == [million, million, million, 0, 0]
}

test "the largest rent can be charged on top of the largest bills" {
  outcome = advance(largest_household(), Week { ..largest_week(), rent: million })
  expect outcome.report.rent.charged == million * billion
  expect outcome.report.cash.bills_paid
    == billion * billion + million * billion + 2 * million * million
}

test "the largest rent can be handed over from the smallest lots" {
  var home = home_with(0)
  home.store.lots = List.filled(million + 21, Lot { kg: 1 })
  outcome = advance(home, Week { ..week_with([]), rent: million })
  expect outcome.report.rent.handed_over == million
  expect outcome.household.store.lots == [Lot { kg: 1, weeks_old: 1 }]
}

test "bills that are too large to add to are refused" {
  home = Household { ..largest_household(), unpaid_bills: everything - 3 }
  expect advance(home, largest_week()) fails :too_large
}

const largest_due = OpenDue {
  label: everything,
  owed: billion * billion,
  weeks_to_deadline: -everything,
  late_fee: million * million,
  patience: everything,
}

test "the largest dues can be added to, and the furthest deadlines counted" {
  home = Household { ..home_with(0), dues: [largest_due] }
  distant = Due {
    label: 2,
    amount: million * million,
    weeks_to_deadline: everything,
    patience: everything,
  }

  next = advance(home, Week { ..week_with([]), dues: [distant] }).household
  expect next.dues.sum(due => due.owed) == billion * billion + 2 * million * million
  expect advance(next, week_with([])) fails :too_large
}

test "dues whose total is past 64 bits take all that the family has" {
  // These ten stand for the ten million that a week would have to bring.
  dues = List.filled(10, OpenDue { ..largest_due, patience: 0 })
  home = Household { ..largest_household(), cash: 0, dues, bill_fallbacks: [:work_for_wages] }
  week = largest_week()
  var turn = Turn.new(home, week)
  expect settle_bills(edit turn).1 == ForcedSale { grain: billion, goats: million }
  expect turn.report.cash.dues_paid == 2 * billion * billion + 1000 * billion
}

type Excess = grain | age | weeds | goats | cash | bills | dues | lateness

test "a household that's one over any limit is refused" {
  var home = largest_household()
  match each(Excess.all) {
    :grain => home.store.lots.push(Lot { kg: 1 })
    :age => home.store.lots[0].weeks_old += 1
    :weeds => if edit home.fields[1].stage is :growing(crop) { crop.weeds += 1 }
    :goats => home.herd.goats.push(Goat { grams: 1000 })
    :cash => home.cash += 1
    :bills => home.unpaid_bills += 1
    :dues => home.dues = [largest_due, OpenDue { label: 2, owed: 1, weeks_to_deadline: 9 }]
    :lateness => home.dues = [OpenDue { ..largest_due, weeks_to_deadline: Int.min_value() }]
  }

  expect advance(home, largest_week()) fails :too_large
}

test "the largest household can be valued" {
  kept = Week { ..largest_week(), choices: [] }
  spoiled = Week { ..kept, season: Season { store_loss: whole } }
  expect compare(largest_household(), [spoiled], [kept])[0].cost == billion * billion
}

test "later costs are refused if a replay would pass a limit" {
  start = home_with(billion, cash: 25)
  weeks = [simple_week([:give_grain(1), :buy_grain(1)]), simple_week()]
  expect play(start, weeks).size == 2
  expect later_costs(start, weeks) fails :too_large
  expect later_costs(start, weeks[..1]).map(later => later.effect)
    == [Effect { cost: 20 }, Effect { cost: 5, grain_bought: 1, spent_on_grain: 25 }]
}
