// The households and weeks that the tests start from, and the helpers that they share.

import ../harvest { Outcome }
import ../farm/dues { Due }
import ../farm/field { Field, Plot }
import ../farm/herd { Breed, Goat, Grams, Herd }
import ../farm/household { BillFallback, FoodFallback, Household }
import ../farm/store { Lot, Store }
import ../farm/units { Kg, Load, Money, Price }
import ../farm/week { Choice, Family, Market, Prices, Season, Week }

pub const millet = Plot {
  seed: 20,
  yield_per_kg: 30,
  weeks_to_ripen: 4,
  sown_per_day: 5,
  harvested_per_day: 50,
  weekly_weeds: 4,
  weed_loss: 3,
}

pub fn herd_of(weights: [Grams]) -> Herd {
  Herd {
    breed: Breed { birth_grams: 2000, adult_grams: 20_000, weeks_per_kid: 3 },
    room: 10,
    goats: weights.map(grams => Goat { grams }),
  }
}

pub fn home_with(grain: Kg, seed: Kg = 0, cash: Money = 0) -> Household {
  Household { store: Store { lots: [Lot { kg: grain }], seed }, herd: herd_of([]), cash }
}

// Meals take 20 kg, and there's less paid work than the family has days for.
pub fn week_with(choices: [Choice]) -> Week {
  Week {
    family: Family { food: 20, workdays: 10 },
    market: Market {
      grain: Prices { buy: 30, sell: 20 },
      grain_on_sale: 100,
      goats: Prices { buy: 12, sell: 10 },
      goats_on_sale: 3,
      daily_wage: 70,
      work_on_offer: 8,
    },
    choices,
  }
}

// A week in round numbers, for following coins and days. Nobody eats unless `food` is given, each
// of the 12 days can earn 100, and a goat of 20 kg fetches 2,500.
pub fn simple_week(
  choices: [Choice] = [],
  food: Load = 0,
  dues: [Due] = [],
  rent: Load = 0,
) -> Week {
  var week = Week { ..week_with(choices), family: Family { food, workdays: 12 }, dues, rent }
  week.market.grain = Prices { buy: 25, sell: 20 }
  week.market.goats.sell = 125
  week.market.daily_wage = 100
  week.market.work_on_offer = 12
  week
}

pub fn with_grain_at(take week: Week, buy: Price, sell: Price) -> Week {
  week.market.grain = Prices { buy, sell }
  week
}

// A household whose only fallback is to ask its relatives.
pub fn dependent_home(grain: Kg = 0, cash: Money = 0) -> Household {
  Household { ..home_with(grain, cash: cash), food_fallbacks: [:ask_kin] }
}

// A week in which relatives would help, and hunger costs work.
pub fn week_with_kin(kin_grain: Load, choices: [Choice] = []) -> Week {
  var week = Week { ..simple_week(choices, food: 20), kin_grain }
  week.family.hunger_toll = 5000
  week
}

pub fn week_with_credit(choices: [Choice]) -> Week {
  var week = week_with(choices)
  week.market.credit_limit = 1000
  week.market.weekly_interest = 200
  week
}

// A household with a little of everything, so that any choice could do something.
pub fn busy_home() -> Household {
  Household {
    ..home_with(70, seed: 20, cash: 300),
    herd: herd_of([20_000, 9000]),
    fields: [Field { plot: millet }, Field { plot: millet, stage: :ripe(30) }],
    food_fallbacks: FoodFallback.all,
    bill_fallbacks: BillFallback.all,
  }
}

// A week in which `busy_home` can make any choices that a test draws.
pub fn busy_week(choices: [Choice]) -> Week {
  on_two_fields_and_labels = choices.map(choice => match choice {
    :sow(field, kg) => Choice.sow(field % 2, kg)
    :weed(field, days) => Choice.weed(field % 2, days)
    :harvest(field, days) => Choice.harvest(field % 2, days)
    :pay_dues(label, amount) => Choice.pay_dues(label.floor_mod(2), amount)
    :put_off_dues(label) => Choice.put_off_dues(label.floor_mod(2))
    else => choice
  })

  Week {
    ..week_with_credit(on_two_fields_and_labels),
    bill: 90,
    season: Season { can_sow: true, store_loss: 300 },
  }
}

// Each food fallback that was used, and the kilograms that it covered.
pub fn food_found(outcome: Outcome) -> List<(FoodFallback, Int)> {
  outcome.food_steps.map(step => (step.fallback, Int(step.covered)))
}
