// Compares later costs with a plain model, which shares none of hindsight.stet's sums. Where it
// can, it works a figure out from the week and the household, and not from the line of the report
// that the library adds up.

import ../harvest { Outcome, advance }
import ../farm/dues { Due }
import ../farm/field { Crop, Field }
import ../farm/hindsight { DueCost, Effect, compare, due_costs, later_costs }
import ../farm/household { FoodFallback, Household }
import ../farm/week { Choice, Family, Prices, Week }
import ./village { busy_home, busy_week, millet }

// The totals of one way of playing. Its `cost` is the household's wealth at the end, negated.
fn totals(take home: Household, weeks: [Week]) -> Effect {
  var total = Effect {}
  for week in weeks {
    outcome = advance(home, week)
    report = outcome.report
    total.hunger += week.family.food - report.grain.eaten
    total.seed_eaten += report.seed_eaten
    total.grain_harvested += report.grain.harvested
    total.grain_sold += report.grain.sold
    total.grain_bought += report.grain.bought
    total.grain_received += unexplained_grain(home, outcome)
    total.grain_spoiled += report.grain.lost
    for loss in report.crop_losses { total.crop_lost_to_weeds += loss.to_weeds }
    total.goats_sold += report.goats.sold
    total.earned_from_grain += report.grain.sold * week.market.grain.sell
    total.spent_on_grain += report.grain.bought * week.market.grain.buy
    total.wages += report.days.wages * week.market.daily_wage
    total.interest += (home.debt * week.market.weekly_interest + 9999) / 10_000
    for due in home.dues {
      if due.weeks_to_deadline < 0 { total.late_fees += due.late_fee }
    }

    home = outcome.household
    total.cost = -wealth(home, week)
  }

  total
}

// Grain that the family kept or used, but didn't have, grow or buy, must have come from relatives.
fn unexplained_grain(start: Household, outcome: Outcome) -> Int {
  grain = outcome.report.grain
  used = grain.eaten + grain.sown + grain.sold + grain.given + grain.lost
  outcome.household.store.total() + used - start.store.total() - grain.harvested - grain.bought
}

fn wealth(home: Household, week: Week) -> Int {
  var coins = home.cash - home.debt - home.unpaid_bills
  for due in home.dues { coins -= due.owed }
  for lot in home.store.lots { coins += lot.kg * week.market.grain.sell }
  for goat in home.herd.goats { coins += goat.grams * week.market.goats.sell / 1000 }
  for field in home.fields {
    coins += week.market.grain.sell * match field.stage {
      :fallow => 0
      :growing(crop) => crop.expected
      :ripe(kg) => kg
    }
  }

  coins
}

fn difference(start: Household, played: [Week], other: [Week]) -> Effect {
  a = totals(start, played)
  b = totals(start, other)
  Effect {
    cost: a.cost - b.cost,
    hunger: a.hunger - b.hunger,
    seed_eaten: a.seed_eaten - b.seed_eaten,
    grain_harvested: a.grain_harvested - b.grain_harvested,
    grain_sold: a.grain_sold - b.grain_sold,
    grain_bought: a.grain_bought - b.grain_bought,
    grain_received: a.grain_received - b.grain_received,
    grain_spoiled: a.grain_spoiled - b.grain_spoiled,
    crop_lost_to_weeds: a.crop_lost_to_weeds - b.crop_lost_to_weeds,
    goats_sold: a.goats_sold - b.goats_sold,
    earned_from_grain: a.earned_from_grain - b.earned_from_grain,
    spent_on_grain: a.spent_on_grain - b.spent_on_grain,
    wages: a.wages - b.wages,
    interest: a.interest - b.interest,
    late_fees: a.late_fees - b.late_fees,
  }
}

type Few = Int where 0 <= it <= 6
type Choices = List<Choice> where it.size <= 4
type Terms { hundreds: Few, deadline: Few, fee: Few, patience: Few }
type Dues = List<Terms> where it.size <= 2

fn Terms.due(self) -> Due {
  Due {
    label: @hundreds % 2,
    amount: @hundreds * 100,
    weeks_to_deadline: @deadline / 2,
    late_fee: @fee,
    patience: if @patience < 4 { @patience } else { none },
  }
}

// A week in which food and days are short, so that one choice moves many of the figures.
type HardWeek {
  choices: Choices,
  dues: Dues,
  rent: Few,
  kin: Few,
  workdays: Few,
  price: Few,
  on_sale: Few,
  weather: Few,
}

type HardWeeks = List<HardWeek> where it.size <= 6

fn HardWeek.week(self) -> Week {
  var week = busy_week(@choices)
  week.dues = @dues.map(terms => terms.due())
  week.rent = @rent
  week.kin_grain = @kin * 7
  week.family = Family { food: 40, workdays: @workdays, can_cut: 7, hunger_toll: 5000 }
  week.market.grain = Prices { buy: 30 + @price, sell: 20 + @price }
  week.market.goats.sell += @price
  week.market.grain_on_sale = @on_sale * 5
  week.season.crop_loss = @weather * 500
  week
}

test "every figure agrees with a plain model" (plan: HardWeeks, ranking: List<FoodFallback>) {
  crop = Crop { sown: 20, expected: 600, weeks_left: 3, weeds: 5 }
  var start = Household { ..busy_home(), food_fallbacks: ranking + FoodFallback.all }
  start.fields[0].stage = :growing(crop)
  start.fields.push(Field { plot: millet, stage: :growing(crop) })
  weeks = plan.map(hard => hard.week())

  costs = later_costs(start, weeks)
  expect costs.size == weeks.sum(week => week.choices.size)
  for later in costs {
    var other = copy weeks
    expect other[later.week].choices.remove(later.position) == later.choice
    expect later.effect == difference(start, weeks, other)
  }

  var by_due = List<DueCost>()
  for week in 0..weeks.size {
    for position, due in weeks[week].dues {
      var other = copy weeks
      other[week].dues = weeks[week].dues[..position] + weeks[week].dues[position + 1..]
      by_due.push(DueCost { week, position, due, effect: difference(start, weeks, other) })
    }
  }

  expect due_costs(start, weeks) == by_due

  passive = weeks.map(week => Week { ..week, choices: [] })
  expect compare(start, weeks, passive)
    == List.filled_by(weeks.size, at => difference(start, weeks[..at + 1], passive[..at + 1]))
}
