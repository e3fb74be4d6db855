import ../harvest { Outcome, advance }
import ../farm/dues { Due }
import ../farm/field { Crop, Field }
import ../farm/hindsight { DueCost, Effect, LaterCost, compare, due_costs, later_costs }
import ../farm/household { BillFallback, FoodFallback, Household }
import ../farm/week { Choice, Family, Prices, Season, Week }
import ./village {
  dependent_home, herd_of, home_with, millet, week_with, week_with_kin, with_grain_at,
}

fn dear_week() -> Week { with_grain_at(week_with([]), buy: 50, sell: 45) }

test "grain that's sold cheap is bought back dear" {
  start = Household { ..home_with(60, cash: 2000), food_fallbacks: [:spend_cash] }
  weeks = [week_with([:sell_grain(30)]), dear_week(), dear_week()]
  effect = Effect {
    cost: 900,
    grain_sold: 30,
    earned_from_grain: 600,
    grain_bought: 30,
    spent_on_grain: 1500,
  }

  expect later_costs(start, weeks)
    == [LaterCost { week: 0, position: 0, choice: :sell_grain(30), effect }]

  by_week = compare(start, weeks, [week_with([]), dear_week(), dear_week()])
  expect by_week.map(so_far => so_far.grain_bought) == [0, 10, 30]
  expect by_week.map(so_far => so_far.cost) == [0, 800, 900]
}

test "selling grain that would have spoiled is a gain" {
  flood = Week { ..week_with([]), season: Season { store_loss: 5000 } }
  costs = later_costs(home_with(200), [week_with([:sell_grain(100)]), flood])
  expect costs[0].effect
    == Effect { cost: -1000, grain_sold: 100, earned_from_grain: 2000, grain_spoiled: -50 }
}

test "wages cost the harvest that the weeds took" {
  start = Household { ..home_with(500), fields: [Field { plot: millet }] }
  var weeks = List.filled(6, week_with([]))
  weeks[0] = Week { ..week_with([:sow(0, 20)]), season: Season { can_sow: true } }
  weeks[2].choices = [:work_for_wages(8)]
  expect later_costs(start, weeks)[1].effect
    == Effect { cost: 6 * 20 - 560, wages: 560, crop_lost_to_weeds: 6, grain_harvested: -6 }

  // Before the harvest, the crop counts at what it's expected to yield.
  expect later_costs(start, weeks[..1])[0].effect == Effect { cost: (20 - 600) * 20 }
}

test "a gift can cost a goat, the seed and some meals" {
  start = Household {
    ..home_with(45, seed: 5),
    herd: herd_of([9000]),
    food_fallbacks: [:sell_goats, :eat_seed],
  }

  costs = later_costs(start, [week_with([:give_grain(20)]), week_with([])])
  expect costs[0].effect == Effect {
    cost: 190,
    hunger: 12,
    seed_eaten: 5,
    goats_sold: 1,
    grain_bought: 3,
    spent_on_grain: 90,
  }
}

test "meals that are cut count as hunger, as much as those that are unmet" {
  start = Household { ..home_with(20), food_fallbacks: [:eat_less] }
  var week = week_with([:give_grain(8)])
  week.family.can_cut = each(0, 5, 8)
  expect later_costs(start, [week])[0].effect == Effect { hunger: 8 }
}

test "a sale shows what relatives gave because of it" {
  start = dependent_home(20)
  selling = week_with_kin(20, [:sell_grain(20)])
  expect later_costs(start, [selling])[0].effect
    == Effect { cost: -400, grain_sold: 20, earned_from_grain: 400, grain_received: 20 }
  expect compare(start, [week_with_kin(20)], [selling])
    == [Effect { cost: 400, grain_sold: -20, earned_from_grain: -400, grain_received: -20 }]
}

test "a due shows what relatives gave because of it" {
  start = Household { ..dependent_home(20), bill_fallbacks: [:sell_grain] }
  var paying = week_with_kin(0)
  paying.family.food = 0
  paying.dues = [Due { label: 1, amount: 400, weeks_to_deadline: 0 }]
  expect due_costs(start, [paying, week_with_kin(15)])[0].effect
    == Effect { hunger: 5, grain_sold: 20, earned_from_grain: 400, grain_received: 15 }
}

test "a ripe crop that's left in the field is worth as much as grain in the store" {
  start = Household { ..home_with(100), fields: [Field { plot: millet, stage: :ripe(500) }] }
  week = week_with([:work_for_wages(8)])
  expect later_costs(start, [week])[0].effect
    == Effect { cost: -560, wages: 560, grain_harvested: -400 }

  // Birds take a tenth of the 400 kg that are left.
  with_birds = Week { ..week, season: Season { crop_loss: 1000 } }
  expect later_costs(start, [with_birds])[0].effect.cost == 40 * 20 - 560
}

test "the weeds aren't blamed for what the weather took" {
  crop = Crop { sown: 20, expected: 600, weeks_left: 3, weeds: 10 }
  start = Household { ..home_with(100), fields: [Field { plot: millet, stage: :growing(crop) }] }
  hail = Week { ..week_with([:work_for_wages(8)]), season: Season { crop_loss: 5000 } }

  // The weeds take 24 kg, half of which the hail would have taken anyway.
  expect later_costs(start, [hail])[0].effect
    == Effect { cost: 12 * 20 - 560, wages: 560, crop_lost_to_weeds: 24 }
}

test "both plans are valued at the prices of the one that was played" {
  expect compare(home_with(50), [dear_week()], [week_with([:give_grain(10)])])[0].cost == -10 * 45
}

fn week_with_credit(choices: [Choice]) -> Week {
  var week = week_with(choices)
  week.market.credit_limit = 1000
  week.market.weekly_interest = 200
  week
}

test "a loan costs its interest, whether or not that's been paid" {
  weeks = [week_with_credit([:borrow(1000)]), week_with_credit([]), week_with_credit([])]
  start = Household { ..home_with(100), unpaid_bills: each(0, 5000) }
  expect later_costs(start, weeks)[0].effect == Effect { cost: 40, interest: 40 }
}

test "plans that can't be played or compared are refused" {
  expect later_costs(home_with(0), []).is_empty()
  expect later_costs(home_with(0), [week_with([:weed(0, 1)])]) fails :no_such_field(0)
  expect compare(home_with(0), [week_with([])], []) fails :different_lengths
}

fn busy_home() -> Household {
  Household {
    ..home_with(70, seed: 20, cash: 300),
    herd: herd_of([20_000, 9000]),
    fields: [Field { plot: millet }, Field { plot: millet, stage: :ripe(30) }],
    food_fallbacks: FoodFallback.all,
    bill_fallbacks: BillFallback.all,
  }
}

fn busy_week(choices: [Choice]) -> Week {
  on_two_fields_and_labels = choices.map(choice => match choice {
    :sow(field, kg) => Choice.sow(field % 2, kg)
    :weed(field, days) => Choice.weed(field % 2, days)
    :harvest(field, days) => Choice.harvest(field % 2, days)
    :pay_dues(label, amount) => Choice.pay_dues(label.floor_mod(2), amount)
    :put_off_dues(label) => Choice.put_off_dues(label.floor_mod(2))
    else => choice
  })

  Week {
    ..week_with_credit(on_two_fields_and_labels),
    bill: 90,
    season: Season { can_sow: true, store_loss: 300 },
  }
}

test "each later cost agrees with replaying from the start" (plan: List<List<Choice>>) {
  weeks = plan.map(choices => busy_week(choices))
  var expected = List<LaterCost>()
  for week in 0..weeks.size {
    for position, choice in weeks[week].choices {
      var other = copy weeks
      other[week].choices = weeks[week].choices[..position] + weeks[week].choices[position + 1..]
      effect = compare(busy_home(), weeks, other)[weeks.size - 1]
      expected.push(LaterCost { week, position, choice, effect })
    }
  }

  expect later_costs(busy_home(), weeks) == expected
}

test "a choice that did nothing is blamed for nothing" (
  first: List<Choice>,
  rest: List<List<Choice>>,
) {
  var weeks = [busy_week(first)] + rest.map(choices => busy_week(choices))
  weeks[0].choices.insert(0, :repay(100))  // There's no debt yet.
  expect later_costs(busy_home(), weeks)[0].effect == Effect {}
}

test "selling no goats doesn't change which one is sold later" {
  // The two come to weigh the same, but the first is a week nearer to its kid.
  start = Household { ..home_with(100), herd: herd_of([20_000, 19_000]) }
  var weeks = [week_with([:sell_goats(0)]), week_with([]), week_with([:sell_goats(1)])]
  weeks[0].season.grazing = 500
  weeks[1].season.grazing = 500
  expect later_costs(start, weeks)[0].effect == Effect {}
}

test "harvesting for no days doesn't clear a field for sowing" {
  start = Household { ..home_with(100), fields: [Field { plot: millet, stage: :ripe(0) }] }
  week = Week { ..week_with([:harvest(0, 0), :sow(0, 20)]), season: Season { can_sow: true } }
  expect later_costs(start, [week])[0].effect == Effect {}
}

// A plain model, which shares none of hindsight.stet's sums. Where it can, it works a figure out
// from the week and the household, and not from the line of the report that the library adds up.

// The totals of one way of playing. Its `cost` is the household's wealth at the end, negated.
fn totals(take home: Household, weeks: [Week]) -> Effect {
  var total = Effect {}
  for week in weeks {
    outcome = advance(home, week)
    report = outcome.report
    total.hunger += week.family.food - report.grain.eaten
    total.seed_eaten += report.seed_eaten
    total.grain_harvested += report.grain.harvested
    total.grain_sold += report.grain.sold
    total.grain_bought += report.grain.bought
    total.grain_received += unexplained_grain(home, outcome)
    total.grain_spoiled += report.grain.lost
    for loss in report.crop_losses { total.crop_lost_to_weeds += loss.to_weeds }
    total.goats_sold += report.goats.sold
    total.earned_from_grain += report.grain.sold * week.market.grain.sell
    total.spent_on_grain += report.grain.bought * week.market.grain.buy
    total.wages += report.days.wages * week.market.daily_wage
    total.interest += (home.debt * week.market.weekly_interest + 9999) / 10_000
    for due in home.dues {
      if due.weeks_to_deadline < 0 { total.late_fees += due.late_fee }
    }

    home = outcome.household
    total.cost = -wealth(home, week)
  }

  total
}

// Grain that the family kept or used, but didn't have, grow or buy, must have come from relatives.
fn unexplained_grain(start: Household, outcome: Outcome) -> Int {
  grain = outcome.report.grain
  used = grain.eaten + grain.sown + grain.sold + grain.given + grain.lost
  outcome.household.store.total() + used - start.store.total() - grain.harvested - grain.bought
}

fn wealth(home: Household, week: Week) -> Int {
  var coins = home.cash - home.debt - home.unpaid_bills
  for due in home.dues { coins -= due.owed }
  for lot in home.store.lots { coins += lot.kg * week.market.grain.sell }
  for goat in home.herd.goats { coins += goat.grams * week.market.goats.sell / 1000 }
  for field in home.fields {
    coins += week.market.grain.sell * match field.stage {
      :fallow => 0
      :growing(crop) => crop.expected
      :ripe(kg) => kg
    }
  }

  coins
}

fn difference(start: Household, played: [Week], other: [Week]) -> Effect {
  a = totals(start, played)
  b = totals(start, other)
  Effect {
    cost: a.cost - b.cost,
    hunger: a.hunger - b.hunger,
    seed_eaten: a.seed_eaten - b.seed_eaten,
    grain_harvested: a.grain_harvested - b.grain_harvested,
    grain_sold: a.grain_sold - b.grain_sold,
    grain_bought: a.grain_bought - b.grain_bought,
    grain_received: a.grain_received - b.grain_received,
    grain_spoiled: a.grain_spoiled - b.grain_spoiled,
    crop_lost_to_weeds: a.crop_lost_to_weeds - b.crop_lost_to_weeds,
    goats_sold: a.goats_sold - b.goats_sold,
    earned_from_grain: a.earned_from_grain - b.earned_from_grain,
    spent_on_grain: a.spent_on_grain - b.spent_on_grain,
    wages: a.wages - b.wages,
    interest: a.interest - b.interest,
    late_fees: a.late_fees - b.late_fees,
  }
}

type Few = Int where 0 <= it <= 6
type Choices = List<Choice> where it.size <= 4
type Terms { hundreds: Few, deadline: Few, fee: Few, patience: Few }
type Dues = List<Terms> where it.size <= 2

fn Terms.due(self) -> Due {
  Due {
    label: @hundreds % 2,
    amount: @hundreds * 100,
    weeks_to_deadline: @deadline / 2,
    late_fee: @fee,
    patience: if @patience < 4 { @patience } else { none },
  }
}

// A week in which food and days are short, so that one choice moves many of the figures.
type HardWeek {
  choices: Choices,
  dues: Dues,
  rent: Few,
  kin: Few,
  workdays: Few,
  price: Few,
  on_sale: Few,
  weather: Few,
}

type HardWeeks = List<HardWeek> where it.size <= 6

fn HardWeek.week(self) -> Week {
  var week = busy_week(@choices)
  week.dues = @dues.map(terms => terms.due())
  week.rent = @rent
  week.kin_grain = @kin * 7
  week.family = Family { food: 40, workdays: @workdays, can_cut: 7, hunger_toll: 5000 }
  week.market.grain = Prices { buy: 30 + @price, sell: 20 + @price }
  week.market.goats.sell += @price
  week.market.grain_on_sale = @on_sale * 5
  week.season.crop_loss = @weather * 500
  week
}

test "every figure agrees with a plain model" (plan: HardWeeks, ranking: List<FoodFallback>) {
  crop = Crop { sown: 20, expected: 600, weeks_left: 3, weeds: 5 }
  var start = Household { ..busy_home(), food_fallbacks: ranking + FoodFallback.all }
  start.fields[0].stage = :growing(crop)
  start.fields.push(Field { plot: millet, stage: :growing(crop) })
  weeks = plan.map(hard => hard.week())

  costs = later_costs(start, weeks)
  expect costs.size == weeks.sum(week => week.choices.size)
  for later in costs {
    var other = copy weeks
    expect other[later.week].choices.remove(later.position) == later.choice
    expect later.effect == difference(start, weeks, other)
  }

  var by_due = List<DueCost>()
  for week in 0..weeks.size {
    for position, due in weeks[week].dues {
      var other = copy weeks
      other[week].dues = weeks[week].dues[..position] + weeks[week].dues[position + 1..]
      by_due.push(DueCost { week, position, due, effect: difference(start, weeks, other) })
    }
  }

  expect due_costs(start, weeks) == by_due

  passive = weeks.map(week => Week { ..week, choices: [] })
  expect compare(start, weeks, passive)
    == List.filled_by(weeks.size, at => difference(start, weeks[..at + 1], passive[..at + 1]))
}
