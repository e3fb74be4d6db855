import ../farm/dues { Due }
import ../farm/field { Crop, Field }
import ../farm/hindsight { Effect, LaterCost, compare, due_costs, later_costs }
import ../farm/household { Household }
import ../farm/week { Choice, Season, Week }
import ./village {
  busy_home, busy_week, dependent_home, herd_of, home_with, millet, simple_week, week_with,
  week_with_credit, week_with_kin, with_grain_at,
}

fn dear_week() -> Week { with_grain_at(week_with([]), buy: 50, sell: 45) }

test "grain that's sold cheap is bought back dear" {
  start = Household { ..home_with(60, cash: 2000), food_fallbacks: [:spend_cash] }
  weeks = [week_with([:sell_grain(30)]), dear_week(), dear_week()]
  effect = Effect {
    cost: 900,
    grain_sold: 30,
    earned_from_grain: 600,
    grain_bought: 30,
    spent_on_grain: 1500,
  }

  expect later_costs(start, weeks)
    == [LaterCost { week: 0, position: 0, choice: :sell_grain(30), effect }]

  by_week = compare(start, weeks, [week_with([]), dear_week(), dear_week()])
  expect by_week.map(so_far => so_far.grain_bought) == [0, 10, 30]
  expect by_week.map(so_far => so_far.cost) == [0, 800, 900]
}

test "a sale that did nothing hides the cost of an earlier one, but a comparison shows it" {
  start = Household { ..home_with(20, cash: 1000), food_fallbacks: [:spend_cash] }
  selling = simple_week([:sell_grain(20)])
  dear = with_grain_at(simple_week(food: 20), buy: 50, sell: 20)
  weeks = [selling, selling, dear]
  expect later_costs(start, weeks).map(later => later.effect) == [Effect {}, Effect {}]
  expect compare(start, weeks, [simple_week(), simple_week(), dear])[2] == Effect {
    cost: 600,
    grain_sold: 20,
    earned_from_grain: 400,
    grain_bought: 20,
    spent_on_grain: 1000,
  }
}

test "selling grain that would have spoiled is a gain" {
  flood = Week { ..week_with([]), season: Season { store_loss: 5000 } }
  costs = later_costs(home_with(200), [week_with([:sell_grain(100)]), flood])
  expect costs[0].effect
    == Effect { cost: -1000, grain_sold: 100, earned_from_grain: 2000, grain_spoiled: -50 }
}

test "wages cost the harvest that the weeds took" {
  start = Household { ..home_with(500), fields: [Field { plot: millet }] }
  var weeks = List.filled(6, week_with([]))
  weeks[0] = Week { ..week_with([:sow(0, 20)]), season: Season { can_sow: true } }
  weeks[2].choices = [:work_for_wages(8)]
  expect later_costs(start, weeks)[1].effect
    == Effect { cost: 6 * 20 - 560, wages: 560, crop_lost_to_weeds: 6, grain_harvested: -6 }

  // Before the harvest, the crop counts at what it's expected to yield.
  expect later_costs(start, weeks[..1])[0].effect == Effect { cost: (20 - 600) * 20 }
}

test "a gift can cost a goat, the seed and some meals" {
  start = Household {
    ..home_with(45, seed: 5),
    herd: herd_of([9000]),
    food_fallbacks: [:sell_goats, :eat_seed],
  }

  costs = later_costs(start, [week_with([:give_grain(20)]), week_with([])])
  expect costs[0].effect == Effect {
    cost: 190,
    hunger: 12,
    seed_eaten: 5,
    goats_sold: 1,
    grain_bought: 3,
    spent_on_grain: 90,
  }
}

test "meals that are cut count as hunger, as much as those that are unmet" {
  start = Household { ..home_with(20), food_fallbacks: [:eat_less] }
  var week = week_with([:give_grain(8)])
  week.family.can_cut = each(0, 5, 8)
  expect later_costs(start, [week])[0].effect == Effect { hunger: 8 }
}

test "a sale shows what relatives gave because of it" {
  start = dependent_home(20)
  selling = week_with_kin(20, [:sell_grain(20)])
  expect later_costs(start, [selling])[0].effect
    == Effect { cost: -400, grain_sold: 20, earned_from_grain: 400, grain_received: 20 }
  expect compare(start, [week_with_kin(20)], [selling])
    == [Effect { cost: 400, grain_sold: -20, earned_from_grain: -400, grain_received: -20 }]
}

test "a due shows what relatives gave because of it" {
  start = Household { ..dependent_home(20), bill_fallbacks: [:sell_grain] }
  var paying = week_with_kin(0)
  paying.family.food = 0
  paying.dues = [Due { label: 1, amount: 400, weeks_to_deadline: 0 }]
  expect due_costs(start, [paying, week_with_kin(15)])[0].effect
    == Effect { hunger: 5, grain_sold: 20, earned_from_grain: 400, grain_received: 15 }
}

test "a ripe crop that's left in the field is worth as much as grain in the store" {
  start = Household { ..home_with(100), fields: [Field { plot: millet, stage: :ripe(500) }] }
  week = week_with([:work_for_wages(8)])
  expect later_costs(start, [week])[0].effect
    == Effect { cost: -560, wages: 560, grain_harvested: -400 }

  // Birds take a tenth of the 400 kg that are left.
  with_birds = Week { ..week, season: Season { crop_loss: 1000 } }
  expect later_costs(start, [with_birds])[0].effect.cost == 40 * 20 - 560
}

test "the weeds aren't blamed for what the weather took" {
  crop = Crop { sown: 20, expected: 600, weeks_left: 3, weeds: 10 }
  start = Household { ..home_with(100), fields: [Field { plot: millet, stage: :growing(crop) }] }
  hail = Week { ..week_with([:work_for_wages(8)]), season: Season { crop_loss: 5000 } }

  // The weeds take 24 kg, half of which the hail would have taken anyway.
  expect later_costs(start, [hail])[0].effect
    == Effect { cost: 12 * 20 - 560, wages: 560, crop_lost_to_weeds: 24 }
}

test "both plans are valued at the prices of the one that was played" {
  expect compare(home_with(50), [dear_week()], [week_with([:give_grain(10)])])[0].cost == -10 * 45
}

test "a loan costs its interest, whether or not that's been paid" {
  weeks = [week_with_credit([:borrow(1000)]), week_with_credit([]), week_with_credit([])]
  start = Household { ..home_with(100), unpaid_bills: each(0, 5000) }
  expect later_costs(start, weeks)[0].effect == Effect { cost: 40, interest: 40 }
}

test "plans that can't be played or compared are refused" {
  expect later_costs(home_with(0), []).is_empty()
  expect later_costs(home_with(0), [week_with([:weed(0, 1)])]) fails :no_such_field(0)
  expect compare(home_with(0), [week_with([])], []) fails :different_lengths
}

test "each later cost agrees with replaying from the start" (plan: List<List<Choice>>) {
  weeks = plan.map(choices => busy_week(choices))
  var expected = List<LaterCost>()
  for week in 0..weeks.size {
    for position, choice in weeks[week].choices {
      var other = copy weeks
      other[week].choices = weeks[week].choices[..position] + weeks[week].choices[position + 1..]
      effect = compare(busy_home(), weeks, other)[weeks.size - 1]
      expected.push(LaterCost { week, position, choice, effect })
    }
  }

  expect later_costs(busy_home(), weeks) == expected
}

test "a choice that did nothing is blamed for nothing" (
  first: List<Choice>,
  rest: List<List<Choice>>,
) {
  var weeks = [busy_week(first)] + rest.map(choices => busy_week(choices))
  weeks[0].choices.insert(0, :repay(100))  // There's no debt yet.
  expect later_costs(busy_home(), weeks)[0].effect == Effect {}
}

test "selling no goats doesn't change which one is sold later" {
  // The two come to weigh the same, but the first is a week nearer to its kid.
  start = Household { ..home_with(100), herd: herd_of([20_000, 19_000]) }
  var weeks = [week_with([:sell_goats(0)]), week_with([]), week_with([:sell_goats(1)])]
  weeks[0].season.grazing = 500
  weeks[1].season.grazing = 500
  expect later_costs(start, weeks)[0].effect == Effect {}
}

test "harvesting for no days doesn't clear a field for sowing" {
  start = Household { ..home_with(100), fields: [Field { plot: millet, stage: :ripe(0) }] }
  week = Week { ..week_with([:harvest(0, 0), :sow(0, 20)]), season: Season { can_sow: true } }
  expect later_costs(start, [week])[0].effect == Effect {}
}
