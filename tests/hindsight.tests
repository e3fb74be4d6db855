import ../farm/field { Field }
import ../farm/hindsight { Effect, LaterCost, compare, later_costs }
import ../farm/household { BillFallback, FoodFallback, Household }
import ../farm/week { Choice, Prices, Season, Week }
import ./village { herd_of, home_with, millet, week_with }

fn dear_week() -> Week {
  var week = week_with([])
  week.market.grain = Prices { buy: 50, sell: 45 }
  week
}

test "grain that's sold cheap is bought back dear" {
  start = Household { ..home_with(60, cash: 2000), food_fallbacks: [:spend_cash] }
  weeks = [week_with([:sell_grain(30)]), dear_week(), dear_week()]
  effect = Effect {
    cost: 900,
    grain_sold: 30,
    earned_from_grain: 600,
    grain_bought: 30,
    spent_on_grain: 1500,
  }

  expect later_costs(start, weeks)
    == [LaterCost { week: 0, position: 0, choice: :sell_grain(30), effect }]

  by_week = compare(start, weeks, [week_with([]), dear_week(), dear_week()])
  expect by_week.map(so_far => so_far.grain_bought) == [0, 10, 30]
  expect by_week.map(so_far => so_far.cost) == [0, 800, 900]
}

test "selling grain that would have spoiled is a gain" {
  flood = Week { ..week_with([]), season: Season { store_loss: 5000 } }
  costs = later_costs(home_with(200), [week_with([:sell_grain(100)]), flood])
  expect costs[0].effect
    == Effect { cost: -1000, grain_sold: 100, earned_from_grain: 2000, grain_spoiled: -50 }
}

test "wages cost the harvest that the weeds took" {
  start = Household { ..home_with(500), fields: [Field { plot: millet }] }
  var weeks = List.filled(6, week_with([]))
  weeks[0] = Week { ..week_with([:sow(0, 20)]), season: Season { can_sow: true } }
  weeks[2].choices = [:work_for_wages(8)]
  expect later_costs(start, weeks)[1].effect
    == Effect { cost: 6 * 20 - 560, wages: 560, crop_lost_to_weeds: 6, grain_harvested: -6 }

  // Before the harvest, the crop counts at what it's expected to yield.
  expect later_costs(start, weeks[..1])[0].effect == Effect { cost: (20 - 600) * 20 }
}

test "a gift can cost a goat, the seed and some meals" {
  start = Household {
    ..home_with(45, seed: 5),
    herd: herd_of([9000]),
    food_fallbacks: [:sell_goats, :eat_seed],
  }

  costs = later_costs(start, [week_with([:give_grain(20)]), week_with([])])
  expect costs[0].effect == Effect {
    cost: 190,
    hunger: 12,
    seed_eaten: 5,
    goats_sold: 1,
    grain_bought: 3,
    spent_on_grain: 90,
  }
}

fn week_with_credit(choices: [Choice]) -> Week {
  var week = week_with(choices)
  week.market.credit_limit = 1000
  week.market.weekly_interest = 200
  week
}

test "a loan costs its interest, whether or not that's been paid" {
  weeks = [week_with_credit([:borrow(1000)]), week_with_credit([]), week_with_credit([])]
  start = Household { ..home_with(100), unpaid_bills: each(0, 5000) }
  expect later_costs(start, weeks)[0].effect == Effect { cost: 40, interest: 40 }
}

test "plans that can't be played or compared are refused" {
  expect later_costs(home_with(0), []).is_empty()
  expect later_costs(home_with(0), [week_with([:weed(0, 1)])]) fails :no_such_field(0)
  expect compare(home_with(0), [week_with([])], []) fails :different_lengths
}

fn busy_home() -> Household {
  Household {
    ..home_with(70, seed: 20, cash: 300),
    herd: herd_of([20_000, 9000]),
    fields: [Field { plot: millet }, Field { plot: millet, stage: :ripe(30) }],
    food_fallbacks: FoodFallback.all,
    bill_fallbacks: BillFallback.all,
  }
}

fn busy_week(choices: [Choice]) -> Week {
  on_two_fields = choices.map(choice => match choice {
    :sow(field, kg) => Choice.sow(field % 2, kg)
    :weed(field, days) => Choice.weed(field % 2, days)
    :harvest(field, days) => Choice.harvest(field % 2, days)
    else => choice
  })

  Week {
    ..week_with_credit(on_two_fields),
    bill: 90,
    season: Season { can_sow: true, store_loss: 300 },
  }
}

test "each later cost agrees with replaying from the start" (plan: List<List<Choice>>) {
  weeks = plan.map(choices => busy_week(choices))
  var expected = List<LaterCost>()
  for week in 0..weeks.size {
    for position, choice in weeks[week].choices {
      var other = copy weeks
      other[week].choices = weeks[week].choices[..position] + weeks[week].choices[position + 1..]
      effect = compare(busy_home(), weeks, other)[weeks.size - 1]
      expected.push(LaterCost { week, position, choice, effect })
    }
  }

  expect later_costs(busy_home(), weeks) == expected
}

test "a choice that did nothing is blamed for nothing" (
  first: List<Choice>,
  rest: List<List<Choice>>,
) {
  var weeks = [busy_week(first)] + rest.map(choices => busy_week(choices))
  weeks[0].choices.insert(0, :repay(100))  // There's no debt yet.
  expect later_costs(busy_home(), weeks)[0].effect == Effect {}
}
