// Finds what earlier choices and dues have cost, by replaying the same weeks without them.

import ../harvest { Outcome, play }
import ./dues { Due }
import ./household { Household }
import ./refusals { Problem }
import ./report { Report }
import ./week { Choice, Market, Week }

// The difference that playing one way made. Each figure is a total so far, less the same total for
// the other way, so a negative one means less.
pub data Effect {
  // How much poorer the household is, in coins. That counts cash, less debt, unpaid bills and all
  // that's owed on dues, with grain, standing crops and goats at the latest week's selling prices.
  // It doesn't count hunger, or what relatives gave.
  cost: i128 = 0,
  // Kilograms of meals that were cut or unmet.
  hunger: i128 = 0,
  seed_eaten: i128 = 0,
  grain_harvested: i128 = 0,
  grain_sold: i128 = 0,
  grain_bought: i128 = 0,
  // Kilograms that relatives gave.
  grain_received: i128 = 0,
  grain_spoiled: i128 = 0,
  crop_lost_to_weeds: i128 = 0,
  goats_sold: i128 = 0,
  earned_from_grain: i128 = 0,
  spent_on_grain: i128 = 0,
  wages: i128 = 0,
  interest: i128 = 0,
  // The fees that were added to dues, whether or not they've been paid.
  late_fees: i128 = 0,
}

pub data LaterCost {
  // The week's position in the list of weeks, and the choice's position in that week.
  week: Size,
  position: Size,
  choice: Choice,
  effect: Effect,
}

pub data DueCost {
  // The week's position in the list of weeks, and the due's position among those that it brought.
  week: Size,
  position: Size,
  due: Due,
  effect: Effect,
}

// Returns, for each choice in order, the difference that it has made by the end of the last week.
// `start` is the household before the first of the weeks.
export fn later_costs(start: Household, weeks: [Week]) -> List<LaterCost> fails Problem {
  game = Game.new(start, weeks)
  var costs = List<LaterCost>()
  for week in 0..weeks.size {
    for position, choice in weeks[week].choices {
      effect = game.effect_of(week, :choice(position))
      costs.push(LaterCost { week, position, choice, effect })
    }
  }

  costs
}

// Returns the same for each due that the weeks brought. Those that `start` carries aren't listed.
export fn due_costs(start: Household, weeks: [Week]) -> List<DueCost> fails Problem {
  game = Game.new(start, weeks)
  var costs = List<DueCost>()
  for week in 0..weeks.size {
    for position, due in weeks[week].dues {
      effect = game.effect_of(week, :due(position))
      costs.push(DueCost { week, position, due, effect })
    }
  }

  costs
}

// Returns, for each week, the difference that playing `played` and not `other` has made by its end.
export fn compare(start: Household, played: [Week], other: [Week]) -> List<Effect> fails Problem {
  if played.size != other.size { fail :different_lengths }
  running_effects(played, play(start, played), play(start, other))
}

// The weeks as they were played.
type Game { start: read Household, weeks: [Week], outcomes: List<Outcome> }

// What a replay leaves out, by its position in its week.
type Cause = choice(Size) | due(Size)

fn Game.new(start: Household, weeks: [Week]) -> Game {
  Game { start, weeks, outcomes: play(start, weeks) }
}

// Returns the difference that one of a week's choices or dues has made by the end of the game.
fn Game.effect_of(self, week: Size, cause: Cause) -> Effect {
  var without = copy @weeks[week..]
  match cause {
    :choice(position) => _ = without[0].choices.remove(position)
    :due(position) => _ = without[0].dues.remove(position)
  }

  home = if week == 0 { @start } else { @outcomes[week - 1].household }
  effects = running_effects(@weeks[week..], @outcomes[week..], play(home, without))
  effects[effects.size - 1]
}

fn running_effects(weeks: [Week], played: [Outcome], other: [Outcome]) -> List<Effect> {
  var effect = Effect {}, effects = List<Effect>()
  for at, week in weeks {
    effect.add(played[at].report, 1)
    effect.add(other[at].report, -1)
    effect.cost = worth(other[at].household, week.market) - worth(played[at].household, week.market)
    effects.push(effect)
  }

  effects
}

fn Effect.add(edit self, report: Report, sign: i128) {
  @hunger += sign * (report.hunger.cut + report.hunger.unmet)
  @seed_eaten += sign * report.seed_eaten
  @grain_harvested += sign * report.grain.harvested
  @grain_sold += sign * report.grain.sold
  @grain_bought += sign * report.grain.bought
  @grain_received += sign * report.grain.received
  @grain_spoiled += sign * report.grain.lost
  @crop_lost_to_weeds += sign * report.crop_losses.sum(loss => loss.to_weeds)
  @goats_sold += sign * report.goats.sold
  @earned_from_grain += sign * report.cash.grain_sales
  @spent_on_grain += sign * report.cash.grain_purchases
  @wages += sign * report.cash.wages
  @interest += sign * report.interest
  @late_fees += sign * report.dues.sum(line => i128(line.fee))
}

fn worth(home: Household, market: Market) -> i128 {
  grain = i128(home.store.total()) + home.fields.sum(field => field.standing())
  goats = home.herd.goats.sum(goat => goat.value(market.goats.sell))
  dues = home.dues.sum(due => i128(due.owed))
  grain * market.grain.sell + goats + home.cash - home.debt - home.unpaid_bills - dues
}
