// Advances a farming household week by week. Importing hindsight adds its exports to the crate.

import ./claims/choices_made { food_ranking }
import ./claims/field_books { growth_keeps_books }
import ./claims/playable { is_playable }
import ./claims/rules
import ./claims/weakness {
  exact_toll, weakness_adds_up_over_a_game, weakness_after, weakness_takes_its_toll, work_lost,
}
import ./farm/bills { BillStep, ForcedSale, settle_bills }
import ./farm/choices { carry_out_choices }
import ./farm/fieldwork { harvest_fields, weed_fields }
import ./farm/hindsight
import ./farm/household { Household }
import ./farm/meals { FoodStep, feed }
import ./farm/refusals { Problem, find_problem }
import ./farm/report { Report }
import ./farm/turn { Turn }
import ./farm/units { Count }
import ./farm/week { Week }

pub data Outcome {
  // The household at the end of the week, to pass in with the next one.
  household: Household,
  // For each of the week's choices, how much of it was done, in that choice's own unit.
  done: List<Count>,
  // What the family did to find its meals, in order.
  food_steps: List<FoodStep>,
  // What the family did to pay its bills and dues, in order.
  bill_steps: List<BillStep>,
  forced_sale: ForcedSale,
  report: Report,
}

// Plays one week. The same household and week always give the same outcome.
export fn advance(household: Household, week: Week) -> Outcome fails Problem {
  claim succeeds == is_playable(household, week)
  claim if succeeds { rules.choices_are_not_exceeded(week, result) }
  claim if succeeds { rules.no_deal_is_hidden(week, result) }
  claim if succeeds { rules.offers_are_not_exceeded(household, week, result) }
  claim if succeeds { rules.rankings_are_the_latest(household, week, result) }
  claim if succeeds { rules.grain_balances(household, week, result) }
  claim if succeeds { rules.crops_balance(household, week, result) }
  claim if succeeds { rules.workdays_balance(household, week, result) }
  claim if succeeds { rules.money_balances(household, week, result) }
  claim if succeeds { rules.goats_balance(household, week, result) }
  claim if succeeds { rules.seed_is_kept(household, week, result) }
  claim if succeeds { rules.hunger_is_reported(week, result) }
  claim if succeeds { rules.last_resorts_come_last(household, week, result) }
  claim if succeeds { rules.rent_is_handed_over_or_charged(week, result) }
  claim if succeeds { rules.meals_come_before_rent(week, result) }
  claim if succeeds { rules.dues_balance(household, week, result) }
  claim if succeeds { rules.dues_wait_for_deadlines(household, week, result) }
  claim if succeeds { rules.forced_sales_come_last(household, week, result) }
  claim if succeeds { weakness_takes_its_toll(household, week, result) }

  // The seed is eaten by the player's latest ranking.
  claim before Turn.eat_seed(turn) {
    turn.home.food_fallbacks == food_ranking(household.food_fallbacks, week.choices)
  }

  // The charge for rent can't take the meals' money, since they're over before it's made.
  claim before Turn.pay_rent(turn) { turn.has_reported_meals() and turn.report.rent.charged == 0 }

  if find_problem(household, week) is some(problem) { fail problem }

  // The week opens, and the player has the first say.
  var turn = Turn.new(household, week)
  turn.age_store()
  turn.charge_interest()
  done = carry_out_choices(edit turn)

  // The family does the rest. Its free days go to ripe crops, then to fallbacks, and last to weeds.
  harvest_fields(edit turn)
  food_steps = feed(edit turn)
  turn.pay_rent()
  (bill_steps, forced_sale) = settle_bills(edit turn)
  turn.close_accounts()
  weed_fields(edit turn)

  // Crops and goats grow.
  spec worked_fields = turn.home.fields
  turn.grow()

  outcome = Outcome {
    household: turn.home,
    done,
    food_steps,
    bill_steps,
    forced_sale,
    report: turn.report,
  }

  // A Turn balances its fields only until they grow, and `crops_balance` is about the whole week.
  proof growth_keeps_books(household, week, worked_fields, outcome)
  outcome
}

// Plays the weeks in order, each from the household that the last one left.
pub fn play(take home: Household, weeks: [Week]) -> List<Outcome> {
  claim if succeeds { weakness_adds_up_over_a_game(old home, weeks, result) }

  var outcomes = List<Outcome>()
  for at, week in weeks {
    invariant outcomes.size == at and home.weakness == weakness_after(old home, outcomes)
    invariant exact_toll(old home, weeks, outcomes) == work_lost(outcomes) + home.part_day_lost

    outcome = advance(home, week)
    home = outcome.household
    outcomes.push(outcome)
  }

  outcomes
}
