// Advances a farming household week by week. Importing hindsight adds its exports to the crate.

import ./claims/choices_made { coins_chosen_for_dues, food_ranking }
import ./claims/deal_books {
  Deal, booked, chosen, has_no_deals_since, is_in_food_steps, taken_as_rent,
}
import ./claims/due_books { all_dues, can_wait, is_balanced }
import ./claims/field_books { all_reaped, growth_keeps_books }
import ./claims/playable { is_playable }
import ./claims/rules
import ./claims/weakness {
  exact_toll, weakness_adds_up_over_a_game, weakness_after, weakness_takes_its_toll, work_lost,
}
import ./farm/bills { BillStep, ForcedSale, settle_bills }
import ./farm/choices { carry_out_choices }
import ./farm/fieldwork { harvest_fields, weed_fields }
import ./farm/hindsight
import ./farm/household { Household }
import ./farm/meals { FoodStep, feed }
import ./farm/refusals { Problem, find_problem }
import ./farm/report { Report }
import ./farm/turn { Turn }
import ./farm/units { Count }
import ./farm/week { Week }

pub data Outcome {
  // The household at the end of the week, to pass in with the next one.
  household: Household,
  // For each of the week's choices, how much of it was done, in that choice's own unit.
  done: List<Count>,
  // What the family did to find its meals, in order.
  food_steps: List<FoodStep>,
  // What the family did to pay its bills and dues, in order.
  bill_steps: List<BillStep>,
  forced_sale: ForcedSale,
  report: Report,
}

// Plays one week. The same household and week always give the same outcome.
export fn advance(household: Household, week: Week) -> Outcome fails Problem {
  claim succeeds == is_playable(household, week)
  claim if succeeds { rules.choices_are_not_exceeded(week, result) }
  claim if succeeds { rules.no_deal_is_hidden(week, result) }
  claim if succeeds { rules.offers_are_not_exceeded(household, week, result) }
  claim if succeeds { rules.rankings_are_the_latest(household, week, result) }
  claim if succeeds { rules.grain_balances(household, week, result) }
  claim if succeeds { rules.crops_balance(household, week, result) }
  claim if succeeds { rules.workdays_balance(household, week, result) }
  claim if succeeds { rules.money_balances(household, week, result) }
  claim if succeeds { rules.goats_balance(household, week, result) }
  claim if succeeds { rules.seed_is_kept(household, week, result) }
  claim if succeeds { rules.hunger_is_reported(week, result) }
  claim if succeeds { rules.last_resorts_come_last(household, week, result) }
  claim if succeeds { rules.rent_is_handed_over_or_charged(week, result) }
  claim if succeeds { rules.meals_come_before_rent(week, result) }
  claim if succeeds { rules.dues_balance(household, week, result) }
  claim if succeeds { rules.dues_wait_for_deadlines(household, week, result) }
  claim if succeeds { rules.forced_sales_come_last(household, week, result) }
  claim if succeeds { weakness_takes_its_toll(household, week, result) }

  // The seed is eaten by the player's latest ranking.
  claim before Turn.eat_seed(turn) {
    turn.home.food_fallbacks == food_ranking(household.food_fallbacks, week.choices)
  }

  // The charge for rent can't take the meals' money, since they're over before it's made.
  claim before Turn.pay_rent(turn) { turn.has_reported_meals() and turn.report.rent.charged == 0 }

  spec dues = all_dues(household.dues, week.dues)
  if find_problem(household, week) is some(problem) { fail problem }

  var turn = Turn.new(household, week)
  turn.age_store()
  turn.charge_interest()
  prove every deal: Deal { booked(deal, turn.report) == 0 }
  done = carry_out_choices(edit turn)

  // Days that the player left go to ripe crops first, then to the fallbacks, and last to the weeds.
  spec after_choices = turn.accounts
  harvest_fields(edit turn)
  prove every deal: Deal {
    booked(deal, turn.report) == chosen(deal, week.choices, done)
  }

  food_steps = feed(edit turn)
  prove turn.report.rent.handed_over == 0 and turn.report.rent.charged == 0
  turn.pay_rent()
  prove every deal: Deal {
    booked(deal, turn.report)
        == chosen(deal, week.choices, done) + taken_as_rent(deal, turn.report.rent)
      or is_in_food_steps(deal, food_steps)
  }

  prove turn.accounts == after_choices
  (bill_steps, forced_sale) = settle_bills(edit turn)
  prove turn.accounts.map(account => account.due) == dues
  prove every account in turn.accounts { is_balanced(account) }
  prove every account in turn.accounts {
    if can_wait(account.due, week.choices) {
      account.paid <= coins_chosen_for_dues(account.due.label, week.choices, done)
    }
  }

  spec settled = turn.report
  turn.close_accounts()
  weed_fields(edit turn)

  prove turn.report.days.idle == 0
      or turn.report.grain.harvested == household.fields.sum(field => field.ripe()) by {
    all_reaped(household.fields, turn.home.fields)
  }

  spec worked = turn.home.fields
  prove turn.report.crop_losses.is_empty() and turn.week.season == week.season
  turn.grow()
  prove has_no_deals_since(settled, turn.report) and turn.report.rent == settled.rent
  outcome = Outcome {
    household: turn.home,
    done,
    food_steps,
    bill_steps,
    forced_sale,
    report: turn.report,
  }

  proof growth_keeps_books(household, week, worked, outcome)
  outcome
}

// Plays the weeks in order, each from the household that the last one left.
pub fn play(take home: Household, weeks: [Week]) -> List<Outcome> {
  claim if succeeds { weakness_adds_up_over_a_game(old home, weeks, result) }

  var outcomes = List<Outcome>()
  for at, week in weeks {
    invariant outcomes.size == at and home.weakness == weakness_after(old home, outcomes)
    invariant exact_toll(old home, weeks, outcomes) == work_lost(outcomes) + home.part_day_lost

    outcome = advance(home, week)
    home = outcome.household
    outcomes.push(outcome)
  }

  outcomes
}
