// The rules that `advance` claims of every week, in terms of what its caller can see. `start` is
// the household before the week. Those on weakness are in weakness.stet.

import ../harvest { Outcome }
import ../farm/bills { ForcedSale }
import ../farm/household { Household }
import ../farm/units { whole }
import ../farm/week { Week }
import ./choices_made {
  amount_asked, bill_ranking, coins_chosen_for_dues, commitments_in, food_ranking, seed_reserved,
}
import ./deal_books {
  Deal, booked, chosen, forced, is_in_bill_steps, is_in_food_steps, taken_as_rent,
}
import ./due_books { all_dues, are_carried_over, are_lines_of, can_wait, is_out_of_patience }
import ./fallbacks_left { Means, means_left }
import ./field_books { add_up_to, field_books, ripe_in }
import ./leftover_cash { is_only_leftover }

// Choices and deals

pub spec fn choices_are_not_exceeded(week: Week, outcome: Outcome) -> Bool {
  outcome.done.size == week.choices.size
    and every at, choice in week.choices { outcome.done[at] <= amount_asked(choice) }
}

// Nothing is sold, bought, given, earned, borrowed or repaid behind the player's back. It was
// chosen, or reported as forced or as rent, or else it's the work of a fallback that's reported.
pub spec fn no_deal_is_hidden(week: Week, outcome: Outcome) -> Bool {
  every deal: Deal {
    booked(deal, outcome.report)
        == chosen(deal, week.choices, outcome.done)
          + forced(deal, outcome.forced_sale)
          + taken_as_rent(deal, outcome.report.rent)
      or is_in_food_steps(deal, outcome.food_steps)
      or is_in_bill_steps(deal, outcome.bill_steps)
  }
}

pub spec fn offers_are_not_exceeded(start: Household, week: Week, outcome: Outcome) -> Bool {
  outcome.report.keeps_to(week)
    and outcome.household.debt <= max(start.debt, week.market.credit_limit)
}

pub spec fn rankings_are_the_latest(start: Household, week: Week, outcome: Outcome) -> Bool {
  outcome.household.food_fallbacks == food_ranking(start.food_fallbacks, week.choices)
    and outcome.household.bill_fallbacks == bill_ranking(start.bill_fallbacks, week.choices)
}

// The books

pub spec fn grain_balances(start: Household, week: Week, outcome: Outcome) -> Bool {
  grain = outcome.report.grain
  outcome.household.store.held() == start.store.held() + grain.net()
    // The store loses its share to within a kilogram, however its grain is divided into lots.
    and -whole < grain.lost * whole - start.store.exact_spoilage(week.season.store_loss) < whole
}

// What has left each field was lost, or else was ripe and reached the store. Sowing and harvesting
// took the days that each field's kilograms need.
pub spec fn crops_balance(start: Household, week: Week, outcome: Outcome) -> Bool {
  books = field_books(start, week, outcome)
  fields = outcome.household.fields
  books.size == start.fields.size
    and add_up_to(books, outcome.report)
    and (every at, field in start.fields { 0 <= books[at].reaped <= field.ripe() })
    // The weather is blamed for exactly its share of what the weeds left.
    and every at, loss in outcome.report.crop_losses {
      at < fields.size and loss.matches_weather(fields[at], week.season)
    }
}

pub spec fn workdays_balance(start: Household, week: Week, outcome: Outcome) -> Bool {
  report = outcome.report
  report.days.total() == week.family.workdays
    and report.cash.wages == report.days.wages * week.market.daily_wage
    // No day is left idle while weeds take a crop, or a ripe one waits in the field.
    and if report.days.idle > 0 {
      report.crop_losses.all(loss => loss.to_weeds == 0)
        and report.grain.harvested == ripe_in(start.fields)
    }
}

pub spec fn money_balances(start: Household, week: Week, outcome: Outcome) -> Bool {
  end = outcome.household
  report = outcome.report
  end.cash == start.cash + report.cash.net()
    and end.debt == start.debt + report.cash.borrowed - report.cash.repaid
    and end.unpaid_bills + report.cash.bills_paid
      == start.unpaid_bills + week.bill + report.interest + report.rent.charged
}

pub spec fn goats_balance(start: Household, week: Week, outcome: Outcome) -> Bool {
  goats = outcome.report.goats
  outcome.household.herd.goats.size == start.herd.goats.size + goats.net()
    // None dies in a week when it loses no weight.
    and (goats.died == 0 or week.season.grazing < 0)
}

// Seed and meals

// What outlasts the spoilage stays in reserve, unless it's sown, reported as eaten or released.
// Turn.eat_seed says when it may be eaten, and choices.carry_out how large a new reserve is.
pub spec fn seed_is_kept(start: Household, week: Week, outcome: Outcome) -> Bool {
  report = outcome.report
  sound_seed = min(start.store.seed, start.store.held() - report.grain.lost)
  outcome.household.store.has_its_seed()
    and outcome.household.store.seed + report.seed_eaten
      == seed_reserved(sound_seed, week.choices, outcome.done)
}

// Turn.record_hunger says when a meal may be unmet.
pub spec fn hunger_is_reported(week: Week, outcome: Outcome) -> Bool {
  hunger = outcome.report.hunger
  outcome.report.grain.eaten + hunger.cut + hunger.unmet == week.family.food
}

// A family that ate seed, or went hungry, doesn't end the week with what the player would have
// given up first.
pub spec fn last_resorts_come_last(start: Household, week: Week, outcome: Outcome) -> Bool {
  ranking = food_ranking(start.food_fallbacks, week.choices)
  means = closing_means(week, outcome)
  (outcome.report.seed_eaten == 0 or means.are_down_to_seed(ranking, week))
    and (outcome.report.hunger.unmet == 0 or means.are_gone(ranking, ranking.size, week))
}

spec fn closing_means(week: Week, outcome: Outcome) -> Means {
  commitments = commitments_in(week.choices, outcome.done)
  means_left(outcome.household, outcome.report, week).after(commitments)
}

// Rent

pub spec fn rent_is_handed_over_or_charged(week: Week, outcome: Outcome) -> Bool {
  rent = outcome.report.rent
  rent.handed_over <= week.rent
    and rent.charged == (week.rent - rent.handed_over) * week.market.grain.buy
    // A family isn't charged for grain that it had to spare, and then kept or sold for its bills.
    and if rent.charged > 0 {
      outcome.household.store.held() == outcome.household.store.seed
        and outcome.report.grain.sold == chosen(:sell_grain, week.choices, outcome.done)
    }
}

// The landlord gets grain only from a family that ate in full, with no need of its seed or any
// other fallback.
pub spec fn meals_come_before_rent(week: Week, outcome: Outcome) -> Bool {
  report = outcome.report
  report.rent.handed_over == 0
    or (report.grain.eaten == week.family.food
      and report.seed_eaten == 0
      and outcome.food_steps.is_empty())
}

// Dues

// Every coin of each due, and of its fee, was paid from cash or is carried over.
pub spec fn dues_balance(start: Household, week: Week, outcome: Outcome) -> Bool {
  dues = all_dues(start.dues, week.dues)
  lines = outcome.report.dues
  outcome.report.cash.dues_paid == lines.sum(line => line.paid)
    and are_carried_over(outcome.household.dues, dues, lines)
    and are_lines_of(lines, dues)
}

// A due that can wait gets no more than the player chose to pay toward its label. Nor is money
// raised for it, to be left lying in the family's hands.
pub spec fn dues_wait_for_deadlines(start: Household, week: Week, outcome: Outcome) -> Bool {
  dues = all_dues(start.dues, week.dues)
  cash = outcome.household.cash
  is_only_leftover(cash, outcome.bill_steps, outcome.forced_sale, outcome.report, week.market)
    and every at, line in outcome.report.dues {
      if at < dues.size and can_wait(dues[at], week.choices) {
        line.paid <= coins_chosen_for_dues(line.label, week.choices, outcome.done)
      }
    }
}

// A family that was made to sell had a pressing due, and ends the week with nothing of what it
// would have given up first. bills.force_sale says how much may be sold.
pub spec fn forced_sales_come_last(start: Household, week: Week, outcome: Outcome) -> Bool {
  if outcome.forced_sale == ForcedSale {} { return true }

  means = closing_means(week, outcome)
  all_dues(start.dues, week.dues).any(due => due.owed > 0 and is_out_of_patience(due))
    and every fallback in outcome.household.bill_fallbacks { not means.could_raise(fallback) }
}
