// Advances a farming household week by week. Importing hindsight adds its exports to the crate.

import ./claims/choices_made {
  amount_asked, bill_ranking, coins_chosen_for_dues, commitments_in, food_ranking, seed_reserved,
}
import ./claims/deal_books {
  Deal, booked, chosen, forced, has_no_deals_since, is_in_bill_steps, is_in_food_steps,
  taken_as_rent,
}
import ./claims/due_books {
  all_dues, are_carried_over, can_wait, fee_on, is_balanced, is_out_of_patience,
}
import ./claims/fallbacks_left { means_left }
import ./claims/field_books { add_up_to, all_reaped, field_books, growth_keeps_books }
import ./claims/leftover_cash { is_only_leftover }
import ./claims/playable { is_playable }
import ./claims/weakness { exact_toll, takes_its_toll_over_a_game, weakness_after, work_lost }
import ./farm/bills { BillStep, ForcedSale, settle_bills }
import ./farm/choices { carry_out_choices }
import ./farm/fieldwork { harvest_fields, weed_fields }
import ./farm/hindsight
import ./farm/household { Household }
import ./farm/meals { FoodStep, feed }
import ./farm/refusals { Problem, find_problem }
import ./farm/report { Report }
import ./farm/turn { Turn }
import ./farm/units { Count, whole }
import ./farm/week { Week }

pub data Outcome {
  // The household at the end of the week, to pass in with the next one.
  household: Household,
  // For each of the week's choices, how much of it was done, in that choice's own unit.
  done: List<Count>,
  // What the family did to find its meals, in order.
  food_steps: List<FoodStep>,
  // What the family did to pay its bills and dues, in order.
  bill_steps: List<BillStep>,
  forced_sale: ForcedSale,
  report: Report,
}

// Plays one week. The same household and week always give the same outcome.
export fn advance(household: Household, week: Week) -> Outcome fails Problem {
  // A week is never refused for poverty, or for a choice that can't be carried out in full.
  claim succeeds == is_playable(household, week)

  // No choice is carried further than the player asked.
  claim if succeeds {
    result.done.size == week.choices.size
      and every at, choice in week.choices { result.done[at] <= amount_asked(choice) }
  }

  // Nothing is sold, bought, given, earned, borrowed or repaid behind the player's back. It was
  // chosen, or reported as forced or as rent, or else it's the work of a fallback that's reported.
  claim if succeeds {
    every deal: Deal {
      booked(deal, result.report)
          == chosen(deal, week.choices, result.done)
            + forced(deal, result.forced_sale)
            + taken_as_rent(deal, result.report.rent)
        or is_in_food_steps(deal, result.food_steps)
        or is_in_bill_steps(deal, result.bill_steps)
    }
  }

  // **Grain.**
  claim if succeeds {
    result.household.store.held() == household.store.held() + result.report.grain.net()
  }

  // The store loses its share to within a kilogram, however its grain is divided into lots.
  claim if succeeds {
    exact = household.store.exact_spoilage(week.season.store_loss)
    -whole < result.report.grain.lost * whole - exact < whole
  }

  // **Fields.** What has left each field was lost, or else was ripe and reached the store. Sowing
  // and harvesting took the days that each field's kilograms need.
  claim if succeeds {
    books = field_books(household, week, result)
    books.size == household.fields.size
      and add_up_to(books, result.report)
      and every at, field in household.fields { 0 <= books[at].reaped <= field.ripe() }
  }

  // The weather is blamed for exactly its share of what the weeds left.
  claim if succeeds {
    every at, loss in result.report.crop_losses {
      at < result.household.fields.size
        and loss.matches_weather(result.household.fields[at], week.season)
    }
  }

  // **Workdays.**
  claim if succeeds {
    result.report.days.total() == week.family.workdays
      and result.report.cash.wages == result.report.days.wages * week.market.daily_wage
  }

  // All the work that hunger costs is lost now or carried over, and no more than that.
  claim if succeeds {
    result.report.days.too_weak * whole + result.household.part_day_lost
      == week.family.workdays * household.weakness + household.part_day_lost
  }

  // No day is lost after a week of full meals, whatever is carried over.
  claim if succeeds and household.weakness == 0 { result.report.days.too_weak == 0 }
  claim if succeeds and result.report.grain.eaten == week.family.food {
    result.household.weakness == 0
  }

  // No day is left idle while weeds take a crop, or a ripe one waits in the field.
  claim if succeeds and result.report.days.idle > 0 {
    result.report.crop_losses.all(loss => loss.to_weeds == 0)
      and result.report.grain.harvested == household.fields.sum(field => field.ripe())
  }

  // **Seed.** What outlasts the spoilage stays, unless it's sown, reported as eaten or released.
  // Turn.eat_seed says when it may be eaten.
  claim if succeeds { result.household.store.has_its_seed() }
  claim if succeeds and not week.choices.any(choice => choice is :reserve_seed(_)) {
    sound_seed = min(household.store.seed, household.store.held() - result.report.grain.lost)
    result.household.store.seed + result.report.grain.sown + result.report.seed_eaten >= sound_seed
  }

  // In any week, even one that sets a new reserve, each kilogram of it is sown, eaten or kept.
  // carry_out says how large a new reserve is.
  claim if succeeds {
    sound_seed = min(household.store.seed, household.store.held() - result.report.grain.lost)
    result.household.store.seed + result.report.seed_eaten
      == seed_reserved(sound_seed, week.choices, result.done)
  }

  // **Rankings.** The ones that are kept, and that the meals follow, are the player's latest.
  claim if succeeds {
    result.household.food_fallbacks == food_ranking(household.food_fallbacks, week.choices)
      and result.household.bill_fallbacks == bill_ranking(household.bill_fallbacks, week.choices)
  }

  claim before Turn.eat_seed(turn) {
    turn.home.food_fallbacks == food_ranking(household.food_fallbacks, week.choices)
  }

  // **Hunger.** Every missed meal is reported. Turn.record_hunger says when one may be unmet.
  claim if succeeds {
    hunger = result.report.hunger
    result.report.grain.eaten + hunger.cut + hunger.unmet == week.family.food
  }

  // A family that ate seed, or went hungry, doesn't end the week with what the player would have
  // given up first.
  claim if succeeds {
    ranking = food_ranking(household.food_fallbacks, week.choices)
    means = means_left(result.household, result.report, week)
      .after(commitments_in(week.choices, result.done))
    (result.report.seed_eaten == 0 or means.are_down_to_seed(ranking, week))
      and (result.report.hunger.unmet == 0 or means.are_gone(ranking, ranking.size, week))
  }

  // **Money.**
  claim if succeeds {
    result.household.cash == household.cash + result.report.cash.net()
      and result.household.debt
        == household.debt + result.report.cash.borrowed - result.report.cash.repaid
      and result.household.unpaid_bills + result.report.cash.bills_paid
        == household.unpaid_bills + week.bill + result.report.interest + result.report.rent.charged
  }

  claim if succeeds {
    result.household.herd.goats.size == household.herd.goats.size + result.report.goats.net()
  }

  // **Goats.** None dies in a week when it loses no weight.
  claim if succeeds and week.season.grazing >= 0 { result.report.goats.died == 0 }

  // **Dues.** Every coin of each, and of its fee, was paid from cash or is carried over.
  spec dues = all_dues(household.dues, week.dues)
  claim if succeeds {
    result.report.dues.size == dues.size and every at, line in result.report.dues {
      line.label == dues[at].label
        and line.fee == fee_on(dues[at])
        and line.paid + line.left == dues[at].owed + line.fee
    }
  }

  claim if succeeds {
    result.report.cash.dues_paid == result.report.dues.sum(line => line.paid)
  }

  claim if succeeds {
    are_carried_over(result.household.dues, dues, result.report.dues)
  }

  // **Deadlines.** A due that can wait gets no more than the player chose to pay toward its label.
  claim if succeeds {
    every at, line in result.report.dues {
      if at < dues.size and can_wait(dues[at], week.choices) {
        line.paid <= coins_chosen_for_dues(line.label, week.choices, result.done)
      }
    }
  }

  // Nor is money raised for it, to be left lying in the family's hands.
  claim if succeeds {
    is_only_leftover(
      result.household.cash, result.bill_steps, result.forced_sale, result.report, week.market,
    )
  }

  // **Forced sales.** A family that was made to sell had a pressing due, and ends the week with
  // nothing of what it would have given up first. force_sale says how much may be sold.
  claim if succeeds and result.forced_sale != ForcedSale {} {
    means = means_left(result.household, result.report, week)
      .after(commitments_in(week.choices, result.done))
    dues.any(due => due.owed > 0 and is_out_of_patience(due))
      and every fallback in result.household.bill_fallbacks { not means.could_raise(fallback) }
  }

  // **Rent.** Each kilogram is handed over, or else charged at the price that the family pays.
  claim if succeeds {
    rent = result.report.rent
    rent.handed_over <= week.rent
      and rent.charged == (week.rent - rent.handed_over) * week.market.grain.buy
  }

  // A family isn't charged for grain that it had to spare, and then kept or sold for its bills.
  claim if succeeds and result.report.rent.charged > 0 {
    result.household.store.held() == result.household.store.seed
      and result.report.grain.sold == chosen(:sell_grain, week.choices, result.done)
  }

  // **Meals before rent.** The landlord gets grain only from a family that ate in full, with no
  // need of its seed or any other fallback.
  claim if succeeds and result.report.rent.handed_over > 0 {
    result.report.grain.eaten == week.family.food
      and result.report.seed_eaten == 0
      and result.food_steps.is_empty()
  }

  // Nor can the charge take the meals' money, since they're over before it's made.
  claim before Turn.pay_rent(turn) { turn.has_reported_meals() and turn.report.rent.charged == 0 }

  // **Limits and prices.**
  claim if succeeds {
    result.report.keeps_to(week)
      and result.household.debt <= max(household.debt, week.market.credit_limit)
  }

  if find_problem(household, week) is some(problem) { fail problem }

  var turn = Turn.new(household, week)
  turn.age_store()
  turn.charge_interest()
  prove every deal: Deal { booked(deal, turn.report) == 0 }
  done = carry_out_choices(edit turn)

  // Days that the player left go to ripe crops first, then to the fallbacks, and last to the weeds.
  spec after_choices = turn.accounts
  harvest_fields(edit turn)
  prove every deal: Deal {
    booked(deal, turn.report) == chosen(deal, week.choices, done)
  }

  food_steps = feed(edit turn)
  prove turn.report.rent.handed_over == 0 and turn.report.rent.charged == 0
  turn.pay_rent()
  prove every deal: Deal {
    booked(deal, turn.report)
        == chosen(deal, week.choices, done) + taken_as_rent(deal, turn.report.rent)
      or is_in_food_steps(deal, food_steps)
  }

  prove turn.accounts == after_choices
  (bill_steps, forced_sale) = settle_bills(edit turn)
  prove turn.accounts.map(account => account.due) == dues
  prove every account in turn.accounts { is_balanced(account) }
  prove every account in turn.accounts {
    if can_wait(account.due, week.choices) {
      account.paid <= coins_chosen_for_dues(account.due.label, week.choices, done)
    }
  }

  spec settled = turn.report
  turn.close_accounts()
  weed_fields(edit turn)

  prove turn.report.days.idle == 0
      or turn.report.grain.harvested == household.fields.sum(field => field.ripe()) by {
    all_reaped(household.fields, turn.home.fields)
  }

  spec worked = turn.home.fields
  prove turn.report.crop_losses.is_empty() and turn.week.season == week.season
  turn.grow()
  prove has_no_deals_since(settled, turn.report) and turn.report.rent == settled.rent
  outcome = Outcome {
    household: turn.home,
    done,
    food_steps,
    bill_steps,
    forced_sale,
    report: turn.report,
  }

  proof growth_keeps_books(household, week, worked, outcome)
  outcome
}

// Plays the weeks in order, each from the household that the last one left.
pub fn play(take home: Household, weeks: [Week]) -> List<Outcome> {
  claim if succeeds { takes_its_toll_over_a_game(old home, weeks, result) }

  var outcomes = List<Outcome>()
  for at, week in weeks {
    invariant outcomes.size == at and home.weakness == weakness_after(old home, outcomes)
    invariant exact_toll(old home, weeks, outcomes) == work_lost(outcomes) + home.part_day_lost

    outcome = advance(home, week)
    home = outcome.household
    outcomes.push(outcome)
  }

  outcomes
}
