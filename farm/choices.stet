// Carries out the player's choices in order, each as far as it can be.

import ../claims/choices_made {
  amount_asked, bill_ranking, coins_chosen_for_dues, days_chosen_to_weed, food_ranking,
  seed_reserved,
}
import ../claims/deal_books { Deal, booked, chosen, is_made_by }
import ../claims/due_books { are_paid_down_from, can_wait }
import ../claims/field_books { sown_in }
import ../claims/turn_changes { keeps_seed }
import ./turn { Turn }
import ./units { Count }
import ./week { Choice }

// Returns how much of each was done.
pub fn carry_out_choices(edit turn: Turn) -> List<Count> {
  claim result.size == turn.week.choices.size
  claim every at, choice in turn.week.choices { result[at] <= amount_asked(choice) }
  claim turn.week.choices.any(choice => choice is :reserve_seed(_)) or keeps_seed(turn, old turn)
  claim turn.home.fields.size == old turn.home.fields.size
  claim every at, field in turn.home.fields {
    field.sown() == (old turn).home.fields[at].sown() + sown_in(at, turn.week.choices, result)
  }

  claim turn.report.seed_eaten == old turn.report.seed_eaten
  claim turn.report.grain.lost == old turn.report.grain.lost
  claim turn.home.store.seed == seed_reserved(old turn.home.store.seed, turn.week.choices, result)
  claim turn.home.food_fallbacks == food_ranking(old turn.home.food_fallbacks, turn.week.choices)
  claim turn.home.bill_fallbacks == bill_ranking(old turn.home.bill_fallbacks, turn.week.choices)
  claim turn.report.days.weeding
    == old turn.report.days.weeding + days_chosen_to_weed(turn.week.choices, result)
  claim turn.report.cash.dues_paid
    == old turn.report.cash.dues_paid + coins_chosen_for_dues(none, turn.week.choices, result)
  claim every deal: Deal {
    booked(deal, turn.report)
      == booked(deal, old turn.report) + chosen(deal, turn.week.choices, result)
  }

  claim are_paid_down_from(turn.accounts, old turn.accounts)
  claim every at, account in turn.accounts {
    account.paid
      <= (old turn).accounts[at].paid
        + coins_chosen_for_dues(account.due.label, turn.week.choices, result)
  }

  claim every account in turn.accounts {
    if can_wait(account.due, turn.week.choices) { account.left == 0 or not account.is_in(:payable) }
  }

  week = turn.week
  var done = List<Count>()
  for position, choice in week.choices {
    invariant done.size == position and turn.home.fields.size == old turn.home.fields.size

    done.push(carry_out(edit turn, choice))
  }

  done
}

fn carry_out(edit turn: Turn, choice: Choice) -> Count {
  claim result <= amount_asked(choice)
  claim choice is :reserve_seed(_) or keeps_seed(turn, old turn)
  claim turn.home.fields.size == old turn.home.fields.size
  claim every at, field in turn.home.fields {
    sown = if choice is :sow(index, _) and index == at { result } else { 0 }
    field.sown() == (old turn).home.fields[at].sown() + sown
  }

  // What's said to be done is what the books show, and no other deal is made.
  claim every deal: Deal {
    booked(deal, turn.report)
      == booked(deal, old turn.report) + if is_made_by(deal, choice) { result } else { 0 }
  }

  // **Hindsight.** A choice of which nothing was done leaves no trace that could be blamed on it.
  // An empty reserve or ranking does replace the old one.
  claim result > 0
    or choice is :reserve_seed(_) | :rank_food_fallbacks(_) | :rank_bill_fallbacks(_)
    or (turn.home == old turn.home
      and turn.report == old turn.report
      and turn.accounts == old turn.accounts)

  // Grain is sold or given until there's nothing left but the seed.
  claim if choice is :sell_grain(kg) | :give_grain(kg) {
    result == min(kg, old turn.home.store.held() - old turn.home.store.seed)
  }

  // A new reserve is what the player asked for, or else all that's in the store.
  claim if choice is :reserve_seed(kg) { result == min(kg, old turn.home.store.held()) }
  claim turn.report.seed_eaten == old turn.report.seed_eaten
  claim turn.report.grain.lost == old turn.report.grain.lost
  claim turn.home.store.seed == match choice {
    :reserve_seed(_) => result
    :sow(_, _) => max(old turn.home.store.seed - result, 0)
    else => old turn.home.store.seed
  }

  claim turn.home.food_fallbacks == food_ranking(old turn.home.food_fallbacks, [choice])
  claim turn.home.bill_fallbacks == bill_ranking(old turn.home.bill_fallbacks, [choice])
  claim turn.report.days.weeding
    == old turn.report.days.weeding + if choice is :weed(_, _) { result } else { 0 }
  claim turn.report.cash.dues_paid
    == old turn.report.cash.dues_paid + if choice is :pay_dues(_, _) { result } else { 0 }

  // Only the dues that are named are paid, and those that are put off are left out of the bills.
  claim are_paid_down_from(turn.accounts, old turn.accounts)
  claim every at, account in turn.accounts {
    before = (old turn).accounts[at]
    is_named = choice is :pay_dues(label, _) and label == account.due.label
    account.paid <= before.paid + (if is_named { result } else { 0 })
      and (account.is_put_off or not before.is_put_off)
      and if can_wait(account.due, [choice]) { account.left == 0 or not account.is_in(:payable) }
  }

  // Weeding and harvesting go to the field that's named, and to no other.
  claim every at, field in turn.home.fields {
    before = (old turn).home.fields[at]
    weeded = if choice is :weed(index, _) and index == at { result } else { 0 }
    field.weeds() == before.weeds() - weeded
      and if choice is :harvest(index, _) and index == at {
        field.ripe() == max(before.ripe() - result * before.plot.harvested_per_day, 0)
      } else {
        field.ripe() == before.ripe()
      }
  }

  match choice {
    :sell_grain(kg) => turn.sell_grain(kg)
    :buy_grain(kg) => turn.buy_grain(kg)
    :give_grain(kg) => turn.give_grain(kg)
    :reserve_seed(kg) => turn.reserve_seed(kg)
    :work_for_wages(days) => turn.work_for_wages(days)
    :sow(field, kg) => turn.sow(field, kg)
    :weed(field, days) => turn.weed(field, days)
    :harvest(field, days) => turn.harvest(field, days)
    :sell_goats(count) => turn.sell_goats(count)
    :buy_goats(count) => turn.buy_goats(count)
    :borrow(amount) => turn.borrow(amount)
    :repay(amount) => turn.repay(amount)
    :pay_dues(label, amount) => turn.pay_dues(:labeled(label), amount)
    :put_off_dues(label) => turn.put_off_dues(label)
    :rank_food_fallbacks(ranking) => turn.rank_food_fallbacks(ranking)
    :rank_bill_fallbacks(ranking) => turn.rank_bill_fallbacks(ranking)
  }
}
