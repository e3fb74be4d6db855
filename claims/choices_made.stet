// What the player's choices have settled, worked out from the choices alone, and from how much of
// each was done. `done` has an entry for each choice made so far. Only claims use these terms.

import ../farm/dues { Label }
import ../farm/household { BillFallback, FoodFallback }
import ../farm/units { Count }
import ../farm/week { Choice }
import ./fallbacks_left { Commitments }

pub spec fn amount_asked(choice: Choice) -> Int {
  match choice {
    :sell_grain(kg) | :buy_grain(kg) | :give_grain(kg) | :reserve_seed(kg) | :sow(_, kg) => kg
    :work_for_wages(days) | :weed(_, days) | :harvest(_, days) => days
    :sell_goats(count) | :buy_goats(count) => count
    :borrow(amount) | :repay(amount) | :pay_dues(_, amount) => amount
    :put_off_dues(_) => 1
    :rank_food_fallbacks(ranking) => ranking.size
    :rank_bill_fallbacks(ranking) => ranking.size
  }
}

// The seed that's in reserve, if `opening` was before the first choice. Only sowing draws on it.
pub spec fn seed_reserved(opening: Int, choices: [Choice], done: [Count]) -> Int {
  kg = done.last() else return opening
  earlier = seed_reserved(opening, choices, done[..done.size - 1])
  match choices.get(done.size - 1) {
    some(:reserve_seed(_)) => kg
    some(:sow(_, _)) => max(earlier - kg, 0)
    else => earlier
  }
}

// The last ranking that the player gave, or else the one that the week began with.
pub spec fn food_ranking(opening: [FoodFallback], choices: [Choice]) -> [FoodFallback] {
  last = choices.last() else return opening
  if last is :rank_food_fallbacks(ranking) { return ranking }
  food_ranking(opening, choices[..choices.size - 1])
}

pub spec fn bill_ranking(opening: [BillFallback], choices: [Choice]) -> [BillFallback] {
  last = choices.last() else return opening
  if last is :rank_bill_fallbacks(ranking) { return ranking }
  bill_ranking(opening, choices[..choices.size - 1])
}

pub spec fn commitments_in(choices: [Choice], done: [Count]) -> Commitments {
  Commitments {
    weeding_days: days_chosen_to_weed(choices, done),
    coins_for_dues: coins_chosen_for_dues(none, choices, done),
  }
}

pub spec fn days_chosen_to_weed(choices: [Choice], done: [Count]) -> Int {
  days = done.last() else return 0
  earlier = days_chosen_to_weed(choices, done[..done.size - 1])
  if choices.get(done.size - 1) is some(:weed(_, _)) { earlier + days } else { earlier }
}

// The coins that the player chose to pay toward the dues with a label, or with none, toward any.
pub spec fn coins_chosen_for_dues(label: Label?, choices: [Choice], done: [Count]) -> Int {
  coins = done.last() else return 0
  earlier = coins_chosen_for_dues(label, choices, done[..done.size - 1])
  if choices.get(done.size - 1) is some(:pay_dues(named, _)) and (label is none or label == named) {
    earlier + coins
  } else {
    earlier
  }
}
