// Why a call can be refused, and the limits on a household.

import ../claims/playable { is_playable }
import ./herd { max_goats }
import ./household { Household }
import ./week { Week }

pub type Problem = no_such_field(Size) | seed_not_in_store | too_large | different_lengths

pub Problem is Shown {
  fn text(self) -> Text {
    match self {
      :no_such_field(index) => "the household has no field {index}"
      :seed_not_in_store => "more seed is reserved than the store holds"
      :too_large => "the household holds more than a week's arithmetic can count"
      :different_lengths => "the plans to compare have different numbers of weeks"
    }
  }
}

pub fn find_problem(household: Household, week: Week) -> Problem? {
  claim (result is none) == is_playable(household, week)

  if is_too_large(household) { return :too_large }
  if household.store.seed > household.store.total() { return :seed_not_in_store }
  for choice in week.choices {
    :sow(field, _) | :weed(field, _) | :harvest(field, _) = choice else continue
    if field >= household.fields.size { return :no_such_field(field) }
  }

  none
}

// What builds up over the weeks can't be limited by a type. With no more than these, a week that
// sells everything at the highest price still fits in 64 bits.
const max_stored = 1_000_000_000
const max_age = 1_000_000_000
const max_weeds = 1_000_000_000
const max_money = 1_000_000_000_000_000_000

fn is_too_large(household: Household) -> Bool {
  lots = household.store.lots
  lots.sum(lot => i128(lot.kg)) > max_stored
    or lots.any(lot => lot.weeks_old > max_age)
    or household.fields.any(field => field.weeds() > max_weeds)
    or household.herd.goats.size > max_goats
    or household.cash > max_money
    or household.unpaid_bills > max_money
    or household.dues.sum(due => i128(due.owed)) > max_money
    or household.dues.any(due => due.weeks_to_deadline == Int.min_value())
}
