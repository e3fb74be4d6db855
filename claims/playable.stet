// Which weeks can be played. Only claims use these terms.

import ../farm/household { Household }
import ../farm/week { Week }

// A week is never refused for poverty, or for a choice that can't be carried out in full.
pub spec fn is_playable(household: Household, week: Week) -> Bool {
  is_within_limits(household) and household.store.has_its_seed() and every choice in week.choices {
    if choice is :sow(field, _) | :weed(field, _) | :harvest(field, _) {
      field < household.fields.size
    }
  }
}

// The limits that README.md promises, written apart from is_too_large so that neither can drift.
spec fn is_within_limits(household: Household) -> Bool {
  household.store.held() <= 1_000_000_000
    and household.store.lots.all(lot => lot.weeks_old <= 1_000_000_000)
    and household.fields.all(field => field.weeds() <= 1_000_000_000)
    and household.herd.goats.size <= 1_000_000
    and max(household.cash, household.unpaid_bills) <= 1_000_000_000_000_000_000
    and household.dues.sum(due => due.owed) <= 1_000_000_000_000_000_000
    and household.dues.all(due => due.weeks_to_deadline - 1 >= Int.min_value())
}
