// The rule on the workdays that hunger costs. Only claims use these terms.

import ../harvest { Outcome }
import ../farm/household { Household }
import ../farm/units { whole }
import ../farm/week { Week }

// Over any number of weeks, weakness takes its toll, or less by only part of a day.
pub spec fn takes_its_toll_over_a_game(
  start: Household,
  weeks: [Week],
  outcomes: [Outcome],
) -> Bool {
  outcomes.size == weeks.size
    and 0 <= exact_toll(start, weeks, outcomes) - work_lost(outcomes) < whole
}

// The weeks' shares of their workdays, and the part that `start` carried, in shares of a day.
pub spec fn exact_toll(start: Household, weeks: [Week], outcomes: [Outcome]) -> Int {
  week = weeks.get(outcomes.size - 1) else return start.part_day_lost
  earlier = outcomes[..outcomes.size - 1]
  exact_toll(start, weeks, earlier) + week.family.workdays * weakness_after(start, earlier)
}

pub spec fn weakness_after(start: Household, outcomes: [Outcome]) -> Int {
  if outcomes.last() is some(outcome) { outcome.household.weakness } else { start.weakness }
}

pub spec fn work_lost(outcomes: [Outcome]) -> Int {
  outcomes.sum(outcome => outcome.report.days.too_weak) * whole
}
