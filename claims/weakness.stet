// The rules on the workdays that hunger costs. Only claims use these terms.

import ../harvest { Outcome }
import ../farm/household { Household }
import ../farm/units { whole }
import ../farm/week { Week }

// All the work that hunger costs is lost this week or carried over, and no more than that.
pub spec fn weakness_takes_its_toll(start: Household, week: Week, outcome: Outcome) -> Bool {
  lost = outcome.report.days.too_weak
  lost * whole + outcome.household.part_day_lost
      == week.family.workdays * start.weakness + start.part_day_lost
    // No day is lost after a week of full meals, whatever is carried over.
    and (start.weakness != 0 or lost == 0)
    and (outcome.report.grain.eaten != week.family.food or outcome.household.weakness == 0)
}

// Over any number of weeks, weakness takes its toll, or less by only part of a day.
pub spec fn weakness_adds_up_over_a_game(
  start: Household,
  weeks: [Week],
  outcomes: [Outcome],
) -> Bool {
  outcomes.size == weeks.size
    and 0 <= exact_toll(start, weeks, outcomes) - work_lost(outcomes) < whole
}

// The weeks' shares of their workdays, and the part that `start` carried, in shares of a day.
pub spec fn exact_toll(start: Household, weeks: [Week], outcomes: [Outcome]) -> Int {
  week = weeks.get(outcomes.size - 1) else return start.part_day_lost
  earlier = outcomes[..outcomes.size - 1]
  exact_toll(start, weeks, earlier) + week.family.workdays * weakness_after(start, earlier)
}

pub spec fn weakness_after(start: Household, outcomes: [Outcome]) -> Int {
  if outcomes.last() is some(outcome) { outcome.household.weakness } else { start.weakness }
}

pub spec fn work_lost(outcomes: [Outcome]) -> Int {
  outcomes.sum(outcome => outcome.report.days.too_weak) * whole
}
