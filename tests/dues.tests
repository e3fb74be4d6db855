// Bills with a deadline. The tests whose titles have a number are the ticket's cases.

import ../harvest { Outcome, advance }
import ../farm/dues { Due, DueLine, OpenDue }
import ../farm/household { BillFallback, Household }
import ../farm/units { Money }
import ../farm/week { Choice, Family, Prices, Week }
import ./village { home_with, week_with }

// It has 80 kg of spare grain.
fn family_with(cash: Money, bill_fallbacks: [BillFallback] = []) -> Household {
  Household { ..home_with(100, 20, cash), bill_fallbacks }
}

// Nobody eats, a day's work earns 100, and a goat of 20 kg fetches 2,500.
fn week_of(dues: [Due], choices: [Choice] = []) -> Week {
  var week = Week { ..week_with(choices), family: Family { food: 0, workdays: 12 }, dues }
  week.market.grain = Prices { buy: 20, sell: 20 }
  week.market.goats.sell = 125
  week.market.daily_wage = 100
  week.market.work_on_offer = 12
  week
}

fn play(take home: Household, weeks: [Week]) -> List<Outcome> {
  var outcomes = List<Outcome>()
  for week in weeks {
    outcome = advance(home, week)
    home = outcome.household
    outcomes.push(outcome)
  }

  outcomes
}

const fees = Due { label: 1, amount: 1000, late_fee: 50 }

test "a due grows by its fee in each week after its deadline's" {
  weeks = [week_of([Due { ..fees, weeks_to_deadline: 1 }])] + List.filled(3, week_of([]))
  outcomes = play(family_with(0), weeks)
  expect outcomes.map(outcome => Int(outcome.report.dues[0].fee)) == [0, 0, 50, 50]
  expect outcomes[3].household.dues
    == [OpenDue { label: 1, owed: 1100, weeks_to_deadline: -3, late_fee: 50 }]
}

test "dues are listed in order of arrival, and one that owes nothing gets no fee and is dropped" {
  late = OpenDue { label: 7, owed: 1, weeks_to_deadline: -1, late_fee: 50 }
  home = Household { ..family_with(0), dues: [late, OpenDue { ..late, owed: 0 }] }
  outcome = advance(home, week_of([Due { label: -2, amount: 0 }, fees]))
  expect outcome.report.dues == [
    DueLine { label: 7, fee: 50, paid: 0, left: 51 },
    DueLine { label: 7, fee: 0, paid: 0, left: 0 },
    DueLine { label: -2, fee: 0, paid: 0, left: 0 },
    DueLine { label: 1, fee: 0, paid: 0, left: 1000 },
  ]

  expect outcome.household.dues.map(due => due.label) == [7, 1]
}
