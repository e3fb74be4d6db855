// Bills with a deadline.

import ../harvest { Outcome, advance, play }
import ../farm/bills { BillStep, ForcedSale }
import ../farm/dues { Due, DueLine, OpenDue }
import ../farm/hindsight { DueCost, Effect, compare, due_costs, later_costs }
import ../farm/household { BillFallback, Household }
import ../farm/report { CashBook }
import ../farm/units { Money }
import ../farm/week { Week }
import ./village { herd_of, home_with, simple_week, with_grain_at }

// It has 80 kg of spare grain.
fn family_with(cash: Money, bill_fallbacks: [BillFallback] = []) -> Household {
  Household { ..home_with(100, 20, cash), bill_fallbacks }
}

const fees = Due { label: 1, amount: 1000, late_fee: 50 }

test "a due grows by its fee in each week after its deadline's" {
  weeks =
    [simple_week(dues: [Due { ..fees, weeks_to_deadline: 1 }])] + List.filled(3, simple_week())
  outcomes = play(family_with(0), weeks)
  expect outcomes.map(outcome => Int(outcome.report.dues[0].fee)) == [0, 0, 50, 50]
  expect outcomes[3].household.dues
    == [OpenDue { label: 1, owed: 1100, weeks_to_deadline: -3, late_fee: 50 }]
}

test "dues are listed in order of arrival, and one that owes nothing gets no fee and is dropped" {
  late = OpenDue { label: 7, owed: 1, weeks_to_deadline: -1, late_fee: 50 }
  home = Household { ..family_with(0), dues: [late, OpenDue { ..late, owed: 0 }] }
  outcome = advance(home, simple_week(dues: [Due { label: -2, amount: 0 }, fees]))
  expect outcome.report.dues == [
    DueLine { label: 7, fee: 50, paid: 0, left: 51 },
    DueLine { label: 7, fee: 0, paid: 0, left: 0 },
    DueLine { label: -2, fee: 0, paid: 0, left: 0 },
    DueLine { label: 1, fee: 0, paid: 0, left: 1000 },
  ]

  expect outcome.household.dues.map(due => due.label) == [7, 1]
}

fn paid(outcome: Outcome) -> List<Int> { outcome.report.dues.map(line => Int(line.paid)) }
fn owing(outcome: Outcome) -> Int { outcome.household.dues.sum(due => due.owed) }

test "nothing is sold or paid for a due until its deadline" {
  weeks = [simple_week(dues: [Due { ..fees, weeks_to_deadline: 2 }]), simple_week(), simple_week()]
  outcomes = play(family_with(300, [:sell_grain]), weeks)
  expect outcomes[..2].all(outcome => outcome.report.cash == CashBook {})

  third = outcomes[2]
  expect third.bill_steps == [BillStep { fallback: :sell_grain, raised: 700 }]
  expect third.report.grain.sold == 35 and third.household.dues.is_empty()
  expect third.report.dues == [DueLine { label: 1, fee: 0, paid: 1000, left: 0 }]
}

test "a due takes the cash in hand, and the rest of it grows" {
  outcomes = play(family_with(300), [simple_week(dues: [fees]), simple_week(), simple_week()])
  expect outcomes[0].report.cash == CashBook { dues_paid: 300 }
  expect outcomes.map(outcome => owing(outcome)) == [700, 750, 800]
  expect outcomes.all(outcome => outcome.report.grain.sold == 0)
}

test "cash goes to pressing dues, then by deadline, and last to the plain bill" {
  first = simple_week(dues: [
    Due { label: 1, amount: 300, weeks_to_deadline: 1 },
    Due { label: 2, amount: 300 },
    Due { label: 3, amount: 300, weeks_to_deadline: 1, patience: 0 },
  ])

  second = Week { ..simple_week([:work_for_wages(7)]), bill: 100 }
  outcome = play(family_with(0), [first, second])[1]
  expect outcome.report.dues.map(line => line.label) == [1, 2, 3]
  expect paid(outcome) == [100, 300, 300] and outcome.household.unpaid_bills == 100
  expect outcome.report.cash == CashBook { wages: 700, dues_paid: 700 }
}

test "of dues with the same deadline, the first to arrive is paid first" {
  home = Household { ..family_with(1500), dues: [OpenDue { label: 9, owed: 100 }] }
  outcome = advance(home, simple_week(dues: [Due { ..fees, label: 5 }, fees, fees]))
  expect paid(outcome) == [100, 1000, 400, 0]
}

test "a fallback raises money for the dues and the plain bill together" {
  week = Week { ..simple_week(dues: [Due { label: 1, amount: 30 }]), bill: 10 }
  expect advance(family_with(0, [:sell_grain]), week).report.cash
    == CashBook { grain_sales: 40, dues_paid: 30, bills_paid: 10 }
}

test "a creditor takes all the spare grain, and leaves the seed" {
  weeks = [simple_week(dues: [Due { ..fees, amount: 2000, patience: 0 }]), simple_week()]
  outcomes = play(family_with(0), weeks)
  expect outcomes.map(outcome => outcome.forced_sale) == [ForcedSale { grain: 80 }, ForcedSale {}]
  expect outcomes.map(outcome => owing(outcome)) == [400, 450]
  expect outcomes[1].report.grain.sold == 0
  expect outcomes[1].household.store.total() == 20 and outcomes[1].household.store.seed == 20
}

test "a creditor waits until patience runs out, and then sells only for the pressing due" {
  first = Week {
    ..simple_week(dues: [fees, Due { ..fees, weeks_to_deadline: 1, patience: 1 }]),
    bill: 500,
  }

  outcomes = play(family_with(0), [first, simple_week(), simple_week()])
  expect outcomes.map(outcome => Int(outcome.forced_sale.grain)) == [0, 0, 53]
  expect paid(outcomes[2]) == [10, 1050] and outcomes[2].bill_steps.is_empty()
}

test "the ranked fallbacks come before a forced sale, and what they raise goes to the pressing due" {
  week = simple_week(dues: [fees, Due { label: 2, amount: each(1200, 1300), patience: 0 }])
  outcome = advance(family_with(0, [:work_for_wages]), week)
  expect outcome.bill_steps == [BillStep { fallback: :work_for_wages, raised: 1200 }]
  expect outcome.forced_sale == ForcedSale { grain: (week.dues[1].amount - 1200) / 20 }
  expect owing(outcome) == 1000
}

test "a creditor leaves the week's meals, and takes the fewest goats" {
  home = Household { ..family_with(0), herd: herd_of([8000, 20_000, 8000]) }
  week = simple_week(food: 30, dues: [Due { label: 1, amount: 3000, patience: 0 }])
  outcome = advance(home, week)
  expect outcome.report.grain.eaten == 30
  expect outcome.forced_sale == ForcedSale { grain: 50, goats: 1 }
  expect outcome.report.cash == CashBook { grain_sales: 1000, goat_sales: 2500, dues_paid: 3000 }
}

fn week_paying_early() -> Week {
  simple_week([:pay_dues(1, 400), :pay_dues(9, 400), :put_off_dues(1), :pay_dues(1, 5000)], dues: [
    Due { label: 1, amount: 1000, weeks_to_deadline: 5 },
  ])
}

test "the player can pay a due before its deadline" {
  outcome = advance(family_with(1500), week_paying_early())
  expect outcome.done == [400, 0, 0, 600] and outcome.report.cash == CashBook { dues_paid: 1000 }
  expect outcome.household.cash == 500 and outcome.household.dues.is_empty()
}

test "a due can be put off until it's pressing" {
  home = Household { ..family_with(300), herd: herd_of([20_000, 20_000]) }
  first = simple_week([:put_off_dues(1)], dues: [Due { ..fees, amount: 2000, patience: 1 }])
  outcomes = play(home, [first, Week { ..first, dues: [], bill: 100 }])
  expect outcomes[0].done == [1] and outcomes[0].household.cash == 300

  second = outcomes[1]
  expect second.done == [0] and second.bill_steps.is_empty()
  expect second.forced_sale == ForcedSale { grain: 80, goats: 1 }
  expect second.report.cash
    == CashBook { grain_sales: 1600, goat_sales: 2500, dues_paid: 2050, bills_paid: 100 }
  expect second.household.cash == 2250
}

// One is before its deadline, one is at it, and one is pressing.
const terms: List<Due> = [Due { ..fees, weeks_to_deadline: 1 }, fees, Due { ..fees, patience: 0 }]

test "a chosen payment goes in the same order as any other, and stops when the cash does" {
  outcome =
    advance(family_with(2300), simple_week([:put_off_dues(1), :pay_dues(1, 9000)], dues: terms))
  expect outcome.done == [1, 2300] and paid(outcome) == [300, 1000, 1000]
}

test "putting off a label leaves its pressing dues, other labels and the plain bill to be paid" {
  week = simple_week([:put_off_dues(1), :put_off_dues(1)], dues: terms + [Due { ..fees, label: 2 }])
  outcome = advance(family_with(2000, [:sell_grain]), Week { ..week, bill: 100 })
  expect outcome.done == [1, 0] and paid(outcome) == [0, 0, 1000, 1000]
  expect outcome.report.cash == CashBook { grain_sales: 100, dues_paid: 2000, bills_paid: 100 }
}

test "a due that has just been paid off can't be put off" {
  week = simple_week([:pay_dues(1, 1000), :put_off_dues(1)], dues: [fees])
  expect advance(family_with(1000), week).done == [1000, 0]
}

test "a chosen payment comes before the meals, and takes savings before the week's wages" {
  home = Household { ..home_with(20, 20, 500), food_fallbacks: [:work_for_wages, :eat_seed] }
  due = Due { label: 1, amount: 2000 }
  week = simple_week([:work_for_wages(12), :pay_dues(1, 1400)], food: 20, dues: [due])
  outcome = advance(home, with_grain_at(week, buy: 20, sell: 20))
  expect outcome.report.grain.bought == 15 and outcome.report.seed_eaten == 5
}

test "a due costs its amount and its fees, paid or not" {
  effect = Effect { cost: 1100, late_fees: 100 }
  expect due_costs(family_with(300), [simple_week(dues: [fees]), simple_week(), simple_week()])
    == [DueCost { week: 0, position: 0, due: fees, effect }]
}

test "a due counts against wealth before its deadline" {
  week = simple_week(dues: [Due { ..fees, weeks_to_deadline: 9 }])
  expect compare(family_with(0), [week], [simple_week()]) == [Effect { cost: 1000 }]
}

test "paying early with idle cash costs nothing" {
  costs = later_costs(family_with(1500), [week_paying_early()])
  expect costs.map(later => later.effect) == List.filled(4, Effect {})
}

test "putting off a due until grain is dear is worth its fee" {
  weeks = [
    simple_week([:put_off_dues(1)], dues: [fees]),
    with_grain_at(simple_week(), buy: 50, sell: 50),
  ]
  start = family_with(0, [:sell_grain])
  second = play(start, weeks)[1]
  expect second.report.grain.sold == 21 and paid(second) == [1050]
  expect later_costs(start, weeks)[0].effect
    == Effect { cost: -1450, late_fees: 50, grain_sold: -29, earned_from_grain: 50 }
}

test "a due is blamed for the grain that was sold for it, and bought back dear" {
  start = Household {
    ..home_with(40, 20),
    food_fallbacks: [:work_for_wages],
    bill_fallbacks: [:sell_grain],
  }

  dear = with_grain_at(simple_week(food: 20), buy: 50, sell: 50)
  weeks = [simple_week(dues: [Due { label: 1, amount: 400 }]), dear]
  expect due_costs(start, weeks)[0].effect == Effect {
    grain_sold: 20,
    earned_from_grain: 400,
    grain_bought: 20,
    spent_on_grain: 1000,
    wages: 1000,
  }
}

test "without one due, a payment goes to another with its label, and carried dues aren't costed" {
  plain = Due { label: 1, amount: 500, weeks_to_deadline: 1 }
  dues = [plain, Due { ..plain, late_fee: 50 }]
  first = Week { ..simple_week([:pay_dues(1, 500)]), dues, bill: 500 }
  weeks = [first, simple_week(), simple_week()]
  expect due_costs(home_with(0, cash: 500), weeks).map(cost => cost.effect)
    == List.filled(2, Effect { cost: 550, late_fees: 50 })

  midway = advance(home_with(0, cash: 500), first).household
  expect due_costs(midway, weeks[1..]).is_empty()
}
