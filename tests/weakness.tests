// The workdays that hunger costs.

import ../harvest { advance, play }
import ../farm/hindsight { Effect, later_costs }
import ../farm/household { Household }
import ../farm/report { DayBook, Hunger }
import ../farm/units { Share, Workdays }
import ../farm/week { Family, Week }
import ./village { dependent_home, home_with, simple_week, week_with, week_with_kin }

test "meals that are cut or unmet cost the next week's work" {
  var week = week_with([])
  week.family = Family { food: 20, workdays: 10, can_cut: 3, hunger_toll: 5000 }
  hungry = advance(Household { ..home_with(42, seed: 40), food_fallbacks: [:eat_less] }, week)
  expect hungry.report.hunger == Hunger { cut: 3, unmet: 15 } and hungry.household.weakness == 4500

  fed = advance(hungry.household, week_with([:reserve_seed(0), :work_for_wages(8)]))
  expect fed.report.days == DayBook { too_weak: 4, wages: 6, idle: 0 }
  expect fed.household.weakness == 0
}

test "weakness is rounded down, and takes whole days now and carries the rest" {
  var week = week_with([])
  week.family = Family { food: 3, workdays: 10, hunger_toll: 10_000 }
  hungry = advance(home_with(1), week).household
  expect hungry.weakness == 6666

  next = advance(hungry, week)
  expect next.report.days.too_weak == 6 and next.household.part_day_lost == 6660
}

fn weeks_short_by(kgs: [Int]) -> List<Week> { kgs.map(kg => week_with_kin(20 - kg)) }

fn days_lost(weeks: [Week]) -> List<Int> {
  play(dependent_home(), weeks).map(outcome => Int(outcome.report.days.too_weak))
}

test "a year of mild hunger costs work" {
  lost = days_lost(weeks_short_by(List.filled(52, 3)))
  expect lost[..13] == [0, 0, 1, 1, 1, 1, 1, 1, 1, 1, 1, 0, 1]
  expect lost.sum() == 45
  expect days_lost(weeks_short_by(List.filled(52, 4))).sum() == 61
}

test "part of a lost day waits through weeks of full meals" {
  expect days_lost(weeks_short_by([3, 0, 0, 1, 0, 0])) == [0, 0, 0, 0, 1, 0]
}

test "part of a lost day outlasts a week with no work, and a change in the workdays" {
  var weeks = weeks_short_by([1, 20, 1, 0])
  for edit week in weeks { week.family.hunger_toll = 10_000 }
  weeks[3].family.workdays = 8
  expect days_lost(weeks) == [0, 0, 12, 1]
}

test "later costs count the day that mild hunger takes" {
  start = dependent_home(cash: 75)
  lean = week_with_kin(17)
  working = week_with_kin(17, [:work_for_wages(12)])
  expect later_costs(start, [lean, week_with_kin(17, [:buy_grain(3)]), working])[0].effect
    == Effect { cost: -25, hunger: -3, grain_bought: 3, spent_on_grain: 75, wages: 100 }

  // The part travels with the household, so a replay can start in mid-game.
  midway = advance(advance(start, lean).household, lean).household
  expect later_costs(midway, [working])[0].effect.wages == 1100
}

test "part of a lost day is in no figure of a later cost" {
  var weeks = [simple_week([:give_grain(3)], food: 20), simple_week([:work_for_wages(12)])]
  weeks[0].family.hunger_toll = 5000
  second = play(home_with(20), weeks)[1]
  expect second.done == [12] and second.household.part_day_lost == 9000
  expect later_costs(home_with(20), weeks)[0].effect == Effect { hunger: 3 }
}

type Few = Int where 0 <= it <= 20
type Diet { eaten: Few, cut: Few, unmet: Few, is_full: Bool, workdays: Workdays, toll: Share }

test "a game's lost days are its weeks' shares, to within part of a day" (diets: List<Diet>) {
  var home = Household { ..dependent_home(), food_fallbacks: [:ask_kin, :eat_less] }
  var share = 0, exact = 0, lost = 0
  for diet in diets {
    (cut, unmet) = if diet.is_full { (0, 0) } else { (diet.cut, diet.unmet) }
    food = diet.eaten + cut + unmet
    family = Family { food, workdays: diet.workdays, can_cut: cut, hunger_toll: diet.toll }
    outcome = advance(home, Week { ..week_with_kin(diet.eaten), family })

    exact += diet.workdays * share
    lost += outcome.report.days.too_weak * 10_000
    expect lost <= exact < lost + 10_000
    expect share > 0 or outcome.report.days.too_weak == 0

    share = if food == 0 { 0 } else { diet.toll * (cut + unmet) / food }
    home = outcome.household
  }
}
