import ../harvest { advance }
import ../farm/field { Crop, CropLoss, Field, Stage }
import ../farm/household { Household }
import ../farm/report { DayBook }
import ../farm/week { Choice, Season, Week }
import ./village { home_with, millet, week_with }

const weedy = Stage.growing(Crop { sown: 20, expected: 600, weeks_left: 3, weeds: 6 })

fn farm_with(stages: [Stage], take home: Household = home_with(100)) -> Household {
  Household { ..home, fields: stages.map(stage => Field { plot: millet, stage }) }
}

fn rainy_week(choices: [Choice]) -> Week {
  Week { ..week_with(choices), season: Season { can_sow: true } }
}

test "days that aren't given a job harvest first, and then weed" {
  outcome = advance(farm_with([weedy, :ripe(260)]), week_with([]))
  expect outcome.report.days == DayBook { harvesting: 6, weeding: 4, idle: 0 }
  expect outcome.report.grain.harvested == 260
}

test "free days harvest the fields in the order that they're listed" {
  outcome = advance(farm_with([:ripe(310), :ripe(400), :ripe(50)]), week_with([]))
  expect outcome.household.fields.map(field => field.stage) == [:fallow, :ripe(250), :ripe(50)]
}

fn lost_to_weeds(choices: [Choice]) -> List<Int> {
  outcome = advance(farm_with([weedy, weedy, weedy]), week_with(choices))
  outcome.report.crop_losses.map(loss => Int(loss.to_weeds))
}

test "free days weed the fields in the order that they're listed" {
  expect lost_to_weeds([]) == [0, 6, 18]
}

test "chosen work goes to the field that's named" {
  expect lost_to_weeds([:weed(2, 5)]) == [3, 18, 3]

  outcome = advance(farm_with([:ripe(500), :ripe(500)]), week_with([:harvest(1, 7)]))
  expect outcome.household.fields.map(field => field.stage) == [:ripe(350), :ripe(150)]
}

test "a day of wages isn't there to weed" {
  outcome = advance(farm_with([weedy]), week_with([:work_for_wages(7), :weed(0, 6)]))
  expect outcome.done == [7, 3]
  expect outcome.household.cash == 490
  expect outcome.report.crop_losses == [CropLoss { to_weeds: 9 }]
}

test "a day of weeding isn't there for wages" {
  outcome = advance(farm_with([weedy]), week_with([:weed(0, 9), :work_for_wages(7)]))
  expect outcome.done == [6, 4]
  expect outcome.report.crop_losses == [CropLoss {}]
}

test "there's only so much paid work" {
  outcome = advance(home_with(100), week_with([:work_for_wages(5), :work_for_wages(5)]))
  expect outcome.report.days == DayBook { wages: 8, idle: 2 }
}

test "sowing uses the reserved seed, and then other grain" {
  home = farm_with([:fallow, :fallow], home_with(100, seed: 25))
  expect advance(home, rainy_week([:sow(0, 99)])).household.store.seed == 5

  outcome = advance(home, rainy_week([:sow(0, 99), :sow(1, 11)]))
  expect outcome.done == [20, 11] and outcome.report.days.sowing == 7
  expect outcome.household.store.seed == 0 and outcome.household.store.total() == 49
}

test "sowing needs rain, a fallow field, grain and days" {
  expect advance(farm_with([:fallow]), week_with([:sow(0, 20)])).done == [0]
  expect advance(farm_with([weedy]), rainy_week([:sow(0, 20)])).done == [0]
  expect advance(farm_with([:fallow], home_with(3)), rainy_week([:sow(0, 20)])).done == [3]
  expect advance(farm_with([:fallow]), rainy_week([:work_for_wages(8), :sow(0, 20)])).done
    == [8, 10]
}

test "grain can be sold and eaten in the week that it's harvested" {
  home = farm_with([:ripe(130)], home_with(0))
  outcome = advance(home, week_with([:harvest(0, 2), :sell_grain(999)]))
  expect outcome.done == [2, 100]
  expect outcome.report.grain.eaten == 20 and outcome.household.store.total() == 10
}

test "a choice has to name a field that exists" {
  choice = each(Choice.sow(1, 5), Choice.weed(1, 5), Choice.harvest(1, 5))
  expect advance(farm_with([:fallow]), week_with([choice])) fails :no_such_field(1)
}
