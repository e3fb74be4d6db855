// Compares the work on a farm of several fields with a plain model, which goes one day or one
// kilogram at a time.

import ../harvest { advance }
import ../farm/field { Crop, CropLoss, Field, Plot, Stage }
import ../farm/household { Household }
import ../farm/report { DayBook }
import ../farm/week { Choice, Family, Season, Week }
import ./village { home_with, week_with }

// The numbers are small, so that the days often run out partway through a field.
type Few = Int where 0 <= it <= 6
type Some = Int where 1 <= it <= 6
type Many = Int where 0 <= it <= 30
type Place = Int where 0 <= it <= 2
type Phase = fallow | growing | ripe

type Patch {
  seed: Some,
  yield_per_kg: Few,
  weeks_to_ripen: Some,
  sown_per_day: Some,
  harvested_per_day: Some,
  weekly_weeds: Few,
  weed_loss: Few,
  phase: Phase,
  kg: Many,
  weeds: Few,
}

type Job = sow(Place, Few) | weed(Place, Few) | harvest(Place, Few) | earn(Few)
type WorkWeek { jobs: List<Job>, workdays: Many, is_dry: Bool, weed_growth: Few, weather: Few }

fn Patch.field(self) -> Field {
  plot = Plot {
    seed: @seed,
    yield_per_kg: @yield_per_kg,
    weeks_to_ripen: @weeks_to_ripen,
    sown_per_day: @sown_per_day,
    harvested_per_day: @harvested_per_day,
    weekly_weeds: @weekly_weeds,
    weed_loss: @weed_loss,
  }

  crop = Crop { sown: @seed, expected: @kg, weeks_left: @weeks_to_ripen, weeds: @weeds }
  stage: Stage = match @phase {
    :fallow => :fallow
    :growing => :growing(crop)
    :ripe => :ripe(@kg + 1)
  }

  Field { plot, stage }
}

fn WorkWeek.week(self) -> Week {
  var week = week_with(@jobs.map(job => match job {
    :sow(field, kg) => Choice.sow(field, kg)
    :weed(field, days) => Choice.weed(field, days)
    :harvest(field, days) => Choice.harvest(field, days)
    :earn(days) => Choice.work_for_wages(days)
  }))

  week.family = Family { food: 0, workdays: @workdays }
  week.market.work_on_offer = 1000
  week.season = Season {
    can_sow: not @is_dry,
    weed_growth: @weed_growth * 1600,
    crop_loss: @weather * 1100,
  }

  week
}

type Farm { fields: List<Field>, grain: Int, days: DayBook }

fn Farm.sow(edit self, at: Int, wanted: Int) -> Int {
  if @fields[at].stage != :fallow { return 0 }

  plot = @fields[at].plot
  var sown = 0
  while sown < wanted and sown < plot.seed and @grain > 0 {
    if sown % plot.sown_per_day == 0 {
      if @days.idle == 0 { break }
      @days.idle -= 1
      @days.sowing += 1
    }

    sown += 1
    @grain -= 1
    crop = Crop { sown, expected: sown * plot.yield_per_kg, weeks_left: plot.weeks_to_ripen }
    @fields[at].stage = :growing(crop)
  }

  sown
}

fn Farm.weed_a_day(edit self, at: Int) -> Bool {
  :growing(crop) = @fields[at].stage else return false
  if crop.weeds == 0 or @days.idle == 0 { return false }

  @fields[at].stage = :growing(Crop { ..crop, weeds: crop.weeds - 1 })
  @days.idle -= 1
  @days.weeding += 1
  true
}

fn Farm.harvest_a_day(edit self, at: Int) -> Bool {
  :ripe(standing) = @fields[at].stage else return false
  if @days.idle == 0 { return false }

  kg = min(standing, @fields[at].plot.harvested_per_day)
  @fields[at].stage = if kg == standing { :fallow } else { :ripe(standing - kg) }
  @grain += kg
  @days.idle -= 1
  @days.harvesting += 1
  true
}

fn Farm.carry_out(edit self, job: Job, can_sow: Bool) -> Int {
  var done = 0
  match job {
    :sow(at, kg) => if can_sow { done = @sow(at, kg) }
    :weed(at, days) => while done < days and @weed_a_day(at) { done += 1 }
    :harvest(at, days) => while done < days and @harvest_a_day(at) { done += 1 }
    :earn(days) => while done < days and @days.idle > 0 {
      done += 1
      @days.idle -= 1
      @days.wages += 1
    }
  }

  done
}

fn end_week(edit field: Field, season: Season) -> CropLoss {
  var kg = 0, loss = CropLoss {}
  if field.stage is :ripe(standing) { kg = standing }
  if field.stage is :growing(crop) {
    loss.to_weeds = min(crop.weeds * field.plot.weed_loss, crop.expected)
    kg = crop.expected - loss.to_weeds
  }

  loss.to_weather = kg * season.crop_loss / 10_000
  kg -= loss.to_weather
  field.stage = match field.stage {
    _ if kg == 0 => :fallow
    :growing(crop) if crop.weeks_left > 1 => {
      var new_weeds = 0
      while new_weeds * field.plot.seed * 10_000
          < field.plot.weekly_weeds * crop.sown * season.weed_growth {
        new_weeds += 1
      }

      weeds = crop.weeds + new_weeds
      :growing(Crop { sown: crop.sown, expected: kg, weeks_left: crop.weeks_left - 1, weeds })
    }
    else => :ripe(kg)
  }

  loss
}

test "three fields agree with the model" (patches: [Patch; 3], grain: Many, plan: List<WorkWeek>) {
  var home = Household { ..home_with(grain), fields: patches.map(patch => patch.field()) }
  var farm = Farm { fields: home.fields, grain, days: DayBook { idle: 0 } }
  for work in plan {
    week = work.week()
    outcome = advance(home, week)
    home = outcome.household

    farm.days = DayBook { idle: work.workdays }
    for at, job in work.jobs {
      expect outcome.done[at] == farm.carry_out(job, not work.is_dry)
    }

    for at in 0..3 {
      while farm.harvest_a_day(at) {}
    }

    for at in 0..3 {
      while farm.weed_a_day(at) {}
    }

    for at in 0..3 {
      expect outcome.report.crop_losses[at] == end_week(edit farm.fields[at], week.season)
    }

    expect home.fields == farm.fields
    expect home.store.total() == farm.grain
    expect outcome.report.days == farm.days
  }
}
