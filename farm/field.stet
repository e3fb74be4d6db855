// A field, from sowing to harvest.

import ./units { Days, Kg, Load, Share, Weeks, Workdays, whole }
import ./week { Season }

pub data Field { plot: Plot, stage: Stage = :fallow }

// The land and what's grown on it, as the game describes them.
pub data Plot {
  // The seed that sows all of it.
  seed: Load,
  // What a kilogram of seed yields, if neither weeds nor weather take any.
  yield_per_kg: Yield,
  // This counts the week of sowing.
  weeks_to_ripen: Weeks,
  sown_per_day: Load,
  harvested_per_day: Load,
  // The days of weeding that a fully sown plot comes to need in a week.
  weekly_weeds: Workdays,
  // The harvest that's lost each week, for each day of weeding that's still undone.
  weed_loss: Load,
} where seed > 0 and sown_per_day > 0 and harvested_per_day > 0

pub type Yield = Int where 0 <= it <= 1000

// Kilograms that are still in the field. The limit is the largest plot's at the best yield.
pub type Standing = Int where 0 <= it <= 1_000_000_000

pub type Stage = fallow | growing(Crop) | ripe(Standing)

pub data Crop {
  sown: Load,
  // The harvest, if nothing more is lost.
  expected: Standing,
  weeks_left: Weeks,
  // The days of weeding that it needs now.
  weeds: Days = 0,
}

// What a week took from a standing crop.
pub data CropLoss { to_weeds: Kg = 0, to_weather: Kg = 0 }

// The seed that the field can take now. It's sown only once for each crop, even if only in part.
pub fn Field.room_for_seed(self) -> Kg {
  if @stage is :fallow { @plot.seed } else { 0 }
}

pub fn Field.weeds(self) -> Days {
  if @stage is :growing(crop) { crop.weeds } else { 0 }
}

pub fn Field.ripe(self) -> Standing {
  if @stage is :ripe(kg) { kg } else { 0 }
}

// The harvest that's in the field, ripe or not, if nothing more is lost.
pub fn Field.standing(self) -> Standing {
  if @stage is :growing(crop) { crop.expected } else { @ripe() }
}

// The seed that the growing crop came from.
pub spec fn Field.sown(self) -> Int {
  if @stage is :growing(crop) { crop.sown } else { 0 }
}

pub fn Field.sow(edit self, kg: Load) {
  require 0 < kg <= @room_for_seed()

  crop = Crop { sown: kg, expected: kg * @plot.yield_per_kg, weeks_left: @plot.weeks_to_ripen }
  @stage = :growing(crop)
}

// Weeds for up to `days`, and returns the days that it took.
pub fn Field.weed(edit self, days: Days) -> Days {
  claim result == min(days, old @weeds()) and @weeds() == old @weeds() - result

  worked = min(days, @weeds())
  if edit @stage is :growing(crop) { crop.weeds -= worked }
  worked
}

// Harvests for up to `days`, and returns the grain and the days that it took.
pub fn Field.harvest(edit self, days: Workdays) -> (Kg, Days) {
  claim @ripe() == old @ripe() - result.0
  claim result.1 <= days and result.0 <= result.1 * @plot.harvested_per_day

  :ripe(standing) = @stage else return (0, 0)
  kg = min(standing, days * @plot.harvested_per_day)
  if kg > 0 { @stage = ripe_or_fallow(standing - kg) }
  (kg, kg.ceil_div(@plot.harvested_per_day))
}

// Ends the field's week.
pub fn Field.grow(edit self, season: Season) -> CropLoss {
  claim @has_grown_from(old self, result) and result.matches_weather(self, season)

  match @stage {
    :fallow => CropLoss {}
    :growing(crop) => {
      to_weeds = min(crop.expected, crop.weeds * @plot.weed_loss)
      to_weather = share_of(crop.expected - to_weeds, season.crop_loss)
      @stage = @next_stage(Crop { ..crop, expected: crop.expected - to_weeds - to_weather }, season)
      CropLoss { to_weeds, to_weather }
    }
    :ripe(standing) => {
      to_weather = share_of(standing, season.crop_loss)
      @stage = ripe_or_fallow(standing - to_weather)
      CropLoss { to_weather }
    }
  }
}

// The crop has lost exactly `loss`, and lost nothing to weeds that weren't there.
pub spec fn Field.has_grown_from(self, earlier: Field, loss: CropLoss) -> Bool {
  @plot == earlier.plot
    and @standing() == earlier.standing() - loss.to_weeds - loss.to_weather
    and (loss.to_weeds == 0 or earlier.weeds() > 0)
}

pub spec fn CropLoss.matches_weather(self, after: Field, season: Season) -> Bool {
  opaque
  @to_weather == (after.standing() + @to_weather) * season.crop_loss / whole
}

fn Field.next_stage(self, crop: Crop, season: Season) -> Stage {
  if crop.weeks_left == 1 or crop.expected == 0 { return ripe_or_fallow(crop.expected) }

  new_weeds = (@plot.weekly_weeds * crop.sown * season.weed_growth).ceil_div(@plot.seed * whole)
  :growing(Crop { ..crop, weeks_left: crop.weeks_left - 1, weeds: crop.weeds + new_weeds })
}

fn ripe_or_fallow(kg: Standing) -> Stage {
  if kg == 0 { :fallow } else { :ripe(kg) }
}

fn share_of(kg: Standing, share: Share) -> Kg { kg * share / whole }
