import ../tests/village { millet }

fn sown_with(kg: Load) -> Field {
  var field = Field { plot: millet }
  field.sow(kg)
  field
}

fn yield_after_weeding(days_each_week: Days) -> Kg {
  var field = sown_with(20)
  for _ in 0..4 {
    _ = field.weed(days_each_week)
    _ = field.grow(Season {})
  }

  field.ripe()
}

test "weeds that are left take more of the harvest each week" {
  expect yield_after_weeding(9) == 600
  expect yield_after_weeding(4) == 600
  expect yield_after_weeding(3) == 600 - (1 + 2 + 3) * 3
  expect yield_after_weeding(0) == 600 - (4 + 8 + 12) * 3
}

fn first_weeds(sown: Load, weed_growth: Share) -> Days {
  var field = sown_with(sown)
  _ = field.grow(Season { weed_growth })
  field.weeds()
}

test first_weeds {
  20, whole => 4
  10, whole => 2
  1, whole  => 1
  20, 5000  => 2
  20, 0     => 0
}

test "weather takes its share of what the weeds leave" {
  var field = sown_with(20)
  _ = field.grow(Season {})
  expect field.grow(Season { crop_loss: 5000 }) == CropLoss { to_weeds: 12, to_weather: 294 }
  expect field.stage == :growing(Crop { sown: 20, expected: 294, weeks_left: 2, weeds: 8 })
}

test "a field whose crop fails can be sown again" {
  var field = sown_with(5)
  expect field.room_for_seed() == 0
  expect field.grow(Season { crop_loss: whole }) == CropLoss { to_weather: 150 }
  expect field.room_for_seed() == 20
}

test "a ripe crop loses grain until it's all harvested" {
  var field = Field { plot: millet, stage: :ripe(300) }
  expect field.harvest(2) == (100, 2)
  expect field.grow(Season { crop_loss: 1000 }) == CropLoss { to_weather: 20 }
  expect field.harvest(9) == (180, 4)
  expect field.stage == :fallow
}

test "a green crop can't be harvested" {
  var field = sown_with(20)
  expect field.harvest(9) == (0, 0)
  expect field == sown_with(20)
}
