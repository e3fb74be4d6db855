test "older grain spoils faster" {
  var store = Store { lots: [Lot { kg: 1000 }], fresh_loss: 100, loss_rise: 100 }
  expect store.age(0) == 10
  expect store.age(0) == 19  // 2% of 990 is 19.8.
  expect store.age(0) == 29  // 3% of 971 is 29.13, and 0.8 was carried over.
  expect store.lots == [Lot { kg: 942, weeks_old: 3 }] and store.spoiling == 9300
}

test "a loss of under a kilogram a week still adds up" {
  var store = Store { lots: [Lot { kg: 25 }], fresh_loss: 100 }
  for lost in [0, 0, 0, 1] { expect store.age(0) == lost }
}

test "the part of a kilogram that has spoiled outlasts its lot" {
  var store = Store { lots: [], fresh_loss: 100 }
  for lost in [0, 0, 0, 1] {
    store.add(25)
    expect store.age(0) == lost
    _ = store.take_spare(25)
  }
}

test "a bad season adds to the loss, up to everything" {
  var store = Store { lots: [Lot { kg: 100 }], fresh_loss: 100 }
  expect store.age(400) == 5
  expect store.age(whole) == 95
  expect store.lots.is_empty()
}

test "the oldest grain is used first, however the lots were listed" {
  var store = Store { lots: [Lot { kg: 10, weeks_old: 1 }, Lot { kg: 10, weeks_old: 30 }] }
  _ = store.age(0)
  store.add(7)
  expect store.take_spare(12) == 12
  expect store.lots == [Lot { kg: 8, weeks_old: 2 }, Lot { kg: 7 }]
}

test "seed and spare grain are taken separately" {
  var store = Store { lots: [Lot { kg: 50 }], seed: 20 }
  expect store.take_seed(5) == 5
  expect store.take_spare(99) == 30
  expect store.take_seed(99) == 15
  expect store.total() == 0
}

test "losses reach the seed last" {
  var store = Store { lots: [Lot { kg: 100 }], seed: 40 }
  expect store.age(5000) == 50 and store.seed == 40
  expect store.age(5000) == 25 and store.seed == 25
}
