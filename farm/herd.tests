import ../tests/village { herd_of }

fn Herd.weights(self) -> List<Int> { @goats.map(goat => Int(goat.grams)) }

test "goats grow until they reach their adult weight" {
  var herd = herd_of([2000, 19_800, 25_000])
  expect herd.graze(500) == (0, 0)
  expect herd.weights() == [2500, 20_000, 25_000]
}

test "poor grazing thins the herd, and kills the smallest" {
  var herd = herd_of([2299, 2300, 20_000])
  expect herd.graze(-300) == (0, 1)
  expect herd.weights() == [2000, 19_700]
}

// What's left after a week of one goat, whose breed is born at 2,500 g.
fn grazed(grams: Grams, gain: Gain) -> List<Int> {
  var herd = herd_of([grams])
  herd.breed.birth_grams = 2500
  _ = herd.graze(gain)
  herd.weights()
}

test "a runt lives unless it loses weight" {
  expect grazed(2000, 350) == [2350]
  expect grazed(2000, 0) == [2000]
  expect grazed(2000, -1) == []
}

test "a goat that loses weight dies only below its birth weight" {
  expect grazed(2500, -1) == []
  expect grazed(2501, -1) == [2500]
}

test "only a goat at its adult weight breeds" {
  var herd = herd_of([20_000, 19_999])
  for born in [0, 0, 1, 0, 0, 1] { expect herd.graze(0) == (born, 0) }
  expect herd.weights() == [20_000, 19_999, 2000, 2000]
}

test "a birth waits for room" {
  var herd = Herd { ..herd_of([20_000, 20_000]), room: 3 }
  for born in [0, 0, 1, 0] { expect herd.graze(0) == (born, 0) }
  herd.room = 4
  expect herd.graze(0) == (1, 0)
}

test "the heaviest are sold first, and no more than are needed" {
  var herd = herd_of([5000, 20_000, 10_500, 3000])
  expect herd.sell(1, 9999, 10) == (1, 200)
  expect herd.sell(9, 105, 10) == (1, 105)
  expect herd.sell(9, 0, 10) == (0, 0)
  expect herd.sell(9, 9999, 10) == (2, 80)
}

test "a goat that's a gram heavier is sold first" {
  var herd = herd_of([5001, 5000])
  _ = herd.sell(1, 9999, 10)
  expect herd.weights() == [5000]
}

// There are few weights, so that many goats tie.
type Few = Int where 1 <= it <= 4

test "a sale leaves the other goats as they were listed" (kgs: List<Few>, most: Count) {
  var herd = herd_of(kgs.map(kg => kg * 1000))
  for at in 0..kgs.size { herd.goats[at].weeks_bred = at }  // This tells them apart.

  var kept = copy herd.goats
  for _ in 0..min(most, kgs.size) {
    var heaviest = 0
    for at, goat in kept {
      if goat.grams >= kept[heaviest].grams { heaviest = at }
    }

    _ = kept.remove(heaviest)
  }

  _ = herd.sell(most, Int.max_value(), 10)
  expect herd.goats == kept
}

test "buying stops when the money or the room runs out" {
  var herd = Herd { ..herd_of([]), room: 4 }
  expect herd.buy(1, 9999, 10) == (1, 200)
  expect herd.buy(9, 399, 10) == (1, 200)
  expect herd.buy(9, 9999, 10) == (2, 400)
}
