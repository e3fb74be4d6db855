// The household's goats, which grow, breed and waste with the grazing.

import ./units { Count, Money, Price, Weeks }

pub const max_goats = 1_000_000

pub type HeadCount = Int where 0 <= it <= max_goats
pub type Grams = Int where 1000 <= it <= 1_000_000

// The grams that a goat gains in a week, which is negative when it loses weight.
pub type Gain = Int where -1_000_000 <= it <= 1_000_000

pub data Goat {
  grams: Grams,
  // The weeks that it has spent at its adult weight since it last had a kid.
  weeks_bred: Count = 0,
}

pub data Breed {
  // A goat dies in a week when it loses weight and ends below this.
  birth_grams: Grams,
  adult_grams: Grams,
  // Goats have no sex here, so this is an average over all the adults.
  weeks_per_kid: Weeks,
} where birth_grams <= adult_grams

pub data Herd {
  breed: Breed,
  // No goat is born or bought while the herd has this many.
  room: HeadCount,
  goats: List<Goat> = [],
}

pub fn Goat.value(self, price_per_kg: Price) -> Money { @grams * price_per_kg / 1000 }

// Sells the heaviest goats, until `most` are sold or they've raised `target`. Returns how many were
// sold, and what they raised. The rest keep their order, since it settles later ties.
pub fn Herd.sell(edit self, most: Count, target: Money, price_per_kg: Price) -> (Count, Money) {
  claim @goats.size == old @goats.size - result.0
  claim result.0 == most or result.1 >= target or @goats.is_empty()
  claim result.0 == 0 or result.1 > 0

  var unsold = List.filled_by(@goats.size, at => at)
  unsold.sort_by(at => @goats[at].grams)
  var sold = 0, proceeds = 0
  while sold < most and proceeds < target {
    at = unsold.pop() else break
    sold += 1
    proceeds += @goats[at].value(price_per_kg)
  }

  if sold > 0 { @goats = unsold.sorted().map(at => @goats[at]) }
  (sold, proceeds)
}

// Buys up to `wanted` adults. Returns how many were bought, and what they cost.
pub fn Herd.buy(edit self, wanted: Count, budget: Money, price_per_kg: Price) -> (Count, Money) {
  claim @goats.size == old @goats.size + result.0 and result.1 <= budget

  adult = Goat { grams: @breed.adult_grams }
  price = adult.value(price_per_kg)
  count = min(wanted, min(@free_room(), budget / price))
  @goats.grow_by(count, adult)
  (count, count * price)
}

// Ends the herd's week. Returns how many goats were born, and how many died.
pub fn Herd.graze(edit self, gain: Gain) -> (Count, Count) {
  claim @goats.size == old @goats.size + result.0 - result.1
  claim result.0 <= old @goats.size

  // Only wasting kills, and it kills as many as it leaves below their birth weight.
  claim gain < 0 or result.1 == 0
  claim gain >= 0 or result.1 == (old @goats).count(goat => goat.grams + gain < @breed.birth_grams)

  breed = @breed
  before = @goats.size
  if gain < 0 {
    @goats.retain(goat => goat.grams + gain >= breed.birth_grams)
  }

  died = before - @goats.size

  room = @free_room()
  var born = 0
  for edit goat in @goats {
    goat.grams = min(goat.grams + gain, max(goat.grams, breed.adult_grams))
    if goat.grams < breed.adult_grams { continue }

    if goat.weeks_bred < breed.weeks_per_kid - 1 {
      goat.weeks_bred += 1
    } else if born < room {
      goat.weeks_bred = 0
      born += 1
    }
  }

  @goats.grow_by(born, Goat { grams: breed.birth_grams })
  (born, died)
}

fn Herd.free_room(self) -> Count { max(@room - @goats.size, 0) }
