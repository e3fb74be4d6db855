// The household's one store of grain, which is its food, its seed and its savings.

import ./units { Count, Kg, Share, whole }

// Grain that entered the store together.
pub data Lot { kg: Kg, weeks_old: Count = 0 }

pub data Store {
  lots: List<Lot>,
  // How much of the grain in the lots is reserved for sowing.
  seed: Kg = 0,
  // The share of a fresh lot that spoils in a week.
  fresh_loss: Share = 0,
  // What each week of a lot's age adds to that share, as weevils breed.
  loss_rise: Share = 0,
  // The share of a kilogram that has spoiled, but hasn't yet been counted as lost.
  spoiling: Share = 0,
} where spoiling < whole

// The total for claims, whose arithmetic can't overflow.
pub spec fn Store.held(self) -> Int { @lots.sum(lot => lot.kg) }

pub spec fn Store.has_its_seed(self) -> Bool { @seed <= @held() }

// What a week should take of the whole store, in ten-thousandths of a kilogram.
pub spec fn Store.exact_spoilage(self, season_loss: Int) -> Int {
  spoilage(@lots, @fresh_loss + season_loss, @loss_rise)
}

spec fn spoilage(lots: [Lot], base: Int, rise: Int) -> Int {
  lots.sum(lot => lot.kg * min(base + rise * lot.weeks_old, whole))
}

pub fn Store.total(self) -> Kg { @lots.sum(lot => lot.kg) }

// The grain that isn't reserved as seed.
pub fn Store.spare(self) -> Kg { @total() - @seed }

pub fn Store.add(edit self, kg: Kg) {
  claim @held() == old @held() + kg and @seed == old @seed

  if kg > 0 { @lots.push(Lot { kg }) }
}

// Takes up to `wanted` of the spare grain, and returns how much that was.
pub fn Store.take_spare(edit self, wanted: Kg) -> Kg {
  claim result == min(wanted, old @held() - old @seed)
  claim @held() == old @held() - result and @seed == old @seed

  kg = min(wanted, @spare())
  take_oldest(edit @lots, kg)
  kg
}

// Takes up to `wanted` of the reserved seed, and returns how much that was.
pub fn Store.take_seed(edit self, wanted: Kg) -> Kg {
  claim result == min(wanted, old @seed)
  claim @held() == old @held() - result and @seed == old @seed - result

  kg = min(wanted, @seed)
  take_oldest(edit @lots, kg)
  @seed -= kg
  kg
}

// Takes up to `wanted`, from the seed first, and returns how much that was.
pub fn Store.take_for_sowing(edit self, wanted: Kg) -> Kg {
  seed = @take_seed(wanted)
  seed + @take_spare(wanted - seed)
}

fn take_oldest(edit lots: List<Lot>, kg: Kg) {
  require kg <= lots.sum(lot => lot.kg)
  claim lots.sum(lot => lot.kg) == (old lots).sum(lot => lot.kg) - kg
  claim kg > 0 or lots == old lots

  var left = kg, emptied = 0
  while left > 0 {
    invariant lots.sum(lot => lot.kg) - left == (old lots).sum(lot => lot.kg) - kg
    invariant 0 <= emptied <= lots.size and lots[..emptied].sum(lot => lot.kg) == 0

    taken = min(left, lots[emptied].kg)
    lots[emptied].kg -= taken
    left -= taken
    if lots[emptied].kg == 0 { emptied += 1 }
  }

  lots.remove_range(0, emptied)
}

// Ages the grain by a week, and returns how much was lost. The family picks its seed from what's
// still sound, so the reserve shrinks only when there's no other grain.
pub fn Store.age(edit self, season_loss: Share) -> Kg {
  claim @held() == old @held() - result
  claim @seed == min(old @seed, @held())
  claim result * whole + @spoiling == (old self).exact_spoilage(season_loss) + old @spoiling

  // The game may list its lots in any order.
  @lots.sort_by(lot => -lot.weeks_old)

  spec sorted = @lots
  var lost = 0
  for at, edit lot in @lots {
    invariant lost * whole + @spoiling
      == spoilage(sorted[..at], @fresh_loss + season_loss, @loss_rise) + old @spoiling

    share = min(@fresh_loss + @loss_rise * lot.weeks_old + season_loss, whole)
    spoiled = lot.kg * share + @spoiling
    lot = Lot { kg: lot.kg - spoiled / whole, weeks_old: lot.weeks_old + 1 }
    lost += spoiled / whole
    @spoiling = spoiled % whole
  }

  @lots.retain(lot => lot.kg > 0)
  @seed = min(@seed, @total())
  lost
}
