// What a part of the week may not change. Each term compares a Turn with an `earlier` one of the
// same week. Only claims use these terms.

import ../farm/turn { Turn }
import ./fallbacks_left { means_of }

// The family has kept to what the player settled. It has sown nothing, freed no day from its job,
// changed no ranking, and taken no seed but what's reported as eaten.
pub spec fn respects_choices(turn: Turn, earlier: Turn) -> Bool {
  keeps_seed(turn, earlier)
    and sows_nothing(turn, earlier)
    and turn.report.days.idle <= earlier.report.days.idle
    and turn.home.store.seed + turn.report.seed_eaten
      == earlier.home.store.seed + earlier.report.seed_eaten
    and turn.home.food_fallbacks == earlier.home.food_fallbacks
    and turn.home.bill_fallbacks == earlier.home.bill_fallbacks
}

// Seed has left the reserve only to be sown, or to be eaten and reported.
pub spec fn keeps_seed(turn: Turn, earlier: Turn) -> Bool {
  seed_accounted_for(turn) >= seed_accounted_for(earlier)
    and turn.report.grain.lost == earlier.report.grain.lost
}

spec fn seed_accounted_for(turn: Turn) -> Int {
  turn.home.store.seed + turn.report.grain.sown + turn.report.seed_eaten
}

pub spec fn sows_nothing(turn: Turn, earlier: Turn) -> Bool {
  turn.home.fields.size == earlier.home.fields.size
    and every at, field in turn.home.fields { field.sown() == earlier.home.fields[at].sown() }
}

pub spec fn keeps_meals(turn: Turn, earlier: Turn) -> Bool {
  turn.report.grain.eaten == earlier.report.grain.eaten
    and turn.report.hunger == earlier.report.hunger
    and turn.report.seed_eaten == earlier.report.seed_eaten
    and turn.home.weakness == earlier.home.weakness
}

// No fallback has more to give than it had, so one that was exhausted still is.
pub spec fn regains_nothing(turn: Turn, earlier: Turn) -> Bool {
  means_of(turn).are_within(means_of(earlier))
}

// Weeds are cleared only by days that are booked as weeding, one for one.
pub spec fn books_its_weeding(turn: Turn, earlier: Turn) -> Bool {
  weeds(turn) + turn.report.days.weeding == weeds(earlier) + earlier.report.days.weeding
}

spec fn weeds(turn: Turn) -> Int { turn.home.fields.sum(field => field.weeds()) }
