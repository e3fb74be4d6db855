// What a family could still turn into a meal or a coin. Only claims use these terms. They judge a
// week by how it ended, and don't share Turn.has_exhausted, so that a slip in that rule can't hide
// itself.

import ../farm/household { BillFallback, FoodFallback, Household }
import ../farm/report { Report }
import ../farm/turn { Turn }
import ../farm/week { Week }

pub spec data Means {
  spare_grain: Int,
  grain_on_sale: Int,
  // What's left of the cash that the week began with, apart from any that went to bills and dues.
  savings: Int,
  // Days that were idle, or went to weeding.
  free_days: Int,
  work_on_offer: Int,
  has_goats: Bool,
  credit: Int,
  kin_grain: Int,
  can_cut: Int,
  seed: Int,
}

// Meals come before bills, dues and weeding, so what went to those counts as still there.
pub spec fn means_left(home: Household, report: Report, week: Week) -> Means {
  cash = report.cash
  opening_cash = home.cash - cash.net()
  Means {
    spare_grain: home.store.held() - home.store.seed,
    grain_on_sale: week.market.grain_on_sale - report.grain.bought,
    savings: opening_cash - (cash.grain_purchases + cash.goat_purchases + cash.repaid),
    free_days: report.days.idle + report.days.weeding,
    work_on_offer: week.market.work_on_offer - report.days.wages,
    has_goats: not home.herd.goats.is_empty(),
    credit: week.market.credit_limit - home.debt,
    kin_grain: week.kin_grain - report.grain.received,
    can_cut: week.family.can_cut - report.hunger.cut,
    seed: home.store.seed,
  }
}

// The weeding and the payments of dues that the player chose, which no fallback may take back.
pub spec data Commitments { weeding_days: Int, coins_for_dues: Int }

pub spec fn Means.after(self, commitments: Commitments) -> Means {
  Means {
    ..self,
    savings: @savings - commitments.coins_for_dues,
    free_days: @free_days - commitments.weeding_days,
  }
}

pub spec fn Means.could_use(self, fallback: FoodFallback, week: Week) -> Bool {
  can_buy = @grain_on_sale > 0
  match fallback {
    :spend_cash => can_buy and @savings >= week.market.grain.buy
    :work_for_wages => can_buy and @free_days > 0 and @work_on_offer > 0
    :sell_goats => can_buy and @has_goats
    :borrow => can_buy and @credit > 0
    :ask_kin => @kin_grain > 0
    :eat_less => @can_cut > 0
    :eat_seed => @seed > 0
  }
}

pub spec fn Means.could_raise(self, fallback: BillFallback) -> Bool {
  match fallback {
    :sell_grain => @spare_grain > 0
    :work_for_wages => @free_days > 0 and @work_on_offer > 0
    :sell_goats => @has_goats
    :borrow => @credit > 0
  }
}

// There's no spare grain, and nothing is left of the first `count` fallbacks.
pub spec fn Means.are_gone(self, ranking: [FoodFallback], count: Int, week: Week) -> Bool {
  @spare_grain <= 0
    and every rank, fallback in ranking { rank >= count or not @could_use(fallback, week) }
}

// The seed is ranked, and all that comes before it is gone.
pub spec fn Means.are_down_to_seed(self, ranking: [FoodFallback], week: Week) -> Bool {
  ranking.find(:eat_seed) is some(rank) and @are_gone(ranking, rank, week)
}

// Nothing has been regained since `earlier`.
pub spec fn Means.are_within(self, earlier: Means) -> Bool {
  @spare_grain <= earlier.spare_grain
    and @grain_on_sale <= earlier.grain_on_sale
    and @savings <= earlier.savings
    and @free_days <= earlier.free_days
    and @work_on_offer <= earlier.work_on_offer
    and (earlier.has_goats or not @has_goats)
    and @credit <= earlier.credit
    and @kin_grain <= earlier.kin_grain
    and @can_cut <= earlier.can_cut
    and @seed <= earlier.seed
}

// The same, for a week in progress

pub spec fn means_of(turn: Turn) -> Means { means_left(turn.home, turn.report, turn.week) }

// Until the dues are settled and free days weed, the books show only what the player chose of each.
pub spec fn commitments_booked(turn: Turn) -> Commitments {
  Commitments { weeding_days: turn.report.days.weeding, coins_for_dues: turn.report.cash.dues_paid }
}

pub spec fn could_raise(turn: Turn, fallback: BillFallback) -> Bool {
  means_of(turn).after(commitments_booked(turn)).could_raise(fallback)
}
