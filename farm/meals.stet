// Feeds the family, from its spare grain and then by its fallbacks.

import ../claims/deal_books { Deal, booked, finds_food, is_in_food_steps }
import ../claims/fallbacks_left { commitments_booked, means_of }
import ../claims/meal_books {
  bought_in, buys_a_kg, has_come_up, is_moved_only_by, meal_money, raised,
}
import ../claims/turn_changes { regains_nothing, respects_choices }
import ./household { BillFallback, FoodFallback }
import ./raising { raise_money }
import ./turn { Turn }
import ./units { Kg, Money }

// A fallback that was used, and how much of the shortfall it covered. That's 0 if all that it could
// raise was less than a kilogram's price.
pub data FoodStep { fallback: FoodFallback, covered: Kg }

// The cash that's kept back from the meals.
type Savings {
  cash: Money,
  // What the week's choices raised, of each kind whose fallback hasn't yet come up.
  wages: Money,
  goat_sales: Money,
  borrowed: Money,
}

// No fallback has been used before the meals, so all that's in the books was chosen.
fn Savings.at_mealtime(turn: Turn) -> Savings {
  book = turn.report.cash
  Savings {
    cash: turn.home.cash,
    wages: book.wages,
    goat_sales: book.goat_sales,
    borrowed: book.borrowed,
  }
}

fn Savings.free_for(edit self, fallback: FoodFallback) {
  freed = match fallback {
    :spend_cash => @cash
    :work_for_wages => replace(edit @wages, 0)
    :sell_goats => replace(edit @goat_sales, 0)
    :borrow => replace(edit @borrowed, 0)
    :ask_kin | :eat_less | :eat_seed => 0
  }

  // Other choices may have spent some of it.
  @cash -= min(freed, @cash)
}

// These are the savings once the first `count` fallbacks have come up.
spec fn Savings.are_left_after(self, mealtime: Turn, count: Int) -> Bool {
  ranking = mealtime.home.food_fallbacks
  book = mealtime.report.cash
  kept = max(mealtime.home.cash - raised(mealtime, count), 0)
  @cash == (if has_come_up(:spend_cash, ranking, count) { 0 } else { kept })
    and @wages == (if has_come_up(:work_for_wages, ranking, count) { 0 } else { book.wages })
    and @goat_sales == (if has_come_up(:sell_goats, ranking, count) { 0 } else { book.goat_sales })
    and @borrowed == (if has_come_up(:borrow, ranking, count) { 0 } else { book.borrowed })
}

pub fn feed(edit turn: Turn) -> List<FoodStep> {
  spec commitments = commitments_booked(old turn)
  spec ranking = old turn.home.food_fallbacks

  proved require turn.report.seed_eaten == 0 and turn.report.cash.bills_paid == 0
  claim respects_choices(turn, old turn) and turn.home.fields == old turn.home.fields
  claim turn.has_reported_meals()
  claim turn.report.grain.eaten < turn.week.family.food or turn.home.weakness == 0
  claim turn.report.seed_eaten == 0
    or means_of(turn).after(commitments).are_down_to_seed(ranking, turn.week)
  claim turn.report.hunger.unmet == 0
    or means_of(turn).after(commitments).are_gone(ranking, ranking.size, turn.week)
  claim every deal: Deal {
    booked(deal, turn.report) == booked(deal, old turn.report) or is_in_food_steps(deal, result)
  }

  // Spare grain is left only if it covered the meals by itself.
  claim if turn.home.store.held() > turn.home.store.seed {
    result.is_empty()
      and not turn.is_short()
      and turn.report.hunger.cut == old turn.report.hunger.cut
  }

  // No seed is eaten, and no meal is unmet, while money that was raised in a way that's ranked
  // ahead of that could buy a kilogram.
  claim before Turn.eat_seed(now) {
    now.home.food_fallbacks == ranking
      and ranking.find(:eat_seed) is some(rank)
      and not buys_a_kg(now, meal_money(now, old turn, rank))
  }

  claim turn.report.hunger.unmet == 0
    or not buys_a_kg(turn, meal_money(turn, old turn, ranking.size))

  // Until `spend_cash` comes up, meals take no more than was raised in the ways that have come up.
  claim every count: Int {
    has_come_up(:spend_cash, ranking, count)
      or bought_in(result, ranking, count) * turn.week.market.grain.buy <= raised(turn, count)
  }

  // The steps leave out none of the grain that was bought for the meals.
  claim bought_in(result, ranking, ranking.size)
    == turn.report.grain.bought - old turn.report.grain.bought

  turn.eat_spare_grain()

  var savings = Savings.at_mealtime(turn), steps = List<FoodStep>()
  for rank, fallback in copy turn.home.food_fallbacks {
    invariant respects_choices(turn, old turn)
    invariant not turn.is_short() or turn.has_tried(rank)
    invariant turn.report.seed_eaten == 0
      or means_of(turn).after(commitments).are_down_to_seed(ranking, turn.week)
    invariant every deal: Deal {
      booked(deal, turn.report) == booked(deal, old turn.report) or is_in_food_steps(deal, steps)
    }

    invariant savings.are_left_after(old turn, rank) and savings.cash <= turn.home.cash
    invariant is_moved_only_by(turn.report.cash, old turn.report.cash, ranking, rank)
    invariant not turn.is_short() or not buys_a_kg(turn, turn.home.cash - savings.cash)
    invariant every count: Int {
      if count >= rank {
        bought_in(steps, ranking, count) == turn.report.grain.bought - old turn.report.grain.bought
      }
    }

    invariant every count: Int {
      count >= rank
        or has_come_up(:spend_cash, ranking, count)
        or bought_in(steps, ranking, count) * turn.week.market.grain.buy <= raised(turn, count)
    }

    shortfall = turn.shortfall()
    if shortfall == 0 { break }

    // What the steps have bought so far was paid for without the savings.
    prove has_come_up(:spend_cash, ranking, rank)
      or turn.home.cash - savings.cash == meal_money(turn, old turn, rank)
    prove bought_in(steps, ranking, rank) * turn.week.market.grain.buy
      == turn.report.cash.grain_purchases - old turn.report.cash.grain_purchases
    prove has_come_up(:spend_cash, ranking, rank)
      or bought_in(steps, ranking, rank) * turn.week.market.grain.buy <= raised(turn, rank)

    cash = turn.home.cash
    savings.free_for(fallback)
    fall_back(edit turn, fallback, savings.cash)

    covered = shortfall - turn.shortfall()

    // A fallback that has come up before buys nothing more.
    prove covered == 0
      or not (finds_food(:buy_grain, fallback) and has_come_up(fallback, ranking, rank))
    if covered > 0 or turn.home.cash > cash { steps.push(FoodStep { fallback, covered }) }
  }

  turn.record_hunger()
  steps
}

fn fall_back(edit turn: Turn, fallback: FoodFallback, savings: Money) {
  proved require fallback is not :eat_seed
    or (turn.home.food_fallbacks.find(:eat_seed) is some(rank) and turn.has_tried(rank))
  proved require turn.has_tried(0) and savings <= turn.home.cash
  claim respects_choices(turn, old turn)
  claim turn.has_tried(0) and regains_nothing(turn, old turn)
  claim fallback is :eat_seed or turn.report.seed_eaten == old turn.report.seed_eaten
  claim turn.shortfall() <= old turn.shortfall()
  claim every deal: Deal {
    booked(deal, turn.report) == booked(deal, old turn.report)
      or (finds_food(deal, fallback)
        and (turn.shortfall() < old turn.shortfall() or turn.home.cash > old turn.home.cash))
  }

  // If that wasn't enough, this fallback is exhausted, and it hasn't revived any other.
  claim every other: FoodFallback {
    if turn.is_short()
        and (other is not :spend_cash or savings == 0)
        and (other == fallback or (old turn).has_exhausted(other)) {
      turn.has_exhausted(other)
    }
  }

  // It buys all the meals that it can without the savings, and no other grain.
  claim savings <= turn.home.cash
  claim is_moved_only_by(turn.report.cash, old turn.report.cash, [fallback], 1)
  claim if finds_food(:buy_grain, fallback) {
    turn.report.grain.bought + turn.shortfall() == old (turn.report.grain.bought + turn.shortfall())
      and not (turn.is_short() and buys_a_kg(turn, turn.home.cash - savings))
  } else {
    turn.home.cash == old turn.home.cash
  }

  // So one that's ranked twice buys nothing the second time.
  claim if old (turn.has_exhausted(fallback) and not buys_a_kg(turn, turn.home.cash - savings)) {
    turn.report.grain.bought == old turn.report.grain.bought
  }

  match fallback {
    :spend_cash => buy_meals(edit turn, savings)
    :work_for_wages => raise_and_buy_meals(edit turn, :work_for_wages, savings)
    :sell_goats => raise_and_buy_meals(edit turn, :sell_goats, savings)
    :borrow => raise_and_buy_meals(edit turn, :borrow, savings)
    :ask_kin => turn.eat_kin_grain()
    :eat_less => turn.eat_less()
    :eat_seed => turn.eat_seed()
  }
}

// No money is raised for grain that the market doesn't have.
fn raise_and_buy_meals(edit turn: Turn, source: BillFallback, savings: Money) {
  cost = min(turn.shortfall(), turn.grain_on_sale()) * turn.week.market.grain.buy
  purse = turn.home.cash - savings
  if cost > purse { _ = raise_money(edit turn, source, cost - purse) }
  buy_meals(edit turn, savings)
}

fn buy_meals(edit turn: Turn, savings: Money) {
  affordable = (turn.home.cash - savings) / turn.week.market.grain.buy
  _ = turn.buy_grain(min(turn.shortfall(), affordable))
  turn.eat_spare_grain()
}
