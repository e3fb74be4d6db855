// Feeds the family, from its spare grain and then by its fallbacks.

import ./bills { raise }
import ./deals { Deal, booked, finds_food, is_in_food_steps }
import ./household { BillFallback, FoodFallback }
import ./purse { bought_in, buys_a_kg, has_come_up, meal_money, raised }
import ./turn { Turn }
import ./units { Kg, Money }

// A fallback that was used, and how much of the shortfall it covered. That's 0 if all that it could
// raise was less than a kilogram's price.
pub data FoodStep { fallback: FoodFallback, covered: Kg }

pub fn feed(edit turn: Turn) -> List<FoodStep> {
  proved require turn.home.store.has_its_seed()
  proved require turn.report.seed_eaten == 0 and turn.report.cash.bills_paid == 0
  claim turn.carries_on(old turn) and turn.home.fields == old turn.home.fields
  claim turn.has_reported_meals()
  claim turn.report.grain.eaten < turn.week.family.food or turn.home.weakness == 0
  claim turn.report.seed_eaten == 0 or turn.is_down_to_seed(old turn.report.days.weeding)
  claim turn.report.hunger.unmet == 0
    or turn.has_no_means(turn.home.food_fallbacks.size, old turn.report.days.weeding)
  claim every deal: Deal {
    booked(deal, turn.report) == booked(deal, old turn.report) or is_in_food_steps(deal, result)
  }

  // No seed is eaten, and no meal is unmet, while money that was raised in a way that's ranked
  // ahead of that could buy a kilogram.
  claim before Turn.eat_seed(now) {
    now.home.food_fallbacks.find(:eat_seed) is some(rank)
      and not buys_a_kg(now, meal_money(now, old turn, rank))
  }

  claim turn.report.hunger.unmet == 0
    or not buys_a_kg(turn, meal_money(turn, old turn, turn.home.food_fallbacks.size))

  // Until `spend_cash` comes up, meals take no more than was raised in the ways that have come up.
  claim every count: Int {
    ranking = turn.home.food_fallbacks
    has_come_up(:spend_cash, ranking, count)
      or bought_in(result, ranking, count) * turn.week.market.grain.buy <= raised(turn, count)
  }

  // The steps leave out none of the grain that was bought for the meals.
  claim bought_in(result, turn.home.food_fallbacks, turn.home.food_fallbacks.size)
    == turn.report.grain.bought - old turn.report.grain.bought

  turn.eat_spare_grain()

  // The cash in hand is kept back until `spend_cash` comes up. What other fallbacks raise isn't.
  var savings = turn.home.cash, steps = List<FoodStep>()
  for rank, fallback in copy turn.home.food_fallbacks {
    invariant savings == 0
      or every at in 0..rank { turn.home.food_fallbacks[at] is not :spend_cash }
    invariant not turn.is_short() or turn.has_tried(rank)
    invariant turn.report.seed_eaten == 0 or turn.is_down_to_seed(old turn.report.days.weeding)
    invariant every deal: Deal {
      booked(deal, turn.report) == booked(deal, old turn.report) or is_in_food_steps(deal, steps)
    }

    shortfall = turn.shortfall()
    if shortfall == 0 { break }

    cash = turn.home.cash
    if fallback is :spend_cash { savings = 0 }
    fall_back(edit turn, fallback, savings)

    covered = shortfall - turn.shortfall()
    if covered > 0 or turn.home.cash > cash { steps.push(FoodStep { fallback, covered }) }
  }

  turn.record_hunger()
  steps
}

fn fall_back(edit turn: Turn, fallback: FoodFallback, savings: Money) {
  proved require fallback is not :eat_seed
    or (turn.home.food_fallbacks.find(:eat_seed) is some(rank) and turn.has_tried(rank))
  proved require turn.has_tried(0)
  claim turn.carries_on(old turn)
  claim turn.has_tried(0) and turn.regains_nothing(old turn)
  claim fallback is :eat_seed or turn.report.seed_eaten == old turn.report.seed_eaten
  claim turn.shortfall() <= old turn.shortfall()
  claim every deal: Deal {
    booked(deal, turn.report) == booked(deal, old turn.report)
      or (finds_food(deal, fallback)
        and (turn.shortfall() < old turn.shortfall() or turn.home.cash > old turn.home.cash))
  }

  // If that wasn't enough, this fallback is exhausted, and it hasn't revived any other.
  claim every other: FoodFallback {
    if turn.is_short()
        and (other is not :spend_cash or savings == 0)
        and (other == fallback or (old turn).has_exhausted(other)) {
      turn.has_exhausted(other)
    }
  }

  match fallback {
    :spend_cash => buy_meals(edit turn, savings)
    :work_for_wages => raise_and_buy_meals(edit turn, :work_for_wages, savings)
    :sell_goats => raise_and_buy_meals(edit turn, :sell_goats, savings)
    :borrow => raise_and_buy_meals(edit turn, :borrow, savings)
    :ask_kin => turn.eat_kin_grain()
    :eat_less => turn.eat_less()
    :eat_seed => turn.eat_seed()
  }
}

// No money is raised for grain that the market doesn't have.
fn raise_and_buy_meals(edit turn: Turn, source: BillFallback, savings: Money) {
  cost = min(turn.shortfall(), turn.grain_on_sale()) * turn.week.market.grain.buy
  purse = turn.home.cash - savings
  if cost > purse { raise(edit turn, source, cost - purse) }
  buy_meals(edit turn, savings)
}

fn buy_meals(edit turn: Turn, savings: Money) {
  affordable = (turn.home.cash - savings) / turn.week.market.grain.buy
  _ = turn.buy_grain(min(turn.shortfall(), affordable))
  turn.eat_spare_grain()
}
