// The money that the week's meals have a right to, worked out from the books. Only claims use these
// terms. `mealtime` is the week as it stood when the meals began, and `count` is how many of the
// ranked fallbacks have come up.

import ../farm/household { FoodFallback }
import ../farm/meals { FoodStep }
import ../farm/report { CashBook }
import ../farm/turn { Turn }
import ./deal_books { finds_food }

pub spec fn has_come_up(fallback: FoodFallback, ranking: [FoodFallback], count: Int) -> Bool {
  ranking.find(fallback) is some(rank) and rank < count
}

// All that the week has raised, by choice or by fallback, in the ways that have come up.
pub spec fn raised(turn: Turn, count: Int) -> Int {
  ranking = turn.home.food_fallbacks
  cash = turn.report.cash
  wages = if has_come_up(:work_for_wages, ranking, count) { cash.wages } else { 0 }
  goat_sales = if has_come_up(:sell_goats, ranking, count) { cash.goat_sales } else { 0 }
  borrowed = if has_come_up(:borrow, ranking, count) { cash.borrowed } else { 0 }
  wages + goat_sales + borrowed
}

// What's still in hand of that money. The player's own spending took other cash first.
pub spec fn meal_money(turn: Turn, mealtime: Turn, count: Int) -> Int {
  spent_on_meals = turn.report.cash.grain_purchases - mealtime.report.cash.grain_purchases
  min(turn.home.cash, raised(turn, count) - spent_on_meals)
}

pub spec fn buys_a_kg(turn: Turn, money: Int) -> Bool {
  turn.report.grain.bought < turn.week.market.grain_on_sale and money >= turn.week.market.grain.buy
}

// The kilograms that the steps say were bought, by the fallbacks that have come up.
pub spec fn bought_in(steps: [FoodStep], ranking: [FoodFallback], count: Int) -> Int {
  steps.sum(step => {
    is_counted =
      finds_food(:buy_grain, step.fallback) and has_come_up(step.fallback, ranking, count)
    if is_counted { step.covered } else { 0 }
  })
}

// Since `earlier`, cash has gone only on grain, and has come only in the ways that have come up.
pub spec fn is_moved_only_by(
  cash: CashBook,
  earlier: CashBook,
  ranking: [FoodFallback],
  count: Int,
) -> Bool {
  cash == CashBook {
    ..earlier,
    grain_purchases: cash.grain_purchases,
    wages: if has_come_up(:work_for_wages, ranking, count) { cash.wages } else { earlier.wages },
    goat_sales: if has_come_up(:sell_goats, ranking, count) {
      cash.goat_sales
    } else {
      earlier.goat_sales
    },
    borrowed: if has_come_up(:borrow, ranking, count) { cash.borrowed } else { earlier.borrowed },
  }
}
