// What the game supplies for each week.

import ./dues { Due, Label }
import ./herd { Gain, HeadCount }
import ./household { BillFallback, FoodFallback }
import ./units { Count, Days, Kg, Load, Money, Price, Share, Sum, Workdays, whole }

pub data Week {
  family: Family,
  market: Market,
  season: Season = Season {},
  // The week's plain bill, such as for salt or soap. What isn't paid of it waits, at no cost.
  bill: Sum = 0,
  // The bills with a deadline that arrive this week, such as school fees.
  dues: List<Due> = [],
  // The grain that the landlord asks for after the meals. What the spare grain doesn't cover joins
  // the plain bills, at the price that the family pays for grain this week.
  rent: Load = 0,
  // The most grain that relatives would give this week, if they were asked.
  kin_grain: Load = 0,
  // These are carried out in order, each as far as it can be.
  choices: List<Choice> = [],
}

// The people at home this week. The game changes this for a birth, an illness or a festival.
pub data Family {
  // The grain that full meals take.
  food: Load,
  workdays: Workdays,
  // How much of that food the family is willing to go without, if `eat_less` is ranked.
  can_cut: Load = 0,
  // The share of next week's workdays that a week with no food would cost. Less hunger costs less.
  hunger_toll: Share = 0,
} where can_cut <= food

// The prices of one kilogram.
pub data Prices {
  // What the family pays.
  buy: Price,
  // What the family is paid.
  sell: Price,
}

pub data Market {
  grain: Prices,
  // The most grain that the family can buy this week.
  grain_on_sale: Load,
  // Goats are priced by their live weight.
  goats: Prices,
  // The most goats that the family can buy this week.
  goats_on_sale: HeadCount,
  daily_wage: Price,
  // The most days of paid work that the family can find this week.
  work_on_offer: Workdays,
  // The lender won't let the debt grow past this.
  credit_limit: Sum = 0,
  // Charged on the debt at the start of the week, and added to the week's bill.
  weekly_interest: Share = 0,
}

pub data Season {
  // The share of the store that damp, rats or thieves take, on top of the loss to age.
  store_loss: Share = 0,
  // Whether the ground is wet enough to sow.
  can_sow: Bool = false,
  // The share of each plot's `weekly_weeds` that comes up this week.
  weed_growth: Share = whole,
  // The share of each crop, growing or ripe, that drought, hail or birds take.
  crop_loss: Share = 0,
  // The grams that each goat gains, or loses if this is negative.
  grazing: Gain = 0,
}

pub type Choice =
  // Sells grain that isn't reserved as seed.
  | sell_grain(Kg)
  | buy_grain(Kg)
  // Gives away grain that isn't reserved as seed.
  | give_grain(Kg)
  // Sets how much of the grain now in the store is reserved as seed. 0 releases it all.
  | reserve_seed(Kg)
  | work_for_wages(Days)
  // Sows a fallow field, with the reserved seed first and then other grain. A field is named by
  // its position in the household's list.
  | sow(field: Size, kg: Kg)
  // Weeds now, so that no later choice or fallback can take these days.
  | weed(field: Size, days: Days)
  // Harvests now, so that later choices can use the grain.
  | harvest(field: Size, days: Days)
  // Sells the heaviest goats.
  | sell_goats(Count)
  // Buys goats of adult weight.
  | buy_goats(Count)
  | borrow(Money)
  | repay(Money)
  // Pays from cash toward the dues with a label, even before their deadlines or if they're put off.
  | pay_dues(label: Label, amount: Money)
  // Keeps the dues with a label out of this week's bills, unless they're pressing. What's done is
  // 1 if that affected any, and else 0.
  | put_off_dues(Label)
  // Replaces the household's `food_fallbacks`.
  | rank_food_fallbacks(List<FoodFallback>)
  // Replaces the household's `bill_fallbacks`.
  | rank_bill_fallbacks(List<BillFallback>)
