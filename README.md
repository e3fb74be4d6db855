# Until the Next Harvest

This is the library behind a game for agricultural advisers. They play it to learn why a sensible family might sell its grain cheaply and buy it back dear. The family has one store of grain that must serve as food, seed and savings, and its labor is pulled between its own fields and paid work.

The game is written in Rust. It supplies the household, the seasons, the prices and the player's choices, and keeps the screens. The library plays each week, and works out what earlier choices came to cost. It keeps no state and uses no randomness.

## Build it, and run the demo

```sh
stet build --lib rust harvest.stet -o dist/rust
cargo run --offline --manifest-path hosts/rust/Cargo.toml
```

The demo plays one year. The family sells grain at 20 coins a kilogram to pay school fees, and later buys grain at about 50. That's still far better than the moneylender. It shows what the fees cost, and that putting them off for 24 weeks, until grain is at 36, would have been better still, despite 2,400 coins of late fees. Start from [its household](hosts/rust/src/lib.rs) to write your own.

## Play some weeks, and find a later cost

Add `stet_harvest = { path = "dist/rust" }` to your dependencies. To ship, build with `stet release` in place of `stet build`.

```rust
use stet_harvest::*;

fn main() -> Result<(), stet::Error<Problem>> {
    // The family has 40 kg. If it runs short, it spends its cash, and then works for wages.
    let store = Store::with_defaults(vec![Lot::with_defaults(40)]);
    let breed = Breed { birth_grams: 2500, adult_grams: 25_000, weeks_per_kid: 40 };
    let mut start = Household::with_defaults(store, Herd::with_defaults(breed, 10));
    start.food_fallbacks = vec![FoodFallback::SpendCash, FoodFallback::WorkForWages];

    // It eats 20 kg a week. Grain is at 20 coins in the first week, and 50 in the second.
    let mut weeks = [20, 50].map(|price| {
        let market = Market {
            grain: Prices { buy: price, sell: price },
            grain_on_sale: 100,
            goats: Prices { buy: 120, sell: 100 },
            goats_on_sale: 0,
            daily_wage: 100,
            work_on_offer: 6,
            credit_limit: 0,
            weekly_interest: 0,
        };
        Week::with_defaults(Family { food: 20, workdays: 12, can_cut: 0, hunger_toll: 0 }, market)
    });
    weeks[0].choices.push(Choice::SellGrain(20));

    // Each week starts from the household that the last one returned.
    let first = advance(&start, &weeks[0])?;
    let second = advance(&first.household, &weeks[1])?;
    assert_eq!(second.report.days.wages, 6);

    // The sale brought 400 coins, and buying the grain back took 1,000.
    let sale = &later_costs(&start, &weeks)?[0].effect;
    assert_eq!((sale.earned_from_grain, sale.spent_on_grain), (400, 1000));
    Ok(())
}
```

`advance(household, week)` plays one week. Its outcome has the next household, how much of each choice was done, and what the family did when it ran short. Its `report` has the week's *books*, which account for grain, cash, workdays, goats, dues and rent. Amounts are whole kilograms, coins and workdays, and shares are out of 10,000. `cargo doc` describes each field.

The other three functions look back over a list of weeks.

- `later_costs(start, weeks)` gives each choice's *later cost*: the difference that it has made so far, found by replaying the weeks without it.
- `due_costs(start, weeks)` gives the same figures for each *due* that the weeks brought. A due is a bill with a deadline, such as school fees.
- `compare(start, played, other)` gives the same figures for two whole plans, week by week, to show when a cost arrives.

The figure called `cost` is only the family's own loss of wealth, so show `hunger`, `wages` and the `grain_received` from relatives beside it. In the example, the family makes up its loss with six days of work. All that's owed on dues counts against wealth, even before the deadline.

## What the player decides

The player can reserve some of the store as seed. The reserve is a number of kilograms, and not any particular lot. The rest is *spare grain*.

### Fallbacks

A *fallback* is something that the family does by itself when it runs short. A *ranking* is a list of fallbacks, with the first resort first, and the family never uses one that isn't listed. The household has one ranking for its meals, `food_fallbacks`, and one for its bills and dues, `bill_fallbacks`.

| `FoodFallback` | When spare grain won't cover its meals, the family |
|-|-|
| `SpendCash` | buys grain with the cash in hand. |
| `WorkForWages` | works for pay on its *free days*, which are those that have no job yet, and buys grain. |
| `SellGoats` | sells goats, and buys grain. |
| `Borrow` | borrows up to the market's `credit_limit`, and buys grain. |
| `AskKin` | takes up to the week's `kin_grain` from relatives. |
| `EatLess` | goes without up to its `can_cut`. Those meals are *cut*. |
| `EatSeed` | eats its reserved seed. |

Meals that no fallback covers are *unmet*. A `BillFallback` raises money in one of four ways: `SellGrain`, which takes only spare grain, `WorkForWages`, `SellGoats` or `Borrow`.

A fallback is *exhausted* when none of it is left or, for meals, when it can't buy another kilogram this week. The outcome reports each fallback that was used as a *step*, in `food_steps` or `bill_steps`.

### Choices

A week's choices are carried out in order, each as far as it can be.

| `Choice` | What it does |
|-|-|
| `SellGrain(kg)`, `GiveGrain(kg)` | Sells spare grain, or gives it away. |
| `BuyGrain(kg)` | Buys grain with the cash in hand. |
| `ReserveSeed(kg)` | Sets how much of the store is seed. 0 releases it all. |
| `WorkForWages(days)` | Takes paid work. |
| `Sow { field, kg }` | Sows a fallow field if the season allows, with the reserved seed first. A field is named by its position in the household's list. |
| `Weed { field, days }` | Weeds now, so that nothing else can take those days. |
| `Harvest { field, days }` | Harvests now, so that later choices can use the grain. |
| `SellGoats(count)`, `BuyGoats(count)` | Sells goats, or buys adult ones. |
| `Borrow(coins)`, `Repay(coins)` | Takes a loan, or pays it back. |
| `PayDues { label, amount }` | Pays toward the dues that the game gave that label. |
| `PutOffDues(label)` | Puts off paying those dues for this week, if their creditor will still wait. |
| `RankFoodFallbacks(list)`, `RankBillFallbacks(list)` | Replaces a ranking. |

## How a week is played

1. Last week's hunger takes its workdays. The store ages and spoils. The week's bill and interest are charged, late dues grow by their fees, and new dues arrive.
2. The player's choices are carried out.
3. Free days harvest any ripe crops.
4. The family eats its spare grain, and then uses its food fallbacks in order.
5. The landlord takes the week's rent from the spare grain, and charges for the rest.
6. The family pays its dues and bills from cash, raising what it lacks by its bill fallbacks in order. A creditor may force a sale.
7. The days that are still free weed the fields.
8. Crops and goats grow. Weeds that were left take part of the harvest.

### Which cash buys meals

The cash in hand is kept back until `SpendCash` comes up in the food ranking, with one exception. When `WorkForWages`, `SellGoats` or `Borrow` first comes up, it frees what this week's choices of the same kind raised. Other choices count as paid from other cash first, whatever their order, so it frees all of that, or all that's still kept back if that's less. The family then works, sells or borrows only for what the freed money doesn't cover, and the fallback isn't exhausted while that money could buy a kilogram. What a sale of grain raised, and anything from an earlier week, waits for `SpendCash`.

A later fallback can add to freed money that's left over. Meals count in the step of the fallback that bought them, and one that raises nothing new and covers nothing has no step.

### Hunger and work

A week's hunger costs a share of the next week's workdays, which is the household's `weakness`. It's the family's `hunger_toll`, times the share of its meals that it missed. Only whole days are lost. The rest is carried in the household's `part_day_lost`, for as long as it takes, until the parts make a day. That's 0 in a household from `with_defaults`, and a game that saves a household should save it too.

### Bills and dues

A week's plain `bill` waits for ever, at no cost. Its `dues` each have a label, an amount, a deadline, a late fee and perhaps some weeks of patience. The household carries a due until nothing is owed on it, and it grows by its fee at the start of every week after the deadline's. It's *pressing* from the week when its patience runs out. With no patience given, it never is.

After the meals and the rent, the dues whose deadlines have come are paid with the bills, unless they're put off.

1. The bill fallbacks raise what cash lacks for those dues and the plain bills together.
2. If cash still won't cover the pressing dues, the creditor forces a sale, whatever the ranking: spare grain and then goats, the fewest that cover them, or else all. It's booked with the other sales and given in the outcome's `forced_sale`, but is in no fallback's step.
3. Cash pays the pressing dues, then the other dues, then the plain bills. Within a group, the earliest deadline goes first, and of equals, the first to arrive.

`PayDues` pays toward the dues with a label in that same order, even before their deadlines or if they're put off. `PutOffDues` puts off those that aren't pressing, for this week only. Both can act on the week's new dues, and do nothing if nothing is owed on the label. `report.dues` lists each due's label, fee, payment and remainder, in order of arrival.

### Rent

A week's `rent` is from 0 to 1,000,000 kg, and is 0 unless the game gives one. It's handed over after the meals, and can include what was harvested or bought that week. The grain book counts it as given. Like any gift, it never takes the reserved seed, so a player who wants to pay with that has to release it. The player can't put rent off, and no fallback finds grain for it.

Each kilogram that isn't handed over is charged at the week's buying price, even if the market has no grain. The charge joins the plain bills at once, and is paid or waits as they do. No rent is carried over in grain. `report.rent` has the kilograms that were `handed_over`, and the coins that were `charged`.

## Limits

A number outside its type's range is rejected as `InvalidArgument`. `Problem::TooLarge` refuses a household with over 10^9 kg in store, 10^18 coins of cash, of unpaid bills or of dues, a million goats, or 10^9 weeks of age or days of weeds. It also refuses a due that's 2^63 weeks late, since another week couldn't be counted.

These other limits could surprise you.

- A later cost leaves all the other choices as they were, so the costs of several choices don't add up. Use `compare` for a group of them.
- A due's cost leaves the choices as they were too, so a sale that the player chose with that due in mind isn't charged to it.
- A replay carries out choices as they were asked, so one that did nothing in play can stand in for the one that's left out, and hide its cost. To show that cost, `compare` with a plan that has neither.
- Every replay begins from `start`, so it doesn't know of any change that the game made to the household between weeks, such as a windfall or a new field. After such a change, start again from the changed household.
- A cost in mid-season values a green crop at all that it's still expected to yield, and at that week's selling price.
- `later_costs` replays once for each choice, so its time grows with the square of a game's length, and `due_costs` replays once for each due. Open dues slow them both, since every week that's replayed goes through them all.
- To reserve seed from this week's crop, the player must choose `Harvest` before `ReserveSeed`, since free days harvest only after the choices.
- Only the store limits the seed reserve. It's for the game to stop a player hiding grain in it from a landlord or a creditor.

## What's proved

These rules hold for every call of `advance` that returns.

**The books balance.** The store changes by exactly what was harvested, bought and received, less what was eaten, sown, sold, given and lost. What it loses is the share that its lots' ages and the season give, to within a kilogram. What stands in a field changes by exactly the yield of what was sown there, less what was harvested and what's reported as lost, and the weather is blamed for exactly its share. Only ripe grain is harvested, and all of it reaches the store. Cash, debt, unpaid bills and the number of goats change by exactly what the books say, and no goat dies unless the week's grazing is negative.

**No workday is used twice.** Each day is booked exactly once. Wages are paid only for days that are booked to wages, and weeding clears only as many days of weeds as are booked to it. Sowing and harvesting take exactly the days that each field's kilograms need. No day is idle while weeds take a crop, or a crop that was ripe waits.

**The player stays in charge.** No choice is carried further than the player asked, and work on a field goes to the one that's named. A choice of which nothing was done changes nothing, unless it sets an empty reserve or ranking. The player's latest rankings are the ones that count below, and are kept for the next week. Every sale, purchase, gift, paid day, loan and repayment in the books was chosen, or is reported as a forced sale or as rent, unless there's a step for a fallback that makes that kind of deal. Grain is traded at the week's prices. The family gets no more grain, goats, paid work or credit than the week offers, and cuts no more meals than it's willing to.

**Seed is eaten, and meals go unmet, only in their turn.** Seed is eaten only if `EatSeed` is ranked, the spare grain is gone, and each fallback ahead of it is exhausted. Each kilogram of the meals is reported as eaten, cut or unmet, and none is unmet until the spare grain is gone and every ranked fallback is exhausted. Both rules count this week's wages, goat sales and loans that are still in hand at mealtime, as part of their fallbacks. The family also ends such a week with no spare grain, and with those fallbacks still exhausted. There, days or cash that went to weeding, bills or dues count as unused unless the player chose that, and only the cash that the week began with is counted.

**Seed and savings are kept.** Seed that isn't eaten leaves the reserve only by being sown, by spoiling when there's no other grain, or by the player's setting a new reserve. A new reserve applies at once, and is what the player asked for, or the whole store if that's less. Until `SpendCash` comes up, meals cost no more than the week raised in the ways that have come up so far. The food steps account for all the grain that the fallbacks bought.

**No part of a lost day is dropped.** The share of a week's days that the household's `weakness` gives is all lost or carried over. So over any run of weeks, the days lost are never more than the shares add up to, with any part that was carried in, and fall short of that by less than one day. None is lost after a week of full meals.

**Rent is taken once, and after the meals.** Each kilogram is either handed over or charged for at the week's buying price, and never both. Grain is handed over only by a family that ate in full, with no seed eaten and no food step. A family that's charged ends the week with no spare grain, and has sold none but what the player chose to.

**Dues keep to their terms.** Each due is listed in order, and gets its fee just when it's late and still owed. Every coin of it is either paid, as the cash book shows, or carried to the next week on the same terms. Nothing is paid on it before its deadline, or while it's put off, unless the player chooses that. A sale is forced only if cash doesn't cover the pressing dues, and every ranked bill fallback is exhausted. It takes the fewest kilograms that cover them, or else all the spare grain, and only then any goats.

It's only partly proved that no money is *raised* for a due that can wait. A family that raised money after its meals ends with less cash than the last kilogram, workday or borrowed coin brought. But if it sold goats last, the limit is what the goats brought, however many were sold.

**A week is refused for only three reasons.** If its numbers are in range, `advance` fails only for a field that doesn't exist, more seed than the store holds, or a household that's over the limits above.

## What's checked on every call

No amount of grain, cash or days goes below zero, and nothing overflows. A breach would end the call with an error.

## What's only tested

No figure from `later_costs`, `due_costs` or `compare` is proved. They're tested against a plain model, which has its own sums but plays its weeks with `advance`. These parts of a week are also tested against plain models.

- Each choice is carried as far as it can be, and the outcome says whether putting off a due did anything.
- The fallbacks are taken in order, and each step has the right amount. None raises more money for meals than they need, and one that isn't ranked is never used, which is proved only for the seed.
- A fallback or a creditor sells the right goats, and no more than are needed. The proofs would allow the whole herd to go where one goat would do.
- Money is raised for plain bills and dues, and they're paid in the right order, as far as cash goes. A creditor does force a sale whenever it may.
- Rent comes before any money is raised for bills and dues, and a week's meals are exactly those of the same week without rent.
- Hunger costs the right share of the next week's workdays, and interest is charged at the right rate.
- Free days take the fields in order. Weeds grow and take their part of a crop, and the crop ripens on time.

Only examples test the rest of the week's order, and that stored grain ages and the oldest goes first. The same goes for goats' prices, growth and births, which goats die of poor grazing, that the largest inputs don't overflow, and the Rust caller, including the example above.
