# Until the Next Harvest

A library for a Rust game. It advances a farming household week by week, with one store of grain serving as food, seed and savings, while labor is pulled between fields and wages. The game supplies the household, the seasons, the prices and the player's choices. The library keeps no state and uses no randomness.

## Build it, and run the demo

    stet build --lib rust harvest.stet -o dist/rust
    cargo run --offline --manifest-path hosts/rust/Cargo.toml

The demo plays one year. The family sells grain at 20 coins a kilogram to pay school fees, and later buys grain at about 50. That's still far better than the moneylender. It shows what the fees cost, and that putting them off for 24 weeks, until grain is at 36, would have been better still, despite 2,400 coins of late fees. Start from [its household](hosts/rust/src/lib.rs) to write your own.

## Call it

Add `stet_harvest = { path = "dist/rust" }` to your dependencies. To ship, build with `stet release` in place of `stet build`.

```rust
use stet_harvest::*;

fn main() -> Result<(), stet::Error<Problem>> {
    let store = Store::with_defaults(vec![Lot::with_defaults(40)]);
    let breed = Breed { birth_grams: 2500, adult_grams: 25_000, weeks_per_kid: 40 };
    let mut start = Household::with_defaults(store, Herd::with_defaults(breed, 10));
    start.food_fallbacks = vec![FoodFallback::SpendCash, FoodFallback::WorkForWages];

    let mut weeks = [20, 50].map(|price| {
        let market = Market {
            grain: Prices { buy: price, sell: price },
            grain_on_sale: 100,
            goats: Prices { buy: 120, sell: 100 },
            goats_on_sale: 0,
            daily_wage: 100,
            work_on_offer: 6,
            credit_limit: 0,
            weekly_interest: 0,
        };
        Week::with_defaults(Family { food: 20, workdays: 12, can_cut: 0, hunger_toll: 0 }, market)
    });
    weeks[0].choices.push(Choice::SellGrain(20));

    let first = advance(&start, &weeks[0])?;
    let second = advance(&first.household, &weeks[1])?;
    assert_eq!(second.report.days.wages, 6);

    let sale = &later_costs(&start, &weeks)?[0].effect;
    assert_eq!((sale.earned_from_grain, sale.spent_on_grain), (400, 1000));
    Ok(())
}
```

| Function | What it returns |
|-|-|
| `advance(household, week)` | The next household, how much of each choice was done, the fallbacks that were used, what was sold by force, and the books for grain, cash, workdays, goats, dues and rent |
| `later_costs(start, weeks)` | For each choice, the difference that it has made so far, found by replaying the weeks without it |
| `due_costs(start, weeks)` | The same figures for each due that the weeks brought, found by replaying them without that one due |
| `compare(start, played, other)` | The same figures for two whole plans, week by week, to show when a cost arrives |

Amounts are whole kilograms, coins and workdays, and shares are out of 10,000. `cargo doc` describes each field. A number outside its type's range is rejected as `InvalidArgument`. `Problem::TooLarge` refuses a household with over 10^9 kg in store, 10^18 coins of cash, of unpaid bills or of dues, a million goats, or 10^9 weeks of age or days of weeds. It also refuses a due that's 2^63 weeks late, since another week couldn't be counted.

A later cost leaves all the other choices as they were, so the costs of several choices don't add up. Use `compare` for a group of them. Its `cost` is only the family's own loss of wealth, so show `hunger`, `wages` and the `grain_received` from relatives beside it: above, the family makes up its loss with six days of work. `later_costs` replays once for each choice, so its time grows with the square of a game's length.

A due's cost leaves the choices as they were too, so a sale that the player chose with that due in mind isn't charged to it. All that's owed on dues counts against wealth, even before the deadline. `due_costs` replays once for each due, and every week takes longer the more dues are open.

All three replay from `start`, so they don't know of any change that the game made to the household between weeks, such as a windfall or a new field. After such a change, start again from the changed household.

## Limits that could surprise you

- A replay carries out choices as they were asked, so one that did nothing in play can stand in for the one that's left out, and hide its cost. To show that cost, `compare` with a plan that has neither.
- To reserve seed from this week's crop, the player must choose `Harvest` before `ReserveSeed`, since free days harvest only after the choices.
- Only the store limits the seed reserve. It's for the game to stop a player hiding grain in it from a landlord or a creditor.
- A cost in mid-season values a green crop at all that it's still expected to yield, and at that week's selling price.
- Open dues slow `later_costs` too, and not only `due_costs`, since every week that's replayed goes through them all.

## The order of a week

1. Last week's hunger takes its workdays. The store ages and spoils. The week's bill and interest fall due, late dues grow by their fees, and new dues arrive.
2. The player's choices are carried out in order, each as far as it can be.
3. Free days harvest any ripe crops.
4. The family eats its spare grain, and then uses its `food_fallbacks` in order.
5. The landlord takes the week's rent from the spare grain, and charges for the rest.
6. The family pays its dues and bills from cash, raising what it lacks by its `bill_fallbacks` in order. A creditor may force a sale.
7. The days that are still free weed the fields.
8. Crops and goats grow. Weeds that were left take part of the harvest.

## Hunger and work

A week's hunger costs a share of the next week's workdays: the family's `hunger_toll`, times the share of its meals that it missed. Only whole days are lost. The rest is carried in the household's `part_day_lost`, for as long as it takes, until the parts make a day. That's 0 in a household from `with_defaults`, and a game that saves a household should save it too.

## Which cash buys meals

The cash in hand is kept back until `spend_cash` comes up in the food ranking, with one exception. When `work_for_wages`, `sell_goats` or `borrow` first comes up, it frees what this week's choices of the same kind raised. Other choices count as paid from other cash first, so it frees all of that, or all that's still kept back if that's less. It then works, sells or borrows only for what the free money doesn't cover. What a sale of grain raised, and anything from an earlier week, waits for `spend_cash`.

Free money that's left over can be added to by a later fallback. Meals count in the step of the fallback that bought them, and one that raises nothing new and covers nothing has no step.

## Rent

A week's `rent` is from 0 to 1,000,000 kg, and is 0 unless the game gives one. It's handed over after the meals, oldest grain first, and can include what was harvested or bought that week. The grain book counts it as given. Like any gift, it never takes the reserved seed, so a player who wants to pay with that has to release it. The player can't put rent off, and no fallback finds grain for it.

Each kilogram that isn't handed over is charged at the week's buying price, even if the market has no grain. The charge joins the plain bills at once, and is paid or waits as they do. No rent is carried over in grain. `report.rent` has the kilograms that were `handed_over`, and the coins that were `charged`.

## Dues

A week's plain `bill` waits for ever, at no cost. Its `dues` each have a label, an amount, a deadline, a late fee and perhaps some weeks of patience. The household carries a due until nothing is owed on it, and it grows by its fee at the start of every week after the deadline's. It's *pressing* from the week when its patience runs out. With no patience given, it never is.

After the meals, the dues whose deadlines have come are paid with the bills, unless they're put off.

1. The bill fallbacks raise what cash lacks for those dues and the plain bills together.
2. If cash still won't cover the pressing dues, the creditor forces a sale, whatever the ranking: spare grain and then goats, the fewest that cover them, or else all. It's booked with the other sales and given in the outcome's `forced_sale`, but is in no fallback's step.
3. Cash pays the pressing dues, then the other dues, then the plain bills. Within a group, the earliest deadline goes first, and of equals, the first to arrive.

The choice `PayDues` pays toward the dues with a label in that same order, even before their deadlines or if they're put off. `PutOffDues` puts off those that aren't pressing, for this week only. Both can act on the week's new dues, and do nothing if nothing is owed on the label. `report.dues` lists each due's label, fee, payment and remainder, in order of arrival.

## What's proved

These hold for every call of `advance` that returns. *Spare* grain is what isn't reserved as seed. The reserve is a number of kilograms, and not any particular lot. A fallback is *exhausted* when none of it is left or, for meals, when it can't buy another kilogram this week.

- **Grain.** The store changes by exactly what was harvested, bought and received, less what was eaten, sown, sold, given and lost. It loses the share that its lots' ages and the season give, to within a kilogram.
- **Fields.** What stands in a field changes by exactly the yield of what was sown there, less what was harvested and what's reported as lost. Only grain that was ripe is harvested, and all of that reaches the store. The weather is blamed for exactly its share.
- **Workdays.** Each of the family's days is booked exactly once. Wages are paid only for days that are booked to wages, and weeding clears only as many days of weeds as are booked to it. Sowing and harvesting take exactly the days that each field's kilograms need. No day is idle while weeds take a crop, or a crop that was ripe waits.
- **Weakness.** The share of a week's days that the household's `weakness` gives is all lost or carried over. So over any run of weeks, the days lost are never more than the shares add up to, with any part that was carried in, and fall short of that by less than one day. None is lost after a week of full meals.
- **Seed.** It's eaten only if that's ranked, the spare grain is gone, and each fallback ahead of it is exhausted. Otherwise it leaves the reserve only by being sown, by spoiling when there's no other grain, or by the player's setting a new reserve. A new reserve applies at once, and is what the player asked for, or the whole store if that's less.
- **Hunger.** Each kilogram of the week's meals is reported as eaten, cut or unmet. None is unmet while there's spare grain, or a ranked fallback that isn't exhausted.
- **The week's own money.** No seed is eaten while this week's wages, sales of goats or loans, of a kind that's ranked ahead of it, are still in hand and could buy a kilogram. No meal is unmet while those of any ranked kind could. Money that's raised after the meals, for a bill, doesn't count.
- **Savings.** Until `spend_cash` comes up, meals cost no more than the week raised in the ways that have come up so far. The food steps account for all the grain that the fallbacks bought.
- **Rankings.** The four rules above go by the last ranking that the player gave. Both rankings are kept for the next week.
- **Last resorts.** A family that ate seed ends the week with no spare grain, and with all that was ranked ahead of the seed still exhausted. If meals were unmet, that goes for every ranked fallback. Days or cash that went to weeding, bills or dues count as unused here, unless the player chose that. Only the cash that the week began with is counted, since a later sale may leave change.
- **Choices.** None is carried further than the player asked, and sowing, weeding and harvesting go to the field that's named. If nothing was done of a choice, it changes nothing, unless it sets an empty reserve or ranking.
- **No hidden deals.** The books show just the sales, purchases, gifts, paid work, loans and repayments that the player chose, plus the forced sales and rent that are reported. They can differ only if a fallback that makes that kind of deal is reported.
- **Money and goats.** Cash, debt, unpaid bills and the number of goats change by exactly what the books say. Grain is bought and sold at the week's prices. The family gets no more grain, goats, paid work or credit than the week offers, and cuts no more meals than it's willing to.
- **Goats' deaths.** No goat dies unless the week's grazing is negative.
- **Dues.** Each due, old or new, is listed in order, and gets its fee just when it's late and still owed. Every coin of it and its fee is paid or left. The payments add up to the cash book's line. A due is carried to the next week, on the same terms, just when something is left of it.
- **Deadlines.** Unless the player chooses to pay it, nothing is paid or raised for a due before its deadline, or while it's put off. That's proved for what's paid, but only in part for what's raised: a family that raised money after its meals ends with less cash than the last kilogram, workday or borrowed coin brought. If it sold goats last, the limit is what the goats brought, however many were sold.
- **Forced sales.** There's one only if cash doesn't cover the pressing dues, and every ranked bill fallback is exhausted. It takes the fewest kilograms that cover them, or else all the spare grain, and only then any goats.
- **Rent.** Each kilogram is either handed over or charged for at the week's buying price, and never both. A family that's charged ends the week with no spare grain, and has sold none but what the player chose to.
- **Meals before rent.** The meals are over before rent is taken or charged. Grain is handed over only by a family that ate in full, with no seed eaten and no food fallback reported.
- **Refusals.** If its numbers are in range, `advance` fails only for a field that doesn't exist, more seed than the store holds, or a household that's over the limits above.

**Checked on every call:** no amount of grain, cash or days goes below zero, and nothing overflows. A breach would end the call with an error.

**Only tested, against plain models:**
- Later costs, the costs of dues, and comparisons, including what relatives gave. None of their figures is proved. Their model has its own sums, but plays its weeks with `advance`.
- That a fallback or a creditor sells no more goats than are needed, and which goats are sold. The proofs would allow the whole herd to go where one goat would do.
- That each choice is carried as far as it can be, and that a fallback raises no more money for meals than they need.
- The order in which the fallbacks and the fields are taken, and the amount in each step that's reported.
- That a fallback which isn't ranked is never used. Only for the seed is that proved.
- That money is raised for plain bills and dues, that they're paid as far as cash goes, and in what order. A charge for rent is one of the plain bills.
- That a creditor does force a sale whenever it may, and what's reported as done of putting off a due.
- That rent comes before any money is raised for bills and dues, and that a week's meals are exactly those of the same week without rent.
- How large a share of the workdays a week's hunger costs.
- How weeds grow and what they take, when a crop ripens, and the rate of interest.

**Only tested, by examples:** the rest of the week's order; that stored grain gets a week older each week, and the oldest goes first; goats' prices, growth and births, and which ones die of poor grazing; that the largest inputs don't overflow; and the Rust caller.
