# Reviews

## 2027-01-08, at f84a6de (after rent)

**No bug was found.** Everything was tried through a Rust caller that isn't committed.

- 2.2 million random weeks agreed with a second model of a whole week, written in Rust for this review after reading the code. They mixed rent, dues, fields, goats, all 16 choices, ties, repeated fallbacks, and empty or unsorted lots. In 650,000 of them the numbers went up to their limits. None overflowed, and the only refusal was `TooLarge`.
- Each of those weeks had the same meals without its rent.
- 164,000 later costs and costs of dues agreed with `compare`, and with wealth worked out from a replay of the whole game.
- Also tried: rents just out of range, empty plans, rent with a ripe crop left standing, a selling price above the buying price, the largest rent from a million lots (0.08 s), eight threads at once, and README.md's example.

### For the owner to decide

None of these breaks a written rule, but each could hurt a user. The worst is first. Grain is bought at 25, and meals take 20 kg, unless a case says otherwise.

1. **Calling grain "seed" keeps it from the landlord and from creditors.** This bears on the open question in NOTES.md, since a reserve has no limit. A family with 1,000 kg, and no field, cash or fallback, reserves 980 when the rent is 300. It hands over nothing, and releases the grain next week. The charge of 7,500 waits at no cost, so in effect the player has put off the rent. A pressing due of 2,000 forces no sale either. Should only as much seed be safe as the fields can take?
2. **Rent can cost the family its seed a week later.** It has 60 kg, of which 20 are seed, and 500 coins, and ranks `spend_cash` and then `eat_seed`. A rent of 40 takes 20 kg, and its charge takes all the cash, though a plain bill can wait for free. Next week the family eats all its seed. The player can't put off a plain bill.
3. **The charge for rent takes the cash that a due will need.** A family with 1,000 coins and no grain puts off a due of 1,000, when the rent is 40. All the cash goes to the charge. Next week the due is pressing, at 1,050, with nothing to pay it.
4. **`due_costs` takes minutes if dues pile up for decades.** With one new due a week, and none ever paid, it took 1.3 s for 10 years, 14 s for 20 and 151 s for 40. README.md warns of this without figures. Forty years with one due a year take 0.07 s, and `later_costs` takes 4 s for forty years with 2,320 choices.
5. **A goat can be sold for little or no good.** With `sell_goats` ranked for bills, a rent of 1 kg, charged at 25, sells the only goat, worth 2,500. With it ranked for food, and grain at 300, the only kid is sold for 250, and all the meals are still unmet.
6. **Buying meals makes the seed younger.** The reserve is an amount, and the oldest grain is eaten first. At the demo's rates of spoiling, 40 kg of seed that's 30 weeks old falls to 35 kg in 12 weeks if it's left alone. If the family buys all its meals, 39 kg are left, at most a week old, and no seed is reported as eaten. That slightly flatters selling and buying back.
7. **One coin that's still owed brings a whole late fee.** With 999 paid on a due of 1,000, and a fee of 50, the family owes 51 next week.
8. **At a `hunger_toll` of 10,000, a family that lives on wages never recovers from a week without food.** It has no workdays in the next, so it goes without again, though work and grain are on offer.

## 2027-01-08, at cb0a409 (whole games, and the release build)

**No bug was found.** The last review checked single weeks against a model. This one changed one thing at a time in whole games, through a Rust caller of the release build that isn't committed.

- 2,000 random games of three years gave the same answers from `stet release` as from `stet build`.
- None of their 312,000 weeks changed when lots were split and shuffled, a choice other than sowing was made in two parts or asked for just what was done, or a ranking was repeated.
- With the choices left out, more cash, grain, goats, days, pay, credit or help, or a better grain market, never meant fewer meals that week. A larger bill never changed the meals.
- In 100 of the games, swapping the plans in `compare` negated the cost, and stopping early left the earlier figures alone. Starting from a household in mid-game gave the same later costs, and costs of dues.
- 69 inputs were tried at and beyond both ends of their ranges, in all four functions. Each was accepted or refused as README.md says.
- Also tried: ties among 200,000 dues and among a million goats (0.2 s each), a cost past 64 bits, a 64 KiB stack, calls after one that hit a memory limit, and 900,000 good and bad calls, which leaked nothing.

### For the owner to decide

None of these breaks a written rule. The worst is first. Grain sells at 20, and meals take 20 kg, unless a case says otherwise.

1. **A choice that did nothing can hide the whole cost of another.** A family with 20 kg sells it all, and two weeks later buys it back with cash at 50. The sale's later cost is 600. If the player also asks to sell 20 kg in the week between, when the store is empty, every figure of both sales is 0, since the replay carries out the second. (No meals are needed until the third week.) README.md says that costs don't add up, but not that the game's main lesson can vanish.
2. **Seed that's reserved in the harvest week misses the harvest.** The store is empty, 200 kg are ripe, and the rent is 180. `ReserveSeed(40)` reserves 0, since free days harvest after the choices. Meals and the landlord then take every kilogram. The seed is kept only if the player chooses `Harvest` first.
3. **Help from relatives is in no figure of a later cost.** A family sells its last 20 kg, and `ask_kin` feeds it. The sale shows as a gain of 400, with no sign of who paid.
4. **A cost in mid-season values a green crop at its full yield, and at the hungry season's price.** In the demo, each sowing has "gained" 31,200 in its own week, and 10,199 by the year's end. The gain from selling 400 kg falls from 38,220 to 20,885 in the week when the harvest begins.
5. **A lender can be ignored.** With no cash or bill fallback, a family that owes 10,000 at 4% a week pays nothing for a year, and keeps all its grain and goats. The 20,800 of interest counts against its wealth, but waits for free.
6. **One gram of poor grazing kills a newborn kid.** A kid that's born at 2,500 g dies if the next week's grazing is -1. Its parent, at 24,999 g, then doesn't breed in a year of grazing at the default of 0. A goat that the game supplies at 2,000 g dies even in a week when it gains 350.
7. **Steady, mild hunger costs no work.** With 12 workdays and a `hunger_toll` of 5,000, a family that's 3 kg short every week misses 156 kg in a year, and loses no day. At 4 kg short, it loses 51.
8. **Spoilage is right to a kilogram each week, but can drift over a year.** At the demo's rates, 49 weeks leave 78 of 123 fresh kilograms, or 3 of 20 kg that are two years old. Stored together they leave 87 kg, all from the fresh lot, and not 81. That was the worst of 7,500 stores.
9. **Open dues slow `later_costs` too.** With about ten choices a week, and a due every two months, it took 2 s for 10 years, 25 s for 20, and 142 s for 30, by when 95 dues were open. Without the dues, 30 years took 12 s. README.md gives its time as the square of a game's length, and mentions open dues only beside `due_costs`.

## What the owner decided

Three things from the second review were faults, and are fixed: its cases 3 and 7, and the goat that dies while it gains weight in case 6. Every other case of both reviews stays as it is, and a landlord never takes the reserved seed.
