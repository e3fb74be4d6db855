# Reviews

## 2027-01-08, at f84a6de (after rent)

**No bug was found.** Everything was tried through a Rust caller that isn't committed.

- 2.2 million random weeks agreed with a second model of a whole week, written in Rust for this review after reading the code. They mixed rent, dues, fields, goats, all 16 choices, ties, repeated fallbacks, and empty or unsorted lots. In 650,000 of them the numbers went up to their limits. None overflowed, and the only refusal was `TooLarge`.
- Each of those weeks had the same meals without its rent.
- 164,000 later costs and costs of dues agreed with `compare`, and with wealth worked out from a replay of the whole game.
- Also tried: rents just out of range, empty plans, rent with a ripe crop left standing, a selling price above the buying price, the largest rent from a million lots (0.08 s), eight threads at once, and README.md's example.

### For the owner to decide

None of these breaks a written rule, but each could hurt a user. The worst is first. Grain is bought at 25, and meals take 20 kg, unless a case says otherwise.

1. **Calling grain "seed" keeps it from the landlord and from creditors.** This bears on the open question in NOTES.md, since a reserve has no limit. A family with 1,000 kg, and no field, cash or fallback, reserves 980 when the rent is 300. It hands over nothing, and releases the grain next week. The charge of 7,500 waits at no cost, so in effect the player has put off the rent. A pressing due of 2,000 forces no sale either. Should only as much seed be safe as the fields can take?
2. **Rent can cost the family its seed a week later.** It has 60 kg, of which 20 are seed, and 500 coins, and ranks `spend_cash` and then `eat_seed`. A rent of 40 takes 20 kg, and its charge takes all the cash, though a plain bill can wait for free. Next week the family eats all its seed. The player can't put off a plain bill.
3. **The charge for rent takes the cash that a due will need.** A family with 1,000 coins and no grain puts off a due of 1,000, when the rent is 40. All the cash goes to the charge. Next week the due is pressing, at 1,050, with nothing to pay it.
4. **`due_costs` takes minutes if dues pile up for decades.** With one new due a week, and none ever paid, it took 1.3 s for 10 years, 14 s for 20 and 151 s for 40. README.md warns of this without figures. Forty years with one due a year take 0.07 s, and `later_costs` takes 4 s for forty years with 2,320 choices.
5. **A goat can be sold for little or no good.** With `sell_goats` ranked for bills, a rent of 1 kg, charged at 25, sells the only goat, worth 2,500. With it ranked for food, and grain at 300, the only kid is sold for 250, and all the meals are still unmet.
6. **Buying meals makes the seed younger.** The reserve is an amount, and the oldest grain is eaten first. At the demo's rates of spoiling, 40 kg of seed that's 30 weeks old falls to 35 kg in 12 weeks if it's left alone. If the family buys all its meals, 39 kg are left, at most a week old, and no seed is reported as eaten. That slightly flatters selling and buying back.
7. **One coin that's still owed brings a whole late fee.** With 999 paid on a due of 1,000, and a fee of 50, the family owes 51 next week.
8. **At a `hunger_toll` of 10,000, a family that lives on wages never recovers from a week without food.** It has no workdays in the next, so it goes without again, though work and grain are on offer.
