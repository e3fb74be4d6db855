# Notes

## Open questions
None.

## Rules that must always hold
1. **Grain.** Every kilogram of grain is stored, eaten, sown, sold, given or lost. In a field, it stands, is harvested, or is reported as lost.
2. **Workdays.** A workday spent earning wages cannot also weed a field, or do any other job. Sowing and harvesting take the days that their kilograms need.
3. **Seed.** Reserved seed is eaten only after every fallback that the player ranked ahead of it is exhausted. It's never sold or given away, even as rent. A new reserve or a new ranking applies at once.
4. **Money.** Every coin is accounted for, and the family never spends what it doesn't have.
5. **Hunger.** Nobody goes hungry while there's spare grain, or a ranked fallback that could still help.
6. **Hindsight.** A choice is blamed only for what would have gone differently without it.
7. **The week's own money.** No seed is eaten while money that this week's choices raised, of a kind that's ranked ahead of the seed, is still in hand at mealtime and could buy a kilogram. No meal is unmet while such money of any ranked kind could.
8. **Savings.** Until `spend_cash` comes up, meals take no more cash than was raised this week, by choice or by fallback, in the ways that have come up so far.
9. **Dues.** Every coin of a due and its fees is either paid or still owed.
10. **Deadlines.** Unless the player chooses to pay it, nothing is paid, sold, earned or borrowed for a due before its deadline, or while it's put off.
11. **Forced sales.** A creditor forces a sale only for a pressing due, and only once the ranked fallbacks have failed to cover it.
12. **Rent.** Every kilogram of a week's rent is either handed over or charged for, and never both.
13. **Meals before rent.** A week's rent takes nothing from that week's meals.
14. **Weakness.** Over a whole game, the workdays lost to weakness are never more than the weeks' shares add up to, and fall short of that by less than one day. None is lost after a week of full meals.
15. **Relatives.** Every kilogram more or less that relatives gave because of a choice or a due shows in its later cost.
16. **Goats.** No goat dies in a week when it loses no weight.

## Other rules
- The oldest grain is used first. Grain that's bought counts as fresh.
- Part of a kilogram that has spoiled is carried over, even to later grain. A crop's loss to weather is rounded down each week, and its new weeds up to whole days.
- The seed reserve isn't refilled by a harvest or a purchase. The player sets it again.
- Sowing or harvesting for part of a day takes the whole day.
- Free days harvest before they earn wages for food, however little is ripe. They go to the fields in the order that the household lists them.
- A field that's sown in part can't be topped up. A crop with nothing left to yield leaves its field fallow.
- A fallback raises no money for grain that the market doesn't have.
- A fallback is exhausted when none of it is left, counting the money that it frees, or it can't buy another kilogram this week.
- A fallback is used even if all of it won't buy a kilogram. If it raised new money, its step covers 0 kg.
- Meals come before bills, even when the player borrowed with a bill in mind. Change from paying a bill buys no meals that week.
- The order of the week's choices doesn't affect what a fallback frees.
- An unpaid plain bill waits, at no cost. A due that's still owed grows by its whole late fee in each week after its deadline's, even if it's put off, or only a coin is left.
- A due of 0 coins is listed in its week, and then dropped. It never gets a fee.
- A payment that the player chooses comes before the meals, and takes only the cash in hand. No fallback raises money for it.
- Putting off a due doesn't set cash aside for it. That cash can go to other dues and to plain bills.
- The limit on dues applies to the household that's passed in, before the week's fees and new dues.
- Rent, or selling grain for a bill or a due, even by force, may take all but the seed, including what next week's meals would have needed.
- A forced sale takes grain before goats, even when a goat alone would have covered the due.
- Rent takes its grain even ahead of a pressing due, whose creditor may then force the sale of a goat.
- Interest is rounded up. A loan is repaid only when the player chooses.
- Meals that are cut weaken the family as much as meals that are unmet. The share of next week's workdays that they cost is rounded down, to a ten-thousandth. Nobody dies.
- Part of a lost workday is carried with the household, even through weeks of full meals, until the parts make a whole day. It counts in no figure of a later cost until then.
- `later_costs` and `due_costs` fail with `TooLarge` if the household would have passed a limit without one of the choices or dues.
- Replaying without a due keeps the choices that name its label, so they act on any others that share it.
- `compare` values both plans at the prices of the one that was played.
- The heaviest goats are sold first, and of equals, the last listed. The rest keep their order. Only goats at their adult weight breed. A goat dies in a week when it loses weight and ends below its breed's birth weight.
