# Notes

## Open questions
None.

## Rules that must always hold
1. **Grain.** Every kilogram of grain is stored, eaten, sown, sold, given or lost. In a field, it stands, is harvested, or is reported as lost.
2. **Workdays.** A workday spent earning wages cannot also weed a field, or do any other job. Sowing and harvesting take the days that their kilograms need.
3. **Seed.** Reserved seed is eaten only after every fallback that the player ranked ahead of it is exhausted. A fallback isn't exhausted while money that this week's choices raised in the same way is in hand at mealtime, and could buy a kilogram. Seed is never sold or given away, even as rent. A new reserve or a new ranking applies at once.
4. **Hunger.** No meal is unmet while there's spare grain, or a ranked fallback that isn't exhausted in that sense.
5. **Savings.** Until `SpendCash` comes up, meals take no more cash than was raised this week, by choice or by fallback, in the ways that have come up so far.
6. **Weakness.** Over a whole game, the workdays lost to weakness are never more than the weeks' shares add up to, and fall short of that by less than one day. None is lost after a week of full meals.
7. **Money.** Every coin is accounted for, and the family never spends what it doesn't have. Every coin of a due and its fees is either paid or still owed.
8. **Deadlines.** Unless the player chooses to pay it, nothing is paid, sold, earned or borrowed for a due before its deadline, or while it's put off.
9. **Forced sales.** A creditor forces a sale only for a pressing due, and only once the ranked fallbacks have failed to cover it.
10. **Rent.** Every kilogram of a week's rent is either handed over or charged for, and never both. It takes nothing from that week's meals.
11. **Goats.** A goat dies if it loses weight in a week and ends below its breed's birth weight, and never otherwise.
12. **Hindsight.** A choice is blamed only for what would have gone differently without it. Every kilogram more or less that relatives gave because of a choice or a due shows in its later cost.

## Other rules
### Grain and fields
- The oldest grain is used first. Grain that's bought counts as fresh.
- Part of a kilogram that has spoiled is carried over, even to later grain.
- The seed reserve isn't refilled by a harvest or a purchase. The player sets it again.
- A crop's loss to weather is rounded down each week, and its new weeds up to whole days.
- Sowing or harvesting for part of a day takes the whole day.
- Free days go to the fields in the order that the household lists them.
- A field that's sown in part can't be topped up. A crop with nothing left to yield leaves its field fallow.

### Meals
- A fallback raises no money for grain that the market doesn't have.
- A fallback is used even if all of it won't buy a kilogram. If it raised new money, its step covers 0 kg.
- Meals that are cut weaken the family as much as meals that are unmet. The share of next week's workdays that they cost is rounded down, to a ten-thousandth.

### Bills, dues and loans
- A late due grows by its whole fee, even if it's put off, or only a coin is left.
- A due of 0 coins is listed in its week, and then dropped. It never gets a fee.
- A payment that the player chooses takes only the cash in hand. No fallback raises money for it.
- Putting off a due doesn't set cash aside for it. That cash can go to other dues and to plain bills.
- The limit on dues applies to the household that's passed in, before the week's fees and new dues.
- Rent, or selling grain for a bill or a due, may take what next week's meals would have needed.
- Interest is rounded up. A loan is repaid only when the player chooses.

### Goats
- The heaviest goats are sold first, and of equals, the last listed. The rest keep their order.
- Only goats at their adult weight breed.

### Later costs
- Part of a lost workday counts in no figure of a later cost until the parts make a whole day.
- `later_costs` and `due_costs` fail with `TooLarge` if the household would have passed a limit without one of the choices or dues.
- Replaying without a due keeps the choices that name its label, so they act on any others that share it.
- `compare` values both plans at the prices of the one that was played.
