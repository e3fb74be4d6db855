# Notes

## Open questions
- **What is "the later cost" of a choice?** It's taken to be the difference between the weeks as they were played, and the same weeks replayed without that one choice. Hunger is reported in kilograms beside the money, and is given no price.
- **What if the player doesn't rank eating the seed at all?** A fallback that isn't ranked is never used, so the family goes hungry and keeps its seed.
- **When is a fallback "exhausted"?** When there's none of it left, or it can't buy one more kilogram this week. So the seed may be eaten while the family still has cash and goats, if the market has no grain left.
- **Should a fallback be used if all of it won't buy a kilogram?** It is, since the next fallback may add to the money. So the last goat may be sold, or a loan taken, for no food. Its step is reported as covering 0 kg.
- **Should wages that the player chose buy meals before the seed is eaten?** They count as cash in hand, so only if `spend_cash` is ranked ahead. With just `work_for_wages` ahead, a player who chooses all the paid work eats seed and keeps the pay, and one who chooses nothing eats bought grain. Change from a goat that was sold for last week's meals is treated in the same way.
- **Should change from paying a bill buy meals?** It doesn't, since the meals are over. So with `spend_cash` ranked first, a family can eat its seed, sell a goat for a small bill, and end the week with cash.
- **Should free days harvest before they earn wages for food?** They do, however little is ripe. So a family that's short of days can glean 2 kg and eat seed, though `work_for_wages` is ranked ahead and would have fed it.
- **Do meals or bills come first?** Meals do, and a bill that can't be paid waits.
- **Should an unpaid bill cost anything?** It doesn't, so hindsight can favor leaving the school fees unpaid, unless a ranked fallback pays them.
- **May the game change the household between weeks?** `advance` allows it, but `later_costs` and `compare` have no way to be told. They then answer, with no warning, for a game without that change.

## Rules that must always hold
1. **Grain.** Every kilogram of grain is stored, eaten, sown, sold, given or lost. In a field, it stands, is harvested, or is reported as lost.
2. **Workdays.** A workday spent earning wages cannot also weed a field, or do any other job. Sowing and harvesting take the days that their kilograms need.
3. **Seed.** Reserved seed is eaten only after every fallback that the player ranked ahead of it is exhausted. It's never sold or given away. A new reserve or a new ranking applies at once.
4. **Money.** Every coin is accounted for, and the family never spends what it doesn't have.
5. **Hunger.** Nobody goes hungry while there's spare grain, or a ranked fallback that could still help.
6. **Hindsight.** A choice is blamed only for what would have gone differently without it.

## Other rules
- The oldest grain is used first. Grain that's bought counts as fresh.
- Part of a kilogram that has spoiled is carried over, even to later grain. A crop's loss to weather is rounded down each week, and its new weeds up to whole days.
- The seed reserve isn't refilled by a harvest or a purchase. The player sets it again.
- Sowing or harvesting for part of a day takes the whole day.
- Free days go to the fields in the order that the household lists them.
- A field that's sown in part can't be topped up. A crop with nothing left to yield leaves its field fallow.
- A fallback raises no money for grain that the market doesn't have.
- Cash in hand, including this week's chosen wages, buys meals only once `spend_cash` comes up in the ranking.
- Selling grain for a bill may take all but the seed, including what next week's meals would have needed.
- Interest is rounded up, and isn't charged on unpaid bills. A loan is repaid only when the player chooses.
- Meals that are cut weaken the family as much as meals that are unmet, for one week. Nobody dies.
- `later_costs` fails with `TooLarge` if the household would have passed a limit without one of the choices.
- `compare` values both plans at the prices of the one that was played.
- The heaviest goats are sold first, and of equals, the last listed. The rest keep their order. Only goats at their adult weight breed, and one that wastes below its birth weight dies.
