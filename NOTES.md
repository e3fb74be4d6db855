# Notes

## Open questions
- **What is "the later cost" of a choice?** It's taken to be the difference between the weeks as they were played, and the same weeks replayed without that one choice. Hunger is reported in kilograms beside the money, and is given no price.
- **What if the player doesn't rank eating the seed at all?** A fallback that isn't ranked is never used, so the family goes hungry and keeps its seed.
- **When is a fallback "exhausted"?** When it can't cover one more kilogram this week. So if the market has no grain left, the seed may be eaten while the family still has cash and goats.
- **Do meals or bills come first?** Meals do, and a bill that can't be paid waits.

## Rules that must always hold
1. **Grain.** Every kilogram of grain is stored, eaten, sown, sold, given or lost.
2. **Workdays.** A workday spent earning wages cannot also weed a field, or do any other job.
3. **Seed.** Reserved seed is eaten only after every fallback that the player ranked ahead of it is exhausted. It's never sold or given away.
4. **Money.** Every coin is accounted for, and the family never spends what it doesn't have.
5. **Hunger.** Nobody goes hungry while there's spare grain, or a ranked fallback that could still help.
6. **Hindsight.** A choice is blamed only for what would have gone differently without it.
