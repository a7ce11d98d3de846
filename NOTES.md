# Notes

## Open questions
- **Are low and high hard limits?** They're taken to be: a task's effort follows the triangular distribution from low to high, peaking at likely. If leads mean "9 times in 10", the quotes are too low.
- **Do two risks on one task add or multiply?** They add. Each is a percentage of the task's drawn effort, so +50% and +20% make +70%, and not +80%.
- **Who reads the export?** It's taken to be the firm. It's in English, and shows every estimate and the day rate, so it isn't a letter for the client.

## What must always hold
1. The same sheet and seed always give the same quote, whatever order the rows are in.
2. In a trial, a shared risk strikes all of its tasks or none of them.
3. A confidence figure comes from whole-project totals, never from adding up the tasks' percentiles. The price at 80% pays for the work in at least 80% of the trials.
4. What a feature or a risk is said to add is exactly how far the price moves with and without it.
5. The quote on the screen and in the export is the quote of the sheet as it stands.
6. Nobody's estimates are lost or overwritten without a word.
