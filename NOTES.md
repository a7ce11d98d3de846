# Notes

## Open questions
- **Are low and high hard limits?** They're taken to be: a task's effort follows the triangular distribution from low to high, peaking at likely. If leads mean "9 times in 10", the quotes are too low.
- **Do two risks on one task add or multiply?** They add. Each is a percentage of the task's drawn effort, so +50% and +20% make +70%, and not +80%.
- **Should it warn when the price hangs on the seed?** It doesn't. If a large risk has a 20% chance and the confidence is 80%, luck decides whether the price pays for it. Ten tasks of 8, 10 and 14 days that such a risk doubles cost 177 915 zł with seed 2, and 295 290 zł with seed 3. More trials don't help. It could show the price's margin of error, or quote the top of that.
- **Where should a sheet go that can't be saved?** It's printed at exit. So if the terminal is closed while the screen says NOT SAVED, those changes are gone. It could write a rescue file in the working folder.
- **Will anyone edit a sheet's file by hand while it's open here?** It's taken to be rare. An editor's save is noticed and kept, unless it comes in the instant between this program's check and its write. Editors take no lock, so the only remedy is to keep a copy of each version that's replaced.
- **Who reads the export?** It's taken to be the firm. It's in English, and shows every estimate and the day rate, so it isn't a letter for the client.

## What must always hold
1. The same sheet and seed always give the same quote, whatever order the rows are in.
2. In a trial, a shared risk strikes all of its tasks or none of them.
3. A confidence figure comes from whole-project totals, never from adding up the tasks' percentiles. The price at 80% pays for the work in at least 80% of the trials.
4. What a feature or a risk is said to add is exactly how far the price moves with and without it.
5. The quote on the screen and in the export is the quote of the sheet as it stands.
6. Nobody's estimates are lost or overwritten without a word.

## Other rules
- Effort is in person-days, to a hundredth. Each task's effort and each risk's growth of it round to the nearest hundredth.
- The net price is the effort times one day rate, rounded up to a grosz, so any margin goes in the rate. VAT rounds half up.
- A new sheet has a day rate of 1 500 zł, 23% VAT, 80% confidence, 10 000 trials and seed 1.
- Percentages are whole numbers. Confidence runs from 1% to 99%, since no number of trials supports 100%.
- An estimate is at most 100 000 days, an impact 10 000%, the day rate 1 000 000 zł, and there are at most 1 000 000 trials. Rows aren't limited.
- A number may have a decimal comma or point, and spaces between thousands. "1,600" is refused as ambiguous.
- A row's random numbers come from the seed and its name. So renaming a task or a risk moves the price as another seed would: usually a little, but see the open question.
- No two tasks, risks or features share a name, whatever its case.
- A task belongs to at most one feature. A feature can't be deleted while it has tasks. Deleting a risk unmarks its tasks.
- "Adds" is for changing one row alone, at the chosen confidence, so those amounts don't sum. A risk that's too rare to reach that confidence may add little or nothing, however hard it hits.
- Risks are listed by cost, and numbered by their place in the sheet.
- Every change runs all the trials again, and the screen waits for them. At 10 000 trials that's under 0.1 s for 100 tasks, and about 1 s for 1 000.
- A change is saved as soon as its trials have run, before the next key is handled. Keys that are still waiting when the program is stopped may be dropped. A missing file is created at the first change. A file that isn't a valid sheet is refused and left alone.
- If a save fails, or somebody else has changed the file, the screen says NOT SAVED, and the save is tried again four times a second, and at exit. A save whose sync fails has failed too, and is written again. If the sheet is still unsaved at exit, it's printed as JSON and the exit code is 1.
- A link in the working folder can't lead out of it. Name such a sheet by its own path.
- Undo goes back to the start of the session.
- An export goes to the working folder unless `--quote` names a file, which can't be a pipe or a device. It asks before it replaces a different file, and never replaces the sheet. A new sheet can't be exported until its first change is saved.
