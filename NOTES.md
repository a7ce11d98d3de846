# Notes

## Open questions
- Does a save count as another lead's if it leaves the very bytes that this lead opened or last saved, as a change that's undone can? For now it doesn't, and may be replaced, since a file is known by its contents. So saves also resume once a deleted file is put back.
- Should case matter outside the Polish alphabet? The ticket sorts other characters by their Unicode numbers, so for now É comes before Ü, and é after both.

## What must always hold
1. The same sheet and seed always give the same quote, whatever order the rows are in.
2. In a trial, a shared risk strikes all of its tasks or none of them.
3. A confidence figure comes from whole-project totals, never from adding up the tasks' percentiles. The price at 80% pays for the work in at least 80% of the trials.
4. What a feature or a risk is said to add is exactly how far the price moves with and without it.
5. The quote on the screen and in the export is the quote of the sheet as it stands.
6. Nobody's estimates are lost or overwritten without a word.
7. A luck range contains the net price, and doesn't depend on row order.
8. A rescue never replaces or alters anything that's already there.
9. After q, Ctrl-C, SIGTERM or a closed terminal, the sheet as it stood is in its own file or a rescue file, so long as the working folder can be written. But a lead with no changes gets a rescue file only if the file that they opened is missing, or no longer opens as a sheet. An untouched new sheet leaves nothing.
10. Whichever options a client picks, the offer's net total pays for the whole project in at least the chosen share of the trials. No list price may sell a pick below that. A lead who wants more risk lowers the confidence.
11. The client's document gives no estimate, effort, day rate, risk, confidence, seed or warning, and names no work that isn't offered. Row order changes no byte of it.
12. The client's name, the date, the rounding step, "Offer when off" and list prices change no byte of the firm's quote.
13. An option with a list price is never offered at any other price.
14. The client's document words an option with a list price like any other, and never gives its calculated price as well.
15. No keys, in any order, make one lead's program replace what another lead has saved since it opened the sheet. A save replaces only what that lead opened or last saved, and happening to match another lead's save doesn't count.
16. Nothing is exported if a check just before finds that somebody else has saved a different sheet in its file.

## Other rules
- Effort is in person-days, to a hundredth. Each task's effort and each risk's growth of it round to the nearest hundredth.
- Low and high are hard limits: a task's effort follows the triangular distribution from low to high, peaking at likely.
- Two risks on one task add. Each is a percentage of the task's drawn effort, so +50% and +20% make +70%.
- The net price is the effort times one day rate, rounded up to a grosz, so any margin goes in the rate. VAT rounds half up.
- A new sheet has a day rate of 1 500 zł, 23% VAT, 80% confidence, 10 000 trials and seed 1.
- Percentages are whole numbers. Confidence runs from 1% to 99%, since no number of trials supports 100%.
- An estimate is at most 100 000 days, an impact 10 000%, the day rate 1 000 000 zł, and there are at most 1 000 000 trials. Rows aren't limited.
- A number may have a decimal comma or point, and spaces between thousands. "1,600" is refused as ambiguous.
- A row's random numbers come from the seed and its name. So renaming a task or a risk moves the price as another seed would.
- With N trials at C%, and the totals numbered 1 to N from the least, the quoted one is at K = N × C / 100, rounded up. The luck range runs from the net price at K − M to that at K + M, where M = 3 × √(N × C × (100 − C)) / 100, rounded up. The export gives it among the assumptions.
- If either end differs from the net price by more than 5% of it, the warning is "The price hangs on the seed". If either place is outside 1 to N, there's no range, and the warning is "Too few trials for this confidence."
- That warning stands just under the export's prices, and on the screen for as long as it's true. It can be read in full at 80 by 24, also together with NOT SAVED, and blocks nothing.
- No two tasks, risks or features share a name, whatever its case.
- A task belongs to at most one feature. A feature can't be deleted while it has tasks. Deleting a risk unmarks its tasks.
- "Adds" is for changing one row alone, at the chosen confidence, so those amounts don't sum. A risk that's too rare to reach that confidence may add little or nothing, however hard it hits.
- Risks are listed by cost, and then by name. They're numbered by their place in the sheet.
- Every change runs all the trials again, and the screen waits for them. At 10 000 trials that's under 0.1 s for 100 tasks, and about 1 s for 1 000.
- A change is saved as soon as its trials have run, before the next key is handled. Keys that are still waiting at a signal are dropped. A missing file is created at the first change. A file that isn't a valid sheet is refused and left alone.
- If a lead's change can't be saved, because the save fails or somebody else has changed the file, the screen says NOT SAVED, and the save is tried again four times a second, and for up to 5 s at exit. A lead with no unsaved changes doesn't see it.
- A save whose sync fails has failed too, and is written again. But if the file can't be read just afterward, what that save left there counts as somebody else's.
- A lead whose sheet is the very one that another lead has saved has no unsaved changes, for as long as that lasts. So there's no NOT SAVED and no rescue, and the exit code is the usual one.
- A sheet that's still unsaved at exit goes to a rescue file in the working folder, as NOT SAVED says it will. For plans/portal.json that's portal.rescue.json, or if anything has that name, portal.rescue-2.json, and so on. A name is cut short to fit 255 bytes. The message gives the reason and names the file. Only if the rescue fails too is the sheet printed as JSON. Either way the exit code is 1, unless a signal ended the program.
- A lead's saved changes are rescued too, if somebody has changed or deleted the file by the time of the exit. No save failed, so the exit code is the usual one.
- A rescue for a lead with no changes also leaves the usual exit code. A file that can't be read again, such as a pipe, counts as no longer opening.
- From the moment that it's created, a rescue file or a new quote has no permission for the group or others that the sheet's file lacked when it was opened. The umask applies too, and its group is that of any new file. A quote that replaces a file keeps that file's mode. A new sheet's copies and the client's document have the mode of any new file.
- After a signal, the program takes as long as it needs to finish the trials that are under way and keep the sheet. If its terminal has frozen, that lasts until the terminal wakes or is closed.
- No backups are kept, so an editor's save between this program's check and its write may be lost.
- A link in the working folder can't lead out of it. Name such a sheet by its own path.
- Undo goes back to the start of the session.
- The quote's export is for the firm. It's in English, and shows every estimate and the day rate.
- An export goes to the working folder unless `--quote` names a file, which can't be a pipe or a device. It asks before it replaces a different file, and never replaces the sheet. A new sheet can't be exported until it has a file.
- At x, and again at y, an export is refused if somebody else has changed the sheet's file, unless it now opens as the sheet on the screen. A missing file or a failed save doesn't block one. A file that can't be read does, and the refusal gives the reason.

### The offer
- The base is the work that's in the price. An option is a feature that's off, has tasks and is set to "Offer when off", as it is by default. A pick is any set of options, or none, and its quoted price is the sheet's net price with those switched on.
- The features table marks a feature that's set to no with ✗, whether it's on or off, and its title then explains the mark.
- With more than ten options, the offer is refused, and `--print-offer` exits with 1.
- The client's name and the "valid until" date may be empty, and are by default. The date is a real one, as YYYY-MM-DD, and may be past. The rounding step is 1 to 100 000 whole złoty, and 100 by default.
- The base's net price is the sheet's, rounded up to a multiple of the step. An option's calculated price is the most that it raises the quoted price of any pick that lacks it, rounded up likewise. No list price changes either.
- An option is offered at its list price, which isn't rounded to the step, or at its calculated price if it has none. The base and each option have their own VAT and gross price, and a pick's totals, net and gross, are sums of the document's prices.
- A feature's list price is a net amount from 0 to 100 000 000 zł, to a grosz. It's empty by default, which isn't the same as 0. It stays with a renamed feature. While the feature isn't an option, it's kept and has no effect.
- If list prices leave any pick's net total below its quoted price, the offer is refused, and `--print-offer` exits with 1. The message gives the largest shortfall, and names that pick's options that are listed below their calculated prices. The list prices are still saved. One that's below its calculated price is offered as usual if no pick falls short.
- On the offer's screen, an option with a list price also shows its calculated price, in a column headed "Calculated".
- A pick's confidence is the share of trials in which its net total pays for all of its work, rounded down to a whole percentage, and 99% at most.
- If any pick's quote would warn about the seed, the warning is "The offer hangs on the seed." Too few trials have the quote's own warning. Neither blocks anything, or changes the exit code.
- The offer opens with no ticks, and no key changes the sheet while it's open. It fits 80 by 24 with names of 40 letters, together with NOT SAVED and the warnings. An option with a list price is only sure to fit while the options' prices are under a million złoty.
- It's priced each time that it opens, within 5 s for 120 tasks, ten options and 10 000 trials.
- The document is in Polish, with tasks and options sorted by name as in the quote. It leaves out the line of an empty client or date, and its last sentence if there are no options.
- It's exported by the quote's rules, with `--offer` in place of `--quote`, and never to the quote's file. `--print-offer` can't be combined with `--print`.
