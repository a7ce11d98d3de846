# Notes

## What must always hold
1. The same sheet and seed always give the same quote, luck range and client's document, whatever order the rows are in. The offer's settings (the client, the date, the rounding step, "Offer when off" and list prices) change no byte of the quote.
2. In a trial, a shared risk strikes all of its tasks or none of them.
3. A confidence figure comes from whole-project totals, never from adding up the tasks' percentiles. The price at 80% pays for the work in at least 80% of the trials, and lies within its luck range.
4. What a feature or a risk is said to add is exactly how far the price moves with and without it.
5. The screen and the exports are those of the sheet as it stands. Nothing is exported if a check just before finds that somebody else has saved a different sheet in its file.
6. Nobody's estimates are lost or overwritten without a word. Whatever keys are pressed, a rescue replaces or alters nothing, and a save replaces only the bytes that this lead opened or last saved. A file is known by its contents, so those bytes may be replaced even if somebody else has put them back. A sheet that happens to match another lead's save doesn't make that save this lead's.
7. After q, Ctrl-C, SIGTERM or a closed terminal, the sheet as it stood is in its own file or a rescue file, so long as the working folder can be written. But a lead with no changes gets a rescue file only if the file that they opened is missing, or no longer opens as a sheet. An untouched new sheet leaves nothing.
8. Whichever options a client picks, the offer's net total pays for the whole project in at least the chosen share of the trials. No list price may sell a pick below that. A lead who wants more risk lowers the confidence.
9. An option with a list price is never offered at any other price.
10. The client's document gives no estimate, effort, day rate, risk, confidence, seed or warning, and names no work that isn't offered. It words an option with a list price like any other, and never gives its calculated price as well.

## Other rules
These are the ones that neither SPEC.md nor README.md gives.

### The sheet
- No two tasks, risks or features share a name, whatever its case.
- A task belongs to at most one feature. A feature can't be deleted while it has tasks. Deleting a risk unmarks its tasks, and tasks follow a risk or a feature that's renamed.
- Percentages are whole numbers. Confidence runs from 1% to 99%, since no number of trials supports 100%.
- An estimate is at most 100 000 days, an impact 10 000%, the day rate 1 000 000 zł, and there are at most 1 000 000 trials. Rows aren't limited.
- A new sheet has a day rate of 1 500 zł, 23% VAT, 80% confidence, 10 000 trials and seed 1.
- A number may have a decimal comma or point, and spaces between thousands. "1,600" is refused as ambiguous.

### The price
- Effort is in person-days, to a hundredth. Each task's effort and each risk's growth of it round to the nearest hundredth.
- Low and high are hard limits: a task's effort follows the triangular distribution from low to high, peaking at likely.
- Two risks on one task add. Each is a percentage of the task's drawn effort, so +50% and +20% make +70%.
- A row's random numbers come from the seed and its name. So renaming a task or a risk moves the price as another seed would.
- The net price is the effort times one day rate, rounded up to a grosz, so any margin goes in the rate. VAT rounds half up.
- With N trials at C%, and the totals numbered 1 to N from the least, the quoted one is at K = N × C / 100, rounded up. The luck range runs from the net price at K − M to that at K + M, where M = 3 × √(N × C × (100 − C)) / 100, rounded up. If either place is outside 1 to N, there's no range.
- The warning is "The price hangs on the seed" or "Too few trials for this confidence." It stands just under the export's prices, and on the screen for as long as it's true. It can be read in full at 80 by 24, also together with NOT SAVED, and blocks nothing.
- "Adds" is for changing one row alone, at the chosen confidence. A risk that's too rare to reach that confidence may add little or nothing, however hard it hits.
- Risks are listed by cost, and then by name. They're numbered by their place in the sheet.
- Every change runs all the trials again, and the screen waits for them. At 10 000 trials, with few risks on each task, that's under 0.1 s for 100 tasks and about 1 s for 1 000. For 100 tasks with 100 risks each, it's about 2 s, as is `--print`.

### Saves and rescues
- A missing file is created at the first change. A file that isn't a valid sheet is refused and left alone. A link in the working folder can't lead out of it, so name such a sheet by its own path.
- A change is saved as soon as its trials have run, before the next key is handled. A save that fails is tried again four times a second, and for up to 5 s at exit.
- A save whose sync fails has failed too. If the file can't be read just afterward, what that save left there counts as somebody else's.
- A lead whose sheet is the very one that another lead has saved has no unsaved changes, for as long as that lasts.
- Saved changes are rescued too, if somebody has changed or deleted the file by the time of the exit. A file that can't be read again, such as a pipe, counts as no longer opening.
- A rescue's message gives its reason. The exit code is 1 if the last save failed, unless a signal ended the program. After any other rescue it's 0 for q and 130 for Ctrl-C.
- A rescue of plans/portal.json takes the first name that nothing has, of portal.rescue.json, portal.rescue-2.json and so on. A name is cut short to fit 255 bytes.
- After a signal, the keys that are still waiting are dropped. The program takes as long as it needs to finish the trials that are under way and keep the sheet. If its terminal has frozen, that lasts until the terminal wakes or is closed.

### Exports
- The quote is for the firm, and is in English.
- An export goes to the working folder unless `--quote` or `--offer` names a file, which can't be a pipe or a device. It asks before it replaces a different file, and never replaces the sheet. The offer never goes to the quote's file.
- The sheet's file is checked at x, and again at y. A new sheet can't be exported until it has a file, but a file that has since gone missing, or a failed save, blocks nothing. A file that can't be read does, and the refusal gives the reason.
- A rescue file or a new quote is created readable and writable by its owner, and never executable. The umask applies too, and its group is that of any new file. A new sheet's copies have the mode of any new file.
- `--print-offer` can't be combined with `--print`.

### The offer
- A feature is set to "Offer when off" by default. One that's set to no has its ✗ whether it's on or off, and the table's title then explains the mark.
- The client's name and the "valid until" date may be empty, and are by default. The date is a real one, as YYYY-MM-DD, and may be past. The rounding step is 1 to 100 000 whole złoty, and 100 by default.
- A list price is from 0 to 100 000 000 zł, to a grosz. It's empty by default, which isn't the same as 0. It stays with a renamed feature, and has no effect while that isn't an option. The base's price and the calculated prices don't depend on it.
- The base and each option have their own VAT and gross price, and a pick's totals, net and gross, are sums of the document's prices.
- A pick's confidence is the share of trials in which its net total pays for all of its work, rounded down to a whole percentage, and 99% at most.
- If the offer is refused, `--print-offer` exits with 1. For list prices that are too low, the message gives the largest shortfall of any pick, against the sheet's net price with that pick switched on. It names the pick's options that are listed below their calculated prices. The list prices are still saved.
- The offer's warning about the seed is "The offer hangs on the seed." Too few trials have the quote's own warning. Neither blocks anything, or changes the exit code.
- The offer is priced each time that it opens, within 5 s for 120 tasks, ten options and 10 000 trials. It opens with no ticks, and no key changes the sheet while it's open.
- Its screen heads the calculated prices "Calculated". It fits 80 by 24 with names of 40 letters, together with NOT SAVED and the warnings. An option with a list price is only sure to fit while the options' prices are under a million złoty.
- The document sorts its tasks and options by name, as the quote does. It leaves out the line of an empty client or date, and its last sentence if there are no options.
