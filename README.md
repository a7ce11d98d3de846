# Fixed Price Estimate Sheet

A full-screen terminal program that turns low, likely and high task estimates into a fixed price in złoty. It runs the whole project through random trials, draws the range of total effort, and prices it at the confidence that you choose. It shows what each shared risk and optional feature adds, and exports the quote with its assumptions, as in [examples/portal.quote.txt](examples/portal.quote.txt). It also writes the client's offer, as in [examples/portal.offer.txt](examples/portal.offer.txt).

```
╭ Shared risks ────────────────────────────────╮╭ Optional features ───────────╮
│  Risk            Chance Impact  Adds, zł     ││    Feature          Adds, zł │
│2 Late client API    35%   +60% 34 400,00 ■■■ ││[x] KSeF invoices   27 072,00 │
│3 Dirty data         25%   +50%  4 368,00 ■   ││[x] BLIK payments    9 360,00 │
│1 Slow sign-off      50%   +15%  2 560,00 ■   ││[ ] Mobile app      39 632,00 │
╰──────────────────────────────────────────────╯╰──────────────────────────────╯
╭ Total effort in 10 000 trials, seed 1 ───────────────────────────────────────╮
│        ▅█▅▅▂                                  Net price at 80%  193 296,00 zł│
│       ▆█████▇▄                                  of it, risks     43 952,00 zł│
│      ▆█████████▅▂   ▁▃ ▁                      VAT 23%            44 458,08 zł│
│    ▂▇██████████████▇█████▇▆▅▅▂                Gross price       237 754,08 zł│
│▁▁▃▆███████████████████████████▇▆▆▅▄▃▃▂▁▁▁▁▁▁  Effort at 80%       120,81 days│
│65,32                   ▲ 80%     167,53 days  Day rate            1 600,00 zł│
╰──────────────────────────────────────────────────────────────────────────────╯
```

## Running it

    stet build
    cp examples/portal.json tmp/ && cd tmp
    ./main portal.json                     # x exports to portal.quote.txt
    ./main new.json --quote quote.txt      # starts a new sheet, and x exports to quote.txt
    ./main portal.json --print             # prints the quote, with no screen
    ./main portal.json --offer oferta.txt  # o and x export there, not to portal.offer.txt
    ./main portal.json --print-offer       # prints the offer, and any warning on standard error

It's laid out for 80 by 24 or larger. Changes are saved as you make them.

| Key | What it does |
|-|-|
| Tab, Up, Down | Choose a table and a row. A chosen risk lights up its tasks |
| a, Enter, d | Add, edit or delete a row |
| 1 to 9 | Mark the task with that risk, or unmark it. Its form lists all the risks, and sets its feature |
| [ ] | Move the task up or down |
| Space | Switch the feature on or off |
| + - | Raise or lower the confidence |
| t | Set the project's name, day rate, VAT, confidence, trials and seed, and the offer's client, date and rounding step |
| o | Open the offer. There, Up, Down and Space tick options, x exports it, and Esc closes it |
| x, u, ?, q | Export, undo, list the keys, quit |

## A lucky price
The export gives a luck range among its assumptions: the net prices that another seed could give. If either end is more than 5% from the price, the screen's last row and the export warn that the price hangs on the seed. That's usual when a large risk's chance and the confidence add up to about 100%, and then more trials don't help. If there are too few trials to give a range, they warn of that instead.

## The client's offer
What features "add" doesn't sum, so the offer has prices of its own. Its base is the work that's in the price. Each feature that's off and has tasks is an option, unless its form says no to "Offer when off", which the table marks with ✗. There can be ten options. Each one's calculated price is the most that it adds to any pick of the others, so whichever a client picks, the sum pays for the whole project at your confidence or better. Those prices and the base's are rounded up to the step.

To offer an option at a price of your own, give its feature's form a net "List price, zł". That's used as it is, and the offer's screen shows the calculated price beside it. It may be the lower of the two, or 0. But if any pick would then no longer pay for its work at your confidence, the offer is refused, and says how much is missing and which list prices to raise.

Tick options to see a pick's total and its confidence. Ticks change neither the sheet nor the document. The offer warns if any pick's price hangs on the seed. The document is in Polish, and has only the names of the offered work and its prices.

## The order of names
Wherever names are sorted, they're compared character by character in this order, whatever their case: aąbcćdeęfghijklłmnńoópqrsśtuvwxyzźż. A name comes before a longer one that begins with it.

That's all that the program knows of alphabets. Every other character comes before those letters, by its Unicode number. So "Über" comes before "Analiza", "Etap 10" comes before "Etap 2", and Ü and ü aren't together. An accent that's stored as a separate character counts as one.

## A sheet that can't be saved
If you make a change that can't be saved, because another lead has changed the file or the save fails, the screen says NOT SAVED. When the program then ends, by q, Ctrl-C, SIGTERM or a closed terminal, it writes your sheet to a new file in the working folder, such as portal.rescue.json or portal.rescue-2.json, and names it. Open that like any other sheet. If it can't be written either, the sheet is printed as JSON. You need no rescue if you end with the very sheet that the other lead saved.

With no unsaved changes, you don't see NOT SAVED, whatever becomes of the file. But with or without them:
- If somebody else has changed the file, x exports nothing, unless the file now opens as the sheet on your screen. Quit and open it again.
- If the file that you opened is missing at the end, or no longer opens as a sheet, your sheet is rescued.

## A private sheet
A rescue file and the quote give the day rate and every estimate. So they're created with no permission for the group or others that the sheet's file lacked when you opened it. That goes by the file's mode alone, and its group and any access list aren't copied. A quote that replaces a file keeps that file's mode, and the client's document is created like any other file.

## What's proved, and where each proof stops
These hold for every sheet. They don't show that the program always finishes, or that it never crashes or runs out of memory. The next section has the limits of the checks on files.

"The sheet" is the one that you have open, with your own changes. The screen doesn't show what another lead has saved since you opened it. A "pick" is any set of the offer's options, or none. A price "covers" some work if it pays for all of it in at least the chosen share of the trials.

| Subject | Proved | Only tested |
|-|-|-|
| The sheet | No two rows of a table share a name, and a task's feature and risks exist, with no risk listed twice. Any rows that meet this are accepted. | Which spellings count as one name, and reading and writing the JSON. |
| Tasks in the price | They're just the tasks with no feature, or with one that's on. | Which tasks the screen dims, and where the export lists them. |
| A trial | Its total is its tasks' efforts, each between its low and high, plus the growth of every task that's marked with a risk that struck. So a risk never strikes only some of its tasks. A growth is the risk's impact on that task's effort, to the nearest hundredth. A risk with a 30% chance strikes on 30 of each 100 values that its roll can have. | That rolls are even and independent, so that risks do strike that often, and that efforts follow the triangular distribution. test/model.py compares the program with an independent simulation. |
| The price | The quoted effort is the least that's enough for the whole project in the chosen share of the trials. The net price is the least that pays for that share. VAT is its percentage of the net price, to the nearest grosz, and the gross price is their sum. | The histogram: its counts, its bars, and that its colors part at the quoted effort. |
| The luck range | It contains the net price. Its ends are the net prices of the totals at the two places that NOTES.md gives, and there's no range just when one of those is outside the trials. A quote has the warning of too few trials just then, and the warning about the seed just when an end is more than 5% from the price. | The wording, where the export puts the range and the warning, and that the screen shows the warning in full. |
| What a row adds | Switching a feature, deleting a risk or setting its chance to 0 moves the net price by exactly what that row is said to add. The risks' share of the price is what it would lose with no risks, and no one risk adds more than that. Each risk and feature has one amount, and the dearest risk comes first. No amount of money that's shown or exported is negative. | That each figure is written correctly and beside its own row, and that a chosen risk lights up just its own tasks. |
| Row order | With the same terms and seed, reordering the tasks, risks and features changes no trial's total, nor the effort, the price, the luck range, the VAT or anything that a row adds. | That it changes no byte of the export, and that the order of one task's marks doesn't matter. |
| The offer's options | They're just the features that are off, offered and have tasks, each once. The offer is refused just when there are more than ten, or when some pick's net total wouldn't cover its work. Only a list price below the calculated one can leave a pick short. | Their order, and each refusal's message and exit code, including the shortfall and the options that it names. |
| The offer's prices | The base costs the sheet's net price, rounded up to the step. An option costs exactly its list price, or its calculated price if it has none. The calculated price is the most that switching the option on raises the net price of any pick, rounded up to the step. Each price has its own VAT. | That row order changes none of them, and that list prices and the offer's other settings change no byte of the firm's quote. That the screen shows the calculated price beside a list price. |
| The offer's warning | The offer has a warning just when the sheet's quote would have one with some pick switched on, and it's that warning. | Its wording, and that it's shown. |
| A pick | Its net total is the base's price plus its options', and covers its work. With a list price below the calculated one, that holds only because every pick is checked each time the offer is priced. Its confidence is the share of trials that the total pays for, rounded down and 99% at most, and is never below the sheet's. | The gross total, the keys and the layout. That o prices the current sheet, and that no key changes the sheet while the offer is open. |
| The client's document | Nothing, but it's written from a record that has no field for an estimate, the day rate, a risk, the confidence, the seed or a warning, nor for an option's second price or where its price came from. | Its wording, that it lists just the offered tasks and the right prices, and that row order changes no byte of it. |
| The order of names | Nothing. | That every list that's sorted by name has the order above. |
| A change | It alters only its own rows or the terms, except that tasks follow a renamed risk or feature, and lose the mark of a deleted risk. It's refused just when the sheet wouldn't be valid, and then nothing changes. | That each key and form asks for the right change, to the chosen row. src/app.tests compares the keys with a plain model. |
| Undo | Each undo gives back the sheet as it was before the latest change, as far as the start of the session. After any change or undo, the quote that's kept for the screen is that of the current sheet. | That u undoes once, and that the screen draws that quote. |
| Saving | Only a save, a rescue or an export changes a file. A changed sheet counts as saved only once a write of it has succeeded, or while a check finds it in the file, and autosave leaves it either saved or with a warning. A save writes only if the file holds what the program expects to find there. What it expects is changed only by a write that succeeds or meets a disk error, and never by a save that's refused. | That what it expects is the version that you opened or last saved, so that another lead's save isn't replaced, even if your sheet has matched it. The check that finds the sheet in the file. That autosave runs after every key and that its warning is shown. Saving at exit, a hangup, a full disk, a failed sync and a power cut. |
| A rescue | It only writes under a name that nothing has yet. If it succeeds, it wrote the sheet to the file that it names. It's tried whenever the save at exit fails. Otherwise a lead with changes gets one only if a last check doesn't find their sheet in its file, and a lead with none gets one if the file that they opened has no sheet in it now. The JSON is printed just when the rescue fails. | The check for a lead with changes, that a lead with none gets no other rescue, and that each ending reaches the save at exit, even while the program is busy. What's printed, the files' names, the message, the exit code, and several leads ending at once. |
| Exporting | An export can only write the open offer to the offer's file, or else the current sheet's quote to the quote's file. It first checks that this isn't the sheet's own file. It writes nothing if it has just read the sheet's file, and found neither what a save would expect there nor the current sheet. It replaces other text only when it's told to. | That x does write the file, or says why not. Telling whether a file opens as the current sheet, and what happens if it can't be read. What the quote says: its terms, its price and its tables. That an offer never goes to the quote's file, that the sheet's file is known by its other names, that only y tells it to replace, and several leads exporting at once. |
| Private copies | The call that creates a rescue file or a quote asks for no permission for the group or others that's missing from the mode that was noted for the sheet. | That this is the file's mode when it was opened, that the copies do get what's asked for, and the modes of other files. |

## What's checked as it runs
- The ranges of numbers, that low ≤ likely ≤ high, and the rules of a valid sheet, at every load and change.
- That every pick's net total reaches its quoted price, each time an offer is priced.
- That a change is about a row that exists.
- That nobody else has changed the sheet's file, just before each save. Another program, such as an editor, could still write between that check and the save, and what it wrote would be lost, since no backups are kept. The same goes for an export.
- Whether a save that meets a disk error has reached the file, by reading that just before and just after. If another lead saved the very same sheet in between, it would pass for this lead's.
- That nobody has saved a different sheet, just before each export. A save just after that check isn't noticed.
- That nothing has a rescue file's name. The disk checks that as it gives the name. One with neither hard links nor a rename that refuses to replace, such as some shared folders, is checked just before, so there another program's file could arrive in between.
- That an offer isn't going to the quote's file. On a disk that ignores case, two names that differ only in case count as two until the file exists. The second export then refuses or asks, as usual.

[NOTES.md](NOTES.md) has the rules that must always hold, and the smaller ones.
