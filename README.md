# Fixed Price Estimate Sheet

This is a full-screen terminal program for a software firm that has to quote a fixed price for work that it can only estimate. A lead gives each task a low, a likely and a high estimate, and marks the shared risks that would enlarge several tasks together. The program runs the whole project through random trials, and finds the price in złoty that pays for the work in the share of them that you choose, which is the confidence.

It shows what each risk and optional feature adds to that price, and writes two documents. The [quote](examples/portal.quote.txt) is for the firm, and has the day rate, every estimate and the assumptions. The [offer](examples/portal.offer.txt) is for the client, is in Polish, and has only the offered work and its prices.

```
╭ Shared risks ────────────────────────────────╮╭ Optional features ───────────╮
│  Risk            Chance Impact  Adds, zł     ││    Feature          Adds, zł │
│2 Late client API    35%   +60% 34 400,00 ■■■ ││[x] KSeF invoices   27 072,00 │
│3 Dirty data         25%   +50%  4 368,00 ■   ││[x] BLIK payments    9 360,00 │
│1 Slow sign-off      50%   +15%  2 560,00 ■   ││[ ] Mobile app      39 632,00 │
╰──────────────────────────────────────────────╯╰──────────────────────────────╯
╭ Total effort in 10 000 trials, seed 1 ───────────────────────────────────────╮
│        ▅█▅▅▂                                  Net price at 80%  193 296,00 zł│
│       ▆█████▇▄                                  of it, risks     43 952,00 zł│
│      ▆█████████▅▂   ▁▃ ▁                      VAT 23%            44 458,08 zł│
│    ▂▇██████████████▇█████▇▆▅▅▂                Gross price       237 754,08 zł│
│▁▁▃▆███████████████████████████▇▆▆▅▄▃▃▂▁▁▁▁▁▁  Effort at 80%       120,81 days│
│65,32                   ▲ 80%     167,53 days  Day rate            1 600,00 zł│
╰──────────────────────────────────────────────────────────────────────────────╯
```

## From an empty sheet to a quote
Build the program, and open a sheet that doesn't exist yet. The terminal should be 80 by 24 or larger.

    stet build
    cd tmp
    ./main shop.json

Then press these keys, and type the text that's in quotes. Estimates are in person-days.

| Keys | What they do | Net price at 80% |
|-|-|-:|
| a "Design" Tab "4" Tab "5" Tab "9" Enter | Add a task with its three estimates | 10 500,00 zł |
| a "Payments" Tab "8" Tab "10" Tab "16" Enter | Add another | 28 710,00 zł |
| Tab a "Late API" Tab "30" Tab "50" Enter | Add a risk with a 30% chance of making its tasks 50% larger | 28 710,00 zł |
| Tab Tab 1 Up 1 | Go back to the tasks, and mark both with risk 1 | 36 840,00 zł |
| x q | Export the quote to shop.quote.txt, and quit | |

Changes are saved as you make them. A sheet is a JSON file, which you can also write by hand, leaving out whatever has a default. This is the sheet above:

```json
{
  "terms": { "project": "New project", "day_rate": 1500, "confidence": 80 },
  "tasks": [
    { "name": "Design", "days": { "low": 4, "likely": 5, "high": 9 }, "risks": ["Late API"] },
    { "name": "Payments", "days": { "low": 8, "likely": 10, "high": 16 }, "risks": ["Late API"] }
  ],
  "risks": [{ "name": "Late API", "chance": 30, "impact": 50 }]
}
```

[examples/portal.json](examples/portal.json) is a larger one, with optional features.

## Keys and options
| Key | What it does |
|-|-|
| Tab, Up, Down | Choose a table and a row. A chosen risk lights up its tasks |
| a, Enter, d | Add, edit or delete a row |
| 1 to 9 | Mark the task with that risk, or unmark it. Its form lists all the risks, and sets its feature |
| [ ] | Move the task up or down |
| Space | Switch the feature on or off |
| + - | Raise or lower the confidence. = works as + does |
| t | Set the project's name, day rate, VAT, confidence, trials and seed, and the offer's client, date and rounding step |
| o | Open the offer. There, Up, Down and Space tick options, x exports it, and Esc closes it |
| u | Undo, as far back as the start of the session |
| x, ?, q | Export the quote, list the keys, quit |

    ./main shop.json --quote quote.txt   # x exports there, and not to shop.quote.txt
    ./main shop.json --offer oferta.txt  # o and x export there, and not to shop.offer.txt
    ./main shop.json --print             # prints the quote, with no screen
    ./main shop.json --print-offer       # prints the offer, and any warning on standard error

## A lucky price
The quote gives a luck range among its assumptions: the net prices that another seed could give. If either end is more than 5% from the price, the screen's last row and the quote warn that the price hangs on the seed. That's usual when a large risk's chance and the confidence add up to about 100%, and then more trials don't help. If there are too few trials to give a range, they warn of that instead.

## The client's offer
To make the example's offer, open a copy of its sheet, again from tmp/:

    cp ../examples/portal.json .
    ./main portal.json

That sheet has no client or date yet. Press t, and Tab to Client. Type "Żuraw S.A.", Tab, "2027-02-28" and Enter, and then press o, x and q. Now portal.offer.txt is the same as [examples/portal.offer.txt](examples/portal.offer.txt), and so is what `./main portal.json --print-offer` prints.

What features "add" doesn't sum, so the offer has prices of its own. Its base is the work that's in the price, and costs the sheet's net price. Each feature that's off and has tasks is an option, unless its form says no to "Offer when off", which the table marks with ✗. An offer with more than ten options is refused.

A pick is any set of the options, or none. An option's calculated price is the most that it adds to any pick of the others, so whichever a client picks, the sum pays for the whole project at your confidence or better. Those prices and the base's are rounded up to a multiple of the rounding step.

To offer an option at a price of your own, give its feature's form a net "List price, zł". That isn't rounded, and the offer's screen shows the calculated price beside it. It may be the lower of the two, or 0. But if any pick would then no longer pay for its work at your confidence, the offer is refused, and says how much is missing and which list prices to raise.

Tick options to see a pick's total and its confidence. Ticks change neither the sheet nor the document. The offer warns if any pick's price hangs on the seed.

## The order of names
Wherever names are sorted, they're compared character by character in this order: aąbcćdeęfghijklłmnńoópqrsśtuvwxyzźż. Case is ignored for those 35 letters only. A name comes before a longer one that begins with it.

Every other character comes before those letters, by its Unicode number. So "Über" comes before "Analiza", "Etap 10" comes before "Etap 2", and Ü and ü aren't together. An accent that's stored as a separate character counts as one.

## A sheet that can't be saved
If you make a change that can't be saved, because another lead has changed the file or the save fails, the screen says NOT SAVED, and that quitting keeps a rescue copy. When the program then ends, by q, Ctrl-C, SIGTERM or a closed terminal, it writes your sheet to a new file in the working folder, such as portal.rescue.json or portal.rescue-2.json, and names it. Open that like any other sheet. If it can't be written either, the sheet is printed as JSON. You need no rescue if you end with the very sheet that the other lead saved.

With no unsaved changes, you don't see NOT SAVED, whatever becomes of the file. But with or without them:
- If somebody else has changed the file, x exports nothing, unless the file now opens as the sheet on your screen. Quit and open it again.
- If the file that you opened is missing at the end, or no longer opens as a sheet, your sheet is rescued.

## A private sheet
A rescue file and the quote give the day rate and every estimate. So they're created with no permission for the group or others that the sheet's file lacked when you opened it. That goes by the file's mode alone, and its group and any access list aren't copied. A quote that replaces a file keeps that file's mode, and the client's document is created like any other file.

## What's proved and what's only tested
`stet prove --thorough` checks the proofs, and `stet test --thorough --scripts` runs the tests. The proofs hold for every sheet, but don't show that the program always finishes, or that it never crashes.

These are proved:
- **A trial adds up just the tasks in the price,** each between its low and high estimates, and what the risks add to them. A risk strikes all of its tasks or none.
- **The net price is the least that pays for the whole project** in the chosen share of the trials. VAT is right to the nearest grosz. The luck range contains the price, and there's a warning just when "A lucky price" says.
- **What a feature or a risk adds is exact.** Switching the feature or deleting the risk moves the net price by that much.
- **Row order changes no price in the quote,** nor its luck range or what a row adds.
- **The offer has the options and prices described above,** and every pick's net total pays for its work at your confidence. With a list price below the calculated one, that last rule holds because it's checked each time the offer is priced.
- **A change leaves a valid sheet, or changes nothing.** It loses no other task's estimates, undo gives back the sheet from before it, and the quote that's kept for the screen is always the current sheet's.
- **Only a save, a rescue or an export changes a file.** A save only replaces the bytes that the program expects there, and a rescue only takes a name that's free. If the save at exit fails, a rescue is tried.
- **An export only writes the open offer or the current sheet's quote.** It first checks that nobody has saved a different sheet, and that it isn't writing to the sheet's own file.

Everything else is only tested, including:
- That the random numbers are even and independent, and that efforts follow the triangular distribution. test/model.py compares the program with a separate simulation.
- What each key and form does, and all that the screen shows, such as the histogram and NOT SAVED.
- The text of both documents and of the messages, the order of names, and the JSON. That includes what the client's document leaves out, and that row order changes no byte of either document.
- That the bytes which a save expects are those that you opened or last saved, so that another lead's save is kept.
- That every ending reaches the save at exit, and what happens with several leads at once, a full disk or a power cut.
- That an export recognizes the sheet's and the quote's files by their other names, that only y lets it replace a different file, and that private copies get their modes.

## Limits
- The screen doesn't show what another lead has saved since you opened the sheet.
- A file is checked just before a save or an export replaces it. Another program, such as an editor, could write in between, and that would be lost, since no backups are kept. The same goes for a rescue on a disk with neither hard links nor a rename that refuses to replace, such as some shared folders.
- An export doesn't notice a sheet that's saved just after its check.
- If your save meets a disk error just as another lead saves the very same sheet, theirs can pass for yours.
- When you're asked whether to replace an export, y replaces whatever is there by then, even a newer export that arrived after the question.
- On a disk that ignores case, names for the quote and the offer that differ only in case count as two until the file exists. The second export then refuses or asks, as usual.
- A refused offer may say to raise one list price "or" another when both have to rise.
- While the program is busy with its trials, Esc and the key after it can both be dropped.
