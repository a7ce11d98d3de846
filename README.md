# Fixed Price Estimate Sheet

A full-screen terminal program that turns low, likely and high task estimates into a fixed price in złoty. It runs the whole project through random trials, draws the range of total effort, and prices it at the confidence that you choose. It shows what each shared risk and optional feature adds, and exports the quote with its assumptions, as in [examples/portal.quote.txt](examples/portal.quote.txt).

```
╭ Shared risks ────────────────────────────────╮╭ Optional features ───────────╮
│  Risk            Chance Impact  Adds, zł     ││    Feature          Adds, zł │
│2 Late client API    35%   +60% 34 400,00 ■■■ ││[x] KSeF invoices   27 072,00 │
│3 Dirty data         25%   +50%  4 368,00 ■   ││[x] BLIK payments    9 360,00 │
│1 Slow sign-off      50%   +15%  2 560,00 ■   ││[ ] Mobile app      39 632,00 │
╰──────────────────────────────────────────────╯╰──────────────────────────────╯
╭ Total effort in 10 000 trials, seed 1 ───────────────────────────────────────╮
│        ▅█▅▅▂                                  Net price at 80%  193 296,00 zł│
│       ▆█████▇▄                                  of it, risks     43 952,00 zł│
│      ▆█████████▅▂   ▁▃ ▁                      VAT 23%            44 458,08 zł│
│    ▂▇██████████████▇█████▇▆▅▅▂                Gross price       237 754,08 zł│
│▁▁▃▆███████████████████████████▇▆▆▅▄▃▃▂▁▁▁▁▁▁  Effort at 80%       120,81 days│
│65,32                   ▲ 80%     167,53 days  Day rate            1 600,00 zł│
╰──────────────────────────────────────────────────────────────────────────────╯
```

## Running it

    stet build
    cp examples/portal.json tmp/ && cd tmp
    ./main portal.json                     # x exports to portal.quote.txt
    ./main new.json --quote offer.txt      # starts a new sheet, and x exports to offer.txt
    ./main portal.json --print             # prints the quote, with no screen

It's laid out for 80 by 24 or larger. Changes are saved as you make them.

| Key | What it does |
|-|-|
| Tab, Up, Down | Choose a table and a row. A chosen risk lights up its tasks |
| a, Enter, d | Add, edit or delete a row |
| 1 to 9 | Mark the task with that risk, or unmark it. Its form lists all the risks, and sets its feature |
| [ ] | Move the task up or down |
| Space | Switch the feature on or off |
| + - | Raise or lower the confidence |
| t | Set the project's name, day rate, VAT, confidence, trials and seed |
| x, u, ?, q | Export, undo, list the keys, quit |

## What's proved
- With the same terms and seed, reordering the tasks, risks and features changes no trial's total, nor the quoted effort, net price or VAT.
- A trial's total is its tasks' efforts, each between its low and high, plus the growth of every task that's marked with a risk that struck. A risk never strikes only some of its tasks.
- The quoted effort is the least that's enough for the whole project in the chosen share of the trials. The net price is the least that pays for that effort, so it pays for at least that share.
- After any change or undo, the quote that's kept for the screen is that of the current sheet.

## What's only tested
- That efforts follow the triangular distribution, and that risks strike as often and as hard as the sheet says. test/model.py compares the program with an independent simulation.
- That just the tasks of a feature that's off are left out, and that what a feature or a risk "adds" is exactly how far the price moves with and without it.
- That row order changes none of those amounts, and no byte of the export.
- The amount of VAT, the histogram, and how figures are typed, shown and exported.
- Saving and exporting, including a full disk, a power cut and several leads saving at once.

That names are distinct, and that a task's risks and feature exist, is checked at every load and change.

[NOTES.md](NOTES.md) has the open questions and the smaller rules.
