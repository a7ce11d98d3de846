# Reviews

## 2027-01-08, after list prices (e4fbe32)
One bug, and no wrong price for the sheet that the program has open.

### What was tried
All of it was on the built program.
- 300 random sheets with list prices, ties and extreme terms. Each offer's prices, tasks and any shortfall matched those worked out from `--print` for every pick. Row order changed no byte, and list prices none of the quote.
- 100 sessions of 500 random keys, with resizes down to 1 by 1, ended by SIGTERM. None panicked, and each left a sheet that opens.
- 25 ways to type a list price, pasted text, names that look alike, and JSON with unknown, repeated or over-precise fields.
- Ten options of 40 letters at 80 by 24, with NOT SAVED and both warnings, the longest refusal, and a task's form with 28 risks.
- Two leads on one sheet. A sheet that's cut short, moved, linked or piped in, and exports through links.
- The largest amounts. `--print` takes 2.7 s for 10 000 tasks, and `--print-offer` 20 s for 120 tasks and ten options at a million trials.

Not tried: file permissions, since the review ran as root, and a disk that ignores case.

### Bug: after another lead's save, an outdated offer is exported with no warning
**Input.** Leads A and B both open a copy of examples/portal.json. B gives Mobile app a list price of 44 990, and quits. Then A presses o, x and q.

**Right answer.** A is told that the file has changed, by the time of the export. README.md says "If another lead has changed the file, or a save fails, the screen says NOT SAVED", and NOTES.md says the same. Otherwise the client gets a price that the firm's sheet has replaced, which rule 13 is there to prevent.

**What it did.** A's screen said only "Exported to …", and the program ended with 0 and no message. The document has Mobile app at 39 700,00 zł, while `--print-offer` on the same file gives 44 990,00 zł.

If A presses + first, NOT SAVED does appear. But u takes it away again, though the file is still B's, and o and x then write the same outdated offer with no warning.

An earlier ticket says only that "the second to change it gets NOT SAVED". If that's all that the owner wants, it's those two sentences that are wrong.

### For the owner to decide
1. **A discount blocks the whole offer.** With the portal's Mobile app at 30 000 zł, there's no offer at all. This is the open question in NOTES.md.
2. **A refusal can say "or" where both prices have to rise.** Switch the portal's features off, and list KSeF invoices at 20 000 and Mobile app at 30 000. It says to raise KSeF invoices "or" Mobile app. With Mobile app at 50 000, it's refused again, 7 036 zł short.
3. **The client's document isn't in Polish alphabetical order.** It lists Logowanie, Zwroty, eFaktury, Łączenie kont, Środowisko testowe, in that order. The ticket asks for the quote's order, and this is it.
4. **A closed terminal loses an unsaved sheet if the working folder can't be written.** With that folder deleted, the JSON went to the closed terminal, and no copy was left. Rule 9 allows it.
5. **Closing the terminal drops the keys that are waiting.** At a million trials, five presses of + and then a hangup saved 81%, not 85%. NOTES.md says so.

Already accepted by the owner: an editor's save can be lost. It was in 2 of 200 tries that were aimed within 4 ms of a key.
