# Reviews

## 2027-01-08, after list prices (e4fbe32)
One bug, and no wrong price for the sheet that the program has open.

### What was tried
All of it was on the built program.
- 300 random sheets with list prices, ties and extreme terms. Each offer's prices, tasks and any shortfall matched those worked out from `--print` for every pick. Row order changed no byte, and list prices none of the quote.
- 100 sessions of 500 random keys, with resizes down to 1 by 1, ended by SIGTERM. None panicked, and each left a sheet that opens.
- 25 ways to type a list price, pasted text, names that look alike, and JSON with unknown, repeated or over-precise fields.
- Ten options of 40 letters at 80 by 24, with NOT SAVED and both warnings, the longest refusal, and a task's form with 28 risks.
- Two leads on one sheet. A sheet that's cut short, moved, linked or piped in, and exports through links.
- The largest amounts. `--print` takes 2.7 s for 10 000 tasks, and `--print-offer` 20 s for 120 tasks and ten options at a million trials.

Not tried: file permissions, since the review ran as root, and a disk that ignores case.

### Bug: after another lead's save, an outdated offer is exported with no warning
**Input.** Leads A and B both open a copy of examples/portal.json. B gives Mobile app a list price of 44 990, and quits. Then A presses o, x and q.

**Right answer.** A is told that the file has changed, by the time of the export. README.md says "If another lead has changed the file, or a save fails, the screen says NOT SAVED", and NOTES.md says the same. Otherwise the client gets a price that the firm's sheet has replaced, which rule 13 is there to prevent.

**What it did.** A's screen said only "Exported to …", and the program ended with 0 and no message. The document has Mobile app at 39 700,00 zł, while `--print-offer` on the same file gives 44 990,00 zł.

If A presses + first, NOT SAVED does appear. But u takes it away again, though the file is still B's, and o and x then write the same outdated offer with no warning.

An earlier ticket says only that "the second to change it gets NOT SAVED". If that's all that the owner wants, it's those two sentences that are wrong.

### For the owner to decide
1. **A discount blocks the whole offer.** With the portal's Mobile app at 30 000 zł, there's no offer at all. This is the open question in NOTES.md.
2. **A refusal can say "or" where both prices have to rise.** Switch the portal's features off, and list KSeF invoices at 20 000 and Mobile app at 30 000. It says to raise KSeF invoices "or" Mobile app. With Mobile app at 50 000, it's refused again, 7 036 zł short.
3. **The client's document isn't in Polish alphabetical order.** It lists Logowanie, Zwroty, eFaktury, Łączenie kont, Środowisko testowe, in that order. The ticket asks for the quote's order, and this is it.
4. **A closed terminal loses an unsaved sheet if the working folder can't be written.** With that folder deleted, the JSON went to the closed terminal, and no copy was left. Rule 9 allows it.
5. **Closing the terminal drops the keys that are waiting.** At a million trials, five presses of + and then a hangup saved 81%, not 85%. NOTES.md says so.

Already accepted by the owner: an editor's save can be lost. It was in 2 of 200 tries that were aimed within 4 ms of a key.

## 2027-01-08, a second look at the same code (7e7e08e)
One new bug, which loses a saved change. The bug above is still open.

### What was tried
All of it was on the built program, and the screen was read through tmux.
- Two leads who make the same change, hold one sheet by hard links, or export over each other.
- With NOT SAVED showing: SIGQUIT, and Ctrl-Z followed by `fg`, `bg`, `kill`, `exit` or a closed terminal. Each ending left a rescue file.
- 40 kills by SIGKILL among saves. The sheet always opened and saved again, with no hidden file left.
- 100 sheets of eight risks against their exact distributions. Every percentile was within chance. On the portal, 397 of 400 seeds' luck ranges held the mean price.
- The mouse, pasted spreadsheet rows, Enter on a checkbox, 13 risks on one task, and prices of 15 million zł at 80 by 24.
- The least and the greatest dates, the greatest seed, and invisible characters in the client's name. All that the form accepted opened again.
- 14 odd file names, an empty file, a missing folder, and a rescue of a rescue file.
- Many risks. `--print` takes 2.2 s for 1 000 each of tasks, risks and features. It takes 2.5 s for 100 tasks that each have 100 risks, so the 0.1 s in NOTES.md is for tasks with few marks.

Still not tried: a file that can't be written, since this review ran as root too, and a disk that ignores case.

### Bug: a lead who tries a change and takes it back erases another lead's save
**Input.** Leads A and B both open a copy of examples/portal.json, at 193 296,00 zł.
1. A presses 2, which marks "Analysis and design" with "Late client API", and then q. `--print` now gives 203 968,00 zł.
2. B, whose screen still has the old sheet, presses 2 to see what that would cost. A second later B presses u, and then q.

**Right answer.** The file keeps A's mark, and 203 968,00 zł. It does if B tries 3 in place of 2. Rule 6 in NOTES.md says that nobody's estimates are overwritten without a word, README.md that "another lead's save is never replaced", and the ticket on rescues that the second lead to change a sheet gets NOT SAVED. B ends with no changes at all.

**What it did.** A's mark is gone from the file, and `--print` gives 193 296,00 zł, which is 10 672 zł less than A saved. Both programs ended with 0, with no message and no rescue file. After B's 2, NOT SAVED showed for a quarter of a second, and went by itself. The u that erased the mark said only "Undone" and how far the price fell.

It takes only that B's sheet passes through the one that A saved. These lost A's change too:
- A switches Mobile app on, and quits at 232 928,00 zł. B switches it on and off again, slowly or within 50 ms. The file is back at 193 296,00 zł.
- A presses + three times, and quits at 83%. B steps up to 85% and back down, a key every half second. NOT SAVED goes once B has reached 83%, and the file ends at 80%.

If A's program is still open, A gets a rescue file on quitting.

### For the owner to decide
1. **A private sheet's copies aren't private.** With the sheet at mode 600 and a umask of 022, its rescue file and its quote are 644. Both have the day rate and every estimate.
2. **A deleted sheet's last copy can go without a word.** Delete the file while it's open, and press +. The screen says that quitting keeps a rescue copy. After u and q there's no file, no rescue and no message. Rule 9 allows it, since the lead has no changes.
3. **y replaces an export that arrived after the question.** While A is asked about an old portal.quote.txt, B exports a newer quote there. A's y replaces that, without asking again.
4. **Esc and the next key are both dropped while the program is busy.** With 110 tasks and a million trials, o, Esc and q at 0.2 s apart leave the offer open.
