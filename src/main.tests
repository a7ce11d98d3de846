// How the real main starts, ends and prints.
import ./changes { changed }
import ./keyboard { ctrl_c }
import ./samples { bank_and_courier, task, with_options }

with main

test "it says so if there's no terminal" {
  Terminal.attached = false
  expect main() == 1 and Log.lines.any(line => line.contains("can't use the terminal"))
}

test "a file that isn't a sheet is left alone" {
  contents = each("shopping list", "", `{"name":"package"}`)
  Fs.files["sheet.json"] = copy contents.bytes
  Stdin.after(1s, "+q")
  expect main() == 1 and Fs.files["sheet.json"] == contents
}

test "a sheet whose rows don't fit together is refused, with the reason" {
  run_as_written()
  (links, reason) = each(
    (`"feature":"App"`, `there's no feature called "App"`),
    (`"risks":["late"]`, `there's no risk called "late"`),
    (`"risks":["Late","Late"]`, `a task lists the risk "Late" twice`),
  )
  contents = `{"risks":[{"name":"Late","chance":1,"impact":1}],`
    + `"tasks":[{"name":"A","days":{"low":1,"likely":2,"high":3},`
    + links
    + `}]}`
  Fs.files["sheet.json"] = copy contents.bytes
  expect main() == 1 and Fs.files["sheet.json"] == contents
  expect Log.lines == ["estimate: can't read the sheet: {reason}"]
}

test "q quits, and the terminal is put back" {
  // If the q were lost, the program would rightly keep running.
  run_as_written()
  Stdin.after(2s, "q")
  expect main() == 0 and Terminal.mode is :normal
  expect Stdout.out.contains("Net price")
}

test "q and ? each close the list of keys, and the program goes on" {
  Stdin.after(1s, "?{each("q", "?")}")
  Stdin.after(2s, "+q")
  expect main_with("sheet.json") == 0 and saved_confidence() == 81
}

test "Ctrl-C isn't a success" {
  run_as_written()
  Stdin.after(1s, ctrl_c)
  expect main() == 130
}

test "the terminal is put back after SIGTERM" {
  run_as_written()  // If the signal were lost, the program would rightly keep running.
  Signals.after(1s, :term)
  _ = main()
  expect Terminal.mode is :normal and Signals.exit_signal == :term
}

test "--print needs no terminal, but does need the sheet" {
  Terminal.attached = false
  expect main_with("sheet.json --print") == 0 and Stdout.out.contains("ASSUMPTIONS")
  expect main_with("missing.json --print") == 1
}

test "--print-offer needs no terminal, and warns on standard error alone" {
  (trials, warning) =
    each((10_000, "The offer hangs on the seed."), (39, "Too few trials for this confidence."))
  lucky = bank_and_courier(sheet.Terms { trials }, bank_chance: 20)
  put_sheet(lucky)
  Terminal.attached = false
  expect main_with("sheet.json --print-offer") == 0 and Log.lines == ["estimate: {warning}"]
  expect Stdout.out == Pricing.of(lucky).offer.document() and Fs.files.keys() == ["sheet.json"]
}

test "--print-offer needs the sheet, and can't be combined with --print" {
  expect main_with("missing.json --print-offer") == 1
  expect main_with("sheet.json --print-offer --print") == 2 and Stdout.out.is_empty()
}

test "--print-offer ignores case only for the Polish alphabet's letters" {
  names = ["Etap 2", "Analiza", "école", "Über", "Etap 10", "Éclair"]
  put_sheet(Sheet.of(sheet.Terms { trials: 20 }, names.map(name => task(name, 1, 2, 3)), [], []))
  expect main_with("sheet.json --print-offer") == 0
  expect Stdout.out.contains("- Éclair\n- Über\n- école\n- Analiza\n- Etap 10\n- Etap 2\n")
}

test "eleven options stop --print-offer but not --print, until one has no tasks" {
  put_sheet(with_options(11))
  expect main_with("sheet.json --print-offer") == 1 and Stdout.out.is_empty()
  expect Log.lines == ["estimate: an offer can have ten options at most, and this sheet has 11"]
  expect main_with("sheet.json --print") == 0

  Stdout.out.clear()
  put_sheet(changed(with_options(11), :remove(:task, 7)))
  expect main_with("sheet.json --print-offer") == 0
  expect Stdout.out.utf8_lossy().count("OPCJA") == 10 and not Stdout.out.contains("feature 7")
}
