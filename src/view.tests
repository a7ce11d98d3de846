import ./driver { Driver, color_letters, has_row }
import ./keyboard { down, enter_term, to_mobile_app }
import ./quote { Quote }
import ./samples { SheetPlan, portal, quick_portal, task, toss_up }
import ./sheet { Risk, Sheet, Terms }

test "the screen shows the sheet, and the same figures as the export" {
  var driver = Driver.new(portal())
  screen = driver.press("")
  expect has_row(screen, ["Data migration", " 4 ", " 7,5 ", " 18 ", " 3 "])
  expect has_row(screen, ["2 Late client API", "35%", "+60%", "34 400,00"])
  expect has_row(screen, ["[ ] Mobile app", "39 632,00"])
  expect has_row(screen, ["Effort at 80%", "120,81 days"])
  expect has_row(screen, ["Net price", "193 296,00 zł"])
  expect has_row(screen, ["of it, risks", "43 952,00 zł"])
  expect has_row(screen, ["VAT 23%", "44 458,08 zł"])
  expect has_row(screen, ["Gross price", "237 754,08 zł"])
}

test "the tasks scroll, and those that aren't in the price say so" {
  var driver = Driver.new(quick_portal())
  expect has_row(driver.press(down.repeat(9)), ["Phone screens", "off: Mobile app"])
}

test "a screen of any size can be drawn" (columns: u8, rows: u8, is_empty: Bool) {
  var driver = Driver.new(if is_empty { Sheet.empty() } else { quick_portal() }, (columns, rows))
  driver.press("")
}

test "Space switches a feature, and the price moves by what it was said to add" {
  var driver = Driver.new(portal())
  screen = driver.press("{to_mobile_app} ")
  expect has_row(screen, ["[x] Mobile app", "39 632,00"])
  expect has_row(screen, ["Net price", "232 928,00 zł"])
  expect screen.contains("The net price rose by 39 632,00 zł.")
  expect driver.press(" ").contains("fell by 39 632,00 zł") and driver.app.book.sheet == portal()
  expect not driver.press("\t").contains("fell by")
}

test "the table marks a feature that's set not to be offered, on or off, until that's undone" {
  var driver = Driver.new(quick_portal())
  expect has_row(driver.press("{to_mobile_app}\r"), ["Offer when off", "[x] yes"])
  expect has_row(driver.press("\t "), ["Offer when off", "[ ] no"])
  screen = driver.press("\r")
  expect screen.contains("Features (✗ not offered)") and screen.contains("[x] BLIK payments")
  expect screen.contains("[ ] ✗ Mobile app") and driver.press(" ").contains("[x] ✗ Mobile app")
  expect not driver.press("uu").contains("✗") and driver.app.book.sheet == quick_portal()
}

test "a digit marks the selected task with that risk, or unmarks it" {
  var driver = Driver.new(quick_portal())
  driver.press("21")
  expect driver.app.book.sheet.tasks[0].risks == ["Late client API"]
  expect driver.press("4").contains("There's no risk 4.")
}

test "+ and - choose the confidence, from 1% to 99%" {
  var driver = Driver.new(quick_portal())
  expect driver.press("++-").contains("Net price at 81%")
  expect driver.press("+".repeat(19)).contains("from 1% to 99%")
  expect driver.app.book.sheet.terms.confidence == 99
}

test "= raises the confidence as + does, and d says how far the price fell" {
  var driver = Driver.new(portal())
  expect has_row(driver.press(each("+", "=")), ["Net price at 81%", "194 608,00 zł"])
  deleted = driver.press("ud")
  expect deleted.contains("Deleted the task (u undoes). The net price fell by 19 648,00 zł.")
}

test "the histogram's colors follow the confidence, as the quoted effort does" {
  // The risk doubles the effort in about a fifth of the trials, so there are two bars.
  risk = Risk { name: "Late", chance: 20, impact: 100 }
  terms = Terms { confidence: 75, trials: 1000 }
  var driver = Driver.new(Sheet.of(terms, [task("A", 10, 10, 10, ["Late"])], [risk], []))
  (presses, effort, bars) = each((0, "10,00 days", "YR"), (10, "20,00 days", "GY"))

  frame = driver.frame_after("+".repeat(presses))
  axis = frame.text().lines().find_where(line => line.contains("▲")) else panic("there's an axis")
  expect color_letters(frame.runs()[axis - 1]).replace(" ", "").replace(".", "") == bars
  expect has_row(frame.text(), ["Effort at", effort])
}

test "moving a task takes the selection along, and leaves the price alone" {
  var driver = Driver.new(quick_portal())
  expect driver.press("[]]").contains("The net price is the same.")
  expect driver.app.task == 2 and driver.app.book.sheet.tasks[2].name == "Analysis and design"
}

test "d deletes the selected row of the table that has the focus, and u brings it back" {
  var driver = Driver.new(portal())
  driver.press("\td")
  expect driver.app.book.sheet.risks.map(risk => risk.name) == ["Slow sign-off", "Dirty data"]
  expect driver.press("\td").contains("still has tasks")
  expect driver.press("uu").contains("Nothing to undo.") and driver.app.book.sheet == portal()
}

test "every row can be deleted, from the last one up" {
  var driver = Driver.new(quick_portal())
  screen = driver.press("{down.repeat(9)}{"d".repeat(11)}1[]\tdddd\tdddd ")
  expect has_row(screen, ["Net price", " 0,00 zł"]) and driver.app.book.sheet.features.is_empty()
}

test "the screen states any sheet's own terms and price" (plan: SheetPlan) {
  var driver = Driver.new(plan.sheet())
  screen = driver.press("")
  terms = plan.sheet().terms
  quote = Quote.of(plan.sheet())
  expect has_row(screen, ["in {terms.trials} trials, seed {terms.seed} "])
  expect has_row(screen, ["Net price at {terms.confidence}%", "  {money(quote.price.net)}"])
  expect has_row(screen, ["of it, risks", "  {money(quote.risk_reserve)}"])
  expect has_row(screen, ["VAT {terms.vat}%", "  {money(quote.price.vat)}"])
  expect has_row(screen, ["Gross price", "  {money(quote.price.net + quote.price.vat)}"])
  expect has_row(screen, ["Effort at {terms.confidence}%", "  {total_days(quote.price.effort)} "])
  expect has_row(screen, ["Day rate", "  {money(terms.day_rate.units)}"])
}

const seed_warning = "The price hangs on the seed: 150 000,00 to 300 000,00 zł net."

test "the screen warns for as long as the price hangs on the seed" {
  (seed, net) = each((1, "300 000,00 zł"), (10, "150 000,00 zł"))
  var driver = Driver.new(toss_up(Terms { seed }))
  screen = driver.press("")
  expect has_row(screen, ["Net price", net]) and screen.contains(seed_warning)
  expect driver.press("\t{down}").contains(seed_warning)

  at_90_percent = driver.press(enter_term(:confidence, "90"))
  expect has_row(at_90_percent, ["Net price at 90%", "300 000,00 zł"])
  expect not at_90_percent.contains("hangs")
  expect driver.press("u").contains(seed_warning)
}

test "the screen warns of too few trials" {
  trials = each(39, 40)
  var driver = Driver.new(toss_up(Terms { trials }))
  expect driver.press("").contains("Too few trials for this confidence.") == (trials == 39)
}

test "the warning leaves room for NOT SAVED, the keys and the prices" {
  var driver = Driver.new(toss_up())
  driver.app.save_problem = `"plans/portal.json": it has changed since it was read`
  screen = driver.press("")
  expect screen.contains(seed_warning) and screen.contains("NOT SAVED")
  expect screen.words().list().join(" ").contains("Quitting keeps a rescue copy.")
  expect has_row(screen, ["Gross price", "369 000,00 zł"]) and screen.contains("q quit")
}

test "no dialog or long message hides the warning" {
  sheet = toss_up()
  spare_risks = List.filled_by(30, at => Risk { name: "risk {at}", chance: 1, impact: 1 })
  var driver = Driver.new(Sheet.of(sheet.terms, sheet.tasks, sheet.risks + spare_risks, []))
  driver.app.save_problem = "folder/".repeat(each(8, 500))
  screen = driver.press(each("", "?", "t", "\r"))
  expect screen.contains(seed_warning)
}

test "a warning that's wider than the screen wraps" {
  risk = Risk { name: "Late API", chance: 20, impact: 10_000 }
  tasks = List.filled_by(10, at => task("task {at}", 100_000, 100_000, 100_000, [risk.name]))
  var driver = Driver.new(Sheet.of(Terms { day_rate: 1_000_000, trials: 100 }, tasks, [risk], []))
  driver.app.save_problem = "the disk is full"
  words = driver.press("").words().list().join(" ")
  expect words.contains("NOT SAVED: the disk is full.")
  expect words.contains(
    "The price hangs on the seed: 1 000 000 000 000,00 to 101 000 000 000 000,00 zł net."
  )
}
