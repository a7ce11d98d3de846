import ./driver { Driver, has_row }
import ./keyboard {
  clear, down, enter_term, enter_terms, escape, to_features, to_list_price, to_mobile_app, up,
}
import ./samples {
  bank_and_courier, bare_portal, portal, quick_portal, with_list_price, with_options,
}
import ./sheet { Feature, Impact, ListPrice, Risk, Sheet, Task, TaskDays, Terms }

fn shows_total(screen: Str, net: Str, confidence: Int) -> Bool {
  has_row(screen, ["Net total", "  {net},00 zł"])
    and has_row(screen, ["Confidence", " {confidence}%"])
}

// The column where this text ends, on the first line that has it.
fn right_edge(screen: Str, text: Str) -> Int {
  row = screen.lines().first_where(row => row.contains(text)) else panic("it's on the screen")
  row.cut_text(text).0.char_count() + text.char_count()
}

// Ten options with names of 40 letters, on a sheet that hangs on the seed and can't be saved.
fn crowded(
  terms: Terms = Terms {},
  days: TaskDays = 300,
  impact: Impact = 100,
  list_price: ListPrice? = none,
) -> Driver {
  risk = Risk { name: "Late", chance: 20, impact }
  core = samples.task("Core", days, days, days, [risk.name])
  features =
    List.filled_by(10, at => Feature { name: "{"Ż".repeat(39)}{at}", is_on: false, list_price })
  tasks = features.map(feature => Task { ..core, name: feature.name, feature: feature.name })
  var driver =
    Driver.new(Sheet.of(Terms { ..terms, trials: 100 }, tasks + [core], [risk], features))
  driver.app.save_problem = `"plans/portal.json": it has changed since it was read`
  driver
}

test "o lists the base and the options, and ticks add up their prices" {
  var driver = Driver.new(bare_portal())
  screen = driver.press("o")
  expect has_row(screen, ["Base", "156 900,00 zł"]) and shows_total(screen, "156 900", 80)
  expect has_row(screen, ["[ ] BLIK payments", " 9 500,00 zł"])
  expect has_row(screen, ["[ ] KSeF invoices", "27 100,00 zł"])
  expect has_row(screen, ["[ ] Mobile app", "39 800,00 zł"]) and not screen.contains("hangs")

  ticked = driver.press(" {down} {down} ")
  expect ticked.count("[x]") == 3 and shows_total(ticked, "233 300", 80)
  expect has_row(ticked, ["Gross total", "286 959,00 zł"])

  unticked = driver.press("{up} ")
  expect unticked.contains("[ ] KSeF") and shows_total(unticked, "206 200", 80)
}

test "the offer follows the sheet's changes and undos" {
  var driver = Driver.new(bare_portal())
  two_changes = enter_term(:rounding_step, "1") + enter_term(:rounding_step, "1 000")
  expect has_row(driver.press("{two_changes}o"), ["BLIK", "10 000,00 zł"])
  driver.press(escape)
  expect has_row(driver.press("uo"), ["BLIK", "9 440,00 zł"])
}

test "ticks change nothing, and are gone when the offer is opened again" {
  var driver = Driver.new(bank_and_courier())
  before = driver.press("{to_features}{down}")
  opened = driver.press("o")
  expect shows_total(driver.press(" {down} "), "270 000", 99)
  expect driver.press(escape) == before and driver.session.focused_name() == "feature"
  expect driver.press("u").contains("Nothing to undo.") and driver.press("o") == opened
  expect driver.press(" ").contains("[x] Bank")
}

test "no key changes the sheet behind the offer" {
  var driver = Driver.new(quick_portal())
  driver.press("+{each("", to_features, "{to_mobile_app} ")}o")
  before = driver.app.book.sheet
  driver.press(each("u", "d", "]", "1", "+", " ", "t", "a", "\r", "\t\t "))
  expect driver.app.book.sheet == before
  expect driver.app.offer is not none and driver.app.dialog is none
}

test "the offer warns of any pick's luck, or of too few trials" {
  var driver = Driver.new(bank_and_courier(bank_chance: 20))
  expect not driver.press("").contains("hangs")
  expect driver.press("o").contains("The offer hangs on the seed.")
  expect not driver.press(escape).contains("hangs")

  screen = driver.press(enter_term(:trials, "39") + "o")
  expect screen.contains("Too few trials for this confidence.") and not screen.contains("hangs")
}

test "eleven options are refused, and ten are offered" {
  var driver = Driver.new(with_options(11))
  expect driver.press("o").contains("an offer can have ten options at most")
  screen = driver.press("do")
  expect screen.count("[ ] feature") == 10 and not screen.contains("feature 0")
}

test "an option's list price and calculated price each stand under their heading" {
  var driver = Driver.new(with_list_price(bank_and_courier(), "Bank", 45_000))
  screen = driver.press("o")
  expect has_row(screen, ["[ ] Bank", "60 000,00 zł  45 000,00 zł"])
  expect right_edge(screen, "Calculated") == right_edge(screen, "60 000,00 zł")
  expect right_edge(screen, "Net price") == right_edge(screen, "45 000,00 zł")
  expect has_row(screen, ["[ ] Courier", "60 000,00 zł"]) and screen.count("60 000,00") == 2
  expect shows_total(driver.press(" "), "195 000", 84)
  expect shows_total(driver.press("{down} "), "255 000", 97)
}

test "a list price stays as the terms and the name change, until it's cleared" {
  var driver = Driver.new(portal())
  listed = driver.press("{to_mobile_app}{to_list_price}44 990\ro ")
  expect has_row(listed, ["Mobile app", "39 700,00 zł  44 990,00 zł"])
  expect shows_total(listed, "238 290", 83) and has_row(listed, ["Gross total", "293 096,70 zł"])

  driver.press(escape)
  new_terms = enter_terms([(:day_rate, "1 700"), (:rounding_step, "1 000")])
  moved = driver.press("{new_terms}\r{clear}Aplikacja\ro")
  expect has_row(moved, ["Base", "206 000,00 zł"])
  expect has_row(moved, ["Aplikacja", "43 000,00 zł  44 990,00 zł"])

  driver.press(escape)
  cleared = driver.press("{to_list_price}\ro")
  expect has_row(cleared, ["Aplikacja", "43 000,00 zł"])
  expect not cleared.contains("44 990") and not cleared.contains("Calculated")

  driver.press(escape)
  expect driver.press("uo") == moved
}

test "a list price has no effect while its feature is on" {
  var driver = Driver.new(with_list_price(portal(), "Mobile app", 44_990))
  screen = driver.press("{to_mobile_app} o")
  expect has_row(screen, ["Base", "233 000,00 zł"]) and screen.contains("There are no options.")
  driver.press(escape)
  expect has_row(driver.press(" o"), ["Mobile app", "39 700,00 zł  44 990,00 zł"])
}

test "a list price that's too low is refused, and raising it by the shortfall is enough" {
  var driver = Driver.new(with_list_price(portal(), "Mobile app", 30_000))
  screen = driver.press("o")
  expect screen.contains("Not opened: a pick would be 9 628,00 zł short")
    and driver.app.offer is none
  expect screen.contains(`Raise the list price of "Mobile app" (calculated: 39 700,00 zł).`)
  expect shows_total(driver.press("{to_mobile_app}{to_list_price}39 628\ro "), "232 928", 80)
}

test "ten names of 40 letters fit in full, with NOT SAVED and both warnings" {
  terms = Terms { project: "P".repeat(40), day_rate: 1_000_000 }
  var driver = crowded(terms, days: 100_000, impact: 10_000)
  features = driver.app.book.sheet.features
  screen = driver.press("o")
  expect features.all(feature => has_row(screen, [feature.name, "00 000 000 000,00 zł"]))
  expect screen.contains(terms.project) and not screen.contains("…")
  expect screen.contains("Confidence") and screen.contains("NOT SAVED")
  expect screen.contains("The offer hangs on the seed.") and screen.contains("Esc close")
  expect has_row(screen, ["The price hangs on the seed", "zł net."])
}

test "they also fit with two prices each, of under a million" {
  var driver = crowded(list_price: 999_999.99)
  screen = driver.press("o")
  for feature in driver.app.book.sheet.features {
    expect has_row(screen, [feature.name, "0 000,00 zł  999 999,99 zł"])
  }

  expect not screen.contains("…") and screen.contains("Confidence") and screen.contains("NOT SAVED")
  expect screen.contains("The offer hangs on the seed.") and screen.contains("Esc close")
  expect has_row(screen, ["The price hangs on the seed", "zł net."])
}

test "a refusal that names all ten can be read in full" {
  var driver = crowded(list_price: 1)
  screen = driver.press("o")
  expect driver.app.book.sheet.features.all(feature => screen.contains(feature.name))
  expect screen.contains("Not opened") and screen.contains("zł).") and screen.contains("NOT SAVED")
  expect has_row(screen, ["The price hangs on the seed", "zł net."])
}

test "an offer can be drawn and ticked at any size" (columns: u8, rows: u8, has_options: Bool) {
  var driver = Driver.new(with_options(if has_options { 3 } else { 0 }), (columns, rows))
  driver.press("o {down} ")
}
