import ./driver { Driver, down, has_row, quick_portal }
import ./samples { bank_and_courier, bare_portal, portal, with_list_price, with_options }
import ./sheet { Feature, Risk, Sheet, Task, Terms }

const escape = "\x1b"
const up = "\x1b[A"

fn shows_total(screen: Str, net: Str, confidence: Int) -> Bool {
  has_row(screen, ["Net total", "  {net},00 zł"])
    and has_row(screen, ["Confidence", " {confidence}%"])
}

test "o lists the base and the options, and ticks add up their prices" {
  var driver = Driver.new(bare_portal())
  screen = driver.press("o")
  expect has_row(screen, ["Base", "156 900,00 zł"]) and shows_total(screen, "156 900", 80)
  expect has_row(screen, ["[ ] BLIK payments", " 9 500,00 zł"])
  expect has_row(screen, ["[ ] KSeF invoices", "27 100,00 zł"])
  expect has_row(screen, ["[ ] Mobile app", "39 800,00 zł"]) and not screen.contains("hangs")

  ticked = driver.press(" {down} {down} ")
  expect ticked.count("[x]") == 3 and shows_total(ticked, "233 300", 80)
  expect has_row(ticked, ["Gross total", "286 959,00 zł"])

  unticked = driver.press("{up} ")
  expect unticked.contains("[ ] KSeF") and shows_total(unticked, "206 200", 80)
}

test "the offer follows the sheet's changes and undos" {
  var driver = Driver.new(bare_portal())
  to_step = "t{"\t".repeat(8)}\x15"
  expect has_row(driver.press("{to_step}1\r{to_step}1 000\ro"), ["BLIK", "10 000,00 zł"])
  driver.press(escape)
  expect has_row(driver.press("uo"), ["BLIK", "9 440,00 zł"])
}

test "ticks change nothing, and are gone when the offer is opened again" {
  var driver = Driver.new(bank_and_courier())
  before = driver.press("\t\t{down}")
  opened = driver.press("o")
  expect shows_total(driver.press(" {down} "), "270 000", 99)
  expect driver.press(escape) == before and driver.session.focused_name() == "feature"
  expect driver.press("u").contains("Nothing to undo.") and driver.press("o") == opened
  expect driver.press(" ").contains("[x] Bank")
}

test "no key changes the sheet behind the offer" {
  var driver = Driver.new(quick_portal())
  driver.press("+{each("", "\t\t", "\t\t{down}{down} ")}o")
  before = driver.app.book.sheet
  driver.press(each("u", "d", "]", "1", "+", " ", "t", "a", "\r", "\t\t "))
  expect driver.app.book.sheet == before
  expect driver.app.offer is not none and driver.app.dialog is none
}

test "the offer warns of any pick's luck, or of too few trials" {
  var driver = Driver.new(bank_and_courier(bank_chance: 20))
  expect not driver.press("").contains("hangs")
  expect driver.press("o").contains("The offer hangs on the seed.")
  expect not driver.press(escape).contains("hangs")

  screen = driver.press("t\t\t\t\t\x1539\ro")
  expect screen.contains("Too few trials for this confidence.") and not screen.contains("hangs")
}

test "eleven options are refused, and ten are offered" {
  var driver = Driver.new(with_options(11))
  expect driver.press("o").contains("an offer can have ten options at most")
  screen = driver.press("do")
  expect screen.count("[ ] feature") == 10 and not screen.contains("feature 0")
}

const to_mobile_app = "\t\t{down}{down}"
const to_list_price = "\r\t\t\x15"

test "a list price that's too low is refused, and raising it by the shortfall is enough" {
  var driver = Driver.new(with_list_price(portal(), "Mobile app", 30_000))
  screen = driver.press("o")
  expect screen.contains("Not opened: a pick would be 9 628,00 zł short")
    and driver.app.offer is none
  expect screen.contains(`Raise the list price of "Mobile app" (calculated: 39 700,00 zł).`)
  expect shows_total(driver.press("{to_mobile_app}{to_list_price}39 628\ro "), "232 928", 80)
}

test "ten names of 40 letters fit in full, with NOT SAVED and both warnings" {
  risk = Risk { name: "Late", chance: 20, impact: 10_000 }
  core = samples.task("Core", 100_000, 100_000, 100_000, [risk.name])
  features = List.filled_by(10, at => Feature { name: "{"Ż".repeat(39)}{at}", is_on: false })
  tasks = features.map(feature => Task { ..core, name: feature.name, feature: feature.name })
  terms = Terms { project: "P".repeat(40), day_rate: 1_000_000, trials: 100 }
  var driver = Driver.new(Sheet.of(terms, tasks + [core], [risk], features))
  driver.app.save_problem = `"plans/portal.json": it has changed since it was read`

  screen = driver.press("o")
  expect features.all(feature => has_row(screen, [feature.name, "00 000 000 000,00 zł"]))
  expect screen.contains(terms.project) and not screen.contains("…")
  expect screen.contains("Confidence") and screen.contains("NOT SAVED")
  expect screen.contains("The offer hangs on the seed.") and screen.contains("Esc close")
  expect has_row(screen, ["The price hangs on the seed", "zł net."])
}

test "an offer can be drawn and ticked at any size" (columns: u8, rows: u8, has_options: Bool) {
  var driver = Driver.new(with_options(if has_options { 3 } else { 0 }), (columns, rows))
  driver.press("o {down} ")
}
