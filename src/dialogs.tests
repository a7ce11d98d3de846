import ./driver { Driver }
import ./keyboard {
  clear, down, enter_term, enter_terms, escape, left, right, to_features, to_high_estimate,
  to_list_price, to_mobile_app, to_risks, to_task_feature,
}
import ./quote { Quote }
import ./samples { quick_portal, task, with_list_price }
import ./sheet { Feature, ListPrice, Risk, Task, Terms }

test "a sheet is entered from nothing" {
  var driver = Driver.new(Sheet.empty())
  expect driver.press("").contains("Press a to add a task.")
  driver.press("\taLate\t30\t50\r")
  driver.press("\taApp\r")
  screen = driver.press("\taŁącze q\t2,5\t2,5\t2,5\t \t \r")

  sheet = driver.app.book.sheet
  expect sheet.risks == [Risk { name: "Late", chance: 30, impact: 50 }]
  expect sheet.tasks == [Task { ..task("Łącze q", 2.5, 2.5, 2.5, ["Late"]), feature: "App" }]
  expect screen.contains("3,75 days") and screen.contains("5 625,00 zł")
  expect driver.press(enter_term(:day_rate, "2 000")).contains("7 500,00 zł")
}

test "a refused form stays open, on the field to correct" {
  var driver = Driver.new(quick_portal())
  expect driver.press("aorder history\t5\t4\t9\r").contains("Likely: enter days, from Low")
  expect driver.press("{clear}6\r").contains("there's already a task called")
  expect driver.app.book.sheet == quick_portal()

  driver.press(" 2\r")
  expect driver.app.book.sheet.tasks[driver.app.task] == task("order history 2", 5, 6, 9)
}

test "a long list of risks doesn't hide why a form was refused" {
  risks = List.filled_by(30, at => Risk { name: "risk {at}", chance: 1, impact: 1 })
  var driver = Driver.new(Sheet.of(quick_portal().terms, [], risks, []))
  expect driver.press("aA{"\t".repeat(33)} \r").contains("Low: enter")
  driver.press("1\t2\t3\r")
  expect driver.app.book.sheet.tasks == [task("A", 1, 2, 3, ["risk 29"])]
}

test "Enter edits the selected row, and Esc leaves it as it was" {
  var driver = Driver.new(quick_portal())
  driver.press("{down}{to_high_estimate}0{escape}")
  expect driver.app.dialog is none and driver.app.book.sheet == quick_portal()
  driver.press("{to_high_estimate}0\r")
  expect driver.app.book.sheet.tasks[1] == task("Accounts and sign-in", 4, 6, 100)
}

test "a task's form sets its feature and its marks, and nothing else" {
  (arrows, feature) = each((right, "KSeF invoices"), (left, "Mobile app"))
  var driver = Driver.new(quick_portal()), tasks = copy quick_portal().tasks
  driver.press("{to_task_feature}{arrows}\t \t\t \r")
  tasks[0].feature = feature
  tasks[0].risks = ["Dirty data"]
  expect driver.app.book.sheet.tasks == tasks
}

// A form knows its row by position, so if rows moved meanwhile, it would overwrite another.
test "no key changes the sheet behind an open form" {
  var driver = Driver.new(quick_portal())
  driver.press("d{to_task_feature}")
  before = driver.app.book.sheet
  driver.press(each("u", "d", "]", "1", "+"))
  expect driver.app.book.sheet == before and driver.app.dialog is some(:form(_))
}

test "the selection follows a risk that drops in the ranking" {
  var driver = Driver.new(quick_portal())
  selected = driver.app.risk
  driver.press("{to_risks}\r\t{clear}0\r")
  expect driver.app.risk == selected and driver.app.selected_risk_rank() > 0
  expect driver.app.book.sheet.risks[selected].chance == 0
}

test "the terms refuse a bad date or step, and nothing changes" {
  (field, typed, complaint) = each(
    (forms.Field.valid_until, "2027-02-29", "Valid until: enter a real date"),
    (:valid_until, "28.02.2027", "Valid until: enter a real date"),
    (:rounding_step, "0", "Rounding step: enter whole złoty"),
    (:rounding_step, "2,5", "Rounding step: enter whole złoty"),
    (:rounding_step, "100 001", "Rounding step: enter whole złoty"),
  )
  var driver = Driver.new(quick_portal())
  expect driver.press(enter_terms([(:client, "Żuraw"), (field, typed)])).contains(complaint)
  expect driver.app.book.sheet == quick_portal()
}

test "the client and the date are set, cleared and undone" {
  date = each("2028-02-29", "1999-12-31")
  var driver = Driver.new(quick_portal())
  driver.press(enter_terms([
    (:client, " Żuraw S.A. "),
    (:valid_until, date),
    (:rounding_step, "100 000"),
  ]))
  terms = driver.app.book.sheet.terms
  expect terms.client == "Żuraw S.A." and terms.valid_until?.text() == date
  expect terms.rounding_step == 100_000

  driver.press(enter_terms([(:client, ""), (:valid_until, " ")]))
  expect driver.app.book.sheet.terms == Terms { ..terms, client: none, valid_until: none }
  driver.press("u")
  expect driver.app.book.sheet.terms == terms
  driver.press("u")
  expect driver.app.book.sheet == quick_portal()
}

test "a new feature is offered when off, unless its form says no" {
  (typed, offer_when_off) = each(("", true), ("\t ", false))
  var driver = Driver.new(Sheet.empty())
  driver.press("{to_features}aApp{typed}\r")
  expect driver.app.book.sheet.features == [Feature { name: "App", offer_when_off }]
}

test "a new feature takes a list price that's typed as the day rate is, or none" {
  cases: List<(Text, ListPrice?)> = [
    ("9 999,50", 9999.5),
    ("44999.5", 44_999.5),
    ("100 000 000", 100_000_000),
    ("0", 0),
    (" ", none),
  ]
  (typed, list_price) = each(cases)
  var driver = Driver.new(Sheet.empty())
  expect driver.press("{to_features}aApp\t\t{typed}").contains("List price, zł")
  driver.press("\r")
  expect driver.app.book.sheet.features == [Feature { name: "App", list_price }]
}

test "a feature's form refuses a bad list price, and nothing changes" {
  var driver = Driver.new(quick_portal())
  screen = driver.press("{to_mobile_app}{to_list_price}{each("-1", "45,000", "100 000 000,01")}\r")
  expect screen.contains("List price, zł: enter 0 to 100 000 000,00 net, or nothing.")
  expect driver.app.book.sheet == quick_portal()
}

test "a list price stays through a rename and both switches, and is cleared and undone" {
  var driver = Driver.new(quick_portal())
  driver.press("{to_mobile_app}{to_list_price}44 990\r\r{clear}App\t \r ")
  listed = Feature { name: "App", is_on: true, offer_when_off: false, list_price: 44_990 }
  expect driver.app.book.sheet.features[2] == listed

  driver.press("{to_list_price}\r")
  expect driver.app.book.sheet.features[2] == Feature { ..listed, list_price: none }
  driver.press("uuu")
  expect driver.app.book.sheet == with_list_price(quick_portal(), "Mobile app", 44_990)
  driver.press("u")
  expect driver.app.book.sheet == quick_portal()
}

test "? lists the keys" {
  var driver = Driver.new(quick_portal())
  expect driver.press("?").contains("undo") and not driver.press(escape).contains("undo")
}

const whole_forms: [Str; 3] = ["aA\t1\t2\t3\r", "aA\t50\t50\r", "aA\r"]

test "after any keys, the quote is the sheet's, and undo leads back to the start" (
  choices: [u8; 30],
) {
  var driver = Driver.new(quick_portal())
  driver.press("")
  for choice in choices {
    events = driver.session.active_events()
    at = choice % (events.size + whole_forms.size)
    if at < events.size { driver.session.send_event(events[at]) }
    driver.press(whole_forms.get(at - events.size) else "")
  }

  edit book = driver.app.book
  expect book.quote.value == Quote.of(Sheet.from_json(book.sheet.to_json()))
  while book.undo() {}
  expect book.sheet == quick_portal()
}
