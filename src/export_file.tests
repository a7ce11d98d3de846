import system { FakeDisk }
import tasks
import ./driver { Driver, quick_portal }
import ./sheet { Sheet, Terms }

with Fs, Disk, FileInfo, FileControl = FakeDisk.new()

expect default_name("plans/portal.json", "quote") == "portal.quote.txt"
expect default_name("v1.2", "quote") == "v1.2.quote.txt"
expect default_name("plans/portal.json", "offer") == "portal.offer.txt"

fn paths_with(quote: Path) -> Paths { Paths { sheet: "sheet.json", quote, offer: "offer.txt" } }

fn press(edit driver: Driver, keys: Str, quote_path: Path = "quote.txt") -> Text {
  driver.press(keys)
  export_if_asked(edit driver.app, paths_with(quote_path), is_sheet_new: false)
  driver.press("")
}

test "x exports the sheet as it stands, and asks before it replaces another quote" {
  run_as_written()
  var driver = Driver.new(quick_portal())
  expect press(edit driver, "x").contains("Exported to quote.txt.")
  expect press(edit driver, "x").contains("Exported to quote.txt.")

  expect press(edit driver, "+x").contains("Replace")
  expect not press(edit driver, "n").contains("Replace")
  expect Fs.files["quote.txt"] == export.document(quick_portal())

  expect press(edit driver, "x").contains("Replace")
  expect press(edit driver, "y").contains("Exported")
  expect Fs.files["quote.txt"].contains("Confidence is 81%")
}

test "an export that fails says so" {
  var driver = Driver.new(quick_portal())
  Fs.free_bytes = 0
  expect press(edit driver, "x").contains("Not exported") and not Fs.files.has("quote.txt")
}

test "the quote never replaces the sheet" {
  var driver = Driver.new(quick_portal())
  Fs.files["sheet.json"] = copy "the sheet".bytes
  expect press(edit driver, "x", "./sheet.json").contains("Not exported")
  expect Fs.files["sheet.json"] == "the sheet"
}

test "the quote doesn't take the name of a sheet whose file has been deleted" {
  var driver = Driver.new(quick_portal())
  expect press(edit driver, "x", "./sheet.json").contains("Not exported")
  expect not Fs.files.has("sheet.json")
}

test "only y replaces a file that holds something else" {
  run_as_written()
  var driver = Driver.new(quick_portal())
  Fs.files["quote.txt"] = copy "sent on Monday".bytes
  expect press(edit driver, "x").contains("Replace")
  _ = press(edit driver, each("\r", " ", "x", "n", "\x1b", "ny"))
  expect Fs.files["quote.txt"] == "sent on Monday"
}

test "of several leads who export to one new file at once, none replaces another's quote" {
  run_as_written()
  exported = tasks.map([11, 12, 13], seed => {
    var app = App.new(Sheet.of(Terms { seed, trials: 1 }, [], [], []))
    app.export_request = :keeping_old
    export_if_asked(edit app, paths_with("quote.txt"), is_sheet_new: false)
    if app.notice.starts_with("Exported") { export.document(app.book.sheet) } else { "" }
  })

  expect exported.filter(document => document != "") == [io.read_text("quote.txt")]
}

test "x on the offer asks before it replaces other text, and the ticks stay" {
  run_as_written()
  var driver = Driver.new(quick_portal())
  Fs.files["offer.txt"] = copy "sent on Monday".bytes
  expect press(edit driver, "o x").contains("offer.txt already exists, and differs from this offer")
  kept = press(edit driver, each("n", "\x1b", " \rxn"))
  expect kept.contains("[x] Mobile app") and Fs.files["offer.txt"] == "sent on Monday"

  expect press(edit driver, "x").contains("Replace")
  expect press(edit driver, "y").contains("Exported to offer.txt.")
  expect Fs.files["offer.txt"].starts_with("OFERTA") and Fs.files.keys() == ["offer.txt"]

  // The ticks aren't in the document, so there's nothing to ask.
  expect press(edit driver, " x").contains("Exported to offer.txt.")
}

test "of several leads who export offers to one new file at once, none replaces another's" {
  run_as_written()
  exported = tasks.map([5, 8, 23], vat => {
    var app = App.new(Sheet.of(Terms { vat, trials: 1 }, [], [], []))
    app.open_offer()
    app.export_request = :keeping_old
    export_if_asked(edit app, paths_with("quote.txt"), is_sheet_new: false)
    if app.notice.starts_with("Exported") { app.offer?.priced.offer.document() } else { none }
  })

  expect exported.filter_map(document => document) == [io.read_text("offer.txt")]
}
