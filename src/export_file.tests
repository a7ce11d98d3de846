import system { FakeDisk }
import tasks
import ./driver { Driver, quick_portal }
import ./sheet { Sheet, Terms }

with Fs, Disk, FileInfo, FileControl = FakeDisk.new()

expect default_name("plans/portal.json") == "portal.quote.txt"
expect default_name("v1.2") == "v1.2.quote.txt"

fn press(edit driver: Driver, keys: Str, quote_path: Path = "quote.txt") -> Text {
  driver.press(keys)
  export_if_asked(edit driver.app, quote_path, "sheet.json", is_sheet_new: false)
  driver.press("")
}

test "x exports the sheet as it stands, and asks before it replaces another quote" {
  run_as_written()
  var driver = Driver.new(quick_portal())
  expect press(edit driver, "x").contains("Exported to quote.txt.")
  expect press(edit driver, "x").contains("Exported to quote.txt.")

  expect press(edit driver, "+x").contains("Replace")
  expect not press(edit driver, "n").contains("Replace")
  expect Fs.files["quote.txt"] == export.document(quick_portal())

  expect press(edit driver, "x").contains("Replace")
  expect press(edit driver, "y").contains("Exported")
  expect Fs.files["quote.txt"].contains("Confidence is 81%")
}

test "an export that fails says so" {
  var driver = Driver.new(quick_portal())
  Fs.free_bytes = 0
  expect press(edit driver, "x").contains("Not exported") and not Fs.files.has("quote.txt")
}

test "the quote never replaces the sheet" {
  var driver = Driver.new(quick_portal())
  Fs.files["sheet.json"] = copy "the sheet".bytes
  expect press(edit driver, "x", "./sheet.json").contains("Not exported")
  expect Fs.files["sheet.json"] == "the sheet"
}

test "the quote doesn't take the name of a sheet whose file has been deleted" {
  var driver = Driver.new(quick_portal())
  expect press(edit driver, "x", "./sheet.json").contains("Not exported")
  expect not Fs.files.has("sheet.json")
}

test "only y replaces a file that holds something else" {
  run_as_written()
  var driver = Driver.new(quick_portal())
  Fs.files["quote.txt"] = copy "sent on Monday".bytes
  expect press(edit driver, "x").contains("Replace")
  _ = press(edit driver, each("\r", " ", "x", "n", "\x1b", "ny"))
  expect Fs.files["quote.txt"] == "sent on Monday"
}

test "of several leads who export to one new file at once, none replaces another's quote" {
  run_as_written()
  exported = tasks.map([11, 12, 13], seed => {
    var app = App.new(Sheet.of(Terms { seed, trials: 1 }, [], [], []))
    app.export_request = :keeping_old
    export_if_asked(edit app, "quote.txt", "sheet.json", is_sheet_new: false)
    if app.notice.starts_with("Exported") { export.document(app.book.sheet) } else { "" }
  })

  expect exported.filter(document => document != "") == [io.read_text("quote.txt")]
}
