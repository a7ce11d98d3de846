import system { FakeDisk }
import tasks
import ./driver { Driver }
import ./keyboard { escape }
import ./samples { quick_portal }
import ./sheet { Sheet, Terms }

with Fs, Disk, FileInfo, FileControl = FakeDisk.new()

expect default_name("plans/portal.json", :quote) == "portal.quote.txt"
expect default_name("v1.2", :quote) == "v1.2.quote.txt"
expect default_name("plans/portal.json", :offer) == "portal.offer.txt"

fn paths_with(quote: Path) -> Paths { Paths { sheet: "sheet.json", quote, offer: "offer.txt" } }

// A sheet whose file has gone since it was opened, which blocks no export.
fn deleted_sheet() -> SheetFile {
  with Fs, Disk, FileInfo, FileControl = FakeDisk.new() {
    io.save("sheet.json", Sheet.empty().to_json())
    SheetFile.open("sheet.json")
  }
}

fn press(edit driver: Driver, keys: Str, quote_path: Path = "quote.txt") -> Text {
  driver.press(keys)
  export_if_asked(edit driver.app, paths_with(quote_path), deleted_sheet())
  driver.press("")
}

test "x exports the sheet as it stands, and asks before it replaces another quote" {
  run_as_written()
  var driver = Driver.new(quick_portal())
  expect press(edit driver, "x").contains("Exported to quote.txt.")
  expect press(edit driver, "x").contains("Exported to quote.txt.")

  expect press(edit driver, "+x").contains("Replace")
  expect not press(edit driver, "n").contains("Replace")
  expect Fs.files["quote.txt"] == export.document(quick_portal())

  expect press(edit driver, "x").contains("Replace")
  expect press(edit driver, "y").contains("Exported")
  expect Fs.files["quote.txt"].contains("Confidence is 81%")
}

test "an export that fails says so" {
  var driver = Driver.new(quick_portal())
  Fs.free_bytes = 0
  expect press(edit driver, "x").contains("Not exported") and not Fs.files.has("quote.txt")
}

test "the quote never replaces the sheet" {
  var driver = Driver.new(quick_portal())
  Fs.files["sheet.json"] = quick_portal().to_json().into_bytes()
  expect press(edit driver, "x", "./sheet.json").contains("Not exported: the quote would replace")
  expect Fs.files["sheet.json"] == quick_portal().to_json()
}

test "the quote doesn't take the name of a sheet whose file has been deleted" {
  var driver = Driver.new(quick_portal())
  expect press(edit driver, "x", "./sheet.json").contains("Not exported")
  expect not Fs.files.has("sheet.json")
}

test "only y replaces a file that holds something else" {
  run_as_written()
  var driver = Driver.new(quick_portal())
  Fs.files["quote.txt"] = copy "sent on Monday".bytes
  expect press(edit driver, "x").contains("Replace")
  _ = press(edit driver, each("\r", " ", "x", "n", escape, "ny"))
  expect Fs.files["quote.txt"] == "sent on Monday"
}

test "of several leads who export to one new file at once, none replaces another's quote" {
  run_as_written()
  exported = tasks.map([11, 12, 13], seed => {
    var app = App.new(Sheet.of(Terms { seed, trials: 1 }, [], [], []))
    app.export_request = :keeping_old
    export_if_asked(edit app, paths_with("quote.txt"), deleted_sheet())
    if app.notice.starts_with("Exported") { export.document(app.book.sheet) } else { "" }
  })

  expect exported.filter(document => document != "") == [io.read_text("quote.txt")]
}

test "x on the offer asks before it replaces other text, and the ticks stay" {
  run_as_written()
  var driver = Driver.new(quick_portal())
  Fs.files["offer.txt"] = copy "sent on Monday".bytes
  expect press(edit driver, "o x").contains("offer.txt already exists, and differs from this offer")
  kept = press(edit driver, each("n", escape, " \rxn"))
  expect kept.contains("[x] Mobile app") and Fs.files["offer.txt"] == "sent on Monday"

  expect press(edit driver, "x").contains("Replace")
  expect press(edit driver, "y").contains("Exported to offer.txt.")
  expect Fs.files["offer.txt"].starts_with("OFERTA") and Fs.files.keys() == ["offer.txt"]

  // The ticks aren't in the document, so there's nothing to ask.
  expect press(edit driver, " x").contains("Exported to offer.txt.")
}

test "of several leads who export offers to one new file at once, none replaces another's" {
  run_as_written()
  exported = tasks.map([5, 8, 23], vat => {
    var app = App.new(Sheet.of(Terms { vat, trials: 1 }, [], [], []))
    app.open_offer()
    app.export_request = :keeping_old
    export_if_asked(edit app, paths_with("quote.txt"), deleted_sheet())
    if app.notice.starts_with("Exported") { app.offer?.priced.offer.document() } else { none }
  })

  expect exported.filter_map(document => document) == [io.read_text("offer.txt")]
}

test "a file that has been changed blocks an export, unless it opens as the sheet on the screen" {
  run_as_written()
  contents = quick_portal().to_json()
  var expected = "Not exported: the sheet's file has changed."
  match each(0..5) {
    0 => io.save("sheet.json", contents.first_bytes(100))
    1 => io.make_folders("sheet.json")
    2 => file_details.make_pipe("sheet.json", 0o600)
    3 => {
      Fs.denied = ["sheet.json"]
      expected = `Not exported: "./sheet.json": access is denied`
    }
    else => {
      io.save("sheet.json", contents.replace("\n", ""))
      expected = "Exported"
    }
  }

  var driver = Driver.new(quick_portal())
  expect press(edit driver, "x").contains(expected)
  expect Fs.files.has("quote.txt") == (expected == "Exported")
}

test "a save that failed doesn't block an export, whether or not it reached the file" {
  run_as_written()
  io.save("sheet.json", quick_portal().to_json())
  var file = SheetFile.open("sheet.json"), driver = Driver.new(quick_portal())
  driver.press("+")
  Fs.syncs_before_failure = each(0..2)
  expect file.save("sheet.json", driver.app.book.sheet) fails _

  Fs.syncs_before_failure = none
  driver.press("+x")
  export_if_asked(edit driver.app, paths_with("quote.txt"), file)
  expect Fs.files["quote.txt"].contains("Confidence is 82%")
}
