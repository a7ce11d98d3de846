// Several leads run the real program on one simulated disk, each with a terminal of their own.
import extra/tui
import server/scenarios {
  HostProcess, read_file, read_file_bytes, remove_file, start_command, wait, write_file,
}
import ./export
import ./keyboard { escape, to_mobile_app }
import ./main
import ./pricing { Pricing }
import ./quote { Quote }
import ./samples { portal_json, quick_portal }
import ./sheet { Sheet }

with scenarios

fn with_portal(scene: fn()) {
  scenarios.run(main.main, autostart: false, files: [("portal.json", portal_json)], scene)
}

data Lead { process: HostProcess }

fn Lead.new(arguments: Str = "portal.json") -> Lead {
  lead = Lead { process: start_command(arguments, has_terminal: true) }
  expect lead.press("").contains("Gross price")
  lead
}

// Returns the text on the screen after the pause.
fn Lead.press(self, keys: Str, pause: Duration = 1s) -> ignorable Text {
  @process.type_text(keys)
  wait(pause)
  var pane = tui.Pane.new(80, 24, 0)
  _ = pane.push(@process.terminal_output().bytes)
  pane.frame(0).text()
}

// Returns the exit code.
fn Lead.quit_after(self, keys: Str) -> Int? {
  @process.type_text("{keys}q")
  @process.wait_for_exit(10s)
}

// Returns a lead who opened the sheet before another pressed these keys and quit.
fn late_lead(keys: Str) -> Lead {
  late = Lead.new()
  expect Lead.new().quit_after(keys) == 0
  late
}

fn text_in(name: Str) -> Text { read_file(name) else panic("that file exists") }

fn sheet_in(name: Str) -> Sheet { Sheet.from_json(text_in(name)) }

// The confidence, and the net price in grosze.
fn price_in(name: Str) -> (Int, i128) {
  sheet = sheet_in(name)
  (sheet.terms.confidence, Quote.of(sheet).price.net)
}

fn file_names() -> List<Text> { scenarios.main_host().edit_disk(disk => disk.files.keys()) }

fn has_file(name: Str) -> Bool { read_file(name) is not none }

test "a lead who tries another's change and takes it back leaves their save alone" {
  // A comma stands for a second's pause.
  (theirs, keys, confidence, zloty) = each(
    ("2", "2,u", 80, 203_968),
    ("2", "2u", 80, 203_968),
    ("{to_mobile_app} ", "{to_mobile_app} , ", 80, 232_928),
    ("+++", "+,+,+,+,+,-,-,-,-,-", 83, 197_440),
  )
  with_portal(() => {
    late = late_lead(theirs)
    for burst in keys.split(',') {
      wait(1s)
      late.process.type_text(burst)
    }

    expect late.quit_after("") == 0 and not has_file("portal.rescue.json")
    expect price_in("portal.json") == (confidence, 100 * zloty)
  })
}

test "changes beyond another lead's are NOT SAVED, and are rescued" {
  with_portal(() => {
    late = late_lead("2")
    late.press("2")
    expect late.press("+").contains("NOT SAVED") and late.quit_after("") == 1
    expect price_in("portal.json") == (80, 203_968_00)
    expect price_in("portal.rescue.json") == (81, 205_280_00)
  })
}

test "NOT SAVED goes as soon as the change is undone" {
  with_portal(() => {
    late = late_lead("2")
    expect late.press("+", pause: 100ms).contains("NOT SAVED")
    expect not late.press("u", pause: 100ms).contains("NOT SAVED")
  })
}

test "a lead who ends with the very sheet that another saved needs no rescue" {
  is_quick = each(false, true)
  with_portal(() => {
    late = late_lead("2")
    if not is_quick { expect not late.press("2").contains("NOT SAVED") }
    expect late.quit_after(if is_quick { "2" } else { "" }) == 0
    expect not has_file("portal.rescue.json") and price_in("portal.json") == (80, 203_968_00)
  })
}

test "a change that another lead had saved too is NOT SAVED once they've moved on" {
  with_portal(() => {
    late = late_lead("2")
    late.press("2")
    expect Lead.new().quit_after("+") == 0
    expect late.press("").contains("NOT SAVED") and late.quit_after("") == 1
    expect price_in("portal.rescue.json") == (80, 203_968_00)
  })
}

test "saves resume by themselves once a deleted file's bytes are put back" {
  with_portal(() => {
    lead = Lead.new()
    remove_file("portal.json")
    expect lead.press("+").contains("NOT SAVED")
    write_file("portal.json", portal_json)
    expect not lead.press("", pause: 1s).contains("NOT SAVED") and lead.quit_after("") == 0
    expect not has_file("portal.rescue.json") and price_in("portal.json") == (81, 194_608_00)
  })
}

test "another lead's change that was undone doesn't stop a save" {
  with_portal(() => {
    first = Lead.new()
    first.press("+")
    second = Lead.new()
    expect first.quit_after("+u") == 0
    expect not second.press("-").contains("NOT SAVED") and second.quit_after("") == 0
    expect not has_file("portal.rescue.json") and price_in("portal.json") == (80, 193_296_00)
  })
}

const outdated = "Not exported: the sheet's file has changed. Quit and open it again."

test "neither document is exported after another lead's save, until the sheet is opened again" {
  keys = each("", "o", "+", "+o", "+u", "+uo")
  with_portal(() => {
    late = late_lead("2")
    is_unsaved = keys.contains("+") and not keys.contains("u")
    expect late.press(keys).contains("NOT SAVED") == is_unsaved
    screen = late.press("x")
    expect screen.contains(outdated) and screen.contains("NOT SAVED") == is_unsaved
    expect late.quit_after("") == if is_unsaved { 1 } else { 0 }
    expect not has_file("portal.quote.txt") and not has_file("portal.offer.txt")

    expect Lead.new().quit_after("ox") == 0
    expect text_in("portal.offer.txt").contains("Cena netto   204 000,00 zł")
    expect text_in("portal.offer.txt").contains("Store release\nCena netto   39 200,00 zł")
  })
}

test "a lead whose screen has the very sheet that another saved can export it" {
  with_portal(() => {
    expect late_lead("2").press("2x").contains("Exported to")
    expect text_in("portal.quote.txt").contains("Net price    203 968,00 zł")
  })
}

test "y is refused if another lead has saved since the question" {
  (keys, name) = each(("x", "portal.quote.txt"), ("ox", "portal.offer.txt"))
  with_portal(() => {
    write_file(name, "other text")
    late = Lead.new()
    expect late.press(keys).contains("Replace")
    expect Lead.new().quit_after("2") == 0
    expect late.press("y").contains(outdated) and text_in(name) == "other text"
    expect not late.press("x").contains("Replace")
  })
}

test "a new sheet that another lead saves first is only exported while the screen matches it" {
  with_portal(() => {
    late = Lead.new("new.json")
    expect Lead.new("new.json").quit_after("+") == 0
    expect late.press("x").contains(outdated) and not has_file("new.quote.txt")
    expect late.press("+x").contains("Exported to")
  })
}

test "a new sheet isn't exported before its first save, nor to its own file afterward" {
  unsaved = "Not exported: nothing has been saved in this new sheet yet."
  with_portal(() => {
    lead = Lead.new("new.json --quote new.json")
    expect lead.press("x").contains(unsaved) and lead.press("ox").contains(unsaved)
    expect file_names() == ["portal.json"]
    lead.press(escape)
    expect lead.press("+x").contains("Not exported: the quote would replace the sheet itself.")
  })
}

test "another lead's save is the reason given, even for an export to the sheet's own file" {
  with_portal(() => {
    late = Lead.new("portal.json --quote portal.json --offer portal.json")
    expect late.press("ox").contains("Not exported: the offer would replace the sheet itself.")
    expect Lead.new().quit_after("2") == 0
    expect late.press("x").contains(outdated) and late.quit_after("") == 0
    expect file_names() == ["portal.json"] and price_in("portal.json") == (80, 203_968_00)
  })
}

type Who = ann | bo

table Move | keys: Str {
  raise    | "+"
  lower    | "-"
  undo     | "u"
}

table Document | key_to_open: Str {
  quote        | ""
  offer        | "o"
}

fn Document.text_for(self, sheet: Sheet) -> Text {
  match self {
    :quote => export.document(sheet)
    :offer => Pricing.of(sheet).offer.document()
  }
}

data Turn { who: Who, move: Move, document: Document, exporter: Who }
type Turns = List<Turn> where it.size <= 5

test "x exports the sheet that's in the file, or else nothing" (turns: Turns) {
  with_portal(() => {
    write_file("portal.json", quick_portal().to_json())
    leads = [Lead.new(), Lead.new()]
    for turn in turns {
      leads[Int(turn.who)].press(turn.move.keys)
      saved = sheet_in("portal.json")
      exporter = leads[Int(turn.exporter)]
      is_current = exporter.press("").contains("Net price at {saved.terms.confidence}%")
      screen = exporter.press("{turn.document.key_to_open}x")
      exporter.press(escape)

      name: Text = "portal.{turn.document.name}.txt"
      if is_current {
        expect text_in(name) == turn.document.text_for(saved)
        remove_file(name)
      } else {
        expect not has_file(name) and screen.contains(outdated)
      }
    }
  })
}

test "a sheet whose file has been deleted or cut short is rescued, even with no changes" {
  left = each(none, some(portal_json[..100]))
  is_tried = each(false, true)
  with_portal(() => {
    lead = Lead.new()
    if left is some(bytes) { write_file("portal.json", bytes) } else { remove_file("portal.json") }
    if is_tried { expect lead.press("+").contains("NOT SAVED") }
    expect lead.quit_after(if is_tried { "u" } else { "" }) == 0
    expect lead.process.terminal_output().contains("it's kept in portal.rescue.json")
    expect price_in("portal.rescue.json") == (80, 193_296_00)
    expect read_file_bytes("portal.json") == left
  })
}

test "an untouched new sheet leaves nothing" {
  with_portal(() => {
    expect Lead.new("new.json").quit_after("") == 0
    expect not has_file("new.json") and not has_file("new.rescue.json")
  })
}
