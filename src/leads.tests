// Several leads run the real program on one simulated disk, each with a terminal of their own.
import extra/tui
import server/scenarios { HostProcess, main_host, read_file, start_command, wait }
import ./main
import ./quote { Quote }
import ./sheet { Sheet }

with scenarios

const portal_json: [u8] = embed "../examples/portal.json"

fn with_portal(scene: fn()) {
  scenarios.run(main.main, autostart: false, files: [("portal.json", portal_json)], scene)
}

data Lead { process: HostProcess }

fn Lead.new(arguments: Str = "portal.json") -> Lead {
  lead = Lead { process: start_command(arguments, has_terminal: true) }
  expect lead.press("").contains("Gross price")
  lead
}

// Returns the text on the screen a second later.
fn Lead.press(self, keys: Str) -> ignorable Text {
  @process.type_text(keys)
  wait(1s)
  var pane = tui.Pane.new(80, 24, 0)
  _ = pane.push(@process.terminal_output().bytes)
  pane.frame(0).text()
}

// Returns the exit code.
fn Lead.quit_after(self, keys: Str) -> Int? {
  @process.type_text("{keys}q")
  @process.wait_for_exit(10s)
}

// Returns a lead who opened the sheet before another pressed these keys and quit.
fn late_lead(keys: Str) -> Lead {
  late = Lead.new()
  expect Lead.new().quit_after(keys) == 0
  late
}

fn sheet_in(name: Str) -> Sheet {
  Sheet.from_json(read_file(name) else panic("there's no {name}"))
}

// The confidence, and the net price in grosze.
fn price_in(name: Str) -> (Int, i128) {
  sheet = sheet_in(name)
  (sheet.terms.confidence, Quote.of(sheet).price.net)
}

fn has_file(name: Str) -> Bool { read_file(name) is not none }

test "a lead who tries another's change and takes it back leaves their save alone" {
  // A comma stands for a second's pause.
  (theirs, keys, confidence, zloty) = each(
    ("2", "2,u", 80, 203_968),
    ("2", "2u", 80, 203_968),
    ("\t\t\x1b[B\x1b[B ", "\t\t\x1b[B\x1b[B , ", 80, 232_928),
    ("+++", "+,+,+,+,+,-,-,-,-,-", 83, 197_440),
  )
  with_portal(() => {
    late = late_lead(theirs)
    for burst in keys.split(',') {
      wait(1s)
      late.process.type_text(burst)
    }

    expect late.quit_after("") == 0 and not has_file("portal.rescue.json")
    expect price_in("portal.json") == (confidence, 100 * zloty)
  })
}

test "changes beyond another lead's are NOT SAVED, and are rescued" {
  with_portal(() => {
    late = late_lead("2")
    late.press("2")
    expect late.press("+").contains("NOT SAVED") and late.quit_after("") == 1
    expect price_in("portal.json") == (80, 203_968_00)
    expect price_in("portal.rescue.json") == (81, 205_280_00)
  })
}

test "a lead who ends with the very sheet that another saved needs no rescue" {
  is_quick = each(false, true)
  with_portal(() => {
    late = late_lead("2")
    if not is_quick { expect not late.press("2").contains("NOT SAVED") }
    expect late.quit_after(if is_quick { "2" } else { "" }) == 0
    expect not has_file("portal.rescue.json") and price_in("portal.json") == (80, 203_968_00)
  })
}

test "a change that another lead had saved too is NOT SAVED once they've moved on" {
  with_portal(() => {
    late = late_lead("2")
    late.press("2")
    expect Lead.new().quit_after("+") == 0
    expect late.press("").contains("NOT SAVED") and late.quit_after("") == 1
    expect price_in("portal.rescue.json") == (80, 203_968_00)
  })
}
