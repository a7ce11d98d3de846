// These tests run the real main on a fake terminal. Time is simulated, so waiting takes no time.
import file_details
import sockets { FakeSignals }
import system { FakeDisk, FakeEnv, FakeLog, FakeStdin, FakeStdout }
import tasks
import unix { FakeTerminal }
import ./changes { changed }
import ./keyboard {
  clear, ctrl_c, down, enter_term, enter_terms, escape, to_list_price, to_mobile_app,
}
import ./samples { bank_and_courier, portal, portal_offer, with_list_price, with_options }

fn disk_with_sheet() -> FakeDisk {
  var disk = FakeDisk.new()
  disk.files["sheet.json"] = copy `{"terms":{"trials":20}}`.bytes
  disk
}

with Env = FakeEnv { vars: Map(), arguments: ["sheet.json"] },
  Fs, Disk, FileInfo, FileControl = disk_with_sheet(),
  Log = FakeLog.new(),
  Signals = FakeSignals.new(),
  Stdin = FakeStdin { input: [], stays_open: true },
  Stdout, Console = FakeStdout.new(),
  Terminal = FakeTerminal.new()

test "q quits, and the terminal is put back" {
  // If the q were lost, the program would rightly keep running.
  run_as_written()
  Stdin.after(2s, "q")
  expect main() == 0 and Terminal.mode is :normal
  expect Stdout.out.contains("Net price")
}

test "Ctrl-C isn't a success" {
  run_as_written()
  Stdin.after(1s, ctrl_c)
  expect main() == 130
}

test "the terminal is put back after SIGTERM" {
  run_as_written()  // If the signal were lost, the program would rightly keep running.
  Signals.after(1s, :term)
  _ = main()
  expect Terminal.mode is :normal and Signals.exit_signal == :term
}

test "it says so if there's no terminal" {
  Terminal.attached = false
  expect main() == 1 and Log.lines.any(line => line.contains("can't use the terminal"))
}

fn saved_confidence(name: Str = "sheet.json") -> Int { open("./{name}").saved.terms.confidence }

test "a change is saved even if the program ends at once" {
  run_as_written()
  Stdin.after(1s, each("+q", "+{ctrl_c}", "+"))
  Signals.after(1010ms, :term)
  _ = main()
  expect saved_confidence() == 81
}

// Runs the program, does something else after two seconds, and quits after five.
fn main_beside(meanwhile: concurrent fn()) -> u8 {
  run_as_written()
  Stdin.after(5s, "q")
  (code, _) = tasks.all(
    () => main(),
    () => {
      _ = tasks.sleep(2s)
      meanwhile()
    },
  )
  code
}

test "a new sheet is saved while the program runs" {
  _ = Fs.files.swap_remove("sheet.json")
  Stdin.after(1s, "+")
  expect main_beside(() => { expect Fs.files["sheet.json"].contains(`"confidence": 81`) }) == 0
}

test "what another lead saved meanwhile is kept, and this lead's sheet is rescued" {
  Stdin.after(3s, "+")
  theirs = `{"terms":{"confidence":50}}`
  expect main_beside(() => Fs.files["sheet.json"] = copy theirs.bytes) == 1
  expect saved_confidence() == 50
  expect Stdout.out.contains("NOT SAVED") and saved_confidence("sheet.rescue.json") == 81
}

fn another_lead_saves() {
  Fs.files["sheet.json"] = copy `{"terms":{"confidence":81}}`.bytes
}

type Ending = quit | ctrl_c | sigterm | hangup

fn Ending.after(self, delay: Duration) {
  match self {
    :quit => Stdin.after(delay, "q")
    :ctrl_c => Stdin.after(delay, ctrl_c)
    :sigterm => Signals.after(delay, :term)
    :hangup => Signals.after(delay, :hup)
  }
}

test "an unsaved sheet is rescued however the program ends" {
  Stdin.after(3s, "-")
  each(Ending.all).after(4s)
  expect main_beside(another_lead_saves) == 1
  expect saved_confidence() == 81 and saved_confidence("sheet.rescue.json") == 79
}

test "the message at exit gives the reason and names the rescue file, and no JSON is printed" {
  Fs.files["sheet.rescue.json"] = copy "other text".bytes
  Stdin.after(3s, "-")
  expect main_beside(another_lead_saves) == 1
  expect Fs.files["sheet.rescue.json"] == "other text"
  expect saved_confidence("sheet.rescue-2.json") == 79 and not Stdout.out.contains(`"confidence"`)

  reason = `"sheet.json": it has changed since it was read`
  expect Log.lines
    == ["estimate: can't save the sheet, so it's kept in sheet.rescue-2.json: {reason}"]
}

test "the sheet is printed if its rescue fails too" {
  Fs.free_bytes = 0
  Stdin.after(3s, "-")
  expect main_beside(another_lead_saves) == 1
  expect Stdout.out.contains(`"confidence": 79`) and Fs.files.keys() == ["sheet.json"]
}

test "a sheet that's only saved at exit leaves no rescue file" {
  Fs.free_bytes = 0
  Stdin.after(1990ms, "+")
  Stdin.after(2010ms, "q")
  expect main_beside(() => Fs.free_bytes = 1_000_000) == 0
  expect Stdout.out.contains("NOT SAVED") and saved_confidence() == 81
  expect Fs.files.keys() == ["sheet.json"]
}

test "saved work is rescued if its file has since been replaced or deleted" {
  Stdin.after(1s, "-")
  is_deleted = each(false, true)
  code = main_beside(() => {
    if is_deleted { _ = Fs.files.swap_remove("sheet.json") } else { another_lead_saves() }
  })

  expect code == 0 and saved_confidence("sheet.rescue.json") == 79
  expect Log.lines.any(line => line.contains("sheet.rescue.json: its file has changed"))
}

test "a lead with no changes to keep leaves no rescue file, whatever others have saved" {
  Stdin.after(3s, each("\t", "-u"))
  expect main_beside(another_lead_saves) == 0
  expect Fs.files.keys() == ["sheet.json"] and Log.lines.is_empty()
}

// What may become of an open sheet's file, and the reason for a rescue if that leaves no sheet.
table Fate         | reason: Str? {
  kept             | none
  saved_by_another | none
  deleted          | "its file is missing"
  broken_link      | "its file is missing"
  emptied          | "its file no longer opens as a sheet"
  invalid          | "its file no longer opens as a sheet"
  unreadable       | "its file no longer opens as a sheet"
  folder           | "its file no longer opens as a sheet"
  pipe             | "its file no longer opens as a sheet"
}

fn Fate.happen(self) {
  if self is :deleted | :broken_link | :folder | :pipe { io.remove("sheet.json") }
  match self {
    :kept | :deleted => {}
    :saved_by_another => another_lead_saves()
    :broken_link => file_details.make_symlink("nowhere", "sheet.json")
    :emptied => io.save("sheet.json", "")
    :invalid => io.save("sheet.json", `{"features":[{"name":"A"},{"name":"a"}]}`)
    :unreadable => Fs.denied = ["sheet.json"]
    :folder => io.make_folders("sheet.json")
    :pipe => file_details.make_pipe("sheet.json", 0o600)
  }
}

test "whatever becomes of its file, a lead with no changes ends with a sheet on the disk" {
  opened = each(with_options(1), Sheet.empty())
  (fate, ending) = (each(Fate.all), each(Ending.all))
  put_sheet(opened)
  Stdin.after(3s, each("\t", "+u"))
  ending.after(4s)
  code = main_beside(() => fate.happen())
  match ending {
    :quit => { expect code == 0 }
    :ctrl_c => { expect code == 130 }
    :sigterm => { expect Signals.exit_signal == :term }
    :hangup => { expect Signals.exit_signal == :hup }
  }

  if fate.reason is some(reason) {
    expect Fs.files.get("sheet.rescue.json") == opened.to_json().into_bytes()
    expect Log.lines
      == ["estimate: can't save the sheet, so it's kept in sheet.rescue.json: {reason}"]
  } else {
    expect Fs.files.keys() == ["sheet.json"] and Log.lines.is_empty()
  }
}

test "a full disk is reported, and the sheet is saved once there's room" {
  Fs.free_bytes = 0
  Stdin.after(1s, "+")
  expect main_beside(() => Fs.free_bytes = 1_000_000) == 0
  expect Stdout.out.contains("NOT SAVED") and saved_confidence() == 81
}

test "a file that isn't a sheet is left alone" {
  contents = each("shopping list", "", `{"name":"package"}`)
  Fs.files["sheet.json"] = copy contents.bytes
  Stdin.after(1s, "+q")
  expect main() == 1 and Fs.files["sheet.json"] == contents
}

test "a sheet whose rows don't fit together is refused, with the reason" {
  run_as_written()
  (links, reason) = each(
    (`"feature":"App"`, `there's no feature called "App"`),
    (`"risks":["late"]`, `there's no risk called "late"`),
    (`"risks":["Late","Late"]`, `a task lists the risk "Late" twice`),
  )
  contents = `{"risks":[{"name":"Late","chance":1,"impact":1}],`
    + `"tasks":[{"name":"A","days":{"low":1,"likely":2,"high":3},`
    + links
    + `}]}`
  Fs.files["sheet.json"] = copy contents.bytes
  expect main() == 1 and Fs.files["sheet.json"] == contents
  expect Log.lines == ["estimate: can't read the sheet: {reason}"]
}

test "--print needs no terminal, but does need the sheet" {
  run_as_written()
  Terminal.attached = false
  Env.arguments = ["sheet.json", "--print"]
  expect main() == 0 and Stdout.out.contains("ASSUMPTIONS")
  Env.arguments = ["missing.json", "--print"]
  expect main() == 1
}

test "x exports to a file that's named after the sheet, or by --quote" {
  run_as_written()
  (arguments, exported) =
    each(("sheet.json", "sheet.quote.txt"), ("sheet.json --quote offer", "offer"))
  Env.arguments = arguments.words().map(word => Text(word))
  Stdin.after(1s, "+x+q")
  expect main() == 0 and Fs.files[exported].contains("Confidence is 81%")
}

type Alias = same_name | dotted | quote_links | sheet_links | both_link | other_case

// Returns another name for the file that new.json will have.
fn make_alias(alias: Alias) -> Text {
  match alias {
    :same_name => return "new.json"
    :dotted => return "./new.json"
    :other_case => {
      Fs.ignores_case = true
      return "NEW.json"
    }
    :quote_links => file_details.make_symlink("new.json", "offer")
    :sheet_links => file_details.make_symlink("offer", "new.json")
    :both_link => {
      file_details.make_symlink("shared.json", "offer")
      file_details.make_symlink("shared.json", "new.json")
    }
  }

  "offer"
}

test "an export doesn't take a new sheet's file by any name, before or after its first save" {
  run_as_written()
  Env.arguments = ["new.json", "--quote", make_alias(each(Alias.all))]
  Stdin.after(1s, each("x+q", "+xq", "+xyq"))
  expect main() == 0 and open("new.json").saved.terms.confidence == 81
}

fn put_sheet(contents: Sheet) { Fs.files["sheet.json"] = contents.to_json().into_bytes() }

fn main_with(arguments: Str) -> u8 {
  run_as_written()
  Env.arguments = arguments.words().map(word => Text(word))
  main()
}

test "--print-offer needs no terminal, and warns on standard error alone" {
  (trials, warning) =
    each((10_000, "The offer hangs on the seed."), (39, "Too few trials for this confidence."))
  lucky = bank_and_courier(sheet.Terms { trials }, bank_chance: 20)
  put_sheet(lucky)
  Terminal.attached = false
  expect main_with("sheet.json --print-offer") == 0 and Log.lines == ["estimate: {warning}"]
  expect Stdout.out == Pricing.of(lucky).offer.document() and Fs.files.keys() == ["sheet.json"]
}

test "--print-offer needs the sheet, and can't be combined with --print" {
  expect main_with("missing.json --print-offer") == 1
  expect main_with("sheet.json --print-offer --print") == 2 and Stdout.out.is_empty()
}

test "eleven options stop --print-offer but not --print, until one has no tasks" {
  put_sheet(with_options(11))
  expect main_with("sheet.json --print-offer") == 1 and Stdout.out.is_empty()
  expect Log.lines == ["estimate: an offer can have ten options at most, and this sheet has 11"]
  expect main_with("sheet.json --print") == 0

  Stdout.out.clear()
  put_sheet(changed(with_options(11), :remove(:task, 7)))
  expect main_with("sheet.json --print-offer") == 0
  expect Stdout.out.utf8_lossy().count("OPCJA") == 10 and not Stdout.out.contains("feature 7")
}

test "o and x write the example's offer, --print-offer prints it, and the quote stays as it was" {
  put_sheet(portal())
  (arguments, exported) =
    each(("sheet.json", "sheet.offer.txt"), ("sheet.json --offer a.txt", "a.txt"))
  Stdin.after(1s, enter_terms([(:client, "Żuraw S.A."), (:valid_until, "2027-02-28")]) + "oxq")
  expect main_with(arguments) == 0 and Fs.files[exported] == portal_offer and Fs.files.size == 2

  Stdout.out.clear()
  expect main_with("sheet.json --print-offer") == 0 and Stdout.out == portal_offer
  Stdout.out.clear()
  expect main_with("sheet.json --print") == 0 and Stdout.out == export.document(portal())
  expect Log.lines.is_empty()
}

test "a list price changes just its option's prices in the offer, and nothing in the quote" {
  expected = Pricing.of(portal()).offer
    .document()
    .replace("39 700,00", "44 990,00")
    .replace(" 9 131,00", "10 347,70")
    .replace("48 831,00", "55 337,70")
  put_sheet(portal())
  Stdin.after(1s, "{to_mobile_app}{to_list_price}44 990\roxq")
  expect main_with("sheet.json") == 0 and Fs.files["sheet.offer.txt"] == expected

  Stdout.out.clear()
  expect main_with("sheet.json --print-offer") == 0 and Stdout.out == expected
  Stdout.out.clear()
  expect main_with("sheet.json --print") == 0 and Stdout.out == export.document(portal())
  expect Log.lines.is_empty()
}

test "a list price that's cleared and undone is there when the program is opened again" {
  put_sheet(with_list_price(portal(), "Mobile app", 44_990))
  new_terms = enter_terms([(:day_rate, "1 700"), (:rounding_step, "1 000")])
  Stdin.after(1s, "{new_terms}{to_mobile_app}\r{clear}Aplikacja\r{to_list_price}\ruq")
  expect main_with("sheet.json") == 0

  Stdout.out.clear()
  expect main_with("sheet.json --print-offer") == 0 and Stdout.out.contains("206 000,00 zł")
  expect Stdout.out.contains("Aplikacja\n- Phone screens\n- Store release\nCena netto   44 990,00")
}

test "a list price that's too low is saved, and stops the offer but not the quote" {
  put_sheet(portal())
  Stdin.after(1s, "{to_mobile_app}{to_list_price}30 000\roxq")
  expect main_with("sheet.json") == 0 and not Fs.files.has("sheet.offer.txt")
  expect open("sheet.json").saved == with_list_price(portal(), "Mobile app", 30_000)

  Stdout.out.clear()
  expect main_with("sheet.json --print-offer") == 1 and Stdout.out.is_empty()
  expect Log.lines == [
    "estimate: a pick would be 9 628,00 zł short of its net price at 80% confidence. "
      + `Raise the list price of "Mobile app" (calculated: 39 700,00 zł)`,
  ]
  expect main_with("sheet.json --print") == 0 and Stdout.out == export.document(portal())
}

test "ticks leave the sheet's file as it was" {
  contents = bank_and_courier().to_json().replace("\n", "")
  Fs.files["sheet.json"] = copy contents.bytes
  Stdin.after(1s, "o {down} ")
  Stdin.after(2s, "q")
  expect main_with("sheet.json") == 0 and Stdout.out.contains("270 000,00")
  expect Fs.files["sheet.json"] == contents and Fs.files.size == 1
}

test "a save that failed is tried again while the offer is open" {
  Fs.free_bytes = 0
  Stdin.after(1s, "+o")
  code = main_beside(() => {
    Fs.free_bytes = 1_000_000
    _ = tasks.sleep(1s)
    expect Fs.files["sheet.json"].contains(`"confidence": 81`)
  })

  expect code == 0
}

test "an offer doesn't take the sheet's file by any name, before or after its first save" {
  alias = make_alias(each(Alias.all))
  Stdin.after(1s, each("ox{escape}", "+ox{escape}", "+oxy{escape}"))
  Stdin.after(2s, enter_term(:confidence, "90") + "q")
  expect main_with("new.json --offer {alias}") == 0 and saved_confidence("new.json") == 90
}

test "an offer doesn't go to the quote's file by any name, before or after the quote's export" {
  file_details.make_symlink("a.txt", "link")
  file_details.make_symlink("link", "chain")
  (arguments, quote) = each(
    ("--offer a.txt --quote ./a.txt", "a.txt"),
    ("--offer link --quote a.txt", "a.txt"),
    ("--offer a.txt --quote link", "a.txt"),
    ("--offer chain --quote a.txt", "a.txt"),
    ("--offer sheet.quote.txt", "sheet.quote.txt"),
    ("--quote sheet.offer.txt", "sheet.offer.txt"),
  )
  Stdin.after(1s, each("ox", "xox"))
  Stdin.after(2s, "y{escape}")
  Stdin.after(3s, "xnq")
  expect main_with("sheet.json {arguments}") == 0 and Stdout.out.contains("quote's")
  expect Fs.files[quote] == export.document(open("sheet.json").saved)
}

// The permissions of the group and of others.
type SharedBits = Int where 0 <= it <= 0o77

fn mode_of(name: Str) -> Int? { file_details.metadata("./{name}", follow: true)?.mode }

// Exports both documents, and then loses the sheet's file, which leads to a rescue.
fn make_every_copy() {
  Stdin.after(1s, "+xyox")
  expect main_beside(() => io.remove("sheet.json")) == 0
}

test "no new file but the client's is more open than the sheet" (
  allowed: SharedBits,
  umask: SharedBits,
  is_linked: Bool,
) {
  run_as_written()
  Fs.default_umask = umask
  file_details.chmod("sheet.json", 0o600 | allowed)
  if is_linked {
    io.rename("sheet.json", "linked.json")
    file_details.make_symlink("linked.json", "sheet.json")
  }

  make_every_copy()
  usual = 0o666 & ~umask
  made = Fs.files.keys().filter(name => name != "linked.json")
  expect made.size == 3
  for name in made {
    expect mode_of(name)
      == if name == "sheet.offer.txt" { usual } else { usual & (0o600 | allowed) }
  }
}

test "it's the sheet's mode when it was opened that counts" {
  run_as_written()
  file_details.chmod("sheet.json", 0o600)
  Stdin.after(3s, "+x")
  expect main_beside(() => file_details.chmod("sheet.json", 0o644)) == 0
  expect mode_of("sheet.quote.txt") == 0o600
}

test "a quote that replaces a file keeps that file's mode" {
  run_as_written()
  io.save("sheet.quote.txt", "other text")
  file_details.chmod("sheet.quote.txt", 0o664)
  file_details.chmod("sheet.json", 0o600)
  make_every_copy()
  expect Fs.files["sheet.quote.txt"].contains("ASSUMPTIONS") and mode_of("sheet.quote.txt") == 0o664
}

test "a new sheet's copies have the mode of any new file" {
  Fs.default_umask = 0o002
  _ = Fs.files.swap_remove("sheet.json")
  make_every_copy()
  expect mode_of("sheet.quote.txt") == 0o664 and mode_of("sheet.rescue.json") == 0o664
}
