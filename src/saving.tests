// How the real main saves a sheet, and rescues one that it can't save.
import file_details
import io
import tasks
import ./keyboard { ctrl_c }
import ./main { main_beside, main_with, put_sheet, saved_confidence }
import ./samples { with_options }
import ./sheet { Sheet }

with main

fn another_lead_saves() {
  Fs.files["sheet.json"] = copy `{"terms":{"confidence":81}}`.bytes
}

type Ending = quit | ctrl_c | sigterm | hangup

fn Ending.after(self, delay: Duration) {
  match self {
    :quit => Stdin.after(delay, "q")
    :ctrl_c => Stdin.after(delay, ctrl_c)
    :sigterm => Signals.after(delay, :term)
    :hangup => Signals.after(delay, :hup)
  }
}

// What may become of an open sheet's file, and the reason for a rescue if that leaves no sheet.
table Fate         | reason: Str? {
  kept             | none
  saved_by_another | none
  deleted          | "its file is missing"
  broken_link      | "its file is missing"
  emptied          | "its file no longer opens as a sheet"
  invalid          | "its file no longer opens as a sheet"
  unreadable       | "its file no longer opens as a sheet"
  folder           | "its file no longer opens as a sheet"
  pipe             | "its file no longer opens as a sheet"
}

fn Fate.happen(self) {
  if self is :deleted | :broken_link | :folder | :pipe { io.remove("sheet.json") }
  match self {
    :kept | :deleted => {}
    :saved_by_another => another_lead_saves()
    :broken_link => file_details.make_symlink("nowhere", "sheet.json")
    :emptied => io.save("sheet.json", "")
    :invalid => io.save("sheet.json", `{"features":[{"name":"A"},{"name":"a"}]}`)
    :unreadable => Fs.denied = ["sheet.json"]
    :folder => io.make_folders("sheet.json")
    :pipe => file_details.make_pipe("sheet.json", 0o600)
  }
}

test "a change is saved even if the program ends at once" {
  Stdin.after(1s, each("+q", "+{ctrl_c}", "+"))
  Signals.after(1010ms, :term)
  _ = main_with("sheet.json")
  expect saved_confidence() == 81
}

test "a new sheet is saved while the program runs" {
  _ = Fs.files.swap_remove("sheet.json")
  Stdin.after(1s, "+")
  expect main_beside(() => { expect Fs.files["sheet.json"].contains(`"confidence": 81`) }) == 0
}

test "a full disk is reported, and the sheet is saved once there's room" {
  Fs.free_bytes = 0
  Stdin.after(1s, "+")
  expect main_beside(() => Fs.free_bytes = 1_000_000) == 0
  expect Stdout.out.contains("NOT SAVED") and saved_confidence() == 81
}

test "a save that failed is tried again while the offer is open" {
  Fs.free_bytes = 0
  Stdin.after(1s, "+o")
  code = main_beside(() => {
    Fs.free_bytes = 1_000_000
    _ = tasks.sleep(1s)
    expect Fs.files["sheet.json"].contains(`"confidence": 81`)
  })

  expect code == 0
}

test "a sheet that's only saved at exit leaves no rescue file" {
  Fs.free_bytes = 0
  Stdin.after(1990ms, "+")
  Stdin.after(2010ms, "q")
  expect main_beside(() => Fs.free_bytes = 1_000_000) == 0
  expect Stdout.out.contains("NOT SAVED") and saved_confidence() == 81
  expect Fs.files.keys() == ["sheet.json"]
}

test "what another lead saved meanwhile is kept, and this lead's sheet is rescued" {
  Stdin.after(3s, "+")
  theirs = `{"terms":{"confidence":50}}`
  expect main_beside(() => Fs.files["sheet.json"] = copy theirs.bytes) == 1
  expect saved_confidence() == 50
  expect Stdout.out.contains("NOT SAVED") and saved_confidence("sheet.rescue.json") == 81
}

test "an unsaved sheet is rescued however the program ends" {
  Stdin.after(3s, "-")
  each(Ending.all).after(4s)
  expect main_beside(another_lead_saves) == 1
  expect saved_confidence() == 81 and saved_confidence("sheet.rescue.json") == 79
}

test "the message at exit gives the reason and names the rescue file, and no JSON is printed" {
  Fs.files["sheet.rescue.json"] = copy "other text".bytes
  Stdin.after(3s, "-")
  expect main_beside(another_lead_saves) == 1
  expect Fs.files["sheet.rescue.json"] == "other text"
  expect saved_confidence("sheet.rescue-2.json") == 79 and not Stdout.out.contains(`"confidence"`)

  reason = `"sheet.json": it has changed since it was read`
  expect Log.lines
    == ["estimate: can't save the sheet, so it's kept in sheet.rescue-2.json: {reason}"]
}

test "the sheet is printed if its rescue fails too" {
  Fs.free_bytes = 0
  Stdin.after(3s, "-")
  expect main_beside(another_lead_saves) == 1
  expect Stdout.out.contains(`"confidence": 79`) and Fs.files.keys() == ["sheet.json"]
}

test "saved work is rescued if its file has since been replaced or deleted" {
  Stdin.after(1s, "-")
  is_deleted = each(false, true)
  code = main_beside(() => {
    if is_deleted { _ = Fs.files.swap_remove("sheet.json") } else { another_lead_saves() }
  })

  expect code == 0 and saved_confidence("sheet.rescue.json") == 79
  expect Log.lines.any(line => line.contains("sheet.rescue.json: its file has changed"))
}

test "a lead with no changes to keep leaves no rescue file, whatever others have saved" {
  Stdin.after(3s, each("\t", "-u"))
  expect main_beside(another_lead_saves) == 0
  expect Fs.files.keys() == ["sheet.json"] and Log.lines.is_empty()
}

test "whatever becomes of its file, a lead with no changes ends with a sheet on the disk" {
  opened = each(with_options(1), Sheet.empty())
  (fate, ending) = (each(Fate.all), each(Ending.all))
  put_sheet(opened)
  Stdin.after(3s, each("\t", "+u"))
  ending.after(4s)
  code = main_beside(() => fate.happen())
  match ending {
    :quit => { expect code == 0 }
    :ctrl_c => { expect code == 130 }
    :sigterm => { expect Signals.exit_signal == :term }
    :hangup => { expect Signals.exit_signal == :hup }
  }

  if fate.reason is some(reason) {
    expect Fs.files.get("sheet.rescue.json") == opened.to_json().into_bytes()
    expect Log.lines
      == ["estimate: can't save the sheet, so it's kept in sheet.rescue.json: {reason}"]
  } else {
    expect Fs.files.keys() == ["sheet.json"] and Log.lines.is_empty()
  }
}
