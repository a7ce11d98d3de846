import file_details
import system { FakeDisk }
import tasks
import ./samples { SheetPlan, portal }
import ./sheet { Terms }

with Fs, Disk, FileInfo, FileControl = FakeDisk.new()

fn opened(name: Str) -> Sheet { Sheet.from_json(io.read("./{name}")) }

test "a rescued sheet opens as it stood, even after a power cut" (plan: SheetPlan) {
  run_as_written()
  expect rescue(plan.sheet(), "portal", 0o666) == "portal.rescue.json"
  Disk.restart(0)
  expect opened("portal.rescue.json") == plan.sheet()
}

test "a rescue passes over a file, a folder and a link, and takes the first free name" {
  run_as_written()
  io.save("portal.rescue.json", "other text")
  io.make_folders("portal.rescue-2.json")
  file_details.make_symlink("nowhere", "portal.rescue-3.json")
  io.save("portal.rescue-5.json", "")

  expect rescue(portal(), "portal", 0o666) == "portal.rescue-4.json"
  expect rescue(portal(), "portal", 0o666) == "portal.rescue-6.json"
  expect io.read_text("portal.rescue.json") == "other text" and not io.exists("nowhere")
}

test "leads who end at the same moment each get a file of their own" {
  sheets = [11, 12, 13].map(seed => Sheet.of(Terms { seed }, [], [], []))
  names = tasks.map(sheets, sheet => rescue(sheet, "portal", 0o666))
  expect names.sorted() == ["portal.rescue-2.json", "portal.rescue-3.json", "portal.rescue.json"]
  expect names.map(name => opened(name)) == sheets
}

test "wherever a rescue fails, it leaves no part of a sheet and harms no other file" {
  io.save("portal.rescue.json", "other text")
  Fs.failing_changes = [each(0..12)]
  is_rescued = (rescue(portal(), "portal", 0o666) != "") catch _ { false }

  Fs.failing_changes = []
  if is_rescued or io.exists("portal.rescue-2.json") {
    expect opened("portal.rescue-2.json") == portal()
  }

  expect io.read_text("portal.rescue.json") == "other text"
}

test "a name that leaves no room for the ending is cut short" {
  run_as_written()
  stem = "ż".repeat(125)
  expect rescue(portal(), stem, 0o666) == "{"ż".repeat(121)}.rescue.json"
  expect rescue(portal(), stem, 0o666) == "{"ż".repeat(120)}.rescue-2.json"
}

test "a working folder that can be written but not listed still takes a rescue" {
  run_as_written()
  file_details.chmod(".", 0o300)
  expect io.list_names(".") fails io.Error { reason: :denied, .. }
  expect rescue(portal(), "portal", 0o600) == "portal.rescue.json"
  expect opened("portal.rescue.json") == portal()
}
