import io
import system { FakeDisk }
import tasks
import ./sheet { Seed, Terms }

with Fs, Disk, FileInfo, FileControl = FakeDisk.new()

fn version(seed: Seed) -> Sheet { Sheet.of(Terms { seed }, [], [], []) }

fn on_disk() -> Sheet { Sheet.from_json(io.read("sheet.json")) }

fn saved_once() -> SheetFile {
  var file = SheetFile.open("sheet.json")
  file.save("sheet.json", version(10))
  file
}

test "of several leads who save at once, one succeeds and the others are told" {
  opened = saved_once()
  winners = tasks.map([11, 12, 13], seed => {
    var file = copy opened
    file.save("sheet.json", version(seed)) catch io.Error { reason: :changed, .. } { return 0 }
    seed
  })

  expect winners.filter(seed => seed != 0) == [on_disk().terms.seed]
}

test "wherever a save fails, the next one succeeds, even after an undo" {
  var file = saved_once()
  Fs.failing_changes = [each(0..8)]
  file.save("sheet.json", version(11)) catch _ { expect not file.holds(version(11)) }

  Fs.failing_changes = []
  next = version(each(10, 11, 12))
  file.save("sheet.json", next)
  expect on_disk() == next and file.holds(next)
}

test "a save that only fails its last sync isn't mistaken for somebody else's" {
  var file = saved_once()
  Fs.syncs_before_failure = 1
  expect file.save("sheet.json", version(11)) fails _
  expect on_disk() == version(11)

  Fs.syncs_before_failure = none
  file.save("sheet.json", version(10))
  expect on_disk() == version(10)
}

test "a power cut leaves the old sheet or the new one" {
  var file = saved_once()
  Disk.power_loss_after = each(0..10)
  file.save("sheet.json", version(11)) catch _ {}
  Disk.restart(each(0..10))
  expect on_disk() == version(11) or (on_disk() == version(10) and not file.holds(version(11)))
}

test "a save that succeeds after a failed one survives a power cut" {
  var file = saved_once()
  Fs.syncs_before_failure = each(0..3)
  file.save("sheet.json", version(11)) catch _ {}

  Fs.syncs_before_failure = none
  next = version(each(10, 11, 12))
  file.save("sheet.json", next)
  Disk.restart(each(0..10))
  expect on_disk() == next
}

test "a save doesn't succeed just by being tried again, while syncs still fail" {
  var file = saved_once()
  Fs.syncs_before_failure = 1
  expect file.save("sheet.json", version(11)) fails _
  next = version(each(10, 11, 12))
  for _ in 0..3 {
    expect file.save("sheet.json", next) fails _
    expect not file.holds(next)
  }
}

test "after two failed saves, a sheet only counts as saved if it's on the disk" {
  var file = saved_once()
  Fs.syncs_before_failure = each(0..2)
  expect file.save("sheet.json", version(11)) fails _
  Fs.syncs_before_failure = each(0..2)
  expect file.save("sheet.json", version(12)) fails _

  Fs.syncs_before_failure = none
  next = version(each(10, 11, 12))
  file.save("sheet.json", next)
  expect on_disk() == next
  Disk.restart(0)
  expect on_disk() == next
}
