import io
import system { FakeDisk }
import tasks
import ./sheet { Seed, Terms }

with Fs, Disk, FileInfo, FileControl = FakeDisk.new()

fn version(seed: Seed) -> Sheet { Sheet.of(Terms { seed }, [], [], []) }

fn on_disk() -> Sheet { Sheet.from_json(io.read("sheet.json")) }

fn saved_once() -> SheetFile {
  var file = SheetFile.open("sheet.json")
  file.save("sheet.json", version(10))
  file
}

test "of several leads who save at once, one succeeds and the others are told" {
  opened = saved_once()
  winners = tasks.map([11, 12, 13], seed => {
    var file = copy opened
    file.save("sheet.json", version(seed)) catch io.Error { reason: :changed, .. } { return 0 }
    seed
  })

  expect winners.filter(seed => seed != 0) == [on_disk().terms.seed]
}

test "wherever a save fails, the next one succeeds, even after an undo" {
  var file = saved_once()
  Fs.failing_changes = [each(0..8)]
  file.save("sheet.json", version(11)) catch _ { expect not file.is_last_saved(version(11)) }

  Fs.failing_changes = []
  next = version(each(10, 11, 12))
  file.save("sheet.json", next)
  expect on_disk() == next and file.is_last_saved(next)
}

test "a save that only fails its last sync isn't mistaken for somebody else's" {
  var file = saved_once()
  Fs.syncs_before_failure = 1
  expect file.save("sheet.json", version(11)) fails _
  expect on_disk() == version(11)

  Fs.syncs_before_failure = none
  file.save("sheet.json", version(10))
  expect on_disk() == version(10)
}

test "a power cut leaves the old sheet or the new one" {
  var file = saved_once()
  Disk.power_loss_after = each(0..10)
  file.save("sheet.json", version(11)) catch _ {}
  Disk.restart(each(0..10))
  expect on_disk() == version(11)
    or (on_disk() == version(10) and not file.is_last_saved(version(11)))
}

test "a save that succeeds after a failed one survives a power cut" {
  var file = saved_once()
  Fs.syncs_before_failure = each(0..3)
  file.save("sheet.json", version(11)) catch _ {}

  Fs.syncs_before_failure = none
  next = version(each(10, 11, 12))
  file.save("sheet.json", next)
  Disk.restart(each(0..10))
  expect on_disk() == next
}

test "a save doesn't succeed just by being tried again, while syncs still fail" {
  var file = saved_once()
  Fs.syncs_before_failure = 1
  expect file.save("sheet.json", version(11)) fails _
  next = version(each(10, 11, 12))
  for _ in 0..3 {
    expect file.save("sheet.json", next) fails _
    expect not file.is_last_saved(next)
  }
}

test "after two failed saves, a sheet only counts as saved if it's on the disk" {
  var file = saved_once()
  Fs.syncs_before_failure = each(0..2)
  expect file.save("sheet.json", version(11)) fails _
  Fs.syncs_before_failure = each(0..2)
  expect file.save("sheet.json", version(12)) fails _

  Fs.syncs_before_failure = none
  next = version(each(10, 11, 12))
  file.save("sheet.json", next)
  expect on_disk() == next
  Disk.restart(0)
  expect on_disk() == next
}

// With so few, leads often save the same sheet as each other.
type OneOfThree = Int where 0 <= it <= 2
type CallCount = Int where 0 <= it <= 30
type Fault = full_disk | syncs_fail_after(OneOfThree) | one_call_fails_after(CallCount)
data Attempt { lead: OneOfThree, seed: OneOfThree, fault: Fault? = none }

// Returns whether the save succeeded.
fn Attempt.make(self, edit file: SheetFile) -> Bool {
  match @fault {
    some(:full_disk) => Fs.free_bytes = 0
    some(:syncs_fail_after(count)) => Fs.syncs_before_failure = count
    some(:one_call_fails_after(count)) => Fs.failing_calls = [count]
    none => {}
  }

  var has_succeeded = true
  file.save("sheet.json", version(@seed)) catch _ { has_succeeded = false }
  Fs.free_bytes = 1_000_000
  Fs.syncs_before_failure = none
  Fs.failing_calls = []
  has_succeeded
}

// This goes by what happens on the disk, and not by what a SheetFile believes.
fn check_attempts(attempts: [Attempt]) {
  run_as_written()
  io.save("sheet.json", version(0).to_json())
  var files = List.filled(3, SheetFile.open("sheet.json"))
  var opened_or_written = List.filled(3, version(0))
  for attempt in attempts {
    before = on_disk()
    is_own = before == opened_or_written[attempt.lead]
    has_succeeded = attempt.make(edit files[attempt.lead])
    if is_own {
      if attempt.fault is none { expect has_succeeded and on_disk() == version(attempt.seed) }
      opened_or_written[attempt.lead] = on_disk()
    } else {
      expect on_disk() == before
    }
  }
}

test "a lead can replace just what they opened or last wrote" (attempts: List<Attempt>) {
  check_attempts(attempts)
}

test "wherever a save fails, another lead's save of the same sheet isn't taken for it" {
  fault: Fault = match each(0..3) {
    0 => :full_disk
    1 => :syncs_fail_after(each(0..3))
    else => :one_call_fails_after(each(0..31))
  }

  (failing, theirs) = (Attempt { lead: 0, seed: 1, fault }, Attempt { lead: 1, seed: 1 })
  undo = Attempt { lead: 0, seed: 0 }
  check_attempts([failing, theirs, undo])
  check_attempts([theirs, failing, undo])
}

test "a save that may have reached a file that then can't be read doesn't count as saved" {
  var file = saved_once()
  Fs.syncs_before_failure = 1
  Fs.failing_calls = [each(0..40)]
  expect file.save("sheet.json", version(11)) fails _

  Fs.syncs_before_failure = none
  Fs.failing_calls = []
  next = version(each(10, 11))
  file.save("sheet.json", next) catch io.Error { reason: :changed, .. } {
    expect on_disk() == version(11) and not file.is_last_saved(next)
    return
  }

  expect on_disk() == next
  Disk.restart(0)
  expect on_disk() == next
}
