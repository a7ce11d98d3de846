// Loads and saves a sheet. Leads share these files, so a save never replaces somebody else's.
import file_changes { Snapshot }
import file_details
import io
import unix { Metadata }
import ./sheet { Sheet }

pub type SheetFile {
  // The file as it was when it was opened. A new sheet had none.
  at_open: Metadata?,
  // The sheet that was last loaded or saved, and the bytes that the file then held.
  pub readonly saved: Sheet,
  snapshot: Snapshot,
  // A save that failed may still have reached the file. A power cut could undo that, so the sheet
  // has to be written again.
  is_synced: Bool = true,
}

// A missing file is an empty sheet. It's created at the first change.
pub fn SheetFile.open(path: Path) -> SheetFile {
  file = io.open(path) catch io.Error { reason: :missing, .. } {
    return SheetFile { at_open: none, saved: Sheet.empty(), snapshot: Snapshot { bytes: none } }
  }

  at_open = file_details.metadata_of(file)
  bytes = file.read_all()
  SheetFile { at_open, saved: Sheet.from_json(bytes), snapshot: Snapshot { bytes } }
}

pub fn SheetFile.exists(self) -> Bool { @snapshot.bytes is not none }

// The permissions that a file is created with, before the umask takes some away.
pub type Mode = Int where 0o600 <= it <= 0o666

// The mode for a new file that gives the day rate and the estimates.
pub fn SheetFile.mode_for_copies(self) -> Mode {
  // The group and others get no permission that the sheet's file lacked.
  claim if @at_open is some(opened) { (result & 0o077 & ~opened.mode) == 0 }

  opened = @at_open else return 0o666
  0o600 | (opened.mode & 0o066)
}

pub fn SheetFile.holds(self, sheet: Sheet) -> Bool { @is_synced and @saved == sheet }

// Fails with `changed` if the file isn't as this program left it, unless another lead has saved
// this very sheet there. Then there's nothing to write, but the save is still theirs.
pub fn SheetFile.save(edit self, path: Path, sheet: Sheet) {
  claim never uses files except [files.read, Snapshot.replace_if_unchanged]
  claim if succeeds { @holds(sheet) or is_at(path, sheet) returned true }

  // A sheet only comes to count as saved by a write of it that succeeds.
  claim if @holds(sheet) and not (old @is_synced and old @saved == sheet) {
    any Snapshot.replace_if_unchanged(_, written, bytes, _) returned _ {
      written == path and bytes == sheet.to_json()
    }
  }

  // A write may only replace what this program read or wrote.
  claim before Snapshot.replace_if_unchanged(replaced, _, _, _) {
    replaced.bytes == old @snapshot.bytes
  }

  // What's in the file only becomes this lead's own by a write that may have put it there.
  claim @snapshot.bytes == old @snapshot.bytes
    or Snapshot.replace_if_unchanged returned _
    or Snapshot.replace_if_unchanged failed io.Error { reason: :other, .. }

  if @holds(sheet) { return }
  @write(path, sheet) catch e {
    // After a failed sync, what's in the file may be this lead's own write, which isn't safe yet.
    if not (e.reason is :changed and @is_synced and is_at(path, sheet)) { fail e }
  }
}

// Another lead may save the same bytes. So a write that fails only counts as having reached the
// file if they weren't there just before it, and are just after.
fn SheetFile.write(edit self, path: Path, sheet: Sheet) {
  if snapshot_of(path).bytes != @snapshot.bytes { fail io.error(path, :changed) }
  contents = sheet.to_json()
  @snapshot.replace_if_unchanged(path, contents) catch e {
    // With any reason but `other`, nothing was written.
    if e.reason is not :other { fail e }
    found = snapshot_of(path) catch _ {
      @is_synced = false
      fail e
    }

    if found.bytes == contents.into_bytes() { @record(sheet, is_synced: false) }
    fail e
  }

  @record(sheet, is_synced: true)
}

fn SheetFile.record(edit self, sheet: Sheet, is_synced: Bool) {
  snapshot = Snapshot { bytes: sheet.to_json().into_bytes() }
  self = SheetFile { ..self, saved: sheet, snapshot, is_synced }
}

// Returns whether somebody else has changed the file to anything but this sheet.
pub fn SheetFile.outdates(self, path: Path, sheet: Sheet) -> Bool {
  claim snapshot_of(path) called

  // It passes no file that holds anything but this lead's own version or this sheet.
  claim if succeeds and not result {
    every snapshot_of(_) returned found {
      if found.bytes is some(bytes) { bytes == @snapshot.bytes or opens_as(bytes, sheet) }
    }
  }

  found = snapshot_of(path) catch e {
    if e.reason is not :is_folder | :not_file { fail e }

    // A sheet that was piped in never had a regular file.
    return (@at_open?.kind else :file) == :file
  }

  bytes = found.bytes else return false
  bytes != @snapshot.bytes and not opens_as(bytes, sheet)
}

pub table Loss | reason: LogLine {
  missing      | "its file is missing"
  damaged      | "its file no longer opens as a sheet"
}

// Says why the file that was opened has no sheet in it now, not even another lead's.
pub fn SheetFile.loss(self, path: Path) -> Loss? {
  claim (result is none)
    == (@at_open is none or any snapshot_of(seen) returned found {
      seen == path and found.bytes is some(bytes) and Sheet.from_json(bytes) succeeds
    })

  if @at_open is none { return none }
  found = snapshot_of(path) catch _ { return :damaged }
  bytes = found.bytes else return :missing
  _ = Sheet.from_json(bytes) catch _ { return :damaged }
  none
}

fn opens_as(bytes: [u8], sheet: Sheet) -> Bool {
  (Sheet.from_json(bytes) == sheet) catch _ { false }
}

// Returns whether the file opens as this sheet now. One that's missing or can't be read doesn't.
pub fn is_at(path: Path, sheet: Sheet) -> Bool {
  (snapshot_of(path).bytes is some(bytes) and opens_as(bytes, sheet)) catch _ { false }
}

// Unlike `file_changes.snapshot`, this refuses a pipe or a terminal, whose end might never come.
pub fn snapshot_of(path: Path) -> Snapshot {
  file = file_details.open_regular_file(path) catch io.Error { reason: :missing, .. } {
    return Snapshot { bytes: none }
  }

  Snapshot { bytes: file.read_all() }
}

// For "plans/portal.json", this is "portal".
pub fn stem(path: Str) -> Str {
  (_, after_folder) = path.cut_last('/')
  (after_folder else path).trim_suffix(".json")
}
