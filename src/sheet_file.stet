// Loads and saves a sheet. Leads share these files, so a save never replaces somebody else's.
import file_changes { Snapshot }
import io
import ./sheet { Sheet }

pub type SheetFile {
  // The sheet that was last loaded or saved, and the bytes that the file then held.
  pub readonly saved: Sheet,
  snapshot: Snapshot,
  // A save that failed may still have reached the file.
  in_doubt: Sheet? = none,
  // If it did, a power cut could undo it, so the sheet has to be written again.
  is_synced: Bool = true,
}

// A missing file is an empty sheet. It's created at the first change.
pub fn SheetFile.open(path: Path) -> SheetFile {
  snapshot = file_changes.snapshot(path)
  saved = if snapshot.bytes is some(bytes) { Sheet.from_json(bytes) } else { Sheet.empty() }
  SheetFile { saved, snapshot }
}

pub fn SheetFile.exists(self) -> Bool { @snapshot.bytes is not none }

pub fn SheetFile.holds(self, sheet: Sheet) -> Bool {
  @in_doubt is none and @is_synced and @saved == sheet
}

// Fails with `changed` if the file isn't as this program left it.
pub fn SheetFile.save(edit self, path: Path, sheet: Sheet) {
  claim never uses files except [files.read, Snapshot.replace_if_unchanged]
  claim if succeeds { @holds(sheet) }

  // A sheet only comes to count as saved by a write of it that succeeds.
  claim if @holds(sheet) and not (old @is_synced and old @saved == sheet) {
    any Snapshot.replace_if_unchanged(_, written, bytes, _) returned _ {
      written == path and bytes == sheet.to_json()
    }
  }

  // A write may only replace what this program read or wrote.
  claim before Snapshot.replace_if_unchanged(replaced, _, _, _) {
    replaced.bytes == old @snapshot.bytes
  }

  // What's in the file only becomes this lead's own by a write that may have put it there.
  claim @snapshot.bytes == old @snapshot.bytes
    or Snapshot.replace_if_unchanged returned _
    or Snapshot.replace_if_unchanged failed io.Error { reason: :other, .. }

  if @in_doubt is some(attempted) {
    if file_changes.snapshot(path).bytes == attempted.to_json().into_bytes() {
      @record(attempted, is_synced: false)
    }

    @in_doubt = none
  }

  if @holds(sheet) { return }
  @in_doubt = sheet
  @snapshot.replace_if_unchanged(path, sheet.to_json())
  @record(sheet, is_synced: true)
}

fn SheetFile.record(edit self, sheet: Sheet, is_synced: Bool) {
  snapshot = Snapshot { bytes: sheet.to_json().into_bytes() }
  self = SheetFile { saved: sheet, snapshot, is_synced }
}

// Returns whether the file opens as this sheet now. One that can't be read doesn't.
pub fn is_at(path: Path, sheet: Sheet) -> Bool {
  (SheetFile.open(path).saved == sheet) catch _ { false }
}

// For "plans/portal.json", this is "portal".
pub fn stem(path: Str) -> Str {
  (_, after_folder) = path.cut_last('/')
  (after_folder else path).trim_suffix(".json")
}
