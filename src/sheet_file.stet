// Loads and saves a sheet. Leads share these files, so a save never replaces somebody else's.
//
// A SheetFile remembers what this lead opened or saved. Apart from opening and saving, only the
// functions whose names begin with `read_` look at the disk.
import file_changes { Snapshot }
import file_details
import io
import unix { Metadata }
import ./sheet { Sheet }

pub type SheetFile {
  // The file as it was when it was opened. A new sheet had none.
  at_open: Metadata?,
  // The sheet that was last loaded or saved, and the bytes that the file then held.
  pub readonly saved: Sheet,
  snapshot: Snapshot,
  // A save that failed may still have reached the file. A power cut could undo that, so the sheet
  // has to be written again.
  is_synced: Bool = true,
}
  claim @at_open is none or @snapshot.bytes is not none

// What a read of a sheet's file found.
pub type Contents = bytes(List<u8>) | missing | not_a_file | unreadable(io.Error)

pub fn read_contents(path: Path) -> Contents {
  claim read_snapshot(path) called
  claim if result is :bytes(bytes) {
    any read_snapshot(seen) returned found { seen == path and found.bytes == bytes }
  }

  claim every read_snapshot(_) returned found {
    if found.bytes is some(bytes) {
      result is :bytes(same) and same == bytes
    } else {
      result is :missing
    }
  }

  found = read_snapshot(path) catch e {
    return if e.reason is :is_folder | :not_file { :not_a_file } else { :unreadable(e) }
  }

  :bytes(take found.bytes else return :missing)
}

// The sheet that the file opens as, whoever saved it.
pub fn Contents.sheet(self) -> Sheet? {
  claim (result is not none) == (self is :bytes(bytes) and Sheet.from_json(bytes) succeeds)
  claim if result is some(sheet) and self is :bytes(bytes) { sheet == Sheet.from_json(bytes) }

  :bytes(bytes) = self else return none
  Sheet.from_json(bytes) catch _ { return none }
}

// A read has found this very sheet in the file.
pub spec fn was_found(path: Path, sheet: Sheet) -> Bool {
  any read_contents(seen) returned found { seen == path and found.sheet() == sheet }
}

// A missing file is an empty sheet. It's created at the first change.
pub fn SheetFile.open(path: Path) -> SheetFile {
  file = io.open(path) catch io.Error { reason: :missing, .. } {
    return SheetFile { at_open: none, saved: Sheet.empty(), snapshot: Snapshot { bytes: none } }
  }

  at_open = file_details.metadata_of(file)
  bytes = file.read_all()
  SheetFile { at_open, saved: Sheet.from_json(bytes), snapshot: Snapshot { bytes } }
}

// Returns whether this lead has neither opened nor saved a file.
pub fn SheetFile.is_new(self) -> Bool { @snapshot.bytes is none }

// The permissions that a file is created with, before the umask takes some away.
pub type Mode = Int where 0o600 <= it <= 0o666

// The mode for a new file that gives the day rate and the estimates.
pub fn SheetFile.mode_for_copies(self) -> Mode {
  // The group and others get no permission that the sheet's file lacked.
  claim if @at_open is some(opened) { (result & 0o077 & ~opened.mode) == 0 }

  opened = @at_open else return 0o666
  0o600 | (opened.mode & 0o066)
}

// Returns whether this is the sheet that this lead opened or last saved in full.
pub fn SheetFile.is_last_saved(self, sheet: Sheet) -> Bool { @is_synced and @saved == sheet }

// The lead has no unsaved changes, either by their own save or by another lead's of the same sheet.
pub spec fn SheetFile.counts_as_saved(self, path: Path, sheet: Sheet) -> Bool {
  @is_last_saved(sheet) or was_found(path, sheet)
}

// Fails with `changed` if the file isn't as this program left it, unless another lead has saved
// this very sheet there. Then there's nothing to write, but the save is still theirs.
pub fn SheetFile.save(edit self, path: Path, sheet: Sheet) {
  claim never uses files except [files.read, Snapshot.replace_if_unchanged]
  claim if succeeds { @counts_as_saved(path, sheet) }

  // A sheet only becomes this lead's last save by a write of it that succeeds.
  claim if @is_last_saved(sheet) and not (old @is_synced and old @saved == sheet) {
    any Snapshot.replace_if_unchanged(_, written, bytes, _) returned _ {
      written == path and bytes == sheet.to_json()
    }
  }

  // A write may only replace what this program read or wrote.
  claim before Snapshot.replace_if_unchanged(replaced, _, _, _) {
    replaced.bytes == old @snapshot.bytes
  }

  // What's in the file only becomes this lead's own by a write that may have put it there.
  claim @snapshot.bytes == old @snapshot.bytes
    or Snapshot.replace_if_unchanged returned _
    or Snapshot.replace_if_unchanged failed io.Error { reason: :other, .. }

  if @is_last_saved(sheet) { return }
  @write(path, sheet) catch e {
    // After a failed sync, what's in the file may be this lead's own write, which isn't safe yet.
    is_changed_by_another = e.reason is :changed and @is_synced
    if not is_changed_by_another or read_contents(path).sheet() != sheet { fail e }
  }
}

// Another lead may save the same bytes. So a write that fails only counts as having reached the
// file if they weren't there just before it, and are just after.
fn SheetFile.write(edit self, path: Path, sheet: Sheet) {
  if read_snapshot(path).bytes != @snapshot.bytes { fail io.error(path, :changed) }
  contents = sheet.to_json()
  @snapshot.replace_if_unchanged(path, contents) catch e {
    // With any reason but `other`, nothing was written.
    if e.reason is not :other { fail e }
    found = read_snapshot(path) catch _ {
      @is_synced = false
      fail e
    }

    if found.bytes == contents.into_bytes() { @record(sheet, is_synced: false) }
    fail e
  }

  @record(sheet, is_synced: true)
}

fn SheetFile.record(edit self, sheet: Sheet, is_synced: Bool) {
  snapshot = Snapshot { bytes: sheet.to_json().into_bytes() }
  self = SheetFile { ..self, saved: sheet, snapshot, is_synced }
}

// How a lead's sheet stands with its file. It's outdated once somebody else has changed the file to
// anything but that sheet.
pub type Standing = current | outdated | never_saved

// Fails if the file can't be read.
pub fn SheetFile.read_standing(self, path: Path, sheet: Sheet) -> Standing {
  claim read_contents(path) called

  // It passes no file that holds anything but this lead's own version or this sheet.
  claim if succeeds and result is :current {
    every read_contents(_) returned found {
      if found is :bytes(bytes) { bytes == @snapshot.bytes or found.sheet() == sheet }
    }
  }

  claim if succeeds and result is :current and @is_new() { was_found(path, sheet) }

  found = read_contents(path)
  match found {
    :bytes(bytes) if bytes == @snapshot.bytes or found.sheet() == sheet => :current
    :missing => if @is_new() { :never_saved } else { :current }
    :not_a_file if @was_piped_in() => :current
    :bytes(_) | :not_a_file => :outdated
    :unreadable(error) => fail error
  }
}

fn SheetFile.was_piped_in(self) -> Bool { @at_open is some(opened) and opened.kind != :file }

// Why a sheet needs a rescue, though no save of it failed.
pub table Loss | reason: LogLine {
  changed      | "its file has changed since the last save"
  missing      | "its file is missing"
  damaged      | "its file no longer opens as a sheet"
}

// A lead with changes needs their own sheet in the file. For one with none, any sheet will do, and
// a new sheet needs no file.
pub fn SheetFile.read_loss(self, path: Path, sheet: Sheet, has_changes: Bool) -> Loss? {
  claim (result is none)
    == if has_changes {
      was_found(path, sheet)
    } else {
      @at_open is none
        or any read_contents(seen) returned found { seen == path and found.sheet() is not none }
    }

  if @at_open is none and not has_changes { return none }
  found = read_contents(path)
  if has_changes {
    return if found.sheet() == sheet { none } else { :changed }
  }

  if found is :missing { return :missing }
  if found.sheet() is none { :damaged } else { none }
}

// Unlike `file_changes.snapshot`, this refuses a pipe or a terminal, whose end might never come.
pub fn read_snapshot(path: Path) -> Snapshot {
  file = file_details.open_regular_file(path) catch io.Error { reason: :missing, .. } {
    return Snapshot { bytes: none }
  }

  Snapshot { bytes: file.read_all() }
}

// For "plans/portal.json", this is "portal".
pub fn stem(path: Str) -> Str {
  (_, after_folder) = path.cut_last('/')
  (after_folder else path).trim_suffix(".json")
}
