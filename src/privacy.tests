// Who can read the copies that the real main makes of a sheet.
import file_details
import io
import ./main { main_beside }

with main

// The permissions of the group and of others.
type SharedBits = Int where 0 <= it <= 0o77

fn mode_of(name: Str) -> Int? { file_details.metadata("./{name}", follow: true)?.mode }

// Exports both documents, and then loses the sheet's file, which leads to a rescue.
fn make_every_copy() {
  Stdin.after(1s, "+xyox")
  expect main_beside(() => io.remove("sheet.json")) == 0
}

test "no new file but the client's is more open than the sheet" (
  allowed: SharedBits,
  umask: SharedBits,
  is_linked: Bool,
) {
  run_as_written()
  Fs.default_umask = umask
  file_details.chmod("sheet.json", 0o600 | allowed)
  if is_linked {
    io.rename("sheet.json", "linked.json")
    file_details.make_symlink("linked.json", "sheet.json")
  }

  make_every_copy()
  usual = 0o666 & ~umask
  made = Fs.files.keys().filter(name => name != "linked.json")
  expect made.size == 3
  for name in made {
    expect mode_of(name)
      == if name == "sheet.offer.txt" { usual } else { usual & (0o600 | allowed) }
  }
}

test "it's the sheet's mode when it was opened that counts" {
  run_as_written()
  file_details.chmod("sheet.json", 0o600)
  Stdin.after(3s, "+x")
  expect main_beside(() => file_details.chmod("sheet.json", 0o644)) == 0
  expect mode_of("sheet.quote.txt") == 0o600
}

test "a quote that replaces a file keeps that file's mode" {
  run_as_written()
  io.save("sheet.quote.txt", "other text")
  file_details.chmod("sheet.quote.txt", 0o664)
  file_details.chmod("sheet.json", 0o600)
  make_every_copy()
  expect Fs.files["sheet.quote.txt"].contains("ASSUMPTIONS") and mode_of("sheet.quote.txt") == 0o664
}

test "a new sheet's copies have the mode of any new file" {
  Fs.default_umask = 0o002
  _ = Fs.files.swap_remove("sheet.json")
  make_every_copy()
  expect mode_of("sheet.quote.txt") == 0o664 and mode_of("sheet.rescue.json") == 0o664
}
