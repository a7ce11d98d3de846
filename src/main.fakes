// Runs the real main on a fake terminal and disk, for main.tests, saving.tests, exporting.tests and
// privacy.tests. Time is simulated, so waiting takes no time.
import sockets { FakeSignals }
import system { FakeDisk, FakeEnv, FakeLog, FakeStdin, FakeStdout }
import tasks
import unix { FakeTerminal }

with Env = FakeEnv { vars: Map(), arguments: ["sheet.json"] },
  Fs, Disk, FileInfo, FileControl = disk_with_sheet(),
  Log = FakeLog.new(),
  Signals = FakeSignals.new(),
  Stdin = FakeStdin { input: [], stays_open: true },
  Stdout, Console = FakeStdout.new(),
  Terminal = FakeTerminal.new()

fn disk_with_sheet() -> FakeDisk {
  var disk = FakeDisk.new()
  disk.files["sheet.json"] = copy `{"terms":{"trials":20}}`.bytes
  disk
}

pub fn put_sheet(contents: Sheet) { Fs.files["sheet.json"] = contents.to_json().into_bytes() }

pub fn saved_sheet(name: Str = "sheet.json") -> Sheet { open("./{name}").saved }

pub fn saved_confidence(name: Str = "sheet.json") -> Int { saved_sheet(name).terms.confidence }

pub fn main_with(arguments: Str) -> u8 {
  run_as_written()
  Env.arguments = arguments.words().map(word => Text(word))
  main()
}

// Runs the program, does something else after two seconds, and quits after five.
pub fn main_beside(meanwhile: concurrent fn()) -> u8 {
  run_as_written()
  Stdin.after(5s, "q")
  (code, _) = tasks.all(
    () => main(),
    () => {
      _ = tasks.sleep(2s)
      meanwhile()
    },
  )
  code
}
