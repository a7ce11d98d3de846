// estimate SHEET
//
// Turns a sheet of three-point estimates into a fixed price.
import cli
import io
import json
import screen_io { ScreenIo }
import sockets
import system
import tasks
import terminal
import extra/term_ui as ui
import ./app { App, Document }
import ./export
import ./export_file { Paths }
import ./picks { TooManyOptions }
import ./pricing { ListPricesTooLow, Pricing }
import ./rescue_file { rescue }
import ./sheet { Sheet }
import ./sheet_file { SheetFile }
import ./view

// Only a save, a rescue or an export changes a file, and each of those has claims of its own.
claim never uses files except [files.read, SheetFile.save, rescue, export_file.export_if_asked]

// Turns the estimates in SHEET into a fixed price. Changes are saved there as they're made.
data Options {
  sheet: cli.File,
  quote: cli.File?,   // where x exports to (default: NAME.quote.txt in the working folder)
  offer: cli.File?,   // where x on the offer exports to (default: NAME.offer.txt there too)
  print: Bool,        // print the quote, and don't open the screen
  print_offer: Bool,  // print the client's offer, and don't open the screen
} where not (print and print_offer), "--print-offer can't be combined with --print"

Options is cli.Cli { sheet as "SHEET" }

// How long the program has to finish after a signal such as SIGTERM. Any limit could pass during a
// large sheet's trials, before the sheet had been saved or rescued.
const time_to_stop = forever
const retry_interval = 250ms

// Saves of one file take turns, and another lead's may have stalled.
const time_for_last_save = 5s

type Failure { message: LogLine }
type State { app: App, file: SheetFile }

fn open(path: Path) -> SheetFile {
  SheetFile.open(path) catch e {
    reason: LogLine = match e {
      io.Error(error) => "{error}"
      json.Error(error) => "{error}"
      sheet.Problem(problem) => "{system.unquoted_line(problem.message())}"
    }

    fail Failure { message: "can't read the sheet: {reason}" }
  }
}

// A change is saved at once, since no timer fires while keys are waiting. A save that fails is
// tried again for as long as there's something to save.
fn autosave(path: Path, edit state: State) {
  // Before the next key is read, the sheet is in its file, or else there's a warning to show.
  claim state.file.counts_as_saved(path, state.app.book.sheet) or state.app.save_problem is not none

  if state.file.is_last_saved(state.app.book.sheet) {
    state.app.save_problem = none
    return
  }

  // The timer also runs while it's another lead's save that has this sheet, since they may move on.
  is_retry_due = ui.every("retry", retry_interval)
  if state.app.save_problem is not none and not is_retry_due { return }
  state.app.save_problem = none
  state.file.save(path, state.app.book.sheet) catch e { state.app.save_problem = "{e}" }
}

// Fails if the sheet can't be saved. `opened` is the sheet as it was at the start of the session.
fn save_or_rescue(path: Path, stem: Str, edit file: SheetFile, opened: Sheet, current: Sheet) {
  // A sheet is either found in its file, or goes to a rescue. For a lead with no changes, it's
  // enough that the file still has some sheet.
  claim SheetFile.read_loss(file, path, current, current != opened) returned none
    or rescue(current, stem) called
  claim fails == (SheetFile.save failed _)
  claim if fails { rescue(current, stem) called }
  claim if succeeds { file.counts_as_saved(path, current) }
  claim before rescue(_, _, _) {
    SheetFile.save failed _ or SheetFile.read_loss returned some(_)
  }

  claim before rescue(_, _, mode) { mode == (old file).mode_for_copies() }
  claim (Console.print called) == (rescue failed _)

  tasks.limit_waits(time_for_last_save, () => file.save(path, current)) catch e {
    fail Failure { message: rescue_or_print(current, stem, file, "{e}") }
  }

  loss = file.read_loss(path, current, has_changes: current != opened) else return
  Log.line("estimate: {rescue_or_print(current, stem, file, loss.reason)}")
}

// Returns a message that says where the sheet is.
fn rescue_or_print(unsaved: Sheet, stem: Str, file: SheetFile, reason: LogLine) -> LogLine {
  name = rescue(unsaved, stem, file.mode_for_copies()) catch e {
    Console.print(unsaved.to_json())
    return "can't save the sheet, so it's printed above: {reason}. Its rescue failed too: {e}"
  }

  "can't save the sheet, so it's kept in {name}: {reason}"
}

fn run_on_screen(paths: Paths, stem: Str, file: SheetFile) -> ui.Ending {
  var state = State { app: App.new(file.saved), file }
  var ending = ui.Ending.interrupted, terminal_failure: Failure? = none
  {
    (ended, received) = terminal.full_screen(time_to_stop, screen => with ScreenIo = screen.io() {
      ui.run(edit state, (edit draft, edit provider) => with ui.View = edit provider {
        // After a signal, the keys that are still waiting are dropped.
        ui.intercept_keys(_ => not tasks.yield_now())
        view.show(edit draft.app)
        export_file.export_if_asked(edit draft.app, paths, draft.file)
        autosave(paths.sheet, edit draft)
      })
    })

    ending = ended

    // If a signal stopped the program, it exits by that signal once main has returned.
    if received is some(signal) { Signals.exit_with_signal(signal) }
  } catch e {
    terminal_failure = Failure { message: "can't use the terminal: {e}" }
  }

  // The last changes are saved however the screen ended.
  save_or_rescue(paths.sheet, stem, edit state.file, file.saved, state.app.book.sheet)

  if terminal_failure is some(failure) { fail failure }
  ending
}

fn check_exists(file: SheetFile) {
  if file.is_new() {
    fail Failure { message: "can't read the sheet: there's no such file" }
  }
}

fn print_quote(file: SheetFile) {
  check_exists(file)
  io.write_stdout(export.document(file.saved)) catch e {
    fail Failure { message: "can't print the quote: {e}" }
  }
}

fn print_offer(file: SheetFile) {
  check_exists(file)
  priced = Pricing.of(file.saved) catch e {
    message: LogLine = match e {
      TooManyOptions(refusal) => refusal.message()
      ListPricesTooLow(refusal) => system.unquoted_line(refusal.message())
    }

    fail Failure { message }
  }

  io.write_stdout(priced.offer.document()) catch e {
    fail Failure { message: "can't print the offer: {e}" }
  }

  if priced.warning is some(warning) {
    Log.line("estimate: {system.unquoted_line(warning.offer_message())}")
  }
}

fn export_path(named: cli.File?, sheet_name: cli.File, document: Document) -> Path {
  named?.path() else "./{export_file.default_name(sheet_name.text(), document)}"
}

fn run(options: Options) -> u8 {
  path = options.sheet.path()
  file = open(path)
  if options.print {
    print_quote(file)
    return 0
  }

  if options.print_offer {
    print_offer(file)
    return 0
  }

  paths = Paths {
    sheet: path,
    quote: export_path(options.quote, options.sheet, :quote),
    offer: export_path(options.offer, options.sheet, :offer),
  }

  // The screen handles these signals while it's open. Once it has closed, one such as a second
  // Ctrl-C mustn't cut the rescue short.
  ending = sockets.ignore_signals([:int, :term, :hup], () => {
    run_on_screen(paths, sheet_file.stem(options.sheet.text()), file)
  })

  match ending {
    :quit => 0
    :interrupted => 130  // as a shell reports Ctrl-C
  }
}

pub fn main() -> u8 {
  options = cli.read<Options>("estimate") catch e { return cli.report(e) }
  run(options) catch failure { io.report(1, "estimate: {failure.message}") }
}
