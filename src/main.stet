// estimate SHEET
//
// Turns a sheet of three-point estimates into a fixed price.
import cli
import io
import json
import screen_io { ScreenIo }
import system
import terminal
import extra/term_ui as ui
import ./app { App }
import ./export
import ./sheet { Sheet }
import ./view

// Turns the estimates in SHEET into a fixed price.
data Options {
  sheet: cli.File,
  print: Bool,  // print the quote, and don't open the screen
}

Options is cli.Cli { sheet as "SHEET" }

// How long the program has to finish after a signal such as SIGTERM.
const time_to_stop = 5s

// Takes over the terminal, runs the view until it ends, and then puts the terminal back.
fn run_on_screen(edit app: App) -> ui.Ending {
  (ending, received) = terminal.full_screen(time_to_stop, screen => with ScreenIo = screen.io() {
    ui.run(edit app, (edit draft, edit provider) => with ui.View = edit provider {
      view.show(edit draft)
    })
  })

  // If a signal stopped the program, it exits by that signal once main has returned.
  if received is some(signal) { Signals.exit_with_signal(signal) }
  ending
}

fn main() -> u8 {
  options = cli.read<Options>("estimate") catch e { return cli.report(e) }
  loaded = Sheet.from_json(io.read(options.sheet.path())) catch e {
    reason: LogLine = match e {
      io.Error(error) => "{error}"
      json.Error(error) => "{error}"
      sheet.Problem(problem) => "{system.unquoted_line(problem.message())}"
    }

    return io.report(1, "estimate: can't read the sheet: {reason}")
  }

  if options.print {
    io.write_stdout(export.document(loaded))
    return 0
  }

  var app = App.new(loaded)
  ending = run_on_screen(edit app) catch e {
    return io.report(1, "estimate: can't use the terminal: {e}")
  }

  // Save the user's work however it ended, but act on what they chose only after a quit.
  match ending {
    :quit => 0
    :interrupted => 130  // as a shell reports Ctrl-C
  }
}
