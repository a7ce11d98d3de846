// Types into the view, with no terminal.
import extra/term_ui as ui
import extra/tui { Frame, Run }
import ./app { App }
import ./sheet { Sheet }
import ./view

pub data Driver { app: App, session: ui.Session }

pub fn Driver.new(sheet: Sheet, size: (Int, Int) = (80, 24)) -> Driver {
  Driver { app: App.new(sheet), session: ui.Session.new(size) }
}

pub fn Driver.frame_after(edit self, keys: Str) -> Frame {
  @session.send_keys(keys)
  @session.render((edit provider) => with ui.View = edit provider { view.show(edit @app) })
}

// Returns the text on the screen afterward.
pub fn Driver.press(edit self, keys: Str) -> ignorable Text { @frame_after(keys).text() }

pub fn has_row(screen: Str, cells: [Str]) -> Bool {
  screen.lines().any(line => cells.all(cell => line.contains(cell)))
}

// Has G, Y or R for each character that's green, yellow or red, and a dot for any other color.
// Spaces are left as they are.
pub fn color_letters(row: [Run]) -> Text {
  var letters = ""
  for run in row {
    letter = match run.style.color {
      :green => "G"
      :yellow => "Y"
      :red => "R"
      else => "."
    }

    for char in run.text.chars {
      letters.add(if char == ' ' { " " } else { letter })
    }
  }

  letters
}
