// Types into the view, with no terminal.
import extra/term_ui as ui
import ./app { App }
import ./changes { changed }
import ./samples { portal }
import ./sheet { Sheet, Terms }
import ./view

pub const down = "\x1b[B"

pub data Driver { app: App, session: ui.Session }

pub fn Driver.new(sheet: Sheet, size: (Int, Int) = (80, 24)) -> Driver {
  Driver { app: App.new(sheet), session: ui.Session.new(size) }
}

// Returns the text on the screen afterward.
pub fn Driver.press(edit self, keys: Str) -> ignorable Text {
  @session.send_keys(keys)
  frame = @session.render((edit provider) => with ui.View = edit provider { view.show(edit @app) })
  frame.text()
}

// The example with few trials, for tests that make many changes.
pub fn quick_portal() -> Sheet {
  changed(portal(), :set_terms(Terms { ..portal().terms, trials: 20 }))
}
