// What the sheet's screen and the offer's both draw.
import extra/term_ui as ui
import extra/tui { Style }
import ./app { App }

pub const highlight = Style { color: :yellow, bold: true }

pub fn figure(title: Str, value: Str, style: Style = Style {}) {
  ui.row(gap: 2, style: style, () => {
    ui.label(title, width: :fill)
    ui.label(value)
  })
}

pub fn status_line(app: App, hints: Str) {
  if app.save_problem is some(problem) {
    ui.text("NOT SAVED: {problem}. Quitting keeps a rescue copy.", style: ui.theme().error)
  }

  if not app.notice.is_empty() { return ui.text(app.notice, style: Style { bold: true }) }
  ui.label(hints, style: ui.theme().muted)
}
