// What the screen shows, and what each key does.
import extra/term_ui as ui
import extra/tui { Style }
import ./app { App }
import ./chart
import ./dialogs
import ./forms { Form }
import ./numbers { count, money, total_days }
import ./offer_view
import ./sheet { RowKind }
import ./tables
import ./widgets { figure, highlight, status_line }
import ./workbook { Workbook }

pub fn show(edit app: App) {
  ui.intercept_keys(_ => {
    app.notice.clear()
    false
  })

  ui.panel("{app.book.sheet.terms.project}: tasks in person-days", height: :weighted(9), () => {
    tables.tasks(edit app)
    row_keys(edit app, :task)
    task_keys(edit app)
  })

  ui.row(height: :weighted(6), () => {
    ui.panel("Shared risks", width: :weighted(3), () => {
      tables.risks(edit app)
      row_keys(edit app, :risk)
    })

    ui.panel(tables.features_title(app.book.sheet), width: :weighted(2), () => {
      tables.features(edit app)
      row_keys(edit app, :feature)
      if ui.is_pressed(:char(' ')) { app.switch_feature() }
    })
  })

  quote_panel(app.book)
  status_line(app, key_hints())
  sheet_keys(edit app)
  if app.offer is not none { offer_view.show(edit app) }
  dialogs.show(edit app)
  if app.book.quote.warning() is some(warning) { bottom_line(warning.message()) }
}

fn row_keys(edit app: App, kind: RowKind) {
  if app.selected(kind) is none and ui.has_focus(kind.name) {
    ui.label("Press a to add a {kind.name}.", style: ui.theme().muted)
  }

  if ui.is_pressed(:char('a')) { app.dialog = :form(Form.for_new_row(kind)) }
  if ui.is_pressed(:enter) { app.edit_selected(kind) }
  if ui.is_pressed(:char('d')) { app.delete(kind) }
}

fn task_keys(edit app: App) {
  for at, digit in "123456789".bytes {
    if ui.is_pressed(:char(Char(digit))) { app.switch_mark(at) }
  }

  if ui.is_pressed(:char('[')) { app.move_task(-1) }
  if ui.is_pressed(:char(']')) { app.move_task(1) }
}

fn sheet_keys(edit app: App) {
  if ui.is_pressed(:char('+')) or ui.is_pressed(:char('=')) { app.step_confidence(1) }
  if ui.is_pressed(:char('-')) { app.step_confidence(-1) }
  if ui.is_pressed(:char('t')) { app.dialog = :form(Form.for_terms(app.book.sheet.terms)) }
  if ui.is_pressed(:char('o')) { app.open_offer() }
  if ui.is_pressed(:char('?')) { app.dialog = :help }
  if ui.is_pressed(:char('x')) { app.export_request = :keeping_old }
  if ui.is_pressed(:char('u')) { app.undo() }
  if ui.is_pressed(:char('q')) { ui.quit() }
}

fn key_hints() -> Text {
  own_key = if ui.has_focus("task") {
    "1-9 risks  "
  } else if ui.has_focus("feature") {
    "Space on/off  "
  } else {
    ""
  }

  "? keys  Tab next  a add  Enter edit  {own_key}t terms  x export  q quit"
}

// The first copy makes room. The second floats over it, so that a tall dialog can't hide it.
fn bottom_line(message: Str) {
  ui.text(message, style: highlight)
  ui.overlay(:bottom_left, width: :fill, () => ui.text(message, style: highlight))
}

fn quote_panel(book: Workbook) {
  terms = book.sheet.terms
  title = "Total effort in {count(terms.trials)} trials, seed {terms.seed}"
  ui.panel(title, height: :weighted(8), () => ui.row(gap: 2, () => {
    ui.canvas((edit frame) => chart.draw(edit frame, book.quote.spread, terms.confidence))
    ui.column(width: :fit, () => figures(book))
  }))
}

// The price comes first, so that it's the last to go from a small screen.
fn figures(book: Workbook) {
  terms = book.sheet.terms
  price = book.quote.price
  figure("Net price at {terms.confidence}%", money(price.net), highlight)
  figure("  of it, risks", money(book.quote.risk_reserve))
  figure("VAT {terms.vat}%", money(price.vat))
  figure("Gross price", money(price.gross()), Style { bold: true })
  figure("Effort at {terms.confidence}%", "{total_days(price.effort)} days")
  figure("Day rate", money(terms.day_rate.units))
}
