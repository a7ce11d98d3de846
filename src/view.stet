// What the screen shows, and what each key does.
import extra/term_ui as ui
import extra/tui { Style }
import ./app { App }
import ./chart
import ./numbers { count, money, total_days }
import ./tables
import ./workbook { Workbook }

pub fn show(edit app: App) {
  ui.panel("{app.book.sheet.terms.project}: tasks in person-days", height: :weighted(9), () => {
    tables.tasks(edit app)
  })

  ui.row(height: :weighted(6), () => {
    ui.panel("Shared risks", width: :weighted(3), () => tables.risks(edit app))
    ui.panel("Optional features", width: :weighted(2), () => tables.features(edit app))
  })

  quote_panel(app.book)

  if ui.is_pressed(:char('q'), help: "quit") { ui.quit() }
  ui.key_help()
}

fn quote_panel(book: Workbook) {
  terms = book.sheet.terms
  title = "Total effort in {count(terms.trials)} trials, seed {terms.seed}"
  ui.panel(title, height: :weighted(8), () => ui.row(gap: 2, () => {
    ui.canvas((edit frame) => chart.draw(edit frame, book.quote.spread, terms.confidence))
    ui.column(width: :fit, () => figures(book))
  }))
}

// The price comes first, so that it's the last to go from a small screen.
fn figures(book: Workbook) {
  terms = book.sheet.terms
  price = book.quote.price
  figure("Net price at {terms.confidence}%", money(price.net), Style { color: :yellow, bold: true })
  figure("  of it, risks", money(book.quote.risk_reserve))
  figure("VAT {terms.vat}%", money(price.vat))
  figure("Gross price", money(price.gross()), Style { bold: true })
  figure("Effort at {terms.confidence}%", "{total_days(price.effort)} days")
  figure("Day rate", money(terms.day_rate.units))
}

fn figure(title: Str, value: Str, style: Style = Style {}) {
  ui.row(gap: 2, style: style, () => {
    ui.label(title, width: :fill)
    ui.label(value)
  })
}
