// What the screen shows, and what each key does.
import extra/term_ui as ui
import extra/tui { Style }
import ./app { App }
import ./numbers { count, money, total_days }
import ./tables
import ./workbook { Workbook }

pub fn show(edit app: App) {
  ui.panel("{app.book.sheet.terms.project}: tasks in person-days", height: :weighted(9), () => {
    tables.tasks(edit app)
  })

  ui.row(height: :weighted(6), () => {
    ui.panel("Shared risks", width: :weighted(3), () => tables.risks(edit app))
    ui.panel("Optional features", width: :weighted(2), () => tables.features(edit app))
  })

  quote_panel(app.book)

  if ui.is_pressed(:char('q'), help: "quit") { ui.quit() }
  ui.key_help()
}

fn quote_panel(book: Workbook) {
  terms = book.sheet.terms
  price = book.quote.price
  ui.panel(
    "Whole project: {count(terms.trials)} trials, seed {terms.seed}",
    height: :weighted(8),
    () => {
      figure("Effort at {terms.confidence}%", "{total_days(price.effort)} days")
      figure("Day rate", money(terms.day_rate.units))
      figure("Net price", money(price.net), Style { color: :green, bold: true })
      figure("  of it, risks", money(book.quote.risk_reserve))
      figure("VAT {terms.vat}%", money(price.vat))
      figure("Gross price", money(price.gross()), Style { bold: true })
    },
  )
}

fn figure(title: Str, value: Str, style: Style = Style {}) {
  ui.row(gap: 2, style: style, () => {
    ui.label(title, width: :fill)
    ui.label(value)
  })
}
