// The offer on the screen, where a lead tries a client's pick.
import extra/term_ui as ui
import extra/tui { Style }
import ./app { App }
import ./numbers { money }
import ./open_offer { OpenOffer }
import ./picks { has_option }
import ./widgets { figure, highlight, status_line }

// It fills the screen, but as a dialog, so that the tables behind it keep their focus and places.
pub fn show(edit app: App) {
  title = "Offer: {app.book.sheet.terms.project}"
  ui.dialog("offer", title, width: :fill, height: :fill, () => {
    if edit app.offer is some(open) {
      prices(edit open)
      ui.separator()
      totals(open)
    }

    status_line(app, "Up, Down choose  Space tick  x export  Esc close  q quit")
    if ui.is_pressed(:char('x')) { app.export_request = :keeping_old }
    if ui.is_pressed(:escape) { app.offer = none }
    if ui.is_pressed(:char('q')) { ui.quit() }
  })
}

const net_heading = "Net price"

fn prices(edit open: OpenOffer) {
  options = open.priced.options
  nets = options.map(option => money(option.charge().net))
  has_list_prices = options.any(option => option.listed is not none)
  line(
    "",
    columns(if has_list_prices { "Calculated" } else { none }, net_heading, nets),
    ui.theme().muted,
  )
  line("    Base", money(open.priced.offer.base.charge.net))

  if options.is_empty() {
    return ui.label("    There are no options.", style: ui.theme().muted)
  }

  height = ui.Length.at_most(options.size)
  open.selected = ui.list("option", options.size, open.selected, height: height, at => {
    box = if has_option(open.ticked, at) { "[x]" } else { "[ ]" }
    beside = options[at].listed.map(_ => money(options[at].calculated.net))
    figure("{box} {options[at].name}", columns(beside, nets[at], nets))
  })

  if ui.is_pressed(:char(' ')) { open.toggle(open.selected) }
}

// A calculated price goes to the left of all the options' net prices. A row with none leaves that
// room to its name.
fn columns(calculated: Text?, net: Str, all_nets: [Text]) -> Text {
  left = calculated else return net
  var width = net_heading.size
  for price in all_nets { width = max(width, price.char_count()) }
  "{left}  {net.pad_start(width)}"
}

fn totals(open: OpenOffer) {
  total = open.priced.total(open.ticked)
  line("Net total", money(total.net), highlight)
  line("Gross total", money(total.gross()), Style { bold: true })
  line("Confidence", "{open.confidence}%")

  // Too few trials are the sheet's own warning too, and that stays on the screen's last row.
  if open.priced.warning is some(warning) and warning is :hangs_on_seed(_) {
    ui.text(warning.offer_message(), style: highlight)
  }
}

// The space lines the value up with the list's, which keeps a column for its scroll bar.
fn line(title: Str, value: Str, style: Style = Style {}) { figure(title, "{value} ", style) }
