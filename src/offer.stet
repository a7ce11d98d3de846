// The client's offer and its document. An Offer is all that the document is written from, and has
// no place for an estimate, a day rate, a risk or a warning.
import time { Date }
import unicode
import ./grosze { Grosze, vat_on }
import ./numbers { money }
import ./sheet { Name, Percent }

pub data Offer {
  project: Name,
  client: Name?,
  valid_until: Date?,
  vat: Percent,
  base: Item,
  options: List<Option>,
}

pub data Option { name: Name, item: Item }

// Some work, and what it costs.
pub data Item { tasks: List<Name>, charge: Charge }

// What the client is asked to pay. It comes from Prices, rounded up to the step, or from a list
// price. Unlike a Price, it tells nothing of the effort or the trials.
pub type Charge { pub readonly net: Grosze, pub readonly vat: Grosze }
  claim @net >= 0 and @vat >= 0

pub fn Charge.of(net: Grosze, vat: Percent) -> Charge {
  proved require net >= 0

  Charge { net, vat: vat_on(net, vat) }
}

pub fn Charge.gross(self) -> Grosze { @net + @vat }

pub fn Charge.plus(self, other: Charge) -> Charge {
  Charge { net: @net + other.net, vat: @vat + other.vat }
}

pub fn Offer.document(self) -> Text {
  var heading: Text = "OFERTA\n{@project}\n"
  if @client is some(client) { heading.add("Dla: {client}\n") }
  if @valid_until is some(date) { heading.add("Ważna do: {date}\n") }

  var sections: List<Text> = [heading, section("ZAKRES PODSTAWOWY", @base, @vat)]
  for option in @options {
    sections.push(section("OPCJA: {option.name}", option.item, @vat))
  }

  if not @options.is_empty() {
    sections.push("Opcje można łączyć dowolnie, a ich ceny dodaje się do ceny podstawowej.\n")
  }

  sections.join("\n")
}

fn section(title: Str, item: Item, vat: Percent) -> Text {
  tasks = item.tasks.map(name => "- {name}\n").join("")
  prices: List<List<Text>> = [
    ["Cena netto", money(item.charge.net)],
    ["VAT {vat}%", money(item.charge.vat)],
    ["Cena brutto", money(item.charge.gross())],
  ]
  "{title}\n{tasks}{unicode.format_table(prices, [:left, :right])}"
}
