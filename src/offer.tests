import ./changes { changed }
import ./pricing { ListPricesTooLow, Pricing }
import ./samples {
  SheetPlan, bank_and_courier, portal, portal_offer, shuffled, with_list_price, without_list_prices,
}
import ./sheet { Feature, Sheet, Terms }

fn document_of(sheet: Sheet) -> Text { Pricing.of(sheet).offer.document() }

test "the example's offer is worded as the owner asked" {
  terms = Terms { ..portal().terms, client: "Żuraw S.A.", valid_until: Date.of(2027, 2, 28) }
  expect document_of(changed(portal(), :set_terms(terms))) == portal_offer
}

test "an empty client or date has no line, and an offer with no options has no last sentence" {
  (terms, line) = each(
    (Terms {}, ""),
    (Terms { client: "Żuraw" }, "Dla: Żuraw\n"),
    (Terms { valid_until: Date.of(999, 1, 2) }, "Ważna do: 0999-01-02\n"),
  )
  expect document_of(Sheet.of(terms, [], [], [])) == """
    OFERTA
    New project
    {line}
    ZAKRES PODSTAWOWY
    Cena netto   0,00 zł
    VAT 23%      0,00 zł
    Cena brutto  0,00 zł

    """
}

test "a feature that isn't offered is nowhere in the document" {
  courier = Feature { name: "Courier", is_on: false, offer_when_off: false }
  written = document_of(changed(bank_and_courier(), :put_feature(1, courier)))
  expect written.contains("OPCJA: Bank") and not written.contains("Courier")
}

test "an option with a list price is worded like any other" {
  expect document_of(with_list_price(portal(), "Mobile app", 39_700)) == document_of(portal())
}

fn document_or_refusal(sheet: Sheet) -> Text {
  document_of(sheet) catch ListPricesTooLow(refusal) { refusal.message() }
}

test "row order changes no byte of the document" (plan: SheetPlan, order: Int) {
  for sheet in [plan.sheet(), without_list_prices(plan.sheet())] {
    expect document_or_refusal(shuffled(sheet, order)) == document_or_refusal(sheet)
  }
}

// The lines for the tasks that have one of these features, with one space between words.
fn lines_for(sheet: Sheet, features: [Name?], net: Grosze) -> List<Text> {
  vat = (net * sheet.terms.vat + 50) / 100
  tasks = sheet.tasks.filter(task => features.has(task.feature))
  tasks.map(task => "- {task.name}").sorted() + [
    "Cena netto {money(net)}",
    "VAT {sheet.terms.vat}% {money(vat)}",
    "Cena brutto {money(net + vat)}",
  ]
}

fn check_body(sheet: Sheet, offer: Offer) {
  on = sheet.features.filter(feature => feature.is_on).map(feature => some(feature.name))
  var expected: List<Text> = ["ZAKRES PODSTAWOWY"]
  expected += lines_for(sheet, on + [none], offer.base.charge.net)
  for option in offer.options {
    expect sheet.features.any(
      row => row.name == option.name and not row.is_on and row.offer_when_off
    )
    expected += ["", "OPCJA: {option.name}"]
    expected += lines_for(sheet, [option.name], option.item.charge.net)
  }

  if not offer.options.is_empty() {
    expected += ["", "Opcje można łączyć dowolnie, a ich ceny dodaje się do ceny podstawowej."]
  }

  written = offer.document()
  (_, some(body)) = written.cut_text("\n\n") else panic("a blank line ends the heading")
  expect body.lines().map(line => line.words().list().join(" ")) == expected
}

test "below its heading, a document has just the offered work and its prices" (plan: SheetPlan) {
  plain = without_list_prices(plan.sheet())
  check_body(plain, Pricing.of(plain).offer)

  // pricing.tests checks which sheets are refused.
  listed = Pricing.of(plan.sheet()) catch ListPricesTooLow(_) { return }
  check_body(plan.sheet(), listed.offer)
}
