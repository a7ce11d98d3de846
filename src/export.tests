import ./samples { SheetPlan, portal, shuffled, toss_up }
import ./sheet { Feature }

const portal_quote: [u8] = embed "../examples/portal.quote.txt"

// A change to the figures in this file would also change every quote that a firm has already sent.
test "the example exports as it always has" { expect document(portal()) == portal_quote }

test "row order changes no byte of the export" (plan: SheetPlan, order: Int) {
  expect document(shuffled(plan.sheet(), order)) == document(plan.sheet())
}

test "the offer's settings change no byte of the export" (plan: SheetPlan, other: Terms) {
  sheet = plan.sheet()
  terms = Terms {
    ..sheet.terms,
    client: other.client,
    valid_until: other.valid_until,
    rounding_step: other.rounding_step,
  }

  features = sheet.features.map(row => Feature { ..row, offer_when_off: not row.offer_when_off })
  expect document(Sheet.of(terms, sheet.tasks, sheet.risks, features)) == document(sheet)
}

test "list prices change no byte of the export" (plan: SheetPlan) {
  expect document(plan.sheet()) == document(samples.without_list_prices(plan.sheet()))
}

test "an empty sheet exports" {
  expect document(Sheet.empty()).contains("TASKS IN THE PRICE\nNone.")
}

// The rows of one of the document's tables, sorted, with one space between words.
fn rows_under(exported: Str, title: Str) -> List<Text> {
  // A title follows a blank line, unlike a project that has the same name.
  (_, some(rest)) = exported.cut_text("\n\n{title}\n") else panic("the document has that section")
  (listed, _) = rest.cut_text("\n\n")
  listed.lines()[1..].map(line => line.words().list().join(" ")).sorted()
}

fn row_of(task: Task) -> Text {
  estimates = "{days(task.days.low)} {days(task.days.likely)} {days(task.days.high)}"
  marks = if task.risks.is_empty() { "-" } else { task.risks.sorted().join(", ") }
  "{task.name} {estimates} {task.feature else "-"} {marks}"
}

test "each row is exported once, in its own table and with its own figures" (plan: SheetPlan) {
  sheet = plan.sheet()
  quote = Quote.of(sheet)
  exported = document(sheet)
  unpaid = sheet.features.filter(feature => not feature.is_on).flat_map(off => sheet.tasks_of(off))
  paid = sheet.tasks.filter(task => not unpaid.has(task))
  expect rows_under(exported, "TASKS IN THE PRICE") == paid.map(row_of).sorted()
  expect rows_under(exported, "TASKS NOT IN THE PRICE") == unpaid.map(row_of).sorted()

  risks = quote.risks.map(cost => {
    "{cost.risk.name} {cost.risk.chance}% +{cost.risk.impact}% {money(cost.adds)}"
  })

  features = quote.features.map(cost => {
    "{cost.feature.name} {if cost.feature.is_on { "yes" } else { "no" }} {money(cost.adds)}"
  })

  expect rows_under(exported, "SHARED RISKS") == risks.sorted()
  expect rows_under(exported, "OPTIONAL FEATURES") == features.sorted()
}

test "the export states the sheet's own terms and price" (plan: SheetPlan) {
  sheet = plan.sheet()
  terms = sheet.terms
  quote = Quote.of(sheet)
  exported = document(sheet)
  lines = exported.lines()
  expect lines[1] == terms.project
  expect lines[3..6].map(line => line.words().list().join(" ")) == [
    "Net price {money(quote.price.net)}",
    "VAT {terms.vat}% {money(quote.price.vat)}",
    "Gross price {money(quote.price.net + quote.price.vat)}",
  ]

  effort = total_days(quote.price.effort)
  expect exported.contains("pays for {effort} person-days at {money(terms.day_rate.units)} net")
  expect exported.contains("Confidence is {terms.confidence}%")
  expect exported.contains("Trials: {terms.trials}. Seed: {terms.seed}.")
  expect exported.contains("the risks add {money(quote.risk_reserve)} net")
}

fn line_under_prices(exported: Str) -> Text {
  (_, some(rest)) = exported.cut_text("\nGross price") else panic("the document has prices")
  rest.lines()[1]
}

fn luck_assumptions(exported: Str) -> List<Text> {
  rows_under(exported, "ASSUMPTIONS").filter(line => line.contains("Another seed"))
}

test "a price that hangs on the seed has its warning just under it" {
  exported = document(toss_up(Terms { seed: each(1, 10) }))
  range = "150 000,00 to 300 000,00 zł net."
  expect line_under_prices(exported) == "The price hangs on the seed: {range}"
  expect luck_assumptions(exported) == ["- Another seed could give about {range}"]
}

test "a narrow luck range is among the assumptions, with no warning" {
  exported = document(toss_up(Terms { seed: 10 }, impact: 5))
  expect exported.contains("Net price    150 000,00 zł") and line_under_prices(exported) == ""
  expect luck_assumptions(exported)
    == ["- Another seed could give about 150 000,00 to 157 500,00 zł net."]
}

test "too few trials give a warning and no range" {
  exported = document(toss_up(Terms { trials: 39 }))
  expect line_under_prices(exported) == "Too few trials for this confidence."
  expect luck_assumptions(exported).is_empty()
}
