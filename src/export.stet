// The quote as a plain-text document, with everything that's needed to work it out again.
//
// Rows are sorted and there's no date, so the same sheet and seed always export the same bytes.
import unicode
import ./alphabet { sort_key }
import ./numbers { count, days, money, money_range, total_days }
import ./quote { Quote }
import ./sheet { Confidence, Sheet, Task, Terms }

pub fn document(sheet: Sheet) -> Text {
  quote = Quote.of(sheet)
  sections = [
    "FIXED PRICE QUOTE\n{sheet.terms.project}\n",
    price_section(sheet.terms, quote),
    assumptions(sheet.terms, quote),
    range_section(quote),
    feature_section(quote),
    risk_section(quote),
    task_section("TASKS IN THE PRICE", sheet.included_tasks()),
    task_section("TASKS NOT IN THE PRICE", sheet.tasks.filter(task => not sheet.includes(task))),
  ]
  sections.join("\n")
}

fn price_section(terms: Terms, quote: Quote) -> Text {
  rows: List<List<Text>> = [
    ["Net price", money(quote.price.net)],
    ["VAT {terms.vat}%", money(quote.price.vat)],
    ["Gross price", money(quote.price.gross())],
  ]
  prices = unicode.format_table(rows, [:left, :right])
  if quote.warning() is some(warning) { "{prices}{warning.message()}\n" } else { prices }
}

fn assumptions(terms: Terms, quote: Quote) -> Text {
  luck = quote.price.luck.map(range => {
    "\n- Another seed could give about {money_range(range.low, range.high)} net."
  })

  """
    ASSUMPTIONS
    - The price pays for {total_days(quote.price.effort)} person-days at {money(terms.day_rate.units)} net a day.
    - Confidence is {terms.confidence}%: that effort was enough for the whole project in at least
      that share of the trials.
    - Trials: {count(terms.trials)}. Seed: {terms.seed}.{luck else ""}
    - Before risks, a task takes between its low and high estimates, following a
      triangular distribution that peaks at its likely one.
    - A shared risk strikes all of its tasks together, and enlarges each by its
      impact. The impacts of several risks on one task add up.
    - Otherwise tasks and risks are independent. No other risk is priced.

    """
}

const levels: [Confidence; 7] = [10, 25, 50, 75, 90, 95, 99]

fn range_section(quote: Quote) -> Text {
  var rows = List<List<Text>>()
  for level in levels {
    rows.push(["{level}%", total_days(quote.spread.effort_at(level))])
  }

  section("RANGE OF TOTAL EFFORT", [("Confidence", :right), ("Person-days", :right)], rows)
}

fn feature_section(quote: Quote) -> Text {
  var rows = List<List<Text>>()
  for cost in quote.features.sorted_by(cost => sort_key(cost.feature.name)) {
    rows.push([cost.feature.name, if cost.feature.is_on { "yes" } else { "no" }, money(cost.adds)])
  }

  section(
    "OPTIONAL FEATURES",
    [("Feature", :left), ("In the price", :left), ("Adds, net", :right)],
    rows,
  )
}

fn risk_section(quote: Quote) -> Text {
  var rows = List<List<Text>>()
  for cost in quote.risks {
    rows.push([cost.risk.name, "{cost.risk.chance}%", "+{cost.risk.impact}%", money(cost.adds)])
  }

  columns: [Column; 4] = [
    ("Risk", :left),
    ("Chance", :right),
    ("Impact", :right),
    ("Adds, net", :right),
  ]
  """
    {section("SHARED RISKS", columns, rows)}
    Together the risks add {money(quote.risk_reserve)} net. The amount beside a feature or
    a risk is for changing that one alone, so those amounts can't be added up.

    """
}

const task_columns: [Column; 6] = [
  ("Task", :left),
  ("Low", :right),
  ("Likely", :right),
  ("High", :right),
  ("Feature", :left),
  ("Risks", :left),
]

fn task_section(title: Str, tasks: [Task]) -> Text {
  var rows = List<List<Text>>()
  for task in tasks.sorted_by(task => sort_key(task.name)) {
    marks = task.risks.sorted_by(name => sort_key(name))
    rows.push([
      task.name,
      days(task.days.low),
      days(task.days.likely),
      days(task.days.high),
      task.feature else "-",
      if marks.is_empty() { "-" } else { marks.join(", ") },
    ])
  }

  section(title, task_columns, rows)
}

type Column = (Str, unicode.Align)

fn section(title: Str, columns: [Column], take rows: List<List<Text>>) -> Text {
  if rows.is_empty() { return "{title}\nNone.\n" }
  rows.insert(0, columns.map(column => Text(column.0)))
  "{title}\n{unicode.format_table(rows, columns.map(column => column.1))}"
}
