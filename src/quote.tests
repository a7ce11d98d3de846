import ./samples { SheetPlan, portal, shuffled, task, toss_up }
import ./sheet { Task, Terms }

fn figures(quote: Quote) -> (Days, Grosze, Grosze) {
  (quote.price.effort, quote.price.net, quote.price.vat)
}

fn luck_ends(quote: Quote) -> (Grosze, Grosze) {
  range = quote.price.luck else panic("it has enough trials")
  (range.low, range.high)
}

test "a certain project is priced at the day rate, plus VAT" {
  quote = Quote.of(Sheet.of(Terms { day_rate: 1600 }, [task("A", 12.5, 12.5, 12.5)], [], []))
  expect figures(quote) == (12.5, 20_000_00, 4_600_00)
  expect quote.price.gross() == 24_600_00
}

test "an empty sheet costs nothing" { expect figures(Quote.of(Sheet.empty())) == (0, 0, 0) }

test "the figure for many tasks is far below the sum of their own percentiles" {
  // Each task's own 90th percentile is 15.53, so those add up to 1553. The total is nearly normal,
  // with a mean of 1000 and a deviation of 40.8, which puts its 90th percentile at 1052.3.
  tasks = List.filled_by(100, at => task("task {at}", 0, 10, 20))
  quote = Quote.of(Sheet.of(Terms { confidence: 90, trials: 4000 }, tasks, [], []))
  expect 1049 <= quote.price.effort <= 1056
}

test "one risk that ten tasks share costs more than ten separate ones" {
  risks = List.filled_by(10, at => Risk { name: "risk {at}", chance: 30, impact: 100 })
  shared = List.filled_by(10, at => task("task {at}", 10, 10, 10, ["risk 0"]))
  separate = List.filled_by(10, at => task("task {at}", 10, 10, 10, ["risk {at}"]))
  expect Quote.of(Sheet.of(Terms {}, shared, risks, [])).price.effort == 200
  expect Quote.of(Sheet.of(Terms {}, separate, risks, [])).price.effort == 140
}

test "the most expensive risk comes first" {
  names = Quote.of(portal()).risks.map(cost => cost.risk.name)
  expect names[0] == "Late client API"
}

test "row order changes no figure" (plan: SheetPlan, order: Int) {
  first = Quote.of(plan.sheet())
  second = Quote.of(shuffled(plan.sheet(), order))
  expect Quote { ..first, features: [] } == Quote { ..second, features: [] }
  expect first.features.all(cost => second.features.has(cost))
}

fn net_with(sheet: Sheet, risks: [Risk], features: [Feature]) -> Grosze {
  Quote.of(Sheet.of(sheet.terms, sheet.tasks, risks, features)).price.net
}

test "a feature adds exactly what switching it on adds" (plan: SheetPlan) {
  sheet = plan.sheet()
  costs = Quote.of(sheet).features
  expect costs.size == sheet.features.size
  for at, cost in costs {
    var on = copy sheet.features, off = copy sheet.features
    on[at].is_on = true
    off[at].is_on = false
    expect cost.feature == sheet.features[at] and cost.adds >= 0
    expect cost.adds == net_with(sheet, sheet.risks, on) - net_with(sheet, sheet.risks, off)
  }
}

test "a risk adds exactly what ruling it out saves" (plan: SheetPlan) {
  sheet = plan.sheet()
  quote = Quote.of(sheet)
  expect quote.risks.size == sheet.risks.size and quote.risks.map(cost => -cost.adds).is_sorted()
  expect sheet.risks.all(risk => quote.risks.any(cost => cost.risk == risk))
  for cost in quote.risks {
    risks =
      sheet.risks.map(risk => if risk == cost.risk { Risk { ..risk, chance: 0 } } else { risk })
    expect cost.adds == quote.price.net - net_with(sheet, risks, sheet.features) and cost.adds >= 0

    deleted = changed(sheet, :remove(:risk, sheet.risk_position(cost.risk.name)))
    expect cost.adds == quote.price.net - Quote.of(deleted).price.net
  }

  harmless = sheet.risks.map(risk => Risk { ..risk, chance: 0 })
  expect quote.risk_reserve == quote.price.net - net_with(sheet, harmless, sheet.features)
}

test "a row that touches no task in the price adds nothing, and ties go by name" {
  risks = ["Unused", "Only in the app"].map(name => Risk { name, chance: 100, impact: 50 })
  features = [Feature { name: "Empty" }, Feature { name: "App", is_on: false }]
  tasks = [task("A", 1, 2, 3), Task { ..task("B", 2, 2, 2, ["Only in the app"]), feature: "App" }]
  quote = Quote.of(Sheet.of(Terms { day_rate: 100, trials: 50 }, tasks, risks, features))
  expect quote.risks == [RiskCost { risk: risks[1], adds: 0 }, RiskCost { risk: risks[0], adds: 0 }]
  expect quote.risk_reserve == 0 and quote.features.map(cost => cost.adds) == [0, 300_00]
}

test "a price beyond 64 bits is still exact" {
  risks = List.filled_by(100, at => Risk { name: "risk {at}", chance: 100, impact: 10_000 })
  names = risks.map(risk => risk.name)
  tasks = List.filled_by(100, at => task("task {at}", 100_000, 100_000, 100_000, names))
  quote = Quote.of(Sheet.of(Terms { day_rate: 1_000_000, trials: 1 }, tasks, risks, []))
  expect quote.price.net == i128(100 * 100_000 * 10_001) * 1_000_000_00
}

test "whichever price a seed gives, the luck range has the other too" {
  (seed, net) = each((1, 300_000_00), (10, 150_000_00))
  quote = Quote.of(toss_up(Terms { seed }))
  expect quote.price.net == net and luck_ends(quote) == (150_000_00, 300_000_00)
}

test "a confidence that's clear of the risk's chance leaves nothing to luck" {
  quote = Quote.of(toss_up(Terms { confidence: 90 }))
  expect quote.price.net == 300_000_00
  expect luck_ends(quote) == (300_000_00, 300_000_00)
}

test "the example's luck range is narrow" {
  quote = Quote.of(portal())
  (low, high) = luck_ends(quote)
  expect quote.price.net == 193_296_00
  expect 190_432_00 <= low <= 191_984_00 and 194_608_00 <= high <= 195_984_00
}
