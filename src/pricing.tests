import ./changes { changed }
import ./quote { Quote }
import ./samples {
  SheetPlan, bank_and_courier, bare_portal, portal, switched_on, with_list_price, with_options,
  without_list_prices,
}
import ./sheet { ListPrice, Risk }

// The base's comes first.
fn net_prices(priced: Pricing) -> List<Grosze> {
  var prices: List<Grosze> = [priced.offer.base.charge.net]
  for option in priced.offer.options { prices.push(option.item.charge.net) }
  prices
}

test "the example's options add up" {
  priced = Pricing.of(bare_portal())
  expect net_prices(priced) == [156_900_00, 9_500_00, 27_100_00, 39_800_00]
  expect priced.total(0b111).net == 233_300_00 and priced.total(0b111).gross() == 286_959_00
  expect priced.confidence(0b111) == 80 and priced.warning is none
}

test "prices are rounded up to the step" {
  exact = changed(bare_portal(), :set_terms(Terms { ..portal().terms, rounding_step: 1 }))
  expect net_prices(Pricing.of(exact)) == [156_864_00, 9_440_00, 27_072_00, 39_712_00]
  expect Quote.of(exact).features[1].adds == 9_360_00

  round = changed(exact, :set_terms(Terms { ..exact.terms, rounding_step: 1000 }))
  expect net_prices(Pricing.of(round)) == [157_000_00, 10_000_00, 28_000_00, 40_000_00]
}

test "two options whose risks only count together each cost more than they add alone" {
  sheet = bank_and_courier()
  expect Quote.of(sheet).features.map(cost => cost.adds) == [30_000_00, 30_000_00]
  expect Quote.of(switched_on(sheet, ["Bank", "Courier"])).price.net == 240_000_00

  priced = Pricing.of(sheet)
  expect net_prices(priced) == [150_000_00, 60_000_00, 60_000_00]
  expect priced.total(0b11).net == 270_000_00 and priced.confidence(0b11) == 99
}

test "a feature that isn't offered doesn't raise an option's price" {
  courier = Feature { name: "Courier", is_on: false, offer_when_off: false }
  priced = Pricing.of(changed(bank_and_courier(), :put_feature(1, courier)))
  expect net_prices(priced) == [150_000_00, 30_000_00]
  expect priced.total(0b1).net == 180_000_00 and priced.confidence(0b1) == 84
}

test "a feature that's on is part of the base" {
  priced = Pricing.of(switched_on(bank_and_courier(), ["Bank"]))
  expect priced.offer.base.tasks == ["Bank link", "Core"]
  expect net_prices(priced) == [180_000_00, 60_000_00] and priced.confidence(no_options) == 84
  expect priced.total(0b1).net == 240_000_00 and priced.confidence(0b1) == 97
}

test "an offer can hang on the seed though the sheet's price doesn't" {
  sheet = bank_and_courier(bank_chance: 20)
  priced = Pricing.of(sheet)
  expect Quote.of(sheet).warning() is none
  expect net_prices(priced) == [150_000_00, 60_000_00, 30_000_00]
  expect priced.warning is some(:hangs_on_seed(_))
  expect Pricing.of(bank_and_courier(Terms { trials: 39 }, 20)).warning == :too_few_trials
}

test "work that costs nothing is offered for nothing" {
  priced = Pricing.of(each(Sheet.empty(), bank_and_courier(Terms { day_rate: 0 })))
  expect net_prices(priced).all(net => net == 0) and priced.confidence(no_options) == 99
}

test "an option's price beyond 64 bits is still exact" {
  risks = List.filled_by(100, at => Risk { name: "risk {at}", chance: 100, impact: 10_000 })
  largest = samples.task("A", 100_000, 100_000, 100_000, risks.map(risk => risk.name))
  tasks = List.filled_by(100, at => Task { ..largest, name: "task {at}", feature: "App" })
  terms = Terms { day_rate: 1_000_000, trials: 1 }
  priced = Pricing.of(Sheet.of(terms, tasks, risks, [Feature { name: "App", is_on: false }]))
  expect priced.total(0b1).net == i128(100 * 100_000 * 10_001) * 1_000_000_00
  expect priced.confidence(0b1) == 99
}

test "a list price isn't rounded to the step, and a pick's totals and confidence use it" {
  priced = Pricing.of(with_list_price(portal(), "Mobile app", 44_990))
  expect net_prices(priced) == [193_300_00, 44_990_00] and priced.confidence(0b1) == 83
  expect priced.total(0b1).net == 238_290_00 and priced.total(0b1).gross() == 293_096_70
}

test "the gross total is the sum of gross prices that were each rounded" {
  sheet = with_list_price(bare_portal(), "BLIK payments", 9999.5)
  priced = Pricing.of(with_list_price(sheet, "Mobile app", 44_999.5))
  expect net_prices(priced) == [156_900_00, 9_999_50, 27_100_00, 44_999_50]
  expect priced.offer.options.map(option => option.item.charge.gross())
    == [12_299_39, 33_333_00, 55_349_39]
  expect priced.total(0b101).net == 211_899_00 and priced.total(0b101).gross() == 260_635_78
  expect priced.confidence(0b101) == 84
}

test "an option can be free if the other prices' rounding pays for it" {
  sheet = changed(bare_portal(), :set_terms(Terms { ..portal().terms, rounding_step: 25_000 }))
  priced = Pricing.of(with_list_price(sheet, "BLIK payments", 0))
  expect net_prices(priced) == [175_000_00, 0, 50_000_00, 50_000_00]
  expect priced.total(0b1).net == 175_000_00 and priced.confidence(0b1) == 87
  expect priced.offer.document()
    .contains("gateway\nCena netto   0,00 zł\nVAT 23%      0,00 zł\nCena brutto  0,00 zł\n")
}

test "a list price below the calculated one is offered if every pick still pays for its work" {
  priced = Pricing.of(with_list_price(bank_and_courier(), "Bank", 45_000))
  expect net_prices(priced) == [150_000_00, 45_000_00, 60_000_00]
  expect priced.total(0b01).net == 195_000_00 and priced.confidence(0b01) == 84
  expect priced.total(0b11).net == 255_000_00 and priced.confidence(0b11) == 97
}

test "an offer is refused if one pick is a grosz short, though the others aren't" {
  sheet = with_list_price(bank_and_courier(), "Bank", 45_000)
  expect Pricing.of(with_list_price(sheet, "Courier", 45_000)).confidence(0b11) == 97

  calculated = Charge.of(60_000_00, 23)
  expect Pricing.of(with_list_price(sheet, "Courier", 44_999.99)) fails ListPricesTooLow(refusal)
    and refusal.shortfall == 1
    and refusal.causes == [("Bank", calculated), ("Courier", calculated)]
}

test "a high list price doesn't make up for a low one, which a client can pick alone" {
  sheet = with_list_price(bank_and_courier(), "Bank", 100_000_000)
  expect Pricing.of(with_list_price(sheet, "Courier", 0)) fails ListPricesTooLow(refusal)
    and refusal.shortfall == 30_000_00
    and refusal.causes.map(cause => cause.0) == ["Courier"]
}

test "a list price has no effect on a feature that's on, isn't offered or has no tasks" {
  change = each(
    changes.Change.put_feature(0, Feature { name: "Bank", is_on: true }),
    :put_feature(0, Feature { name: "Bank", is_on: false, offer_when_off: false }),
    :remove(:task, 1),
  )
  sheet = changed(bank_and_courier(), change)
  expect Pricing.of(with_list_price(sheet, "Bank", each(0, 99_000))).offer
    == Pricing.of(sheet).offer
}

// Every set of these names, in the order of the picks' numbers.
fn sets_of(names: [Text]) -> List<List<Text>> {
  var sets: List<List<Text>> = [[]]
  for name in names { sets += sets.map(set => set + [name]) }
  sets
}

fn to_step(exact: Grosze, terms: Terms) -> Grosze {
  step = terms.rounding_step * 100
  (exact + step - 1) / step * step
}

// A slow model, which switches on each pick's features and quotes that sheet.
fn check_against_quotes(sheet: Sheet) {
  terms = sheet.terms
  off = sheet.features
    .filter(row => row.offer_when_off and not row.is_on)
    .map(row => Text(row.name))
  names = off.filter(name => sheet.tasks.any(task => task.feature == name)).sorted()
  sets = sets_of(names)
  quotes = Map.of(sets, set => (set, Quote.of(switched_on(sheet, set))))

  base = to_step(Quote.of(sheet).price.net, terms)
  calculated = Map.of(names, name => {
    rises = sets.filter(set => not set.has(name)).map(set => {
      quotes[(set + [name]).sorted()].price.net - quotes[set].price.net
    })

    (name, to_step(rises.max() else panic("the empty set lacks it"), terms))
  })

  listed =
    Map.of(sheet.features, row => (Text(row.name), row.list_price.map(price => i128(price.units))))
  offered = Map.of(names, name => (name, listed[name] else calculated[name]))
  shortfalls = sets.map(set => quotes[set].price.net - base - set.sum(name => offered[name]))
  if shortfalls.max() is some(most) and most > 0 {
    expect Pricing.of(sheet) fails ListPricesTooLow(refusal)
      and refusal.shortfall == most
      and not refusal.causes.is_empty()
    return
  }

  priced = Pricing.of(sheet)
  expect priced.offer.options.map(option => Text(option.name)) == names
  expect net_prices(priced) == [base] + offered.values()
  for at, name in names {
    expect priced.options[at].calculated.net == calculated[name]
    expect priced.options[at].listed?.net == listed[name]
  }

  for pick, set in sets {
    nets = set.map(name => offered[name]) + [base]
    net = nets.sum()
    expect priced.total(pick).net == net
    expect priced.total(pick).gross() == nets.sum(price => (price * (100 + terms.vat) + 50) / 100)

    efforts = quotes[set].spread.totals
    paid = efforts.count(effort => i128(effort.units) * terms.day_rate.units <= 100 * net)
    expect 100 * paid >= terms.confidence * terms.trials
    expect priced.confidence(pick) == min(99, 100 * paid / terms.trials)
  }

  warnings = quotes.values().filter_map(quote => quote.warning())
  expect priced.warning == warnings.first()
}

test "any sheet's offer agrees with the quotes of its picks" (plan: SheetPlan, is_all_off: Bool) {
  sheet = without_list_prices(plan.sheet())
  off = sheet.features.map(row => Feature { name: row.name, is_on: false })
  check_against_quotes(
    if is_all_off { Sheet.of(sheet.terms, sheet.tasks, sheet.risks, off) } else { sheet }
  )
}

test "so does an offer with list prices, or its refusal" (plan: SheetPlan, is_all_off: Bool) {
  sheet = plan.sheet()
  off = sheet.features.map(row => Feature { ..row, is_on: false, offer_when_off: true })
  check_against_quotes(
    if is_all_off { Sheet.of(sheet.terms, sheet.tasks, sheet.risks, off) } else { sheet }
  )
}

test "so does an offer whose list prices are close to what its picks need" {
  prices: List<ListPrice?> = [none, 29_999.99, 30_000, 45_000, 59_999.99, 60_000.01]
  sheet = with_list_price(bank_and_courier(Terms { trials: 1000 }), "Bank", each(prices))
  check_against_quotes(with_list_price(sheet, "Courier", each(prices)))
}

test "an offer of ten options agrees with the quotes of its picks" {
  check_against_quotes(with_options(10))
}
