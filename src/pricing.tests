import ./changes { changed }
import ./quote { Quote }
import ./samples { SheetPlan, bank_and_courier, bare_portal, portal, switched_on, with_options }
import ./sheet { Feature, Risk }

// The base's comes first.
fn net_prices(priced: Pricing) -> List<Grosze> {
  var prices: List<Grosze> = [priced.offer.base.charge.net]
  for option in priced.offer.options { prices.push(option.item.charge.net) }
  prices
}

test "the example's options add up" {
  priced = Pricing.of(bare_portal())
  expect net_prices(priced) == [156_900_00, 9_500_00, 27_100_00, 39_800_00]
  expect priced.total(0b111).net == 233_300_00 and priced.total(0b111).gross() == 286_959_00
  expect priced.confidence(0b111) == 80 and priced.warning is none
}

test "prices are rounded up to the step" {
  exact = changed(bare_portal(), :set_terms(Terms { ..portal().terms, rounding_step: 1 }))
  expect net_prices(Pricing.of(exact)) == [156_864_00, 9_440_00, 27_072_00, 39_712_00]
  expect Quote.of(exact).features[1].adds == 9_360_00

  round = changed(exact, :set_terms(Terms { ..exact.terms, rounding_step: 1000 }))
  expect net_prices(Pricing.of(round)) == [157_000_00, 10_000_00, 28_000_00, 40_000_00]
}

test "two options whose risks only count together each cost more than they add alone" {
  sheet = bank_and_courier()
  expect Quote.of(sheet).features.map(cost => cost.adds) == [30_000_00, 30_000_00]
  expect Quote.of(switched_on(sheet, ["Bank", "Courier"])).price.net == 240_000_00

  priced = Pricing.of(sheet)
  expect net_prices(priced) == [150_000_00, 60_000_00, 60_000_00]
  expect priced.total(0b11).net == 270_000_00 and priced.confidence(0b11) == 99
}

test "a feature that isn't offered doesn't raise an option's price" {
  courier = Feature { name: "Courier", is_on: false, offer_when_off: false }
  priced = Pricing.of(changed(bank_and_courier(), :put_feature(1, courier)))
  expect net_prices(priced) == [150_000_00, 30_000_00]
  expect priced.total(0b1).net == 180_000_00 and priced.confidence(0b1) == 84
}

test "a feature that's on is part of the base" {
  priced = Pricing.of(switched_on(bank_and_courier(), ["Bank"]))
  expect priced.offer.base.tasks == ["Bank link", "Core"]
  expect net_prices(priced) == [180_000_00, 60_000_00] and priced.confidence(no_options) == 84
  expect priced.total(0b1).net == 240_000_00 and priced.confidence(0b1) == 97
}

test "an offer can hang on the seed though the sheet's price doesn't" {
  sheet = bank_and_courier(bank_chance: 20)
  quote = Quote.of(sheet)
  priced = Pricing.of(sheet)
  expect Warning.of(quote.price.net, quote.luck) is none
  expect net_prices(priced) == [150_000_00, 60_000_00, 30_000_00]
  expect priced.warning is some(:hangs_on_seed(_))
  expect Pricing.of(bank_and_courier(Terms { trials: 39 }, 20)).warning == :too_few_trials
}

test "work that costs nothing is offered for nothing" {
  priced = Pricing.of(each(Sheet.empty(), bank_and_courier(Terms { day_rate: 0 })))
  expect net_prices(priced).all(net => net == 0) and priced.confidence(no_options) == 99
}

test "an option's price beyond 64 bits is still exact" {
  risks = List.filled_by(100, at => Risk { name: "risk {at}", chance: 100, impact: 10_000 })
  largest = samples.task("A", 100_000, 100_000, 100_000, risks.map(risk => risk.name))
  tasks = List.filled_by(100, at => Task { ..largest, name: "task {at}", feature: "App" })
  terms = Terms { day_rate: 1_000_000, trials: 1 }
  priced = Pricing.of(Sheet.of(terms, tasks, risks, [Feature { name: "App", is_on: false }]))
  expect priced.total(0b1).net == i128(100 * 100_000 * 10_001) * 1_000_000_00
  expect priced.confidence(0b1) == 99
}

// Every set of these names, in the order of the picks' numbers.
fn sets_of(names: [Text]) -> List<List<Text>> {
  var sets: List<List<Text>> = [[]]
  for name in names { sets += sets.map(set => set + [name]) }
  sets
}

fn is_rounded_from(price: Grosze, exact: Grosze, terms: Terms) -> Bool {
  step = terms.rounding_step * 100
  price % step == 0 and exact <= price < exact + step
}

// A slow model, which switches on each pick's features and quotes that sheet.
fn check_against_quotes(sheet: Sheet) {
  terms = sheet.terms
  off = sheet.features
    .filter(row => row.offer_when_off and not row.is_on)
    .map(row => Text(row.name))
  names = off.filter(name => sheet.tasks.any(task => task.feature == name)).sorted()
  sets = sets_of(names)
  quotes = Map.of(sets, set => (set, Quote.of(switched_on(sheet, set))))

  priced = Pricing.of(sheet)
  (base, options) = (priced.offer.base.charge, priced.offer.options)
  expect options.map(option => Text(option.name)) == names
  expect is_rounded_from(base.net, Quote.of(sheet).price.net, terms)
  for option in options {
    rises = sets.filter(set => not set.has(option.name)).map(set => {
      quotes[(set + [option.name]).sorted()].price.net - quotes[set].price.net
    })

    expect rises.max() is some(most) and is_rounded_from(option.item.charge.net, most, terms)
  }

  for pick, set in sets {
    net = base.net + options.filter(row => set.has(row.name)).sum(row => row.item.charge.net)
    expect priced.total(pick).net == net
    expect 100 * priced.total(pick).gross() == net * (100 + terms.vat)

    efforts = quotes[set].spread.totals
    paid = efforts.count(effort => i128(effort.units) * terms.day_rate.units <= 100 * net)
    expect 100 * paid >= terms.confidence * terms.trials
    expect priced.confidence(pick) == min(99, 100 * paid / terms.trials)
  }

  warnings = quotes.values().filter_map(quote => Warning.of(quote.price.net, quote.luck))
  expect priced.warning == warnings.first()
}

test "any sheet's offer agrees with the quotes of its picks" (plan: SheetPlan, is_all_off: Bool) {
  sheet = plan.sheet()
  off = sheet.features.map(row => Feature { name: row.name, is_on: false })
  check_against_quotes(
    if is_all_off { Sheet.of(sheet.terms, sheet.tasks, sheet.risks, off) } else { sheet }
  )
}

test "an offer of ten options agrees with the quotes of its picks" {
  check_against_quotes(with_options(10))
}
