// The price of a sheet, and what each risk and each feature adds to it.
import ./sheet { DayRate, Days, Feature, Percent, Risk, Sheet, Terms }
import ./spread { Spread }
import ./trials { Trials, minus, plus }

// Hundredths of a złoty. It's this wide so that no sheet's price can overflow.
pub type Grosze = i128

pub data Price { effort: Days, net: Grosze, vat: Grosze }

pub fn Price.gross(self) -> Grosze { @net + @vat }

// How far the net price would fall if this risk alone were ruled out.
pub data RiskCost { risk: Risk, adds: Grosze }

// The net price with this feature on, less the price with it off. The others stay as they are.
pub data FeatureCost { feature: Feature, adds: Grosze }

pub data Quote {
  price: Price,
  spread: Spread,
  // What all the risks add together. Percentiles don't add up, so this isn't the sum of `risks`.
  risk_reserve: Grosze,
  // The most expensive comes first.
  risks: List<RiskCost>,
  // These are in the sheet's order.
  features: List<FeatureCost>,
}

pub fn Quote.of(sheet: Sheet) -> Quote {
  terms = sheet.terms
  trials = Trials.of(terms)
  tasks = sheet.included_tasks()
  totals = trials.totals(tasks, sheet.risks)
  price = price_of(terms, totals)

  var risks = sheet.risks.map(risk => {
    ruled_out = price_of(terms, minus(totals, trials.extras(risk, tasks)))
    RiskCost { risk, adds: price.net - ruled_out.net }
  })

  risks.sort_by(cost => (-cost.adds, cost.risk.name[..]))

  features = sheet.features.map(feature => {
    own = trials.totals(sheet.tasks_of(feature), sheet.risks)
    adds = if feature.is_on {
      price.net - price_of(terms, minus(totals, own)).net
    } else {
      price_of(terms, plus(totals, own)).net - price.net
    }

    FeatureCost { feature, adds }
  })

  risk_reserve = price.net - price_of(terms, trials.totals(tasks, [])).net
  Quote { price, spread: Spread.of(totals), risk_reserve, risks, features }
}

// The price of a project whose trials came to these totals.
fn price_of(terms: Terms, totals: [Days]) -> Price {
  require totals.size > 0

  effort = Spread.of(totals).effort_at(terms.confidence)
  net = net_price(effort, terms.day_rate)
  Price { effort, net, vat: vat_on(net, terms.vat) }
}

// Rounds up to a grosz, so that the price pays for all of the effort.
fn net_price(effort: Days, day_rate: DayRate) -> Grosze {
  (i128(effort.units) * day_rate.units + 99).floor_div(100)
}

// As on a Polish invoice, half a grosz rounds up.
fn vat_on(net: Grosze, vat: Percent) -> Grosze { (net * vat + 50).floor_div(100) }
