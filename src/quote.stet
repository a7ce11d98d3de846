// The price of a sheet, and what each risk and each feature adds to it.
part proofs/quote

import ./alphabet { sort_key }
import ./changes { changed }
import ./grosze { Grosze }
import ./price { Price, net_price }
import ./rounding { is_rounded_percent }
import ./sheet { Days, Feature, Risk, Sheet, Task, is_wanted }
import ./spread { Spread, is_percentile }
import ./trials { Trials, minus, order_changes_no_total, plus, total }
import ./warning { Warning }
import ./work { Work, pays_for }

// How far the net price would fall if this risk alone were ruled out.
pub type RiskCost { pub readonly risk: Risk, pub readonly adds: Grosze }
  claim @adds >= 0

// The net price with this feature on, less the price with it off. The others stay as they are.
pub type FeatureCost { pub readonly feature: Feature, pub readonly adds: Grosze }
  claim @adds >= 0

pub type Quote {
  pub readonly price: Price,
  pub readonly spread: Spread,
  // What all the risks add together. Percentiles don't add up, so this isn't the sum of `risks`.
  pub readonly risk_reserve: Grosze,
  // The most expensive comes first.
  pub readonly risks: List<RiskCost>,
  // These are in the sheet's order.
  pub readonly features: List<FeatureCost>,
}
  claim 0 <= @risk_reserve <= @price.net

// The whole project's effort in each trial.
pub fn project_totals(sheet: Sheet) -> List<Days> {
  Trials.of(sheet.terms).totals(sheet.included_tasks(), sheet.risks)
}

pub fn Quote.of(sheet: Sheet) -> Quote {
  spec whole = Work.of(sheet)
  claim whole.has_price(result.price.net)
  claim is_permutation(result.spread.totals, project_totals(sheet))
  claim is_percentile(result.price.effort, project_totals(sheet), sheet.terms.confidence)
  claim result.price.net == net_price(result.price.effort, sheet.terms.day_rate)
  claim is_rounded_percent(result.price.vat, result.price.net, sheet.terms.vat)
  claim result.price == Price.of(sheet.terms, project_totals(sheet))

  // A client who works out the gross price from the net one gets the same figure.
  claim is_rounded_percent(result.price.gross(), result.price.net, 100 + sheet.terms.vat)

  // The firm doesn't lose money in more of the trials than it chose to.
  claim 100 * project_totals(sheet)
      .count(effort => pays_for(result.price.net, effort, sheet.terms.day_rate))
    >= sheet.terms.confidence * sheet.terms.trials

  // Each risk is listed once. Without what it adds, the price is that under the other risks alone.
  claim is_permutation(result.risks.map(cost => cost.risk), sheet.risks)
  claim every cost in result.risks {
    whole.without(cost.risk).has_price(result.price.net - cost.adds)
  }

  claim every cost in result.risks { cost.adds <= result.risk_reserve }
  claim every at in 1..result.risks.size { result.risks[at - 1].adds >= result.risks[at].adds }

  // Without its reserve, the price is that of the same tasks with no risks.
  claim whole.riskless().has_price(result.price.net - result.risk_reserve)

  // Each feature is listed, with how far the price would move if it alone were switched.
  claim result.features.map(cost => cost.feature) == sheet.features
  claim every cost in result.features { is_feature_cost(cost, sheet, result.price.net) }

  tasks = sheet.included_tasks()
  totals = project_totals(sheet)
  price = Price.of(sheet.terms, totals)
  risks = sheet.risks.map(risk => risk_cost(sheet, risk, tasks, totals, price.net))
  features = sheet.features.map(feature => feature_cost(sheet, feature, totals, price.net))
  risk_reserve = reserve(sheet, price.net)

  prove risks.map(cost => cost.risk) == sheet.risks
  prove every cost in risks { whole.without(cost.risk).has_price(price.net - cost.adds) }
  prove every cost in risks { cost.adds <= risk_reserve } by {
    work.risks_never_lower_a_price(
      whole.without(cost.risk),
      price.net - cost.adds,
      price.net - risk_reserve,
    )
  }

  Quote { price, spread: Spread.of(totals), risk_reserve, risks: ranked(risks), features }
}

pub fn Quote.warning(self) -> Warning? { Warning.of(@price) }

fn risk_cost(sheet: Sheet, risk: Risk, tasks: [Task], totals: [Days], net: Grosze) -> RiskCost {
  proved require sheet.risks.has(risk), tasks == Work.of(sheet).tasks
  proved require Work.of(sheet).has_totals(totals), Work.of(sheet).has_price(net)
  spec safer = Work.of(sheet).without(risk)
  claim result.risk == risk and safer.has_price(net - result.adds)

  lowered = minus(totals, Trials.of(sheet.terms).extras(risk, tasks))
  prove safer.has_totals(lowered) by { work.risk_adds_its_extra(sheet, risk) }
  ruled_out = Price.of(sheet.terms, lowered).net
  proof work.more_work_never_costs_less(safer, ruled_out, Work.of(sheet), net)
  RiskCost { risk, adds: net - ruled_out }
}

fn ranked(take costs: List<RiskCost>) -> List<RiskCost> {
  claim is_permutation(result.map(cost => cost.risk), (old costs).map(cost => cost.risk))
  claim every cost in result { (old costs).has(cost) }
  claim every at in 1..result.size { result[at - 1].adds >= result[at].adds }

  // A sort is stable, so risks that add the same stay in order of name.
  costs.sort_by(cost => sort_key(cost.risk.name))
  costs.sort_by(cost => -cost.adds)
  costs
}

fn reserve(sheet: Sheet, net: Grosze) -> Grosze {
  proved require Work.of(sheet).has_price(net)
  claim 0 <= result <= net and Work.of(sheet).riskless().has_price(net - result)

  totals = Trials.of(sheet.terms).totals(sheet.included_tasks(), [])
  prove Work.of(sheet).riskless().has_totals(totals)
  riskless = Price.of(sheet.terms, totals).net
  proof work.risks_never_lower_a_price(Work.of(sheet), net, riskless)
  net - riskless
}

spec fn price_if_switched(cost: FeatureCost, net: Int) -> Int {
  if cost.feature.is_on { net - cost.adds } else { net + cost.adds }
}

spec fn is_feature_cost(cost: FeatureCost, sheet: Sheet, net: Int) -> Bool {
  Work.switched(sheet, cost.feature, not cost.feature.is_on).has_price(price_if_switched(cost, net))
}

fn feature_cost(sheet: Sheet, feature: Feature, totals: [Days], net: Grosze) -> FeatureCost {
  proved require sheet.features.has(feature)
  proved require Work.of(sheet).has_totals(totals), Work.of(sheet).has_price(net)
  claim result.feature == feature and is_feature_cost(result, sheet, net)

  proof work.feature_left_alone(sheet, feature)
  proof work.feature_adds_its_tasks(sheet, feature)
  own = Trials.of(sheet.terms).totals(sheet.tasks_of(feature), sheet.risks)
  moved = if feature.is_on { minus(totals, own) } else { plus(totals, own) }
  prove Work.switched(sheet, feature, not feature.is_on).has_totals(moved)
  switched = Price.of(sheet.terms, moved).net
  (off, on) = if feature.is_on { (switched, net) } else { (net, switched) }

  spec less = Work.switched(sheet, feature, false)
  proof work.more_work_never_costs_less(less, off, Work.switched(sheet, feature, true), on)
  FeatureCost { feature, adds: on - off }
}
