// The price of a sheet, and what each risk and each feature adds to it.
part proofs/quote

import ./sheet { DayRate, Days, Feature, Percent, Risk, Sheet, Task, Terms, is_wanted }
import ./spread { Spread, is_percentile }
import ./trials {
  Trials, drawn, extra, growth, is_rounded_percent, minus, order_changes_no_total, plus, total,
}

// Hundredths of a złoty. It's this wide so that no sheet's price can overflow.
pub type Grosze = i128

pub data Price { effort: Days, net: Grosze, vat: Grosze }

pub fn Price.gross(self) -> Grosze { @net + @vat }

// How far the net price would fall if this risk alone were ruled out.
pub data RiskCost { risk: Risk, adds: Grosze }

// The net price with this feature on, less the price with it off. The others stay as they are.
pub data FeatureCost { feature: Feature, adds: Grosze }

pub data Quote {
  price: Price,
  spread: Spread,
  // What all the risks add together. Percentiles don't add up, so this isn't the sum of `risks`.
  risk_reserve: Grosze,
  // The most expensive comes first.
  risks: List<RiskCost>,
  // These are in the sheet's order.
  features: List<FeatureCost>,
}

// The whole project's effort in each trial.
fn project_totals(sheet: Sheet) -> List<Days> {
  Trials.of(sheet.terms).totals(sheet.included_tasks(), sheet.risks)
}

// This net price, in grosze, pays for that much effort.
spec fn pays_for(net: Int, effort: Days, day_rate: DayRate) -> Bool {
  effort.units * day_rate.units <= net * 100
}

// The number of trials in which this net price pays for these tasks, under these risks.
spec fn paid_trials(net: Int, terms: Terms, tasks: [Task], risks: [Risk]) -> Int {
  range_list(0, terms.trials)
    .count(trial => total(terms.seed, tasks, risks, trial) * terms.day_rate.units <= net * 100)
}

// This is the least net price that pays for the work in the chosen share of the trials.
spec fn is_price(net: Int, terms: Terms, tasks: [Task], risks: [Risk]) -> Bool {
  100 * paid_trials(net - 1, terms, tasks, risks) < terms.confidence * terms.trials
    and terms.confidence * terms.trials <= 100 * paid_trials(net, terms, tasks, risks)
}

spec fn are_totals(totals: [Days], terms: Terms, tasks: [Task], risks: [Risk]) -> Bool {
  totals.size == terms.trials and every trial in 0..terms.trials {
    totals[trial].units == total(terms.seed, tasks, risks, trial)
  }
}

spec fn others(risks: [Risk], risk: Risk) -> [Risk] { risks.filter(other => other != risk) }

// The tasks that would be in the price, if this feature were on or off.
spec fn tasks_if(sheet: Sheet, feature: Feature, is_on: Bool) -> [Task] {
  sheet.tasks.filter(task => if task.feature == feature.name {
    is_on
  } else {
    is_wanted(task, sheet.features)
  })
}

spec fn is_feature_cost(cost: FeatureCost, sheet: Sheet, net: Int) -> Bool {
  switched = if cost.feature.is_on { net - cost.adds } else { net + cost.adds }
  cost.adds >= 0
    and is_price(
      switched,
      sheet.terms,
      tasks_if(sheet, cost.feature, not cost.feature.is_on),
      sheet.risks,
    )
}

pub fn Quote.of(sheet: Sheet) -> Quote {
  claim is_price(result.price.net, sheet.terms, sheet.included_tasks(), sheet.risks)
  claim is_permutation(result.spread.totals, project_totals(sheet))
  claim is_percentile(result.price.effort, project_totals(sheet), sheet.terms.confidence)
  claim result.price.net == net_price(result.price.effort, sheet.terms.day_rate)
  claim is_rounded_percent(result.price.vat, result.price.net, sheet.terms.vat)
  claim result.price == price_of(sheet.terms, project_totals(sheet))

  // A client who works out the gross price from the net one gets the same figure.
  claim is_rounded_percent(result.price.gross(), result.price.net, 100 + sheet.terms.vat)

  // The firm doesn't lose money in more of the trials than it chose to.
  claim 100 * project_totals(sheet)
      .count(effort => pays_for(result.price.net, effort, sheet.terms.day_rate))
    >= sheet.terms.confidence * sheet.terms.trials

  // Each risk is listed once. Without what it adds, the price is that under the other risks alone.
  claim is_permutation(result.risks.map(cost => cost.risk), sheet.risks)
  claim every cost in result.risks {
    is_price(
      result.price.net - cost.adds,
      sheet.terms,
      sheet.included_tasks(),
      others(sheet.risks, cost.risk),
    )
  }

  claim every cost in result.risks { 0 <= cost.adds <= result.risk_reserve }
  claim every at in 1..result.risks.size { result.risks[at - 1].adds >= result.risks[at].adds }

  // Each feature is listed, with how far the price would move if it alone were switched.
  claim result.features.map(cost => cost.feature) == sheet.features
  claim every cost in result.features { is_feature_cost(cost, sheet, result.price.net) }

  // Without its reserve, the price is that of the same tasks with no risks.
  claim is_price(result.price.net - result.risk_reserve, sheet.terms, sheet.included_tasks(), [])
  claim 0 <= result.risk_reserve <= result.price.net

  terms = sheet.terms
  tasks = sheet.included_tasks()
  totals = project_totals(sheet)
  price = price_of(terms, totals)
  proof percentile_gives_price(price.net, price.effort, totals, terms, tasks, sheet.risks)

  unranked = sheet.risks.map(risk => risk_cost(sheet, risk, tasks, totals, price.net))
  prove unranked.map(cost => cost.risk) == sheet.risks
  risks = ranked(unranked)
  prove every feature in sheet.features { tasks_if(sheet, feature, feature.is_on) == tasks } by {
    feature_is_as_it_stands(sheet, feature)
  }

  features = sheet.features.map(feature => feature_cost(sheet, feature, totals, price.net))
  risk_reserve = reserve(terms, tasks, sheet.risks, price.net)
  prove every cost in risks { cost.adds <= risk_reserve } by {
    more_work_never_costs_less(
      price.net - risk_reserve,
      price.net - cost.adds,
      terms,
      tasks,
      [],
      tasks,
      others(sheet.risks, cost.risk),
    )
  }

  Quote { price, spread: Spread.of(totals), risk_reserve, risks, features }
}

fn risk_cost(sheet: Sheet, risk: Risk, tasks: [Task], totals: [Days], net: Grosze) -> RiskCost {
  proved require sheet.risks.has(risk)
  proved require are_totals(totals, sheet.terms, tasks, sheet.risks),
    is_price(net, sheet.terms, tasks, sheet.risks)
  claim result.risk == risk and result.adds >= 0
  claim is_price(net - result.adds, sheet.terms, tasks, others(sheet.risks, risk))

  terms = sheet.terms
  lower = minus(totals, Trials.of(terms).extras(risk, tasks))
  prove are_totals(lower, terms, tasks, others(sheet.risks, risk)) by {
    prove every trial in 0..terms.trials {
      lower[trial].units == total(terms.seed, tasks, others(sheet.risks, risk), trial)
    } by {
      risk_adds_its_extra(sheet, risk, tasks, trial)
    }
  }

  ruled_out = price_of(terms, lower)
  proof percentile_gives_price(
    ruled_out.net,
    ruled_out.effort,
    lower,
    terms,
    tasks,
    others(sheet.risks, risk),
  )
  proof more_work_never_costs_less(
    ruled_out.net,
    net,
    terms,
    tasks,
    others(sheet.risks, risk),
    tasks,
    sheet.risks,
  )
  RiskCost { risk, adds: net - ruled_out.net }
}

fn ranked(take costs: List<RiskCost>) -> List<RiskCost> {
  claim is_permutation(result.map(cost => cost.risk), (old costs).map(cost => cost.risk))
  claim every cost in result { (old costs).has(cost) }
  claim every at in 1..result.size { result[at - 1].adds >= result[at].adds }

  costs.sort_by(cost => (-cost.adds, cost.risk.name[..]))
  costs
}

fn feature_cost(sheet: Sheet, feature: Feature, totals: [Days], net: Grosze) -> FeatureCost {
  proved require are_totals(
    totals,
    sheet.terms,
    tasks_if(sheet, feature, feature.is_on),
    sheet.risks,
  )
  proved require is_price(net, sheet.terms, tasks_if(sheet, feature, feature.is_on), sheet.risks)
  claim result.feature == feature and is_feature_cost(result, sheet, net)

  terms = sheet.terms
  own = Trials.of(terms).totals(sheet.tasks_of(feature), sheet.risks)
  moved = if feature.is_on { minus(totals, own) } else { plus(totals, own) }
  switched = price_of(terms, moved)
  (off, on) = if feature.is_on { (switched.net, net) } else { (net, switched.net) }

  proof feature_adds_its_tasks(sheet, feature, sheet.tasks_of(feature))
  proof percentile_gives_price(
    switched.net,
    switched.effort,
    moved,
    terms,
    tasks_if(sheet, feature, not feature.is_on),
    sheet.risks,
  )
  proof more_work_never_costs_less(
    off,
    on,
    terms,
    tasks_if(sheet, feature, false),
    sheet.risks,
    tasks_if(sheet, feature, true),
    sheet.risks,
  )
  FeatureCost { feature, adds: on - off }
}

fn reserve(terms: Terms, tasks: [Task], risks: [Risk], net: Grosze) -> Grosze {
  proved require is_price(net, terms, tasks, risks)
  claim is_price(net - result, terms, tasks, [])
  claim 0 <= result <= net

  totals = Trials.of(terms).totals(tasks, [])
  riskless = price_of(terms, totals)
  proof percentile_gives_price(riskless.net, riskless.effort, totals, terms, tasks, [])
  proof more_work_never_costs_less(riskless.net, net, terms, tasks, [], tasks, risks)
  proof price_is_never_negative(riskless.net, terms, tasks, [])
  net - riskless.net
}

// The price of a project whose trials came to these totals.
fn price_of(terms: Terms, totals: [Days]) -> Price {
  require totals.size > 0
  claim is_percentile(result.effort, totals, terms.confidence)
  claim 100 * totals.count(needed => pays_for(result.net, needed, terms.day_rate))
    >= terms.confidence * totals.size

  effort = Spread.of(totals).effort_at(terms.confidence)
  net = net_price(effort, terms.day_rate)
  Price { effort, net, vat: vat_on(net, terms.vat) }
}

// Rounds up to a grosz, so that the price pays for all of the effort.
fn net_price(effort: Days, day_rate: DayRate) -> Grosze {
  claim pays_for(result, effort, day_rate) and not pays_for(result - 1, effort, day_rate)

  (i128(effort.units) * day_rate.units + 99).floor_div(100)
}

// As on a Polish invoice, half a grosz rounds up.
fn vat_on(net: Grosze, vat: Percent) -> Grosze {
  claim is_rounded_percent(result, net, vat)

  (net * vat + 50).floor_div(100)
}
