// From the totals of some work's trials to its price.
import ./grosze { Grosze, vat_on }
import ./rounding { is_rounded_percent }
import ./sheet { DayRate, Days, Terms }
import ./spread { Spread, is_percentile }
import ./work { Work, pays_for }

// What some work has to cost at the chosen confidence, to a grosz. A quote has one for its sheet,
// and an offer works one out for each pick. What the client is then asked to pay is a Charge.
pub type Price {
  pub readonly effort: Days,
  pub readonly net: Grosze,
  pub readonly vat: Grosze,
  // This is none if there are too few trials to tell.
  pub readonly luck: LuckRange?,
}
  claim @net >= 0 and @vat >= 0
  claim if @luck is some(range) { range.low <= @net <= range.high }

// The net prices that another seed could give.
pub type LuckRange { pub readonly low: Grosze, pub readonly high: Grosze }
  claim 0 <= @low <= @high

// The price of a project whose trials came to these totals.
pub fn Price.of(terms: Terms, take totals: List<Days>) -> Price {
  require totals.size > 0
  proved require every needed in totals { needed >= 0 }
  claim is_percentile(result.effort, old totals, terms.confidence)
  claim result.net == net_price(result.effort, terms.day_rate)
  claim is_rounded_percent(result.vat, result.net, terms.vat)
  claim result.luck == luck_of(terms, Spread.of(old totals))
  claim 100 * (old totals).count(needed => pays_for(result.net, needed, terms.day_rate))
    >= terms.confidence * (old totals).size
  claim every priced: Work {
    if priced.terms == terms and priced.has_totals(old totals) { priced.has_price(result.net) }
  } by {
    work.percentile_gives_price(priced, old totals, result.effort, result.net)
  }

  sorted = Spread.of(totals)
  effort = sorted.effort_at(terms.confidence)
  net = net_price(effort, terms.day_rate)
  Price { effort, net, vat: vat_on(net, terms.vat), luck: luck_of(terms, sorted) }
}

pub fn Price.gross(self) -> Grosze { @net + @vat }

fn luck_of(terms: Terms, sorted: Spread) -> LuckRange? {
  proved require sorted.least() >= 0
  spec efforts = sorted.luck_range(terms.confidence)
  claim (result is none) == (efforts is none)
  claim if result is some(range) and efforts is some((low, high)) {
    range.low == net_price(low, terms.day_rate) and range.high == net_price(high, terms.day_rate)
  }

  (low, high) = try sorted.luck_range(terms.confidence)
  LuckRange { low: net_price(low, terms.day_rate), high: net_price(high, terms.day_rate) }
}

// Rounds up to a grosz, so that the price pays for all of the effort.
pub fn net_price(effort: Days, day_rate: DayRate) -> Grosze {
  claim pays_for(result, effort, day_rate) and not pays_for(result - 1, effort, day_rate)

  (i128(effort.units) * day_rate.units + 99).floor_div(100)
}

expect net_price(0.01, 1000.01) == 10_01
