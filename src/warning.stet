// The warning on a price that owes too much to luck. The screen and the export word it alike.
import ./grosze { Grosze }
import ./numbers { money_range }
import ./quote { LuckRange }

pub type Warning = hangs_on_seed(LuckRange) | too_few_trials

// How far an end of the luck range may be from the net price, as a percentage of that price.
const tolerance = 5

pub fn Warning.of(net: Grosze, luck: LuckRange?) -> Warning? {
  claim (result is some(:too_few_trials)) == (luck is none)
  claim if result is some(:hangs_on_seed(range)) {
    luck == range and (100 * range.low < 95 * net or 100 * range.high > 105 * net)
  }

  // A lead who isn't warned signs for a price that's within 5% of every other in the range.
  claim if result is none and luck is some(range) {
    95 * net <= 100 * range.low and 100 * range.high <= 105 * net
  }

  range = luck else return :too_few_trials
  farthest = max(net - range.low, range.high - net)
  if 100 * farthest > tolerance * net { :hangs_on_seed(range) } else { none }
}

pub fn Warning.message(self) -> Text {
  match self {
    :hangs_on_seed(range) =>
      "The price hangs on the seed: {money_range(range.low, range.high)} net."
    :too_few_trials => "Too few trials for this confidence."
  }
}

// For an offer, one of whose picks has this warning.
pub fn Warning.offer_message(self) -> Text {
  match self {
    :hangs_on_seed(_) => "The offer hangs on the seed."
    :too_few_trials => @message()
  }
}
