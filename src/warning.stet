// The warning on a price that owes too much to luck. The screen and the export word it alike.
import ./numbers { money_range }
import ./price { LuckRange, Price }

pub type Warning = hangs_on_seed(LuckRange) | too_few_trials

// How far an end of the luck range may be from the net price, as a percentage of that price.
const tolerance = 5

pub fn Warning.of(price: Price) -> Warning? {
  claim (result is some(:too_few_trials)) == (price.luck is none)
  claim if result is some(:hangs_on_seed(range)) {
    price.luck == range and (100 * range.low < 95 * price.net or 100 * range.high > 105 * price.net)
  }

  // A lead who isn't warned signs for a price that's within 5% of every other in the range.
  claim if result is none and price.luck is some(range) {
    95 * price.net <= 100 * range.low and 100 * range.high <= 105 * price.net
  }

  range = price.luck else return :too_few_trials
  farthest = max(price.net - range.low, range.high - price.net)
  if 100 * farthest > tolerance * price.net { :hangs_on_seed(range) } else { none }
}

pub fn Warning.message(self) -> Text {
  match self {
    :hangs_on_seed(range) =>
      "The price hangs on the seed: {money_range(range.low, range.high)} net."
    :too_few_trials => "Too few trials for this confidence."
  }
}

// For an offer, one of whose picks has this warning.
pub fn Warning.offer_message(self) -> Text {
  match self {
    :hangs_on_seed(_) => "The offer hangs on the seed."
    :too_few_trials => @message()
  }
}
