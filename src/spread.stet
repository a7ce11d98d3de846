// The range of the whole project's effort: its confidence figures and its histogram.
import ./sheet { Confidence, Days }

// The project's total in each trial, from the least to the greatest.
pub type Spread { pub readonly totals: List<Days> }
  claim @totals.size > 0 and @totals.is_sorted()

pub fn Spread.of(take totals: List<Days>) -> Spread {
  require totals.size > 0
  claim is_permutation(result.totals, old totals)

  totals.sort_by_int(total => total.units)
  Spread { totals }
}

pub fn Spread.least(self) -> Days { @totals[0] }

pub fn Spread.greatest(self) -> Days { @totals[@totals.size - 1] }

// The effort is enough in `confidence` percent of the trials, and no smaller one is.
pub spec fn is_percentile(effort: Days, totals: [Days], confidence: Int) -> Bool {
  100 * totals.count(total => total < effort) < confidence * totals.size
    and confidence * totals.size <= 100 * totals.count(total => total <= effort)
}

pub fn Spread.effort_at(self, confidence: Confidence) -> Days {
  claim is_percentile(result, @totals, confidence)

  @totals[quoted_place(@totals.size, confidence) - 1]
}

// Places count from 1, which is the least total's.
pub fn quoted_place(trials: Size, confidence: Confidence) -> Int {
  claim 100 * (result - 1) < trials * confidence <= 100 * result

  (trials * confidence).ceil_div(100)
}

// How many places another seed could move the quoted total: three standard deviations of the number
// of trials that come out below it, rounded up.
pub fn luck_margin(trials: Size, confidence: Confidence) -> Int {
  require trials > 0
  spec square = 9 * trials * confidence * (100 - confidence)
  claim result >= 1 and 10_000 * (result - 1) * (result - 1) < square <= 10_000 * result * result

  root_rounded_up = (9 * trials * confidence * (100 - confidence) - 1).isqrt() + 1
  root_rounded_up.ceil_div(100)
}

// If the totals were sorted, this effort would be at that place.
pub spec fn is_at_place(effort: Days, totals: [Days], place: Int) -> Bool {
  totals.count(total => total < effort) < place <= totals.count(total => total <= effort)
}

// The efforts at both ends of the luck range, or none if the trials don't reach that far.
pub fn Spread.luck_range(self, confidence: Confidence) -> (Days, Days)? {
  spec quoted = quoted_place(@totals.size, confidence)
  spec reach = luck_margin(@totals.size, confidence)
  claim (result is none) == (quoted - reach < 1 or quoted + reach > @totals.size)
  claim if result is some((low, high)) {
    is_at_place(low, @totals, quoted - reach) and is_at_place(high, @totals, quoted + reach)
  }

  claim if result is some((low, high)) { @least() <= low <= @effort_at(confidence) <= high }

  at = quoted_place(@totals.size, confidence) - 1
  margin = luck_margin(@totals.size, confidence)
  (try @totals.get(at - margin), try @totals.get(at + margin))
}

pub proof fn more_confidence_never_takes_less(
  spread: Spread,
  lower: Confidence,
  higher: Confidence,
) {
  require lower <= higher

  claim spread.effort_at(lower) <= spread.effort_at(higher)
}

// The number of trials whose total is from `first` to `last`, including both.
pub data Bin { first: Days, last: Days, count: Size }

// Every bin holds the same number of possible totals, or a narrow range would look like a comb. So
// there may be fewer than `max_bins`.
pub fn Spread.histogram(self, max_bins: Size) -> List<Bin> {
  require max_bins >= 1

  least = @least()
  span = (@greatest() - least).units + 1
  width = span.ceil_div(max_bins)
  List.filled_by(span.ceil_div(width), at => {
    first = least + Days.units(at * width)
    next = first + Days.units(width)
    Bin { first, last: next - 0.01, count: @count_below(next) - @count_below(first) }
  })
}

fn Spread.count_below(self, effort: Days) -> Size {
  @totals.partition_point(total => total < effort)
}
