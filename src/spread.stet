// The range of the whole project's effort: its confidence figures and its histogram.
import ./sheet { Confidence, Days }

// The project's total in each trial, from the least to the greatest.
pub type Spread { pub readonly totals: List<Days> }
  claim @totals.size > 0 and @totals.is_sorted()

pub fn Spread.of(take totals: List<Days>) -> Spread {
  require totals.size > 0
  claim is_permutation(result.totals, old totals)

  totals.sort_by_int(total => total.units)
  Spread { totals }
}

pub fn Spread.least(self) -> Days { @totals[0] }

pub fn Spread.greatest(self) -> Days { @totals[@totals.size - 1] }

// The effort is enough in `confidence` percent of the trials, and no smaller one is.
pub spec fn is_percentile(effort: Days, totals: [Days], confidence: Int) -> Bool {
  100 * totals.count(total => total < effort) < confidence * totals.size
    and confidence * totals.size <= 100 * totals.count(total => total <= effort)
}

pub fn Spread.effort_at(self, confidence: Confidence) -> Days {
  claim is_percentile(result, @totals, confidence)

  @totals[(@totals.size * confidence).ceil_div(100) - 1]
}

pub proof fn more_confidence_never_takes_less(
  spread: Spread,
  lower: Confidence,
  higher: Confidence,
) {
  require lower <= higher

  claim spread.effort_at(lower) <= spread.effort_at(higher)
}

// The number of trials whose total is from `first` to `last`, including both.
pub data Bin { first: Days, last: Days, count: Size }

// Every bin holds the same number of possible totals, or a narrow range would look like a comb. So
// there may be fewer than `max_bins`.
pub fn Spread.histogram(self, max_bins: Size) -> List<Bin> {
  require max_bins >= 1

  least = @least()
  span = (@greatest() - least).units + 1
  width = span.ceil_div(max_bins)
  List.filled_by(span.ceil_div(width), at => {
    first = least + Days.units(at * width)
    next = first + Days.units(width)
    Bin { first, last: next - 0.01, count: @count_below(next) - @count_below(first) }
  })
}

fn Spread.count_below(self, effort: Days) -> Size {
  @totals.partition_point(total => total < effort)
}
