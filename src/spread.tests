import ./sheet { TaskDays, TrialCount }

type BinCount = Int where 1 <= it <= 300

fn spread_of(first: TaskDays, rest: [TaskDays]) -> Spread {
  var totals: List<Days> = [first]
  for total in rest { totals.push(total) }
  Spread.of(totals)
}

test "a confidence figure rounds up to a whole trial" {
  spread = Spread.of([50, 10, 40, 20, 30])
  expect spread.effort_at(1) == 10 and spread.effort_at(20) == 10 and spread.effort_at(21) == 20
  expect spread.effort_at(80) == 40 and spread.effort_at(81) == 50 and spread.effort_at(99) == 50
}

test "ties and a single trial" {
  expect Spread.of([7, 7, 7, 9]).effort_at(75) == 7
  expect Spread.of([7]).effort_at(each(1, 99)) == 7
  expect Spread.of([7, 7]).histogram(40) == [Bin { first: 7, last: 7, count: 2 }]
}

test "the histogram counts each trial once, in its own bin" (
  first: TaskDays,
  rest: List<TaskDays>,
  max_bins: BinCount,
) {
  spread = spread_of(first, rest)
  bins = spread.histogram(max_bins)
  expect 1 <= bins.size <= max_bins and bins.sum(bin => bin.count) == spread.totals.size
  for bin in bins {
    expect bin.count == spread.totals.count(total => bin.first <= total <= bin.last)
  }
}

// Each total is its own place.
fn numbered(trials: Size) -> Spread { Spread.of(List.filled_by(trials, at => Days(trials - at))) }

test "a luck range reaches equally far on each side of the quoted place" {
  expect numbered(10_000).luck_range(80) == (7880, 8120)
  expect numbered(40).luck_range(80) == (24, 40)
  expect numbered(41).luck_range(20) == (1, 17)
}

test "there's no luck range if either end is outside the trials" {
  expect quoted_place(39, 80) == 32 and luck_margin(39, 80) == 8
  expect numbered(39).luck_range(80) is none
  expect numbered(40).luck_range(20) is none
  expect numbered(1).luck_range(each(1, 50, 99)) is none
}

test "the margin is the formula's" (trials: TrialCount, confidence: Confidence) {
  formula = 3 * F64(trials * confidence * (100 - confidence)).sqrt() / 100
  expect F64(luck_margin(trials, confidence)) == formula.ceil()
}
