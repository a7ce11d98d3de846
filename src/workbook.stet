// A sheet that's being worked on, with its quote and its earlier versions.
import ./changes { Change, changed }
import ./quote { Quote }
import ./sheet { Sheet }

// The screen's state is copied at every key, so the large parts are shared.
pub type Workbook {
  pub readonly sheet: Sheet,
  pub readonly quote: Frozen<Quote>,
  past: List<Frozen<Sheet>> = [],
}
  // The quote is never out of date.
  claim @quote.value == Quote.of(@sheet)

pub fn Workbook.new(sheet: Sheet) -> Workbook {
  claim result.sheet == sheet

  Workbook { sheet, quote: Frozen.of(Quote.of(sheet)) }
}

pub fn Workbook.apply(edit self, change: Change) {
  claim if fails { identical(self, old self) }

  sheet = changed(@sheet, change)
  if sheet == @sheet { return }
  @past.push(Frozen.of(@sheet))
  @quote = Frozen.of(Quote.of(sheet))
  @sheet = sheet
}

// Returns false if there's nothing to undo.
pub fn Workbook.undo(edit self) -> Bool {
  earlier = @past.pop() else return false
  @quote = Frozen.of(Quote.of(earlier.value))
  @sheet = earlier.value
  true
}
