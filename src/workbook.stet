// A sheet that's being worked on, with its quote and its earlier versions.
import ./changes { Change, changed }
import ./quote { Quote }
import ./sheet { Sheet }

// The screen's state is copied at every key, so the large parts are shared.
pub type Workbook {
  pub readonly sheet: Sheet,
  pub readonly quote: Frozen<Quote>,
  past: List<Frozen<Sheet>> = [],
}
  // The quote is never out of date.
  claim @quote.value == Quote.of(@sheet)
  // Nothing but an undo drops or alters a version.
  claim every method except [undo] { (old self).versions().is_prefix_of(@versions()) }

// The sheet as it was at the start of the session, and after each change that hasn't been undone.
spec fn Workbook.versions(self) -> [Sheet] { @past.map(earlier => earlier.value) + [@sheet] }

pub fn Workbook.new(sheet: Sheet) -> Workbook {
  claim result.sheet == sheet and result.versions() == [sheet]

  Workbook { sheet, quote: Frozen.of(Quote.of(sheet)) }
}

pub fn Workbook.apply(edit self, change: Change) {
  claim fails == (changed(old @sheet, change) fails _)
  claim if fails { identical(self, old self) }
  claim if succeeds { @sheet == changed(old @sheet, change) }

  // A change that makes no difference takes no undo.
  claim @versions() == (old self).versions() + if @sheet == old @sheet { [] } else { [@sheet] }

  sheet = changed(@sheet, change)
  if sheet == @sheet { return }
  @past.push(Frozen.of(@sheet))
  @quote = Frozen.of(Quote.of(sheet))
  @sheet = sheet
}

// Returns false if there's nothing to undo.
pub fn Workbook.undo(edit self) -> Bool {
  claim result == ((old self).versions().size > 1)
  claim if result {
    @versions() + [old @sheet] == (old self).versions()
  } else {
    identical(self, old self)
  }

  earlier = @past.pop() else return false
  @quote = Frozen.of(Quote.of(earlier.value))
  @sheet = earlier.value
  true
}
