// The state of the interface, and what the user can do to it. It knows nothing about the screen.
import ./sheet { Sheet }
import ./workbook { Workbook }

pub data App {
  book: Workbook,
  // The selected rows, as positions in the sheet's lists. Each is 0 if its list is empty.
  task: Size = 0,
  risk: Size = 0,
  feature: Size = 0,
}

pub fn App.new(sheet: Sheet) -> App {
  var app = App { book: Workbook.new(sheet) }
  app.select_ranked_risk(0)
  app
}

// Risks are listed by cost, and the selection follows its risk when that order changes.
pub fn App.selected_risk_rank(self) -> Size {
  selected = @book.sheet.risks.get(@risk) else return 0
  @book.quote.risks.find_where(cost => cost.risk == selected) else panic("every risk has a cost")
}

pub fn App.select_ranked_risk(edit self, rank: Size) {
  if @book.quote.risks.get(rank) is some(cost) { @risk = @book.sheet.risk_position(cost.risk.name) }
}
