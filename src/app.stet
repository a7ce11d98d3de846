// The state of the interface, and what the user can do to it. It knows nothing about the screen.
import ./changes { Change, FeatureHasTasks }
import ./forms { Field, Form }
import ./grosze { Grosze }
import ./numbers { money }
import ./open_offer { OpenOffer }
import ./picks { TooManyOptions }
import ./pricing { ListPricesTooLow }
import ./sheet { Confidence, Feature, Problem, RowKind, Sheet, Terms }
import ./workbook { Workbook }

pub type Document = quote | offer
pub type Dialog = form(Form) | help | replace_export(Document, file: Text)
pub type ExportRequest = keeping_old | replacing_old

pub data App {
  book: Workbook,
  // The selected rows, as positions in the sheet's lists. Each is 0 if its list is empty.
  task: Size = 0,
  risk: Size = 0,
  feature: Size = 0,
  // The offer, while it's open.
  offer: OpenOffer? = none,
  dialog: Dialog? = none,
  export_request: ExportRequest? = none,
  // What the last key did, or why it did nothing.
  notice: Text = "",
  save_problem: Text? = none,
}

pub fn App.new(sheet: Sheet) -> App {
  var app = App { book: Workbook.new(sheet) }
  app.select_ranked_risk(0)
  app
}

// Risks are listed by cost, and the selection follows its risk when that order changes.
pub fn App.selected_risk_rank(self) -> Size {
  selected = @book.sheet.risks.get(@risk) else return 0
  @book.quote.risks.find_where(cost => cost.risk == selected) else panic("every risk has a cost")
}

pub fn App.select_ranked_risk(edit self, rank: Size) {
  if @book.quote.risks.get(rank) is some(cost) { @risk = @book.sheet.risk_position(cost.risk.name) }
}

pub fn App.selected(self, kind: RowKind) -> Size? {
  (at, count) = match kind {
    :task => (@task, @book.sheet.tasks.size)
    :risk => (@risk, @book.sheet.risks.size)
    :feature => (@feature, @book.sheet.features.size)
  }

  if count == 0 { none } else { at }
}

pub fn App.switch_feature(edit self) {
  at = @selected(:feature) else return
  feature = @book.sheet.features[at]
  @apply_or_explain(:put_feature(at, Feature { ..feature, is_on: not feature.is_on }))
}

// Marks the selected task with the risk at this position, or takes that mark off.
pub fn App.switch_mark(edit self, risk_at: Size) {
  at = @selected(:task) else return
  risk = @book.sheet.risks.get(risk_at) else {
    @notice = "There's no risk {risk_at + 1}."
    return
  }

  var task = copy @book.sheet.tasks[at]
  if task.risks.has(risk.name) {
    task.risks.retain(name => name != risk.name)
  } else {
    task.risks.push(risk.name)
  }

  @apply_or_explain(:put_task(at, task))
}

pub fn App.move_task(edit self, step: Int) {
  to = @task + step
  if not 0 <= to < @book.sheet.tasks.size { return }
  @apply_or_explain(:swap_tasks(@task, to))
  @task = to
}

pub fn App.step_confidence(edit self, step: Int) {
  terms = @book.sheet.terms
  confidence = Confidence.of(terms.confidence + step) else {
    @notice = "Confidence runs from 1% to 99%."
    return
  }

  @apply_or_explain(:set_terms(Terms { ..terms, confidence }))
}

pub fn App.delete(edit self, kind: RowKind) {
  at = @selected(kind) else return
  if @apply_or_explain(:remove(kind, at)) {
    @notice = "Deleted the {kind.name} (u undoes). {@notice}"
  }
}

pub fn App.undo(edit self) {
  former_price = @book.quote.price.net
  @notice = if @book.undo() {
    "Undone. {@price_movement(former_price)}"
  } else {
    "Nothing to undo."
  }

  @keep_selections_in_lists()
}

pub fn App.open_offer(edit self) {
  @offer = OpenOffer.of(@book.sheet) catch e {
    @notice = match e {
      TooManyOptions(refusal) => "Not opened: {refusal.message()}."
      ListPricesTooLow(refusal) => "Not opened: {refusal.message()}."
    }

    return
  }
}

pub fn App.edit_selected(edit self, kind: RowKind) {
  if @selected(kind) is some(at) { @dialog = :form(Form.for_row(@book.sheet, kind, at)) }
}

// A form that's refused stays open, and this returns the field to correct.
pub fn App.submit_form(edit self) -> Field? {
  some(:form(form)) = @dialog.take() else panic("a form is open")
  change = form.change(@book.sheet) catch field {
    @dialog = :form(Form { ..form, complaint: "{field.title}: enter {field.expected}." })
    return field
  }

  if @apply_or_explain(change) { return none }
  @dialog = :form(Form { ..form, complaint: replace(edit @notice, "") })
  :row_name
}

// Returns whether the change was made.
fn App.apply_or_explain(edit self, change: Change) -> ignorable Bool {
  former_price = @book.quote.price.net
  @book.apply(change) catch e {
    @notice = match e {
      Problem(problem) => "Not changed: {problem.message()}."
      FeatureHasTasks(feature) => "\"{feature.name}\" still has tasks. Move or delete them first."
    }

    return false
  }

  @notice = @price_movement(former_price)
  match change {
    :put_task(none, _) => @task = @book.sheet.tasks.size - 1
    :put_risk(none, _) => @risk = @book.sheet.risks.size - 1
    :put_feature(none, _) => @feature = @book.sheet.features.size - 1
    else => @keep_selections_in_lists()
  }

  true
}

fn App.price_movement(self, former_price: Grosze) -> Text {
  rise = @book.quote.price.net - former_price
  if rise == 0 { return "The net price is the same." }
  "The net price {if rise > 0 { "rose" } else { "fell" }} by {money(rise.abs())}."
}

fn App.keep_selections_in_lists(edit self) {
  @task = nearest_row(@task, @book.sheet.tasks.size)
  @risk = nearest_row(@risk, @book.sheet.risks.size)
  @feature = nearest_row(@feature, @book.sheet.features.size)
}

fn nearest_row(at: Size, count: Size) -> Size {
  if count == 0 { 0 } else { min(at, count - 1) }
}
