// Compares what the keys do with a plain model, in which a row has a number that never changes. So
// the model has no marks or features to keep in step when a row is renamed or deleted.
import ./driver { Driver }
import ./keyboard { clear, down, home }
import ./samples { SheetPlan }
import ./sheet { Estimate, Name, Risk, Task }

data ModelTask { name: Name, days: Estimate, feature: Size?, marks: List<Size> }

// A risk's or a feature's number is its position here, and one that's deleted leaves a gap.
data Model { tasks: List<ModelTask>, risks: List<Risk?>, features: List<Feature?> }

fn Model.of(sheet: Sheet) -> Model {
  Model {
    tasks: sheet.tasks.map(task => ModelTask {
      name: task.name,
      days: task.days,
      feature: sheet.features.find_where(feature => task.feature == feature.name),
      marks: task.risks.filter_map(mark => sheet.risks.find_where(risk => risk.name == mark)),
    }),
    risks: sheet.risks.map(risk => some(risk)),
    features: sheet.features.map(feature => some(feature)),
  }
}

fn Model.sheet(self, terms: Terms) -> Sheet {
  tasks = @tasks.map(task => Task {
    name: task.name,
    days: task.days,
    feature: if task.feature is some(number) { @features[number]?.name } else { none },
    risks: task.marks.filter_map(number => @risks[number]?.name),
  })

  Sheet.of(terms, tasks, @risks.filter_map(risk => risk), @features.filter_map(feature => feature))
}

// The numbers of a table's rows, in the sheet's order.
fn Model.numbers(self, kind: RowKind) -> List<Size> {
  are_there = match kind {
    :task => @tasks.map(_ => true)
    :risk => @risks.map(risk => risk is not none)
    :feature => @features.map(feature => feature is not none)
  }

  List.filled_by(are_there.size, at => Size(at)).filter(at => are_there[at])
}

type Digit = Int where 1 <= it <= 9
type Action = add | rename | delete | mark(Digit) | move_up | move_down | switch | undo

// Any action may be tried in any table. The row's position wraps around.
data Step { kind: RowKind, row: u8, action: Action }

// `name` is for a row that is added or renamed.
fn keys_for(step: Step, name: Str) -> Text {
  match step.action {
    :add => match step.kind {
      :task => "a{name}\t1\t2\t3\r"
      :risk => "a{name}\t40\t50\r"
      :feature => "a{name}\r"
    }
    :rename => "\r{clear}{name}\r"
    :delete => "d"
    :mark(digit) => "{digit}"
    :move_up => "["
    :move_down => "]"
    :switch => " "
    :undo => "u"
  }
}

fn Model.add(edit self, kind: RowKind, name: Name) {
  days = Estimate { low: 1, likely: 2, high: 3 }
  match kind {
    :task => @tasks.push(ModelTask { name, days, feature: none, marks: [] })
    :risk => @risks.push(Risk { name, chance: 40, impact: 50 })
    :feature => @features.push(Feature { name, is_on: true })
  }
}

fn Model.act(edit self, step: Step, at: Size, name: Name) {
  match (step.kind, step.action) {
    (:task, :rename) => @tasks[at].name = name
    (:task, :delete) => _ = @tasks.remove(at)
    (:task, :move_up) if at > 0 => @tasks.swap(at, at - 1)
    (:task, :move_down) if at + 1 < @tasks.size => @tasks.swap(at, at + 1)
    (:task, :mark(digit)) => if @numbers(:risk).get(digit - 1) is some(number) {
      edit marks = @tasks[at].marks
      if marks.find(number) is some(found) { _ = marks.remove(found) } else { marks.push(number) }
    }
    (:risk, :rename) => if edit @risks[at] is some(risk) { risk.name = name }
    (:risk, :delete) => @risks[at] = none
    (:feature, :rename) => if edit @features[at] is some(feature) { feature.name = name }
    (:feature, :switch) => if edit @features[at] is some(feature) {
      feature.is_on = not feature.is_on
    }
    (:feature, :delete) if @tasks.all(task => task.feature != at) => @features[at] = none
    else => {}
  }
}

// Goes to the row at this position in the sheet. Risks are on the screen in order of cost.
fn Driver.go_to(edit self, kind: RowKind, at: Size) {
  rank = if kind is :risk and @app.book.sheet.risks.get(at) is some(risk) {
    @app.book.quote.risks.find_where(cost => cost.risk == risk) else panic("it has a cost")
  } else {
    at
  }

  while @session.focused_name() != kind.name { @press("\t") }
  @press(home + down.repeat(rank))
}

test "each key changes just the chosen row, and each undo takes back one change" (
  plan: SheetPlan,
  steps: [Step; 12],
) {
  sheet = plan.sheet()
  var driver = Driver.new(sheet), model = Model.of(sheet), past = List<Model>()
  driver.press("")
  for count, step in steps {
    numbers = model.numbers(step.kind)
    if numbers.is_empty() and step.action is :rename { continue }  // No form would take the name.
    at = if numbers.is_empty() { 0 } else { step.row % numbers.size }
    name: Name = "new {count}"
    driver.go_to(step.kind, at)
    driver.press(keys_for(step, name))

    before = copy model
    match step.action {
      :undo => if past.pop() is some(earlier) { model = earlier }
      :add => model.add(step.kind, name)
      else => if numbers.get(at) is some(number) { model.act(step, number, name) }
    }

    if step.action is not :undo and model != before { past.push(before) }
    expect driver.app.book.sheet == model.sheet(sheet.terms)
  }

  for earlier in reverse past {
    driver.press("u")
    expect driver.app.book.sheet == earlier.sheet(sheet.terms)
  }

  expect driver.press("u").contains("Nothing to undo.") and driver.app.book.sheet == sheet
}
