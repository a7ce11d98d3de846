// The tables of tasks, risks and features.
import extra/term_ui as ui
import extra/tui { Style }
import ./app { App }
import ./grosze { Grosze }
import ./numbers { days, zloty }
import ./sheet { Sheet, Task }

const task_columns = [
  ui.TableColumn { title: "Task" },
  ui.TableColumn { title: "   Low", width: :fit, align: :right },
  ui.TableColumn { title: "Likely", width: :fit, align: :right },
  ui.TableColumn { title: "  High", width: :fit, align: :right },
  ui.TableColumn { title: "Feature", width: :at_most(20) },
  ui.TableColumn { title: "Risks", width: :at_most(18) },
]

pub fn tasks(edit app: App) {
  sheet = app.book.sheet
  selected = ui.table_list("task", task_columns, sheet.tasks.size, app.task, (row, column) => {
    task = sheet.tasks[row]
    is_threatened =
      ui.has_focus("risk") and sheet.risks.get(app.risk) is some(risk) and task.risks.has(risk.name)
    style = Style {
      dim: not sheet.includes(task),
      color: if is_threatened { :yellow } else { :usual },
    }

    text = match column {
      0 => task.name
      1 => days(task.days.low)
      2 => days(task.days.likely)
      3 => days(task.days.high)
      4 => feature_cell(sheet, task)
      else =>
        task.risks.map(name => sheet.risk_position(name) + 1).sorted().map(n => "{n}").join(" ")
    }

    ui.label(text, style: style, align: task_columns[column].align)
  })

  app.task = selected
}

fn feature_cell(sheet: Sheet, task: Task) -> Text {
  name = task.feature else return ""
  if sheet.includes(task) { name } else { "off: {name}" }
}

const bar_width = 3

const risk_columns = [
  ui.TableColumn { title: "  Risk" },
  ui.TableColumn { title: "Chance", width: :fit, align: :right },
  ui.TableColumn { title: "Impact", width: :fit, align: :right },
  ui.TableColumn { title: "Adds, zł", width: :fit, align: :right },
  ui.TableColumn { title: "", width: :fixed(bar_width) },
]

pub fn risks(edit app: App) {
  costs = app.book.quote.risks
  rank = ui.table_list(
    "risk",
    risk_columns,
    costs.size,
    app.selected_risk_rank(),
    (row, column) => {
      cost = costs[row]
      text = match column {
        0 => "{app.book.sheet.risk_position(cost.risk.name) + 1} {cost.risk.name}"
        1 => "{cost.risk.chance}%"
        2 => "+{cost.risk.impact}%"
        3 => zloty(cost.adds)
        else => bar(cost.adds, costs[0].adds)
      }

      ui.label(text, align: risk_columns[column].align)
    },
  )
  app.select_ranked_risk(rank)
}

// Squares still show as a bar in the selected row's reverse video, where full blocks wouldn't.
fn bar(amount: Grosze, largest: Grosze) -> Text {
  if amount == 0 { return "" }
  "■".repeat(Int((amount * bar_width + largest - 1) / largest))
}

const feature_columns = [
  ui.TableColumn { title: "    Feature" },
  ui.TableColumn { title: "Adds, zł", width: :fit, align: :right },
]

// The title explains the mark, since a column for it would leave too little room for the names.
pub fn features_title(sheet: Sheet) -> Text {
  are_all_offered = sheet.features.all(feature => feature.offer_when_off)
  if are_all_offered { "Optional features" } else { "Features (✗ not offered)" }
}

pub fn features(edit app: App) {
  costs = app.book.quote.features
  selected = ui.table_list("feature", feature_columns, costs.size, app.feature, (row, column) => {
    cost = costs[row]
    box = if cost.feature.is_on { "[x]" } else { "[ ]" }
    mark = if cost.feature.offer_when_off { "" } else { "✗ " }
    text = if column == 0 { "{box} {mark}{cost.feature.name}" } else { zloty(cost.adds) }
    ui.label(
      text,
      style: Style { dim: not cost.feature.is_on },
      align: feature_columns[column].align,
    )
  })

  app.feature = selected
}
