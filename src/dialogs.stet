// The dialogs that open over the sheet.
import extra/term_ui as ui
import extra/tui { Style }
import ./app { App, Document }
import ./forms { Form, Input, Subject }
import ./sheet { Name, Sheet }

const width = ui.Length.fixed(64)

pub fn show(edit app: App) {
  edit dialog = app.dialog else return
  match edit dialog {
    :form(form) => match form_dialog(edit form, app.book.sheet) {
      :pending => {}
      :canceled => app.dialog = none
      :accepted => if app.submit_form() is some(field) { ui.focus(field.name) }
    }
    :replace_export(document, file) => match replace_dialog(document, file) {
      :pending => {}
      :canceled => app.dialog = none
      :accepted => (app.dialog, app.export_request) = (none, :replacing_old)
    }
    :help => if help_dialog() is not :pending { app.dialog = none }
  }
}

type Answer = pending | accepted | canceled

fn form_dialog(edit form: Form, sheet: Sheet) -> Answer {
  var answer = Answer.pending
  ui.dialog("form", title(form.subject), width: width, () => {
    if form.subject is :row(:feature, _) {
      text_field(edit form.input(:row_name), edit answer)
      labeled("Offer when off", () => offer_box(edit form.offer_when_off))
      text_field(edit form.input(:list_price), edit answer)
    } else {
      for edit input in form.inputs { text_field(edit input, edit answer) }
    }

    ui.text(form.complaint, style: ui.theme().error)
    if form.subject is :row(:task, _) {
      if not sheet.features.is_empty() {
        labeled("Feature", () => feature_chooser(edit form.feature, sheet))
      }

      if not sheet.risks.is_empty() {
        labeled("Shared risks", () => risk_boxes(edit form.risks, sheet))
      }
    }

    ui.label("Tab next field  Ctrl-U clear it  Enter accept  Esc cancel", style: ui.theme().muted)
    if ui.is_pressed(:enter) { answer = :accepted }
    if ui.is_pressed(:escape) { answer = :canceled }
  })

  answer
}

fn title(subject: Subject) -> Text {
  match subject {
    :terms => "Terms of the quote"
    :row(kind, none) => "New {kind.name}"
    :row(kind, some(_)) => "Edit the {kind.name}"
  }
}

fn labeled(label: Str, control: fn()) {
  ui.row(() => {
    ui.label(label, width: :fixed(15))
    control()
  })
}

fn text_field(edit input: Input, edit answer: Answer) {
  field = input.field
  labeled(field.title, () => {
    if ui.text_input(field.name, edit input.text, placeholder: field.expected) {
      answer = :accepted
    }
  })
}

fn offer_box(edit is_offered: Bool) {
  choice = if is_offered { "yes" } else { "no" }
  ui.checkbox("offer when off", "{choice} (Space changes it)", edit is_offered)
}

fn feature_chooser(edit chosen: Name?, sheet: Sheet) {
  var choices: List<Name?> = [none]
  for feature in sheet.features { choices.push(feature.name) }
  at = choices.find(chosen) else panic("a task's feature is in the sheet")

  ui.control("task's feature", has_focus => {
    style = if has_focus { ui.theme().selection } else { Style {} }
    ui.label("← {chosen else "(none: always in the price)"} →", style: style)
    if ui.is_pressed(:right) or ui.is_pressed(:char(' ')) {
      chosen = choices[(at + 1) % choices.size]
    }

    if ui.is_pressed(:left) { chosen = choices[(at - 1).floor_mod(choices.size)] }
  })
}

fn risk_boxes(edit marks: List<Name>, sheet: Sheet) {
  ui.column(() => {
    for risk in sheet.risks {
      var is_marked = marks.has(risk.name)
      ui.checkbox("mark {risk.name}", risk.name, edit is_marked)
      if is_marked { marks.push_unique(risk.name) } else { marks.retain(name => name != risk.name) }
    }
  })
}

fn replace_dialog(document: Document, file: Str) -> Answer {
  var answer = Answer.pending
  ui.dialog("replace", "Replace the file?", width: width, gap: 1, () => {
    ui.text("{file} already exists, and differs from this {document.name}.")
    if ui.is_pressed(:char('y'), help: "replace it") { answer = :accepted }
    if ui.is_pressed(:char('n'), help: "keep it") or ui.is_pressed(:escape) { answer = :canceled }
    ui.key_help()
  })

  answer
}

const keys: List<(Text, Text)> = [
  ("Tab", "go to the next table: tasks, risks, features"),
  ("Up, Down", "choose a row"),
  ("a, Enter, d", "add, edit or delete a row"),
  ("1 to 9", "mark the task with that risk, or unmark it"),
  ("[ ]", "move the task up or down"),
  ("Space", "switch the feature on or off"),
  ("+ -", "raise or lower the confidence"),
  ("t", "terms: day rate, VAT, trials, client and more"),
  ("x", "export the quote with its assumptions"),
  ("o", "open the client's offer"),
  ("u", "undo"),
  ("q", "quit. Changes are saved as you make them"),
]

const reading_guide = "A risk's chance is how often it strikes, and its impact is how much all of its tasks then grow. \"Adds\" is the net price with a row, less the price without it. Those don't add up."

fn help_dialog() -> Answer {
  var answer = Answer.pending
  ui.dialog("help", "Keys (Esc closes this)", width: width, gap: 1, () => {
    ui.column(() => {
      for (key, action) in keys { labeled(key, () => ui.label(action)) }
    })

    ui.text(reading_guide)
    if ui.is_pressed(:escape) or ui.is_pressed(:char('?')) or ui.is_pressed(:char('q')) {
      answer = :canceled
    }
  })

  answer
}
