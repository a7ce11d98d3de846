import ./changes { changed }
import ./samples { SheetPlan, task }

fn filled(take form: Form, texts: [Str]) -> Change {
  for at, text in texts { form.inputs[at].text = text }
  form.change(Sheet.empty())
}

test "a form that's left as it was changes nothing" (plan: SheetPlan) {
  sheet = plan.sheet()
  var forms: List<Form> = [Form.for_terms(sheet.terms)]
  for at in 0..sheet.tasks.size { forms.push(Form.for_row(sheet, :task, at)) }
  for at in 0..sheet.risks.size { forms.push(Form.for_row(sheet, :risk, at)) }
  for at in 0..sheet.features.size { forms.push(Form.for_row(sheet, :feature, at)) }
  for form in forms { expect changed(sheet, form.change(sheet)) == sheet }
}

test "a task needs a name, and three estimates in order" {
  form = Form.for_new_row(:task)
  expect filled(form, [" Łącze ", "0,5", "2", "2"]) == :put_task(none, task("Łącze", 0.5, 2, 2))
  expect filled(form, [" ", "1", "2", "3"]) fails :row_name
  expect filled(form, ["A", "-1", "2", "3"]) fails :low
  expect filled(form, ["A", "3", "2", "4"]) fails :likely
  expect filled(form, ["A", "1", "2", each("1,99", "100001", "")]) fails :high
}

test "a number that's out of range is refused by its field" {
  expect filled(Form.for_new_row(:risk), ["A", "101", "5"]) fails :chance
  expect filled(Form.for_new_row(:risk), ["A", "100", "10001"]) fails :impact

  terms = Form.for_terms(Terms {})
  expect filled(terms, ["A", each("1,600", "1000000,01")]) fails :day_rate
  expect filled(terms, ["A", "1", "101"]) fails :vat
  expect filled(terms, ["A", "1", "0", each("0", "100")]) fails :confidence
  expect filled(terms, ["A", "1", "0", "1", each("0", "1000001")]) fails :trials
  expect filled(terms, ["A", "1", "0", "1", "1", "9223372036854775808"]) fails :seed
}
