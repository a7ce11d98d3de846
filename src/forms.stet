// The text of a row while it's being edited, and the change that it asks for.
import time { Date }
import unicode
import ./changes { Change }
import ./numbers { count, days, read_count, read_decimal, zloty }
import ./sheet {
  Confidence, DayRate, Days, Estimate, Feature, Impact, ListPrice, Name, Percent, Risk,
  RoundingStep, RowKind, Seed, Sheet, Task, TaskDays, Terms, TrialCount, Zloty,
}

pub table Field | title: Str       | expected: Str {
  row_name      | "Name"           | "one line of text"
  low           | "Low"            | "0 to 100 000 days, such as 2,25"
  likely        | "Likely"         | "days, from Low to 100 000"
  high          | "High"           | "days, from Likely to 100 000"
  chance        | "Chance, %"      | "how often it strikes, 0 to 100"
  impact        | "Impact, %"      | "how much its tasks grow, 0 to 10 000"
  day_rate      | "Day rate, zł"   | "0 to 1 000 000, such as 1 600,50"
  vat           | "VAT, %"         | "a whole number from 0 to 100"
  confidence    | "Confidence, %"  | "a whole number from 1 to 99"
  trials        | "Trials"         | "a whole number from 1 to 1 000 000"
  seed          | "Seed"           | "a whole number, from 0 to 2^63 - 1"
  client        | "Client"         | "one line of text, or nothing"
  valid_until   | "Valid until"    | "a real date as YYYY-MM-DD, or nothing"
  rounding_step | "Rounding step"  | "whole złoty, from 1 to 100 000"
  list_price    | "List price, zł" | "0 to 100 000 000,00 net, or nothing"
}

pub data Input { field: Field, text: Text }

// A row with no position is a new one.
pub type Subject = terms | row(RowKind, at: Size?)

pub data Form {
  subject: Subject,
  inputs: List<Input>,
  // Only a task has these two.
  feature: Name? = none,
  risks: List<Name> = [],
  // Only a feature has this.
  offer_when_off: Bool = true,
  // Why the form was last refused.
  complaint: Text = "",
}

pub fn Form.for_terms(terms: Terms) -> Form {
  form_of(:terms, [
    (:row_name, terms.project),
    (:day_rate, zloty(terms.day_rate.units)),
    (:vat, count(terms.vat)),
    (:confidence, count(terms.confidence)),
    (:trials, count(terms.trials)),
    (:seed, "{terms.seed}"),
    (:client, terms.client else ""),
    (:valid_until, terms.valid_until?.text() else ""),
    (:rounding_step, count(terms.rounding_step)),
  ])
}

pub fn Form.for_new_row(kind: RowKind) -> Form {
  fields: List<Field> = match kind {
    :task => [:row_name, :low, :likely, :high]
    :risk => [:row_name, :chance, :impact]
    :feature => [:row_name, :list_price]
  }

  Form { subject: :row(kind, none), inputs: fields.map(field => Input { field, text: "" }) }
}

pub fn Form.for_row(sheet: Sheet, kind: RowKind, at: Size) -> Form {
  subject = Subject.row(kind, at)
  match kind {
    :task => {
      task = sheet.tasks[at]
      form = form_of(subject, [
        (:row_name, task.name),
        (:low, days(task.days.low)),
        (:likely, days(task.days.likely)),
        (:high, days(task.days.high)),
      ])
      Form { ..form, feature: task.feature, risks: task.risks }
    }
    :risk => {
      risk = sheet.risks[at]
      form_of(subject, [
        (:row_name, risk.name),
        (:chance, count(risk.chance)),
        (:impact, count(risk.impact)),
      ])
    }
    :feature => {
      feature = sheet.features[at]
      list_price = feature.list_price.map(price => zloty(price.units)) else ""
      form = form_of(subject, [(:row_name, feature.name), (:list_price, list_price)])
      Form { ..form, offer_when_off: feature.offer_when_off }
    }
  }
}

fn form_of(subject: Subject, texts: [(Field, Text)]) -> Form {
  Form { subject, inputs: texts.map(((field, text)) => Input { field, text }) }
}

// Fails with the first Field that doesn't hold what it should.
pub fn Form.change(self, sheet: Sheet) -> Change {
  name = Name.of(unicode.trim(@text(:row_name))) else fail Field.row_name
  match @subject {
    :terms => :set_terms(@terms(name))
    :row(:task, at) =>
      :put_task(at, Task { name, days: @estimate(), feature: @feature, risks: @risks })
    :row(:risk, at) => :put_risk(at, @risk(name))
    :row(:feature, none) => :put_feature(none, @with_offer_settings(Feature { name }))
    :row(:feature, some(at)) =>
      :put_feature(at, @with_offer_settings(Feature { ..sheet.features[at], name }))
  }
}

fn Form.terms(self, project: Name) -> Terms {
  Terms {
    project,
    day_rate: DayRate.of(@decimal<Zloty>(:day_rate)) else fail Field.day_rate,
    vat: Percent.of(@whole(:vat)) else fail Field.vat,
    confidence: Confidence.of(@whole(:confidence)) else fail Field.confidence,
    trials: TrialCount.of(@whole(:trials)) else fail Field.trials,
    seed: Seed.of(@whole(:seed)) else fail Field.seed,
    client: @optional(:client, typed => Name.of(typed)),
    valid_until: @optional(:valid_until, typed => Date.parse(typed)),
    rounding_step: RoundingStep.of(@whole(:rounding_step)) else fail Field.rounding_step,
  }
}

fn Form.risk(self, name: Name) -> Risk {
  Risk {
    name,
    chance: Percent.of(@whole(:chance)) else fail Field.chance,
    impact: Impact.of(@whole(:impact)) else fail Field.impact,
  }
}

fn Form.with_offer_settings(self, feature: Feature) -> Feature {
  Feature {
    ..feature,
    offer_when_off: @offer_when_off,
    list_price: @optional(:list_price, typed => ListPrice.of(try read_decimal<Zloty>(typed))),
  }
}

fn Form.estimate(self) -> Estimate {
  low = @task_days(:low, at_least: 0)
  likely = @task_days(:likely, at_least: low)
  Estimate { low, likely, high: @task_days(:high, at_least: likely) }
}

fn Form.task_days(self, field: Field, at_least: Days) -> TaskDays {
  effort = TaskDays.of(@decimal<Days>(field)) else fail field
  if effort < at_least { fail field }
  effort
}

fn Form.decimal<D: Decimal>(self, field: Field) -> D {
  read_decimal<D>(@text(field)) else fail field
}

fn Form.whole(self, field: Field) -> Int { read_count(@text(field)) else fail field }

// Returns none if the field was left empty.
fn Form.optional<T: Owned>(self, field: Field, parse: fn(Str) -> T?) -> T? {
  text = @text(field)
  typed = unicode.trim(text)
  if typed.is_empty() { none } else { some(parse(typed) else fail field) }
}

fn Form.text(self, field: Field) -> Text { @input(field).text }

pub fn Form.input(self, field: Field) -> edit Input {
  @inputs.first_where(input => input.field == field) else panic("the form has that field")
}
