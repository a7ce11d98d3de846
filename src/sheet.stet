// What the leads enter: the tasks, the risks that tasks share, the optional features, and the terms
// of the quote.
import json { Json }
import time { Date }
import unicode

// Effort, in person-days.
pub type Days = Decimal(2)
pub type Zloty = Decimal(2)

// These ranges are far beyond any real quote. They keep the arithmetic exact.
pub type TaskDays = Days where 0 <= it <= 100_000
pub type DayRate = Zloty where 0 <= it <= 1_000_000
pub type Impact = Int where 0 <= it <= 10_000
pub type TrialCount = Int where 1 <= it <= 1_000_000

pub type Percent = Int where 0 <= it <= 100
pub type Seed = Int where it >= 0

// The worst trial isn't the worst that can happen, so no number of trials supports 100%.
pub type Confidence = Int where 1 <= it <= 99

// The offer's calculated prices are multiples of this many złoty.
pub type RoundingStep = Int where 1 <= it <= 100_000

// The net price that an option is offered at, in place of its calculated one.
pub type ListPrice = Zloty where 0 <= it <= 100_000_000

pub type Name = Text where is_name(it), "must be one line of text, with no space at either end"

fn is_name(text: Str) -> Bool {
  not text.is_empty()
    and unicode.trim(text) == text
    and not text.char_list().any(char => char.is_unsafe_to_print())
}

pub data Estimate { low: TaskDays, likely: TaskDays, high: TaskDays }
  where low <= likely <= high, "must have low <= likely <= high"

pub data Task {
  name: Name,
  days: Estimate,
  // A task with no feature is always part of the project.
  feature: Name? = none,
  risks: List<Name> = [],
}

// A risk strikes in `chance` percent of the trials, and then adds `impact` percent to the effort of
// each task that's marked with it.
pub data Risk { name: Name, chance: Percent, impact: Impact }

pub data Feature {
  name: Name,
  is_on: Bool = true,
  offer_when_off: Bool = true,
  list_price: ListPrice? = none,
}

pub data Terms {
  project: Name = "New project",
  day_rate: DayRate = 1500,
  vat: Percent = 23,
  confidence: Confidence = 80,
  trials: TrialCount = 10_000,
  seed: Seed = 1,
  // Only the client's offer uses these three.
  client: Name? = none,
  valid_until: Date? = none,
  rounding_step: RoundingStep = 100,
}

pub type Sheet {
  pub readonly terms: Terms = Terms {},
  pub readonly tasks: List<Task> = [],
  pub readonly risks: List<Risk> = [],
  pub readonly features: List<Feature> = [],
}
  claim is_valid(@tasks, @risks, @features)

// What a file holds. It isn't a Sheet until it's checked.
data SavedSheet {
  terms: Terms = Terms {},
  tasks: List<Task> = [],
  risks: List<Risk> = [],
  features: List<Feature> = [],
}

SavedSheet is Json { is_saved = true }

// No two rows of a table share a name, and a task names only rows that are there, each once.
pub spec fn is_valid(tasks: [Task], risks: [Risk], features: [Feature]) -> Bool {
  are_distinct(tasks.map(task => task.name))
    and are_distinct(risks.map(risk => risk.name))
    and are_distinct(features.map(feature => feature.name))
    and every task in tasks { has_valid_links(task, risks, features) }
}

pub spec fn are_distinct(names: [Name]) -> Bool {
  every later in 0..names.size {
    every earlier in 0..later {
      unicode.name_key(names[earlier]) != unicode.name_key(names[later])
    }
  }
}

pub spec fn has_valid_links(task: Task, risks: [Risk], features: [Feature]) -> Bool {
  (task.feature is none or any feature in features { task.feature == feature.name })
    and every mark in task.risks {
      task.risks.count_of(mark) == 1 and any risk in risks { risk.name == mark }
    }
}

pub type RowKind = task | risk | feature

// Why a sheet is refused.
pub type Problem = repeated(RowKind, Text) | unknown(RowKind, Text) | marked_twice(Text)

pub fn Problem.message(self) -> Text {
  match self {
    :repeated(kind, name) => "there's already a {kind.name} called \"{name}\""
    :marked_twice(name) => "a task lists the risk \"{name}\" twice"
    :unknown(kind, name) => "there's no {kind.name} called \"{name}\""
  }
}

pub fn Sheet.empty() -> Sheet { Sheet {} }

pub fn Sheet.of(terms: Terms, tasks: [Task], risks: [Risk], features: [Feature]) -> Sheet {
  claim succeeds == is_valid(tasks, risks, features)
  claim if succeeds {
    result.terms == terms
      and result.tasks == tasks
      and result.risks == risks
      and result.features == features
  }

  check_distinct(:task, tasks.map(task => task.name))
  check_distinct(:risk, risks.map(risk => risk.name))
  check_distinct(:feature, features.map(feature => feature.name))
  for task in tasks { check_links(task, risks, features) }
  Sheet { terms, tasks, risks, features }
}

pub fn Sheet.from_json(bytes: [u8]) -> Sheet {
  saved = json.decode_saved<SavedSheet>(bytes)
  Sheet.of(saved.terms, saved.tasks, saved.risks, saved.features)
}

pub fn Sheet.to_json(self) -> Text {
  saved = SavedSheet { terms: @terms, tasks: @tasks, risks: @risks, features: @features }
  json.pretty(json.encode(saved)) + "\n"
}

fn check_links(task: Task, risks: [Risk], features: [Feature]) {
  claim succeeds == has_valid_links(task, risks, features)

  if task.feature is some(name) and not features.any(feature => feature.name == name) {
    fail Problem.unknown(:feature, name)
  }

  for name in task.risks {
    if not risks.any(risk => risk.name == name) { fail Problem.unknown(:risk, name) }
    if task.risks.count(mark => mark == name) > 1 { fail Problem.marked_twice(name) }
  }
}

// A row's random numbers come from its name, so two rows with one name would rise and fall
// together.
fn check_distinct(kind: RowKind, names: [Name]) {
  claim succeeds == are_distinct(names)

  var seen = Set<Text>()
  for name in names {
    if not seen.add(unicode.name_key(name)) { fail Problem.repeated(kind, name) }
  }
}

pub spec fn is_wanted(task: Task, features: [Feature]) -> Bool {
  name = task.feature else return true
  any feature in features { feature.name == name and feature.is_on }
}

// Returns whether the quote pays for this task.
pub fn Sheet.includes(self, task: Task) -> Bool {
  claim result == is_wanted(task, @features)

  task.feature is none or @features.any(feature => feature.is_on and task.feature == feature.name)
}

pub fn Sheet.included_tasks(self) -> List<Task> {
  // These are just the tasks with no feature, or with one that's on.
  claim result == @tasks.filter(task => is_wanted(task, @features))

  // No work goes unpaid unless its feature was switched off, and none of that is charged for.
  claim every task in @tasks {
    result.has(task) != @features.any(feature => task.feature == feature.name and not feature.is_on)
  }

  @tasks.filter(task => @includes(task))
}

pub fn Sheet.tasks_of(self, feature: Feature) -> List<Task> {
  @tasks.filter(task => task.feature == feature.name)
}

pub fn Sheet.risk_position(self, name: Name) -> Size {
  @risks.find_where(risk => risk.name == name) else panic("the sheet has that risk")
}
