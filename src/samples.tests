// Sheets for the other modules' tests.
import random
import ./sheet { Estimate, Feature, Impact, Name, Percent, Risk, Sheet, Task, TaskDays, Terms }

const portal_json: [u8] = embed "../examples/portal.json"

pub fn portal() -> Sheet { Sheet.from_json(portal_json) }

pub fn task(
  name: Name,
  low: TaskDays,
  likely: TaskDays,
  high: TaskDays,
  risks: [Name] = [],
) -> Task {
  Task { name, days: Estimate { low, likely, high }, risks }
}

type FeatureNumber = Int where 0 <= it < 2
type FewTrials = Int where 1 <= it <= 60

data TaskPlan { days: [TaskDays; 3], feature: FeatureNumber?, marks: [Bool; 3] }

// Every generated plan makes a valid sheet. It has few risks and features, so that tasks share
// them.
pub type SheetPlan {
  terms: Terms,
  trials: FewTrials,
  tasks: List<TaskPlan>,
  risks: [(Percent, Impact); 3],
  switches: [Bool; 2],
}

pub fn SheetPlan.sheet(self) -> Sheet {
  tasks = List.filled_by(@tasks.size, at => @tasks[at].task("task {at}"))
  risks =
    List.filled_by(3, at => Risk { name: "risk {at}", chance: @risks[at].0, impact: @risks[at].1 })
  features = List.filled_by(2, at => Feature { name: "feature {at}", is_on: @switches[at] })
  Sheet.of(Terms { ..@terms, trials: @trials }, tasks, risks, features)
}

fn TaskPlan.task(self, name: Name) -> Task {
  days = @days.sorted()
  var planned = task(name, days[0], days[1], days[2])
  if @feature is some(number) { planned.feature = "feature {number}" }
  for at, is_marked in @marks {
    if is_marked { planned.risks.push("risk {at}") }
  }

  planned
}

// The same sheet with its tasks, risks, features and each task's marks in another order.
pub fn shuffled(sheet: Sheet, seed: Int) -> Sheet {
  var rng = random.new(seed)
  var tasks = copy sheet.tasks, risks = copy sheet.risks, features = copy sheet.features
  rng.shuffle(edit tasks)
  rng.shuffle(edit risks)
  rng.shuffle(edit features)
  for edit row in tasks { rng.shuffle(edit row.risks) }
  Sheet.of(sheet.terms, tasks, risks, features)
}
