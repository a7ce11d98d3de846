// Sheets for the other modules' tests.
import random
import ./changes { changed }
import ./sheet {
  Estimate, Feature, Impact, ListPrice, Name, Percent, Risk, Sheet, Task, TaskDays, Terms,
}

pub const portal_json: [u8] = embed "../examples/portal.json"
pub const portal_offer: [u8] = embed "../examples/portal.offer.txt"

pub fn portal() -> Sheet { Sheet.from_json(portal_json) }

// The example with few trials, for tests that make many changes.
pub fn quick_portal() -> Sheet {
  changed(portal(), :set_terms(Terms { ..portal().terms, trials: 20 }))
}

pub fn task(
  name: Name,
  low: TaskDays,
  likely: TaskDays,
  high: TaskDays,
  risks: [Name] = [],
) -> Task {
  Task { name, days: Estimate { low, likely, high }, risks }
}

// At 80% confidence, luck decides whether the price pays for this sheet's risk.
pub fn toss_up(terms: Terms = Terms {}, impact: Impact = 100) -> Sheet {
  risk = Risk { name: "Late API", chance: 20, impact }
  Sheet.of(terms, [task("Work", 100, 100, 100, [risk.name])], [risk], [])
}

// The example with all of its features off.
pub fn bare_portal() -> Sheet {
  sheet = portal()
  features = sheet.features.map(feature => Feature { ..feature, is_on: false })
  Sheet.of(sheet.terms, sheet.tasks, sheet.risks, features)
}

// At 80% confidence, neither feature's risk is likely enough to count alone, but the two are.
pub fn bank_and_courier(terms: Terms = Terms {}, bank_chance: Percent = 15) -> Sheet {
  tasks = [
    task("Core", 100, 100, 100),
    Task { ..task("Bank link", 20, 20, 20, ["Late bank"]), feature: "Bank" },
    Task { ..task("Courier link", 20, 20, 20, ["Late courier"]), feature: "Courier" },
  ]
  risks = [
    Risk { name: "Late bank", chance: bank_chance, impact: 100 },
    Risk { name: "Late courier", chance: 15, impact: 100 },
  ]
  Sheet.of(terms, tasks, risks, ["Bank", "Courier"].map(name => Feature { name, is_on: false }))
}

// Each feature is off, and has one task.
pub fn with_options(count: Size) -> Sheet {
  features = List.filled_by(count, at => Feature { name: "feature {at}", is_on: false })
  tasks =
    List.filled_by(count, at => Task { ..task("task {at}", 1, 2, 9), feature: "feature {at}" })
  Sheet.of(Terms { trials: 50 }, tasks, [], features)
}

pub fn switched_on(sheet: Sheet, names: [Text]) -> Sheet {
  features = sheet.features.map(row => Feature { ..row, is_on: row.is_on or names.has(row.name) })
  Sheet.of(sheet.terms, sheet.tasks, sheet.risks, features)
}

pub fn with_list_price(sheet: Sheet, name: Str, list_price: ListPrice?) -> Sheet {
  features =
    sheet.features.map(row => if row.name == name { Feature { ..row, list_price } } else { row })
  Sheet.of(sheet.terms, sheet.tasks, sheet.risks, features)
}

pub fn without_list_prices(sheet: Sheet) -> Sheet {
  features = sheet.features.map(row => Feature { ..row, list_price: none })
  Sheet.of(sheet.terms, sheet.tasks, sheet.risks, features)
}

type FewTrials = Int where 1 <= it <= 60

const max_risks = 11  // This is more than there are digit keys.
const max_features = 5

type RiskCount = Int where 0 <= it <= max_risks
type FeatureCount = Int where 0 <= it <= max_features
type FeatureNumber = Int where 0 <= it < max_features

data TaskPlan { days: [TaskDays; 3], feature: FeatureNumber?, marks: [Bool; max_risks] }

// Every generated plan makes a valid sheet. It has few risks and features, so that tasks share
// them, and it may have none.
pub type SheetPlan {
  terms: Terms,
  trials: FewTrials,
  tasks: List<TaskPlan>,
  risk_count: RiskCount,
  risks: [(Percent, Impact); max_risks],
  feature_count: FeatureCount,
  switches: [(Bool, Bool); max_features],
  list_prices: [ListPrice?; max_features],
}

pub fn SheetPlan.sheet(self) -> Sheet {
  risks = List.filled_by(@risk_count, at => {
    (chance, impact) = @risks[at]
    Risk { name: "risk {at}", chance, impact }
  })

  features = List.filled_by(@feature_count, at => {
    (is_on, is_withheld) = @switches[at]
    Feature {
      name: "feature {at}",
      is_on,
      offer_when_off: not is_withheld,
      list_price: @list_prices[at],
    }
  })

  tasks = List.filled_by(@tasks.size, at => @tasks[at].task("task {at}", risks, features))
  Sheet.of(Terms { ..@terms, trials: @trials }, tasks, risks, features)
}

fn TaskPlan.task(self, name: Name, risks: [Risk], features: [Feature]) -> Task {
  days = @days.sorted()
  var planned = task(name, days[0], days[1], days[2])
  if @feature is some(number) and not features.is_empty() {
    planned.feature = features[number % features.size].name
  }

  for at, risk in risks {
    if @marks[at] { planned.risks.push(risk.name) }
  }

  planned
}

// The same sheet with its tasks, risks, features and each task's marks in another order.
pub fn shuffled(sheet: Sheet, seed: Int) -> Sheet {
  var rng = random.new(seed)
  var tasks = copy sheet.tasks, risks = copy sheet.risks, features = copy sheet.features
  rng.shuffle(edit tasks)
  rng.shuffle(edit risks)
  rng.shuffle(edit features)
  for edit row in tasks { rng.shuffle(edit row.risks) }
  Sheet.of(sheet.terms, tasks, risks, features)
}
