// The ways in which a sheet can be edited.
import ./sheet { Feature, Name, Risk, RowKind, Sheet, Task, Terms, is_valid }

// A `put` with no position adds a row at the end.
pub type Change =
  | set_terms(Terms)
  | put_task(at: Size?, Task)
  | put_risk(at: Size?, Risk)
  | put_feature(at: Size?, Feature)
  | remove(RowKind, at: Size)
  | swap_tasks(Size, Size)

// Returns whether the sheet has the rows that this change is about.
pub fn Change.fits(self, sheet: Sheet) -> Bool {
  match self {
    :set_terms(_) | :put_task(none, _) | :put_risk(none, _) | :put_feature(none, _) => true
    :put_task(some(at), _) | :remove(:task, at) => at < sheet.tasks.size
    :put_risk(some(at), _) | :remove(:risk, at) => at < sheet.risks.size
    :put_feature(some(at), _) | :remove(:feature, at) => at < sheet.features.size
    :swap_tasks(first, second) => max(first, second) < sheet.tasks.size
  }
}

// Removing such a feature would have to either delete its tasks or put them in the price.
pub data FeatureHasTasks { name: Text }

pub fn changed(sheet: Sheet, change: Change) -> Sheet {
  require change.fits(sheet)
  claim if succeeds {
    result.terms == (if change is :set_terms(new) { new } else { sheet.terms })
      and result.tasks == tasks_after(sheet, change)
      and result.risks == risks_after(sheet, change)
      and result.features == features_after(sheet, change)
  }

  // A change is only refused if it would leave a sheet that isn't valid.
  claim succeeds == is_valid(
    tasks_after(sheet, change),
    risks_after(sheet, change),
    features_after(sheet, change),
  )

  // No estimate is lost or altered, unless its own task was edited or deleted.
  claim if succeeds {
    every at, task in sheet.tasks {
      change.replaces_task(at)
        or any kept in result.tasks { kept.name == task.name and kept.days == task.days }
    }
  }

  var terms = copy sheet.terms
  var tasks = copy sheet.tasks, risks = copy sheet.risks, features = copy sheet.features
  match change {
    :set_terms(new) => terms = new
    :put_task(at, task) => _ = put(edit tasks, at, task)
    :put_risk(at, risk) => if put(edit risks, at, risk) is some(former) {
      rename_risk(edit tasks, former.name, risk.name)
    }
    :put_feature(at, feature) => if put(edit features, at, feature) is some(former) {
      rename_feature(edit tasks, former.name, feature.name)
    }
    :remove(:task, at) => _ = tasks.remove(at)
    :remove(:risk, at) => unmark(edit tasks, risks.remove(at).name)
    :remove(:feature, at) => {
      removed = features.remove(at)
      prove every feature in features { feature.name != removed.name }
      if not sheet.tasks_of(removed).is_empty() { fail FeatureHasTasks { name: removed.name } }
    }
    :swap_tasks(first, second) => tasks.swap(first, second)
  }

  Sheet.of(terms, tasks, risks, features)
}

// Returns the row that was replaced.
fn put<T>(edit rows: List<T>, at: Size?, take row: T) -> T? {
  if at is some(index) { return replace(edit rows[index], row) }
  rows.push(row)
  none
}

fn unmark(edit tasks: [Task], risk: Name) {
  claim tasks == (old tasks).map(task => unmarked(task, risk))

  for edit task in tasks { task.risks.retain(name => name != risk) }
}

fn rename_risk(edit tasks: [Task], former: Name, new: Name) {
  claim tasks == (old tasks).map(task => with_risk_renamed(task, former, new))

  for edit task in tasks {
    task.risks = task.risks.map(name => if name == former { new } else { name })
  }
}

fn rename_feature(edit tasks: [Task], former: Name, new: Name) {
  claim tasks == (old tasks).map(task => with_feature_renamed(task, former, new))

  for edit task in tasks {
    if task.feature == former { task.feature = new }
  }
}

spec fn Change.replaces_task(self, position: Int) -> Bool {
  self is :put_task(some(at), _) | :remove(:task, at) and at == position
}

spec fn tasks_after(sheet: Sheet, change: Change) -> [Task] {
  require change.fits(sheet)

  tasks = sheet.tasks
  match change {
    :put_task(none, task) => tasks + [task]
    :put_task(some(at), task) => tasks.with_item_at(at, task)
    :remove(:task, at) => tasks.without(at)
    :swap_tasks(first, second) =>
      tasks.with_item_at(first, tasks[second]).with_item_at(second, tasks[first])
    :put_risk(some(at), risk) =>
      tasks.map(task => with_risk_renamed(task, sheet.risks[at].name, risk.name))
    :remove(:risk, at) => tasks.map(task => unmarked(task, sheet.risks[at].name))
    :put_feature(some(at), feature) =>
      tasks.map(task => with_feature_renamed(task, sheet.features[at].name, feature.name))
    :set_terms(_) | :put_risk(none, _) | :put_feature(none, _) | :remove(:feature, _) => tasks
  }
}

spec fn risks_after(sheet: Sheet, change: Change) -> [Risk] {
  require change.fits(sheet)

  match change {
    :put_risk(none, risk) => sheet.risks + [risk]
    :put_risk(some(at), risk) => sheet.risks.with_item_at(at, risk)
    :remove(:risk, at) => sheet.risks.without(at)
    else => sheet.risks
  }
}

spec fn features_after(sheet: Sheet, change: Change) -> [Feature] {
  require change.fits(sheet)

  match change {
    :put_feature(none, feature) => sheet.features + [feature]
    :put_feature(some(at), feature) => sheet.features.with_item_at(at, feature)
    :remove(:feature, at) => sheet.features.without(at)
    else => sheet.features
  }
}

spec fn with_risk_renamed(task: Task, former: Name, new: Name) -> Task {
  Task { ..task, risks: task.risks.map(mark => if mark == former { new } else { mark }) }
}

pub spec fn unmarked(task: Task, risk: Name) -> Task {
  Task { ..task, risks: task.risks.filter(mark => mark != risk) }
}

spec fn with_feature_renamed(task: Task, former: Name, new: Name) -> Task {
  if task.feature == former { Task { ..task, feature: new } } else { task }
}

// Editing a risk, even its name, leaves each task with just the risks that it had.
pub proof fn editing_a_risk_keeps_every_mark(sheet: Sheet, at: Size, edited: Risk) {
  require at < sheet.risks.size

  claim if changed(sheet, :put_risk(at, edited)) returns after {
    every row, task in sheet.tasks {
      every number, risk in sheet.risks {
        after.tasks[row].risks.has(after.risks[number].name) == task.risks.has(risk.name)
      }
    }
  }
}

// Editing a feature, even its name, leaves each feature with just the tasks that it had.
pub proof fn editing_a_feature_keeps_its_tasks(sheet: Sheet, at: Size, edited: Feature) {
  require at < sheet.features.size

  claim if changed(sheet, :put_feature(at, edited)) returns after {
    every row, task in sheet.tasks {
      every number, feature in sheet.features {
        (after.tasks[row].feature == after.features[number].name) == (task.feature == feature.name)
      }
    }
  }
}

// A feature can be deleted just when it has no tasks.
pub proof fn only_an_empty_feature_is_removed(sheet: Sheet, at: Size) {
  require at < sheet.features.size

  claim (changed(sheet, :remove(:feature, at)) succeeds)
    == every task in sheet.tasks { task.feature != sheet.features[at].name }
}
