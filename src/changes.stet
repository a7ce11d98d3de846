// The ways in which a sheet can be edited.
import ./sheet { Feature, Name, Risk, RowKind, Sheet, Task, Terms }

// A `put` with no position adds a row at the end.
pub type Change =
  | set_terms(Terms)
  | put_task(at: Size?, Task)
  | put_risk(at: Size?, Risk)
  | put_feature(at: Size?, Feature)
  | remove(RowKind, at: Size)
  | swap_tasks(Size, Size)

// Removing such a feature would have to either delete its tasks or put them in the price.
pub data FeatureHasTasks { name: Text }

pub fn changed(sheet: Sheet, change: Change) -> Sheet {
  var terms = copy sheet.terms
  var tasks = copy sheet.tasks, risks = copy sheet.risks, features = copy sheet.features
  match change {
    :set_terms(new) => terms = new
    :put_task(at, task) => _ = put(edit tasks, at, task)
    :put_risk(at, risk) => if put(edit risks, at, risk) is some(former) {
      rename_risk(edit tasks, former.name, risk.name)
    }
    :put_feature(at, feature) => if put(edit features, at, feature) is some(former) {
      rename_feature(edit tasks, former.name, feature.name)
    }
    :remove(:task, at) => _ = tasks.remove(at)
    :remove(:risk, at) => {
      removed = risks.remove(at)
      for edit task in tasks { task.risks.retain(name => name != removed.name) }
    }
    :remove(:feature, at) => {
      removed = features.remove(at)
      if not sheet.tasks_of(removed).is_empty() { fail FeatureHasTasks { name: removed.name } }
    }
    :swap_tasks(first, second) => tasks.swap(first, second)
  }

  Sheet.of(terms, tasks, risks, features)
}

// Returns the row that was replaced.
fn put<T>(edit rows: List<T>, at: Size?, take row: T) -> T? {
  if at is some(index) { return replace(edit rows[index], row) }
  rows.push(row)
  none
}

fn rename_risk(edit tasks: [Task], former: Name, new: Name) {
  for edit task in tasks {
    for edit name in task.risks {
      if name == former { name = new }
    }
  }
}

fn rename_feature(edit tasks: [Task], former: Name, new: Name) {
  for edit task in tasks {
    if task.feature == former { task.feature = new }
  }
}
