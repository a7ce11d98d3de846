import ./quote { Quote }
import ./samples { portal, task }
import ./sheet { Problem }

test "a task is added, replaced, moved and removed" {
  var sheet = changed(Sheet.empty(), :put_task(none, task("A", 1, 2, 3)))
  sheet = changed(sheet, :put_task(none, task("B", 1, 2, 3)))
  sheet = changed(sheet, :put_task(0, task("A", 4, 5, 6)))
  sheet = changed(sheet, :swap_tasks(0, 1))
  expect sheet.tasks == [task("B", 1, 2, 3), task("A", 4, 5, 6)]
  expect changed(sheet, :remove(:task, 0)).tasks == [task("A", 4, 5, 6)]
}

test "a row can't take another's name" {
  expect changed(portal(), :put_task(0, task("order history", 1, 2, 3))) fails Problem(
    :repeated(:task, _)
  )
  expect changed(
    portal(),
    :put_risk(0, Risk { name: "Dirty data", chance: 1, impact: 1 }),
  ) fails Problem(:repeated(:risk, _))
}

test "a renamed risk or feature keeps its tasks" {
  renamed = changed(portal(), :put_risk(1, Risk { name: "No API", chance: 35, impact: 60 }))
  expect renamed.tasks[2].risks == ["No API", "Dirty data"]

  phones = Feature { name: "Phones", is_on: false }
  sheet = changed(portal(), :put_feature(2, phones))
  expect sheet.tasks_of(phones).size == 2 and Quote.of(sheet).price == Quote.of(portal()).price
}

test "a removed risk leaves its tasks, with their other marks" {
  sheet = changed(portal(), :remove(:risk, 1))
  expect sheet.tasks.size == 10 and sheet.tasks[2].risks == ["Dirty data"]
}

test "a feature can only be removed once it has no tasks" {
  expect changed(portal(), :remove(:feature, 1)) fails FeatureHasTasks { name: "BLIK payments" }
  emptied = changed(portal(), :remove(:task, 7))
  expect changed(emptied, :remove(:feature, 1)).features.size == 2
}
