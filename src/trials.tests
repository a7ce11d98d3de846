import ./samples { SheetPlan, task }

const many = Trials { seed: 1, count: 20_000 }

fn is_near(totals: [Days], share: F64, holds: fn(Days) -> Bool) -> Bool {
  (F64(totals.count(holds)) / F64(totals.size) - share).abs() < 0.012
}

test "a task's effort follows the triangular distribution" {
  (low, likely, high) = each((10, 20, 50), (10, 10, 50), (10, 50, 50))
  totals = many.totals([task("A", Days(low), Days(likely), Days(high))], [])
  for days in 15..50 by 5 {
    share = if days <= likely {
      F64((days - low).pow(2)) / F64((high - low) * (likely - low))
    } else {
      1.0 - F64((high - days).pow(2)) / F64((high - low) * (high - likely))
    }

    expect is_near(totals, share, total => total <= Days(days))
  }
}

test "a shared risk strikes all of its tasks or none, as often as its chance says" {
  tasks = [task("A", 10, 10, 10, ["Late"]), task("B", 20, 20, 20, ["Late"]), task("C", 7, 7, 7)]
  totals = many.totals(tasks, [Risk { name: "Late", chance: 30, impact: 50 }])
  expect totals.all(total => total == 37 or total == 52)
  expect is_near(totals, 0.3, total => total == 52)
}

test "a chance of 0 never strikes, and one of 100 always does" {
  (chance, expected) = each((0, Days(10)), (100, Days(15)))
  totals =
    many.totals([task("A", 10, 10, 10, ["Late"])], [Risk { name: "Late", chance, impact: 50 }])
  expect totals.all(total => total == expected)
}

test "two risks strike independently, and their impacts add" {
  risks = [
    Risk { name: "Late", chance: 50, impact: 50 },
    Risk { name: "Ill", chance: 40, impact: 20 },
  ]
  totals = many.totals([task("A", 10, 10, 10, ["Late", "Ill"])], risks)
  expect is_near(totals, 0.3, total => total == 10) and is_near(totals, 0.2, total => total == 12)
  expect is_near(totals, 0.3, total => total == 15) and is_near(totals, 0.2, total => total == 17)
}

test "two tasks vary independently" {
  // The density of each is 2x, so a sixth of the sums are under 1. In step, a quarter would be.
  totals = many.totals([task("A", 0, 100, 100), task("B", 0, 100, 100)], [])
  expect is_near(totals, 1.0 / 6.0, total => total < 100)
}

test "a risk that's named after its task is still independent of it" {
  expect row_key(1, "API", :task) != row_key(1, "API", :risk)
}

test "another seed gives other trials" {
  tasks = [task("A", 1, 20, 90)]
  expect Trials { seed: 1, count: 9 }.totals(tasks, [])
    != Trials { seed: 2, count: 9 }.totals(tasks, [])
}

test "row order changes no trial" (plan: SheetPlan) {
  sheet = plan.sheet()
  trials = Trials.of(sheet.terms)
  expect trials.totals(sheet.tasks.reversed(), sheet.risks.reversed())
    == trials.totals(sheet.tasks, sheet.risks)
}

test "each task's growth is rounded by itself, and half a hundredth rounds up" {
  tasks = [task("A", 0.01, 0.01, 0.01, ["Late"]), task("B", 0.01, 0.01, 0.01, ["Late"])]
  (impact, expected) = each((49, Days(0.02)), (50, Days(0.04)), (149, Days(0.04)))
  risk = Risk { name: "Late", chance: 100, impact }
  expect Trials { seed: 1, count: 1 }.totals(tasks, [risk]) == [expected]
}
