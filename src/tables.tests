import extra/tui { Frame }
import ./driver { Driver }
import ./keyboard { clear, down, to_features }
import ./samples { SheetPlan, portal, quick_portal }

// This is tall enough for all of the example's rows.
const large = (120, 50)

// The tasks whose names are on the screen in such a style.
fn styled(edit driver: Driver, keys: Str, is_match: fn(Style) -> Bool) -> List<Text> {
  runs = driver.frame_after(keys).runs().flat_map(row => row.filter(run => is_match(run.style)))
  names = driver.app.book.sheet.tasks.map(task => Text(task.name))
  names.filter(name => runs.any(run => "{run.text} ".contains("{name} ")))
}

fn lit(edit driver: Driver, keys: Str) -> List<Text> {
  styled(edit driver, keys, style => style.color is :yellow)
}

fn dimmed(edit driver: Driver, keys: Str) -> List<Text> {
  styled(edit driver, keys, style => style.dim)
}

test "a chosen risk lights up just its own tasks, while its table has the focus" {
  var driver = Driver.new(portal(), large)
  expect lit(edit driver, "").is_empty()

  // By cost, the risks are the late API, dirty data and slow sign-off.
  expect lit(edit driver, "\t")
    == ["Order history", "ERP synchronization", "Acceptance tests", "Invoice exchange"]
  expect lit(edit driver, down) == ["Order history", "Data migration"]
  expect lit(edit driver, down) == ["Analysis and design", "Acceptance tests", "Phone screens"]
  expect lit(edit driver, "\t").is_empty()
}

test "the lights stay with a risk that drops in the ranking, and go with one that's deleted" {
  var driver = Driver.new(portal(), large)
  late = lit(edit driver, "\t")
  expect lit(edit driver, "\r\t{clear}0\r") == late and driver.app.selected_risk_rank() == 2
  expect lit(edit driver, "d") == ["Order history", "Data migration"]
  expect lit(edit driver, "dd").is_empty()
}

test "just the tasks that aren't in the price are dimmed" {
  var driver = Driver.new(quick_portal(), large)
  expect dimmed(edit driver, "") == ["Phone screens", "Store release"]
  expect dimmed(edit driver, "{to_features} ")
    == ["Invoice exchange", "Phone screens", "Store release"]
  expect dimmed(edit driver, "{down}{down} ") == ["Invoice exchange"]
}

test "in any sheet, each risk in turn lights up the tasks that are marked with it" (
  plan: SheetPlan,
) {
  sheet = plan.sheet()
  var driver = Driver.new(sheet, (120, 24 + 3 * sheet.tasks.size))
  for rank, cost in copy driver.app.book.quote.risks {
    marked = sheet.tasks.filter(task => task.risks.has(cost.risk.name))
    expect lit(edit driver, if rank == 0 { "\t" } else { down })
      == marked.map(task => Text(task.name))
  }
}
