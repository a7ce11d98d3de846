import ./driver { Driver, down, quick_portal }
import ./samples { portal }
import ./sheet { Sheet }

fn has_row(screen: Str, cells: [Str]) -> Bool {
  screen.lines().any(line => cells.all(cell => line.contains(cell)))
}

test "the screen shows the sheet, and the same figures as the export" {
  var driver = Driver.new(portal())
  screen = driver.press("")
  expect has_row(screen, ["Data migration", " 4 ", " 7,5 ", " 18 ", " 3 "])
  expect has_row(screen, ["2 Late client API", "35%", "+60%", "34 400,00"])
  expect has_row(screen, ["[ ] Mobile app", "39 632,00"])
  expect has_row(screen, ["Effort at 80%", "120,81 days"])
  expect has_row(screen, ["Net price", "193 296,00 zł"])
  expect has_row(screen, ["of it, risks", "43 952,00 zł"])
  expect has_row(screen, ["VAT 23%", "44 458,08 zł"])
  expect has_row(screen, ["Gross price", "237 754,08 zł"])
}

test "the tasks scroll, and those that aren't in the price say so" {
  var driver = Driver.new(quick_portal())
  expect has_row(driver.press(down.repeat(9)), ["Phone screens", "off: Mobile app"])
}

test "a screen of any size can be drawn" (columns: u8, rows: u8, is_empty: Bool) {
  var driver = Driver.new(if is_empty { Sheet.empty() } else { quick_portal() }, (columns, rows))
  driver.press("")
}
