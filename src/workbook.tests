import ./samples { portal }

test "undo goes back one real change at a time" {
  var book = Workbook.new(portal())
  book.apply(:remove(:task, 0))
  after_one = book.sheet
  book.apply(:remove(:risk, 0))
  book.apply(:swap_tasks(1, 1))
  expect book.apply(:remove(:feature, 0)) fails _

  expect book.undo() and book.sheet == after_one
  expect book.undo() and book.sheet == portal() and book.quote.value == Quote.of(portal())
  expect not book.undo()
}
