import ./samples { SheetPlan, portal, shuffled }

const portal_quote: [u8] = embed "../examples/portal.quote.txt"

// A change to the figures in this file would also change every quote that a firm has already sent.
test "the example exports as it always has" { expect document(portal()) == portal_quote }

test "row order changes no byte of the export" (plan: SheetPlan, order: Int) {
  expect document(shuffled(plan.sheet(), order)) == document(plan.sheet())
}

test "an empty sheet exports" {
  expect document(Sheet.empty()).contains("TASKS IN THE PRICE\nNone.")
}
