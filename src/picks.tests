import ./changes { changed }
import ./samples { SheetPlan, switched_on, with_options }

test "an option is a feature that's off, is offered and has tasks" {
  var sheet = with_options(5)
  sheet = changed(sheet, :put_feature(0, Feature { name: "Zoo", is_on: false }))
  sheet = changed(sheet, :put_feature(1, Feature { name: "On" }))
  sheet = changed(sheet, :put_feature(2, Feature { ..sheet.features[2], offer_when_off: false }))
  sheet = changed(sheet, :remove(:task, 3))
  expect Picks.of(sheet).options.map(option => option.name) == ["feature 4", "Zoo"]
}

test "there can be ten options, and no more" {
  expect Picks.of(with_options(10)).count() == 1024 and Picks.of(Sheet.empty()).count() == 1
  expect Picks.of(with_options(11)) fails TooManyOptions { count: 11 }
}

test "a pick has the totals of the sheet with its options switched on" (plan: SheetPlan) {
  all = Picks.of(plan.sheet())
  for pick in 0..all.count() {
    var names = List<Text>()
    for at, option in all.options {
      if has_option(pick, at) { names.push(option.name) }
    }

    expect all.totals(pick) == project_totals(switched_on(plan.sheet(), names))
  }
}
