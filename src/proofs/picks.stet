// Why a pick's totals can be added up from the base's and its options'.
part of picks

// A pick has the price and the luck range that a lead would see after switching on its options.
pub proof fn a_pick_is_quoted_as_its_sheet_is(all: Picks, pick: Pick, switched: Sheet) {
  require switched.terms == all.sheet.terms, switched.tasks == all.sheet.tasks
  require switched.risks == all.sheet.risks
  require switched.features == all.sheet.features.map(feature => {
    Feature { ..feature, is_on: feature.is_on or is_picked(feature.name, all.options, pick) }
  })

  claim all.work(pick) == Work.of(switched)
  claim all.price(pick) == Quote.of(switched).price

  prove every task in switched.tasks {
    is_wanted(task, switched.features)
      == (is_wanted(task, all.sheet.features) or is_picked(task.feature, all.options, pick))
  }

  prove all.work(pick) == Work.of(switched)
  prove all.totals(pick) == project_totals(switched)
}

proof fn option_adds_its_tasks(all: Picks, pick: Pick, at: OptionPosition) {
  require at < all.options.size

  spec own = Work.of_feature(all.sheet, all.options[at])
  spec before = work_with(all.sheet, all.options[..at], pick)
  spec after = work_with(all.sheet, all.options[..at + 1], pick)
  claim if not has_option(pick, at) { after == before }
  claim every trial: Size {
    if has_option(pick, at) {
      after.effort(trial) == before.effort(trial) + own.effort(trial)
    }
  }

  (features, name) = (all.sheet.features, all.options[at].name)
  (earlier, so_far) = (all.options[..at], all.options[..at + 1])
  option_has_its_own_name(all, at)

  if has_option(pick, at) {
    work.efforts_add_up(
      all.sheet,
      task => is_wanted(task, features) or is_picked(task.feature, earlier, pick),
      task => task.feature == name,
      task => is_wanted(task, features) or is_picked(task.feature, so_far, pick),
    )
  }
}

// So none of an option's tasks is in the base, or in an earlier option.
proof fn option_has_its_own_name(all: Picks, at: OptionPosition) {
  require at < all.options.size

  spec name = all.options[at].name
  claim every feature in all.sheet.features { feature.name != name or not feature.is_on }
  claim every earlier in all.options[..at] { earlier.name != name }

  offered = all.sheet.features.filter(feature => is_option(all.sheet, feature))
  prove all.sheet.features.all_distinct(feature => feature.name)
  prove offered.all_distinct(feature => feature.name)
}
