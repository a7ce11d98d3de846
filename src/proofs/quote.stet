// How the quotes of two sheets compare, and the lemmas behind the claims in quote.stet.
part of quote

pub proof fn order_changes_no_price(a: Sheet, b: Sheet) {
  require a.terms == b.terms
  require is_permutation(a.tasks, b.tasks), is_permutation(a.risks, b.risks)
  require is_permutation(a.features, b.features)

  claim project_totals(a) == project_totals(b)
  claim Quote.of(a).price == Quote.of(b).price

  // Both sheets include the same tasks, so each trial adds up the same numbers.
  prove is_permutation(a.included_tasks(), b.included_tasks())
  prove every trial in 0..a.terms.trials {
    total(a.terms.seed, a.included_tasks(), a.risks, trial)
      == total(a.terms.seed, b.included_tasks(), b.risks, trial)
  } by {
    order_changes_no_total(
      a.terms.seed,
      a.included_tasks(),
      b.included_tasks(),
      a.risks,
      b.risks,
      trial,
    )
  }
}

// Setting a risk's chance to 0 lowers the net price by just what that risk was said to add.
pub proof fn ruling_out_a_risk_saves_what_it_adds(sheet: Sheet, ruled_out: Sheet, at: Size) {
  require at < sheet.risks.size
  require ruled_out.terms == sheet.terms,
    ruled_out.tasks == sheet.tasks,
    ruled_out.features == sheet.features
  require ruled_out.risks == sheet.risks.with_item_at(at, Risk { ..sheet.risks[at], chance: 0 })

  claim every cost in Quote.of(sheet).risks {
    if cost.risk == sheet.risks[at] {
      cost.adds == Quote.of(sheet).price.net - Quote.of(ruled_out).price.net
    }
  }

  (terms, tasks, risk) = (sheet.terms, sheet.included_tasks(), sheet.risks[at])
  prove ruled_out.included_tasks() == tasks
  prove every trial in 0..terms.trials {
    total(terms.seed, tasks, others(sheet.risks, risk), trial)
      == total(terms.seed, tasks, ruled_out.risks, trial)
  } by {
    risk_adds_its_extra(sheet, risk, tasks, trial)
  }

  prove every cost in Quote.of(sheet).risks {
    if cost.risk == risk {
      Quote.of(sheet).price.net - cost.adds == Quote.of(ruled_out).price.net
    }
  } by {
    same_work_has_one_price(
      Quote.of(sheet).price.net - cost.adds,
      Quote.of(ruled_out).price.net,
      terms,
      tasks,
      others(sheet.risks, risk),
      tasks,
      ruled_out.risks,
    )
  }
}

// Switching a feature moves the net price by just what it's said to add, before and afterward.
pub proof fn switching_a_feature_moves_what_it_adds(off: Sheet, on: Sheet, at: Size) {
  require at < off.features.size, not off.features[at].is_on
  require on.terms == off.terms, on.tasks == off.tasks, on.risks == off.risks
  require on.features == off.features.with_item_at(at, Feature { ..off.features[at], is_on: true })

  claim Quote.of(off).features[at].adds == Quote.of(on).price.net - Quote.of(off).price.net
  claim Quote.of(on).features[at].adds == Quote.of(on).price.net - Quote.of(off).price.net

  (cheaper, dearer) = (Quote.of(off), Quote.of(on))
  (fewer, more) = (off.included_tasks(), on.included_tasks())
  feature_is_as_it_stands(off, off.features[at])
  feature_is_as_it_stands(on, on.features[at])
  prove every task in off.tasks {
    task.feature == off.features[at].name
      or is_wanted(task, off.features) == is_wanted(task, on.features)
  }

  prove tasks_if(off, off.features[at], true) == more
  prove tasks_if(on, on.features[at], false) == fewer
  same_work_has_one_price(
    cheaper.price.net + cheaper.features[at].adds,
    dearer.price.net,
    on.terms,
    more,
    on.risks,
    more,
    on.risks,
  )
  same_work_has_one_price(
    dearer.price.net - dearer.features[at].adds,
    cheaper.price.net,
    on.terms,
    fewer,
    on.risks,
    fewer,
    on.risks,
  )
}

proof fn same_work_has_one_price(
  net: Int,
  other_net: Int,
  terms: Terms,
  tasks: [Task],
  risks: [Risk],
  other_tasks: [Task],
  other_risks: [Risk],
) {
  require is_price(net, terms, tasks, risks), is_price(other_net, terms, other_tasks, other_risks)
  require every trial in 0..terms.trials {
    total(terms.seed, tasks, risks, trial) == total(terms.seed, other_tasks, other_risks, trial)
  }

  claim net == other_net

  more_work_never_costs_less(net, other_net, terms, tasks, risks, other_tasks, other_risks)
  more_work_never_costs_less(other_net, net, terms, other_tasks, other_risks, tasks, risks)
}

proof fn percentile_gives_price(
  net: Int,
  effort: Days,
  totals: [Days],
  terms: Terms,
  tasks: [Task],
  risks: [Risk],
) {
  require are_totals(totals, terms, tasks, risks), is_percentile(effort, totals, terms.confidence)
  require pays_for(net, effort, terms.day_rate), not pays_for(net - 1, effort, terms.day_rate)

  claim is_price(net, terms, tasks, risks)

  counts_paid_trials(net, totals, terms, tasks, risks)
  counts_paid_trials(net - 1, totals, terms, tasks, risks)
  prove totals.count(needed => needed <= effort)
    <= totals.count(needed => pays_for(net, needed, terms.day_rate))
  prove totals.count(needed => pays_for(net - 1, needed, terms.day_rate))
    <= totals.count(needed => needed < effort)
}

proof fn counts_paid_trials(net: Int, totals: [Days], terms: Terms, tasks: [Task], risks: [Risk]) {
  require are_totals(totals, terms, tasks, risks)

  claim paid_trials(net, terms, tasks, risks)
    == totals.count(needed => pays_for(net, needed, terms.day_rate))

  prove every n in 0..=totals.size {
    range_list(0, n)
        .count(trial => total(terms.seed, tasks, risks, trial) * terms.day_rate.units <= net * 100)
      == totals[..n].count(needed => pays_for(net, needed, terms.day_rate))
  }
}

proof fn more_work_never_costs_less(
  less: Int,
  more: Int,
  terms: Terms,
  tasks: [Task],
  risks: [Risk],
  more_tasks: [Task],
  more_risks: [Risk],
) {
  require is_price(less, terms, tasks, risks), is_price(more, terms, more_tasks, more_risks)
  require every trial in 0..terms.trials {
    total(terms.seed, tasks, risks, trial) <= total(terms.seed, more_tasks, more_risks, trial)
  }

  claim less <= more

  prove if more < less {
    paid_trials(more, terms, more_tasks, more_risks) <= paid_trials(less - 1, terms, tasks, risks)
  }
}

proof fn price_is_never_negative(net: Int, terms: Terms, tasks: [Task], risks: [Risk]) {
  require is_price(net, terms, tasks, risks)

  claim net >= 0
}

proof fn risk_adds_its_extra(sheet: Sheet, risk: Risk, tasks: [Task], trial: Size) {
  require sheet.risks.has(risk)

  claim total(sheet.terms.seed, tasks, sheet.risks, trial)
    == total(sheet.terms.seed, tasks, others(sheet.risks, risk), trial)
      + extra(sheet.terms.seed, risk, tasks, trial)

  seed = sheet.terms.seed
  if sheet.risks.find(risk) is some(at) {
    prove every i, other in sheet.risks { i == at or other != risk }
    filter_sum(sheet.risks, other => other != risk, other => extra(seed, other, tasks, trial))
    sum_differs_at(
      sheet.risks,
      at,
      other => extra(seed, other, tasks, trial),
      other => if other != risk { extra(seed, other, tasks, trial) } else { 0 },
    )
  }
}

proof fn feature_is_as_it_stands(sheet: Sheet, feature: Feature) {
  require sheet.features.has(feature)

  claim tasks_if(sheet, feature, feature.is_on)
    == sheet.tasks.filter(task => is_wanted(task, sheet.features))

  prove every other in sheet.features { other.name != feature.name or other == feature }
}

proof fn feature_adds_its_tasks(sheet: Sheet, feature: Feature, own: [Task]) {
  require own == sheet.tasks.filter(task => task.feature == feature.name)

  claim every trial in 0..sheet.terms.trials {
    total(sheet.terms.seed, tasks_if(sheet, feature, true), sheet.risks, trial)
      == total(sheet.terms.seed, tasks_if(sheet, feature, false), sheet.risks, trial)
        + total(sheet.terms.seed, own, sheet.risks, trial)
  } by {
    feature_splits_a_trial(sheet, feature, own, trial)
  }
}

proof fn feature_splits_a_trial(sheet: Sheet, feature: Feature, own: [Task], trial: Size) {
  require own == sheet.tasks.filter(task => task.feature == feature.name)

  claim total(sheet.terms.seed, tasks_if(sheet, feature, true), sheet.risks, trial)
    == total(sheet.terms.seed, tasks_if(sheet, feature, false), sheet.risks, trial)
      + total(sheet.terms.seed, own, sheet.risks, trial)

  (seed, off, on) =
    (sheet.terms.seed, tasks_if(sheet, feature, false), tasks_if(sheet, feature, true))
  feature_splits_a_sum(sheet, feature, task => drawn(seed, task, trial).units)
  prove every risk in sheet.risks {
    extra(seed, risk, on, trial) == extra(seed, risk, off, trial) + extra(seed, risk, own, trial)
  } by {
    feature_splits_a_sum(sheet, feature, task => growth(seed, risk, task, trial))
  }
}

proof fn feature_splits_a_sum(sheet: Sheet, feature: Feature, amount: fn(Task) -> Int) {
  claim tasks_if(sheet, feature, true).sum(amount)
    == tasks_if(sheet, feature, false).sum(amount)
      + sheet.tasks.filter(task => task.feature == feature.name).sum(amount)
}
