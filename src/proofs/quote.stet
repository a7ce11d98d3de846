// How the quotes of two sheets compare.
part of quote

pub proof fn order_changes_no_price(a: Sheet, b: Sheet) {
  require a.terms == b.terms
  require is_permutation(a.tasks, b.tasks), is_permutation(a.risks, b.risks)
  require is_permutation(a.features, b.features)

  claim project_totals(a) == project_totals(b)
  claim Quote.of(a).price == Quote.of(b).price

  // Both sheets include the same tasks, so each trial adds up the same numbers.
  prove is_permutation(a.included_tasks(), b.included_tasks())
  prove every trial in 0..a.terms.trials {
    total(a.terms.seed, a.included_tasks(), a.risks, trial)
      == total(a.terms.seed, b.included_tasks(), b.risks, trial)
  } by {
    order_changes_no_total(
      a.terms.seed,
      a.included_tasks(),
      b.included_tasks(),
      a.risks,
      b.risks,
      trial,
    )
  }
}

// Nor does row order change what any risk or feature adds, or what the risks add together.
pub proof fn order_changes_no_amount(a: Sheet, b: Sheet) {
  require a.terms == b.terms
  require is_permutation(a.tasks, b.tasks), is_permutation(a.risks, b.risks)
  require is_permutation(a.features, b.features)

  claim have_same_amounts(Quote.of(a), Quote.of(b))

  (first, second) = (Work.of(a), Work.of(b))
  work.reordered_sheet(a, b)
  if Quote.of(a) returns one and Quote.of(b) returns other {
    net = one.price.net
    work.any_order_has_one_price(first, net, second, other.price.net)
    work.any_order_has_one_price(
      first.riskless(),
      net - one.risk_reserve,
      second.riskless(),
      net - other.risk_reserve,
    )

    prove every x in one.risks {
      every y in other.risks {
        if x.risk == y.risk { x.adds == y.adds }
      }
    } by {
      permutation_filter(a.risks, b.risks, risk => risk != x.risk)
      work.any_order_has_one_price(
        first.without(x.risk),
        net - x.adds,
        second.without(x.risk),
        net - y.adds,
      )
    }

    prove every x in one.features {
      every y in other.features {
        if x.feature == y.feature { x.adds == y.adds }
      }
    } by {
      work.any_order_has_one_price(
        Work.switched(a, x.feature, not x.feature.is_on),
        price_if_switched(x, net),
        Work.switched(b, x.feature, not x.feature.is_on),
        price_if_switched(y, net),
      )
    }
  }
}

spec fn have_same_amounts(one: Quote, other: Quote) -> Bool {
  one.risk_reserve == other.risk_reserve
    and one.risks.all(x => other.risks.all(y => x.risk != y.risk or x.adds == y.adds))
    and one.features.all(x => other.features.all(y => x.feature != y.feature or x.adds == y.adds))
}

// Setting a risk's chance to 0 lowers the net price by just what that risk was said to add.
pub proof fn ruling_out_a_risk_saves_what_it_adds(sheet: Sheet, ruled_out: Sheet, at: Size) {
  require at < sheet.risks.size
  require ruled_out.terms == sheet.terms,
    ruled_out.tasks == sheet.tasks,
    ruled_out.features == sheet.features
  require ruled_out.risks == sheet.risks.with_item_at(at, Risk { ..sheet.risks[at], chance: 0 })

  claim every cost in Quote.of(sheet).risks {
    if cost.risk == sheet.risks[at] {
      cost.adds == Quote.of(sheet).price.net - Quote.of(ruled_out).price.net
    }
  }

  risk = sheet.risks[at]
  (safer, harmless) = (Work.of(sheet).without(risk), Work.of(ruled_out))
  work.risk_adds_its_extra(sheet, risk)
  prove harmless.tasks == safer.tasks
  prove every trial in 0..sheet.terms.trials { safer.effort(trial) == harmless.effort(trial) }
  if Quote.of(sheet) returns quote and Quote.of(ruled_out) returns lower {
    prove every cost in quote.risks {
      if cost.risk == risk { quote.price.net - cost.adds == lower.price.net }
    } by {
      work.same_effort_has_one_price(safer, quote.price.net - cost.adds, harmless, lower.price.net)
    }
  }
}

// So does deleting it.
pub proof fn deleting_a_risk_saves_what_it_adds(sheet: Sheet, deleted: Sheet, at: Size) {
  require at < sheet.risks.size
  require changed(sheet, :remove(:risk, at)) returns after and after == deleted

  claim every cost in Quote.of(sheet).risks {
    if cost.risk == sheet.risks[at] {
      cost.adds == Quote.of(sheet).price.net - Quote.of(deleted).price.net
    }
  }

  risk = sheet.risks[at]
  (safer, left) = (Work.of(sheet).without(risk), Work.of(deleted))
  work.deleting_a_risk_spares_the_others(sheet, deleted, at)
  if Quote.of(sheet) returns quote and Quote.of(deleted) returns lower {
    prove every cost in quote.risks {
      if cost.risk == risk { quote.price.net - cost.adds == lower.price.net }
    } by {
      work.same_effort_has_one_price(safer, quote.price.net - cost.adds, left, lower.price.net)
    }
  }
}

// Switching a feature moves the net price by just what it's said to add, before and afterward.
pub proof fn switching_a_feature_moves_what_it_adds(off: Sheet, on: Sheet, at: Size) {
  require at < off.features.size, not off.features[at].is_on
  require on.terms == off.terms, on.tasks == off.tasks, on.risks == off.risks
  require on.features == off.features.with_item_at(at, Feature { ..off.features[at], is_on: true })

  claim Quote.of(off).features[at].adds == Quote.of(on).price.net - Quote.of(off).price.net
  claim Quote.of(on).features[at].adds == Quote.of(on).price.net - Quote.of(off).price.net

  (low, high) = (Quote.of(off).price.net, Quote.of(on).price.net)
  (less, more) = (Work.of(off), Work.of(on))

  // Each sheet's work, with this feature switched, is the other's work as it stands.
  work.feature_left_alone(off, off.features[at])

  // That goes both ways.
  work.feature_left_alone(on, on.features[at])
  prove every task in off.tasks {
    task.feature == off.features[at].name
      or is_wanted(task, off.features) == is_wanted(task, on.features)
  }

  prove Work.switched(off, off.features[at], true) == more
  prove Work.switched(on, on.features[at], false) == less
  work.same_effort_has_one_price(more, low + Quote.of(off).features[at].adds, more, high)
  work.same_effort_has_one_price(less, high - Quote.of(on).features[at].adds, less, low)
}
