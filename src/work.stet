// What it means for some work to have a price. The claims on a quote are stated in these terms, and
// none of this is built into the program.
import ./changes { unmarked }
import ./sheet { DayRate, Days, Feature, Risk, Seed, Sheet, Task, Terms, is_wanted }
import ./spread { is_percentile }
import ./trials { drawn, extra, growth, order_changes_no_total, total }

// Some tasks to pay for, and the risks that may strike them.
pub spec data Work { terms: Terms, tasks: List<Task>, risks: List<Risk> }

pub spec fn Work.of(sheet: Sheet) -> Work {
  tasks = sheet.tasks.filter(task => is_wanted(task, sheet.features))
  Work { terms: sheet.terms, tasks, risks: sheet.risks }
}

// The sheet's work if this feature were on or off, and the others stayed as they are.
pub spec fn Work.switched(sheet: Sheet, feature: Feature, is_on: Bool) -> Work {
  tasks = sheet.tasks.filter(task => {
    if task.feature == feature.name { is_on } else { is_wanted(task, sheet.features) }
  })

  Work { ..Work.of(sheet), tasks }
}

// This feature's tasks alone.
pub spec fn Work.of_feature(sheet: Sheet, feature: Feature) -> Work {
  Work { ..Work.of(sheet), tasks: sheet.tasks.filter(task => task.feature == feature.name) }
}

pub spec fn Work.without(self, risk: Risk) -> Work {
  Work { ..self, risks: @risks.filter(other => other != risk) }
}

pub spec fn Work.riskless(self) -> Work { Work { ..self, risks: [] } }

// In hundredths of a day.
pub spec fn Work.effort(self, trial: Size) -> Int { total(@terms.seed, @tasks, @risks, trial) }

pub spec fn Work.has_totals(self, totals: [Days]) -> Bool {
  totals.size == @terms.trials
    and every trial in 0..@terms.trials { totals[trial].units == @effort(trial) }
}

// This net price, in grosze, pays for that much effort.
pub spec fn pays_for(net: Int, effort: Days, day_rate: DayRate) -> Bool {
  effort.units * day_rate.units <= net * 100
}

pub spec fn Work.paid_trials(self, net: Int) -> Int {
  range_list(0, @terms.trials).count(trial => @effort(trial) * @terms.day_rate.units <= net * 100)
}

// This net price pays for all of the work in at least the chosen share of the trials.
pub spec fn Work.is_covered_by(self, net: Int) -> Bool {
  @terms.confidence * @terms.trials <= 100 * @paid_trials(net)
}

// This is the least net price that pays for all of the work in the chosen share of the trials.
pub spec fn Work.has_price(self, net: Int) -> Bool {
  claim if result { net >= 0 }

  100 * @paid_trials(net - 1) < @terms.confidence * @terms.trials <= 100 * @paid_trials(net)
}

pub proof fn percentile_gives_price(work: Work, totals: [Days], effort: Days, net: Int) {
  require work.has_totals(totals), is_percentile(effort, totals, work.terms.confidence)
  require pays_for(net, effort, work.terms.day_rate)
  require not pays_for(net - 1, effort, work.terms.day_rate)

  claim work.has_price(net)

  rate = work.terms.day_rate

  // The price pays for each trial up to that effort.
  counts_paid_trials(work, totals, net)
  prove totals.count(needed => needed <= effort)
    <= totals.count(needed => pays_for(net, needed, rate))

  // A grosz less pays for too few.
  counts_paid_trials(work, totals, net - 1)

  // It only pays for those below that effort.
  prove totals.count(needed => pays_for(net - 1, needed, rate))
    <= totals.count(needed => needed < effort)
}

pub proof fn counts_paid_trials(work: Work, totals: [Days], net: Int) {
  require work.has_totals(totals)

  claim work.paid_trials(net) == totals.count(needed => pays_for(net, needed, work.terms.day_rate))
}

pub proof fn a_higher_price_covers(work: Work, net: Int, higher: Int) {
  require work.has_price(net), net <= higher

  claim work.is_covered_by(higher)
}

pub proof fn more_work_never_costs_less(less: Work, low: Int, more: Work, high: Int) {
  require less.terms == more.terms, less.has_price(low), more.has_price(high)
  require every trial in 0..less.terms.trials { less.effort(trial) <= more.effort(trial) }

  claim low <= high

  prove if high < low { more.paid_trials(high) <= less.paid_trials(low - 1) }
}

pub proof fn same_effort_has_one_price(work: Work, net: Int, other: Work, other_net: Int) {
  require work.terms == other.terms, work.has_price(net), other.has_price(other_net)
  require every trial in 0..work.terms.trials { work.effort(trial) == other.effort(trial) }

  claim net == other_net

  more_work_never_costs_less(work, net, other, other_net)
  more_work_never_costs_less(other, other_net, work, net)
}

pub proof fn any_order_has_one_price(work: Work, net: Int, other: Work, other_net: Int) {
  require work.terms == other.terms, work.has_price(net), other.has_price(other_net)
  require is_permutation(work.tasks, other.tasks), is_permutation(work.risks, other.risks)

  claim net == other_net

  prove every trial in 0..work.terms.trials { work.effort(trial) == other.effort(trial) } by {
    order_changes_no_total(work.terms.seed, work.tasks, other.tasks, work.risks, other.risks, trial)
  }

  same_effort_has_one_price(work, net, other, other_net)
}

pub proof fn reordered_sheet(a: Sheet, b: Sheet) {
  require is_permutation(a.tasks, b.tasks), is_permutation(a.features, b.features)

  claim is_permutation(Work.of(a).tasks, Work.of(b).tasks)
  claim every feature: Feature {
    is_permutation(
      Work.switched(a, feature, not feature.is_on).tasks,
      Work.switched(b, feature, not feature.is_on).tasks,
    )
  }
}

pub proof fn risks_never_lower_a_price(work: Work, net: Int, riskless: Int) {
  require work.has_price(net), work.riskless().has_price(riskless)

  claim riskless <= net

  more_work_never_costs_less(work.riskless(), riskless, work, net)
}

pub proof fn risk_adds_its_extra(sheet: Sheet, risk: Risk) {
  require sheet.risks.has(risk)

  spec work = Work.of(sheet)
  claim every trial: Size {
    work.effort(trial)
      == work.without(risk).effort(trial) + extra(sheet.terms.seed, risk, work.tasks, trial)
  }

  if sheet.risks.find(risk) is some(at) {
    prove work.without(risk).risks == sheet.risks.without(at)
  }
}

pub proof fn deleting_a_risk_spares_the_others(sheet: Sheet, deleted: Sheet, at: Size) {
  require at < sheet.risks.size, deleted.risks == sheet.risks.without(at)
  require deleted.tasks == sheet.tasks.map(task => unmarked(task, sheet.risks[at].name))
  require deleted.terms == sheet.terms, deleted.features == sheet.features

  spec seed = sheet.terms.seed
  spec before = Work.of(sheet)
  spec after = Work.of(deleted)
  claim every trial: Size {
    after.effort(trial) == before.without(sheet.risks[at]).effort(trial)
  } by {
    same_amounts_have_one_sum(sheet, deleted, task => drawn(seed, task, trial).units)
    prove every risk in deleted.risks {
      extra(seed, risk, after.tasks, trial) == extra(seed, risk, before.tasks, trial)
    } by {
      other_risks_have_other_names(sheet, at)
      unmarking_spares_another_risk(sheet, deleted, sheet.risks[at], risk, trial)
    }

    sum_same(
      deleted.risks,
      risk => extra(seed, risk, after.tasks, trial),
      risk => extra(seed, risk, before.tasks, trial),
    )
    sum_without(sheet.risks, at, risk => extra(seed, risk, before.tasks, trial))
    prove before.effort(trial)
      == after.effort(trial) + extra(seed, sheet.risks[at], before.tasks, trial)
  }

  risk_adds_its_extra(sheet, sheet.risks[at])
}

proof fn unmarking_spares_another_risk(
  sheet: Sheet,
  after: Sheet,
  gone: Risk,
  kept: Risk,
  trial: Size,
) {
  require kept.name != gone.name, after.features == sheet.features
  require after.tasks == sheet.tasks.map(task => unmarked(task, gone.name))

  spec seed = sheet.terms.seed
  claim extra(seed, kept, Work.of(after).tasks, trial)
    == extra(seed, kept, Work.of(sheet).tasks, trial)

  same_amounts_have_one_sum(sheet, after, task => growth(seed, kept, task, trial))
}

proof fn other_risks_have_other_names(sheet: Sheet, at: Size) {
  require at < sheet.risks.size

  claim every other in sheet.risks.without(at) { other.name != sheet.risks[at].name }
}

proof fn same_amounts_have_one_sum(a: Sheet, b: Sheet, amount: fn(Task) -> Int) {
  require a.features == b.features, a.tasks.size == b.tasks.size
  require every at, task in a.tasks {
    task.feature == b.tasks[at].feature and amount(task) == amount(b.tasks[at])
  }

  claim Work.of(a).tasks.sum(amount) == Work.of(b).tasks.sum(amount)
}

pub proof fn feature_left_alone(sheet: Sheet, feature: Feature) {
  require sheet.features.has(feature)

  claim Work.switched(sheet, feature, feature.is_on) == Work.of(sheet)

  prove every other in sheet.features { other.name != feature.name or other == feature }
}

pub proof fn feature_adds_its_tasks(sheet: Sheet, feature: Feature) {
  spec own = Work.of_feature(sheet, feature)
  spec off = Work.switched(sheet, feature, false)
  spec on = Work.switched(sheet, feature, true)
  claim every trial: Size { on.effort(trial) == off.effort(trial) + own.effort(trial) }

  efforts_add_up(
    sheet,
    task => if task.feature == feature.name { false } else { is_wanted(task, sheet.features) },
    task => task.feature == feature.name,
    task => if task.feature == feature.name { true } else { is_wanted(task, sheet.features) },
  )
}

// Two sets of tasks that don't overlap take the sum of their efforts, whatever risks they share.
pub proof fn efforts_add_up(
  sheet: Sheet,
  is_first: fn(Task) -> Bool,
  is_second: fn(Task) -> Bool,
  is_either: fn(Task) -> Bool,
) {
  require every task in sheet.tasks {
    is_either(task) == (is_first(task) or is_second(task))
      and not (is_first(task) and is_second(task))
  }

  spec seed = sheet.terms.seed
  spec first = sheet.tasks.filter(is_first)
  spec second = sheet.tasks.filter(is_second)
  spec both = sheet.tasks.filter(is_either)
  claim every trial: Size {
    total(seed, both, sheet.risks, trial)
      == total(seed, first, sheet.risks, trial) + total(seed, second, sheet.risks, trial)
  } by {
    sums_add_up(sheet.tasks, is_first, is_second, is_either, task => drawn(seed, task, trial).units)
    prove every risk in sheet.risks {
      extra(seed, risk, both, trial)
        == extra(seed, risk, first, trial) + extra(seed, risk, second, trial)
    } by {
      sums_add_up(
        sheet.tasks,
        is_first,
        is_second,
        is_either,
        task => growth(seed, risk, task, trial),
      )
    }
  }
}

proof fn sums_add_up(
  tasks: [Task],
  is_first: fn(Task) -> Bool,
  is_second: fn(Task) -> Bool,
  is_either: fn(Task) -> Bool,
  amount: fn(Task) -> Int,
) {
  require every task in tasks {
    is_either(task) == (is_first(task) or is_second(task))
      and not (is_first(task) and is_second(task))
  }

  claim tasks.filter(is_either).sum(amount)
    == tasks.filter(is_first).sum(amount) + tasks.filter(is_second).sum(amount)
}
