// The random trials. Each list here has one figure for each trial, in the trials' order.
//
// No generator is passed from row to row. A random number depends only on the seed, the row's name
// and the trial's number, and sums are exact. So row order can't matter, and two versions of a
// sheet are compared on the same luck.
import random
import sha256
import ./rounding { is_rounded_percent }
import ./sheet { Days, Estimate, Impact, Percent, Risk, Seed, Task, TaskDays, Terms, TrialCount }

pub data Trials { seed: Seed, count: TrialCount }

pub fn Trials.of(terms: Terms) -> Trials { Trials { seed: terms.seed, count: terms.trials } }

// A task's effort in one trial before any risk.
pub spec fn drawn(seed: Seed, task: Task, trial: Size) -> TaskDays {
  triangular(task.days, roll(row_key(seed, task.name, :task), trial))
}

// This doesn't depend on any task, so a risk can't strike one of its tasks and spare another.
pub spec fn struck(seed: Seed, risk: Risk, trial: Size) -> Bool {
  strikes(risk.chance, roll(row_key(seed, risk.name, :risk), trial))
}

// These three are in hundredths of a day.
pub spec fn growth(seed: Seed, risk: Risk, task: Task, trial: Size) -> Int {
  claim result >= 0
  claim if task.risks.has(risk.name) {
    is_rounded_percent(result, drawn(seed, task, trial).units, risk.impact)
  } else {
    result == 0
  }

  if task.risks.has(risk.name) { overrun(drawn(seed, task, trial), risk.impact).units } else { 0 }
}

pub spec fn extra(seed: Seed, risk: Risk, tasks: [Task], trial: Size) -> Int {
  claim result >= 0

  if struck(seed, risk, trial) { tasks.sum(task => growth(seed, risk, task, trial)) } else { 0 }
}

pub spec fn total(seed: Seed, tasks: [Task], risks: [Risk], trial: Size) -> Int {
  claim result >= 0

  tasks.sum(task => drawn(seed, task, trial).units)
    + risks.sum(risk => extra(seed, risk, tasks, trial))
}

// The effort of all these tasks, with what the risks add to them.
pub fn Trials.totals(self, tasks: [Task], risks: [Risk]) -> List<Days> {
  claim result.size == @count
  claim every trial in 0..@count { result[trial].units == total(@seed, tasks, risks, trial) }

  var totals = List.filled(@count, Days(0))
  for at, task in tasks {
    invariant every trial in 0..@count {
      totals[trial].units == total(@seed, tasks[..at], [], trial)
    }

    totals = plus(totals, @efforts(task))
  }

  for at, risk in risks {
    invariant every trial in 0..@count {
      totals[trial].units == total(@seed, tasks, risks[..at], trial)
    }

    // This runs for each feature's own tasks too, and most risks touch none of those.
    if tasks.any(task => task.risks.has(risk.name)) { totals = plus(totals, @extras(risk, tasks)) }
  }

  totals
}

// What one risk adds to these tasks. It's rolled once in each trial, for all of them.
pub fn Trials.extras(self, risk: Risk, tasks: [Task]) -> List<Days> {
  claim result.size == @count
  claim every trial in 0..@count { result[trial].units == extra(@seed, risk, tasks, trial) }

  var at_stake = List.filled(@count, Days(0))
  for at, task in tasks {
    invariant every trial in 0..@count {
      at_stake[trial].units == tasks[..at].sum(done => growth(@seed, risk, done, trial))
    }

    if task.risks.has(risk.name) { at_stake = plus(at_stake, @overruns(task, risk.impact)) }
  }

  key = row_key(@seed, risk.name, :risk)
  List.filled_by(@count, trial => if strikes(risk.chance, roll(key, trial)) {
    at_stake[trial]
  } else {
    0
  })
}

// A task's effort before any risk.
fn Trials.efforts(self, task: Task) -> List<Days> {
  key = row_key(@seed, task.name, :task)
  List.filled_by(@count, trial => triangular(task.days, roll(key, trial)))
}

// What a task would grow by, if a risk with this impact struck in every trial.
fn Trials.overruns(self, task: Task, impact: Impact) -> List<Days> {
  key = row_key(@seed, task.name, :task)
  List.filled_by(@count, trial => overrun(triangular(task.days, roll(key, trial)), impact))
}

pub fn plus(left: [Days], right: [Days]) -> List<Days> {
  require left.size == right.size

  List.filled_by(left.size, trial => left[trial] + right[trial])
}

pub fn minus(left: [Days], right: [Days]) -> List<Days> {
  require left.size == right.size

  List.filled_by(left.size, trial => left[trial] - right[trial])
}

// A task and a risk that have the same name use different bytes of its hash.
table Roller | hash_offset: u8 {
  task       | 0
  risk       | 8
}

fn row_key(seed: Seed, name: Str, roller: Roller) -> u64 {
  roll(sha256.sha256(name).load_le64(roller.hash_offset), seed)
}

// Returns 64 random bits.
fn roll(key: u64, index: Int) -> u64 {
  var rng = random.stream(key, index)
  rng.next()
}

fn strikes(chance: Percent, bits: u64) -> Bool {
  claim if chance == 0 { not result }
  claim if chance == 100 { result }

  Int(bits % 100) < chance
}

// Of each hundred values that a roll can have, exactly `chance` strike. That rolls are spread
// evenly over their values is only tested.
pub proof fn strikes_by_its_chance(chance: Percent, first: u64) {
  require first % 100 == 0, first + 99 < 1 << 64

  claim range_list(0, 100).count(step => strikes(chance, u64(first + step))) == chance

  prove every n in 0..=100 {
    range_list(0, n).count(step => step < chance) == min(n, chance)
  }
}

// Draws from the triangular distribution by Stein and Keblis's "minmax" method, which weighs the
// larger and the smaller of two uniform numbers. It needs no floats, so every machine agrees.
fn triangular(days: Estimate, bits: u64) -> TaskDays {
  claim days.low <= result <= days.high

  first = Int(bits / one)
  second = Int(bits % one)
  rise = (days.likely - days.low).units * max(first, second)
  fall = (days.high - days.likely).units * min(first, second)
  days.low + Days.units((rise + fall + one / 2) / one)
}

// The uniform numbers in `triangular` are fractions of this.
const one = 1 << 32

// Rounds to the nearest hundredth of a day.
fn overrun(effort: TaskDays, impact: Impact) -> Days {
  claim is_rounded_percent(result.units, effort.units, impact)

  Days.units((effort.units * impact + 50) / 100)
}

pub proof fn order_changes_no_total(
  seed: Seed,
  tasks: [Task],
  other_tasks: [Task],
  risks: [Risk],
  other_risks: [Risk],
  trial: Size,
) {
  require is_permutation(tasks, other_tasks), is_permutation(risks, other_risks)

  claim total(seed, tasks, risks, trial) == total(seed, other_tasks, other_risks, trial)

  permutation_sum(tasks, other_tasks, task => drawn(seed, task, trial).units)
}
