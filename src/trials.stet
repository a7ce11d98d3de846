// The random trials. Each list here has one figure for each trial, in the trials' order.
//
// No generator is passed from row to row. A random number depends only on the seed, the row's name
// and the trial's number, and sums are exact. So row order can't matter, and two versions of a
// sheet are compared on the same luck.
import random
import sha256
import ./sheet { Days, Estimate, Impact, Percent, Risk, Seed, Task, TaskDays, Terms, TrialCount }

pub data Trials { seed: Seed, count: TrialCount }

pub fn Trials.of(terms: Terms) -> Trials { Trials { seed: terms.seed, count: terms.trials } }

// The effort of all these tasks, with what the risks add to them.
pub fn Trials.totals(self, tasks: [Task], risks: [Risk]) -> List<Days> {
  var totals = List.filled(@count, Days(0))
  for task in tasks { totals = plus(totals, @efforts(task)) }
  for risk in risks { totals = plus(totals, @extras(risk, tasks)) }
  totals
}

// What one risk adds to these tasks. It's rolled once in each trial, for all of them.
pub fn Trials.extras(self, risk: Risk, tasks: [Task]) -> List<Days> {
  var at_stake = List.filled(@count, Days(0))
  for task in tasks {
    if task.risks.has(risk.name) { at_stake = plus(at_stake, @overruns(task, risk.impact)) }
  }

  key = row_key(@seed, risk.name, :risk)
  List.filled_by(@count, trial => if strikes(risk.chance, roll(key, trial)) {
    at_stake[trial]
  } else {
    0
  })
}

// A task's effort before any risk.
fn Trials.efforts(self, task: Task) -> List<Days> {
  key = row_key(@seed, task.name, :task)
  List.filled_by(@count, trial => triangular(task.days, roll(key, trial)))
}

// What a task would grow by, if a risk with this impact struck in every trial.
fn Trials.overruns(self, task: Task, impact: Impact) -> List<Days> {
  key = row_key(@seed, task.name, :task)
  List.filled_by(@count, trial => overrun(triangular(task.days, roll(key, trial)), impact))
}

pub fn plus(left: [Days], right: [Days]) -> List<Days> {
  require left.size == right.size

  List.filled_by(left.size, trial => left[trial] + right[trial])
}

pub fn minus(left: [Days], right: [Days]) -> List<Days> {
  require left.size == right.size

  List.filled_by(left.size, trial => left[trial] - right[trial])
}

// A task and a risk that have the same name use different bytes of its hash.
table Roller | hash_offset: u8 {
  task       | 0
  risk       | 8
}

fn row_key(seed: Seed, name: Str, roller: Roller) -> u64 {
  roll(sha256.sha256(name).load_le64(roller.hash_offset), seed)
}

// Returns 64 random bits.
fn roll(key: u64, index: Int) -> u64 {
  var rng = random.stream(key, index)
  rng.next()
}

fn strikes(chance: Percent, bits: u64) -> Bool { Int(bits % 100) < chance }

// Draws from the triangular distribution by Stein and Keblis's "minmax" method, which weighs the
// larger and the smaller of two uniform numbers. It needs no floats, so every machine agrees.
fn triangular(days: Estimate, bits: u64) -> TaskDays {
  claim days.low <= result <= days.high

  first = Int(bits / one)
  second = Int(bits % one)
  rise = (days.likely - days.low).units * max(first, second)
  fall = (days.high - days.likely).units * min(first, second)
  days.low + Days.units((rise + fall + one / 2) / one)
}

// The uniform numbers in `triangular` are fractions of this.
const one = 1 << 32

// Rounds to the nearest hundredth of a day.
fn overrun(effort: TaskDays, impact: Impact) -> Days {
  Days.units((effort.units * impact + 50) / 100)
}
