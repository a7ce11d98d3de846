// The options that a client can choose among, and the whole project's effort with any pick of them.
part proofs/picks

import ./alphabet { sort_key }
import ./price { Price }
import ./quote { Quote, project_totals }
import ./sheet { Days, Feature, Name, Sheet, Task, is_wanted }
import ./trials { Trials, plus }
import ./work { Work }

pub const max_options = 10

// A set of options, with a bit for each one's position. So n options have the picks 0 to 2^n - 1.
pub type Pick = Int where 0 <= it < 1 << max_options
pub type OptionPosition = Int where 0 <= it < max_options

pub const no_options: Pick = 0

pub fn has_option(pick: Pick, at: OptionPosition) -> Bool { (pick & (1 << at)) != 0 }

// Adds the option if the pick lacks it, and otherwise takes it out.
pub fn toggled(pick: Pick, at: OptionPosition) -> Pick { pick ^ (1 << at) }

pub data TooManyOptions { count: Size }

pub fn TooManyOptions.message(self) -> LogLine {
  "an offer can have ten options at most, and this sheet has {@count}"
}

// The trials are run once for the base and once for each option. A pick's totals are sums of those.
pub type Picks {
  pub readonly sheet: Sheet,
  // These are sorted by name.
  pub readonly options: List<Feature>,
  base_totals: List<Days>,
  option_totals: List<List<Days>>,
}
  claim @options.size <= max_options and are_options_of(@sheet, @options)
  claim Work.of(@sheet).has_totals(@base_totals)
  claim @option_totals.size == @options.size and every at, option in @options {
    Work.of_feature(@sheet, option).has_totals(@option_totals[at])
  }

spec fn is_option(sheet: Sheet, feature: Feature) -> Bool {
  not feature.is_on
    and feature.offer_when_off
    and any task in sheet.tasks { task.feature == feature.name }
}

// Each of the sheet's options is listed once, and nothing else is.
spec fn are_options_of(sheet: Sheet, options: [Feature]) -> Bool {
  is_permutation(options, sheet.features.filter(feature => is_option(sheet, feature)))
}

// What the firm has to build for a client with this pick.
pub spec fn Picks.work(self, pick: Pick) -> Work { work_with(@sheet, @options, pick) }

spec fn work_with(sheet: Sheet, options: [Feature], pick: Pick) -> Work {
  tasks = sheet.tasks.filter(task => {
    is_wanted(task, sheet.features) or is_picked(task.feature, options, pick)
  })

  Work { ..Work.of(sheet), tasks }
}

spec fn is_picked(name: Name?, options: [Feature], pick: Pick) -> Bool {
  any at, option in options {
    at < max_options and has_option(pick, at) and name == option.name
  }
}

pub fn Picks.of(sheet: Sheet) -> Picks {
  claim fails == (sheet.features.count(feature => is_option(sheet, feature)) > 10)
  claim if succeeds { result.sheet == sheet }

  options = options_of(sheet)
  if options.size > max_options { fail TooManyOptions { count: options.size } }
  option_totals =
    options.map(option => Trials.of(sheet.terms).totals(sheet.tasks_of(option), sheet.risks))
  Picks { sheet, options, base_totals: project_totals(sheet), option_totals }
}

fn options_of(sheet: Sheet) -> List<Feature> {
  claim are_options_of(sheet, result)

  offered = sheet.features.filter(feature => {
    not feature.is_on and feature.offer_when_off and not sheet.tasks_of(feature).is_empty()
  })

  // Without these steps, the proof needs the prover's longer search.
  prove every feature in sheet.features {
    sheet.tasks_of(feature).is_empty() == every task in sheet.tasks { task.feature != feature.name }
  }

  prove offered == sheet.features.filter(feature => is_option(sheet, feature))
  offered.sorted_by(feature => sort_key(feature.name))
}

pub fn Picks.count(self) -> Size {
  claim 1 <= result <= 1 << max_options

  1 << @options.size
}

// The effort of the base and the picked options together, in each trial.
pub fn Picks.totals(self, pick: Pick) -> List<Days> {
  claim @work(pick).has_totals(result)

  var totals = copy @base_totals
  for at, added in @option_totals {
    invariant work_with(@sheet, @options[..at], pick).has_totals(totals)

    proof option_adds_its_tasks(self, pick, at)
    if has_option(pick, at) { totals = plus(totals, added) }
  }

  totals
}

// The pick's quoted price.
pub fn Picks.price(self, pick: Pick) -> Price {
  claim @work(pick).has_price(result.net)

  Price.of(@sheet.terms, @totals(pick))
}

// Each pick's price, at the position that's its number.
pub fn Picks.prices(self) -> List<Price> {
  claim result.size == @count()
  claim every pick in 0..@count() { result[pick] == @price(pick) }
  claim every pick in 0..@count() { @work(pick).has_price(result[pick].net) }

  List.filled_by(@count(), pick => @price(pick))
}
