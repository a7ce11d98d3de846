// The options that a client can choose among, and the whole project's effort with any pick of them.
import ./quote { project_totals }
import ./sheet { Days, Feature, Sheet }
import ./trials { Trials, plus }

pub const max_options = 10

// A set of options, with a bit for each one's position. So n options have the picks 0 to 2^n - 1.
pub type Pick = Int where 0 <= it < 1 << max_options
pub type OptionPosition = Int where 0 <= it < max_options

pub const no_options: Pick = 0

pub fn has_option(pick: Pick, at: OptionPosition) -> Bool { (pick & (1 << at)) != 0 }

// Adds the option if the pick lacks it, and otherwise takes it out.
pub fn toggled(pick: Pick, at: OptionPosition) -> Pick { pick ^ (1 << at) }

pub data TooManyOptions { count: Size }

pub fn TooManyOptions.message(self) -> LogLine {
  "an offer can have ten options at most, and this sheet has {@count}"
}

// The trials are run once for the base and once for each option. A pick's totals are sums of those.
pub type Picks {
  pub readonly sheet: Sheet,
  // These are sorted by name.
  pub readonly options: List<Feature>,
  base_totals: List<Days>,
  option_totals: List<List<Days>>,
}

pub fn Picks.of(sheet: Sheet) -> Picks {
  options = options_of(sheet)
  if options.size > max_options { fail TooManyOptions { count: options.size } }
  option_totals =
    options.map(option => Trials.of(sheet.terms).totals(sheet.tasks_of(option), sheet.risks))
  Picks { sheet, options, base_totals: project_totals(sheet), option_totals }
}

fn options_of(sheet: Sheet) -> List<Feature> {
  offered = sheet.features.filter(feature => {
    not feature.is_on and feature.offer_when_off and not sheet.tasks_of(feature).is_empty()
  })

  offered.sorted_by(feature => feature.name[..])
}

pub fn Picks.count(self) -> Size { 1 << @options.size }

// The effort of the base and the picked options together, in each trial.
pub fn Picks.totals(self, pick: Pick) -> List<Days> {
  var totals = copy @base_totals
  for at, added in @option_totals {
    if has_option(pick, at) { totals = plus(totals, added) }
  }

  totals
}
