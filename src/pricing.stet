// Prices the client's offer, so that the sum for any pick of options pays for all of its work.
part proofs/pricing

import ./alphabet { sort_key }
import ./grosze { Grosze }
import ./numbers { money }
import ./offer { Charge, Item, Offer, Option }
import ./picks { OptionPosition, Pick, Picks, has_option, max_options, no_options, toggled }
import ./price { Price, net_price }
import ./rounding { is_rounded_percent }
import ./sheet { Confidence, Feature, Name, RoundingStep, Sheet, Task, Terms }
import ./warning { Warning }
import ./work

// An offer, with what only the firm may know about it.
pub type Pricing {
  pub readonly offer: Offer,
  pub readonly options: List<PricedOption>,
  // That of the first pick whose quote would have one.
  pub readonly warning: Warning?,
  picks: Picks,
}
  claim @offer.options == @options.map(option => option.for_client())
  claim @offer.options.size == @picks.options.size
  claim pays_for_every_pick(@offer, @picks)
  claim keeps_list_prices(@offer, @picks.sheet)

// An option as the firm sees it, with its calculated price and any list price.
pub type PricedOption {
  pub readonly name: Name,
  tasks: List<Name>,
  pub readonly calculated: Charge,
  pub readonly listed: Charge?,
}

// What the option is offered at.
pub fn PricedOption.charge(self) -> Charge { @listed else @calculated }

fn PricedOption.for_client(self) -> Option {
  claim result.name == @name and result.item.charge == @charge()

  Option { name: @name, item: Item { tasks: @tasks, charge: @charge() } }
}

// A client who has been told a feature's list price never finds another price under its name.
spec fn keeps_list_prices(offer: Offer, sheet: Sheet) -> Bool {
  every option in offer.options {
    every feature in sheet.features {
      if feature.name == option.name and feature.list_price is some(listed) {
        option.item.charge.net == listed.units
      }
    }
  }
}

// Whichever options a client picks, the firm doesn't lose money in more trials than it chose to.
spec fn pays_for_every_pick(offer: Offer, all: Picks) -> Bool {
  every pick in 0..all.count() { all.work(pick).is_covered_by(net_total(offer, pick)) }
}

// What a client gets by adding up the offer's net prices.
spec fn net_total(offer: Offer, pick: Pick) -> Int {
  offer.base.charge.net + picked_net(offer.options, pick)
}

spec fn picked_net(options: [Option], pick: Pick) -> Int {
  last = options.last() else return 0
  at = options.size - 1
  is_picked = at < max_options and has_option(pick, at)
  picked_net(options[..at], pick) + if is_picked { last.item.charge.net } else { 0 }
}

// Describes the pick whose net total is furthest below its quoted price.
pub type ListPricesTooLow {
  shortfall: Grosze,
  confidence: Confidence,
  // Its options that are listed below their calculated prices, with those prices.
  causes: List<(Name, Charge)>,
}
  claim @shortfall > 0

pub fn ListPricesTooLow.message(self) -> Text {
  causes = @causes.map(((name, calculated)) => "\"{name}\" (calculated: {money(calculated.net)})")
  "a pick would be {money(@shortfall)} short of its net price at {@confidence}% confidence. "
    + "Raise the list price of {causes.join(" or ")}"
}

pub fn Pricing.of(sheet: Sheet) -> Pricing {
  claim succeeds
    == (Picks.of(sheet) returns all
      and pays_for_every_pick(offer_for(all, all.prices(), priced_options(all, all.prices())), all))

  // Only a list price that's below what its option can add leaves a pick short.
  claim if Picks.of(sheet) returns all and list_prices_cover_rises(all.options, all.prices()) {
    succeeds
  }

  claim if succeeds { result.picks.sheet == sheet }
  claim if succeeds {
    result.options == priced_options(result.picks, result.picks.prices())
  }

  claim if succeeds {
    result.offer == offer_for(result.picks, result.picks.prices(), result.options)
  }

  claim if succeeds { result.warning == first_warning(result.picks.prices()) }

  all = Picks.of(sheet)
  quoted = all.prices()
  options = priced_options(all, quoted)
  offer = offer_for(all, quoted, options)
  check_every_pick(offer, all, quoted, options)
  Pricing { offer, options, warning: first_warning(quoted), picks: all }
}

// A list price can't be raised, and no other price makes up for it. So an offer that would sell
// some pick for too little is refused.
fn check_every_pick(offer: Offer, all: Picks, quoted: [Price], options: [PricedOption]) {
  proved require quoted.size == all.count()
  proved require every pick in 0..all.count() { all.work(pick).has_price(quoted[pick].net) }
  claim succeeds == pays_for_every_pick(offer, all)

  shortfalls = List.filled_by(quoted.size, pick => quoted[pick].net - total_of(offer, pick).net)
  worst = shortfalls.find_max_by(shortfall => shortfall) else panic("there's always the empty pick")
  if shortfalls[worst] <= 0 { return }

  var causes = List<(Name, Charge)>()
  for at, option in options {
    if has_option(worst, at) and option.charge().net < option.calculated.net {
      causes.push((option.name, option.calculated))
    }
  }

  confidence = all.sheet.terms.confidence
  fail ListPricesTooLow { shortfall: shortfalls[worst], confidence, causes }
}

// `quoted` has each pick's price.
fn offer_for(all: Picks, quoted: [Price], options: [PricedOption]) -> Offer {
  proved require quoted.size == all.count(), are_priced(options, all, quoted)
  proved require every pick in 0..all.count() { all.work(pick).has_price(quoted[pick].net) }
  claim keeps_list_prices(result, all.sheet) by { list_prices_are_kept(result, all, options) }
  claim if list_prices_cover_rises(all.options, quoted) { pays_for_every_pick(result, all) } by {
    covered_rises_pay_for_every_pick(result, all, quoted)
  }

  claim is_charge_for(result.base.charge, quoted[no_options].net, all.sheet.terms)
  claim result.options == options.map(option => option.for_client())

  terms = all.sheet.terms
  Offer {
    project: terms.project,
    client: terms.client,
    valid_until: terms.valid_until,
    vat: terms.vat,
    base: Item {
      tasks: sorted_names(all.sheet.included_tasks()),
      charge: rounded_charge(terms, quoted[no_options].net),
    },
    options: options.map(option => option.for_client()),
  }
}

fn priced_options(all: Picks, quoted: [Price]) -> List<PricedOption> {
  claim are_priced(result, all, quoted)
  claim every at in 0..all.options.size {
    is_charge_for(result[at].calculated, greatest_rise(quoted, at), all.sheet.terms)
  }

  List.filled_by(all.options.size, at => {
    priced_option(all.sheet, all.options[at], greatest_rise(quoted, at))
  })
}

// `rise` is the most that the feature adds to any pick.
fn priced_option(sheet: Sheet, feature: Feature, rise: Grosze) -> PricedOption {
  proved require rise >= 0
  claim is_option_for(result, feature, sheet.terms)
  claim is_charge_for(result.calculated, rise, sheet.terms)

  PricedOption {
    name: feature.name,
    tasks: sorted_names(sheet.tasks_of(feature)),
    calculated: rounded_charge(sheet.terms, rise),
    listed: feature.list_price.map(listed => Charge.of(listed.units, sheet.terms.vat)),
  }
}

// Each of the sheet's options is here, with a calculated price that's enough for any pick.
spec fn are_priced(options: [PricedOption], all: Picks, quoted: [Price]) -> Bool {
  options.size == all.options.size and every at in 0..all.options.size {
    is_option_for(options[at], all.options[at], all.sheet.terms)
      and covers_every_rise(options[at].calculated.net, quoted, at)
  }
}

// It's offered at the feature's list price, or else at its calculated price.
spec fn is_option_for(option: PricedOption, feature: Feature, terms: Terms) -> Bool {
  if option.name != feature.name { return false }
  charge = option.charge()
  listed = feature.list_price else return option.listed is none and charge == option.calculated
  option.listed == charge
    and charge.net == listed.units
    and is_rounded_percent(charge.vat, charge.net, terms.vat)
}

// Adding this option to a pick that lacks it never raises the price by more than that amount.
spec fn covers_every_rise(amount: Int, quoted: [Price], at: OptionPosition) -> Bool {
  every pick in 0..quoted.size {
    pick < 1 << max_options
      and if not has_option(pick, at) {
        toggled(pick, at) < quoted.size
          and quoted[toggled(pick, at)].net - quoted[pick].net <= amount
      }
  }
}

spec fn list_prices_cover_rises(options: [Feature], quoted: [Price]) -> Bool {
  every at, option in options {
    at < max_options
      and if option.list_price is some(listed) { covers_every_rise(listed.units, quoted, at) }
  }
}

fn greatest_rise(quoted: [Price], at: OptionPosition) -> Grosze {
  claim result >= 0 and covers_every_rise(result, quoted, at)
  claim result == 0 or not covers_every_rise(result - 1, quoted, at)

  var greatest: Grosze = 0
  for pick, price in quoted {
    if not has_option(pick, at) {
      greatest = max(greatest, quoted[toggled(pick, at)].net - price.net)
    }
  }

  greatest
}

// The net price is the amount rounded up to a multiple of the step.
spec fn is_charge_for(charge: Charge, amount: Int, terms: Terms) -> Bool {
  step = 100 * terms.rounding_step
  charge.net % step == 0
    and amount <= charge.net < amount + step
    and is_rounded_percent(charge.vat, charge.net, terms.vat)
}

fn sorted_names(tasks: [Task]) -> List<Name> {
  tasks.map(task => task.name).sorted_by(name => sort_key(name))
}

fn rounded_charge(terms: Terms, net: Grosze) -> Charge {
  proved require net >= 0
  claim is_charge_for(result, net, terms)

  Charge.of(rounded_up(net, terms.rounding_step), terms.vat)
}

fn rounded_up(amount: Grosze, step: RoundingStep) -> Grosze {
  amount + (-amount).floor_mod(100 * step)
}

fn first_warning(quoted: [Price]) -> Warning? {
  claim if result is none {
    every price in quoted { Warning.of(price) is none }
  } else {
    any price in quoted { Warning.of(price) == result }
  }

  quoted.filter_map(price => Warning.of(price)).first()
}

pub fn Pricing.total(self, pick: Pick) -> Charge {
  claim result.net == net_total(@offer, pick)

  total_of(@offer, pick)
}

fn total_of(offer: Offer, pick: Pick) -> Charge {
  claim result.net == net_total(offer, pick)

  var total = offer.base.charge
  for at, option in offer.options {
    if has_option(pick, at) { total = total.plus(option.item.charge) }
  }

  total
}

// The percentage of the trials in which the pick's net total pays for all of its work. As with the
// sheet's confidence, no number of trials supports 100.
pub fn Pricing.confidence(self, pick: Pick) -> Int {
  spec share = 100 * @picks.work(pick).paid_trials(net_total(@offer, pick))
  claim result == min(share / @picks.sheet.terms.trials, 99)

  // A lead never sees a pick that's less safe than the sheet's own price was meant to be.
  claim if pick < @picks.count() { result >= @picks.sheet.terms.confidence }

  terms = @picks.sheet.terms
  net = @total(pick).net
  totals = @picks.totals(pick)
  paid = totals.count(effort => net_price(effort, terms.day_rate) <= net)
  proof work.counts_paid_trials(@picks.work(pick), totals, net)
  prove paid == @picks.work(pick).paid_trials(net)
  min(100 * paid / terms.trials, 99)
}
