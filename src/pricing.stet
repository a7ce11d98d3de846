// Prices the client's offer, so that the sum for any pick of options pays for all of its work.
part proofs/pricing

import ./alphabet { sort_key }
import ./grosze { Grosze }
import ./numbers { money }
import ./offer { Charge, Item, Offer, Option }
import ./picks { OptionPosition, Pick, Picks, has_option, max_options, no_options, toggled }
import ./price { Price, net_price }
import ./rounding { is_rounded_percent }
import ./sheet { Confidence, Feature, Name, RoundingStep, Sheet, Task, Terms }
import ./warning { Warning }
import ./work

// An offer, with what only the firm may know about it.
pub type Pricing {
  pub readonly offer: Offer,
  // For each option with a list price, what it would cost without. This is none for the others.
  pub readonly calculated: List<Charge?>,
  // That of the first pick whose quote would have one.
  pub readonly warning: Warning?,
  picks: Picks,
}
  claim @offer.options.size == @picks.options.size
  claim pays_for_every_pick(@offer, @picks)
  claim keeps_list_prices(@offer, @picks.sheet)

// A client who has been told a feature's list price never finds another price under its name.
spec fn keeps_list_prices(offer: Offer, sheet: Sheet) -> Bool {
  every option in offer.options {
    every feature in sheet.features {
      if feature.name == option.name and feature.list_price is some(listed) {
        option.item.charge.net == listed.units
      }
    }
  }
}

// Whichever options a client picks, the firm doesn't lose money in more trials than it chose to.
spec fn pays_for_every_pick(offer: Offer, all: Picks) -> Bool {
  every pick in 0..all.count() { all.work(pick).is_covered_by(net_total(offer, pick)) }
}

// What a client gets by adding up the offer's net prices.
spec fn net_total(offer: Offer, pick: Pick) -> Int {
  offer.base.charge.net + picked_net(offer.options, pick)
}

spec fn picked_net(options: [Option], pick: Pick) -> Int {
  last = options.last() else return 0
  at = options.size - 1
  is_picked = at < max_options and has_option(pick, at)
  picked_net(options[..at], pick) + if is_picked { last.item.charge.net } else { 0 }
}

// Describes the pick whose net total is furthest below its quoted price.
pub type ListPricesTooLow {
  shortfall: Grosze,
  confidence: Confidence,
  // Its options that are listed below their calculated prices, with those prices.
  causes: List<(Name, Charge)>,
}
  claim @shortfall > 0

pub fn ListPricesTooLow.message(self) -> Text {
  causes = @causes.map(((name, calculated)) => "\"{name}\" (calculated: {money(calculated.net)})")
  "a pick would be {money(@shortfall)} short of its net price at {@confidence}% confidence. "
    + "Raise the list price of {causes.join(" or ")}"
}

pub fn Pricing.of(sheet: Sheet) -> Pricing {
  claim succeeds
    == (Picks.of(sheet) returns all and pays_for_every_pick(offer_for(all, all.prices()), all))

  // Only a list price that's below what its option can add leaves a pick short.
  claim if Picks.of(sheet) returns all and list_prices_cover_rises(all.options, all.prices()) {
    succeeds
  }

  claim if succeeds { result.picks.sheet == sheet }
  claim if succeeds {
    result.offer == offer_for(result.picks, result.picks.prices())
  }

  claim if succeeds {
    result.calculated == calculated_charges(result.picks, result.picks.prices())
  }

  claim if succeeds { result.warning == first_warning(result.picks.prices()) }

  all = Picks.of(sheet)
  quoted = all.prices()
  offer = offer_for(all, quoted)
  check_every_pick(offer, all, quoted)
  calculated = calculated_charges(all, quoted)
  Pricing { offer, calculated, warning: first_warning(quoted), picks: all }
}

// A list price can't be raised, and no other price makes up for it. So an offer that would sell
// some pick for too little is refused.
fn check_every_pick(offer: Offer, all: Picks, quoted: [Price]) {
  proved require quoted.size == all.count()
  proved require every pick in 0..all.count() { all.work(pick).has_price(quoted[pick].net) }
  claim succeeds == pays_for_every_pick(offer, all)

  shortfalls = List.filled_by(quoted.size, pick => quoted[pick].net - total_of(offer, pick).net)
  worst = shortfalls.find_max_by(shortfall => shortfall) else panic("there's always the empty pick")
  if shortfalls[worst] <= 0 { return }

  terms = all.sheet.terms
  var causes = List<(Name, Charge)>()
  for at, option in offer.options {
    calculated = calculated_charge(terms, quoted, at)
    if has_option(worst, at) and option.item.charge.net < calculated.net {
      causes.push((option.name, calculated))
    }
  }

  fail ListPricesTooLow { shortfall: shortfalls[worst], confidence: terms.confidence, causes }
}

// `quoted` has each pick's price.
fn offer_for(all: Picks, quoted: [Price]) -> Offer {
  proved require quoted.size == all.count()
  proved require every pick in 0..all.count() { all.work(pick).has_price(quoted[pick].net) }
  claim result.options.size == all.options.size and keeps_list_prices(result, all.sheet)
  claim if list_prices_cover_rises(all.options, quoted) { pays_for_every_pick(result, all) } by {
    covered_rises_pay_for_every_pick(result, all, quoted)
  }

  claim is_charge_for(result.base.charge, quoted[no_options].net, all.sheet.terms)
  claim every at in 0..all.options.size {
    result.options[at].name == all.options[at].name
      and is_option_charge(
        result.options[at].item.charge,
        all.options[at],
        greatest_rise(quoted, at),
        all.sheet.terms,
      )
  }

  terms = all.sheet.terms
  Offer {
    project: terms.project,
    client: terms.client,
    valid_until: terms.valid_until,
    vat: terms.vat,
    base: item(all.sheet.included_tasks(), rounded_charge(terms, quoted[no_options].net)),
    options: List.filled_by(all.options.size, at => priced_option(all, quoted, at)),
  }
}

fn priced_option(all: Picks, quoted: [Price], at: OptionPosition) -> Option {
  require at < all.options.size
  claim result.name == all.options[at].name
  claim is_option_charge(
    result.item.charge,
    all.options[at],
    greatest_rise(quoted, at),
    all.sheet.terms,
  )
  claim if list_prices_cover_rises(all.options, quoted) {
    covers_every_rise(result.item.charge.net, quoted, at)
  }

  (feature, terms) = (all.options[at], all.sheet.terms)
  charge = if feature.list_price is some(listed) {
    Charge.of(listed.units, terms.vat)
  } else {
    calculated_charge(terms, quoted, at)
  }

  Option { name: feature.name, item: item(all.sheet.tasks_of(feature), charge) }
}

// The net price is the feature's list price, or else the rise rounded up to the step.
spec fn is_option_charge(charge: Charge, feature: Feature, rise: Int, terms: Terms) -> Bool {
  listed = feature.list_price else return is_charge_for(charge, rise, terms)
  charge.net == listed.units and is_rounded_percent(charge.vat, charge.net, terms.vat)
}

fn calculated_charges(all: Picks, quoted: [Price]) -> List<Charge?> {
  claim result.size == all.options.size
  claim every at in 0..all.options.size {
    (result[at] is none) == (all.options[at].list_price is none)
      and if result[at] is some(charge) {
        is_charge_for(charge, greatest_rise(quoted, at), all.sheet.terms)
      }
  }

  List.filled_by(all.options.size, at => {
    all.options[at].list_price.map(_ => calculated_charge(all.sheet.terms, quoted, at))
  })
}

// What an option costs if it has no list price.
fn calculated_charge(terms: Terms, quoted: [Price], at: OptionPosition) -> Charge {
  rounded_charge(terms, greatest_rise(quoted, at))
}

// Adding this option to a pick that lacks it never raises the price by more than that amount.
spec fn covers_every_rise(amount: Int, quoted: [Price], at: OptionPosition) -> Bool {
  every pick in 0..quoted.size {
    pick < 1 << max_options
      and if not has_option(pick, at) {
        toggled(pick, at) < quoted.size
          and quoted[toggled(pick, at)].net - quoted[pick].net <= amount
      }
  }
}

spec fn list_prices_cover_rises(options: [Feature], quoted: [Price]) -> Bool {
  every at, option in options {
    at < max_options
      and if option.list_price is some(listed) { covers_every_rise(listed.units, quoted, at) }
  }
}

fn greatest_rise(quoted: [Price], at: OptionPosition) -> Grosze {
  claim result >= 0 and covers_every_rise(result, quoted, at)
  claim result == 0 or not covers_every_rise(result - 1, quoted, at)

  var greatest: Grosze = 0
  for pick, price in quoted {
    if not has_option(pick, at) {
      greatest = max(greatest, quoted[toggled(pick, at)].net - price.net)
    }
  }

  greatest
}

// The net price is the amount rounded up to a multiple of the step.
spec fn is_charge_for(charge: Charge, amount: Int, terms: Terms) -> Bool {
  step = 100 * terms.rounding_step
  charge.net % step == 0
    and amount <= charge.net < amount + step
    and is_rounded_percent(charge.vat, charge.net, terms.vat)
}

fn item(tasks: [Task], charge: Charge) -> Item {
  Item { tasks: tasks.map(task => task.name).sorted_by(name => sort_key(name)), charge }
}

fn rounded_charge(terms: Terms, net: Grosze) -> Charge {
  proved require net >= 0
  claim is_charge_for(result, net, terms)

  Charge.of(rounded_up(net, terms.rounding_step), terms.vat)
}

fn rounded_up(amount: Grosze, step: RoundingStep) -> Grosze {
  amount + (-amount).floor_mod(100 * step)
}

fn first_warning(quoted: [Price]) -> Warning? {
  claim if result is none {
    every price in quoted { Warning.of(price) is none }
  } else {
    any price in quoted { Warning.of(price) == result }
  }

  quoted.filter_map(price => Warning.of(price)).first()
}

pub fn Pricing.total(self, pick: Pick) -> Charge {
  claim result.net == net_total(@offer, pick)

  total_of(@offer, pick)
}

fn total_of(offer: Offer, pick: Pick) -> Charge {
  claim result.net == net_total(offer, pick)

  var total = offer.base.charge
  for at, option in offer.options {
    if has_option(pick, at) { total = total.plus(option.item.charge) }
  }

  total
}

// The percentage of the trials in which the pick's net total pays for all of its work. As with the
// sheet's confidence, no number of trials supports 100.
pub fn Pricing.confidence(self, pick: Pick) -> Int {
  spec share = 100 * @picks.work(pick).paid_trials(net_total(@offer, pick))
  claim result == min(share / @picks.sheet.terms.trials, 99)

  // A lead never sees a pick that's less safe than the sheet's own price was meant to be.
  claim if pick < @picks.count() { result >= @picks.sheet.terms.confidence }

  terms = @picks.sheet.terms
  net = @total(pick).net
  totals = @picks.totals(pick)
  paid = totals.count(effort => net_price(effort, terms.day_rate) <= net)
  proof work.counts_paid_trials(@picks.work(pick), totals, net)
  prove paid == @picks.work(pick).paid_trials(net)
  min(100 * paid / terms.trials, 99)
}
