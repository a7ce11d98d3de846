// Prices the client's offer, so that the sum for any pick of options pays for all of its work.
import ./offer { Charge, Item, Offer, Option }
import ./picks { OptionPosition, Pick, Picks, has_option, no_options, toggled }
import ./quote { Grosze, NetPrice, net_price }
import ./sheet { RoundingStep, Sheet, Task, Terms }
import ./warning { Warning }

// An offer, with what only the firm may know about it.
pub type Pricing {
  pub readonly offer: Offer,
  // That of the first pick whose quote would have one.
  pub readonly warning: Warning?,
  picks: Picks,
}

pub fn Pricing.of(sheet: Sheet) -> Pricing {
  terms = sheet.terms
  all = Picks.of(sheet)
  quoted = List.filled_by(all.count(), pick => all.price(pick))
  options = List.filled_by(all.options.size, at => Option {
    name: all.options[at].name,
    item: item(terms, sheet.tasks_of(all.options[at]), greatest_rise(quoted, at)),
  })

  Pricing {
    offer: Offer {
      project: terms.project,
      client: terms.client,
      valid_until: terms.valid_until,
      vat: terms.vat,
      base: item(terms, sheet.included_tasks(), quoted[no_options].net),
      options,
    },
    warning: quoted.filter_map(price => Warning.of(price.net, price.luck)).first(),
    picks: all,
  }
}

// The most that this option raises the price of a pick that lacks it. `quoted` has each pick's
// price.
fn greatest_rise(quoted: [NetPrice], at: OptionPosition) -> Grosze {
  claim result >= 0

  var greatest: Grosze = 0
  for pick, price in quoted {
    if not has_option(pick, at) {
      greatest = max(greatest, quoted[toggled(pick, at)].net - price.net)
    }
  }

  greatest
}

fn item(terms: Terms, tasks: [Task], net: Grosze) -> Item {
  proved require net >= 0

  Item {
    tasks: tasks.map(task => task.name).sorted(),
    charge: Charge.of(rounded_up(net, terms.rounding_step), terms.vat),
  }
}

fn rounded_up(amount: Grosze, step: RoundingStep) -> Grosze {
  amount + (-amount).floor_mod(100 * step)
}

pub fn Pricing.total(self, pick: Pick) -> Charge {
  var total = @offer.base.charge
  for at, option in @offer.options {
    if has_option(pick, at) { total = total.plus(option.item.charge) }
  }

  total
}

// The percentage of the trials in which the pick's net total pays for all of its work. As with the
// sheet's confidence, no number of trials supports 100.
pub fn Pricing.confidence(self, pick: Pick) -> Int {
  terms = @picks.sheet.terms
  net = @total(pick).net
  paid = @picks.totals(pick).count(effort => net_price(effort, terms.day_rate) <= net)
  min(100 * paid / terms.trials, 99)
}
