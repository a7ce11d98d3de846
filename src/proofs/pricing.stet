// Why an offer keeps every list price, and why prices that cover each option's greatest rise add up
// to enough for any pick.
part of pricing

proof fn list_prices_are_kept(offer: Offer, all: Picks, options: [PricedOption]) {
  require offer.options == options.map(option => option.for_client()),
    options.size == all.options.size
  require every at, option in options { is_option_for(option, all.options[at], all.sheet.terms) }

  claim keeps_list_prices(offer, all.sheet)

  // No other feature has an option's name.
  prove every option in all.options { all.sheet.features.has(option) }
  prove every option in all.options {
    every feature in all.sheet.features { feature.name != option.name or feature == option }
  }
}

proof fn covered_rises_pay_for_every_pick(offer: Offer, all: Picks, quoted: [Price]) {
  require quoted.size == all.count(), offer.options.size == all.options.size
  require every pick in 0..all.count() { all.work(pick).has_price(quoted[pick].net) }
  require quoted[no_options].net <= offer.base.charge.net
  require every at, option in offer.options {
    covers_every_rise(option.item.charge.net, quoted, at)
  }

  claim pays_for_every_pick(offer, all)

  prove every pick in 0..all.count() { all.work(pick).is_covered_by(net_total(offer, pick)) } by {
    rises_add_up(offer.options, quoted, pick)
    work.a_higher_price_covers(all.work(pick), quoted[pick].net, net_total(offer, pick))
  }
}

// A pick can be built by adding its options in order, and no step costs more than its option does.
proof fn rises_add_up(options: [Option], quoted: [Price], pick: Pick) {
  require options.size <= max_options, pick < quoted.size
  require every at, option in options { covers_every_rise(option.item.charge.net, quoted, at) }

  claim quoted[first_options(pick, options.size)].net
    <= quoted[no_options].net + picked_net(options, pick)

  if not options.is_empty() {
    at = options.size - 1
    rises_add_up(options[..at], quoted, pick)
    next_option_is_one_step(pick, at)
  }
}

// The pick without its options from this position on.
spec fn first_options(pick: Pick, count: Int) -> Pick {
  require 0 <= count <= max_options
  claim result <= pick and (count > 0 or result == no_options)
  claim if pick < 1 << count { result == pick }

  pick % (1 << count)
}

proof fn next_option_is_one_step(pick: Pick, at: OptionPosition) {
  spec before = first_options(pick, at)
  claim not has_option(before, at)
  claim first_options(pick, at + 1)
    == (if has_option(pick, at) { toggled(before, at) } else { before })
}
