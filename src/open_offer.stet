// An offer that's on the screen, with the options that the lead has ticked.
import ./picks { OptionPosition, Pick, no_options, toggled }
import ./pricing { Pricing }
import ./sheet { Sheet }

// The screen's state is copied and drawn at every key, so the trials are shared, and they're only
// counted when a tick changes.
pub type OpenOffer {
  pub readonly priced: Frozen<Pricing>,
  pub readonly ticked: Pick,
  pub readonly confidence: Int,
  // The option that Space would tick.
  pub selected: Size = 0,
}
  claim @confidence == @priced.confidence(@ticked)

pub fn OpenOffer.of(sheet: Sheet) -> OpenOffer {
  priced = Frozen.of(Pricing.of(sheet))
  OpenOffer { priced, ticked: no_options, confidence: priced.confidence(no_options) }
}

pub fn OpenOffer.toggle(edit self, at: OptionPosition) {
  require at < @priced.offer.options.size

  @ticked = toggled(@ticked, at)
  @confidence = @priced.confidence(@ticked)
}
