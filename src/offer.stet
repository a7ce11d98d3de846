// All that the client is told. It has no place for an estimate, a rate, a risk or a warning.
import time { Date }
import ./quote { Grosze, vat_on }
import ./sheet { Name, Percent }

pub data Offer {
  project: Name,
  client: Name?,
  valid_until: Date?,
  vat: Percent,
  base: Item,
  options: List<Option>,
}

pub data Option { name: Name, item: Item }

// Some work, and what it costs.
pub data Item { tasks: List<Name>, charge: Charge }

pub type Charge { pub readonly net: Grosze, pub readonly vat: Grosze }
  claim @net >= 0 and @vat >= 0

pub fn Charge.of(net: Grosze, vat: Percent) -> Charge {
  proved require net >= 0

  Charge { net, vat: vat_on(net, vat) }
}

pub fn Charge.gross(self) -> Grosze { @net + @vat }

pub fn Charge.plus(self, other: Charge) -> Charge {
  Charge { net: @net + other.net, vat: @vat + other.vat }
}
