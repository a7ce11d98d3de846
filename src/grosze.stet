// Amounts of money, and the VAT on them.
import ./rounding { is_rounded_percent }
import ./sheet { Percent }

// Hundredths of a złoty. It's this wide so that no sheet's price can overflow.
pub type Grosze = i128

// As on a Polish invoice, half a grosz rounds up.
pub fn vat_on(net: Grosze, vat: Percent) -> Grosze {
  claim is_rounded_percent(result, net, vat)

  (net * vat + 50).floor_div(100)
}

expect vat_on(2, 23) == 0 and vat_on(50, 23) == 12
