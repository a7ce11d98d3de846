// Numbers as they're written in Poland, with spaces between thousands and a decimal comma.
import ./grosze { Grosze }
import ./sheet { Days }

pub fn count(number: Int) -> Text { in_polish("{number}") }

pub fn days(effort: Days) -> Text { in_polish(effort.text().without_trailing_zeros()) }

// This keeps both decimal places, so that a column of totals lines up.
pub fn total_days(effort: Days) -> Text { in_polish(effort.text()) }

pub fn money(amount: Grosze) -> Text {
  proved require amount >= 0

  "{zloty(amount)} zł"
}

pub fn money_range(low: Grosze, high: Grosze) -> Text {
  proved require 0 <= low <= high

  "{zloty(low)} to {money(high)}"
}

pub fn zloty(amount: Grosze) -> Text {
  require amount >= 0
  proved require amount >= 0  // So no sheet can make the screen or the export panic here.

  in_polish("{amount / 100}.{Int(amount % 100).zero_pad(2)}")
}

fn in_polish(digits: Str) -> Text { digits.with_commas().replace(",", " ").replace(".", ",") }

expect count(10_000) == "10 000"
expect days(1200) == "1 200" and days(7.5) == "7,5" and days(0) == "0"
expect total_days(130.4) == "130,40"
expect money(1_234_567_05) == "1 234 567,05 zł" and money(0) == "0,00 zł"

// Reads "1 600,50" or "1600.5". "1,600" is refused, since whoever typed it didn't mean 1.6.
pub fn read_decimal<D: Decimal>(typed: Str) -> D? {
  text = typed.replace(",", ".")
  (whole, fraction) = text.trim().cut('.')
  places = fraction else "0"
  if places.size > D.places or places.to_u64() is none { return none }
  D.read("{try read_count(whole)}.{places}")
}

// Spaces may only separate thousands, so that a slip such as "1 5" isn't read as 15.
pub fn read_count(typed: Str) -> Int? {
  text = typed.replace(no_break_space, " ")
  groups = text.words().list()
  if groups.is_empty() or not groups[1..].all(group => group.size == 3) { return none }
  Int.of(try groups.join("").to_u64())
}

// A number that's pasted from a Polish spreadsheet has these between its thousands.
const no_break_space = "\u{a0}"

test "a number is read with a comma or a point" {
  expect read_decimal<Days>(each("1 600,50", " 1600.5 ", "1\u{a0}600,5")) == 1600.5
}

test "a doubtful number is refused" {
  typed = each(
    "",
    "1,600",
    "1.600",
    "1.600,50",
    "1 5",
    "-1",
    "1e3",
    "1,e1",
    "dwa",
    "99999999999999999999",
  )
  expect read_decimal<Days>(typed) is none
}

test "what's shown can be read back" (hundredths: Size) {
  expect read_decimal<Days>(days(Days.units(hundredths))) == Days.units(hundredths)
}
