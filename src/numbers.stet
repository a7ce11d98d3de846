// Numbers as they're written in Poland, with spaces between thousands and a decimal comma.
import ./quote { Grosze }
import ./sheet { Days }

pub fn count(number: Int) -> Text { in_polish("{number}") }

pub fn days(effort: Days) -> Text { in_polish(effort.text().without_trailing_zeros()) }

// This keeps both decimal places, so that a column of totals lines up.
pub fn total_days(effort: Days) -> Text { in_polish(effort.text()) }

pub fn money(amount: Grosze) -> Text { "{zloty(amount)} zł" }

pub fn zloty(amount: Grosze) -> Text {
  require amount >= 0

  in_polish("{amount / 100}.{Int(amount % 100).zero_pad(2)}")
}

fn in_polish(digits: Str) -> Text { digits.with_commas().replace(",", " ").replace(".", ",") }

expect count(10_000) == "10 000"
expect days(1200) == "1 200" and days(7.5) == "7,5" and days(0) == "0"
expect total_days(130.4) == "130,40"
expect money(1_234_567_05) == "1 234 567,05 zł" and money(0) == "0,00 zł"
