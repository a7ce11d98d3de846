import ./quote { Quote }
import ./samples { portal, task, toss_up }
import ./sheet { Days, Risk, Sheet, Terms }

fn warning_on(sheet: Sheet) -> Text? { Quote.of(sheet).warning()?.message() }

test "it warns of a lucky price and of an unlucky one" {
  expect warning_on(toss_up(Terms { seed: each(1, 10) }))
    == "The price hangs on the seed: 150 000,00 to 300 000,00 zł net."
}

test "a range may end 5% above the price, and no more" {
  expect warning_on(toss_up(Terms { seed: 10 }, impact: 5)) is none
  expect warning_on(toss_up(Terms { seed: 10 }, impact: 6))
    == "The price hangs on the seed: 150 000,00 to 159 000,00 zł net."
}

test "a range may begin 5% below the price, and no more" {
  // This seed's price pays for the risk's 5 days.
  (safe, is_warned) = each((90, false), (89, true))
  risk = Risk { name: "Late API", chance: 20, impact: 100 }
  days = Days(safe)
  tasks = [task("Safe", days, days, days), task("Work", 5, 5, 5, [risk.name])]
  expect (warning_on(Sheet.of(Terms {}, tasks, [risk], [])) is not none) == is_warned
}

test "39 trials are too few for 80%, and 40 are enough" {
  expect warning_on(toss_up(Terms { trials: 39 })) == "Too few trials for this confidence."
  expect warning_on(toss_up(Terms { trials: 40 }))
    == "The price hangs on the seed: 150 000,00 to 300 000,00 zł net."
}

test "a steady price has no warning, even if it's 0" {
  expect warning_on(each(portal(), Sheet.empty(), toss_up(Terms { day_rate: 0 }))) is none
}
