import ./driver { color_letters }
import ./sheet { Days }

fn drawn(totals: List<Days>, confidence: Confidence, size: (Int, Int)) -> List<Text> {
  var frame = Frame.new(size)
  draw(edit frame, Spread.of(totals), confidence)
  frame.text().lines().map(line => Text(line.trim_end()))
}

test "bars are as tall as their counts, and the mark is under the quoted one" {
  expect drawn([1, 1.01, 1.01, 1.01, 1.01, 1.02, 1.02], 50, (33, 3)) == [
    "           ███████████",
    "▄▄▄▄▄▄▄▄▄▄▄██████████████████████",
    "1,00            ▲ 50%   1,02 days",
  ]
}

test "a mark at an end takes the place of that end's label" {
  expect drawn([1, 1.19], 99, (20, 2))[1] == "1,00           99% ▲"
  expect drawn([1, 1.19], 1, (20, 2))[1] == "▲ 1%       1,19 days"
}

test "one bad trial in a thousand still shows" {
  expect drawn(List.filled(999, Days(1)) + [Days(1.03)], 80, (4, 2))[0] == "█  ▁"
}

test "a total that never varies is stated, and not drawn" {
  expect drawn([5, 5], 80, (40, 1)) == ["Every trial takes 5,00 days."]
}

fn colors(totals: List<Days>, confidence: Confidence, size: (Int, Int)) -> List<Text> {
  var frame = Frame.new(size)
  draw(edit frame, Spread.of(totals), confidence)
  frame.runs().map(row => Text(color_letters(row).trim_end()))
}

test "bars are green below the quoted effort, yellow at it, and red above" {
  totals: List<Days> = [1, 1.01, 1.01, 1.02, 1.03]
  (confidence, bars) =
    each((20, "YYRRRRRR"), (21, "GGYYRRRR"), (60, "GGYYRRRR"), (61, "GGGGYYRR"), (99, "GGGGGGYY"))
  expect colors(totals, confidence, (8, 3))[..2] == ["  {bars[2..4]}", "{bars}"]
}

test "the mark has the color of its bar" {
  expect colors([1, 1.01, 1.02], 50, (33, 2))
    == ["GGGGGGGGGGGYYYYYYYYYYYRRRRRRRRRRR", "....            Y YYY   .... ...."]
}

type Columns = Int where 1 <= it <= 100

test "in any histogram, the colors part at the quoted effort" (
  hundredths: List<u8>,
  confidence: Confidence,
  columns: Columns,
) {
  // The last two differ, so that there's always a histogram.
  totals = hundredths.map(amount => Days.units(amount)) + [Days(0.07), Days(0.08)]
  quoted = totals.sorted().first_where(effort => {
    100 * totals.count(total => total <= effort) >= confidence * totals.size
  }) else panic("the greatest total is always enough")

  bins = Spread.of(totals).histogram(columns)
  var expected = ""
  for bin in bins {
    letter = if bin.count == 0 {
      " "
    } else if bin.last < quoted {
      "G"
    } else if bin.first > quoted {
      "R"
    } else {
      "Y"
    }

    expected.add(letter.repeat(columns / bins.size))
  }

  expect colors(totals, confidence, (columns, 2))[0] == expected
}
