import ./sheet { Days }

fn drawn(totals: List<Days>, confidence: Confidence, size: (Int, Int)) -> List<Text> {
  var frame = Frame.new(size)
  draw(edit frame, Spread.of(totals), confidence)
  frame.text().lines().map(line => Text(line.trim_end()))
}

test "bars are as tall as their counts, and the mark is under the quoted one" {
  expect drawn([1, 1.01, 1.01, 1.01, 1.01, 1.02, 1.02], 50, (33, 3)) == [
    "           ███████████",
    "▄▄▄▄▄▄▄▄▄▄▄██████████████████████",
    "1,00            ▲ 50%   1,02 days",
  ]
}

test "a mark at an end takes the place of that end's label" {
  expect drawn([1, 1.19], 99, (20, 2))[1] == "1,00           99% ▲"
  expect drawn([1, 1.19], 1, (20, 2))[1] == "▲ 1%       1,19 days"
}

test "one bad trial in a thousand still shows" {
  expect drawn(List.filled(999, Days(1)) + [Days(1.03)], 80, (4, 2))[0] == "█  ▁"
}

test "a total that never varies is stated, and not drawn" {
  expect drawn([5, 5], 80, (40, 1)) == ["Every trial takes 5,00 days."]
}
