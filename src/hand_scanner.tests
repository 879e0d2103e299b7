import ./helpers

fn found(text: Str) -> List<Text> {
  helpers.phrases_in(text, HandScanner {})
    .map(phrase => "{text[phrase.span().start..phrase.span().end]}")
}

test "each way of writing a bearing is found whole" {
  bearing = each(
    "N 45°30'15\" E",
    "S45°W",
    "n. 45 deg. 30 min. w",
    "NORTH 45 DEGREES, 30 MINUTES, 15 SECONDS EAST",
    "South 4l*\r\n3O’ l5'' West",
    "N-45-30-15-E",
    "N 45½° E",
    "N 45 1/2 E",
    "NlO°E",
  )

  expect found(bearing) == [bearing]
  expect found("thence along the south line {bearing}, to a stake in the north line") == [bearing]
}

test "a bearing is found at every place in a block" {
  for before in 0..70 {
    for after in [0, 1, 40] {
      expect found("{" ".repeat(before)}N1E{" ".repeat(after)}") == ["N1E"]
    }
  }
}

test "text that only resembles a bearing is passed over" {
  expect found(each("", "N", "N 45°", "N E", "IN 45° E", "T5N 12 W", "N 45° Elm", "N 1 2 3 4 E"))
    == []
}

test "a false start doesn't hide the bearing after it" {
  expect found("N 45 S 10 W N 5 E") == ["S 10 W", "N 5 E"]
}

test "a phrase says where its numbers and marks are" {
  expect bearing_at("S 4l * 30 W", 0) == BearingPhrase {
    span: Span { start: 0, end: 11 },
    meridian: :south,
    first: Part {
      number: Span { start: 2, end: 4 },
      mark: Marked { kind: :stray, span: Span { start: 5, end: 6 } },
    },
    second: Part { number: Span { start: 7, end: 9 }, mark: none },
    third: none,
    side: :west,
  }
}

test "each way of writing a distance is found whole" {
  distance =
    each("1,32O.5O feet", "12links", "l2\nCHAINS", ".5 mile", "12½ rods", "¾ Perch", "5) ft")
  expect found(distance) == [distance]
  expect found("thence {distance}.") == [distance]
}

test "a unit needs a number before it, and has to be a whole word" {
  expect found(each("feet", "5 square feet", "5 chairs", "3rd", "Lot 5 in", "Lot 5. Chains")) == []
}

test "bearings and distances come in the order of the text" {
  expect found("1 rod, North 2 rods, N 3 E 4 ch 5 lks S 6 W")
    == ["1 rod", "2 rods", "N 3 E", "4 ch", "5 lks", "S 6 W"]
}
