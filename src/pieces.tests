test "no word that goes on with a phrase, or that a reader looks for, begins at a cut" {
  words = vocabulary.sides.map(word => word.bytes)
    + vocabulary.marks.map(word => word.bytes)
    + vocabulary.units.map(word => word.bytes)
    + "and of distance grees O l due for a along with parallel south".bytes.words()
      .map(word => copy word)
  for word in words { expect next_cut(concat(["12 ", word, " "]), 0) is none }
}

test "no number in words begins at a cut" {
  for word in vocabulary.number_words + vocabulary.denominators {
    for spelling in [word, word.upper_ascii(), concat([word, "and"])] {
      expect next_cut(concat(["12 ", spelling, " "]), 0) is none
    }
  }
}

// A new word that took one of these away would make some pieces much longer.
test "a cut may come before a word with any of these first letters" {
  for letter in "bhjknqtuxzBHJKNQTUXZ".bytes {
    expect next_cut(concat(["12 ", [letter], "x "]), 0) == 3
  }
}

test "a text is cut before a plain word, but not inside a broken one" {
  expect next_cut("5 feet to the North", each(0..=7)) == 7
  expect next_cut("5 feet\nthence\n", 0) == 7
  expect next_cut("5 feet to ", 8) is none
  expect next_cut("Nor-{each("\n", "\r\n", "\n ", "\n\t ")}th ", 0) is none
  expect next_cut(each("12 N2 ", "12 Nor-\nth ", "12 to"), 0) is none
}

test "a text is cut at no-break spaces as it is at plain ones" {
  expect next_cut("5_feet_to_the".replace("_", "\u{a0}"), 0) == 9
  text = each("Nor-\n_th_", "Nor-\n_ th ", "Nor-\n__th ", "12_to½_", "12àto_")
  expect next_cut(text.replace("_", "\u{a0}"), 0) is none
}

test "no cut parts a direction from its due or thence, or from a to" {
  gap = each(" ", "\n", ", ", "\u{a0}", ",\u{a0}", ",,,,,,, ")
  for opener in ["due", "THENCE", "then-\nce"] {
    expect next_cut("{opener}{gap}North 5 feet", 0) is none
  }

  for direction in ["North", "SOUTH", "Ea-\nst", "west.", "West —", "West for"] {
    expect next_cut("due {direction}{gap}to it", 0) is none
  }
}

test "a text is still cut before North and to, after other words" {
  before = each("5 feet ", "5 ft., ", "5 rods,\u{a0}", "a stake; ", "N 4 E 120.50' ")
  expect next_cut(before + each("North 4 East", "to it"), 0) == before.size
}

test "a text is cut before a lone N, unless an N or S is before it" {
  word = each("N ", "Nl ", "NOdeg ")
  for before in ["S ", "by n.\n", "South.\u{a0}"] { expect next_cut(before + word, 0) is none }
  for before in ["5 rods ", "a pin. ", "5 feet; "] {
    expect next_cut(before + word, 0) == before.size
  }
}

test "the bytes beyond the lookback have no say in a cut" {
  before = each("due", "West", "S", "rods") + ",".repeat(each(0..8)) + " "
  text = before + each("North ", "to ", "N ")
  origin = max(before.size - lookback, 0)
  expect next_cut(text[origin..], before.size - origin).map(at => origin + at)
    == next_cut(text, before.size)
}
