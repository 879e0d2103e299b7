test "no word that goes on with a phrase, or that a reader looks for, begins at a cut" {
  words = vocabulary.sides.map(word => word.bytes)
    + vocabulary.marks.map(word => word.bytes)
    + vocabulary.units.map(word => word.bytes)
    + "and of distance grees O l".bytes.words().map(word => copy word)
  for word in words { expect next_cut(concat(["1 ", word, " "]), 0) is none }
}

test "a text is cut before a plain word, but not inside a broken one" {
  expect next_cut("5 feet to the North", each(0..=7)) == 7
  expect next_cut("5 feet\nthence\n", 0) == 7
  expect next_cut("5 feet to ", 8) is none
  expect next_cut("Nor-{each("\n", "\r\n", "\n ", "\n\t ")}th ", 0) is none
  expect next_cut(each("1 N2 ", "1 Nor-\nth ", "1 to"), 0) is none
}
