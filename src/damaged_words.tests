import ./helpers { reading }

test "a piece of a damaged number is refused" {
  amount = each(
    "1S0",
    "1o5",
    "12B,320",
    "1S.5",
    "1,32",
    "1234,567",
    "0,500",
    "1.2.3",
    "1·5",
    "10-20",
    "121/2",
    "1.5 1/2",
    "1S2 1/2",
    "12S 1/2",
    "...120",
    "99999999999999999999",
  )
  expect reading("{amount} feet") == "unclear distance"
}

test "the rest of a number isn't listed when a figure or its point is misread as a mark" {
  amount = each("|20", "�20", "·50", "12S-5", "12? 1/2", "I 1/2")
  expect reading("N 45° E {amount} feet") == "N 45°00'00\" E; unclear distance"
}

const misread_ones: List<Text> = ["I", "|", "!", "]", "?", "�"]

fn expect_no_distance(amount: [u8]) {
  for place in ["", "along the road ", "a distance of "] {
    expect helpers.checked_scan(concat([place, amount, " feet"])).calls == []
  }
}

test "no distance is listed from an amount with any one of its figures misread" {
  amount = each("120", "1,320", "120.50", ".5", "12 1/2", "12-3/16", "12 and 1/2").bytes
  for at, byte in amount {
    if not vocabulary.amount_figures.has(byte) { continue }
    for misread in misread_ones + ["S", "B", "o", "·"] {
      expect_no_distance(concat([amount[..at], misread, amount[at + 1..]]))
    }
  }

  for one in misread_ones {
    for rest in ["½", " ½", "{one} 1/2", "O & 1/2"] { expect_no_distance("{one}{rest}") }
  }
}

test "an amount after any character from À to ÿ is read as it is after an ASCII letter" {
  place = each("", "by the road ", "N 45° E ", "N 45° E 1", "a distance of (", "thence East ")
  for last in u8(0x80)..=u8(0xbf) {
    for rest in ["20.50 feet", ".5 rods", "2 1/2 rods", "20'", "20) feet", "ll rods", "(2) feet"] {
      expect reading(concat([place, [0xc3, last], rest])) == reading("{place}x{rest}")
    }
  }
}

test "no distance is listed from the end of a word that has a digit in it" {
  for byte in u8('!')..=u8('~') {
    if not vocabulary.digits.has(byte) { expect_no_distance(concat(["12S", [byte], "5"])) }
  }

  expect_no_distance(each("12S—5", "½S-5", "12-and-1/2", "1S0fe-\net°1/2"))
}

test "other marks may stand just before an amount" {
  mark = each("(", "[", "\"", "“", "*", "_", ">", "=", "±", "-", "—", "road—", "| ")
  expect reading("{mark}120 feet") == "120 feet"
  expect reading("12 chains-50 links") == "12 chains; 50 links"
}
