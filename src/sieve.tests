// Where each bearing or number starts that the sieve lets through.
fn starts_in(text: [u8]) -> List<Size> {
  var starts = List<Size>()
  each_offset(text, at => if place_at(text, at, 0) is some(place) { starts.push(place.start()) })

  starts
}

test "a place is found at the edges of blocks and sections, and at the end of the text" {
  phrase = each("N1E", "South 1 W", "1'", "1,234,567,890,123.45  feet")
  edge = each(block_size, section_size, 2 * section_size)
  for start in edge - 30..edge + 2 {
    for after in ["", ";".repeat(70)] {
      expect starts_in(concat([";".repeat(start), phrase, after])) == [start]
    }
  }
}

test "the places of one section aren't found again in the next" {
  text = "N1E ".repeat(section_size / 4) + ";".repeat(each(1, 7, 8, 63, 64, 65, 130))
  expect starts_in(text) == List.filled_by(section_size / 4, index => 4 * index)
}

test "every unit is let through after a number, in any case, whole or broken" {
  for word in vocabulary.units {
    broken = word.splits().map(split => concat([word.bytes[..split], "-\n", word.bytes[split..]]))
    for spelling in broken + [copy word.bytes, word.bytes.upper_ascii()] {
      for number in ["1", "O ", "l\r\n", "⅞\u{c}", "1) \t "] {
        expect starts_in(concat([number, spelling])).first() == 0
      }
    }
  }
}

test "each direction is let through after due or thence, whole or broken" {
  before = each("due", "THENCE") + each(" ", ",", ", ", " ,", "\r\n")
  word = each("North", "south", "East", "EAST", "west", "Ea-\nst", "WE-\nST")
  expect starts_in(before + word) == [before.size]
}

test "one offset is let through just as it is among the rest" (noise: List<u8>) {
  text = concat([noise, " due West 1 ft, N1E ", noise])
  var offsets = List<Size>()
  each_offset(text, at => offsets.push(at))
  expect offsets == List.filled_by(text.size, at => at).filter(at => lets_through(text, at))
}

test "most prose is passed over" {
  expect starts_in("on the 4th day of May, 1901, said John Smith sold all of Lot 12 for $300") == []
  expect starts_in("от дуба 12 шагов, καὶ 1 δύο") == []
}

test "the vector test for a figure is the vocabulary's" {
  for byte in 0..256 { expect is_figure(u8(byte)) == amount_figures.has(u8(byte)) }
}
