// Why the reader finds a broken "distance", wherever it is.
part of distances

proof fn broken_word_is_found(text: [u8], start: Int, split: Int, end: Int) {
  require text.size <= 1 << 48 and rules.is_broken(text, start, split, end, "distance")
  claim if word_breaks.broken_at(text, run_start(text, end, letters), [
    "distance".bytes,
  ]) returns found {
    found?.end == end
  }

  half = end - 8 + split
  prove every at in half..end { text[at].is_letter() }
  prove run_start(text, end, letters) == half
  prove every other in 0..half {
    every other_split in 2..7 {
      every other_end in half + 1..text.size + 1 {
        if rules.is_broken(text, other, other_split, other_end, "distance") { other_end == end }
      }
    }
  } by {
    breaks_are_one(text, start, split, end, other, other_split, other_end)
  }
}

// The word has only one d, so two broken ones can't overlap.
proof fn breaks_are_one(
  text: [u8],
  start: Int,
  split: Int,
  end: Int,
  other: Int,
  other_split: Int,
  other_end: Int,
) {
  require rules.is_broken(text, start, split, end, "distance")
  require rules.is_broken(text, other, other_split, other_end, "distance")
  require other < end - 8 + split < other_end
  claim other_end == end

  prove text[start].lower_ascii() == 'd' and text[other].lower_ascii() == 'd'
  prove every at in start + 1..end { text[at].lower_ascii() != 'd' }
  prove every at in other + 1..other_end { text[at].lower_ascii() != 'd' }
  prove start == other
  prove split == other_split
}
