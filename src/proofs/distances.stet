// Why the reader finds a broken "distance", wherever it is.
part of distances

// The word has only one d, so the first broken "distance" that spans a break is the only one.
proof fn broken_word_is_found(text: [u8], start: Int, split: Int, end: Int) {
  require text.size <= 1 << 48 and rules.is_broken(text, start, split, end, "distance")
  claim if word_breaks.broken_at(text, run_start(text, end, letters), [
    "distance".bytes,
  ]) returns found {
    found?.end == end
  }
}
