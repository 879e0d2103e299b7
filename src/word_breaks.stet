// Finds words that are broken at the end of a line, as in "de-⏎grees". A break is a hyphen, then LF
// or CR LF, then any indent.
import ./phrases { Span }
import ./rules { is_break, is_broken }
import ./runs { run_start }
import ./vocabulary { indent, letters, min_half }

// If the word starts at this offset and has one break in it, returns where it ends.
pub fn broken_end(text: [u8], start: Size, word: [u8]) -> Size? {
  require start <= text.size and word.size > 0
  claim never panics
  claim terminates
  claim if result is some(end) {
    any split in 0..word.size { is_broken(text, start, split, end, word) }
  }

  claim if are_letters(word) {
    every split in 0..word.size {
      every end in 0..text.size + 1 {
        if is_broken(text, start, split, end, word) { result == end }
      }
    }
  }

  rest = text[start..]
  split = try rest.first_items(word.size - min_half + 1).find('-')
  if split < min_half or not rest.starts_with_no_case_ascii(word[..split]) { return none }
  next_line = try (rest[split..].strip_prefix("-\n") else rest[split..].strip_prefix("-\r\n"))
  half = text.skip(text.size - next_line.size, indent)
  if text[half..].starts_with_no_case_ascii(word[split..]) {
    half + word.size - split
  } else {
    none
  }
}

// If the word ends at this offset and has one break in it, returns where it starts.
pub fn broken_start(text: [u8], end: Size, word: [u8]) -> Size? {
  require end <= text.size and word.size > 0
  claim if result is some(start) {
    start < end and any split in 0..word.size { is_broken(text, start, split, end, word) }
  }

  claim if are_letters(word) {
    every split in 0..word.size {
      every start in 0..end {
        if is_broken(text, start, split, end, word) { result == start }
      }
    }
  }

  half = run_start(text, end, letters)
  hyphen = try hyphen_before(text, half)
  split = word.size - (end - half)
  if not 0 < split <= hyphen { return none }
  if broken_end(text, hyphen - split, word) == end { hyphen - split } else { none }
}

// If a break ends at this offset and stands in one of the words, returns where that word is.
pub fn broken_at(text: [u8], half: Size, words: [List<u8>]) -> Span? {
  require half <= text.size and words.all(word => word.size > 0)
  claim if result is some(span) {
    span.start < half < span.end
      and any word in words { broken_end(text, span.start, word) == span.end }
  }

  claim if result is none {
    every word in words { is_never_broken(text, half, half, word) }
  }

  hyphen = try hyphen_before(text, half)
  for word in words {
    for start in max(hyphen - word.size, 0)..hyphen {
      invariant is_never_broken(text, start, half, word)

      if broken_end(text, start, word) is some(end) and end > half { return Span { start, end } }
    }
  }

  none
}

// If a break ends at this offset, returns where it starts.
pub fn hyphen_before(text: [u8], half: Size) -> Size? {
  claim if result is some(hyphen) { hyphen < half }
  claim every at in 0..half {
    if is_break(text, at, half) { result == at }
  }

  lines = text[..run_start(text, half, indent)]
  (try (lines.strip_suffix("-\n") else lines.strip_suffix("-\r\n"))).size
}

// Whether the word starts nowhere before `limit` with a break that ends at `half`.
pub spec fn is_never_broken(text: [u8], limit: Int, half: Int, word: [u8]) -> Bool {
  not are_letters(word) or every start in 0..limit {
    every split in 0..word.size {
      not is_broken(text, start, split, half + word.size - split, word)
    }
  }
}

pub spec fn are_letters(word: [u8]) -> Bool {
  every byte in word { byte.is_letter() }
}
