// Finds words that are broken at the end of a line, as in "de-⏎grees". A break is a hyphen, then LF
// or CR LF, then any indent.
import ./numbers { run_start }
import ./phrases { Span }
import ./vocabulary { indent, min_half }

// If the word starts at this offset and has one break in it, returns where it ends.
pub fn broken_end(text: [u8], start: Size, word: [u8]) -> Size? {
  require start <= text.size

  rest = text[start..]
  split = try rest.first_items(word.size - min_half + 1).find('-')
  if split < min_half or not rest.starts_with_no_case_ascii(word[..split]) { return none }
  next_line = try (rest[split..].strip_prefix("-\n") else rest[split..].strip_prefix("-\r\n"))
  half = text.skip(text.size - next_line.size, indent)
  if text[half..].starts_with_no_case_ascii(word[split..]) {
    half + word.size - split
  } else {
    none
  }
}

// If a break ends at this offset and stands in one of the words, returns where that word is.
pub fn broken_at(text: [u8], half: Size, words: [List<u8>]) -> Span? {
  require half <= text.size

  lines = text[..run_start(text, half, indent)]
  hyphen = (try (lines.strip_suffix("-\n") else lines.strip_suffix("-\r\n"))).size
  for word in words {
    for start in max(hyphen - word.size, 0)..hyphen {
      if broken_end(text, start, word) is some(end) and end > half { return Span { start, end } }
    }
  }

  none
}
