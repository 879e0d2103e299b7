// Finds the words that the readers look for around a call. A word matches in any case, and may have
// one break. The searches differ in which way they go, and in what may touch the word:
//
//   word_end, word_start  No letter may, so "residue" has no "due".
//   last_word_start       A letter may follow, so "twelveand" has a "twelve", but "stone" no "one".
//   ends_with_word        Anything may, since "120foot" and "adistance" have only lost a space.
import ./rules
import ./runs { run_start }
import ./vocabulary { is_word_end, is_word_start, letters }
import ./word_breaks { broken_end, broken_start, hyphen_before }

// If the word starts at this offset, and no letter touches it, returns its end.
pub fn word_end(text: [u8], start: Size, word: [u8]) -> Size? {
  require start <= text.size and word.size > 0
  claim if result is some(end) {
    start < end <= text.size and rules.is_word(text, start, end, word)
  }

  if not is_word_start(text, start) { return none }
  end = if text[start..].starts_with_no_case_ascii(word) {
    start + word.size
  } else {
    try broken_end(text, start, word)
  }

  if is_word_end(text, end) { end } else { none }
}

// If the word ends at this offset, and no letter touches it, returns its start.
pub fn word_start(text: [u8], end: Size, word: [u8]) -> Size? {
  require end <= text.size and word.size > 0
  claim if result is some(start) { start < end and rules.is_word(text, start, end, word) }

  start = if text[..end].ends_with_no_case_ascii(word) {
    end - word.size
  } else {
    try broken_start(text, end, word)
  }

  if is_word_start(text, start) and is_word_end(text, end) { start } else { none }
}

// If the run of letters that ends at this offset is one of the words, or the second half of one,
// returns where that word starts. So a letter may only touch its start if it's broken.
pub fn last_word_start(text: [u8], end: Size, words: [List<u8>]) -> Size? {
  require end <= text.size
  claim if result is some(start) { start < end }

  last = run_start(text, end, letters)
  if last == end { return none }
  follows_break = hyphen_before(text, last) is not none
  for word in words {
    if text[last..end].equals_no_case_ascii(word) { return last }
    could_be_half = follows_break and end - last < word.size
    if could_be_half and broken_start(text, end, word) is some(start) { return start }
  }

  none
}

// Whether the word ends at this offset, whatever touches it.
pub fn ends_with_word(text: [u8], end: Size, word: [u8]) -> Bool {
  require end <= text.size and word.size > 0
  claim if rules.has_word(text, end - word.size, word) { result }
  claim if word_breaks.are_letters(word) {
    every split in 0..word.size {
      every start in 0..end {
        if rules.is_broken(text, start, split, end, word) { result }
      }
    }
  }

  text[..end].ends_with_no_case_ascii(word) or broken_start(text, end, word) is not none
}
