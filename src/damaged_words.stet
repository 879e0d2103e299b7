// Goes back over a word whose figures may have been misread as letters or blots, as in 1S0 and |20.
import ./calls { Call }
import ./numbers
import ./rules
import ./runs { run_start }
import ./vocabulary { amount_figures, digits, is_letter_or_digit, spaces }
import ./word_breaks

const word_or_figures =
  ascii_set_where(byte => is_letter_or_digit(byte) or amount_figures.has(byte))

// Returns where the letters, figures and blots that end at this offset start. The halves of a
// call's broken word are one word.
pub fn damaged_word_start(text: [u8], end: Size) -> Size {
  var start = run_start(text, end, word_or_figures)
  while (blot_start(text, start) else broken_word_start(text, start)) is some(earlier) {
    start = run_start(text, earlier, word_or_figures)
  }

  start
}

// If the second half of a call's broken word starts at this offset, returns where the first does.
pub fn broken_word_start(text: [u8], half: Size) -> Size? {
  word_breaks.broken_at(text, half, vocabulary.breakable)?.start
}

// If a blot ends at this offset, returns where it starts.
fn blot_start(text: [u8], end: Size) -> Size? {
  end - (try vocabulary.blots.first_where(blot => text[..end].ends_with(blot))).size
}

// Whether a figure ends at this offset, or something that one could be misread as.
pub fn could_end_figure(text: [u8], end: Size) -> Bool {
  claim if rules.could_end_figure(text, end) { result }

  (end > 0 and is_letter_or_digit(text[end - 1]))
    or vocabulary.ends_accented_letter(text, end)
    or blot_start(text, end) is not none
}

// Whether a number is the rest of something else, as the last numbers of 1S0, |20, 10-20 and 12S-5
// are.
pub fn continues_something(text: [u8], start: Size, previous: Call) -> Bool {
  claim if rules.could_end_figure(text, start) { result }

  if could_end_figure(text, start) { return true }
  at = text[..start].find_last_where(byte => is_letter_or_digit(byte) or spaces.has(byte))
  (at is some(last) and digits.has(text[last]))
    or has_figure_in_word(text, previous.span.end, start)
}

// Whether the last word of this stretch has a true digit, or a fraction such as ½.
fn has_figure_in_word(text: [u8], start: Size, end: Size) -> Bool {
  require end <= text.size
  claim never panics
  claim terminates

  var at = end
  while at > start {
    if text[at - 1].is_digit() or numbers.final_glyph(text[..at]) is not none { return true }
    at = if spaces.has(text[at - 1]) { broken_word_start(text, at) else break } else { at - 1 }
  }

  false
}
