// Tells where a letter of a bearing's quadrant could be a misread figure, by finding the true
// letter beyond it.
import ./lexicon { Lexicon }
import ./numbers { run_start }
import ./phrases { BearingPhrase }
import ./vocabulary { angle_gap, letters }
import ./word_breaks

const meridians = Lexicon.of(vocabulary.meridians)
const spelled_meridians: List<List<u8>> = [copy "north".bytes, copy "south".bytes]

// If the bearing's N or S could be the first figure of another's degrees, as in N S5° W and
// N S½° W, returns where that other starts.
pub fn earlier_start(text: [u8], phrase: BearingPhrase) -> Size? {
  require phrase.span.end <= text.size
  claim if result is some(start) { start <= phrase.span.start }

  (start, degrees) = (phrase.span.start, phrase.first.number)
  figures = degrees.of_text(text)
  has_one_figure =
    degrees.start == start + 1 and (numbers.final_fraction(figures)?.1 else figures.size) == 1
  is_fraction = degrees.start == text.skip(start + 1, angle_gap)
    and numbers.final_fraction(figures) is some((_, 0))
  if has_one_figure or is_fraction { meridian_before(text, start) } else { none }
}

// If this offset is where the degrees would be after an N, S, North or South, returns its start.
pub fn meridian_before(text: [u8], degrees: Size) -> Size? {
  require degrees <= text.size
  claim if result is some(start) { start <= degrees }

  gap = text[..run_start(text, degrees, angle_gap)]
  end = (gap.strip_suffix(".") else gap).size
  last = run_start(text, end, letters)
  start = word_breaks.broken_at(text, last, spelled_meridians)?.start else last
  _ = try meridians.find(text, start, word_end => word_end == end)
  ends_word = vocabulary.ends_letter(text, start)
    or text.get(start - 1) is some('0'..='9')
    or vocabulary.is_possessive(text, start)
  if ends_word { none } else { start }
}
