// Finds the inches or decimals that may come after an amount of feet.
import ./numbers
import ./vocabulary { Word, angle_gap, digits, spaces }

const letters_and_hyphen = ascii_set_where(byte => byte.is_letter() or byte == '-')
const in_inches = ascii_set_where(byte => vocabulary.angle_figures.has(byte) or angle_gap.has(byte))
const single_quotes = vocabulary.marks.filter(mark => mark.meaning is :single_quote)
const double_quotes = vocabulary.marks.filter(mark => mark.meaning is :double_quote)

// Whether the amount goes on after its unit, as 10 ft. 6 in., 10' 6½" and 120'.50 do. That part
// isn't read, and the feet alone would be too short. 10'' is inches.
pub fn goes_on_after_feet(rest: [u8], has_foot_mark: Bool) -> Bool {
  if not has_foot_mark { return has_inches(rest.strip_prefix(".") else rest) }
  decimals = rest.strip_prefix(".") else []
  rest.first() is some('0'..='9')
    or not numbers.has_no_true_digit(decimals[..decimals.skip(0, digits)])
    or after_word(rest, single_quotes) is not none
    or has_inches(rest)
}

// After a comma, inches in a mark are the size of something else, as in 120 feet, 1/2" pipe.
fn has_inches(after_feet: [u8]) -> Bool {
  rest = after_feet[after_feet.skip(0, angle_gap)..]
  after_comma = rest.strip_prefix(",") else return leading_inches(rest) is not none
  leading_inches(after_comma[after_comma.skip(0, angle_gap)..]) is some(:in_word)
}

type Inches = in_mark | in_word

fn leading_inches(text: [u8]) -> Inches? {
  size = if text.skip(0, digits) > 0 { text.skip(0, in_inches) } else { 0 }
  rest = after_word(text[size..], vocabulary.glyphs) else text[size..]
  figures = text[..text.size - rest.size]
  mark = rest[rest.skip(0, spaces)..]
  is_quote = after_word(mark, double_quotes) is not none
    or (after_word(mark, single_quotes) is some(second)
      and after_word(second, single_quotes) is not none)

  // The l of "lin." is no figure, and the "in" of "in-⏎ches" is no word.
  word = mark[..mark.skip(0, letters_and_hyphen)]
  is_word = word.equals_no_case_ascii("in") or word.equals_no_case_ascii("ins")
  if is_quote and not figures.is_empty() { return :in_mark }
  if is_word and not numbers.has_no_true_digit(figures) { :in_word } else { none }
}

// If the text starts with one of the words, returns the rest of it.
fn after_word<T>(text: [u8], words: [Word<T>]) -> [u8]? {
  text[(try words.first_where(word => text.starts_with(word.bytes))).bytes.size..]
}
