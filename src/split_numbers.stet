// Says where a distance is expected, and finds the earlier pieces of an amount that's split there,
// as in "E 120. 50 feet". Anywhere else, they could be other numbers, as in "Lot 5, 120 feet".
import ./calls { Call, Refusal }
import ./damaged_words { broken_word_start }
import ./fractions
import ./leads { ends_distance_of, lead_start }
import ./numbers
import ./numerals
import ./rules
import ./runs { run_start }
import ./vocabulary { Unit, digits, letters, spaces }

pub const between_pieces = ascii_set(" \t\r\n\u{c}.,;:-/")
const in_split_number = ascii_set_where(byte => digits.has(byte) or between_pieces.has(byte))

// What's expected at an offset. A scan keeps one for the last refused bearing or amount, which the
// listed calls don't show, so that the next amount needn't look back any further.
pub data Landmark { at: Size = 0, expected: Expected = :nothing }
pub type Expected = nothing | links_or_inches | distance

pub fn Expected.covers(self, unit: Unit) -> Bool {
  self is :distance or (self is :links_or_inches and unit is :links | :inches)
}

pub fn after_refused_bearing(refusal: Refusal) -> Landmark {
  Landmark { at: refusal.span.end, expected: :distance }
}

// Goes back from an amount over any other pieces of its number, and says what's expected there.
pub fn before_split_number(
  text: [u8],
  start: Size,
  previous: Call,
  landmark: Landmark,
) -> Landmark {
  proved require previous.span.end <= start <= text.size
  claim never panics
  claim terminates
  claim result.at <= start and shows_pieces(result, text, start, previous)

  // The é of "é20" is a piece, as the S of "S20" is.
  last = if vocabulary.ends_accented_letter(text, start) { start - "é".size } else { start }
  before = before_pieces(text, max(last, previous.span.end), previous, landmark)
  if before.expected is not :nothing or not text[before.at..start].has('/') { return before }

  // A split fraction may come after its whole number and a word, as in "12 and 1/ 2".
  joint = fractions.joint_before(text, before.at) else return before
  end = max(run_start(text, joint.start, spaces), previous.span.end)
  integer = before_pieces(text, end, previous, landmark)
  if text.skip(integer.at, between_pieces) < end { integer } else { before }
}

// Whether the landmark shows each split number that ends here, and was expected.
pub spec fn shows_pieces(before: Landmark, text: [u8], end: Size, previous: Call) -> Bool {
  every at in previous.span.end..end {
    every unit: Unit {
      if rules.is_expected(unit, previous, text, at) and rules.is_split(text, at, end) {
        before.expected.covers(unit)
          and any k in before.at..end { numerals.is_digit(text.get(k) else 0) }
      }
    }
  }
}

// Goes back over pieces until something is expected, or there are no more.
fn before_pieces(text: [u8], end: Size, previous: Call, landmark: Landmark) -> Landmark {
  proved require previous.span.end <= end <= text.size
  claim never panics
  claim terminates
  claim previous.span.end <= result.at <= end and shows_pieces(result, text, end, previous)

  var start = max(figures_start(text, end), previous.span.end)
  var expected = expected_at(text, start, previous, landmark)
  while expected is :nothing and start > landmark.at {
    letters_start = misread_letters_start(text, start) else break
    start = max(figures_start(text, letters_start), previous.span.end)
    expected = expected_at(text, start, previous, landmark)
  }

  Landmark { at: start, expected }
}

// If there are letters before this offset that touch a true digit, as the S of 1S0 does, returns
// where they start. The halves of a call's broken word are one word.
fn misread_letters_start(text: [u8], end: Size) -> Size? {
  proved require end <= text.size
  claim never panics
  claim terminates
  claim if result is some(start) { start < end }

  var start = run_start(text, end, letters)
  if start == end { return none }
  while broken_word_start(text, start) is some(earlier) {
    start = run_start(text, earlier, letters)
  }

  touches_digit = [start - 1, text.skip(end, letters)].any(at => text.get(at) is some('0'..='9'))
  if not touches_digit { return none }

  // The piece of "distance ofS1" starts after the "of".
  if start + 2 < end and ends_distance_of(text, start + 2) { start + 2 } else { start }
}

// Goes back from this offset over figures, fractions such as ½, and what may come between them.
fn figures_start(text: [u8], end: Size) -> Size {
  claim result <= end and (result == 0 or not in_split_number.has(text[result - 1]))
  claim every at in result..end { in_split_number.has(text[at]) or text[at] >= 0x80 }
  claim result == end or text[result] is not 0x80..=0xbf

  var start = run_start(text, end, in_split_number)
  while numbers.final_glyph(text[..start]) is some(glyph) {
    start = run_start(text, start - glyph.spellings.size, in_split_number)
  }

  start
}

// A distance is expected after a bearing or "distance of", and links or inches after a distance.
// Spaces, punctuation and "for" may come between.
pub fn expected_at(text: [u8], end: Size, previous: Call, landmark: Landmark) -> Expected {
  proved require previous.span.end <= end <= text.size
  claim every at in previous.span.end..end + 1 {
    every unit: Unit {
      if rules.is_expected(unit, previous, text, at) and rules.is_lead(text, at, end) {
        result.covers(unit)
      }
    }
  }

  start = max(lead_start(text, end), previous.span.end)
  if ends_bearing(previous, start) or ends_distance_of(text, start) { return :distance }
  if 0 < start == previous.span.end { return :links_or_inches }
  if start <= landmark.at { landmark.expected } else { :nothing }
}

pub fn ends_bearing(previous: Call, at: Size) -> Bool {
  previous.value is :bearing(_) and previous.span.end == at
}
