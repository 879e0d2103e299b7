// Decides whether a phrase is a distance, reads its amount, and lists the repairs that took.
import ./calls { Call, Distance, Reading, Refusal, Repair }
import ./damaged_words { broken_word_start, continues_something }
import ./fractions
import ./inches { goes_on_after_feet }
import ./leads { ends_distance_of, lead_start }
import ./numbers { Amount }
import ./numerals
import ./phrases { DistancePhrase, Span }
import ./rules { Parts }
import ./runs { run_start }
import ./vocabulary { Unit, angle_gap, digits, letters, spaces }

const between_pieces = ascii_set(" \t\r\n\u{c}.,;:-/")
const in_split_number = ascii_set_where(byte => digits.has(byte) or between_pieces.has(byte))
const after_integer = ascii_set_where(byte => angle_gap.has(byte) or byte == '&')

// What's expected at an offset. A scan keeps one for the last refused bearing or amount, which the
// listed calls don't show, so that the next amount needn't look back any further.
pub data Landmark { at: Size = 0, expected: Expected = :nothing }
pub type Expected = nothing | links_or_inches | distance

fn Expected.covers(self, unit: Unit) -> Bool {
  self is :distance or (self is :links_or_inches and unit is :links | :inches)
}

pub fn after_refused_bearing(refusal: Refusal) -> Landmark {
  Landmark { at: refusal.span.end, expected: :distance }
}

pub fn read(
  text: [u8],
  phrase: DistancePhrase,
  previous: Call,
  edit landmark: Landmark,
) -> Reading {
  require phrase.span.end <= text.size
  proved require previous.span.end <= phrase.span.start
  claim never panics
  claim terminates
  claim if result is :call(call) {
    call.span.end == phrase.span.end and rules.may_follow(call, previous, text)
  }

  // The amount runs to the end of the number, so its last figures or its fraction aren't dropped.
  claim if result is :call(call) {
    call.value is :distance(distance) and any parts: Parts {
      rules.is_amount_in(call, distance.amount, text, parts)
        and (parts.fraction?.0 else parts.number).end == phrase.number.end
    }
  }

  // Only a letter in the amount becomes a digit, and never one in the unit.
  claim if result is :call(call) {
    every repair in call.repairs { repair.span.end <= phrase.number.end }
  }

  whole = fractions.whole_number_before(text, phrase.number, previous)
  start = if whole is :starts_at(at) { at } else { phrase.number.start }
  touches_bearing = ends_bearing(previous, start)
  found = Span { start, end: phrase.number.end }
  number = if touches_bearing { without_punctuation(text, found) } else { found }

  // The ll of "all rods" is no amount, whatever comes before it.
  ends_word = not touches_bearing and vocabulary.ends_letter(text, number.start)
  if ends_word and numbers.has_no_true_digit(number.of_text(text)) { return :prose }

  // Deeds often give a number twice, as in "one hundred (100) feet".
  is_closed = text[number.end] == ')'
  is_bracketed = is_closed and text[previous.span.end..number.start].ends_with("(")
  span = Span { start: number.start - Int(is_bracketed), end: phrase.span.end }

  // Other figures before the amount are pieces of it where it's expected, as in "E 120. 50 feet".
  // Anywhere else, they could be those of "Lot 5, 120 feet".
  earlier = landmark
  before = before_split_number(text, span.start, previous, earlier)
  landmark = Landmark { at: span.start, expected: before.expected }
  first = text.skip(before.at, between_pieces)
  if not is_bracketed and first < span.start and before.expected.covers(phrase.unit) {
    pieces = Span { start: first, end: span.end }
    return :refused(Refusal { span: pieces, reason: :unclear_distance })
  }

  lacks_integer = whole is :lost
  if is_closed and not is_bracketed and not lacks_integer { return :prose }

  // A foot mark is also a minute mark and a quote, so it only counts where a distance is expected.
  has_foot_mark = not text[span.end - 1].is_letter()
  if has_foot_mark and expected_at(text, span.start, previous, earlier) is not :distance {
    return :prose
  }

  parts = parts_of(text, number)
  amount = read_amount(text, parts)
  if not touches_bearing and is_word(text, number, amount) { return :prose }

  // The amount of "E . 5 chains" could be .5, unless it has a point of its own.
  if loose_period_before(text, number.start) is some(period)
      and not number.of_text(text).has('.')
      and expected_at(text, span.start, previous, earlier) is :distance {
    return :refused(Refusal { span: Span { ..span, start: period }, reason: :unclear_distance })
  }

  refusal = Reading.refused(Refusal { span, reason: :unclear_distance })
  if lacks_integer { return refusal }
  if not touches_bearing and not is_bracketed and continues_something(text, start, previous) {
    return refusal
  }

  if phrase.unit is :feet and goes_on_after_feet(text[span.end..], has_foot_mark) { return refusal }
  distance = Distance { amount: amount else return refusal, unit: phrase.unit }

  var repairs = List<Repair>()
  calls.add_digit_repairs(edit repairs, text, parts.number)
  if parts.fraction is some((at, _)) { calls.add_digit_repairs(edit repairs, text, at) }
  call = Call { span, value: :distance(distance), repairs }
  prove rules.is_amount_in(call, distance.amount, text, parts)
  :call(call)
}

// In N.45°E.120 feet, the last period is the bearing's, and isn't a decimal point.
fn without_punctuation(text: [u8], number: Span) -> Span {
  var rest = number.of_text(text)
  rest = rest.strip_prefix(".") else rest
  rest = rest.strip_prefix(",") else rest
  Span { start: number.end - rest.size, end: number.end }
}

// If a period with a space on each side comes just before this offset, returns where it is.
fn loose_period_before(text: [u8], at: Size) -> Size? {
  end = run_start(text, at, spaces)
  some([before, '.']) = text.slice(end - 2, end) else return none
  if end < at and spaces.has(before) { end - 1 } else { none }
}

// Goes back from an amount over any other pieces of its number, and says what's expected there.
fn before_split_number(text: [u8], start: Size, previous: Call, landmark: Landmark) -> Landmark {
  proved require previous.span.end <= start <= text.size
  claim never panics
  claim terminates
  claim result.at <= start and shows_pieces(result, text, start, previous)

  // The é of "é20" is a piece, as the S of "S20" is.
  last = if vocabulary.ends_accented_letter(text, start) { start - "é".size } else { start }
  before = before_pieces(text, max(last, previous.span.end), previous, landmark)
  if before.expected is not :nothing or not text[before.at..start].has('/') { return before }

  // A split fraction may come after its whole number and a word, as in "12 and 1/ 2".
  joint = fractions.joint_before(text, before.at) else return before
  end = max(run_start(text, joint.start, spaces), previous.span.end)
  integer = before_pieces(text, end, previous, landmark)
  if text.skip(integer.at, between_pieces) < end { integer } else { before }
}

// Whether the landmark shows each split number that ends here, and was expected.
spec fn shows_pieces(before: Landmark, text: [u8], end: Size, previous: Call) -> Bool {
  every at in previous.span.end..end {
    every unit: Unit {
      if rules.is_expected(unit, previous, text, at) and rules.is_split(text, at, end) {
        before.expected.covers(unit)
          and any k in before.at..end { numerals.is_digit(text.get(k) else 0) }
      }
    }
  }
}

// Goes back over pieces until something is expected, or there are no more.
fn before_pieces(text: [u8], end: Size, previous: Call, landmark: Landmark) -> Landmark {
  proved require previous.span.end <= end <= text.size
  claim never panics
  claim terminates
  claim previous.span.end <= result.at <= end and shows_pieces(result, text, end, previous)

  var start = max(figures_start(text, end), previous.span.end)
  var expected = expected_at(text, start, previous, landmark)
  while expected is :nothing and start > landmark.at {
    letters_start = misread_letters_start(text, start) else break
    start = max(figures_start(text, letters_start), previous.span.end)
    expected = expected_at(text, start, previous, landmark)
  }

  Landmark { at: start, expected }
}

// If there are letters before this offset that touch a true digit, as the S of 1S0 does, returns
// where they start. A broken word is one word.
fn misread_letters_start(text: [u8], end: Size) -> Size? {
  proved require end <= text.size
  claim never panics
  claim terminates
  claim if result is some(start) { start < end }

  var start = run_start(text, end, letters)
  if start == end { return none }
  while broken_word_start(text, start) is some(earlier) {
    start = run_start(text, earlier, letters)
  }

  touches_digit = [start - 1, text.skip(end, letters)].any(at => text.get(at) is some('0'..='9'))
  if not touches_digit { return none }

  // The piece of "distance ofS1" starts after the "of".
  if start + 2 < end and ends_distance_of(text, start + 2) { start + 2 } else { start }
}

// Goes back from this offset over figures, fractions such as ½, and what may come between them.
fn figures_start(text: [u8], end: Size) -> Size {
  claim result <= end and (result == 0 or not in_split_number.has(text[result - 1]))
  claim every at in result..end { in_split_number.has(text[at]) or text[at] >= 0x80 }
  claim result == end or text[result] is not 0x80..=0xbf

  var start = run_start(text, end, in_split_number)
  while numbers.final_glyph(text[..start]) is some(glyph) {
    start = run_start(text, start - glyph.spellings.size, in_split_number)
  }

  start
}

// A distance is expected after a bearing or "distance of", and links or inches after a distance.
// Spaces, punctuation and "for" may come between.
fn expected_at(text: [u8], end: Size, previous: Call, landmark: Landmark) -> Expected {
  proved require previous.span.end <= end <= text.size
  claim every at in previous.span.end..end + 1 {
    every unit: Unit {
      if rules.is_expected(unit, previous, text, at) and rules.is_lead(text, at, end) {
        result.covers(unit)
      }
    }
  }

  start = max(lead_start(text, end), previous.span.end)
  if ends_bearing(previous, start) or ends_distance_of(text, start) { return :distance }
  if 0 < start == previous.span.end { return :links_or_inches }
  if start <= landmark.at { landmark.expected } else { :nothing }
}

fn ends_bearing(previous: Call, at: Size) -> Bool {
  previous.value is :bearing(_) and previous.span.end == at
}

// Tells a fraction from its whole number, and leaves out the space or the "and" between them.
fn parts_of(text: [u8], number: Span) -> Parts {
  bytes = number.of_text(text)
  (fraction, start) = numbers.final_fraction(bytes) else return Parts { number, fraction: none }
  integer_size = min(start, bytes.find_in(after_integer) else bytes.size)
  Parts {
    number: Span { start: number.start, end: number.start + integer_size },
    fraction: (Span { start: number.start + start, end: number.end }, fraction),
  }
}

fn read_amount(text: [u8], parts: Parts) -> Amount? {
  proved require parts.number.end <= text.size
  proved require if parts.fraction is some((at, fraction)) {
    parts.number.end <= at.start < at.end <= text.size
      and numerals.spells_fraction(at.of_text(text), fraction)
  }

  claim if result is some(amount) {
    rules.spells_amount(text, parts, amount) and text.get(parts.number.start) != '('
  }

  bytes = parts.number.of_text(text)
  (at, fraction) = parts.fraction else return numbers.decimal(bytes)
  numbers.mixed(
    if at.start == parts.number.start { 0 } else { try numbers.grouped(bytes) },
    fraction,
  )
}

// A number that is all letters has to stand by itself, unlike those in "all rods", "we'll chain"
// and "Oft", and be more than zero, unlike that in "John O Miles".
fn is_word(text: [u8], number: Span, amount: Amount?) -> Bool {
  if not numbers.has_no_true_digit(number.of_text(text)) { return false }
  not vocabulary.stands_apart(text, number.start)
    or text[number.end].is_letter()
    or amount?.scaled == 0
}
