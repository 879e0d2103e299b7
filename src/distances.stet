// Decides whether a phrase is a distance, reads its amount, and lists the repairs that took.
import ./calls { Call, Distance, Reading, Refusal, Repair }
import ./damaged_words { continues_something }
import ./fractions
import ./inches { goes_on_after_feet }
import ./numbers { Amount }
import ./numerals
import ./phrases { DistancePhrase, Span }
import ./rules { Parts }
import ./runs { run_start }
import ./split_numbers { Landmark, before_split_number, between_pieces, ends_bearing, expected_at }
import ./vocabulary { angle_gap, spaces }

const after_integer = ascii_set_where(byte => angle_gap.has(byte) or byte == '&')

pub fn read(
  text: [u8],
  phrase: DistancePhrase,
  previous: Call,
  edit landmark: Landmark,
) -> Reading {
  require phrase.span.end <= text.size
  proved require previous.span.end <= phrase.span.start
  claim never panics
  claim terminates
  claim if result is :call(call) {
    call.span.end == phrase.span.end and rules.may_follow(call, previous, text)
  }

  // The amount runs to the end of the number, so its last figures or its fraction aren't dropped.
  claim if result is :call(call) {
    call.value is :distance(distance) and any parts: Parts {
      rules.is_amount_in(call, distance.amount, text, parts)
        and (parts.fraction?.0 else parts.number).end == phrase.number.end
    }
  }

  // Only a letter in the amount becomes a digit, and never one in the unit.
  claim if result is :call(call) {
    every repair in call.repairs { repair.span.end <= phrase.number.end }
  }

  whole = fractions.whole_number_before(text, phrase.number, previous)
  start = if whole is :starts_at(at) { at } else { phrase.number.start }
  touches_bearing = ends_bearing(previous, start)
  found = Span { start, end: phrase.number.end }
  number = if touches_bearing { without_punctuation(text, found) } else { found }

  // The ll of "all rods" is no amount, whatever comes before it.
  ends_word = not touches_bearing and vocabulary.ends_letter(text, number.start)
  if ends_word and numbers.has_no_true_digit(number.of_text(text)) { return :prose }

  // Deeds often give a number twice, as in "one hundred (100) feet".
  is_closed = text[number.end] == ')'
  is_bracketed = is_closed and text[previous.span.end..number.start].ends_with("(")
  span = Span { start: number.start - Int(is_bracketed), end: phrase.span.end }

  // Other figures before the amount are pieces of it where it's expected, as in "E 120. 50 feet".
  // Anywhere else, they could be those of "Lot 5, 120 feet".
  earlier = landmark
  before = before_split_number(text, span.start, previous, earlier)
  landmark = Landmark { at: span.start, expected: before.expected }
  first = text.skip(before.at, between_pieces)
  if not is_bracketed and first < span.start and before.expected.covers(phrase.unit) {
    pieces = Span { start: first, end: span.end }
    return :refused(Refusal { span: pieces, reason: :unclear_distance })
  }

  lacks_integer = whole is :lost
  if is_closed and not is_bracketed and not lacks_integer { return :prose }

  // A foot mark is also a minute mark and a quote, so it only counts where a distance is expected.
  has_foot_mark = not text[span.end - 1].is_letter()
  if has_foot_mark and expected_at(text, span.start, previous, earlier) is not :distance {
    return :prose
  }

  parts = parts_of(text, number)
  amount = read_amount(text, parts)
  if not touches_bearing and is_word(text, number, amount) { return :prose }

  // The amount of "E . 5 chains" could be .5, unless it has a point of its own.
  if loose_period_before(text, number.start) is some(period)
      and not number.of_text(text).has('.')
      and expected_at(text, span.start, previous, earlier) is :distance {
    return :refused(Refusal { span: Span { ..span, start: period }, reason: :unclear_distance })
  }

  refusal = Reading.refused(Refusal { span, reason: :unclear_distance })
  if lacks_integer { return refusal }
  if not touches_bearing and not is_bracketed and continues_something(text, start, previous) {
    return refusal
  }

  if phrase.unit is :feet and goes_on_after_feet(text[span.end..], has_foot_mark) { return refusal }
  distance = Distance { amount: amount else return refusal, unit: phrase.unit }

  var repairs = List<Repair>()
  calls.add_digit_repairs(edit repairs, text, parts.number)
  if parts.fraction is some((at, _)) { calls.add_digit_repairs(edit repairs, text, at) }
  call = Call { span, value: :distance(distance), repairs }
  prove rules.is_amount_in(call, distance.amount, text, parts)
  :call(call)
}

// In N.45°E.120 feet, the last period is the bearing's, and isn't a decimal point.
fn without_punctuation(text: [u8], number: Span) -> Span {
  var rest = number.of_text(text)
  rest = rest.strip_prefix(".") else rest
  rest = rest.strip_prefix(",") else rest
  Span { start: number.end - rest.size, end: number.end }
}

// If a period with a space on each side comes just before this offset, returns where it is.
fn loose_period_before(text: [u8], at: Size) -> Size? {
  end = run_start(text, at, spaces)
  some([before, '.']) = text.slice(end - 2, end) else return none
  if end < at and spaces.has(before) { end - 1 } else { none }
}

// Tells a fraction from its whole number, and leaves out the space or the "and" between them.
fn parts_of(text: [u8], number: Span) -> Parts {
  bytes = number.of_text(text)
  (fraction, start) = numbers.final_fraction(bytes) else return Parts { number, fraction: none }
  integer_size = min(start, bytes.find_in(after_integer) else bytes.size)
  Parts {
    number: Span { start: number.start, end: number.start + integer_size },
    fraction: (Span { start: number.start + start, end: number.end }, fraction),
  }
}

fn read_amount(text: [u8], parts: Parts) -> Amount? {
  proved require parts.number.end <= text.size
  proved require if parts.fraction is some((at, fraction)) {
    parts.number.end <= at.start < at.end <= text.size
      and numerals.spells_fraction(at.of_text(text), fraction)
  }

  claim if result is some(amount) {
    rules.spells_amount(text, parts, amount) and text.get(parts.number.start) != '('
  }

  bytes = parts.number.of_text(text)
  (at, fraction) = parts.fraction else return numbers.decimal(bytes)
  numbers.mixed(
    if at.start == parts.number.start { 0 } else { try numbers.grouped(bytes) },
    fraction,
  )
}

// A number that is all letters has to stand by itself, unlike those in "all rods", "we'll chain"
// and "Oft", and be more than zero, unlike that in "John O Miles".
fn is_word(text: [u8], number: Span, amount: Amount?) -> Bool {
  if not numbers.has_no_true_digit(number.of_text(text)) { return false }
  not vocabulary.stands_apart(text, number.start)
    or text[number.end].is_letter()
    or amount?.scaled == 0
}
