// Decides whether a phrase is a distance, reads its amount, and lists the repairs that took.
import ./calls { Call, Distance, Reading, Refusal, Repair }
import ./damaged_words { continues_something }
import ./fractions
import ./inches { goes_on_after_feet }
import ./numbers { Amount }
import ./numerals
import ./phrases { DistancePhrase, Span }
import ./rules { Parts }
import ./runs { run_start }
import ./split_numbers { Landmark, before_split_number, between_pieces, ends_bearing, expected_at }
import ./vocabulary { Unit, angle_gap, spaces }

const after_integer = ascii_set_where(byte => angle_gap.has(byte) or byte == '&')

pub fn read(
  text: [u8],
  phrase: DistancePhrase,
  previous: Call,
  edit landmark: Landmark,
) -> Reading {
  require phrase.span.end <= text.size
  proved require previous.span.end <= phrase.span.start
  claim never panics
  claim terminates
  claim if result is :call(call) {
    call.span.end == phrase.span.end and rules.may_follow(call, previous, text)
  }

  // The amount runs to the end of the number, so its last figures or its fraction aren't dropped.
  claim if result is :call(call) {
    call.value is :distance(distance) and any parts: Parts {
      rules.is_amount_in(call, distance.amount, text, parts)
        and (parts.fraction?.0 else parts.number).end == phrase.number.end
    }
  }

  // Only a letter in the amount becomes a digit, and never one in the unit.
  claim if result is :call(call) {
    every repair in call.repairs { repair.span.end <= phrase.number.end }
  }

  written = Written.of(text, phrase, previous)

  // Four questions decide it, and each has to come before the next. First, the ll of "all rods" is
  // no amount, whatever comes before it, so it can't be a piece of one or move the landmark.
  if written.ends_word(text) { return :prose }

  // Second, the last piece of a split number may look like prose by itself, as in "E 12 O feet".
  earlier = landmark
  if written.with_earlier_pieces(text, previous, edit landmark) is some(pieces) {
    return unclear(pieces)
  }

  // Third, prose gets no warning, however doubtful it would be as an amount.
  if written.is_prose(text, previous, earlier) { return :prose }

  // Last, an amount is refused if some of it may lie outside its figures, or they spell no number.
  if written.with_loose_period(text, previous, earlier) is some(span) { return unclear(span) }
  if written.is_incomplete(text, previous) { return unclear(written.span) }
  parts = parts_of(text, written.number)
  amount = read_amount(text, parts) else return unclear(written.span)
  distance = Distance { amount, unit: phrase.unit }

  var repairs = List<Repair>()
  calls.add_digit_repairs(edit repairs, text, parts.number)
  if parts.fraction is some((at, _)) { calls.add_digit_repairs(edit repairs, text, at) }
  call = Call { span: written.span, value: :distance(distance), repairs }
  prove rules.is_amount_in(call, distance.amount, text, parts)
  :call(call)
}

fn unclear(span: Span) -> Reading { :refused(Refusal { span, reason: :unclear_distance }) }

// A phrase with the rest of its amount. `number` takes in a fraction's whole number, and `span` any
// opening bracket too.
data Written { span: Span, number: Span, unit: Unit, placement: Placement, has_lost_whole: Bool }
  where span.holds(number) and number.end < span.end

// What parts an amount from the text before it.
type Placement =
  | after_bearing  // It touches a listed bearing, as in "N45°E120 feet".
  | in_brackets    // Deeds often give a number twice, as in "one hundred (100) feet".
  | in_text        // Nothing does, so it could be the rest of what's before it.

fn Written.of(text: [u8], phrase: DistancePhrase, previous: Call) -> Written {
  proved require previous.span.end <= phrase.span.start and phrase.span.end <= text.size

  whole = fractions.whole_number_before(text, phrase.number, previous)
  start = if whole is :starts_at(at) { at } else { phrase.number.start }
  var number = Span { start, end: phrase.number.end }, placement = Placement.in_text
  if ends_bearing(previous, start) {
    (number, placement) = (without_punctuation(text, number), :after_bearing)
  } else if text[number.end] == ')' and text[previous.span.end..start].ends_with("(") {
    placement = :in_brackets
  }

  span = Span { start: number.start - Int(placement is :in_brackets), end: phrase.span.end }
  Written { span, number, unit: phrase.unit, placement, has_lost_whole: whole is :lost }
}

// In N.45°E.120 feet, the last period is the bearing's, and isn't a decimal point.
fn without_punctuation(text: [u8], number: Span) -> Span {
  var rest = number.of_text(text)
  rest = rest.strip_prefix(".") else rest
  rest = rest.strip_prefix(",") else rest
  Span { start: number.end - rest.size, end: number.end }
}

// Whether the amount is all letters, and is the end of a word.
fn Written.ends_word(self, text: [u8]) -> Bool {
  @placement is not :after_bearing
    and vocabulary.ends_letter(text, @number.start)
    and numbers.has_no_true_digit(@number.of_text(text))
}

// If the amount is the last piece of a split number, returns where all of that is, with its unit.
// The landmark moves up to this amount either way.
fn Written.with_earlier_pieces(self, text: [u8], previous: Call, edit landmark: Landmark) -> Span? {
  proved require previous.span.end <= @span.start and @span.end <= text.size

  before = before_split_number(text, @span.start, previous, landmark)
  landmark = Landmark { at: @span.start, expected: before.expected }
  first = text.skip(before.at, between_pieces)
  is_split =
    @placement is not :in_brackets and first < @span.start and before.expected.covers(@unit)
  if is_split { Span { start: first, end: @span.end } } else { none }
}

fn Written.is_prose(self, text: [u8], previous: Call, landmark: Landmark) -> Bool {
  proved require previous.span.end <= @span.start and @span.end <= text.size

  // The bracket of "(see note 5) links" closes something else, but "(12 and a 1/2) rods" is meant.
  if text[@number.end] == ')' and @placement is not :in_brackets and not @has_lost_whole {
    return true
  }

  // A foot mark is also a minute mark and a quote, so it only counts where a distance is expected.
  if @has_foot_mark(text) and expected_at(text, @span.start, previous, landmark) is not :distance {
    return true
  }

  @placement is not :after_bearing and is_word(text, @number)
}

fn Written.has_foot_mark(self, text: [u8]) -> Bool { not text[@span.end - 1].is_letter() }

// A number that is all letters has to stand by itself, unlike those in "all rods", "we'll chain"
// and "Oft", and be more than zero, unlike that in "John O Miles".
fn is_word(text: [u8], number: Span) -> Bool {
  if not numbers.has_no_true_digit(number.of_text(text)) { return false }
  not vocabulary.stands_apart(text, number.start)
    or text[number.end].is_letter()
    or read_amount(text, parts_of(text, number))?.scaled == 0
}

// The amount of "E . 5 chains" could be .5, unless it has a point of its own. If so, this returns
// the span from that period on.
fn Written.with_loose_period(self, text: [u8], previous: Call, landmark: Landmark) -> Span? {
  proved require previous.span.end <= @span.start and @span.end <= text.size

  period = try loose_period_before(text, @number.start)
  if @number.of_text(text).has('.') { return none }
  if expected_at(text, @span.start, previous, landmark) is not :distance { return none }
  Span { start: period, end: @span.end }
}

// If a period with a space on each side comes just before this offset, returns where it is.
fn loose_period_before(text: [u8], at: Size) -> Size? {
  end = run_start(text, at, spaces)
  some([before, '.']) = text.slice(end - 2, end) else return none
  if end < at and spaces.has(before) { end - 1 } else { none }
}

// Whether the length starts before the amount's figures, or goes on after its unit.
fn Written.is_incomplete(self, text: [u8], previous: Call) -> Bool {
  @has_lost_whole
    or (@placement is :in_text and continues_something(text, @number.start, previous))
    or (@unit is :feet and goes_on_after_feet(text[@span.end..], @has_foot_mark(text)))
}

// Tells a fraction from its whole number, and leaves out the space or the "and" between them.
fn parts_of(text: [u8], number: Span) -> Parts {
  bytes = number.of_text(text)
  (fraction, start) = numbers.final_fraction(bytes) else return Parts { number, fraction: none }
  integer_size = min(start, bytes.find_in(after_integer) else bytes.size)
  Parts {
    number: Span { start: number.start, end: number.start + integer_size },
    fraction: (Span { start: number.start + start, end: number.end }, fraction),
  }
}

fn read_amount(text: [u8], parts: Parts) -> Amount? {
  proved require parts.number.end <= text.size
  proved require if parts.fraction is some((at, fraction)) {
    parts.number.end <= at.start < at.end <= text.size
      and numerals.spells_fraction(at.of_text(text), fraction)
  }

  claim if result is some(amount) {
    rules.spells_amount(text, parts, amount) and text.get(parts.number.start) != '('
  }

  bytes = parts.number.of_text(text)
  (at, fraction) = parts.fraction else return numbers.decimal(bytes)
  numbers.mixed(
    if at.start == parts.number.start { 0 } else { try numbers.grouped(bytes) },
    fraction,
  )
}
