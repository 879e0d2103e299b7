// Decides whether a phrase is a bearing, reads its angle, and lists the repairs that took.
import ./calls { Angle, Bearing, Call, Reading, Refusal, Repair }
import ./letter_doubts
import ./numbers
import ./phrases { BearingPhrase, Marked, Part, Span }
import ./rules { Fields }
import ./vocabulary { Mark, lone_signs }

pub fn read(text: [u8], found: BearingPhrase) -> Reading {
  require found.span.end <= text.size
  claim never panics
  claim terminates
  claim if result is :call(call) {
    call.span == found.span and rules.points_into(call, text) and rules.is_read_right(call, text)
  }

  claim if result is :call(call) {
    call.value is :bearing(bearing)
      and rules.spells_angle(text, marked_fields(text, found), bearing.angle)
  }

  // Letters become digits in the numbers that the scanner marked, and nowhere else.
  claim if result is :call(call) {
    every repair in call.repairs {
      repair.fix is :degree_sign or is_in_number(found, repair.span)
    }
  }

  claim if result is :call(call) {
    rules.lists_letters(call.repairs, text, found.first.number)
      and (if found.second is some(part) { rules.lists_letters(call.repairs, text, part.number) })
      and (if found.third is some(part) { rules.lists_letters(call.repairs, text, part.number) })
  }

  span = found.span
  phrase = split_off_degree_sign(text, found)
  if is_prose(text, phrase) { return :prose }
  if letter_doubts.longer_bearing(text, phrase) is some(longer) {
    return :refused(Refusal { span: longer, reason: :unclear_bearing })
  }

  unclear = Reading.refused(Refusal { span, reason: :unclear_bearing })
  (angle, degree_mark) =
    whole_angle(text, phrase) else fractional_angle(text, phrase) else return unclear
  if letter_doubts.is_mark_in_doubt(text, phrase) { return unclear }
  if degree_mark is some(mark) and is_misread(mark) and not is_stand_in(mark.span.of_text(text)) {
    return unclear
  }

  bearing = Bearing.checked(phrase.meridian, angle, phrase.side)
    else return :refused(Refusal { span, reason: :out_of_range })

  var repairs = List<Repair>()
  add_repairs(edit repairs, text, phrase.first, degree_mark)
  if phrase.second is some(part) { add_repairs(edit repairs, text, part, degree_mark) }
  if phrase.third is some(part) { add_repairs(edit repairs, text, part, degree_mark) }
  call = Call { span, value: :bearing(bearing), repairs }
  spec fields = marked_fields(text, found)
  prove rules.spells_angle(text, fields, angle)
  prove every repair in call.repairs { rules.is_in_place(repair, fields) }
  prove rules.is_angle_in(call, angle, text, fields)
  :call(call)
}

// Where the scanner's marks put the degrees, the minutes and the seconds.
spec fn marked_fields(text: [u8], found: BearingPhrase) -> Fields {
  require found.span.end <= text.size <= 1 << 48

  phrase = split_off_degree_sign(text, found)
  if whole_angle(text, phrase) is none {
    fractional_fields(text, phrase)
  } else {
    whole_fields(phrase)
  }
}

spec fn whole_fields(phrase: BearingPhrase) -> Fields {
  nothing = Span { start: phrase.span.end, end: phrase.span.end }
  Fields {
    degrees: phrase.first.number,
    minutes: phrase.second?.number else nothing,
    seconds: phrase.third?.number else nothing,
  }
}

spec fn fractional_fields(text: [u8], phrase: BearingPhrase) -> Fields {
  last = (phrase.second else phrase.first).number
  (fraction, start) =
    numbers.final_fraction(rules.bytes_at(text, last)) else return whole_fields(phrase)
  first = phrase.first.number
  Fields {
    degrees: Span { start: first.start, end: min(first.end, last.start + start) },
    minutes: Span { start: last.start + start, end: last.end },
    seconds: Span { start: phrase.span.end, end: phrase.span.end },
    fraction,
  }
}

spec fn is_in_number(phrase: BearingPhrase, span: Span) -> Bool {
  phrase.first.number.holds(span)
    or (phrase.second is some(second) and second.number.holds(span))
    or (phrase.third is some(third) and third.number.holds(span))
}

fn is_prose(text: [u8], phrase: BearingPhrase) -> Bool {
  first = phrase.first
  degrees = first.number.of_text(text)
  if letter_doubts.is_possessive(text, phrase.span.start) { return true }
  if first.mark?.kind == :degree_sign { return false }
  if first.mark is not none and has_marked_minutes(phrase) { return false }

  if numbers.has_no_true_digit(degrees) {
    // NOW, Slow, or LOT NO 5 EAST
    if first.number.start > 0 and text[first.number.start - 1].is_letter() { return true }

    // North Old West Road, or N. Ole Hanson
    if not vocabulary.is_word_end(text, first.number.end) { return true }

    // N O W, in a heading
    if degrees.size == 1 and first.mark is none and phrase.second is none { return true }
  }

  if first.mark is not none or phrase.second?.mark is not none { return false }

  // With no marks, it could be U.S. 40 East, or a part of a section: the N 1/2 E 1/2, or N2 E2.
  not starts_word(text, phrase.span.start)
    or ends_us(text, phrase.span.start)
    or numbers.final_fraction(degrees) is some((_, 0))
    or text.get(phrase.span.end) is some('0'..='9')
}

// The N of "stake.N" or "thence-N" starts a word, but the S of "U.S" or "Smith's" doesn't.
fn starts_word(text: [u8], at: Size) -> Bool {
  vocabulary.stands_apart(text, at)
    or (text.slice(at - 3, at) is some([first, second, '.' | '-'])
      and first.is_letter()
      and second.is_letter())
}

// Whether the S of "U. S." is here. A byte that isn't ASCII may be part of some other space.
fn ends_us(text: [u8], at: Size) -> Bool {
  before = text.first_items(at)
  u = before.find_last_where(byte => byte != '.' and byte < 0x80 and not byte.is_space())
    else return false
  before[u] == 'U'
    and vocabulary.stands_apart(text, u)
    and text.get(at) == 'S'
    and vocabulary.is_word_end(text, at + 1)
}

fn has_marked_minutes(phrase: BearingPhrase) -> Bool {
  phrase.second?.mark is some(mark) and is_minute_mark(mark.kind)
}

fn is_minute_mark(kind: Mark) -> Bool { kind is :single_quote | :minute_word }

// A degree sign is often read as a zero, as in 450 30' or 45030'. Degrees never have a third digit,
// so before marked minutes, that zero becomes the mark.
fn split_off_degree_sign(text: [u8], phrase: BearingPhrase) -> BearingPhrase {
  number = phrase.first.number
  if number.size() < 3 or text[number.start + 2] is not '0' | 'O' { return phrase }
  sign = Span { start: number.start + 2, end: number.start + 3 }
  first = Part {
    number: Span { start: number.start, end: sign.start },
    mark: Marked { kind: :stray, span: sign },
  }

  match phrase.first.mark {
    none if number.size() == 3 and has_marked_minutes(phrase) => BearingPhrase { ..phrase, first }
    some(mark) if number.size() == 5 and is_minute_mark(mark.kind) and phrase.third is none => {
      second = Part { number: Span { start: sign.end, end: number.end }, mark }
      BearingPhrase { ..phrase, first, second, third: phrase.second }
    }
    else => phrase
  }
}

// Reads degrees, minutes and seconds, and also returns the mark that stands for the degree sign.
fn whole_angle(text: [u8], phrase: BearingPhrase) -> (Angle, Marked?)? {
  claim if result is some((angle, mark)) {
    rules.spells_angle(text, whole_fields(phrase), angle) and mark == phrase.first.mark
  }

  if not has_degree_mark(phrase.first, has_marked_minutes(phrase)) { return none }
  var angle = Angle {
    degrees: try field(phrase.first.number.of_text(text)),
    minutes: 0,
    seconds: 0,
  }

  if phrase.second is some(part) {
    if part.mark is some(mark) and not is_minute_mark(mark.kind) { return none }
    angle.minutes = try field(part.number.of_text(text))
  }

  if phrase.third is some(part) {
    if part.mark is some(mark) and mark.kind is not :double_quote | :second_word { return none }
    angle.seconds = try field(part.number.of_text(text))
  }

  (angle, phrase.first.mark)
}

// Reads degrees with a fraction, such as 45½° or 45 3/4, if that makes a whole number of seconds.
fn fractional_angle(text: [u8], phrase: BearingPhrase) -> (Angle, Marked?)? {
  claim if result is some((angle, _)) {
    rules.spells_angle(text, fractional_fields(text, phrase), angle)
  }

  last = phrase.second else phrase.first
  if phrase.third is not none or not has_degree_mark(last, false) { return none }
  (fraction, start) = try numbers.final_fraction(last.number.of_text(text))
  if 3600 % fraction.denominator != 0 { return none }
  seconds = 3600 / fraction.denominator * fraction.numerator

  first = phrase.first.number.of_text(text)
  degrees = if phrase.second is none {
    if start == 0 { 0 } else { try field(first[..start]) }
  } else {
    if start > 0 or phrase.first.mark is not none { return none }
    try field(first)
  }

  (Angle { degrees, minutes: seconds / 60, seconds: seconds % 60 }, last.mark)
}

// Whether a number's mark, or its lack of one, lets it be degrees.
fn has_degree_mark(part: Part, has_minutes: Bool) -> Bool {
  mark = part.mark else return true
  match mark.kind {
    :degree_sign | :degree_word | :stray => true
    :letter_o => part.number.size() > 1           // 4o could be 4° or 40.
    :single_quote | :double_quote => has_minutes  // Otherwise it may mean minutes, or feet.
    :minute_word | :second_word => false
  }
}

// A padded third digit isn't read, since 010 could be 10, or 01°.
fn field(bytes: [u8]) -> Int? {
  value = try numbers.whole(bytes)
  if bytes.size > 2 and value < 100 { none } else { value }
}

fn add_repairs(edit repairs: List<Repair>, text: [u8], part: Part, degree_mark: Marked?) {
  calls.add_digit_repairs(edit repairs, text, part.number)
  if part.mark is some(mark) and degree_mark == mark and is_misread(mark) {
    repairs.push(Repair { span: mark.span, fix: :degree_sign })
  }
}

fn is_misread(degree_mark: Marked) -> Bool { degree_mark.kind is not :degree_sign | :degree_word }

// The scanners only mark such bytes as a misread sign. That isn't proved, so it's checked here.
fn is_stand_in(bytes: [u8]) -> Bool {
  claim result == rules.could_be_sign(bytes)

  first = bytes.first() else return false
  (bytes.size == 1 and lone_signs.has(first)) or bytes == "''" or bytes.all(byte => byte >= 0x80)
}
