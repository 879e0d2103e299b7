// Decides whether a phrase is a distance, reads its amount, and lists the repairs that took.
import ./calls { Call, Distance, Reading, Refusal, Repair }
import ./numbers { Amount, run_start }
import ./phrases { DistancePhrase, Span }
import ./vocabulary { amount_figures, digits, is_letter_or_digit, spaces }

pub fn read(text: [u8], phrase: DistancePhrase, previous: read Call?) -> Reading {
  touches_bearing =
    previous is some(call) and call.value is :bearing(_) and call.span.end == phrase.number.start
  last = if touches_bearing { without_punctuation(text, phrase.number) } else { phrase.number }
  integer = integer_before_fraction(text, last)
  number = Span { start: (integer else last).start, end: last.end }

  // Deeds often give a number twice, as in "one hundred (100) feet".
  is_bracketed = text[number.end] == ')'
  if is_bracketed and not text[..number.start].ends_with("(") { return :prose }
  span = Span { start: number.start - Int(is_bracketed), end: phrase.span.end }

  amount = read_amount(text, integer, last)
  if is_word(text, number, amount) { return :prose }
  refusal = Refusal { span, reason: :unclear_distance }
  has_clear_start = touches_bearing or is_bracketed or not continues_something(text, span.start)
  if not has_clear_start { return :refused(refusal) }
  distance = Distance { amount: amount else return :refused(refusal), unit: phrase.unit }

  var repairs = List<Repair>()
  if integer is some(first) { calls.add_digit_repairs(edit repairs, text, first) }
  calls.add_digit_repairs(edit repairs, text, last)
  :call(Call { span, value: :distance(distance), repairs })
}

// In N.45°E.120 feet, the last period is the bearing's, and isn't a decimal point.
fn without_punctuation(text: [u8], number: Span) -> Span {
  var rest = number.of_text(text)
  rest = rest.strip_prefix(".") else rest
  rest = rest.strip_prefix(",") else rest
  Span { start: number.end - rest.size, end: number.end }
}

// If a number is only a fraction, finds the whole number that goes with it: the 12 of "12 1/2" or
// "12 and ½".
fn integer_before_fraction(text: [u8], number: Span) -> Span? {
  if numbers.final_fraction(number.of_text(text)) is not some((_, 0)) { return none }
  var end = run_start(text, number.start, vocabulary.angle_gap)
  if text[..end].ends_with_no_case_ascii("and") {
    end = run_start(text, end - 3, spaces)
  } else if text[..end].ends_with("&") {
    end = run_start(text, end - 1, spaces)
  }

  if not digits.has(try text[..end].last()) { return none }
  integer = Span { start: run_start(text, end, amount_figures), end }
  is_end_of_word = numbers.has_no_true_digit(integer.of_text(text))
    and not vocabulary.stands_apart(text, integer.start)
  if is_end_of_word { none } else { integer }
}

fn read_amount(text: [u8], integer: Span?, last: Span) -> Amount? {
  bytes = last.of_text(text)
  (fraction, start) = numbers.final_fraction(bytes) else return numbers.decimal(bytes)
  before = if integer is some(span) { span.of_text(text) } else { bytes[..start] }
  numbers.mixed(if before.is_empty() { 0 } else { try numbers.grouped(before) }, fraction)
}

// A number that is all letters has to stand by itself, unlike those in "all rods", "we'll chain"
// and "Oft", and be more than zero, unlike that in "John O Miles".
fn is_word(text: [u8], number: Span, amount: Amount?) -> Bool {
  if not numbers.has_no_true_digit(number.of_text(text)) { return false }
  not vocabulary.stands_apart(text, number.start)
    or text[number.end].is_letter()
    or amount?.scaled == 0
}

// Whether a number is the rest of something else, as the last numbers of 1S0, 1·5 and 10-20 are.
fn continues_something(text: [u8], start: Size) -> Bool {
  before = text[..start]
  at = before.find_last_where(byte => is_letter_or_digit(byte) or spaces.has(byte))
    else return false
  digits.has(before[at]) or (at == start - 1 and before[at].is_letter())
}
