// Decides what a fraction's whole number is, if the scanner found only the fraction.
import ./calls { Call }
import ./damaged_words { could_end_figure, damaged_word_start }
import ./leads { lead_start }
import ./numbers
import ./phrases { Span }
import ./runs { run_start }
import ./vocabulary { angle_gap, articles, denominators, number_words, spaces }
import ./words { last_word_start }

const point_or_comma = ascii_set(".,")
const after_and = ascii_set_where(byte => angle_gap.has(byte) or byte is ',' | '(')

pub type WholeNumber =
  | not_needed  // The amount stands by itself, as in "a 1/2 mile" and "12 chains and 1/2 link".
  | starts_at(Size)  // It's just before the fraction, as in "12 1/2" and "12 and ½".
  | lost  // It could be anything before an "and", as in "twelve (12) and one-half (1/2)".

pub fn whole_number_before(text: [u8], number: Span, previous: Call) -> WholeNumber {
  proved require previous.span.end <= number.start and number.end <= text.size
  claim never panics
  claim terminates
  claim if result is :starts_at(start) { previous.span.end <= start < number.start }

  if numbers.final_fraction(number.of_text(text)) is not some((_, 0)) { return :not_needed }
  if number_just_before(text, number.start, previous) is some(start) { return :starts_at(start) }

  joint = joint_before(text, before_spelled_fraction(text, number.start)) else return :not_needed
  if joint.kind is :ends_word or follows_distance(text, joint.start, previous) {
    :not_needed
  } else {
    :lost
  }
}

// An "and" or "&", which may join a whole number to its fraction.
pub data Joint { start: Size, kind: JointKind }

pub type JointKind =
  | apart      // It's an "&", or it follows a space.
  | touching   // It follows a figure or a mark, as in "12and". The O of "Oand" is a stray figure.
  | ends_word  // It follows any other letter, as in "land" and "twelveand".

// Returns the joint that ends at this offset, if there is one.
pub fn joint_before(text: [u8], end: Size) -> Joint? {
  proved require end <= text.size
  claim if result is some(joint) { joint.start < end }

  if text[..end].ends_with("&") { return Joint { start: end - 1, kind: :apart } }
  if not text[..end].ends_with_no_case_ascii("and") { return none }
  start = end - "and".size
  kind: JointKind = match text.get(start - 1) {
    some(byte) if spaces.has(byte) => :apart
    some(byte) if byte != 'O' and vocabulary.ends_letter(text, start) => :ends_word
    else => :touching
  }

  Joint { start, kind }
}

// If the word before a fraction, or before its joint, could be a number, returns where it starts.
// One such as 12S or "twelve" counts, so that the amount is refused with it.
fn number_just_before(text: [u8], fraction: Size, previous: Call) -> Size? {
  proved require previous.span.end <= fraction <= text.size
  claim never panics
  claim terminates
  claim if result is some(start) { previous.span.end <= start < fraction }

  gap = run_start(text, fraction, angle_gap)
  end = match joint_before(text, gap) {
    some(Joint { start: joint, kind: :apart }) => run_start(text, joint, spaces)
    else => gap
  }

  if end == fraction { return none }
  start = max(damaged_word_start(text, end), previous.span.end)
  if start >= end { return none }
  if could_be_integer(text, start, end, previous) { return start }

  // In "lOand" it has lost the space before its joint, but one letter is no sign of that.
  joint = try joint_before(text, end)
  is_long = text[start..end].trim_start_chars(point_or_comma).size > "land".size
  if is_long and could_be_integer(text, start, joint.start, previous) { start } else { none }
}

fn could_be_integer(text: [u8], start: Size, end: Size, previous: Call) -> Bool {
  if not could_end_figure(text, end) { return false }
  word = text[start..end]
  is_apart = start == previous.span.end or vocabulary.stands_apart(text, start)
  could_be_figures = word.all(byte => not byte.is_letter() or byte is 'O' | 'l' | 'I')
  if word.any(byte => byte.is_digit()) or (is_apart and could_be_figures) { return true }

  // Its last letters may spell one, as in "stake,twelve". A broken one doesn't count, so it's only
  // refused if it has an "and", which README.md gives as a limit.
  last_word_start(text, end, number_words) is some(first) and not text[first..end].has('-')
}

// Goes back from this offset over any "a" or fraction in words, and what parts them.
fn before_spelled_fraction(text: [u8], end: Size) -> Size {
  proved require end <= text.size
  claim result <= end

  var at = run_start(text, end, after_and)
  if before_one_of(text, at, denominators) is some(earlier) {
    at = earlier
    while before_one_of(text, at, number_words) is some(further) { at = further }
  }

  before_one_of(text, at, articles) else at
}

// If one of the words ends at this offset, returns where the gap before it starts.
fn before_one_of(text: [u8], end: Size, wanted: [List<u8>]) -> Size? {
  proved require end <= text.size
  claim if result is some(start) { start < end }

  run_start(text, try last_word_start(text, end, wanted), after_and)
}

fn follows_distance(text: [u8], at: Size, previous: Call) -> Bool {
  proved require at <= text.size

  previous.value is :distance(_)
    and 0 < previous.span.end
    and lead_start(text, at) <= previous.span.end
}
