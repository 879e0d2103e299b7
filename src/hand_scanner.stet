// The hand-written scanner. It parses a bearing from each place where one could start, and looks
// for a unit after each number that could have one.
import ./lexicon { Lexicon }
import ./lexicons { glyphs, marks, meridians, sides, units }
import ./lookup { table_of }
import ./parsers { Parser }
import ./phrases { BearingPhrase, DistancePhrase, Marked, Part, Phrase, Span }
import ./sieve { Place }
import ./usual { Layout, Run }
import ./vocabulary { Mark, angle_figures, angle_gap, digits, gap_after_mark, is_word_end }

pub data HandScanner {}

pub HandScanner is Parser {
  fn phrase_at(edit self, text: [u8], place: Place) -> Phrase? {
    match place {
      :bearing(start) => :bearing(try bearing_at(text, start))
      :distance(number, unit_start) => {
        (unit, end) = try units.find(text, unit_start, end => is_word_end(text, end))
        :distance(DistancePhrase { span: Span { start: number.start, end }, number, unit })
      }
    }
  }

  // Parses a bearing that has marked degrees and minutes, perhaps marked seconds, short gaps and no
  // hyphen. That needs no bounds checks. If it returns none, there may be a bearing of another
  // shape.
  inline fn usual_bearing_in(edit self, window: [u8]) -> Layout? {
    if is_a[window[0]].letter_or_digit { return none }
    (meridian, size) = try meridians.find_whole(window.load_le64(1))
    degrees = try short_number(window, after_gap(window, 1 + size + Int(window[1 + size] == '.')))

    (sign, sign_at, minutes) = try sign_and_minutes(window, degrees.end)
    var at = try after_mark(window, minutes.end, minute_marks)
    var seconds = Run { start: minutes.end, end: minutes.end }
    if short_number(window, at) is some(number) {
      seconds = number
      at = try after_mark(window, number.end, second_marks)
    }

    (side, side_size) = try sides.find_whole(window.load_le64(at))
    if is_a[window[at + side_size]].letter_or_hyphen { return none }
    Layout { meridian, degrees, sign, sign_at, minutes, seconds, side, end: at + side_size }
  }

  // Finds the unit after a number, unless it could be broken.
  inline fn usual_distance_at(self, text: [u8], number: Span, unit_start: Size) -> DistancePhrase? {
    window = try text.slice(unit_start, unit_start + 9)
    (unit, size) = try units.find_whole(window.load_le64(0))
    if is_a[window[size]].letter_or_hyphen { return none }
    DistancePhrase { span: Span { start: number.start, end: unit_start + size }, number, unit }
  }
}

// Passes over up to two bytes of a gap.
inline fn after_gap(window: [u8], start: Int, or_comma: Bool = false) -> Int {
  for at in start..start + 2 {
    kind = is_a[window[at]]
    if not (if or_comma { kind.space_or_comma } else { kind.space }) { return at }
  }

  start + 2
}

inline fn short_number(window: [u8], start: Int) -> Run? {
  if not is_a[window[start]].digit { return none }
  Run { start, end: start + 1 + Int(is_a[window[start + 1]].digit) }
}

inline fn sign_and_minutes(window: [u8], degrees_end: Int) -> (Mark, Run, Run)? {
  start = after_gap(window, degrees_end)
  if not is_a[window[start]].digit {
    (sign, size) = try degree_marks.find_whole(window.load_le64(start))
    minutes = try short_number(window, after_gap(window, start + size, or_comma: true))
    return (sign, Run { start, end: start + size }, minutes)
  }

  // The degree sign of 450 30' or 45030' was read as a zero.
  if start > degrees_end or window[start] is not '0' | 'O' { return none }
  minutes = try short_number(window, after_gap(window, start + 1))
  if minutes.end == start + 2 { none } else { (:stray, Run { start, end: start + 1 }, minutes) }
}

inline fn after_mark(window: [u8], number_end: Int, words: Lexicon<Mark>) -> Int? {
  start = after_gap(window, number_end)
  (_, size) = try words.find_whole(window.load_le64(start))
  after_gap(window, start + size, or_comma: true)
}

data Kinds {
  digit: Bool,
  space: Bool,
  space_or_comma: Bool,
  letter_or_digit: Bool,
  letter_or_hyphen: Bool,
  padding: [u8; 3] = [0; 3],  // An index into records of eight bytes needs no multiplication.
}

const is_a: [Kinds; 256] = table_of(index => {
  byte = u8(index)
  Kinds {
    digit: digits.has(byte),
    space: vocabulary.spaces.has(byte),
    space_or_comma: vocabulary.spaces.has(byte) or byte == ',',
    letter_or_digit: vocabulary.is_letter_or_digit(byte),
    letter_or_hyphen: byte.is_letter() or byte == '-',
  }
})

const degree_marks = Lexicon.of(vocabulary.marks.filter(usual.is_degree_mark))
const minute_marks = Lexicon.of(vocabulary.marks.filter(usual.is_minute_mark))
const second_marks = Lexicon.of(vocabulary.marks.filter(usual.is_second_mark))

fn bearing_at(text: [u8], start: Size) -> BearingPhrase? {
  if start > 0 and vocabulary.is_letter_or_digit(text[start - 1]) { return none }
  var cursor = Cursor { text, at: start }
  meridian = try cursor.word(meridians)
  if text.get(cursor.at) == '.' { cursor.at += 1 }
  cursor.skip(angle_gap)

  first = try cursor.part()
  second = cursor.part_after(first)
  third = if second is some(previous) { cursor.part_after(previous) } else { none }
  side = try cursor.word(sides)
  if not is_word_end(text, cursor.at) { return none }
  BearingPhrase { span: Span { start, end: cursor.at }, meridian, first, second, third, side }
}

type Cursor { text: [u8], at: Size } where at <= text.size

inline fn Cursor.is_at(self, set: AsciiSet) -> Bool { @at < @text.size and set.has(@text[@at]) }

inline fn Cursor.skip(edit self, set: AsciiSet) {
  while @is_at(set) { @at += 1 }
}

// Passes over the longest of the words that comes next, and returns its meaning.
inline fn Cursor.word<T: Plain>(edit self, words: Lexicon<T>) -> T? {
  (meaning, end) = try words.find(@text, @at, _ => true)
  @at = end
  meaning
}

// This rules out a degree sign, which begins as some glyphs do.
inline fn Cursor.may_be_at_glyph(self) -> Bool {
  @text.get(@at + 1) is some(byte) and is_second_of_glyph[byte]
}

const is_second_of_glyph: [Bool; 256] =
  table_of(byte => vocabulary.glyphs.any(glyph => Int(glyph.bytes[1]) == byte))

inline fn Cursor.part(edit self) -> Part? {
  start = @at
  if @is_at(digits) { @skip(angle_figures) }
  if @may_be_at_glyph() { _ = @word(glyphs) }
  if @at == start { return none }
  number = Span { start, end: @at }

  @skip(angle_gap)
  mark_start = @at
  kind = (if @is_at(digits) { none } else { @word(marks) }) else return Part { number, mark: none }
  mark = Marked { kind, span: Span { start: mark_start, end: @at } }
  @skip(gap_after_mark)
  Part { number, mark }
}

inline fn Cursor.part_after(edit self, previous: Part) -> Part? {
  if @at == previous.number.end { none } else { @part() }
}
