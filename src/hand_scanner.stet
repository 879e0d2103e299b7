// The hand-written scanner. It parses a bearing from each place where one could start, and looks
// for a unit after each number that could have one.
import ./phrases { BearingPhrase, DistancePhrase, Marked, Part, Phrase, Span }
import ./sieve
import ./vocabulary { Unit, Word, angle_figures, angle_gap, digits, gap_after_mark, is_word_end }
import ./word_breaks

pub inline fn each_phrase(text: [u8], visit: fn(Phrase)) {
  sieve.each_place(text, place => match place {
    :bearing(start) => {
      phrase = try bearing_at(text, start)
      visit(:bearing(phrase))
      phrase.span.end
    }
    :distance(number, unit_start) => {
      (unit, end) = try unit_at(text, unit_start)
      visit(:distance(DistancePhrase { span: Span { start: number.start, end }, number, unit }))
      end
    }
  })
}

// Returns the longest unit that starts here and is a whole word, and where it ends.
inline fn unit_at(text: [u8], start: Size) -> (Unit, Size)? {
  for word in units.by_first_byte[text[start]] {
    if end_of_word(text, start, word) is some(end) and is_word_end(text, end) {
      return (word.meaning, end)
    }
  }

  none
}

fn bearing_at(text: [u8], start: Size) -> BearingPhrase? {
  if start > 0 and vocabulary.is_letter_or_digit(text[start - 1]) { return none }
  var cursor = Cursor { text, at: start }
  meridian = try cursor.word(meridians)
  if cursor.is_at(".") { cursor.at += 1 }
  cursor.skip(angle_gap)

  first = try cursor.part()
  second = cursor.part_after(first)
  third = if second is some(previous) { cursor.part_after(previous) } else { none }
  side = try cursor.word(sides)
  if not is_word_end(text, cursor.at) { return none }
  BearingPhrase { span: Span { start, end: cursor.at }, meridian, first, second, third, side }
}

// For each first byte, the words that begin with it, longest first.
type Lexicon<T> { by_first_byte: List<List<Word<T>>> }

fn lexicon<T: Plain>(words: [Word<T>]) -> Lexicon<T> {
  longest_first = words.sorted_by(word => -word.bytes.size)
  Lexicon {
    by_first_byte: List.filled_by(256, byte => {
      longest_first.filter(word => word.bytes[0] == u8(byte).lower_ascii())
    }),
  }
}

const meridians = lexicon(vocabulary.meridians)
const sides = lexicon(vocabulary.sides)
const marks = lexicon(vocabulary.marks)
const glyphs = lexicon(vocabulary.glyphs)
const units = lexicon(vocabulary.units)

// If the word starts at this offset, whole or broken, returns where it ends.
inline fn end_of_word<T>(text: [u8], start: Size, word: Word<T>) -> Size? {
  if text[start..].starts_with_no_case_ascii(word.bytes) { return start + word.bytes.size }
  if word.may_break { word_breaks.broken_end(text, start, word.bytes) } else { none }
}

type Cursor { text: [u8], at: Size } where at <= text.size

inline fn Cursor.is_at(self, set: AsciiSet) -> Bool { @at < @text.size and set.has(@text[@at]) }

inline fn Cursor.skip(edit self, set: AsciiSet) {
  while @is_at(set) { @at += 1 }
}

// Passes over the longest of the words that comes next, and returns its meaning.
inline fn Cursor.word<T: Plain>(edit self, words: Lexicon<T>) -> T? {
  for word in words.by_first_byte[try @text.get(@at)] {
    if end_of_word(@text, @at, word) is some(end) {
      @at = end
      return word.meaning
    }
  }

  none
}

fn Cursor.part(edit self) -> Part? {
  start = @at
  if @is_at(digits) { @skip(angle_figures) }
  _ = @word(glyphs)
  if @at == start { return none }
  number = Span { start, end: @at }

  @skip(angle_gap)
  mark_start = @at
  kind = (if @is_at(digits) { none } else { @word(marks) }) else return Part { number, mark: none }
  mark = Marked { kind, span: Span { start: mark_start, end: @at } }
  @skip(gap_after_mark)
  Part { number, mark }
}

fn Cursor.part_after(edit self, previous: Part) -> Part? {
  if @at == previous.number.end { none } else { @part() }
}
