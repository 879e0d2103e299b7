// The hand-written scanner. Vector code picks out the places where a bearing could start, and
// ordinary code parses from each of them. A distance is found by its unit, and parsed backward.
import masks
import extra/multi_search
import ./numbers { run_start }
import ./phrases { BearingPhrase, DistancePhrase, Marked, Part, Phrase, Span }
import ./vocabulary { Unit, Word, angle_figures, angle_gap, digits, gap_after_mark, is_word_end }
import ./word_breaks

const block_size = 32

// Each unit, and then each way that a broken one can begin. The search is much slower with over 64.
fn unit_needles() -> List<List<u8>> {
  var needles = vocabulary.units.map(word => word.bytes)
  for word in vocabulary.units {
    for split in word.splits() { needles.push_unique(concat([word.bytes[..split], "-"])) }
  }

  needles
}

const unit_search = multi_search.compile(
  unit_needles().map(bytes => bytes[..]),
  :longest,
  ignore_case: true,
) else panic("no unit has an empty spelling")

pub fn each_phrase(text: [u8], visit: fn(Phrase)) {
  var bearing = next_bearing(text, 0), distance = next_distance(text, 0)
  loop {
    next_distance_start = distance?.span.start else text.size
    if bearing is some(phrase) and phrase.span.start < next_distance_start {
      visit(:bearing(phrase))
      bearing = next_bearing(text, phrase.span.end)

      // A bearing's minutes look like feet.
      if next_distance_start < phrase.span.end { distance = next_distance(text, phrase.span.end) }
    } else {
      phrase = distance else return
      visit(:distance(phrase))
      distance = next_distance(text, phrase.span.end)
    }
  }
}

fn next_distance(text: [u8], from: Size) -> DistancePhrase? {
  var at = from
  loop {
    found = try unit_search.find(text, at)
    if unit_at(text, found) is some((unit, end))
        and number_before(text, found.start) is some(number) {
      return DistancePhrase { span: Span { start: number.start, end }, number, unit }
    }

    at = found.start + 1
  }
}

// Returns the longest unit that starts at a match and is a whole word, and where it ends.
inline fn unit_at(text: [u8], found: multi_search.Match) -> (Unit, Size)? {
  if vocabulary.units.get(found.index) is some(word) {
    return if is_word_end(text, found.end) { (word.meaning, found.end) } else { none }
  }

  // The match ends in a hyphen, which may or may not be a break.
  for word in units.by_first_byte[text[found.start]] {
    if end_of_word(text, found.start, word) is some(end) and is_word_end(text, end) {
      return (word.meaning, end)
    }
  }

  none
}

fn number_before(text: [u8], unit_start: Size) -> Span? {
  var end = run_start(text, unit_start, vocabulary.spaces)
  if text[..end].ends_with(")") { end -= 1 }
  last = try text[..end].last()
  figures_end = if digits.has(last) {
    end
  } else {
    end - (try numbers.final_glyph(text[..end])).spellings.size
  }

  Span { start: run_start(text, figures_end, vocabulary.amount_figures), end }
}

fn next_bearing(text: [u8], from: Size) -> BearingPhrase? {
  var at = from
  loop {
    start = try next_possible_bearing(text, at)
    if bearing_at(text, start) is some(phrase) { return phrase }
    at = start + 1
  }
}

simd fn next_possible_bearing(text: [u8], from: Size) -> Size? {
  // The start of the text has no byte before it to test.
  if from == 0 and text.size > 0 { return 0 }

  var at = from
  while at + block_size + 2 <= text.size {
    window = text[at - 1..at + block_size + 2]
    found = masks.bitmask_x32(k => {
      may_start_bearing(window[k], window[k + 1], window[k + 2], window[k + 3])
    })

    if found != 0 { return at + found.trailing_zeros() }
    at += block_size
  }

  if at < text.size { at } else { none }
}

// Rules out most words that begin with N or S, with no branches, so that it can be vectorized.
inline fn may_start_bearing(before: u8, first: u8, second: u8, third: u8) -> Bool {
  is_meridian = (fold(first) == 'n') | (fold(first) == 's')
  starts_word = (fold(before) < 'a') | (fold(before) > 'z')
  is_alone = (fold(second) < 'a') | (fold(second) > 'z') | (second == 'O') | (second == 'l')
  is_spelled_out = (second == 'o') & ((fold(third) == 'r') | (fold(third) == 'u') | (third == '-'))
  is_meridian & starts_word & (is_alone | is_spelled_out)
}

// Makes a letter lower case. Any other byte may change, but doesn't become a letter.
inline fn fold(byte: u8) -> u8 { byte | 0x20 }

fn bearing_at(text: [u8], start: Size) -> BearingPhrase? {
  if start > 0 and vocabulary.is_letter_or_digit(text[start - 1]) { return none }
  var cursor = Cursor { text, at: start }
  meridian = try cursor.word(meridians)
  if cursor.is_at(".") { cursor.at += 1 }
  cursor.skip(angle_gap)

  first = try cursor.part()
  second = cursor.part_after(first)
  third = if second is some(previous) { cursor.part_after(previous) } else { none }
  side = try cursor.word(sides)
  if not is_word_end(text, cursor.at) { return none }
  BearingPhrase { span: Span { start, end: cursor.at }, meridian, first, second, third, side }
}

// For each first byte, the words that begin with it, longest first.
type Lexicon<T> { by_first_byte: List<List<Word<T>>> }

fn lexicon<T: Plain>(words: [Word<T>]) -> Lexicon<T> {
  longest_first = words.sorted_by(word => -word.bytes.size)
  Lexicon {
    by_first_byte: List.filled_by(256, byte => {
      longest_first.filter(word => word.bytes[0] == u8(byte).lower_ascii())
    }),
  }
}

const meridians = lexicon(vocabulary.meridians)
const sides = lexicon(vocabulary.sides)
const marks = lexicon(vocabulary.marks)
const glyphs = lexicon(vocabulary.glyphs)
const units = lexicon(vocabulary.units)

// If the word starts at this offset, whole or broken, returns where it ends.
inline fn end_of_word<T>(text: [u8], start: Size, word: Word<T>) -> Size? {
  if text[start..].starts_with_no_case_ascii(word.bytes) { return start + word.bytes.size }
  if word.may_break { word_breaks.broken_end(text, start, word.bytes) } else { none }
}

type Cursor { text: [u8], at: Size } where at <= text.size

inline fn Cursor.is_at(self, set: AsciiSet) -> Bool { @at < @text.size and set.has(@text[@at]) }

inline fn Cursor.skip(edit self, set: AsciiSet) {
  while @is_at(set) { @at += 1 }
}

// Passes over the longest of the words that comes next, and returns its meaning.
inline fn Cursor.word<T: Plain>(edit self, words: Lexicon<T>) -> T? {
  for word in words.by_first_byte[try @text.get(@at)] {
    if end_of_word(@text, @at, word) is some(end) {
      @at = end
      return word.meaning
    }
  }

  none
}

fn Cursor.part(edit self) -> Part? {
  start = @at
  if @is_at(digits) { @skip(angle_figures) }
  _ = @word(glyphs)
  if @at == start { return none }
  number = Span { start, end: @at }

  @skip(angle_gap)
  mark_start = @at
  kind = (if @is_at(digits) { none } else { @word(marks) }) else return Part { number, mark: none }
  mark = Marked { kind, span: Span { start: mark_start, end: @at } }
  @skip(gap_after_mark)
  Part { number, mark }
}

fn Cursor.part_after(edit self, previous: Part) -> Part? {
  if @at == previous.number.end { none } else { @part() }
}
