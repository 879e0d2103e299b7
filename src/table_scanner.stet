// The table-driven scanner. Its grammar is compiled to a table of states when the program is built,
// and the notes in the grammar say where each field of a phrase ends.
import ./automaton { Note, Pattern, Trail }
import ./lookup { table_of }
import ./parsers { Parser }
import ./phrases { BearingPhrase, DistancePhrase, Marked, Part, Phrase, Span }
import ./sieve { Place }
import ./usual { Layout, Run }
import ./vocabulary { Mark, Word, glyphs, marks, meridians, sides, units }

const max_parts = 3

// The trail's slots. Each part of a bearing has three: the gap before it, its number and its mark.
const meridian_slot: u8 = 0
const side_slot: u8 = 1
const amount_slot: u8 = 2
const unit_slot: u8 = 3

const slot_count: u8 = 4 + 3 * max_parts

type PartIndex = u8 where it < max_parts

fn gap_slot(part: PartIndex) -> u8 { 4 + 3 * part }
fn number_slot(part: PartIndex) -> u8 { 5 + 3 * part }
fn mark_slot(part: PartIndex) -> u8 { 6 + 3 * part }

const machine = automaton.compile(:sequence([
  :choice([bearing(), distance()]),
  :one_of(bytes_where(byte => not byte.is_letter())),
]))

fn bearing() -> Pattern {
  :sequence([
    :one_of(bytes_where(byte => not vocabulary.is_letter_or_digit(byte))),
    noted_word(meridians, meridian_slot),
    :optional(:sequence([one_of("."), note(gap_slot(0))])),
    :optional(gap(vocabulary.angle_gap, before_part: 0)),
    parts_from(0),
  ])
}

// A part of a bearing, the parts after it, and the side.
fn parts_from(part: PartIndex) -> Pattern {
  figures = Pattern.sequence([one_of(vocabulary.digits), run_of(vocabulary.angle_figures)])
  number = Pattern.choice([:sequence([figures, :optional(any_word(glyphs))]), any_word(glyphs)])

  // Once a mark is read whole, no piece of it is a side, as the e of "de-⏎grees" would be.
  mark =
    Pattern.sequence([run_of(vocabulary.angle_gap), noted_word(marks, mark_slot(part)), :commit])

  var endings: List<Pattern> = [
    :sequence([
      :choice([run_of(vocabulary.angle_gap), :sequence([mark, run_of(vocabulary.gap_after_mark)])]),
      noted_word(sides, side_slot),
    ]),
  ]

  if PartIndex.of(part + 1) is some(next) {
    separator = Pattern.choice([
      gap(vocabulary.angle_gap, before_part: next),
      :sequence([mark, :optional(gap(vocabulary.gap_after_mark, before_part: next))]),
    ])

    endings.push(:sequence([separator, parts_from(next)]))
  }

  :sequence([number, note(number_slot(part)), :choice(endings)])
}

fn distance() -> Pattern {
  :sequence([
    :one_of(bytes_where(byte => not vocabulary.amount_figures.has(byte))),
    run_of(vocabulary.amount_figures),
    :choice([one_of(vocabulary.digits), any_word(glyphs)]),
    note(amount_slot),
    :optional(one_of(")")),
    run_of(vocabulary.spaces),
    noted_word(units, unit_slot),
  ])
}

fn bytes_where(is_wanted: fn(u8) -> Bool) -> List<u8> {
  List.filled_by(256, byte => u8(byte)).filter(is_wanted)
}

fn one_of(set: AsciiSet) -> Pattern { :one_of(bytes_where(byte => set.has(byte))) }
fn run_of(set: AsciiSet) -> Pattern { :run_of(bytes_where(byte => set.has(byte))) }
fn note(slot: u8, value: u8 = 0) -> Pattern { :note(Note { slot, value }) }

fn gap(set: AsciiSet, before_part: PartIndex) -> Pattern {
  :sequence([one_of(set), run_of(set), note(gap_slot(before_part))])
}

fn spelling(bytes: [u8]) -> Pattern {
  :sequence(bytes.map(byte => Pattern.one_of([byte, byte.upper_ascii()])))
}

fn any_word<T>(words: [Word<T>]) -> Pattern { :choice(words.map(word => spelling(word.bytes))) }

// The note's value is the word's place in the list.
fn noted_word<T>(words: [Word<T>], slot: u8) -> Pattern {
  :choice(List.filled_by(words.size, index => {
    Pattern.sequence([whole_or_broken(words[index]), note(slot, u8(index))])
  }))
}

fn whole_or_broken<T>(word: Word<T>) -> Pattern {
  if word.bytes[..] == "o" { return one_of("o") }  // By itself, a capital O is a digit.
  splits = word.splits()
  last_split = splits.last() else return spelling(word.bytes)
  word_break = Pattern.sequence([
    one_of("-"),
    :optional(one_of("\r")),
    one_of("\n"),
    run_of(vocabulary.indent),
  ])

  // This matches the letters up to `split`, with a break among them or after them. Each split
  // shares the letters after it with the earlier ones, which keeps the table small.
  var broken = Pattern.choice([])
  for split in splits {
    broken = :choice([
      :sequence([broken, spelling(word.bytes[split - 1..split])]),
      :sequence([spelling(word.bytes[..split]), word_break]),
    ])
  }

  :choice([spelling(word.bytes), :sequence([broken, spelling(word.bytes[last_split..])])])
}

// This holds the trail, which is too large to make for each phrase.
pub type TableScanner { trail: Trail }

pub fn TableScanner.new() -> TableScanner { TableScanner { trail: Trail.new() } }

pub TableScanner is Parser {
  fn phrase_at(edit self, text: [u8], place: Place) -> Phrase? {
    start = place.start()
    @trail.clear(slot_count)
    span = Span { start, end: try machine.match_at(text, start, edit @trail) }
    if @trail.end(meridian_slot) > 0 {
      :bearing(bearing_in(text, @trail, span))
    } else {
      :distance(distance_in(text, @trail, span))
    }
  }

  // Returns none unless there's a bearing of the usual shape.
  inline fn usual_bearing_in(edit self, window: [u8]) -> Layout? {
    @trail.clear(slot_count)
    end = try machine.match_in(window[..64], edit @trail)
    degrees = try @usual_number(window, 0, after: @trail.end(meridian_slot))
    sign_end = @trail.end(mark_slot(0))
    (sign, sign_size) = try degree_marks[machine.value(@trail, mark_slot(0))]
    minutes = try @usual_number(window, 1, after: sign_end)
    _ = try minute_marks[machine.value(@trail, mark_slot(1))]

    var seconds = Run { start: minutes.end, end: minutes.end }
    if @trail.end(number_slot(2)) > minutes.end {
      seconds = try @usual_number(window, 2, after: @trail.end(mark_slot(1)))
      _ = try second_marks[machine.value(@trail, mark_slot(2))]
    }

    layout = Layout {
      meridian: try meridian_meanings[machine.value(@trail, meridian_slot)],
      degrees,
      sign,
      sign_at: Run { start: sign_end - sign_size, end: sign_end },
      minutes,
      seconds,
      side: try side_meanings[machine.value(@trail, side_slot)],
      end,
    }

    // Nothing is proved of the table, so its notes are checked.
    if layout.is_in_order() { layout } else { none }
  }

  // Finds the unit after a number, if it plainly ends nearby.
  inline fn usual_distance_at(self, text: [u8], number: Span, unit_start: Size) -> DistancePhrase? {
    (size, value) = try machine.finish_in(after_number, try text.slice(unit_start, unit_start + 16))
    span = Span { start: number.start, end: unit_start + size }
    DistancePhrase { span, number, unit: try unit_meanings[value] }
  }
}

const after_number = machine.state_after(" 1 ")
const unit_meanings = by_value(units, unit => some(unit.meaning))

// Something about each of the words, by the value of its note.
fn by_value<T, R: Plain>(words: [Word<T>], about: fn(Word<T>) -> R?) -> [R?; 256] {
  table_of(value => about(try words.get(value)))
}

const meridian_meanings = by_value(meridians, word => some(word.meaning))
const side_meanings = by_value(sides, word => some(word.meaning))
const degree_marks = by_value(marks, word => mark_if(usual.is_degree_mark(word), word))
const minute_marks = by_value(marks, word => mark_if(usual.is_minute_mark(word), word))
const second_marks = by_value(marks, word => mark_if(usual.is_second_mark(word), word))

fn mark_if(is_usual: Bool, word: Word<Mark>) -> (Mark, u8)? {
  if is_usual { (word.meaning, u8(word.bytes.size)) } else { none }
}

// Returns a part's number if it has one or two digits, and a mark.
inline fn TableScanner.usual_number(self, window: [u8], part: PartIndex, after: Size) -> Run? {
  (start, end) = (max(after, @trail.end(gap_slot(part))), @trail.end(number_slot(part)))
  if end - start is not 1 | 2 or @trail.end(mark_slot(part)) <= end { return none }
  if is_digit[window[end - 1]] { Run { start, end } } else { none }
}

const is_digit: [Bool; 256] = table_of(byte => vocabulary.digits.has(u8(byte)))

fn distance_in(text: [u8], trail: Trail, span: Span) -> DistancePhrase {
  unit = units[machine.value(trail, unit_slot)]

  // The l of "12links" is noted as a digit before it turns out to start the unit.
  noted = trail.end(amount_slot)
  unbroken = unit.bytes.first_items(vocabulary.min_half)
  end = if text[noted - 1..].starts_with_no_case_ascii(unbroken) { noted - 1 } else { noted }
  DistancePhrase { span, number: Span { start: span.start, end }, unit: unit.meaning }
}

fn bearing_in(text: [u8], trail: Trail, span: Span) -> BearingPhrase {
  var at = trail.end(meridian_slot)
  BearingPhrase {
    span,
    meridian: meridians[machine.value(trail, meridian_slot)].meaning,
    first: next_part(text, trail, 0, edit at)
      else panic("the grammar gives every bearing a number"),
    second: next_part(text, trail, 1, edit at),
    third: next_part(text, trail, 2, edit at),
    side: sides[machine.value(trail, side_slot)].meaning,
  }
}

// `at` is where the last field ended. A note that isn't after it is stale, so its field is missing.
fn next_part(text: [u8], trail: Trail, part: PartIndex, edit at: Size) -> Part? {
  if trail.end(number_slot(part)) <= at { return none }
  number = Span { start: max(at, trail.end(gap_slot(part))), end: trail.end(number_slot(part)) }
  at = number.end
  if trail.end(mark_slot(part)) <= at { return Part { number, mark: none } }

  at = trail.end(mark_slot(part))
  mark = marks[machine.value(trail, mark_slot(part))]
  span = Span { start: text.skip(number.end, vocabulary.angle_gap), end: at }
  Part { number, mark: Marked { kind: mark.meaning, span } }
}
