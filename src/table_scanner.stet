// The table-driven scanner. Its grammar is compiled to a table of states when the program is built,
// and the notes in the grammar say where each field of a phrase ends.
import ./automaton { Note, Pattern, Trail }
import ./phrases { BearingPhrase, DistancePhrase, Marked, Part, Phrase, Span }
import ./vocabulary { Word, glyphs, marks, meridians, sides, units }

const max_parts = 3

// The trail's slots. Each part of a bearing has three: the gap before it, its number and its mark.
const meridian_slot: u8 = 0
const side_slot: u8 = 1
const amount_slot: u8 = 2
const unit_slot: u8 = 3

type PartIndex = u8 where it < max_parts

fn gap_slot(part: PartIndex) -> u8 { 4 + 3 * part }
fn number_slot(part: PartIndex) -> u8 { 5 + 3 * part }
fn mark_slot(part: PartIndex) -> u8 { 6 + 3 * part }

const machine = automaton.compile(:sequence([
  :choice([bearing(), distance()]),
  :one_of(bytes_where(byte => not byte.is_letter())),
]))

fn bearing() -> Pattern {
  :sequence([
    :one_of(bytes_where(byte => not vocabulary.is_letter_or_digit(byte))),
    noted_word(meridians, meridian_slot),
    :optional(:sequence([one_of("."), note(gap_slot(0))])),
    :optional(gap(vocabulary.angle_gap, before_part: 0)),
    parts_from(0),
  ])
}

// A part of a bearing, the parts after it, and the side.
fn parts_from(part: PartIndex) -> Pattern {
  figures = Pattern.sequence([one_of(vocabulary.digits), run_of(vocabulary.angle_figures)])
  number = Pattern.choice([:sequence([figures, :optional(any_word(glyphs))]), any_word(glyphs)])

  // Once a mark is read whole, no piece of it is a side, as the e of "de-⏎grees" would be.
  mark =
    Pattern.sequence([run_of(vocabulary.angle_gap), noted_word(marks, mark_slot(part)), :commit])

  var endings: List<Pattern> = [
    :sequence([
      :choice([run_of(vocabulary.angle_gap), :sequence([mark, run_of(vocabulary.gap_after_mark)])]),
      noted_word(sides, side_slot),
    ]),
  ]

  if PartIndex.of(part + 1) is some(next) {
    separator = Pattern.choice([
      gap(vocabulary.angle_gap, before_part: next),
      :sequence([mark, :optional(gap(vocabulary.gap_after_mark, before_part: next))]),
    ])

    endings.push(:sequence([separator, parts_from(next)]))
  }

  :sequence([number, note(number_slot(part)), :choice(endings)])
}

fn distance() -> Pattern {
  :sequence([
    :one_of(bytes_where(byte => not vocabulary.amount_figures.has(byte))),
    run_of(vocabulary.amount_figures),
    :choice([one_of(vocabulary.digits), any_word(glyphs)]),
    note(amount_slot),
    :optional(one_of(")")),
    run_of(vocabulary.spaces),
    noted_word(units, unit_slot),
  ])
}

fn bytes_where(is_wanted: fn(u8) -> Bool) -> List<u8> {
  List.filled_by(256, byte => u8(byte)).filter(is_wanted)
}

fn one_of(set: AsciiSet) -> Pattern { :one_of(bytes_where(byte => set.has(byte))) }
fn run_of(set: AsciiSet) -> Pattern { :run_of(bytes_where(byte => set.has(byte))) }
fn note(slot: u8, value: u8 = 0) -> Pattern { :note(Note { slot, value }) }

fn gap(set: AsciiSet, before_part: PartIndex) -> Pattern {
  :sequence([one_of(set), run_of(set), note(gap_slot(before_part))])
}

fn spelling(bytes: [u8]) -> Pattern {
  :sequence(bytes.map(byte => Pattern.one_of([byte, byte.upper_ascii()])))
}

fn any_word<T>(words: [Word<T>]) -> Pattern { :choice(words.map(word => spelling(word.bytes))) }

// The note's value is the word's place in the list.
fn noted_word<T>(words: [Word<T>], slot: u8) -> Pattern {
  :choice(List.filled_by(words.size, index => {
    Pattern.sequence([whole_or_broken(words[index]), note(slot, u8(index))])
  }))
}

fn whole_or_broken<T>(word: Word<T>) -> Pattern {
  if word.bytes[..] == "o" { return one_of("o") }  // By itself, a capital O is a digit.
  splits = word.splits()
  last_split = splits.last() else return spelling(word.bytes)
  word_break = Pattern.sequence([
    one_of("-"),
    :optional(one_of("\r")),
    one_of("\n"),
    run_of(vocabulary.indent),
  ])

  // This matches the letters up to `split`, with a break among them or after them. Each split
  // shares the letters after it with the earlier ones, which keeps the table small.
  var broken = Pattern.choice([])
  for split in splits {
    broken = :choice([
      :sequence([broken, spelling(word.bytes[split - 1..split])]),
      :sequence([spelling(word.bytes[..split]), word_break]),
    ])
  }

  :choice([spelling(word.bytes), :sequence([broken, spelling(word.bytes[last_split..])])])
}

pub fn each_phrase(text: [u8], visit: fn(Phrase)) {
  var trail = Trail.new(), at: Size = 0
  while machine.find(text, at, edit trail) is some(span) {
    is_distance = trail.end(unit_slot) == span.end
    visit(
      if is_distance {
        :distance(distance_in(text, trail, span))
      } else {
        :bearing(bearing_in(text, trail, span))
      }
    )
    at = span.end
  }
}

fn distance_in(text: [u8], trail: Trail, span: Span) -> DistancePhrase {
  unit = units[trail.value(unit_slot)]

  // The l of "12links" is noted as a digit before it turns out to start the unit.
  noted = trail.end(amount_slot)
  unbroken = unit.bytes.first_items(vocabulary.min_half)
  end = if text[noted - 1..].starts_with_no_case_ascii(unbroken) { noted - 1 } else { noted }
  DistancePhrase { span, number: Span { start: span.start, end }, unit: unit.meaning }
}

fn bearing_in(text: [u8], trail: Trail, span: Span) -> BearingPhrase {
  var at = trail.end(meridian_slot)
  BearingPhrase {
    span,
    meridian: meridians[trail.value(meridian_slot)].meaning,
    first: next_part(text, trail, 0, edit at)
      else panic("the grammar gives every bearing a number"),
    second: next_part(text, trail, 1, edit at),
    third: next_part(text, trail, 2, edit at),
    side: sides[trail.value(side_slot)].meaning,
  }
}

// `at` is where the last field ended. A note that isn't after it is stale, so its field is missing.
fn next_part(text: [u8], trail: Trail, part: PartIndex, edit at: Size) -> Part? {
  if trail.end(number_slot(part)) <= at { return none }
  number = Span { start: max(at, trail.end(gap_slot(part))), end: trail.end(number_slot(part)) }
  at = number.end
  if trail.end(mark_slot(part)) <= at { return Part { number, mark: none } }

  at = trail.end(mark_slot(part))
  mark = marks[trail.value(mark_slot(part))]
  span = Span { start: text.skip(number.end, vocabulary.angle_gap), end: at }
  Part { number, mark: Marked { kind: mark.meaning, span } }
}
