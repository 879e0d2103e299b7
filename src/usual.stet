// Reads the calls that have nothing odd about them, which is nearly all, with few branches and no
// allocation. Each function gives what the full reader would, or leaves the phrase to it.
import masks
import ./calls { Angle, Bearing, Call, Distance, Fix, Repair }
import ./letter_doubts
import ./lookup { table_of }
import ./numbers
import ./numerals
import ./packed
import ./phrases { DistancePhrase, Span }
import ./rules { Fields, Parts }
import ./vocabulary { Mark, Meridian, Side, Word, digits, spaces }

// The byte before a bearing, and enough after it to load a word from any offset up to 64.
pub const window_size = 72
const meridian_at = 1  // Where the bearing starts in its window.

pub inline fn window_at(text: [u8], start: Size) -> [u8]? {
  text.slice(start - 1, start - 1 + window_size)
}

pub type Offset = Int where 0 <= it <= 64
pub data Run { start: Offset, end: Offset }

inline fn Run.size(self) -> Int { @end - @start }

// Where a bearing's fields are in its window. Each number has one or two digits, and a mark
// that the function for its field accepts.
pub data Layout {
  meridian: Meridian,
  degrees: Run,
  sign: Mark,
  sign_at: Run,
  minutes: Run,
  seconds: Run,  // If there are none, this is empty, and where the minutes end.
  side: Side,
  end: Offset,
}

// Whether the fields come one after another, inside the bearing, and the numbers are short.
pub inline fn Layout.is_in_order(self) -> Bool {
  meridian_at < @degrees.start < @degrees.end <= @sign_at.start < @sign_at.end <= @minutes.start
    and @minutes.start < @minutes.end <= @seconds.start <= @seconds.end < @end
    and @degrees.size() <= 2
    and @minutes.size() <= 2
    and @seconds.size() <= 2
}

// A d is left out, since the full reader has a rule for it, and it could be the start of a break.
pub fn is_degree_mark(word: Word<Mark>) -> Bool {
  word.meaning is not :minute_word | :second_word and word.bytes[..] != "d"
}

pub fn is_minute_mark(word: Word<Mark>) -> Bool { word.meaning is :single_quote | :minute_word }
pub fn is_second_mark(word: Word<Mark>) -> Bool { word.meaning is :double_quote | :second_word }

// Overwrites the call with the bearing that starts at this offset, if it's clear and in range.
pub inline fn read_bearing(
  text: [u8],
  start: Size,
  window: [u8],
  layout: Layout,
  edit call: Call,
) -> Bool {
  proved require window_at(text, start) == window
    and layout.is_in_order()
    and call.span.end <= start
  claim if result { rules.may_follow(call, old call, text) } else { call == old call }

  // Letters become digits in the numbers that the scanner marked, and nowhere else.
  claim if result {
    call.value is :bearing(bearing)
      and rules.is_angle_in(call, bearing.angle, text, layout.fields(start))
  }

  (degrees, minutes, seconds) = (layout.degrees, layout.minutes, layout.seconds)

  // Each of these holds wherever the rule of letter_doubts.stet that it names could.
  if could_be_possessive(window) { return false }
  if has_earlier_meridian(text, start, layout) { return false }
  if could_have_plural(window, layout) { return false }
  if could_go_on(window, layout) { return false }

  // 4o could be 4° or 40, so bearings.has_degree_mark refuses it.
  if layout.sign is :letter_o and degrees.size() == 1 { return false }

  is_misread = layout.sign is not :degree_sign | :degree_word
  if is_misread & (not is_stand_in(window, layout.sign_at)) { return false }
  angle = Angle {
    degrees: field(window, degrees),
    minutes: field(window, minutes),
    seconds: if seconds.size() == 0 { 0 } else { field(window, seconds) },
  }

  bearing = Bearing.checked(layout.meridian, angle, layout.side) else return false
  call.span = Span { start, end: start - 1 + layout.end }
  call.value = :bearing(bearing)
  call.repairs.clear()

  spec fields = layout.fields(start)
  prove rules.spells_angle(text, fields, angle)
  var repairs = misreads(window, layout, is_misread)
  spec all = repairs
  while repairs != 0 {
    invariant rules.points_into(call, text)
    invariant every repair in call.repairs { rules.is_in_place(repair, fields) }
    invariant every k in 0..64 {
      if has_bit(repairs, k) { has_bit(all, k) }
    }

    invariant every at in start - 1..start + 63 {
      if has_bit(all, at - start + 1) and not has_bit(repairs, at - start + 1) {
        rules.has_repair_at(call.repairs, at)
      }
    }

    at = repairs.trailing_zeros()
    is_sign = at == layout.sign_at.start
    span = Span {
      start: start - 1 + at,
      end: start - 1 + (if is_sign { layout.sign_at.end } else { at + 1 }),
    }

    call.repairs.push(Repair {
      span,
      fix: if is_sign { :degree_sign } else { digit_fix(window[at]) },
    })

    repairs = masks.clear_first_set_bit(repairs)
  }

  prove rules.is_angle_in(call, angle, text, fields)
  true
}

const curly_apostrophe_end: u8 = "’".bytes["’".size - 1]

// This defers to `is_possessive`, for the S of "Smith's".
inline fn could_be_possessive(window: [u8]) -> Bool {
  proved require window.size == window_size

  before = window[meridian_at - 1]
  before == '\'' or before == curly_apostrophe_end
}

// This defers to `earlier_start`, for the S of N S5°38' W. Usual degrees have no fraction.
inline fn has_earlier_meridian(text: [u8], start: Size, layout: Layout) -> Bool {
  is_one_touching_figure = layout.degrees.end == meridian_at + "S5".size
  is_one_touching_figure and letter_doubts.meridian_before(text, start) is not none
}

// This defers to `could_plural_be_figure`, for the S of 45degS5'.
inline fn could_have_plural(window: [u8], layout: Layout) -> Bool {
  proved require window.size == window_size and layout.is_in_order()

  (window[layout.minutes.start - 1] == 'S') | (window[layout.seconds.start - 1] == 'S')
}

// This defers to `could_side_end_word`, for the e of "30 minutee", and to `later_end`, for an E
// that could be a figure, as in 45°3E'15" and 45°30' E seconds. Both only doubt a lone E or W.
inline fn could_go_on(window: [u8], layout: Layout) -> Bool {
  proved require window.size == window_size and layout.is_in_order()

  is_spelled_out = window[layout.end - 1] is 't' | 'T'  // East or West
  if is_spelled_out { return false }
  next = after_side[window[layout.end]]
  window[layout.end - 2].is_letter()
    or next & is_figure_or_mark != 0
    or (layout.seconds.size() == 0
      and next & is_gap != 0
      and after_side[window[layout.end + 1]] & is_gap_or_mark != 0)
}

// What a byte after a side could start.
const is_gap: u8 = 1
const is_gap_or_mark: u8 = 2
const is_figure_or_mark: u8 = 4

const after_side: [u8; 256] = table_of(index => match u8(index) {
  byte if vocabulary.angle_gap.has(byte) => is_gap | is_gap_or_mark
  byte if vocabulary.marks.any(mark => mark.bytes[0] == byte.lower_ascii()) =>
    is_gap_or_mark | is_figure_or_mark
  '0'..='9' | '/' | 0x80..=0xff => is_figure_or_mark
  else => 0
})

// Where the numbers are in the text, if the bearing starts at this offset.
spec fn Layout.fields(self, start: Size) -> Fields {
  require 0 < start < 1 << 50

  Fields {
    degrees: @degrees.span(start),
    minutes: @minutes.span(start),
    seconds: @seconds.span(start),
  }
}

spec fn Run.span(self, start: Size) -> Span {
  require 0 < start < 1 << 50

  Span { start: start - 1 + @start, end: start - 1 + max(@start, @end) }
}

spec fn Run.has(self, at: Int) -> Bool { @start <= at < @end }

// Has a bit for each letter in a number, and for the start of the sign if that's misread.
inline fn misreads(window: [u8], layout: Layout, is_sign_misread: Bool) -> u64 {
  proved require window.size == window_size and layout.is_in_order()
  claim every k in 0..64 {
    is_in_number = layout.degrees.has(k) or layout.minutes.has(k) or layout.seconds.has(k)
    has_bit(result, k)
      == ((is_in_number and window[k] is 'O' | 'l')
        or (is_sign_misread and k == layout.sign_at.start))
  }

  in_numbers = bits(layout.degrees) | bits(layout.minutes) | bits(layout.seconds)
  (masks.bitmask_x64(k => (window[k] == 'O') | (window[k] == 'l')) & in_numbers)
    | (u64(Int(is_sign_misread)) *% bit(layout.sign_at.start))
}

// The scanners only mark such bytes as a misread sign. That isn't proved, so it's checked here.
inline fn is_stand_in(window: [u8], sign: Run) -> Bool {
  proved require window.size == window_size and sign.start < sign.end < 64
  claim if result { rules.could_be_sign(window[sign.start..sign.end]) }

  ((sign.size() == 1) & is_lone_sign[window[sign.start]]) | has_no_ascii(window, sign)
}

inline fn has_no_ascii(window: [u8], run: Run) -> Bool {
  proved require window.size == window_size and run.start <= run.end < 64
  claim if result {
    every k in run.start..run.end { window[k] >= 0x80 }
  }

  masks.bitmask_x64(k => window[k] < 0x80) & bits(run) == 0
}

const is_lone_sign: [Bool; 256] = table_of(byte => vocabulary.lone_signs.has(u8(byte)))

inline fn bits(run: Run) -> u64 {
  proved require run.start <= run.end < 64
  claim every k in 0..64 { has_bit(result, k) == run.has(k) }

  bit(run.end) -% bit(run.start)
}

// A field is never at 64, since the side comes after it.
inline fn bit(offset: Offset) -> u64 { u64(1) << (offset % 64) }

inline fn digit_fix(letter: u8) -> Fix {
  if letter == 'O' { :zero } else { :one }
}

// A byte that isn't a digit puts its field out of range.
const no_digit: u8 = 100

fn digit_values(weight: u8) -> [u8; 256] {
  table_of(byte => numbers.digit_value(u8(byte)).map(digit => weight * digit) else no_digit)
}

const tens = digit_values(10)
const ones = digit_values(1)

inline fn field(window: [u8], run: Run) -> Int {
  proved require window.size == window_size and 1 <= run.size() <= 2
  claim if result < no_digit { numerals.spells_whole(window[run.start..run.end], result) }

  Int(tens[window[run.start]]) * (run.size() - 1) + ones[window[run.end - 1]]
}

// Overwrites the call with the distance, if that has a plain amount of up to eight bytes, which
// stands apart from other figures, and its unit is a word.
pub inline fn read_distance(text: [u8], phrase: DistancePhrase, edit call: Call) -> Bool {
  require phrase.span.end <= text.size
  proved require call.span.end <= phrase.number.start and rules.are_figures(text, phrase.number)
  claim if result { rules.may_follow(call, old call, text) } else { call == old call }

  // Letters become digits in the amount, and never in the unit.
  claim if result {
    call.value is :distance(distance) and rules.is_amount_in(call, distance.amount, text, Parts {
      number: phrase.number,
      fraction: none,
    })
  }

  number = phrase.number
  if number.start < 16 or not 1 <= number.size() <= 8 { return false }
  if text[number.end] == ')' or (text[phrase.span.end - 1] | 0x20) -% 'a' >= 26 { return false }
  if text[number.start] is '0' | 'O' and number.size() > 4 { return false }  // It could be 0,500.
  if not stands_alone(text[number.start - 4..number.start]) { return false }
  has_room_for_word = number.start > call.span.end + 2
  if has_room_for_word and could_be_piece(text[number.start - 16..][..16]) { return false }
  if phrase.unit is :feet and could_have_inches(text[phrase.span.end..]) { return false }

  bytes = packed.load_number(text, number)
  amount = packed.read_amount(bytes, number.size()) else return false
  proof packed.amount_is_spelled(number.of_text(text), bytes, amount)
  call.span = Span { start: number.start, end: phrase.span.end }
  call.value = :distance(Distance { amount, unit: phrase.unit })
  call.repairs.clear()
  var letters = packed.letters_in(bytes)
  while letters != 0 {
    invariant rules.points_into(call, text)
    invariant every repair in call.repairs {
      repair.fix is not :degree_sign and rules.is_inside(repair, number)
    }

    invariant every at in number.start..number.end {
      if text[at] is 'O' | 'l' {
        has_bit(letters, 8 * (at + 8 - number.end) + 6) or rules.has_repair_at(call.repairs, at)
      }
    }

    invariant every k in 0..64 {
      if has_bit(letters, k) { has_bit(packed.letters_in(bytes), k) }
    }

    at = number.end - 8 + letters.trailing_zeros() / 8
    call.repairs.push(Repair { span: Span { start: at, end: at + 1 }, fix: digit_fix(text[at]) })
    letters = masks.clear_first_set_bit(letters)
  }

  prove rules.is_amount_in(call, amount, text, Parts { number, fraction: none })
  true
}

// What a byte tells a search for figures beside a number: that there are none, or to look further.
const ends_search: u8 = 1
const goes_on: u8 = 2
const is_space: u8 = 4

const search_step: [u8; 256] = table_of(index => match u8(index) {
  byte if spaces.has(byte) => goes_on | is_space
  '.' | ',' | ';' | ':' | '-' => goes_on
  byte if digits.has(byte) or byte == '/' or byte >= 0x80 => 0
  else => ends_search
})

// Whether these four bytes end in a space, and show that no figure or loose period is before it.
inline fn stands_alone(before: [u8]) -> Bool {
  var is_clear = search_step[before[0]]
  for at in 1..3 {
    is_clear = search_step[before[at]] | ((search_step[before[at]] >> 1) & is_clear)
  }

  has_loose_period = (search_step[before[1]] & is_space != 0) & (before[2] == '.')
  (is_clear & (search_step[before[3]] >> 2) & ends_search != 0) & (not has_loose_period)
}

// Whether the last word of these sixteen bytes could be a piece of a number, as 1S is. It could if
// it touches a true digit or is the second half of a broken word.
inline fn could_be_piece(before: [u8]) -> Bool {
  letters = masks.bitmask_x16(k => (before[k] | 0x20) -% 'a' < 26)
  gap = letters.leading_zeros()
  start = 16 - gap - (~(letters <<% (gap % 16))).leading_zeros()
  (earlier, last) = (before[max(start, 2) - 2], before[max(start, 2) - 1])
  could_be_broken = (search_step[last] & is_space != 0)
    & ((search_step[earlier] & is_space != 0) | (earlier == '-'))
  (start < 2) | last.is_digit() | could_be_broken
}

// Whether anything like a figure comes next, after any spaces and punctuation.
inline fn could_have_inches(after_feet: [u8]) -> Bool {
  for byte in after_feet {
    if search_step[byte] & goes_on == 0 { return search_step[byte] != ends_search }
  }

  false
}
