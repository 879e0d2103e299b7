// Passes over the text that can't hold a phrase, 64 bytes at a time, so that a scanner only has to
// look at a few places. It lets through some that hold none, but misses none.
part proofs/sieve

import masks
import cpu/simd512
import ./lookup { table_of }
import ./numbers
import ./phrases { Span }
import ./rules { has_word, is_broken }
import ./runs { run_start }
import ./vocabulary { amount_figures, angle_gap, digits, spaces }

// Where a bearing may start, or a number and what may be its unit.
pub type Place = bearing(start: Size) | distance(number: Span, unit_start: Size)

// Where the phrase at this place would start.
pub fn Place.start(self) -> Size {
  match self {
    :bearing(start) => start
    :distance(number, _) => number.start
  }
}

pub fn Place.is_in(self, text: [u8]) -> Bool {
  match self {
    :bearing(start) => start < text.size
    :distance(number, unit_start) => number.end <= unit_start < text.size
  }
}

pub spec fn Place.is_number_in(self, text: [u8]) -> Bool {
  if self is :distance(number, _) { rules.are_figures(text, number) }
}

// Whether the text from here on begins as the grammar says that a bearing does.
pub spec fn could_start_bearing(text: [u8], at: Int) -> Bool {
  is_gap = text.get(at + 1) is some('.' | '-' | ' ' | '\t' | '\r' | '\n' | 0x0c)
  is_more_gap = text.get(at + 2) is some('-' | ' ' | '\t' | '\r' | '\n' | 0x0c)
  has_number = could_start_number(text, at + 1)
    or (is_gap and (is_more_gap or could_start_number(text, at + 2)))
  text.get(at - 1) is not some('0'..='9' | 'a'..='z' | 'A'..='Z')
    and ((text.get(at) is some('N' | 'n' | 'S' | 's') and has_number)
      or starts_word(text, at, "north", true)
      or starts_word(text, at, "south", true))
}

// Whether "East" or "West" starts here, after what could be the end of "due" or "thence".
pub spec fn could_start_direction(text: [u8], at: Int) -> Bool {
  (starts_word(text, at, "east", true) or starts_word(text, at, "west", true))
    and text.get(at - 1) is some(',' | ' ' | '\t' | '\r' | '\n' | 0x0c)
    and text.get(at - 2) is some('e' | 'E' | ',' | ' ' | '\t' | '\r' | '\n' | 0x0c)
}

pub spec fn could_be_place(text: [u8], at: Int) -> Bool {
  could_start_bearing(text, at) or could_start_direction(text, at) or could_start_unit(text, at)
}

pub spec fn could_start_number(text: [u8], at: Int) -> Bool {
  text.get(at) is some('0'..='9' | 'O' | 'l' | 0xc2 | 0xe2)
}

// Whether a unit starts here, after a number and any spaces.
pub spec fn could_start_unit(text: [u8], at: Int) -> Bool {
  follows_number(text, at) and any unit in vocabulary.units {
    starts_word(text, at, unit.bytes, unit.may_break)
      and not (has_word(text, at, unit.bytes)
        and text.get(at + unit.bytes.size) is some('a'..='z' | 'A'..='Z'))
  }
}

pub spec fn follows_number(text: [u8], at: Int) -> Bool {
  any end in 1..at + 1 {
    text.get(end - 1) is some('0'..='9' | 'O' | 'l' | ')' | 0x80..=0xbf)
      and every k in end..at { text.get(k) is some(' ' | '\t' | '\r' | '\n' | 0x0c) }
  }
}

pub spec fn starts_word(text: [u8], at: Int, word: [u8], may_break: Bool) -> Bool {
  has_word(text, at, word)
    or (may_break and any split in 0..word.size {
      any end in 0..text.size + 1 { is_broken(text, at, split, end, word) }
    })
}

// Visits each offset where a bearing or a unit could start, in order.
pub inline fn each_offset(text: [u8], visit: fn(Size)) {
  var section = Section {}
  for start in 0..text.size by section_size {
    count = section.sift(text, start)
    for offset in section.offsets[..count] { visit(start + offset) }
  }
}

// Whether this is such an offset. It's much slower for each byte.
pub fn lets_through(text: [u8], at: Size) -> Bool {
  require at < text.size

  passes(
    class_at(text, at - 2),
    class_at(text, at - 1),
    class_at(text, at),
    class_at(text, at + 1),
    class_at(text, at + 2),
  )
}

// Returns the place at such an offset, unless its phrase would start before the last one's end.
pub inline fn place_at(text: [u8], at: Size, last_end: Size) -> Place? {
  require at < text.size
  claim if result is some(place) { last_end <= place.start() and place.is_number_in(text) }

  if at < last_end { return none }
  if text[at] | 0x20 is 'n' | 's' | 'e' | 'w' { return :bearing(at) }
  number = try number_before(text, at)
  if number.start < last_end { none } else { :distance(number, at) }
}

// A place is tested by the two bytes before it and the three from it on. Each byte is looked up to
// get some groups of words that it fits, as the bits of a u8, and the place has to fit a group.
const lookback = 2
const lookahead = 2

const bearing_groups: u8 = 0b0000_0111
const unit_groups: u8 = 0b1111_1000

// There's no bit to spare, so East and West share a group with "feet" and "foot".
const direction_group: u8 = 0b0010_0000

// Bytes above 127 are all treated as 127 is, except the one that the foot marks ’ and ′ begin with.
// Otherwise every byte of Greek or Russian text would be a place.
const high_byte: u8 = 127
const mark_byte: u8 = 0xe2

fn stand_in(byte: u8) -> u8 {
  if byte == mark_byte { byte } else { min(byte, high_byte) }
}

// The groups that a byte fits, at each offset from a place.
data Fit {
  two_before: u8,  // This only counts where the byte before is in `separator`.
  separator: u8,
  before: u8,
  first: u8,
  second: u8,
  third: u8,
}

fn fit_of(byte: u8) -> Fit {
  starts_number = digits.has(byte) or byte >= high_byte
  ends_number = digits.has(byte) or byte is ')' or byte == high_byte
  is_gap = angle_gap.has(byte) or byte == '.'
  lower = byte.lower_ascii()

  // The three groups of bearings are for N4, for N 4 and for North.
  Fit {
    two_before: groups_if(ends_number or spaces.has(byte), unit_groups)
      | groups_if(lower is 'e' | ',', direction_group),
    separator: groups_if(spaces.has(byte), unit_groups) | groups_if(byte == ',', direction_group),
    before: groups_if(ends_number, unit_groups)
      | groups_if(not vocabulary.is_letter_or_digit(byte), bearing_groups),
    first: units_with(byte, 0)
      | groups_if(lower is 'n' | 's', bearing_groups)
      | groups_if(lower is 'e' | 'w', direction_group),
    second: units_with(byte, 1)
      | groups_if(lower is 'a' | 'e', direction_group)
      | groups_if(starts_number, 0b001)
      | groups_if(is_gap, 0b010)
      | groups_if(lower == 'o', 0b100),
    third: units_with(byte, 2)
      | groups_if(lower is 's' | '-', direction_group)
      | 0b001
      | groups_if(is_gap or starts_number, 0b010)
      | groups_if(lower is 'r' | 'u' | '-', 0b100),
  }
}

fn groups_if(condition: Bool, groups: u8) -> u8 {
  if condition { groups } else { 0 }
}

// Any grouping would be right. In this one, mixing a group's letters makes few common words.
table unit_group(first_byte: u8, second_byte: u8?) -> u8 {
  '\''       | _   => 0b0000_1000
  'c'        | _   => 0b0001_0000
  'f' or 'm' | 't' => 0b0001_0000
  'f'        | _   => 0b0010_0000
  'i' or 'l' | _   => 0b0100_0000
  _          | _   => 0b1000_0000
}

// The groups with a unit that can have this byte at this index, or just after its end.
fn units_with(byte: u8, index: Size) -> u8 {
  var groups: u8 = 0
  for word in vocabulary.units {
    fits = if word.bytes.get(index) is some(wanted) {
      byte.lower_ascii() == stand_in(wanted) or (byte == '-' and word.splits().has(index))
    } else {
      index > word.bytes.size or not byte.is_letter()
    }

    groups |= groups_if(fits, unit_group(word.bytes[0], word.bytes.get(1)))
  }

  groups
}

// Bytes that fit alike share a class, so that each table is small enough for a vector's shuffle.
const class_count = 32

type Class = u8 where it < class_count

fn distinct_fits() -> List<Fit> {
  var fits = List<Fit>()
  for byte in 0..256 { fits.push_unique(fit_of(stand_in(u8(byte)))) }
  if fits.size > class_count { panic("there are too many classes") }
  fits
}

const class_fits = distinct_fits()

fn class_of(byte: Int) -> Class {
  u8(class_fits.find(fit_of(u8(byte))) else panic("every fit is listed"))
}

fn by_class(groups: fn(Fit) -> u8) -> [u8; class_count] {
  table_of(class => if class_fits.get(class) is some(fit) { groups(fit) } else { 0 })
}

const low_classes: [Class; 64] = table_of(byte => class_of(byte))
const high_classes: [Class; 64] = table_of(byte => class_of(64 + byte))
const mark_class = class_of(mark_byte)
const two_before = by_class(fit => fit.two_before)
const separator = by_class(fit => fit.separator)
const before = by_class(fit => fit.before)
const first = by_class(fit => fit.first)
const second = by_class(fit => fit.second)
const third = by_class(fit => fit.third)

// Beyond each end of the text, there's taken to be a byte that no phrase has.
const outside: u8 = ';'

const block_size = 64
const section_size = 64 * block_size

type Classes = [Class; section_size + 2 * block_size]
type Offsets = [u16; section_size + offsets_per_block]

// A part of the text. `classes` starts a block before it and ends a block after it.
type Section {
  classes: Classes = [0; section_size + 2 * block_size],
  places: [u64; 65] = [0; 65],  // a bit for each place
  offsets: Offsets = [0; section_size + offsets_per_block],
}

// Few blocks have more places than this, so this many are stored without asking if they're there.
const offsets_per_block = 4

// Finds the places in the section that starts at this offset, and returns how many there are.
simd fn Section.sift(edit self, text: [u8], start: Size) -> Size {
  proved require start < text.size
  claim result <= section_size
    and is_rising(@offsets[..result], min(text.size - start, section_size))

  // It misses none.
  claim every offset in 0..min(text.size - start, section_size) {
    if could_be_place(text, start + offset) { is_listed(@offsets, result, offset) }
  }

  simd512.enable()
  size = min(text.size - start, section_size)
  classify_section(edit @classes, text, start, size)
  mark_places(edit @places, @classes, size)
  prove every offset in 0..size {
    if could_be_place(text, start + offset) { is_marked(@places, offset) }
  } by {
    tables_pass(text, start + offset)
  }

  list_places(edit @offsets, @places)
}

inline fn classify_section(edit classes: Classes, text: [u8], start: Size, size: Size) {
  proved require start + size <= text.size and size <= section_size
  claim every offset in -lookback..size + lookahead {
    classes[block_size + offset] == class_at(text, start + offset)
  }

  edit inside = classes[block_size..][..size]
  for offset, byte in text[start..][..size] { inside[offset] = classify(byte) }
  for offset in -lookback..0 {
    classes[block_size + offset] = class_at(text, start + offset)
  }

  for offset in size..size + lookahead {
    classes[block_size + offset] = class_at(text, start + offset)
  }
}

inline fn class_at(text: [u8], at: Int) -> Class { classify(text.get(at) else outside) }

inline fn mark_places(edit places: [u64; 65], classes: Classes, size: Size) {
  proved require size <= section_size
  claim every offset in 0..section_size {
    is_marked(places, offset) == (offset < size and passes_at(classes, block_size + offset))
  }

  blocks = size.ceil_div(block_size)
  for block in 0..blocks {
    invariant every offset in 0..block * block_size {
      is_marked(places, offset) == passes_at(classes, block_size + offset)
    }

    window = classes[(block + 1) * block_size - lookback..][..lookback + block_size + lookahead]
    places[block] = masks.bitmask_x64(
      k => passes(window[k], window[k + 1], window[k + 2], window[k + 3], window[k + 4])
    )
  }

  // What's past the end was left by an earlier section.
  places[size / block_size] = low_bits(places[size / block_size], size % block_size)
  places[blocks..].fill(0)
}

// Whether five bytes in a row, of these classes, fit some group. The third is the place's own.
inline fn passes(earlier: Class, previous: Class, own: Class, next: Class, later: Class) -> Bool {
  lead = before[previous] | (separator[previous] & two_before[earlier])
  lead & first[own] & second[next] & third[later] != 0
}

inline fn low_bits(mask: u64, count: Int) -> u64 {
  proved require 0 <= count < 64
  claim every k in 0..64 { has_bit(result, k) == (k < count and has_bit(mask, k)) }

  mask & ((u64(1) << count) - 1)
}

inline fn list_places(edit offsets: Offsets, places: [u64; 65]) -> Size {
  claim lists_places(offsets, result, places, section_size)

  var busy_blocks = masks.bitmask_x64(block => places[block] != 0), count = 0
  spec var done = 0
  while busy_blocks != 0 {
    invariant 0 <= done <= 64 and lists_places(offsets, count, places, done * block_size)
    invariant every k in 0..64 { has_bit(busy_blocks, k) == (k >= done and places[k] != 0) }

    block = busy_blocks.trailing_zeros()

    // The blocks that were skipped have no places.
    prove every offset in done * block_size..block * block_size { not is_marked(places, offset) }
    count = list_block(edit offsets, count, places, block)
    busy_blocks = masks.clear_first_set_bit(busy_blocks)
    spec done = block + 1
  }

  count
}

// Adds a block's places after the first `listed` offsets, and returns how many there are then.
inline fn list_block(edit offsets: Offsets, listed: Size, places: [u64; 65], block: Int) -> Size {
  proved require 0 <= block < 64 and lists_places(offsets, listed, places, block * block_size)
  claim lists_places(offsets, result, places, (block + 1) * block_size)

  var found = places[block], count = listed
  after = listed + found.count_ones()
  spec var done = 0
  while count < after {
    invariant is_underway(offsets, count, after, places, block, found, done)

    for k in 0..offsets_per_block {
      spec earlier = offsets
      offsets[count + k] = u16(block * block_size + found.trailing_zeros())
      proof one_more_is_listed(earlier, offsets, count + k, after, places, block, found, done)
      spec done = if found == 0 { done } else { found.trailing_zeros() + 1 }
      found = masks.clear_first_set_bit(found)
    }

    count += offsets_per_block
  }

  prove found == 0
  prove every offset in block * block_size + done..(block + 1) * block_size {
    not is_marked(places, offset)
  }

  after
}

inline fn classify(byte: u8) -> Class {
  index = min(byte, high_byte) % 64
  (low, high) = (low_classes[index], high_classes[index])
  if byte == mark_byte { mark_class } else if byte < 64 { low } else { high }
}

const usual_number_size = 16

inline fn number_before(text: [u8], unit_start: Size) -> Span? {
  claim same as any_number_before
  claim if result is some(number) { rules.are_figures(text, number) }

  // The usual number ends in a digit and is near, and masks find it with no loop to mispredict.
  if text.slice(unit_start - usual_number_size, unit_start) is some(window) {
    gap = top_run(masks.bitmask_x16(k => (window[k] == ' ') | (window[k] == '\n')), 0)
    size = top_run(masks.bitmask_x16(k => is_figure(window[k])), gap % 16)
    end = unit_start - gap
    if (size > 0) & (gap + size < usual_number_size) and text[end - 1] >= '0' {
      prove every at in end..unit_start { spaces.has(text[at]) }
      prove every at in end - size..end { amount_figures.has(text[at]) }
      prove not amount_figures.has(text[end - size - 1])
      prove run_start(text, unit_start, spaces) == end
      prove run_start(text, end, amount_figures) == end - size
      return Span { start: end - size, end }
    }
  }

  any_number_before(text, unit_start)
}

// How many bits in a row are set, going down from just below the highest `skipped` ones.
inline fn top_run(mask: u16, skipped: Int) -> Int {
  proved require 0 <= skipped < 16
  claim 0 <= result <= 16 - skipped
  claim every k in 0..16 {
    (if 16 - skipped - result <= k < 16 - skipped { has_bit(mask, k) })
      and (if k == 15 - skipped - result { not has_bit(mask, k) })
  }

  (~(mask <<% skipped)).leading_zeros()
}

fn any_number_before(text: [u8], unit_start: Size) -> Span? {
  claim if result is some(number) { rules.are_figures(text, number) }

  var end = run_start(text, unit_start, spaces)
  if text[..end].ends_with(")") { end -= 1 }
  last = try text[..end].last()
  figures_end = if digits.has(last) {
    end
  } else {
    end - (try numbers.final_glyph(text[..end])).spellings.size
  }

  Span { start: run_start(text, figures_end, amount_figures), end }
}

inline fn is_figure(byte: u8) -> Bool {
  (byte -% '.' < 12) | (byte == ',') | (byte == 'O') | (byte == 'l')
}
