// Passes over the text that can't hold a phrase, 64 bytes at a time, so that a scanner only has to
// look at a few places. It lets through some that hold none, but misses none.
import arrays
import masks
import cpu/simd512
import ./numbers { run_start }
import ./phrases { Span }
import ./vocabulary { amount_figures, angle_gap, digits, spaces }

// Where a bearing may start, or a number and what may be its unit.
pub type Place = bearing(start: Size) | distance(number: Span, unit_start: Size)

// `visit` returns the end of the phrase at a place, if there is one. Places inside it are left out.
pub inline fn each_place(text: [u8], visit: fn(Place) -> Size?) {
  var section = Section {}, at = 0
  while at < text.size {
    start = at
    size = section.sift(text, start)
    while at < start + size {
      found = section.places_from(at - start)
      if found == 0 {
        at = min(at + places_per_read, start + size)
        continue
      }

      place = at + found.trailing_zeros()
      at = place + 1
      if text[place] | 0x20 is 'n' | 's' {
        at = visit(:bearing(place)) else continue
      } else {
        at = visit(:distance(number_before(text, place) else continue, place)) else continue
      }
    }
  }
}

// A place is tested by the two bytes before it and the three from it on. Each byte is looked up to
// get some groups of words that it fits, as the bits of a u8, and the place has to fit a group.
const lookback = 2
const lookahead = 2

const bearing_groups: u8 = 0b0000_0111
const unit_groups: u8 = 0b1111_1000

// Every byte above 127 is treated as 127 is.
const high_byte: u8 = 127

// The groups that a byte fits, at each offset from a place.
data Fit {
  two_before: u8,  // This only counts where the byte before is in `after_number`.
  after_number: u8,
  before: u8,
  first: u8,
  second: u8,
  third: u8,
}

fn fit_of(byte: u8) -> Fit {
  ends_number = digits.has(byte) or byte is ')' or byte == high_byte
  is_gap = angle_gap.has(byte) or byte == '.'
  lower = byte.lower_ascii()

  // The three groups of bearings are for N4, for N 4 and for North.
  Fit {
    two_before: groups_if(ends_number or spaces.has(byte), unit_groups),
    after_number: groups_if(spaces.has(byte), unit_groups),
    before: groups_if(ends_number, unit_groups)
      | groups_if(not vocabulary.is_letter_or_digit(byte), bearing_groups),
    first: units_with(byte, 0) | groups_if(lower is 'n' | 's', bearing_groups),
    second: units_with(byte, 1)
      | groups_if(digits.has(byte) or byte == high_byte, 0b001)
      | groups_if(is_gap, 0b010)
      | groups_if(lower == 'o', 0b100),
    third: units_with(byte, 2)
      | 0b001
      | groups_if(is_gap or digits.has(byte) or byte == high_byte, 0b010)
      | groups_if(lower is 'r' | 'u' | '-', 0b100),
  }
}

fn groups_if(condition: Bool, groups: u8) -> u8 {
  if condition { groups } else { 0 }
}

// Any grouping would be right. In this one, mixing a group's letters makes few common words.
table unit_group(first_byte: u8, second_byte: u8?) -> u8 {
  '\''              | _   => 0b0000_1000
  'c'               | _   => 0b0001_0000
  'f'               | 't' => 0b0001_0000
  'f'               | _   => 0b0010_0000
  'i' or 'l' or 'm' | _   => 0b0100_0000
  _                 | _   => 0b1000_0000
}

// The groups with a unit that can have this byte at this index, or just after its end.
fn units_with(byte: u8, index: Size) -> u8 {
  var groups: u8 = 0
  for word in vocabulary.units {
    fits = if word.bytes.get(index) is some(wanted) {
      byte.lower_ascii() == min(wanted, high_byte) or (byte == '-' and word.splits().has(index))
    } else {
      index > word.bytes.size or not byte.is_letter()
    }

    groups |= groups_if(fits, unit_group(word.bytes[0], word.bytes.get(1)))
  }

  groups
}

// Bytes that fit alike share a class, so that each table is small enough for a vector's shuffle.
const class_count = 32

fn distinct_fits() -> List<Fit> {
  var fits = List<Fit>()
  for byte in 0..=high_byte { fits.push_unique(fit_of(byte)) }
  if fits.size > class_count { panic("there are too many classes") }
  fits
}

const class_fits = distinct_fits()

fn class_of(byte: Int) -> u8 {
  u8(class_fits.find(fit_of(u8(byte))) else panic("every fit is listed"))
}

fn by_class(groups: fn(Fit) -> u8) -> [u8; class_count] {
  arrays.filled_by(class => if class_fits.get(class) is some(fit) { groups(fit) } else { 0 })
}

const low_classes: [u8; 64] = arrays.filled_by(byte => class_of(byte))
const high_classes: [u8; 64] = arrays.filled_by(byte => class_of(64 + byte))
const two_before = by_class(fit => fit.two_before)
const after_number = by_class(fit => fit.after_number)
const before = by_class(fit => fit.before)
const first = by_class(fit => fit.first)
const second = by_class(fit => fit.second)
const third = by_class(fit => fit.third)

// Beyond each end of the text, there's taken to be a byte that no phrase has.
const outside: u8 = ';'

const block_size = 64
const section_size = 64 * block_size
const places_per_read = 57

// A part of the text. `classes` starts a block before it and ends a block after it.
type Section {
  classes: [u8; section_size + 2 * block_size] = [0; section_size + 2 * block_size],
  places: [u8; section_size / 8 + 8] = [0; section_size / 8 + 8],  // a bit for each byte
}

// At least `places_per_read` of these bits are real, and the rest are zeros.
inline fn Section.places_from(self, offset: Size) -> u64 {
  @places.load_le64(offset / 8) >> (offset % 8)
}

// Finds the places in the section that starts at this offset, and returns its size.
simd fn Section.sift(edit self, text: [u8], start: Size) -> Size {
  simd512.enable()
  size = min(text.size - start, section_size)
  edit classes = @classes[block_size..][..size]
  for offset, byte in text[start..][..size] { classes[offset] = classify(byte) }
  for offset in -lookback..0 { @classify_beyond(text, start, offset) }
  for offset in 0..lookahead { @classify_beyond(text, start, size + offset) }

  blocks = size.ceil_div(block_size)
  for block in 0..blocks {
    window = @classes[(block + 1) * block_size - lookback..][..lookback + block_size + lookahead]
    @places.store_le64(8 * block, masks.bitmask_x64(k => {
      previous = window[k + 1] % class_count
      lead = before[previous] | (after_number[previous] & two_before[window[k] % class_count])
      lead
          & first[window[k + 2] % class_count]
          & second[window[k + 3] % class_count]
          & third[window[k + 4] % class_count]
        != 0
    }))
  }

  // What's past the end was left by an earlier section.
  last_places = @places.load_le64(size / 8) & ((u64(1) << (size % 8)) - 1)
  @places.store_le64(size / 8, last_places)
  size
}

inline fn Section.classify_beyond(edit self, text: [u8], start: Size, offset: Int) {
  @classes[block_size + offset] = classify(text.get(start + offset) else outside)
}

inline fn classify(byte: u8) -> u8 {
  index = min(byte, high_byte) % 64
  (low, high) = (low_classes[index], high_classes[index])
  if byte < 64 { low } else { high }
}

const figure_bytes = 16

inline fn number_before(text: [u8], unit_start: Size) -> Span? {
  var end = run_start(text, unit_start, spaces)
  if text[..end].ends_with(")") { end -= 1 }
  last = try text[..end].last()
  figures_end = if digits.has(last) {
    end
  } else {
    end - (try numbers.final_glyph(text[..end])).spellings.size
  }

  // A loop would often mispredict where the figures start.
  if text.slice(figures_end - figure_bytes, figures_end) is some(window) {
    others = ~masks.bitmask_x16(k => is_figure(window[k]))
    if others != 0 {
      return Span { start: figures_end - others.leading_zeros(), end }
    }
  }

  Span { start: run_start(text, figures_end, amount_figures), end }
}

inline fn is_figure(byte: u8) -> Bool {
  (byte -% '.' < 12) | (byte == ',') | (byte == 'O') | (byte == 'l')
}
