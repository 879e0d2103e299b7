// Reads an amount of up to eight bytes all at once, in a u64 whose lowest byte is the first.
import ./lookup { table_of }
import ./numbers { Amount }
import ./numerals
import ./phrases { Span }

// Loads the eight bytes that end with a number, with zeros in place of those before it.
pub inline fn load_number(text: [u8], number: Span) -> u64 {
  proved require 8 <= number.end <= text.size and 1 <= number.size() <= 8
  claim every k in 0..8 {
    byte_of(result, k) == if k < 8 - number.size() { 0 } else { text[number.end - 8 + k] }
  }

  others = (u64(1) << (64 - 8 * number.size())) - 1
  text.load_le64(number.end - 8) & ~others
}

pub spec fn byte_of(bytes: u64, index: Int) -> u8 {
  require 0 <= index < 8

  u8.wrap(bytes >> (8 * index))
}

// Of the figures, only O and l have this bit.
const letter_bit: u8 = 0x40

pub inline fn letters_in(bytes: u64) -> u64 {
  claim every k in 0..64 {
    has_bit(result, k) == (k % 8 == 6 and byte_of(bytes, k / 8) & letter_bit != 0)
  }

  bytes & each_byte(letter_bit)
}

inline fn each_byte(byte: u8) -> u64 { 0x0101_0101_0101_0101 * u64(byte) }

// Where the comma and the point stand in some amounts. Each mask has the bytes before one of them.
data Punctuation {
  bytes: u64 = 0,
  before_comma: u64 = 0,
  before_point: u64 = 0,
  places: u8 = 0,
  sizes: u16 = 0,  // a bit for each size that such an amount can have
}

// Hashes an amount's bytes, with zeros in place of its digits. No two forms share a slot.
inline fn slot_of(signs: u64) -> u8 { u8((signs *% 0xbf58_476d_1ce4_e5b9) >> 59) }

fn all_punctuation() -> List<Punctuation> {
  var all = List<Punctuation>()
  for places in 0..8 {
    point = 7 - places
    var plain = Punctuation { places: u8(places), sizes: 0x1ff }
    if places > 0 {
      plain.bytes = u64('.') << (8 * point)
      plain.before_point = (u64(1) << (8 * point)) - 1
    }

    all.push(plain)

    // One to three digits come before a comma, and three after it.
    comma = (if places == 0 { 8 } else { point }) - 4
    if comma < 1 { continue }
    all.push(Punctuation {
      ..plain,
      bytes: plain.bytes | (u64(',') << (8 * comma)),
      before_comma: (u64(1) << (8 * comma)) - 1,
      sizes: u16(0b111 << (9 - comma)),
    })
  }

  all
}

const punctuation: [Punctuation; 32] = table_of(slot => {
  all_punctuation().first_where(form => Int(slot_of(form.bytes)) == slot) else Punctuation {}
})

// Reads the figures in the highest `size` bytes, if they're like 1,320.50 and have a true digit.
pub inline fn read_amount(bytes: u64, size: Int) -> Amount? {
  proved require 1 <= size <= 8
  proved require every k in 0..8 {
    if k < 8 - size {
      byte_of(bytes, k) == 0
    } else {
      byte_of(bytes, k) is '0'..='9' | 'O' | 'l' | '.' | ',' | '/' | 0x80..=0xff
    }
  }

  claim if result is some(amount) { is_amount_of(bytes, size, amount) }
  claim if result is not none {
    every k in 0..8 { byte_of(bytes, k) < 0x80 }
  }

  if bytes & each_byte(0x80) != 0 { return none }
  (values, signs, has_true_digit) = split_figures(bytes)
  form = punctuation[slot_of(signs)]
  if signs != form.bytes or not has_true_digit or (form.sizes >> size) & 1 == 0 { return none }
  prove form.is_well_made() by { cases slot_of(signs) }
  prove every count in 0..9 {
    joined(values, form.comma(), form.point(), count) == value_in(bytes, count)
  }

  Amount { scaled: join_around(values, form), places: form.places }
}

spec fn is_ascii_figures(bytes: u64) -> Bool {
  every k in 0..8 {
    byte_of(bytes, k) is 0 | '0'..='9' | 'O' | 'l' | '.' | ',' | '/'
  }
}

// Returns the digits' values and the other figures, each in its own byte, and whether there's a
// true digit.
inline fn split_figures(bytes: u64) -> (u64, u64, Bool) {
  proved require is_ascii_figures(bytes)
  claim every k in 0..8 {
    byte = byte_of(bytes, k)
    byte_of(result.0, k) == numerals.append(0, byte)
      and byte_of(result.1, k) == if numerals.is_digit(byte) { 0 } else { byte }
  }

  // One bit tells a true digit, 0x30 to 0x39, from the other figures, and another tells O and l.
  true_digits = (bytes >> 4) & each_byte(1)
  letters = (bytes >> 6) & each_byte(1)
  signs = bytes & ~((true_digits | letters) *% 0xff)

  // An O is 0x4f, and an l is 0x6c.
  values = (bytes & (true_digits *% 0x0f)) | (letters & (bytes >> 5))
  (values, signs, true_digits != 0)
}

// Each is 8 if there's none.
spec fn Punctuation.point(self) -> Int {
  if @places == 0 { 8 } else { 7 - @places }
}

spec fn Punctuation.comma(self) -> Int {
  if @before_comma == 0 { 8 } else { @point() - 4 }
}

spec fn Punctuation.is_well_made(self) -> Bool {
  (point, comma) = (@point(), @comma())
  @places < 8 and comma >= 0 and every k in 0..8 {
    byte_of(@bytes, k) == (if k == point { '.' } else if k == comma { ',' } else { 0 })
      and byte_of(@before_point, k) == (if k < point < 8 { 0xff } else { 0 })
      and byte_of(@before_comma, k) == (if k < comma < 8 { 0xff } else { 0 })
  }
}

// Joins the digits on each side of the comma and the point.
inline fn join_around(values: u64, form: Punctuation) -> Int {
  proved require form.is_well_made()
  proved require every k in 0..8 {
    byte_of(values, k) <= if k == form.point() or k == form.comma() { 0 } else { 9 }
  }

  claim result == joined(values, form.comma(), form.point(), 8) by {
    unfold joined(values, form.comma(), form.point(), 8) 9
  }

  join_digits(
    move_up(
      move_up(values, form.before_comma, proof_only(form.comma())),
      form.before_point,
      proof_only(form.point()),
    )
  )
}

// What the first `count` digits make, without the bytes of the comma and the point.
spec fn joined(values: u64, comma: Int, point: Int, count: Int) -> Int {
  require 0 <= count <= 8

  if count == 0 { return 0 }
  before = joined(values, comma, point, count - 1)
  if count - 1 == comma or count - 1 == point {
    before
  } else {
    10 * before + byte_of(values, count - 1)
  }
}

// Moves the mask's bytes up by one, onto a byte that's zero. If `onto` is 8, the mask is empty.
inline fn move_up(bytes: u64, mask: u64, onto: ProofOnly<Int>) -> u64 {
  proved require 0 <= onto <= 8 and (onto == 8 or byte_of(bytes, onto) == 0)
  proved require every k in 0..8 {
    byte_of(mask, k) == if k < onto < 8 { 0xff } else { 0 }
  }

  claim every k in 0..8 {
    byte_of(result, k)
      == if onto == 8 or k > onto {
        byte_of(bytes, k)
      } else if k == 0 {
        0
      } else {
        byte_of(bytes, k - 1)
      }
  } by {
    cases onto
  }

  prove if onto is 0 | 8 { mask == 0 }
  (bytes & ~mask) | ((bytes & mask) <<% 8)
}

// The bytes are 0 to 9, with the first digit in the lowest. Each line joins them in pairs.
inline fn join_digits(values: u64) -> Int {
  proved require every k in 0..8 { byte_of(values, k) <= 9 }
  claim result
    == 10_000_000 * Int(byte_of(values, 0))
      + 1_000_000 * Int(byte_of(values, 1))
      + 100_000 * Int(byte_of(values, 2))
      + 10_000 * Int(byte_of(values, 3))
      + 1000 * Int(byte_of(values, 4))
      + 100 * Int(byte_of(values, 5))
      + 10 * Int(byte_of(values, 6))
      + Int(byte_of(values, 7))

  twos = (values *% 10 +% (values >> 8)) & 0x00ff_00ff_00ff_00ff
  fours = (twos *% 100 +% (twos >> 16)) & 0x0000_ffff_0000_ffff
  Int((fours *% 10_000 +% (fours >> 32)) & 0xffff_ffff)
}

// What the first `count` bytes make.
spec fn value_in(bytes: u64, count: Int) -> Int {
  require 0 <= count <= 8

  if count == 0 {
    0
  } else {
    numerals.append(value_in(bytes, count - 1), byte_of(bytes, count - 1))
  }
}

pub spec fn is_amount_of(bytes: u64, size: Int, amount: Amount) -> Bool {
  point = if amount.places > 0 { 7 - amount.places } else { 8 }
  8 - size <= point and amount.scaled == value_in(bytes, 8) and every k in 0..8 {
    byte = byte_of(bytes, k)
    if k == point {
      byte == '.'
    } else {
      k < 8 - size or numerals.is_digit(byte) or (k < point and byte == ',')
    }
  }
}

pub proof fn amount_is_spelled(figures: [u8], bytes: u64, amount: Amount) {
  require 1 <= figures.size <= 8 and is_amount_of(bytes, figures.size, amount)
  require every k in 0..8 {
    byte_of(bytes, k) == if k < 8 - figures.size { 0 } else { figures[k + figures.size - 8] }
  }

  claim numerals.spells_decimal(figures, amount)

  prove every count in 0..9 {
    value_in(bytes, count) == numerals.value_of(figures[..max(count + figures.size - 8, 0)])
  }
}
