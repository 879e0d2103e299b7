// Reads numbers in which O may stand for 0, and l for 1.
import ./numerals { spells_decimal, spells_fraction, spells_whole, value_after, value_of }
import ./runs { run_start }
import ./vocabulary { Glyph, digits }

pub data Fraction { numerator: Int, denominator: Int } where 0 < numerator < denominator

// A decimal number, which is `scaled` divided by ten to the power of `places`.
pub data Amount { scaled: Int, places: Size } where scaled >= 0

Amount is Shown {
  fn text(self) -> Text {
    if @places == 0 { return "{@scaled}" }
    figures = @scaled.zero_pad(@places + 1)
    point = figures.size - @places
    "{figures[..point]}.{figures[point..]}"
  }
}

pub fn digit_value(byte: u8) -> u8? {
  match byte {
    '0'..='9' => byte - '0'
    'O' => 0
    'l' => 1
    else => none
  }
}

// Returns none unless the bytes are all digits, and their value fits in an Int.
pub fn whole(bytes: [u8]) -> Int? {
  claim if result is some(number) { spells_whole(bytes, number) }

  if bytes.is_empty() { none } else { append_digits(0, bytes) }
}

fn append_digits(start: Int, bytes: [u8]) -> Int? {
  claim if result is some(number) {
    number == value_after(start, bytes) and every byte in bytes { numerals.is_digit(byte) }
  }

  var value = start
  for at, byte in bytes {
    invariant value == value_after(start, bytes[..at])

    shifted = try value.checked_mul(10)
    value = try shifted.checked_add(try digit_value(byte))
  }

  value
}

// Reads a whole number that may have commas between its thousands.
pub fn grouped(bytes: [u8]) -> Int? {
  claim if result is some(number) {
    number == value_of(bytes) and every byte in bytes { numerals.is_digit(byte) or byte == ',' }
  }

  var at = bytes.find_or_end(',')
  if at < bytes.size and (at > 3 or digit_value(bytes[0]) == 0) { return none }
  var value = try whole(bytes[..at])
  while at < bytes.size {
    invariant at <= bytes.size and value == value_of(bytes[..at])
    invariant every k in 0..at { numerals.is_digit(bytes[k]) or bytes[k] == ',' }

    if bytes[at] != ',' { return none }
    value = try append_digits(value, try bytes.slice(at + 1, at + 4))
    proof digits_go_on(bytes[..at + 4], at + 1)
    at += 4
  }

  value
}

// Reads a number such as 1,320.50 or .5, and keeps as many places as it has.
pub fn decimal(bytes: [u8]) -> Amount? {
  claim if result is some(amount) { spells_decimal(bytes, amount) }

  (before, after) = bytes.cut('.')
  places = after else return Amount { scaled: try grouped(before), places: 0 }
  if places.is_empty() { return none }
  integer = if before.is_empty() { 0 } else { try grouped(before) }
  proof digits_go_on(bytes, before.size + 1)
  Amount { scaled: try append_digits(integer, places), places: places.size }
}

proof fn digits_go_on(bytes: [u8], at: Int) {
  require 0 <= at <= bytes.size
  claim value_of(bytes) == value_after(value_of(bytes[..at]), bytes[at..])

  if at < bytes.size { digits_go_on(bytes[..bytes.size - 1], at) }
}

// Adds a fraction to a whole number. One such as ⅓ is rounded to six places.
pub fn mixed(integer: Int, fraction: Fraction) -> Amount? {
  require integer >= 0
  claim if result is some(amount) { numerals.is_sum(amount, integer, fraction) }

  millionths = try fraction.numerator.mul_div(1_000_000, fraction.denominator, :half_even)
  shifted = try integer.checked_mul(1_000_000)
  var scaled = try shifted.checked_add(millionths), places = 6
  while places > 0 and scaled % 10 == 0 { (scaled, places) = (scaled / 10, places - 1) }
  Amount { scaled, places }
}

// Takes a fraction such as ½ or 3/4 off the end of a number, and returns it and where it starts.
// An improper one isn't read, since 121/2 is more likely to be 12 1/2 than 60.5.
pub fn final_fraction(bytes: [u8]) -> (Fraction, Size)? {
  claim if result is some((fraction, start)) {
    start < bytes.size and spells_fraction(bytes[start..], fraction)
  }

  if final_glyph(bytes) is some(glyph) {
    fraction = Fraction { numerator: glyph.numerator, denominator: glyph.denominator }
    return (fraction, bytes.size - glyph.spellings.size)
  }

  slash = try bytes.find_last('/')
  start = run_start(bytes, slash, digits)
  numerator = try whole(bytes[start..slash])
  denominator = try whole(bytes[slash + 1..])
  if 0 < numerator < denominator { (Fraction { numerator, denominator }, start) } else { none }
}

pub fn final_glyph(bytes: [u8]) -> Glyph? {
  if (try bytes.last()) < 0x80 { return none }
  Glyph.all.first_where(glyph => bytes.ends_with(glyph.spellings))
}

// Whether nothing but letters says that this is a number, so that it could as well be a word.
pub fn has_no_true_digit(bytes: [u8]) -> Bool {
  bytes.all(byte => byte < 0x80 and not byte.is_digit())
}
