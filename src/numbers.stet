// Reads numbers in which O may stand for 0, and l for 1.
import ./vocabulary { Glyph, digits }

pub data Fraction { numerator: Int, denominator: Int } where 0 < numerator < denominator

pub fn digit_value(byte: u8) -> u8? {
  match byte {
    '0'..='9' => byte - '0'
    'O' => 0
    'l' => 1
    else => none
  }
}

// Returns none unless the bytes are all digits, and their value fits in an Int.
pub fn whole(bytes: [u8]) -> Int? {
  if bytes.is_empty() { return none }
  var value = 0
  for byte in bytes {
    value = try (try value.checked_mul(10)).checked_add(try digit_value(byte))
  }

  value
}

// Takes a fraction such as ½ or 3/4 off the end of a number, and returns it and where it starts.
// An improper one isn't read, since 121/2 is more likely to be 12 1/2 than 60.5.
pub fn final_fraction(bytes: [u8]) -> (Fraction, Size)? {
  if bytes.last() is some(last) and not digits.has(last) {
    glyph = try Glyph.all.first_where(glyph => bytes.ends_with(glyph.spellings))
    fraction = Fraction { numerator: glyph.numerator, denominator: glyph.denominator }
    return (fraction, bytes.size - glyph.spellings.size)
  }

  slash = try bytes.find_last('/')
  start = run_start(bytes, slash, digits)
  numerator = try whole(bytes[start..slash])
  denominator = try whole(bytes[slash + 1..])
  if 0 < numerator < denominator { (Fraction { numerator, denominator }, start) } else { none }
}

// Returns where the run of a set's bytes that ends at this offset starts.
pub inline fn run_start(bytes: [u8], end: Size, set: AsciiSet) -> Size {
  require end <= bytes.size
  claim result <= end

  var start = end
  while start > 0 and set.has(bytes[start - 1]) { start -= 1 }
  start
}

// Whether nothing but letters says that this is a number, so that it could as well be a word.
pub fn has_no_true_digit(bytes: [u8]) -> Bool {
  bytes.all(byte => byte < 0x80 and not byte.is_digit())
}
