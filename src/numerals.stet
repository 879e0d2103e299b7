// What written numbers mean. Only claims use this, to judge the code that reads them.
import ./numbers { Amount, Fraction }

pub spec fn is_digit(byte: u8) -> Bool { byte is '0'..='9' | 'O' | 'l' }

// The number that the digits among these bytes make.
pub spec fn value_of(bytes: [u8]) -> Int { value_after(0, bytes) }

pub spec fn value_after(before: Int, bytes: [u8]) -> Int {
  last = bytes.last() else return before
  append(value_after(before, bytes[..bytes.size - 1]), last)
}

pub spec fn append(before: Int, byte: u8) -> Int {
  match byte {
    '0'..='9' => 10 * before + byte - '0'
    'O' => 10 * before
    'l' => 10 * before + 1
    else => before
  }
}

pub spec fn spells_whole(bytes: [u8], number: Int) -> Bool {
  (every byte in bytes { is_digit(byte) }) and value_of(bytes) == number
}

// A number such as 1,320.50.
pub spec fn spells_decimal(bytes: [u8], amount: Amount) -> Bool {
  point = if amount.places > 0 { bytes.size - amount.places - 1 } else { bytes.size }
  0 <= point and amount.scaled == value_of(bytes) and every at, byte in bytes {
    if at == point { byte == '.' } else { is_digit(byte) or (at < point and byte == ',') }
  }
}

pub spec fn spells_fraction(bytes: [u8], fraction: Fraction) -> Bool {
  bytes == glyph_for(fraction) or any slash in 0..bytes.size {
    bytes[slash] == '/'
      and spells_whole(bytes[..slash], fraction.numerator)
      and spells_whole(bytes[slash + 1..], fraction.denominator)
  }
}

spec fn glyph_for(fraction: Fraction) -> [u8]? {
  match (fraction.numerator, fraction.denominator) {
    (1, 2) => "½".bytes
    (1, 3) => "⅓".bytes
    (2, 3) => "⅔".bytes
    (1, 4) => "¼".bytes
    (3, 4) => "¾".bytes
    (1, 8) => "⅛".bytes
    (3, 8) => "⅜".bytes
    (5, 8) => "⅝".bytes
    (7, 8) => "⅞".bytes
    else => none
  }
}

// Whether the amount is the sum of a whole number and a fraction, to the nearest millionth.
pub spec fn is_sum(amount: Amount, integer: Int, fraction: Fraction) -> Bool {
  amount.places <= 6 and {
    millionths = amount.scaled * Int(10).power(6 - amount.places) - integer * 1_000_000
    error = millionths * fraction.denominator - fraction.numerator * 1_000_000
    -fraction.denominator <= 2 * error <= fraction.denominator
  }
}
