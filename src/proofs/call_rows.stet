// Why the stores of a fixed size leave the right text.
part of call_rows

// Whether the text was put at `start` and runs to `end`, with all before it left alone.
spec fn is_put(row: [u8], before: [u8], start: Int, end: Int, text: [u8]) -> Bool {
  0 <= start <= end <= min(row.size, before.size) and row[..end] == before[..start] + text
}

spec fn bytes_of(word: u64) -> [u8] {
  [
    byte_of(word, 0),
    byte_of(word, 1),
    byte_of(word, 2),
    byte_of(word, 3),
    byte_of(word, 4),
    byte_of(word, 5),
    byte_of(word, 6),
    byte_of(word, 7),
  ]
}

spec fn ShortText.text(self) -> [u8] { bytes_of(@bytes)[..@size] }

spec fn has_digits(digits: u64, number: Int) -> Bool {
  0 <= number < eight_digits
    and byte_of(digits, 7) == number % 10
    and byte_of(digits, 6) == number / 10 % 10
    and byte_of(digits, 5) == number / 100 % 10
    and byte_of(digits, 4) == number / 1000 % 10
    and byte_of(digits, 3) == number / 10_000 % 10
    and byte_of(digits, 2) == number / 100_000 % 10
    and byte_of(digits, 1) == number / 1_000_000 % 10
    and byte_of(digits, 0) == number / 10_000_000
}

proof fn digits_without_padding(digits: u64, number: Int, kept: Int) {
  require has_digits(digits, number) and 1 <= kept <= 8
  claim digits_of(number, kept) == bytes_of(digits | ascii_zeros)[count_padding(digits, kept)..]

  padding = count_padding(digits, kept)
  prove every k in 0..8 { byte_of(digits | ascii_zeros, k) == '0' + byte_of(digits, k) }
  prove every k in 0..padding { byte_of(digits, k) == 0 }
  prove padding == 8 - kept or byte_of(digits, padding) != 0
  prove digits_of(number, kept) == bytes_of(digits | ascii_zeros)[padding..] by {
    cases padding
    unfold digits_of(number, kept) 8
  }
}

proof fn shift_drops_bytes(word: u64, count: Int) {
  require 0 <= count < 8
  claim bytes_of(word >> (8 * count))[..8 - count] == bytes_of(word)[count..]
}

// The last `count` digits can be written by themselves. `scale` is ten to that power.
proof fn digits_join(high: Int, low: Int, count: Int, scale: Int) {
  require high >= 1 and count >= 1 and scale == Int(10).power(count) and 0 <= low < scale
  decreases count
  claim digits_of(high * scale + low, 1) == digits_of(high, 1) + digits_of(low, count)

  if count > 1 { digits_join(high, low / 10, count - 1, scale / 10) }
  digits_are_printed((high * scale + low) / 10, 0)
}

proof fn digits_are_printed(number: Int, width: Int) {
  require number >= 0 and width <= 1
  claim digits_of(number, width) == signed_decimal(number)

  if number >= 10 { digits_are_printed(number / 10, width - 1) }
}

proof fn digits_are_padded(number: Int, width: Int) {
  require number >= 0
  decreases number + max(width, 0)
  claim digits_of(number, width) == zero_padded(number, width)

  if number >= 10 or width > 1 { digits_are_padded(number / 10, width - 1) }
}
