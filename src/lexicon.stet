// Looks words up by their first byte, and compares each with eight bytes of the text at once.
import ./vocabulary { Word }
import ./word_breaks

type WordSize = Int where 1 <= it <= 7

type Index = u16 where it < entry_count

// A text has this word if its next eight bytes, with only the mask's bits, are `bytes`. No
// word ends in a zero, so none runs past the end of a text.
data Entry<T> { bytes: u64, mask: u64, size: WordSize, may_break: Bool, next: Index, meaning: T }
  where u8.wrap(bytes >> (8 * size - 8)) != 0

const entry_count = 256 + 64

// The entry at each byte has the longest word that begins with it, and leads on to the shorter
// ones. A `next` of 0 ends the chain.
pub type Lexicon<T> { entries: [Entry<T>; entry_count] }
  where every index, entry in entries {
    entry.next == 0 or (entry.next >= 256 and (index < 256 or entry.next < index))
  }

// A chain goes from the entry at a byte to ever lower spare ones, so it ends.
spec fn steps_left(index: Int) -> Int {
  if 0 < index < 256 { entry_count } else { index }
}

pub fn Lexicon.of<T: Plain>(words: [Word<T>]) -> Lexicon<T> {
  nothing = Entry {
    bytes: 1,
    mask: 0,
    size: 1,
    may_break: false,
    next: 0,
    meaning: words[0].meaning,
  }

  var entries = [nothing; entry_count], unused: Index = 256
  for word in reverse words.sorted_by(word => -word.bytes.size) {
    first = word.bytes[0]
    var next: Index = 0
    if entries[first].mask != 0 {
      (entries[unused], next) = (entries[first], unused)
      unused += 1
    }

    mask = word.bytes.map(byte => if byte.is_letter() { u8(0xdf) } else { 0xff }).load_le64_padded()
    entries[first] = Entry {
      bytes: word.bytes.load_le64_padded() & mask,
      mask,
      size: word.bytes.size,
      may_break: word.may_break,
      next,
      meaning: word.meaning,
    }

    entries[first.upper_ascii()] = entries[first]
  }

  Lexicon { entries }
}

// Finds the longest word that these bytes begin with, unbroken. Returns its meaning and its size.
pub inline fn Lexicon.find_whole<T: Plain>(self, window: u64) -> (T, WordSize)? {
  var index: Index = u8.wrap(window)
  while window & @entries[index].mask != @entries[index].bytes {
    decreases if index < 256 { entry_count } else { Int(index) }

    index = @entries[index].next
    if index == 0 { return none }
  }

  (@entries[index].meaning, @entries[index].size)
}

// Finds the longest word that starts here, whole or broken, and whose end `is_end` accepts. Returns
// its meaning, and that end.
pub inline fn Lexicon.find<T: Plain>(
  self,
  text: [u8],
  start: Size,
  is_end: fn(Size) -> Bool,
) -> (T, Size)? {
  require start <= text.size
  claim if result is some((_, end)) { start < end <= text.size }

  window = text.le64(start) else last_bytes(text, start)
  var index: Index = u8.wrap(window)
  while index != 0 {
    decreases steps_left(index)

    entry = @entries[index]
    if window & entry.mask == entry.bytes {
      if is_end(start + entry.size) { return (entry.meaning, start + entry.size) }
    } else if entry.may_break and has_hyphen(window) {
      spelling = entry.bytes.le_bytes()
      if word_breaks.broken_end(text, start, spelling[..entry.size]) is some(end) and is_end(end) {
        return (entry.meaning, end)
      }
    }

    index = entry.next
  }

  none
}

// No word has a zero in it, so the padding matches none.
fn last_bytes(text: [u8], start: Size) -> u64 { text[start..].load_le64_padded() }

const each_byte: u64 = 0x0101_0101_0101_0101

inline fn has_hyphen(window: u64) -> Bool {
  others = window ^ (each_byte * '-')
  (others -% each_byte) & ~others & (each_byte * 0x80) != 0
}
