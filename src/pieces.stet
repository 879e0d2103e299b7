// Finds where a text can be cut into pieces that are scanned apart, with the same findings.
//
// A cut comes just before a plain word such as "the" or "North". No phrase goes on over a space
// into such a word, and a reader that looks back from a number stops at it, or at the space before
// it. No cut parts a direction from the words that make it a bearing, as in "due North to", or
// a lone N from an N or S before it.
import ./vocabulary { angle_gap }

// No number, mark, side or unit begins with these, and nor do "and", "of", "distance" and "grees".
const first_letters = ascii_set("bhjknqtuxzBHJKNQTUXZ")

// Whether an offset is a cut depends on just this many bytes before it, and from it on.
pub const lookback = 6
pub const lookahead = 8

// There's room before a cut for a word's last byte and a no-break space.
const earliest_cut = 3

pub spec fn has_cut(text: [u8], at: Int) -> Bool {
  opaque

  earliest_cut <= at < text.size
    and first_letters.has(text[at])
    and not could_be_number(text[at], text.get(at + 1), text.get(at + 2))
    and not could_need_word_before(text, at)
    and ((text[at - 1] is ' ' | '\n' and not could_end_gap(text[at - 2]))
      or (text[at - 2] == 0xc2 and text[at - 1] == 0xa0 and not could_end_gap(text[at - 3])))
    and any end in at..min(at + lookahead, text.size) {
      (text[end] is ' ' | '\n'
          or (end + 1 < at + lookahead and text[end] == 0xc2 and text.get(end + 1) == 0xa0))
        and every k in at..end { text[k].is_letter() }
    }
}

// A reader goes on back from a number in words, as in "N 4 E 5 two 1/2 rods" and
// "12 and a half (1/2) rods".
fn could_be_number(first: u8, second: u8?, third: u8?) -> Bool {
  match (first.lower_ascii(), (second else 0).lower_ascii(), (third else 0).lower_ascii()) {
    ('t', 'w' | 'e', _) | ('t', 'h', 'i' | 'o' | 'r') | ('n', 'i', _) | ('h', 'u', _) => true
    ('h', 'a', 'l') | ('q', 'u', 'a') => true
    else => false
  }
}

// Whether this could be the "North" after "due" or "thence", the "to" after a direction and any
// "for", or the N of "South N ½° E". The end of the word before it tells, if that's near enough.
fn could_need_word_before(text: [u8], at: Size) -> Bool {
  is_north = lower_at(text, at) == 'n' and lower_at(text, at + 1) == 'o'
  is_to = lower_at(text, at) == 't' and lower_at(text, at + 1) == 'o'
  is_lone_n = lower_at(text, at) == 'n'
    and (text.get(at + 1) is some('O' | 'l') or not lower_at(text, at + 1).is_letter())
  for back in 2..lookback {
    if not vocabulary.is_letter_or_digit(lower_at(text, at - back)) { continue }
    return match (lower_at(text, at - back - 1), lower_at(text, at - back)) {
      ('u' | 'c', 'e') => is_north
      ('t', 'h') => is_to or is_lone_n
      ('s', 't') | ('o', 'r') => is_to
      (before, 'n' | 's') => is_lone_n and not before.is_letter()
      else => false
    }
  }

  is_north or is_to
}

fn lower_at(text: [u8], at: Int) -> u8 { (text.get(at) else 0).lower_ascii() }

// A no-break space is the bytes c2 a0.
fn could_end_gap(byte: u8) -> Bool { angle_gap.has(byte) or byte == 0xa0 }

pub spec fn has_no_cut(text: [u8], from: Int, to: Int) -> Bool {
  every at in from..to { not has_cut(text, at) }
}

// Where the piece starts that belongs to a range from this offset on, and so where the last one
// ends.
pub spec fn is_boundary(text: [u8], from: Int, at: Int) -> Bool {
  if from == 0 { return at == 0 }
  from <= at and has_no_cut(text, from, at) and (at == text.size or has_cut(text, at))
}

// A window onto a text shows its cuts, apart from those that are too near the window's edges.
pub spec fn shows_cuts(text: [u8], origin: Int, window: [u8]) -> Bool {
  end = origin + window.size
  appears_at(text, window, origin)
    and every at in (if origin == 0 { 0 } else { origin + lookback })..end {
      (if has_cut(window, at - origin) { has_cut(text, at) })
        and if has_cut(text, at) and not has_cut(window, at - origin) {
          end < min(at + lookahead, text.size) and has_no_cut(window, at - origin, window.size)
        }
    }
}

pub proof fn window_shows_cuts(text: [u8], origin: Int, window: [u8]) {
  require appears_at(text, window, origin)
  claim shows_cuts(text, origin, window)
}

// Returns the first cut at or after this offset. More text after the end wouldn't change that one.
pub fn next_cut(text: [u8], from: Size) -> Size? {
  claim never panics
  claim terminates
  claim has_no_cut(text, from, result else text.size)
  claim if result is some(at) { from <= at < text.size and has_cut(text, at) }

  var at = max(from, earliest_cut)
  while at < text.size {
    at += try text[at..].find_in(first_letters)
    if is_cut(text, at) { return at }
    at += 1
  }

  none
}

pub fn is_cut(text: [u8], at: Size) -> Bool {
  proved require at < text.size
  claim result == has_cut(text, at)

  if at < earliest_cut or not first_letters.has(text[at]) { return false }
  follows_no_break = text[at - 2] == 0xc2 and text[at - 1] == 0xa0
  if not follows_no_break and text[at - 1] is not ' ' | '\n' { return false }

  // After a hyphen or more space, the word could be the second half of a broken one.
  if could_end_gap(text[at - 2 - Int(follows_no_break)]) { return false }

  if could_be_number(text[at], text.get(at + 1), text.get(at + 2)) { return false }
  if could_need_word_before(text, at) { return false }

  // With a figure in it, it could be the damaged whole number of "N2 1/2 rods".
  window = text[at..].first_items(lookahead)
  end = window.find_where(byte => not byte.is_letter()) else return false
  window[end..] is [' ' | '\n', ..] | [0xc2, 0xa0, ..]
}
