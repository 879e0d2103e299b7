// Finds where a text can be cut into pieces that are scanned apart, with the same findings.
//
// A cut comes just before a plain word such as "the" or "North". No phrase goes on over a space
// into such a word, and a reader that looks back from a number stops at it, or at the space before
// it. Three rules keep cuts away from the other words, and each is worked out from the words that
// the readers use. They go by a few letters only, since it does no harm to miss a cut.
import ./vocabulary { Opener, Word, angle_gap, guide_words, lead_words, min_half }

// Rule 1. A phrase or a reader goes on over a space into each of these, so no cut comes before a
// word with the same first letter.
const joined_words = [
  spellings(vocabulary.sides),
  spellings(vocabulary.marks),
  spellings(vocabulary.units),
  as_bytes(["O", "l"]),          // A number may begin with these.
  as_bytes(["and"]),             // fractions.stet goes back over this,
  vocabulary.articles,           // and over these.
  as_bytes(["distance", "of"]),  // leads.stet goes back over these,
  as_bytes(lead_words),          // and over these.
  as_bytes(["grees"]),           // letter_doubts.stet looks for this after "45DE".
].flatten()

const first_letters = ascii_set_where(byte => {
  byte.is_letter() and joined_words.all(word => word[0].lower_ascii() != byte.lower_ascii())
})

// Rule 2. fractions.stet goes on back from a number in words, as in "N 4 E 5 two 1/2 rods" and
// "12 and a half (1/2) rods". It takes three letters to tell "three" from "the".
const number_starts: List<[u8; 3]> = distinct(
  (vocabulary.number_words + vocabulary.denominators)
    .filter(word => first_letters.has(word[0]))
    .map(word => [word[0], word[1], word[2]])
)

// Rule 3. Some words only need to stay with certain words before them. Each is known by two letters
// at the end that's nearer the cut, which a break never parts.
type Letters = [u8; min_half]

const directions = spellings(vocabulary.meridians.filter(word => word.may_break))
  + spellings(vocabulary.sides.filter(word => word.may_break))

// directions.stet reads "due North" and "thence North".
const opener_ends = ends_of(Opener.all.map(opener => copy opener.name.bytes))
const direction_starts = starts_of(directions)

// It reads on to the "to" of "due North to" and "due North for to".
const ends_before_guide = ends_of(directions + as_bytes(lead_words))
const guide_starts = starts_of(as_bytes(guide_words))

// letter_doubts.stet looks for an N or S before a lone N, as in "South N ½° E".
const meridian_ends = ends_of(spellings(vocabulary.meridians))

fn spellings<T>(words: [Word<T>]) -> List<List<u8>> { words.map(word => word.bytes) }
fn as_bytes(words: [Text]) -> List<List<u8>> { words.map(word => copy word.bytes) }
fn distinct<T: Key + Copy>(items: [T]) -> List<T> { Set.of(items).keys() }
fn starts_of(words: [List<u8>]) -> List<Letters> { distinct(words.map(word => start_at(word, 0))) }

fn ends_of(words: [List<u8>]) -> List<Letters> {
  distinct(words.map(word => end_at(word, word.size)))
}

// Whether an offset is a cut depends on just this many bytes before it, and from it on.
pub const lookback = 6
pub const lookahead = 8

// There's room before a cut for a word's last byte and a no-break space.
const earliest_cut = 3

pub spec fn has_cut(text: [u8], at: Int) -> Bool {
  opaque

  earliest_cut <= at < text.size
    and first_letters.has(text[at])
    and not could_be_number(text[at], text.get(at + 1), text.get(at + 2))
    and not could_need_word_before(text, at)
    and ((text[at - 1] is ' ' | '\n' and not could_end_gap(text[at - 2]))
      or (text[at - 2] == 0xc2 and text[at - 1] == 0xa0 and not could_end_gap(text[at - 3])))
    and any end in at..min(at + lookahead, text.size) {
      (text[end] is ' ' | '\n'
          or (end + 1 < at + lookahead and text[end] == 0xc2 and text.get(end + 1) == 0xa0))
        and every k in at..end { text[k].is_letter() }
    }
}

// Whether rule 2 applies to a word that begins with these bytes.
fn could_be_number(first: u8, second: u8?, third: u8?) -> Bool {
  number_starts.has([
    first.lower_ascii(),
    (second else 0).lower_ascii(),
    (third else 0).lower_ascii(),
  ])
}

// Whether rule 3 applies to the word at this offset.
fn could_need_word_before(text: [u8], at: Size) -> Bool {
  start = start_at(text, at)
  (is_direction, is_guide) = (direction_starts.has(start), guide_starts.has(start))
  is_lone_n = start[0] == 'n' and (text.get(at + 1) is some('O' | 'l') or not start[1].is_letter())
  if not (is_direction or is_guide or is_lone_n) { return false }

  // If the word before is too far off to see, it could be any. But a lone N only looks past a
  // period.
  end = end_before(text, at) else return is_direction or is_guide
  (is_direction and opener_ends.has(end))
    or (is_guide and ends_before_guide.has(end))
    or (is_lone_n and meridian_ends.has(end))
}

// The end of the word or number before the space at a cut, if that's within the lookback.
fn end_before(text: [u8], at: Size) -> Letters? {
  for back in 2..lookback {
    if vocabulary.is_letter_or_digit(lower_at(text, at - back)) {
      return end_at(text, at - back + 1)
    }
  }

  none
}

fn start_at(text: [u8], at: Int) -> Letters { [lower_at(text, at), lower_at(text, at + 1)] }

// A word of one letter has a 0 before that.
fn end_at(text: [u8], end: Int) -> Letters {
  before = lower_at(text, end - 2)
  [if before.is_letter() { before } else { 0 }, lower_at(text, end - 1)]
}

fn lower_at(text: [u8], at: Int) -> u8 { (text.get(at) else 0).lower_ascii() }

// A no-break space is the bytes c2 a0.
fn could_end_gap(byte: u8) -> Bool { angle_gap.has(byte) or byte == 0xa0 }

pub spec fn has_no_cut(text: [u8], from: Int, to: Int) -> Bool {
  every at in from..to { not has_cut(text, at) }
}

// Where the piece starts that belongs to a range from this offset on, and so where the last one
// ends.
pub spec fn is_boundary(text: [u8], from: Int, at: Int) -> Bool {
  if from == 0 { return at == 0 }
  from <= at and has_no_cut(text, from, at) and (at == text.size or has_cut(text, at))
}

// A window onto a text shows its cuts, apart from those that are too near the window's edges.
pub spec fn shows_cuts(text: [u8], origin: Int, window: [u8]) -> Bool {
  end = origin + window.size
  appears_at(text, window, origin)
    and every at in (if origin == 0 { 0 } else { origin + lookback })..end {
      (if has_cut(window, at - origin) { has_cut(text, at) })
        and if has_cut(text, at) and not has_cut(window, at - origin) {
          end < min(at + lookahead, text.size) and has_no_cut(window, at - origin, window.size)
        }
    }
}

pub proof fn window_shows_cuts(text: [u8], origin: Int, window: [u8]) {
  require appears_at(text, window, origin)
  claim shows_cuts(text, origin, window)
}

// Returns the first cut at or after this offset. More text after the end wouldn't change that one.
pub fn next_cut(text: [u8], from: Size) -> Size? {
  claim never panics
  claim terminates
  claim has_no_cut(text, from, result else text.size)
  claim if result is some(at) { from <= at < text.size and has_cut(text, at) }

  var at = max(from, earliest_cut)
  while at < text.size {
    at += try text[at..].find_in(first_letters)
    if is_cut(text, at) { return at }
    at += 1
  }

  none
}

pub fn is_cut(text: [u8], at: Size) -> Bool {
  proved require at < text.size
  claim result == has_cut(text, at)

  if at < earliest_cut or not first_letters.has(text[at]) { return false }
  follows_no_break = text[at - 2] == 0xc2 and text[at - 1] == 0xa0
  if not follows_no_break and text[at - 1] is not ' ' | '\n' { return false }

  // After a hyphen or more space, the word could be the second half of a broken one.
  if could_end_gap(text[at - 2 - Int(follows_no_break)]) { return false }

  if could_be_number(text[at], text.get(at + 1), text.get(at + 2)) { return false }
  if could_need_word_before(text, at) { return false }

  // With a figure in it, it could be the damaged whole number of "N2 1/2 rods".
  window = text[at..].first_items(lookahead)
  end = window.find_where(byte => not byte.is_letter()) else return false
  window[end..] is [' ' | '\n', ..] | [0xc2, 0xa0, ..]
}
