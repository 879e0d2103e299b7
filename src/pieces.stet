// Finds where a text can be cut into pieces that are scanned apart, with the same findings.
//
// A cut comes just before a plain word such as "the" or "North". No phrase goes on over a space
// into such a word, and a reader that looks back from a number stops at it, or at the space before
// it.
import ./vocabulary { angle_gap }

// No number, mark, side or unit begins with these, and nor do "and", "of" and "distance".
const first_letters = ascii_set("bghjknqtuxzBGHJKNQTUXZ")

// Whether an offset is a cut depends on just this many bytes before it, and from it on.
pub const lookback = 2
pub const lookahead = 8

// Returns the first cut at or after this offset. More text after the end wouldn't change that one.
pub fn next_cut(text: [u8], from: Size) -> Size? {
  var at = max(from, lookback)
  while at < text.size {
    at += try text[at..].find_in(first_letters)
    if is_cut(text, at) { return at }
    at += 1
  }

  none
}

// The byte at this offset is one of the first letters.
fn is_cut(text: [u8], at: Size) -> Bool {
  if text[at - 1] is not ' ' | '\n' { return false }

  // After a hyphen or more space, the word could be the second half of a broken one.
  if angle_gap.has(text[at - 2]) { return false }

  // With a figure in it, it could be the damaged whole number of "N2 1/2 rods".
  text[at..].first_items(lookahead).first_where(byte => not byte.is_letter()) is some(' ' | '\n')
}
