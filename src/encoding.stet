// How the bytes of a deed are taken as text.
import ./rules

pub type Utf16 { name: Text }

pub Utf16 is Shown {
  fn text(self) -> Text { "\"{@name}\": it's UTF-16, and has to be saved as UTF-8" }
}

// Given an input's first bytes, fails if they're the byte-order mark of UTF-16.
pub fn refuse_utf16(name: Str, start: [u8]) {
  if start is [0xff, 0xfe, ..] | [0xfe, 0xff, ..] { fail Utf16 { name } }
}

// If the text has no-break spaces, returns a copy with two plain ones for each. No offset moves,
// and no scanner or reader tells two spaces from one, so none of them has to know of no-break
// spaces.
pub fn with_plain_spaces(text: [u8]) -> List<u8>? {
  claim never panics
  claim terminates
  claim (result else text) == rules.with_plain_spaces(text)

  if text.find_bytes("\u{a0}") is none {
    prove every at in 0..text.size - 1 {
      not appears_at(text, "\u{a0}".bytes, at) and not (text[at] == 0xc2 and text[at + 1] == 0xa0)
    }

    return none
  }

  List.filled_by(text.size, at => {
    starts = text[at] == 0xc2 and text.get(at + 1) == 0xa0
    ends = text[at] == 0xa0 and text.get(at - 1) == 0xc2
    if starts or ends { ' ' } else { text[at] }
  })
}
