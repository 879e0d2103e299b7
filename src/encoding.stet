// How the bytes of a deed are taken as text.

pub type Utf16 { name: Text }

pub Utf16 is Shown {
  fn text(self) -> Text { "\"{@name}\": it's UTF-16, and has to be saved as UTF-8" }
}

// Given an input's first bytes, fails if they're the byte-order mark of UTF-16.
pub fn refuse_utf16(name: Str, start: [u8]) {
  if start is [0xff, 0xfe, ..] | [0xfe, 0xff, ..] { fail Utf16 { name } }
}
