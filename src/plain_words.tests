// How the plain versions find words, in a text that's in lower case.
import ./phrases { Span }

// Each place where one of the words is spelled, whole or broken, whatever touches it.
pub fn spellings(text: [u8], wanted: Str) -> List<Span> {
  var found = List<Span>()
  for word in wanted.bytes.words() {
    for start in 0..text.size {
      if text[start] != word[0] { continue }
      rest = text[start..]
      if rest.starts_with(word) { found.push(Span { start, end: start + word.size }) }
      for split in 2..word.size - 1 {
        after = rest.strip_prefix(word[..split]) else break
        line = after.strip_prefix("-\n") else after.strip_prefix("-\r\n") else continue
        beyond = line[line.skip(0, ascii_set(" \t"))..].strip_prefix(word[split..]) else continue
        found.push(Span { start, end: text.size - beyond.size })
      }
    }
  }

  found.sorted_by(span => span.start)
}

pub fn words(text: [u8], wanted: Str) -> List<Span> {
  spellings(text, wanted).filter(span => {
    [span.start - 1, span.end].all(at => text.get(at) is not some('a'..='z'))
  })
}

// Whether a stretch has nothing but spaces, line breaks and these.
pub fn has_only(text: [u8], start: Size, end: Size, allowed: Str = "") -> Bool {
  var rest = copy text[start..max(start, end)]
  for piece in allowed.words() { rest = rest.replace(piece, " ") }
  rest.trim().is_empty()
}

pub const lead = "for . , ; : ( - – —"
