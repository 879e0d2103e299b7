// Holds the warnings about refused calls, and words them.
import ./calls { Reason, Refusal }

// A large file's warnings are all held until its rows have been printed, so they're kept short.
// Each is its offset in 7 bytes, its reason in one, its quote, and a line break.
pub type Warnings { records: List<u8> = [] }

pub fn Warnings.new() -> Warnings { Warnings {} }
pub fn Warnings.size(self) -> Size { @records.size }
pub fn Warnings.clear(edit self) { @records.clear() }

// Copies in the warnings that another list got between two of its sizes.
pub fn Warnings.add_from(edit self, other: Warnings, start: Size, end: Size) {
  @records.extend(other.records[start..end])
}

// Quotes the original text on one line, even if it was broken over several.
pub fn Warnings.add(edit self, origin: Size, text: [u8], refusal: Refusal) {
  start = refusal.warning_start(text)
  @records.put_le64(u64(origin + start) << 8 | u64(Int(refusal.reason)))
  for word in text[start..refusal.span.end].words() {
    @records.extend(word)
    @records.push(' ')
  }

  // The quote has a word, since a call does. Its last space becomes the line break.
  @records[@records.size - 1] = '\n'
}

const paragraph_bytes = 16 * 1024

// Words the warnings, and passes them on many lines at a time, with no line break after the last.
pub fn Warnings.each_paragraph<E>(self, file_name: Str, visit: fn(Str) fails E) {
  var lines = "", rest = @records[..]
  while rest.le64(0) is some(head) {
    (quote, after) = rest[8..].cut('\n')
    rest = after else panic("a record ends with a line break")
    reason = Reason.all[Int(head & 0xff)]
    lines.add("{file_name}: byte {head >> 8}: {reason.message}: ")
    if quote.utf8() is some(valid) { lines.add(valid) } else { lines.add(quote.utf8_lossy()) }
    if lines.size < paragraph_bytes and not rest.is_empty() {
      lines.push('\n')
    } else {
      visit(lines)
      lines.clear()
    }
  }
}
