// What may lead up to a distance: the words "distance of", and what may come between those or a
// bearing and the distance itself.
import ./rules
import ./runs { run_start }
import ./vocabulary { lead_words, spaces }
import ./words { ends_with_word }

const lead_bytes = ascii_set(" \t\r\n\u{c}.,;:(-")

// Goes back from this offset over spaces, punctuation and the word "for".
pub fn lead_start(text: [u8], end: Size) -> Size {
  proved require end <= text.size
  claim result <= end and rules.is_lead(text, result, end)
  claim every at in 0..result { not rules.is_lead(text, at, end) }

  var start = run_start(text, end, lead_bytes)
  while lead_words.first_where(word => text[..start].ends_with_no_case_ascii(word)) is some(word) {
    invariant start == 0 or not lead_bytes.has(text[start - 1])

    start = run_start(text, start - word.size, lead_bytes)
  }

  start
}

// Goes forward over the same.
pub fn lead_end(text: [u8], start: Size) -> Size {
  require start <= text.size

  var end = text.skip(start, lead_bytes)
  while lead_words.first_where(word => text[end..].starts_with_no_case_ascii(word)) is some(word) {
    end = text.skip(end + word.size, lead_bytes)
  }

  end
}

pub fn ends_distance_of(text: [u8], at: Size) -> Bool {
  claim if rules.ends_distance_of(text, at) { result }

  text[..at].ends_with_no_case_ascii("of")
    and ends_with_word(text, run_start(text, at - "of".size, spaces), "distance")
}
