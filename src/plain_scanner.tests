// A slow and obvious scanner, written from the grammar in phrases.stet. It tries every start, and
// keeps every offset that a match could have reached. It shares only the lists of spellings.
import ./phrases { Span }
import ./vocabulary { Word, glyphs, marks, meridians, sides, units }

const digit = "0123456789Ol"
const space = " \t\r\n\u{c}"
const gap = space + "-"
const figure = digit + "./,"

// The words of a call that a hyphen may break at the end of a line.
pub const spelled_out = """
  north south east west degree degrees minute minutes second seconds feet foot inch inches
  yard yards mile miles chain chains link links rod rods pole poles perch perches vara varas
  meter meters metre metres
  """

pub fn spans(text: [u8]) -> List<Span> {
  var found = List<Span>(), start = 0
  while start < text.size {
    ends = bearing_ends(text, start) + distance_ends(text, start)
    if ends.filter(end => end == text.size or not text[end].is_letter()).max() is some(end) {
      found.push(Span { start, end })
      start = end
    } else {
      start += 1
    }
  }

  found
}

fn bearing_ends(text: [u8], start: Int) -> List<Int> {
  if start > 0 and (text[start - 1].is_letter() or text[start - 1].is_digit()) { return [] }
  meridian = word(text, [start], meridians)
  var starts = any_run(text, meridian + one(text, meridian, "."), gap), ends = List<Int>()
  for _ in 0..3 {
    figures = any_run(text, one(text, starts, digit), digit + "./")
    number = figures + word(text, starts + figures, glyphs)
    mark = word(text, any_run(text, number, gap), marks)
    marked = any_run(text, mark, gap + ",")
    starts = marked + any_run(text, one(text, number, gap), gap)
    ends.extend(word(text, number + starts, sides))
    ends.retain(end => mark.all(mark_end => mark_end < end))  // A side is never a piece of a mark.
  }

  ends
}

fn distance_ends(text: [u8], start: Int) -> List<Int> {
  if start > 0 and figure.bytes.has(text[start - 1]) { return [] }
  figures = any_run(text, [start], figure)
  number = one(text, figures, digit) + word(text, figures, glyphs)
  word(text, any_run(text, number + one(text, number, ")"), space), units)
}

fn one(text: [u8], starts: [Int], set: [u8]) -> List<Int> {
  starts.filter(at => at < text.size and set.has(text[at])).map(at => at + 1)
}

fn any_run(text: [u8], starts: [Int], set: [u8]) -> List<Int> {
  var ends = Set.of(starts), latest = copy starts
  while not latest.is_empty() {
    latest = one(text, latest, set)
    ends.extend(latest)
  }

  ends.keys()
}

fn word<T>(text: [u8], starts: [Int], words: [Word<T>]) -> List<Int> {
  var ends = List<Int>()
  for at in starts {
    for known in words {
      rest = text[at..]
      is_capital_o = known.bytes == "o".bytes and rest.starts_with("O")
      if rest.starts_with_no_case_ascii(known.bytes) and not is_capital_o {
        ends.push(at + known.bytes.size)
      }

      for split in 2..known.bytes.size - 1 {
        if not rest.starts_with_no_case_ascii(known.bytes[..split]) { break }
        if not spelled_out.bytes.words().has(known.bytes) { break }
        for half in line_break(text, [at + split]) {
          if text[half..].starts_with_no_case_ascii(known.bytes[split..]) {
            ends.push(half + known.bytes.size - split)
          }
        }
      }
    }
  }

  ends
}

fn line_break(text: [u8], starts: [Int]) -> List<Int> {
  hyphen = one(text, starts, "-")
  any_run(text, one(text, hyphen + one(text, hyphen, "\r"), "\n"), " \t")
}
