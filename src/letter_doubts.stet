// The doubts about a bearing's letters. An N, S, E or W could be a misread figure, or belong to a
// word beside it, and trusting it would give the wrong quadrant or angle.
//
// usual.stet has a quick test for each of these, which leaves the bearing to the full reader. A new
// doubt needs one too, if a bearing of the usual shape can have it.
import ./lexicons { glyphs, marks, sides }
import ./numbers
import ./phrases { BearingPhrase, Part, Span }
import ./runs { run_start }
import ./vocabulary { Mark, angle_figures, angle_gap, digits, gap_after_mark }
import ./words { last_word_start }

const meridian_spellings = vocabulary.meridians.map(word => word.bytes)

// Whether the s of a word such as "Smith's" is at this offset.
pub fn is_possessive(text: [u8], at: Size) -> Bool {
  require at <= text.size

  owner = text[..at].strip_suffix("'") else text[..at].strip_suffix("’") else return false
  text.get(at) is some('s' | 'S') and vocabulary.ends_letter(text, owner.size)
}

// If a letter of the bearing could be a figure of a longer one, returns where that one is.
pub fn longer_bearing(text: [u8], phrase: BearingPhrase) -> Span? {
  require phrase.span.end <= text.size

  (start, end) = (earlier_start(text, phrase), later_end(text, phrase))
  if start is none and end is none { return none }
  Span { start: start else phrase.span.start, end: end else phrase.span.end }
}

// If the bearing's N or S could be the first figure of another's degrees, as in N S5° W and
// N S½° W, returns where that other starts.
fn earlier_start(text: [u8], phrase: BearingPhrase) -> Size? {
  require phrase.span.end <= text.size

  (start, degrees) = (phrase.span.start, phrase.first.number)
  figures = degrees.of_text(text)
  has_one_figure =
    degrees.start == start + 1 and (numbers.final_fraction(figures)?.1 else figures.size) == 1
  is_fraction = run_start(text, degrees.start, angle_gap) == start + 1
    and numbers.final_fraction(figures) is some((_, 0))
  if has_one_figure or is_fraction { meridian_before(text, start) } else { none }
}

// If this offset is where the degrees would be after an N, S, North or South, returns its start.
pub fn meridian_before(text: [u8], degrees: Size) -> Size? {
  require degrees <= text.size

  gap = text[..run_start(text, degrees, angle_gap)]
  end = (gap.strip_suffix(".") else gap).size
  start = try last_word_start(text, end, meridian_spellings)
  ends_word = vocabulary.ends_letter(text, start)
    or text.get(start - 1) is some('0'..='9')
    or is_possessive(text, start)
  if ends_word { none } else { start }
}

// If the bearing's E or W could be a figure or a letter of a longer bearing, as in N 4e°30' W and
// N 55 degreeE 38' W, returns where that one ends.
fn later_end(text: [u8], phrase: BearingPhrase) -> Size? {
  require phrase.span.end <= text.size

  end = phrase.span.end
  some([before, 'e' | 'E' | 'w' | 'W']) = text.slice(end - 2, end) else return none
  touches = vocabulary.is_letter_or_digit(before)
    or numbers.final_glyph(text[..end - 1]) is not none
    or (figures_end(text, end) is not none and text.get(end) != '.')
    or mark_at(text, end) is not none
  if not touches and not has_next_mark(text, phrase) { return none }

  // A comma may only follow a mark, whose last letter the side could be.
  second_side_end(text, text.skip(end, if before.is_letter() { gap_after_mark } else { angle_gap }))
}

// Whether the side is followed by the mark of the next field, as in "55 degrees E minutes".
fn has_next_mark(text: [u8], phrase: BearingPhrase) -> Bool {
  (mark, _) = mark_at(text, text.skip(phrase.span.end, angle_gap)) else return false
  if phrase.third is not none or (phrase.second else phrase.first).mark is none { return false }
  if phrase.second is none {
    mark is :single_quote | :minute_word
  } else {
    mark is :double_quote | :second_word
  }
}

// Goes on over figures, marks and the spacing of a bearing. If a side is next, returns its end.
fn second_side_end(text: [u8], start: Size) -> Size? {
  var at = start, has_figures = false
  while at < text.size {
    if sides.find(text, at, end => vocabulary.is_word_end(text, end)) is some((_, end)) {
      // With no figure before it, "mine" is a word, and not minutes East.
      ends_word = text.slice(end - 2, end) is some(['a'..='z', 'e'] | ['A'..='Z', 'E'])
      return if ends_word and not has_figures { none } else { end }
    }

    if figures_end(text, at) is some(end) {
      (at, has_figures) = (text.skip(end, angle_gap), true)
    } else {
      at = text.skip((try mark_at(text, at)).1, gap_after_mark)
    }
  }

  none
}

// If figures start at this offset, returns their end. The Ol of "Old" and the l of "low" are none.
fn figures_end(text: [u8], start: Size) -> Size? {
  require start <= text.size
  claim if result is some(end) { start < end <= text.size }

  if glyphs.find(text, start, _ => true) is some((_, end)) { return end }
  end = text.skip(start, angle_figures)
  figures = text[start..end]
  is_word = numbers.has_no_true_digit(figures)
    and not vocabulary.is_word_end(text, end)
    and mark_at(text, end) is not some((:minute_word | :second_word, _))
  if is_word or figures.find_in(digits) is none { none } else { end }
}

fn mark_at(text: [u8], start: Size) -> (Mark, Size)? { marks.find(text, start, _ => true) }

// Whether it's unclear where one of the marks that are words ends.
pub fn is_mark_in_doubt(text: [u8], phrase: BearingPhrase) -> Bool {
  require phrase.span.end <= text.size

  could_side_end_word(text, phrase)
    or could_plural_be_figure(text, phrase.second)
    or could_plural_be_figure(text, phrase.third)
}

// Whether the side is an e that could belong to the word before it, as in "45 de grees West" and
// "45 degreee West". That of N45dE doesn't.
fn could_side_end_word(text: [u8], phrase: BearingPhrase) -> Bool {
  mark = (phrase.third else phrase.second else phrase.first).mark?.span else return false
  some([letter, side]) = text.slice(mark.end - 1, mark.end + 1) else return false
  if not letter.is_letter() or side is not 'e' | 'E' { return false }
  is_d = letter is 'd' | 'D' and mark.size() == 1
  if is_d and text.get(mark.start - 1) is some(gap) and angle_gap.has(gap) { return true }

  // A lone E is told from the word by its case, unless the bearing is in the style of N45DEGE.
  if mark.end + 1 < phrase.span.end or not is_same_case(letter, side) { return false }
  is_terse = mark.size() <= 3
    and vocabulary.is_word_end(text, phrase.span.start + 1)
    and is_same_case(text[phrase.span.start], side)
  not is_terse or (is_d and next_letter(text[phrase.span.end..]) is some('g' | 'G'))
}

// Whether the S that ends a mark could be the first figure of the next part, as in "45degS5'".
fn could_plural_be_figure(text: [u8], next: Part?) -> Bool {
  number = next?.number else return false
  number.size() == 1 and text.slice(number.start - 2, number.start) is some(['a'..='z', 'S'])
}

fn next_letter(text: [u8]) -> u8? { text.first_where(byte => byte.is_letter()) }
fn is_same_case(letter: u8, other: u8) -> Bool { (letter < 'a') == (other < 'a') }
