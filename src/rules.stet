// What's proved of every list of calls. This is written from the requirements, and spells out its
// own sets of bytes, so that a slip in the readers or the vocabulary can't change it too.
import ./calls { Angle, Bearing, Call, Repair }
import ./numbers { Amount, Fraction }
import ./numerals { is_digit, is_sum, spells_decimal, spells_fraction, spells_whole, value_of }
import ./phrases { Span }
import ./vocabulary { Unit }

// The rules are about the text with each no-break space taken as two plain ones.
pub spec fn with_plain_spaces(text: [u8]) -> [u8] {
  range_list(0, text.size)
    .map(at => if is_in_no_break_space(text, at) { u8(' ') } else { text[at] })
}

pub spec fn is_in_no_break_space(text: [u8], at: Int) -> Bool {
  (text.get(at) == 0xc2 and text.get(at + 1) == 0xa0)
    or (text.get(at - 1) == 0xc2 and text.get(at) == 0xa0)
}

pub spec fn is_sound(found: [Call], text: [u8]) -> Bool {
  every at, call in found {
    may_follow(call, if at == 0 { calls.no_call() } else { found[at - 1] }, text)
  }
}

// The rules for each call, given the one that's listed before it.
pub spec fn may_follow(call: Call, previous: Call, text: [u8]) -> Bool {
  points_into(call, text)
    and is_read_right(call, text)
    and previous.span.end <= call.span.start
    and not is_piece(call, previous, text)
}

// A call lies within the text, and its repairs lie within the call. A repair to a digit is of just
// one letter, and the right one.
pub spec fn points_into(call: Call, text: [u8]) -> Bool {
  call.span.end <= text.size and every repair in call.repairs {
    call.span.start <= repair.span.start and repair.span.end <= call.span.end and fits(repair, text)
  }
}

pub spec fn fits(repair: Repair, text: [u8]) -> Bool {
  match repair.fix {
    :zero => repair.span.end == repair.span.start + 1 and text.get(repair.span.start) == 'O'
    :one => repair.span.end == repair.span.start + 1 and text.get(repair.span.start) == 'l'
    :degree_sign => repair.span.end <= text.size and could_be_sign(bytes_at(text, repair.span))
  }
}

// A stray mark, a lone o, O or 0, or characters that aren't ASCII.
pub spec fn could_be_sign(bytes: [u8]) -> Bool {
  match bytes {
    [] => false
    ['*' | '^' | '~' | '?' | '%' | '#' | '@' | '\'' | '`' | '"' | 'o' | 'O' | '0'] => true
    ['\'', '\''] => true
    else => every byte in bytes { byte >= 0x80 }
  }
}

pub spec fn bytes_at(text: [u8], span: Span) -> [u8] {
  if span.end <= text.size { text[span.start..span.end] } else { [] }
}

// The call's value is what some numbers in it spell, and its repairs are just those that it took. A
// bearing with no number is a direction.
pub spec fn is_read_right(call: Call, text: [u8]) -> Bool {
  opaque

  match call.value {
    :bearing(bearing) => is_direction(call, bearing, text)
      or any fields: Fields { is_angle_in(call, bearing.angle, text, fields) }
    :distance(distance) => any parts: Parts { is_amount_in(call, distance.amount, text, parts) }
  }
}

// The call is the word for its bearing, after a "due" that it covers or a "thence" that it doesn't.
pub spec fn is_direction(call: Call, bearing: Bearing, text: [u8]) -> Bool {
  word = word_for(bearing) else return false
  call.repairs == [] and any start in 0..call.span.end {
    is_word(text, start, call.span.end, word)
      and (leads_to(text, call.span.start, "due", start)
        or (call.span.start == start
          and any before in 0..start { leads_to(text, before, "thence", start) }))
  }
}

pub spec fn word_for(bearing: Bearing) -> [u8]? {
  match (bearing.meridian, bearing.angle, bearing.side) {
    (:north, Angle { degrees: 0, minutes: 0, seconds: 0 }, :east) => "north".bytes
    (:south, Angle { degrees: 0, minutes: 0, seconds: 0 }, :east) => "south".bytes
    (:north, Angle { degrees: 90, minutes: 0, seconds: 0 }, :east) => "east".bytes
    (:north, Angle { degrees: 90, minutes: 0, seconds: 0 }, :west) => "west".bytes
    else => none
  }
}

// Whether the word starts here, and has only spaces, line breaks and commas from its end to `next`.
pub spec fn leads_to(text: [u8], start: Int, word: [u8], next: Int) -> Bool {
  any end in start..next + 1 {
    is_word(text, start, end, word)
      and every at in end..next { text.get(at) is some(' ' | '\t' | '\r' | '\n' | 0x0c | ',') }
  }
}

// Whether this stretch is the word, perhaps broken, and no letter touches it.
pub spec fn is_word(text: [u8], start: Int, end: Int, word: [u8]) -> Bool {
  text.get(start - 1) is not some('a'..='z' | 'A'..='Z')
    and text.get(end) is not some('a'..='z' | 'A'..='Z')
    and ((end == start + word.size and has_word(text, start, word))
      or any split in 0..word.size { is_broken(text, start, split, end, word) })
}

// Where a bearing's numbers are. One that's left out is empty. A fraction of a degree takes the
// place of the minutes.
pub data Fields { degrees: Span, minutes: Span, seconds: Span, fraction: Fraction? = none }

pub spec fn is_angle_in(call: Call, angle: Angle, text: [u8], fields: Fields) -> Bool {
  (degrees, minutes, seconds) = (fields.degrees, fields.minutes, fields.seconds)
  (degrees.start < degrees.end or fields.fraction is not none)
    and call.span.start <= degrees.start
    and degrees.end <= minutes.start
    and minutes.end <= seconds.start
    and seconds.end <= call.span.end
    and spells_angle(text, fields, angle)
    and lists_letters(call.repairs, text, degrees)
    and lists_letters(call.repairs, text, minutes)
    and lists_letters(call.repairs, text, seconds)
    and every repair in call.repairs { is_in_place(repair, fields) }
}

pub spec fn spells_angle(text: [u8], fields: Fields, angle: Angle) -> Bool {
  spells_whole(bytes_at(text, fields.degrees), angle.degrees) and match fields.fraction {
    none => spells_whole(bytes_at(text, fields.minutes), angle.minutes)
      and spells_whole(bytes_at(text, fields.seconds), angle.seconds)
    some(fraction) => spells_fraction(bytes_at(text, fields.minutes), fraction)
      and (angle.minutes * 60 + angle.seconds) * fraction.denominator == 3600 * fraction.numerator
      and fields.seconds.start == fields.seconds.end
  }
}

// A digit is repaired in a number, and a degree sign between the degrees and the minutes.
pub spec fn is_in_place(repair: Repair, fields: Fields) -> Bool {
  if repair.fix is not :degree_sign {
    is_inside(repair, fields.degrees)
      or is_inside(repair, fields.minutes)
      or is_inside(repair, fields.seconds)
  } else if fields.fraction is none {
    fields.degrees.end <= repair.span.start and repair.span.end <= fields.minutes.start
  } else {
    fields.minutes.end <= repair.span.start
  }
}

// Where an amount is. If it has a fraction, `number` is the whole number before that, or is empty.
pub data Parts { number: Span, fraction: (Span, Fraction)? }

pub spec fn is_amount_in(call: Call, amount: Amount, text: [u8], parts: Parts) -> Bool {
  number = parts.number
  fraction = parts.fraction?.0 else Span { start: number.end, end: number.end }
  is_bracketed = text.get(call.span.start) == '('
  number.start == call.span.start + Int(is_bracketed)
    and number.end <= fraction.start
    and fraction.end <= call.span.end
    and is_whole_number(text, number, fraction)
    and spells_amount(text, parts, amount)
    and lists_letters(call.repairs, text, number)
    and lists_letters(call.repairs, text, fraction)
    and every repair in call.repairs {
      repair.fix is not :degree_sign and (is_inside(repair, number) or is_inside(repair, fraction))
    }
}

// A whole number runs up to its fraction, or to a space, a hyphen or an &.
pub spec fn is_whole_number(text: [u8], number: Span, fraction: Span) -> Bool {
  number.end == fraction.start
    or text.get(number.end) is some(' ' | '\t' | '\r' | '\n' | 0x0c | '-' | '&')
}

pub spec fn spells_amount(text: [u8], parts: Parts, amount: Amount) -> Bool {
  number = bytes_at(text, parts.number)
  (span, fraction) = parts.fraction else return spells_decimal(number, amount)
  (every byte in number { is_digit(byte) or byte == ',' })
    and spells_fraction(bytes_at(text, span), fraction)
    and is_sum(amount, value_of(number), fraction)
}

pub spec fn is_inside(repair: Repair, number: Span) -> Bool {
  number.start <= repair.span.start and repair.span.end <= number.end
}

// Each O and each l in the number has a repair.
pub spec fn lists_letters(repairs: [Repair], text: [u8], number: Span) -> Bool {
  every at in number.start..number.end {
    if text.get(at) is some('O' | 'l') { has_repair_at(repairs, at) }
  }
}

pub spec fn has_repair_at(repairs: [Repair], at: Int) -> Bool {
  any repair in repairs { repair.span.start == at }
}

// Whether this is a distance that has left behind the start of its word, or other figures where it
// was expected. An amount in brackets may repeat the figures before it.
pub spec fn is_piece(call: Call, previous: Call, text: [u8]) -> Bool {
  start = call.span.start
  call.value is :distance(distance)
    and text.get(start) != '('
    and ((could_end_figure(text, start) and not ends_bearing(previous, start))
      or any at in previous.span.end..start {
        is_expected(distance.unit, previous, text, at) and is_split(text, at, start)
      })
}

// Any distance is expected after a bearing or "distance of", and links or inches after any call.
pub spec fn is_expected(unit: Unit, previous: Call, text: [u8], at: Int) -> Bool {
  ends_bearing(previous, at)
    or ends_distance_of(text, at)
    or (unit is :links | :inches and at == previous.span.end and at > 0)
}

// Whether a figure or a decimal point ends here, or something that one could be misread as.
pub spec fn could_end_figure(text: [u8], end: Int) -> Bool {
  text.get(end - 1) is some('0'..='9' | 'a'..='z' | 'A'..='Z' | '|' | '!' | ']' | '?')
    or text.slice(end - 2, end) is some([0xc3, 0x80..=0xbf])  // À to ÿ
    or text.slice(end - 2, end) == "·".bytes
    or text.slice(end - 3, end) == "�".bytes
}

pub spec fn ends_bearing(call: Call, at: Int) -> Bool {
  call.value is :bearing(_) and call.span.end == at
}

pub spec fn ends_distance_of(text: [u8], end: Int) -> Bool {
  opaque

  has_word(text, end - 2, "of") and any gap in 0..end - 1 {
    ends_distance(text, gap)
      and every at in gap..end - 2 { text.get(at) is some(' ' | '\t' | '\r' | '\n' | 0x0c) }
  }
}

// Whether the word "distance" ends here, whole or broken.
pub spec fn ends_distance(text: [u8], end: Int) -> Bool {
  has_word(text, end - 8, "distance") or any start in 0..end {
    any split in 2..7 { is_broken(text, start, split, end, "distance") }
  }
}

// Whether the word runs from `start` to `end`, with a break after `split` of its letters.
pub spec fn is_broken(text: [u8], start: Int, split: Int, end: Int, word: [u8]) -> Bool {
  half = end - word.size + split
  2 <= split <= word.size - 2
    and has_word(text, start, word[..split])
    and is_break(text, start + split, half)
    and has_word(text, half, word[split..])
}

// A hyphen, then LF or CR LF, then any indent.
pub spec fn is_break(text: [u8], start: Int, end: Int) -> Bool {
  indent = start + if text.get(start + 1) == '\r' { 3 } else { 2 }
  text.get(start) == '-'
    and text.get(indent - 1) == '\n'
    and indent <= end
    and every at in indent..end { text.get(at) is some(' ' | '\t') }
}

pub spec fn has_word(text: [u8], start: Int, word: [u8]) -> Bool {
  0 <= start <= text.size - word.size
    and every at, letter in word { text[start + at].lower_ascii() == letter.lower_ascii() }
}

// Whether this stretch leads up to a number, and then has some pieces of it.
pub spec fn is_split(text: [u8], start: Int, end: Int) -> Bool {
  any first in start..end { is_lead(text, start, first) and has_pieces(text, first, end) }
}

// Whether this stretch has only what may come between a bearing and its distance.
pub spec fn is_lead(text: [u8], start: Int, end: Int) -> Bool {
  every at in start..end {
    text.get(at) is some(' ' | '\t' | '\r' | '\n' | 0x0c | '.' | ',' | ';' | ':' | '(' | '-')
      or (start <= at <= end - 3 and starts_for_or_dash(text, at))
      or (start <= at - 1 <= end - 3 and starts_for_or_dash(text, at - 1))
      or (start <= at - 2 and starts_for_or_dash(text, at - 2))
  }
}

// Each of these has three bytes.
pub spec fn starts_for_or_dash(text: [u8], at: Int) -> Bool {
  has_word(text, at, "for") or has_word(text, at, "–") or has_word(text, at, "—")
}

// Whether this stretch has a figure, and nothing but figures and what may split a number.
pub spec fn has_pieces(text: [u8], start: Int, end: Int) -> Bool {
  (any at in start..end { text.get(at) is some('0'..='9' | 'O' | 'l') })
    and every at in start..end {
      text.get(at) is some('0'..='9' | 'O' | 'l' | '.' | ',' | ';' | ':' | '/' | '-')
        or text.get(at) is some(' ' | '\t' | '\r' | '\n' | 0x0c)
    }
}

// Whether a stretch has only the figures of an amount, and characters such as ½ that aren't ASCII.
pub spec fn are_figures(text: [u8], span: Span) -> Bool {
  every at in span.start..span.end {
    text.get(at) is some('0'..='9' | 'O' | 'l' | '.' | ',' | '/' | 0x80..=0xff)
  }
}
