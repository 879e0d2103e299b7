// What's proved of every list of calls. This is written from the requirements, and spells out its
// own sets of bytes, so that a slip in the readers or the vocabulary can't change it too.
import ./calls { Call, Repair }
import ./phrases { Span }

// Each call points into the text, comes after the one before it, and is no piece of a number.
pub spec fn is_sound(found: [Call], text: [u8]) -> Bool {
  (every call in found { points_into(call, text) })
    and is_in_order(found)
    and has_no_pieces(found, text)
}

// Whether a sound list that ends with `previous` stays sound when the call is added.
pub spec fn may_follow(call: Call, previous: Call, text: [u8]) -> Bool {
  points_into(call, text)
    and previous.span.end <= call.span.start
    and not is_piece_after(call, previous, text)
}

pub spec fn is_in_order(found: [Call]) -> Bool {
  every at in 1..found.size { found[at - 1].span.end <= found[at].span.start }
}

// A call lies within the text, and its repairs lie within the call. A repair to a digit is of just
// one letter, and the right one.
pub spec fn points_into(call: Call, text: [u8]) -> Bool {
  call.span.end <= text.size and every repair in call.repairs {
    call.span.start <= repair.span.start and repair.span.end <= call.span.end and fits(repair, text)
  }
}

pub spec fn fits(repair: Repair, text: [u8]) -> Bool {
  match repair.fix {
    :zero => repair.span.end == repair.span.start + 1 and text.get(repair.span.start) == 'O'
    :one => repair.span.end == repair.span.start + 1 and text.get(repair.span.start) == 'l'
    :degree_sign => true
  }
}

pub spec fn has_no_pieces(found: [Call], text: [u8]) -> Bool {
  every at in 1..found.size { not is_piece_after(found[at], found[at - 1], text) }
}

// Whether this is a distance that has left other figures behind, straight after a bearing. An
// amount in brackets may repeat the figures before it.
pub spec fn is_piece_after(call: Call, previous: Call, text: [u8]) -> Bool {
  call.value is :distance(_)
    and previous.value is :bearing(_)
    and text.get(call.span.start) != '('
    and has_pieces(text, previous.span.end, call.span.start)
}

// Whether this stretch has a figure, and nothing but figures and what may split a number.
pub spec fn has_pieces(text: [u8], start: Int, end: Int) -> Bool {
  (any at in start..end { text.get(at) is some('0'..='9' | 'O' | 'l') })
    and every at in start..end {
      text.get(at)
        is some('0'..='9' | 'O' | 'l' | '.' | ',' | '/' | '-' | ' ' | '\t' | '\r' | '\n' | 0x0c)
    }
}

// Whether a stretch has only the figures of an amount, and characters such as ½ that aren't ASCII.
pub spec fn are_figures(text: [u8], span: Span) -> Bool {
  every at in span.start..span.end {
    text.get(at) is some('0'..='9' | 'O' | 'l' | '.' | ',' | '/' | 0x80..=0xff)
  }
}
