// The slow and obvious way to find the directions that are bearings, written from README.md.
import ./calls { Angle, Bearing, Call }
import ./findings { Findings }
import ./phrases { Span }
import ./plain_words { has_only, lead, words }

// Each direction that follows "due" or "thence", as the call that it would be.
pub fn candidates(original: [u8]) -> List<Call> {
  text = original.lower_ascii()
  words(text, "north south east west").filter_map(word => {
    opener = try words(text, "due thence").first_where(
      before => before.end <= word.start and has_only(text, before.end, word.start, ",")
    )
    start = if text[opener.start] == 'd' { opener.start } else { word.start }
    Call {
      span: Span { start, end: word.end },
      value: :bearing(try bearing_for(text[word.start])),
      repairs: [],
    }
  })
}

fn bearing_for(letter: u8) -> Bearing? {
  angle = Angle { degrees: if letter is 'e' | 'w' { 90 } else { 0 }, minutes: 0, seconds: 0 }
  Bearing.checked(
    if letter == 's' { :south } else { :north },
    angle,
    if letter == 'w' { :west } else { :east },
  )
}

pub fn has_words_next(original: [u8], candidate: Span) -> Bool {
  text = original.lower_ascii()
  var next = words(text, "a").filter(a => {
    words(text, "distance").any(distance => {
      is_just_before(text, a, distance)
        and words(text, "of").any(of => is_just_before(text, distance, of))
    })
  })

  if text[candidate.start] == 'd' { next.extend(words(text, "along with parallel to")) }
  next.any(word => is_just_before(text, candidate, word, lead))
}

// `found` is what a scan finds if the candidate is a bearing.
pub fn has_distance_next(original: [u8], candidate: Span, found: Findings) -> Bool {
  text = original.lower_ascii()
  listed = found.calls.filter(call => call.value is :distance(_)).map(call => call.span)
  refused = found.refusals.filter(refusal => refusal.reason is :unclear_distance)
  all = found.calls.map(call => call.span) + found.refusals.map(refusal => refusal.span)
  next = all.filter(span => span.end > candidate.end).min_by(span => span.end) else return false
  if candidates(text).any(other => candidate.end < other.span.end < next.end) { return false }
  if text[candidate.start] is 'n' | 's' and not text[next.end - 1].is_letter() {
    word_end = text[next.end..].find_where(byte => byte.is_space()) else (text.size - next.end)
    has_digit = text[next.end..][..word_end].any(byte => byte.is_digit())
    if has_digit or not listed.has(next) { return false }
  }

  if listed.has(next) { return is_just_before(text, candidate, next, lead) }

  refusal = refused.first_where(each_refused => each_refused.span == next) else return false
  for start in refusal.warning_start(text)..=next.start {
    damage = Span { start, end: next.start }
    shape = damage.of_text(text).map(byte => if byte.is_letter() { u8('x') } else { ' ' })
    if is_just_before(text, candidate, damage, lead) and not shape.contains("xx") { return true }
  }

  false
}

fn is_just_before(text: [u8], first: Span, second: Span, allowed: Str = "") -> Bool {
  first.end <= second.start and has_only(text, first.end, second.start, allowed)
}
