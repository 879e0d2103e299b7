// The slow and obvious way to find the directions that are bearings, written from README.md.
import ./calls { Angle, Bearing, Call }
import ./phrases { Span }
import ./plain_words { has_only, lead, words }

// Each direction that follows "due" or "thence", as the call that it would be.
pub fn candidates(original: [u8]) -> List<Call> {
  text = original.lower_ascii()
  words(text, "north south east west").filter_map(word => {
    opener = try words(text, "due thence").first_where(
      before => before.end <= word.start and has_only(text, before.end, word.start, ",")
    )
    start = if text[opener.start] == 'd' { opener.start } else { word.start }
    Call {
      span: Span { start, end: word.end },
      value: :bearing(try bearing_for(text[word.start])),
      repairs: [],
    }
  })
}

fn bearing_for(letter: u8) -> Bearing? {
  angle = Angle { degrees: if letter is 'e' | 'w' { 90 } else { 0 }, minutes: 0, seconds: 0 }
  Bearing.checked(
    if letter == 's' { :south } else { :north },
    angle,
    if letter == 'w' { :west } else { :east },
  )
}

pub fn has_words_next(original: [u8], candidate: Span) -> Bool {
  text = original.lower_ascii()
  var next = words(text, "a").filter(a => {
    words(text, "distance").any(distance => {
      is_just_before(text, a, distance)
        and words(text, "of").any(of => is_just_before(text, distance, of))
    })
  })

  if text[candidate.start] == 'd' { next.extend(words(text, "along with parallel to")) }
  next.any(word => is_just_before(text, candidate, word, lead))
}

fn is_just_before(text: [u8], first: Span, second: Span, allowed: Str = "") -> Bool {
  first.end <= second.start and has_only(text, first.end, second.start, allowed)
}
