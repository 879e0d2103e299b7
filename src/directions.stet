// Reads a direction that has no angle, as in "due North" or "thence East 330 feet". The words
// around it decide whether it's a bearing, so the scanners share this.
import ./calls { Angle, Bearing, Call, Refusal }
import ./leads
import ./phrases { Span }
import ./rules
import ./runs { run_start }
import ./vocabulary { Meridian, Opener, Side, guide_words, spaces }
import ./words { word_end, word_start }

table Direction | meridian: Meridian | degrees: Int | side: Side {
  north         | :north             | 0            | :east
  south         | :south             | 0            | :east
  east          | :north             | 90           | :east
  west          | :north             | 90           | :west
}

const spaces_or_comma = ascii_set_where(byte => spaces.has(byte) or byte == ',')

// A direction that follows "due" or "thence", and the call that it is if the right thing comes
// next. After "thence", a North or South may also be the start of a damaged bearing with an angle.
pub data Candidate { call: Call, is_due: Bool, may_have_angle: Bool }

pub spec fn Candidate.is_at(self, text: [u8], at: Size) -> Bool {
  at < @call.span.end <= text.size
    and @call.value is :bearing(bearing)
    and rules.is_direction(@call, bearing, text)
}

pub inline fn candidate_at(text: [u8], at: Size) -> Candidate? {
  require at <= text.size
  claim if result is some(candidate) { candidate.is_at(text, at) }

  // The last two letters of an opener rule out nearly all places, such as that of "the south line".
  gap = run_start(text, at, spaces_or_comma)
  some(['u' | 'U' | 'c' | 'C', 'e' | 'E']) = text.slice(gap - 2, gap) else return none
  candidate_after(text, gap, at)
}

fn candidate_after(text: [u8], gap: Size, at: Size) -> Candidate? {
  proved require gap <= at <= text.size and every k in gap..at { spaces_or_comma.has(text[k]) }
  claim never panics
  claim terminates
  claim if result is some(candidate) { candidate.is_at(text, at) }

  (direction, end) = try direction_at(text, at)
  due = word_start(text, gap, Opener.due.name)
  if due is none and word_start(text, gap, Opener.thence.name) is none { return none }

  angle = Angle { degrees: direction.degrees, minutes: 0, seconds: 0 }
  bearing = Bearing.checked(direction.meridian, angle, direction.side)
    else panic("every direction is in range")
  call = Call { span: Span { start: due else at, end }, value: :bearing(bearing), repairs: [] }
  Candidate {
    call,
    is_due: due is not none,
    may_have_angle: due is none and direction is :north | :south,
  }
}

// Whether "a distance of" comes next, or a word such as "along" if it has a "due".
pub fn Candidate.has_words_next(self, text: [u8]) -> Bool {
  require @call.span.end <= text.size

  next = leads.lead_end(text, @call.span.end)
  starts_a_distance_of(text, next)
    or (@is_due and guide_words.any(word => word_end(text, next, word) is not none))
}

// Whether a call that starts at this offset comes next.
pub fn Candidate.reaches(self, text: [u8], start: Size) -> Bool {
  require @call.span.end <= text.size

  start <= leads.lead_end(text, @call.span.end)
}

// A refused distance may start earlier in the word that its warning quotes, as that of "|20 feet"
// does. But the "east" of "north-east,150 feet" is no piece of it.
pub fn Candidate.reaches_refusal(self, text: [u8], refusal: Refusal) -> Bool {
  require @call.span.end <= text.size and refusal.span.end <= text.size

  next = leads.lead_end(text, @call.span.end)
  for at in next + 1..refusal.span.start {
    if text[at - 1].is_letter() and text[at].is_letter() { return false }
  }

  refusal.warning_start(text) <= next
}

// Whether a digit comes after this offset and before any space, as in 45'|0'. `searched` is where
// the last such search stopped, so that a long word is only gone through once.
pub fn has_digit_next(text: [u8], at: Size, edit searched: Size) -> Bool {
  searched = max(searched, at)
  while text.get(searched) is some(byte) {
    if byte.is_digit() or spaces.has(byte) { return byte.is_digit() }
    searched += 1
  }

  false
}

fn direction_at(text: [u8], at: Size) -> (Direction, Size)? {
  for direction in Direction.all {
    if word_end(text, at, direction.name) is some(end) { return (direction, end) }
  }

  none
}

fn starts_a_distance_of(text: [u8], start: Size) -> Bool {
  var at = start
  for word in ["a", "distance", "of"] {
    at = text.skip(word_end(text, at, word) else return false, spaces)
  }

  true
}
