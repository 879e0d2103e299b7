// Reduces a piece of text to what its courses depend on: its calls, listed or refused, a few words,
// and what kind of text is between them. Each piece is done by itself, on any core.
part proofs/clues

import ./calls { Bearing, Call, Distance, Refusal, Value }
import ./findings { Findings }
import ./leads
import ./phrases { Span }
import ./vocabulary { Unit, letters, spaces }
import ./words { ends_with_word, word_end }

// The offset is in the file, and the gap is the text since the last clue.
pub data Clue { gap: Gap, offset: Size, kind: Kind }

// A bearing or a distance is none if it was refused.
pub type Kind =
  | word(Keyword)
  | bearing(Bearing?)
  | distance(Distance?, singular: Unit?)  // It has that unit if it's written with "foot" or "inch".
  | end_of_piece                          // The next piece goes on with this clue's gap.

pub type Keyword = beginning | commencing | thence | bears | from | to | parallel | angles | chord

// The first three hold of a whole gap just if they hold on both sides of a cut in it.
pub data Gap {
  is_blank: Bool,
  is_lead: Bool,  // It has only what may come between a bearing and its distance.
  is_link: Bool,  // It has only what may come between the parts of a sum.
  ends_in_distance_of: Bool,
}

// `origin` is the text's offset in its file, and its spaces are all plain.
pub fn find(origin: Size, text: [u8], found: Findings) -> List<Clue> {
  // Each listed call is one clue, and no other clue has a bearing or a distance.
  claim is_permutation(
    result.map(clue => listed_at(clue.offset - origin, clue.kind)).filter(call => call is not none),
    found.calls.map(call => some((Int(call.span.start), call.value))),
  )

  var sightings = sightings_in(text, found)
  spec unsorted = sightings

  // A refused amount may take in the word before it, as in "thence,twelve and 1/2 rods".
  sightings.sort_by_int(sighting => sighting.span.end)
  clues = List.filled_by(sightings.size, index => {
    gap_start = if index == 0 { 0 } else { sightings[index - 1].span.end }
    sighting = sightings[index]
    Clue {
      gap: gap_before(text, gap_start, sighting),
      offset: origin + sighting.offset,
      kind: sighting.kind,
    }
  })

  proof same_calls(clues, sightings, origin)
  proof permutation_filter(
    sightings.map(sighting => listed_at(sighting.offset, sighting.kind)),
    unsorted.map(sighting => listed_at(sighting.offset, sighting.kind)),
    call => call is not none,
  )
  clues
}

fn sightings_in(text: [u8], found: Findings) -> List<Sighting> {
  claim calls_in(result) == found.calls.map(call => some((Int(call.span.start), call.value)))

  var sightings = List<Sighting>()
  for index, call in found.calls {
    invariant calls_in(sightings)
      == found.calls[..index].map(done => some((Int(done.span.start), done.value)))

    sightings.push(sighting_of_call(text, call))
  }

  spec listed = calls_in(sightings)
  for refusal in found.refusals {
    invariant calls_in(sightings) == listed

    sightings.push(sighting_of_refusal(text, refusal))
  }

  sightings.append(keywords_in(text))
  sightings.push(Sighting.at(Span { start: text.size, end: text.size }, :end_of_piece))
  sightings
}

// A clue in its piece, before its gap is known. Its offset is only before its span if that of its
// warning is.
data Sighting { span: Span, offset: Size, kind: Kind }

fn Sighting.at(span: Span, kind: Kind) -> Sighting { Sighting { span, offset: span.start, kind } }

fn sighting_of_call(text: [u8], call: Call) -> Sighting {
  Sighting.at(call.span, match call.value {
    :bearing(bearing) => :bearing(bearing)
    :distance(distance) => :distance(distance, singular_unit(text, call.span.end))
  })
}

fn sighting_of_refusal(text: [u8], refusal: Refusal) -> Sighting {
  kind: Kind = match refusal.reason {
    :out_of_range | :unclear_bearing => :bearing(none)
    :unclear_distance => :distance(none, singular_unit(text, refusal.span.end))
  }

  Sighting { span: refusal.span, offset: refusal.warning_start(text), kind }
}

fn singular_unit(text: [u8], end: Size) -> Unit? {
  if ends_with_word(text, end, "foot") { return :feet }
  if ends_with_word(text, end, "inch") { :inches } else { none }
}

fn keywords_in(text: [u8]) -> List<Sighting> {
  claim calls_in(result) == []

  var sightings = List<Sighting>(), at = 0
  while text[at..].find_in(letters) is some(skipped) {
    start = at + skipped
    at = text.skip(start, letters)
    (keyword, end) = keyword_at(text, start, at) else continue
    sightings.push(Sighting.at(Span { start, end }, :word(keyword)))
    at = end
  }

  sightings
}

// If this run of letters is a keyword, or the first half of one, returns it and its end.
fn keyword_at(text: [u8], start: Size, run_end: Size) -> (Keyword, Size)? {
  for keyword in Keyword.all {
    if text[start..run_end].equals_no_case_ascii(keyword.name) { return (keyword, run_end) }
  }

  // This is asked of every word in a text, so only one before a hyphen gets the full search.
  if text.get(run_end) != '-' { return none }
  for keyword in Keyword.all {
    if word_end(text, start, keyword.name) is some(end) { return (keyword, end) }
  }

  none
}

// A refused distance may start anywhere in the word that its warning quotes, as that of
// "distance of:|20 feet" does. In "distance of,two 1/2 rods", its span even takes in the "of".
fn gap_before(text: [u8], start: Size, sighting: Sighting) -> Gap {
  var gap = Gap.of(text[start..max(sighting.span.start, start)])
  if sighting.kind is not :distance(none, _) { return gap }
  for end in max(sighting.offset, start)..=sighting.span.start + "of".size {
    other = Gap.of(text[start..end])
    gap.is_lead = gap.is_lead or other.is_lead
    gap.is_link = gap.is_link or other.is_link
    gap.ends_in_distance_of = gap.ends_in_distance_of or other.ends_in_distance_of
  }

  gap
}

fn Gap.of(between: [u8]) -> Gap {
  lead_start = leads.lead_start(between, between.size)
  Gap {
    is_blank: between.skip(0, spaces) == between.size,
    is_lead: lead_start == 0,
    is_link: is_link(between),
    ends_in_distance_of: leads.ends_distance_of(between, lead_start),
  }
}

const link_bytes = ascii_set_where(byte => spaces.has(byte) or byte is '.' | ',')

fn is_link(between: [u8]) -> Bool {
  var at = between.skip(0, link_bytes)
  while between[at..between.skip(at, letters)].equals_no_case_ascii("and") {
    at = between.skip(at + "and".size, link_bytes)
  }

  at == between.size
}
