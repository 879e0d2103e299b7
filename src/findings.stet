// Turns a scanner's phrases into the list of calls.
import ./bearings
import ./calls { Call, Reading, Refusal, no_call }
import ./directions { Candidate }
import ./distances
import ./encoding
import ./hand_scanner { HandScanner }
import ./parsers { Parser }
import ./phrases { Phrase }
import ./pieces
import ./rules
import ./sieve { Place }
import ./split_numbers { Landmark }
import ./table_scanner { TableScanner }
import ./usual
import ./vocabulary

// Both lists are in the order of the text.
pub data Findings { calls: List<Call> = [], refusals: List<Refusal> = [] }

pub type Scanner = hand | table

// Where a scan puts what it finds, in the order of the text.
pub trait Collector {
  spec listed(self) -> [Call]

  // Whether what it has made of the listed calls is right, if they're from this text.
  spec is_right_for(self, text: [u8]) -> Bool

  add_call(edit self, text: [u8], call: Call)
    proved require @is_right_for(text) and rules.points_into(call, text)
    claim @is_right_for(text) and @listed() == (old self).listed() + [call]

  add_refusal(edit self, text: [u8], refusal: Refusal)
    proved require @is_right_for(text)
    claim @is_right_for(text) and @listed() == (old self).listed()
}

Findings is Collector {
  spec fn listed(self) -> [Call] { @calls }
  spec fn is_right_for(self, _text: [u8]) -> Bool { true }
  fn add_call(edit self, _text: [u8], call: Call) { @calls.push(call) }
  fn add_refusal(edit self, _text: [u8], refusal: Refusal) { @refusals.push(refusal) }
}

pub fn scan(text: [u8], scanner: Scanner) -> Findings {
  claim rules.is_sound(result.calls, rules.with_plain_spaces(text))

  changed = encoding.with_plain_spaces(text)
  match scanner {
    :hand => scan_by_hand(changed else text)
    :table => scan_by_table(changed else text)
  }
}

simd fn scan_by_hand(text: [u8]) -> Findings {
  claim never panics
  claim terminates

  var findings = Findings {}
  collect(text, HandScanner {}, edit findings)
  findings
}

simd fn scan_by_table(text: [u8]) -> Findings {
  tested claim same as scan_by_hand

  var findings = Findings {}
  collect(text, TableScanner.new(), edit findings)
  findings
}

// Reads each phrase of the text, and passes on those that are calls or are refused.
pub inline fn collect<S: Parser, C: Collector>(text: [u8], take scanner: S, edit found: C) {
  proved require found.listed() == [] and found.is_right_for(text)
  claim rules.is_sound(found.listed(), text) and found.is_right_for(text)

  var parser = scanner, latest = no_call(), landmark = Landmark {}, end = 0, searched: Size = 0
  sieve.each_offset(text, at => {
    invariant rules.is_sound(found.listed(), text) and found.is_right_for(text)
    invariant latest == (found.listed().last() else no_call()) and latest.span.end <= end

    place = sieve.place_at(text, at, end) else return
    if read_usual(text, place, edit parser, edit latest) {
      found.add_call(text, latest)
      end = latest.span.end
      return
    }

    var outcome = Outcome.prose
    if parser.phrase_at(text, place) is some(phrase) {
      end = phrase.span().end
      outcome = read_in_full(text, phrase, edit latest, edit landmark)
    }

    if outcome is :prose
        and place is :bearing(start)
        and read_direction(text, start, edit parser, edit latest, edit searched) {
      (outcome, end) = (:listed, latest.span.end)
    }

    match outcome {
      :listed => found.add_call(text, latest)
      :refused(refusal) => {
        found.add_refusal(text, refusal)
        end = max(end, refusal.span.end)  // A refused bearing may run on past its phrase.
      }
      :prose => {}
    }
  })
}

// Returns false, and leaves the call alone, unless this place has a call of the usual kind.
inline fn read_usual<S: Parser>(text: [u8], place: Place, edit parser: S, edit call: Call) -> Bool {
  proved require call.span.end <= place.start() and place.is_number_in(text)
  claim if result { rules.may_follow(call, old call, text) } else { call == old call }

  match place {
    :bearing(start) => {
      window = usual.window_at(text, start) else return false
      layout = parser.usual_bearing_in(window) else return false
      usual.read_bearing(text, start, window, layout, edit call)
    }
    :distance(number, unit_start) => {
      phrase = parser.usual_distance_at(text, number, unit_start) else return false
      usual.read_distance(text, phrase, edit call)
    }
  }
}

type Outcome = listed | refused(Refusal) | prose

// If the phrase is listed, its call takes the place of the latest one, and reuses its memory.
fn read_in_full(text: [u8], phrase: Phrase, edit latest: Call, edit landmark: Landmark) -> Outcome {
  proved require latest.span.end <= phrase.span().start
  claim if result is :listed {
    rules.may_follow(latest, old latest, text) and latest.span.end == phrase.span().end
  } else {
    latest == old latest
  }

  reading: Reading = match phrase {
    :bearing(bearing) => bearings.read(text, bearing)
    :distance(distance) => distances.read(text, distance, latest, edit landmark)
  }

  match take reading {
    :call(call) => {
      latest.span = call.span
      latest.value = call.value
      latest.repairs.clear()
      latest.repairs.extend(call.repairs)
      :listed
    }
    :refused(refusal) => {
      if phrase is :bearing(_) { landmark = split_numbers.after_refused_bearing(refusal) }
      :refused(refusal)
    }
    :prose => :prose
  }
}

// Returns false, and leaves the latest call alone, unless a direction here is a bearing.
fn read_direction<S: Parser>(
  text: [u8],
  at: Size,
  edit parser: S,
  edit latest: Call,
  edit searched: Size,
) -> Bool {
  require at <= text.size
  claim if result { rules.may_follow(latest, old latest, text) } else { latest == old latest }

  candidate = directions.candidate_at(text, at) else return false

  // No call ends in "due", but that isn't proved.
  if candidate.call.span.start < latest.span.end { return false }
  if not candidate.has_words_next(text)
      and not has_distance_next(text, candidate, edit parser, edit searched) {
    return false
  }

  latest = candidate.call
  true
}

// A bearing changes how a distance after it is read, so this reads on as if it were listed. It
// stops at the next candidate, so that no text is read more than twice.
fn has_distance_next<S: Parser>(
  text: [u8],
  candidate: Candidate,
  edit parser: S,
  edit searched: Size,
) -> Bool {
  var latest = copy candidate.call, landmark = Landmark {}, end = latest.span.end
  for at in candidate.call.span.end..text.size {
    if pieces.is_cut(text, at) { break }
    if not sieve.lets_through(text, at) { continue }
    if directions.candidate_at(text, at) is not none { break }
    place = sieve.place_at(text, at, end) else continue
    phrase = parser.phrase_at(text, place) else continue
    end = phrase.span().end

    // The foot mark of "thence North 45c30'" could be the minute mark of a damaged angle.
    could_be_minutes = candidate.may_have_angle and not vocabulary.ends_letter(text, end)
    match read_in_full(text, phrase, edit latest, edit landmark) {
      :listed => return phrase is :distance(_)
        and candidate.reaches(text, latest.span.start)
        and not (could_be_minutes and directions.has_digit_next(text, end, edit searched))
      :refused(refusal) => return phrase is :distance(_)
        and candidate.reaches_refusal(text, refusal)
        and not could_be_minutes
      :prose => {}
    }
  }

  false
}
