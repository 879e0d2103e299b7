// Turns a scanner's phrases into the list of calls.
import ./bearings
import ./calls { Call, Distance, Reading, Refusal }
import ./distances
import ./hand_scanner { HandScanner }
import ./numbers { Amount }
import ./parsers { Parser }
import ./phrases { Phrase, Span }
import ./sieve { Place }
import ./table_scanner { TableScanner }
import ./usual

// Both lists are in the order of the text.
pub data Findings { calls: List<Call> = [], refusals: List<Refusal> = [] }

pub type Scanner = hand | table

pub fn scan(text: [u8], scanner: Scanner) -> Findings {
  tested claim every call in result.calls { call.points_into(text) }
  tested claim has_no_pieces(result.calls, text)

  match scanner {
    :hand => scan_by_hand(text)
    :table => scan_by_table(text)
  }
}

spec fn has_no_pieces(found: [Call], text: [u8]) -> Bool {
  every at in 1..found.size { not found[at].is_piece_after(found[at - 1], text) }
}

simd fn scan_by_hand(text: [u8]) -> Findings {
  var findings = Findings {}
  each_outcome(text, HandScanner {}, (outcome, latest) => findings.add(outcome, latest))
  findings
}

simd fn scan_by_table(text: [u8]) -> Findings {
  tested claim same as scan_by_hand

  var findings = Findings {}
  each_outcome(text, TableScanner.new(), (outcome, latest) => findings.add(outcome, latest))
  findings
}

// Passes on what each phrase turns out to be, and the latest call, which a listed phrase replaces.
pub inline fn each_outcome<S: Parser>(text: [u8], take scanner: S, visit: fn(Outcome, Call)) {
  var parser = scanner, latest = no_call()
  sieve.each_place(text, place => {
    if read_usual(text, place, edit parser, edit latest) {
      visit(:listed, latest)
      return latest.span.end
    }

    phrase = try parser.phrase_at(text, place)
    visit(read_in_full(text, phrase, edit latest), latest)
    phrase.span().end
  })
}

// Returns false, and leaves the call alone, unless this place has a call of the usual kind.
inline fn read_usual<S: Parser>(text: [u8], place: Place, edit parser: S, edit call: Call) -> Bool {
  match place {
    :bearing(start) => {
      window = usual.window_at(text, start) else return false
      layout = parser.usual_bearing_in(window) else return false
      usual.read_bearing(start, window, layout, edit call)
    }
    :distance(number, unit_start) => {
      phrase = parser.usual_distance_at(text, number, unit_start) else return false
      usual.read_distance(text, phrase, edit call)
    }
  }
}

fn Findings.add(edit self, outcome: Outcome, latest: Call) {
  match outcome {
    :listed => @calls.push(latest)
    :refused(refusal) => @refusals.push(refusal)
    :prose => {}
  }
}

pub type Outcome = listed | refused(Refusal) | prose

// The readers treat an empty distance at the start of the text as they would no earlier call.
fn no_call() -> Call {
  nothing = Distance { amount: Amount { scaled: 0, places: 0 }, unit: :feet }
  Call { span: Span { start: 0, end: 0 }, value: :distance(nothing), repairs: [] }
}

// If the phrase is listed, its call takes the place of the latest one, and reuses its memory.
fn read_in_full(text: [u8], phrase: Phrase, edit latest: Call) -> Outcome {
  reading: Reading = match phrase {
    :bearing(bearing) => bearings.read(text, bearing)
    :distance(distance) => distances.read(text, distance, latest)
  }

  match take reading {
    :call(call) => {
      latest.span = call.span
      latest.value = call.value
      latest.repairs.clear()
      latest.repairs.extend(call.repairs)
      :listed
    }
    :refused(refusal) => :refused(refusal)
    :prose => :prose
  }
}
