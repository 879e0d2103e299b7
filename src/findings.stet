// Turns a scanner's phrases into the list of calls.
import hint
import ./bearings
import ./calls { Call, Distance, Reading, Refusal }
import ./distances
import ./hand_scanner
import ./numbers { Amount }
import ./phrases { Phrase, Span }
import ./sieve
import ./table_scanner
import ./usual

// Both lists are in the order of the text.
pub data Findings { calls: List<Call> = [], refusals: List<Refusal> = [] }

pub type Scanner = hand | table

pub fn scan(text: [u8], scanner: Scanner) -> Findings {
  tested claim every call in result.calls { call.points_into(text) }
  tested claim has_no_pieces(result.calls, text)

  match scanner {
    :hand => scan_by_hand(text)
    :table => scan_by_table(text)
  }
}

spec fn has_no_pieces(found: [Call], text: [u8]) -> Bool {
  every at in 1..found.size { not found[at].is_piece_after(found[at - 1], text) }
}

simd fn scan_by_hand(text: [u8]) -> Findings {
  var findings = Findings {}
  each_by_hand(text, (outcome, latest) => findings.add(outcome, latest))
  findings
}

simd fn scan_by_table(text: [u8]) -> Findings {
  tested claim same as scan_by_hand

  var findings = Findings {}
  each_by_table(text, (outcome, latest) => findings.add(outcome, latest))
  findings
}

// Passes on what each phrase turns out to be, and the latest call, which a listed phrase replaces.
pub inline fn each_by_hand(text: [u8], visit: fn(Outcome, Call)) {
  var latest = no_call()
  sieve.each_place(text, place => {
    is_usual = match place {
      :bearing(start) => usual.window_at(text, start) is some(window)
        and hand_scanner.usual_bearing_in(window) is some(layout)
        and usual.read_bearing(start, window, layout, edit latest)
      :distance(number, unit_start) => hand_scanner.usual_distance_at(text, number, unit_start)
          is some(phrase)
        and usual.read_distance(text, phrase, edit latest)
    }

    if is_usual {
      visit(:listed, latest)
      return latest.span.end
    }

    phrase = try hand_scanner.phrase_at(text, place)
    visit(read_in_full(text, phrase, edit latest), latest)
    phrase.span().end
  })
}

pub inline fn each_by_table(text: [u8], visit: fn(Outcome, Call)) {
  var latest = no_call()
  table_scanner.each_phrase(text, phrase => visit(read_in_full(text, phrase, edit latest), latest))
}

fn Findings.add(edit self, outcome: Outcome, latest: Call) {
  match outcome {
    :listed => @calls.push(latest)
    :refused(refusal) => @refusals.push(refusal)
    :prose => {}
  }
}

pub type Outcome = listed | refused(Refusal) | prose

// The readers treat an empty distance at the start of the text as they would no earlier call.
fn no_call() -> Call {
  nothing = Distance { amount: Amount { scaled: 0, places: 0 }, unit: :feet }
  Call { span: Span { start: 0, end: 0 }, value: :distance(nothing), repairs: [] }
}

// If the phrase is listed, its call takes the place of the latest one, and reuses its memory.
fn read_in_full(text: [u8], phrase: Phrase, edit latest: Call) -> Outcome {
  hint.no_inline()
  reading: Reading = match phrase {
    :bearing(bearing) => bearings.read(text, bearing)
    :distance(distance) => distances.read(text, distance, latest)
  }

  match take reading {
    :call(call) => {
      latest.span = call.span
      latest.value = call.value
      latest.repairs.clear()
      latest.repairs.extend(call.repairs)
      :listed
    }
    :refused(refusal) => :refused(refusal)
    :prose => :prose
  }
}
