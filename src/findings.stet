// Turns a scanner's phrases into the list of calls.
import ./bearings
import ./calls { Call, Reading, Refusal }
import ./distances
import ./hand_scanner
import ./phrases { Phrase }
import ./table_scanner

// Both lists are in the order of the text.
pub data Findings { calls: List<Call> = [], refusals: List<Refusal> = [] }

pub type Scanner = hand | table

pub fn scan(text: [u8], scanner: Scanner) -> Findings {
  claim every call in result.calls { call.points_into(text) }
  claim has_no_pieces(result.calls, text)

  match scanner {
    :hand => scan_by_hand(text)
    :table => scan_by_table(text)
  }
}

spec fn has_no_pieces(found: [Call], text: [u8]) -> Bool {
  every at in 1..found.size { not found[at].is_piece_after(found[at - 1], text) }
}

simd fn scan_by_hand(text: [u8]) -> Findings {
  var findings = Findings {}
  hand_scanner.each_phrase(text, phrase => findings.add(text, phrase))
  findings
}

fn scan_by_table(text: [u8]) -> Findings {
  tested claim same as scan_by_hand

  var findings = Findings {}
  table_scanner.each_phrase(text, phrase => findings.add(text, phrase))
  findings
}

fn Findings.add(edit self, text: [u8], phrase: Phrase) {
  claim if has_no_pieces(old @calls, text) { has_no_pieces(@calls, text) }

  reading: Reading = match phrase {
    :bearing(bearing) => bearings.read(text, bearing)
    :distance(distance) => distances.read(text, distance, @calls.last())
  }

  match take reading {
    :call(call) => @calls.push(call)
    :refused(refusal) => @refusals.push(refusal)
    :prose => {}
  }
}
