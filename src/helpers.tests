import ./bearings
import ./calls { Reading, no_call }
import ./distances
import ./findings { Findings }
import ./hand_scanner { HandScanner }
import ./parsers { Parser }
import ./phrases { Phrase }
import ./sieve

pub fn phrases_in<S: Parser>(text: [u8], take scanner: S) -> List<Phrase> {
  var parser = scanner, found = List<Phrase>()
  sieve.each_offset(text, at => {
    place = sieve.place_at(text, at, found.last()?.span().end else 0) else return
    if parser.phrase_at(text, place) is some(phrase) { found.push(phrase) }
  })

  found
}

// Asks the scanner at every offset, and not just at those that the sieve lets through.
pub fn unsifted_phrases_in<S: Parser>(text: [u8], edit parser: S) -> List<Phrase> {
  var found = List<Phrase>()
  for at in 0..text.size {
    place = sieve.place_at(text, at, found.last()?.span().end else 0) else continue
    if parser.phrase_at(text, place) is some(phrase) { found.push(phrase) }
  }

  found
}

// The plain version of a scan, in which every phrase is parsed and read in full.
fn plain_scan(text: [u8]) -> Findings {
  var found = Findings {}
  for phrase in phrases_in(text, HandScanner {}) {
    outcome: Reading = match phrase {
      :bearing(bearing) => bearings.read(text, bearing)
      :distance(distance) => distances.read(text, distance, found.calls.last() else no_call())
    }

    match take outcome {
      :call(call) => found.calls.push(call)
      :refused(refusal) => found.refusals.push(refusal)
      :prose => {}
    }
  }

  found
}

// Returns what both scanners and the plain version find. The quick ways to read a call aren't taken
// near the ends of a text, so they're also compared with some words around it.
pub fn checked_scan(text: [u8]) -> Findings {
  _ = agreed_scan(concat(["with words before it ", text, " and words after it".repeat(4)]))
  agreed_scan(text)
}

fn agreed_scan(text: [u8]) -> Findings {
  found = plain_scan(text)
  expect findings.scan(text, :hand) == found
  expect findings.scan(text, :table) == found
  found
}

// Describes what both scanners find: each call with its repairs, and then each refusal's reason.
pub fn reading(text: [u8]) -> Text {
  found = checked_scan(text)
  described = found.calls.map(call => {
    "{call.value}" + call.repairs.map(repair => " {repair.span.start}>{repair.fix.text}").join("")
  })

  (described + found.refusals.map(refusal => "{refusal.reason.message}")).join("; ")
}
