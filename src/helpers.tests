import ./batches { Batch }
import ./bearings
import ./calls { Call, Reading, no_call }
import ./distances
import ./findings { Findings, Scanner }
import ./hand_scanner { HandScanner }
import ./numbers
import ./parsers { Parser }
import ./phrases { Phrase }
import ./pieces
import ./plain_directions
import ./plain_report
import ./plain_scanner
import ./sieve
import ./split_numbers { Landmark }
import ./table_scanner { TableScanner }

pub fn phrases_in<S: Parser>(text: [u8], take scanner: S) -> List<Phrase> {
  var parser = scanner, found = List<Phrase>()
  sieve.each_offset(text, at => {
    place = sieve.place_at(text, at, found.last()?.span().end else 0) else return
    if parser.phrase_at(text, place) is some(phrase) { found.push(phrase) }
  })

  found
}

// Asks the scanner at every offset, and not just at those that the sieve lets through.
pub fn unsifted_phrases_in<S: Parser>(text: [u8], edit parser: S) -> List<Phrase> {
  var found = List<Phrase>()
  for at in 0..text.size {
    place = sieve.place_at(text, at, found.last()?.span().end else 0) else continue
    if parser.phrase_at(text, place) is some(phrase) { found.push(phrase) }
  }

  found
}

// The plain version of a scan. It settles which directions are bearings, and then reads the text.
fn plain_scan(text: [u8]) -> Findings {
  without = read_in_full(text, [])
  angles = without.calls.filter(call => call.value is :bearing(_)).map(call => call.span)
    + without.refusals
      .filter(refusal => refusal.reason is not :unclear_distance)
      .map(refusal => refusal.span)
  directions = plain_directions.candidates(text).filter(call => {
    if angles.any(span => call.span.start <= span.start < call.span.end) { return false }
    plain_directions.has_words_next(text, call.span)
      or plain_directions.has_distance_next(text, call.span, read_in_full(text, [call]))
  })

  if directions.is_empty() { without } else { read_in_full(text, directions) }
}

// Lists these directions, and parses and reads in full every phrase between them.
fn read_in_full(text: [u8], directions: [Call]) -> Findings {
  var found = Findings {}, landmark = Landmark {}, parser = HandScanner {}, end = 0, listed = 0
  sieve.each_offset(text, at => {
    while directions.get(listed) is some(direction) and direction.span.start <= at {
      found.calls.push(direction)
      (end, listed) = (direction.span.end, listed + 1)
    }

    place = sieve.place_at(text, at, end) else return
    phrase = parser.phrase_at(text, place) else return
    end = phrase.span().end
    outcome: Reading = match phrase {
      :bearing(bearing) => bearings.read(text, bearing)
      :distance(distance) =>
        distances.read(text, distance, found.calls.last() else no_call(), edit landmark)
    }

    match take outcome {
      :call(call) => found.calls.push(call)
      :refused(refusal) => {
        if phrase is :bearing(_) { landmark = split_numbers.after_refused_bearing(refusal) }
        end = refusal.span.end
        found.refusals.push(refusal)
      }
      :prose => {}
    }
  })

  found.calls.extend(directions[listed..])
  found
}

// Returns what both scanners and the plain version find. The quick ways to read a call aren't taken
// near the ends of a text, so they're also compared with some words around it.
pub fn checked_scan(text: [u8]) -> Findings {
  _ = agreed_scan(concat(["with words before it ", text, " and words after it".repeat(4)]))
  agreed_scan(text)
}

fn agreed_scan(text: [u8]) -> Findings {
  found = plain_scan(text.replace("\u{a0}", "  "))
  expect findings.scan(text, :hand) == found
  expect findings.scan(text, :table) == found
  found
}

// Describes what both scanners find: each call with its repairs, and then each refusal's reason.
pub fn reading(text: [u8]) -> Text {
  found = checked_scan(text)
  described = found.calls.map(call => {
    "{call.value}" + call.repairs.map(repair => " {repair.span.start}>{repair.fix.text}").join("")
  })

  (described + found.refusals.map(refusal => "{refusal.reason.message}")).join("; ")
}

// The scanners have to agree on phrases, even those that turn out to be prose.
pub fn expect_agreement(text: [u8]) {
  by_hand = phrases_in(text, HandScanner {})
  expect phrases_in(text, TableScanner.new()) == by_hand
  expect by_hand.map(phrase => phrase.span()) == plain_scanner.spans(text)

  found = checked_scan(text)
  expect_calls_lead_back(text, found.calls)
  expect_same_in_pieces(text, found)
}

// Cutting the text wherever it can be cut changes none of its rows or warnings.
pub fn expect_same_in_pieces(text: [u8], whole: Findings) {
  expected_rows = plain_report.rows("deed", 0, text, whole.calls)
  expected_warnings =
    whole.refusals.map(refusal => plain_report.warning("deed", text, refusal)).join("")
  for scanner in Scanner.all {
    var batch = Batch.new(), start = 0
    while start < text.size {
      end = pieces.next_cut(text, start + 1) else text.size
      batch.scan("deed", start, text[start..end], scanner)
      start = end
    }

    var warnings = ""
    batch.warnings.each_paragraph("deed", lines => warnings.add("{lines}\n"))
    expect batch.rows.bytes() == expected_rows.bytes
    expect warnings == expected_warnings
  }
}

// The text at each call's offset, once its repairs are made, is the same call with none to make.
fn expect_calls_lead_back(text: [u8], found: [Call]) {
  var previous_end = 0
  for call in found {
    expect call.span.start >= previous_end
    previous_end = call.span.end

    var repaired = copy "a distance of ".bytes, at = call.span.start
    for repair in call.repairs {
      repaired.extend(concat([text[at..repair.span.start], repair.fix.text]))
      at = repair.span.end
    }

    repaired.extend(text[at..call.span.end])
    is_direction = numbers.has_no_true_digit(repaired.replace("\u{a0}", " "))
    if is_direction {
      repaired = concat(["thence ", call.span.of_text(text), " a distance of"])
    }

    expect findings.scan(repaired, :hand).calls.map(again => (again.value, again.repairs.size))
      == [(call.value, 0)]
  }
}
