// Turns a scanner's phrases into the list of calls.
import ./bearings
import ./calls { Call, Refusal }
import ./hand_scanner
import ./phrases { BearingPhrase }

// Both lists are in the order of the text.
pub data Findings { calls: List<Call> = [], refusals: List<Refusal> = [] }

pub fn scan(text: [u8]) -> Findings {
  var findings = Findings {}
  hand_scanner.each_phrase(text, phrase => findings.add(text, phrase))
  findings
}

fn Findings.add(edit self, text: [u8], phrase: BearingPhrase) {
  match take bearings.read(text, phrase) {
    :call(call) => @calls.push(call)
    :refused(refusal) => @refusals.push(refusal)
    :prose => {}
  }
}
