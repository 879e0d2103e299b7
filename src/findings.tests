import sim
import ./calls { Fix, Repair }
import ./phrases { Span }
import ./plain_scanner
import ./report
import ./vocabulary { Unit }

// The scanners have to agree on phrases, even those that turn out to be prose.
fn expect_agreement(text: [u8]) {
  var by_hand = List<Phrase>(), by_table = List<Phrase>()
  hand_scanner.each_phrase(text, phrase => by_hand.push(phrase))
  table_scanner.each_phrase(text, phrase => by_table.push(phrase))
  expect by_hand == by_table
  expect by_hand.map(phrase => phrase.span()) == plain_scanner.spans(text)

  found = scan(text, :hand)
  expect scan(text, :table) == found
  expect_calls_lead_back(text, found.calls)

  // Whatever was found can be reported.
  _ = report.rows("deed", text, found.calls)
  for refusal in found.refusals { _ = report.warning("deed", text, refusal) }
}

// The text at each call's offset, once its repairs are made, is the same call with none to make.
fn expect_calls_lead_back(text: [u8], found: [Call]) {
  var previous_end = 0
  for call in found {
    expect call.span.start >= previous_end
    previous_end = call.span.end

    var repaired = copy "a distance of ".bytes, at = call.span.start
    for repair in call.repairs {
      repaired.extend(concat([text[at..repair.span.start], repair.fix.text]))
      at = repair.span.end
    }

    repaired.extend(text[at..call.span.end])
    expect scan(repaired, :hand).calls.map(again => (again.value, again.repairs.size))
      == [(call.value, 0)]
  }
}

const pieces: List<Text> = [
  "N|S|north|SOUTH|E|w|East| | |\n|-|.|,|/|(|)|0|4|45|95|O|l|o|½|1/2|°|*|'|\"|’|d|deg|min|sec|secOnds",
  "feet|ft|links|inks|inch|ch|rOd|and|x|é| a plain run of words ",
].flat_map(line => line.split('|').map(piece => "{piece}"))

const samples: List<Text> = [
  "N 45°30'15\" E 120.50 feet",
  "South 4l deg. 3O min., l5 secOnds West, (1,32O) ft",
  "N.45½*E.12 and 1/2 poles",
  "S 45030’l5'' W 12links",
  "n-4-3-2-w ¾ mile",
  "N 45o 3O' E l2.5' ",
]

test "the scanners agree on samples that are damaged at random" (count: u8) {
  var text = List<u8>()
  for _ in 0..=count % 8 {
    var sample = copy sim.one_of(samples).bytes
    for _ in 0..Sim.below(4) {
      start = Sim.below(sample.size + 1)
      end = min(start + Sim.below(3), sample.size)
      sample = concat([sample[..start], sim.one_of(pieces), sample[end..]])
    }

    text.extend(sample)
    text.extend(sim.one_of(pieces))
  }

  trace(text.utf8_lossy())
  expect_agreement(text)
}

test "the scanners agree on every small change to a sample" {
  set_time_limit(120s)
  sample = each(samples).bytes
  for at in 0..=sample.size {
    expect_agreement(sample[..at])
    expect_agreement(sample[at..])
    for piece in pieces {
      for end in at..=min(at + 1, sample.size) {
        expect_agreement(concat([sample[..at], piece, sample[end..]]))
      }
    }
  }
}

test "the scanners agree on any bytes" (text: List<u8>) { expect_agreement(text) }

// A deed that's written with misreads in known places, and what a scan of it has to say.
type Deed {
  text: List<u8> = [],
  repairs: List<Repair> = [],
  calls: List<(Span, Text, List<Repair>)> = [],
}

fn Deed.misread(edit self, written: Str, fix: Fix) {
  @repairs.push(Repair { span: Span { start: @text.size, end: @text.size + written.size }, fix })
  @text.extend(written)
}

fn Deed.add_number(edit self, number: Str) {
  for byte in number.bytes {
    match (byte, Sim.below(2)) {
      ('0', 0) => @misread("O", :zero)
      ('1', 0) => @misread("l", :one)
      else => @text.push(byte)
    }
  }
}

fn Deed.end_call(edit self, start: Size, cleaned: Str) {
  @calls.push((Span { start, end: @text.size }, cleaned, replace(edit @repairs, [])))
}

fn Deed.add_bearing(edit self) {
  (start, meridian, side) = (@text.size, sim.one_of(["N", "S"]), sim.one_of(["E", "W"]))
  (degrees, minutes, seconds) = (Sim.below(90), Sim.below(60), Sim.below(60))
  space = sim.one_of(["", " ", "\r\n"])
  @text.extend(meridian + space)
  @add_number(degrees.zero_pad(2))
  sign = sim.one_of(["°", "*", "º", "o", "O", "0", "\"", "�"])
  if sign == "°" { @text.extend(sign) } else { @misread(sign, :degree_sign) }
  @text.extend(space)
  @add_number(minutes.zero_pad(2))
  @text.extend("'" + space)
  @add_number("{seconds}")
  @text.extend("\"" + space + side)
  angle = "{degrees.zero_pad(2)}°{minutes.zero_pad(2)}'{seconds.zero_pad(2)}\""
  @end_call(start, "{meridian} {angle} {side}")
}

fn Deed.add_distance(edit self) {
  (start, unit) = (@text.size, sim.one_of(Unit.all))
  integer = 1 + Sim.below(sim.one_of([11, 20_000]))
  places = sim.one_of(["", ".0", ".10", ".{Sim.below(1000)}"])
  @add_number(sim.one_of(["{integer}", integer.with_commas()]) + places)
  @text.extend(" {unit.name}")
  @end_call(start, "{integer}{places} {unit.name}")
}

const prose: List<Text> = [
  " ",
  "; thence ",
  " along the Old Mill lot ",
  ". NOW, all rods of LOT NO 5 EAST lie ",
  " to Lot lO, Block l, and we'll chain it ",
  " South of the Oft told\nhill ",
]

test "every call is found with just the misreads that were put in it" (are_bearings: List<Bool>) {
  var deed = Deed {}
  for is_bearing in are_bearings {
    if is_bearing { deed.add_bearing() } else { deed.add_distance() }
    deed.text.extend(sim.one_of(prose))
  }

  trace(deed.text.utf8_lossy())
  found = scan(deed.text, each(Scanner.all))
  expect found.calls.map(call => (call.span, "{call.value}", call.repairs)) == deed.calls
  expect found.refusals == []
}
