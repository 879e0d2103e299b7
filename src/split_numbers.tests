import sim
import ./findings
import ./helpers { reading }
import ./phrases { Span }

const places_for_distance: List<Text> = ["N 45° E ", "N.45°E.", "N 4 Ea-\nst,\n", "a distance of "]
const openings: List<Text> = ["N 45° E", "N 95° E", "N 45.5 East", "a distance of"]

const lead_marks: List<Text> = [
  " ", "\r\n", " for ", " FOR\n", ". ", ",", ";", ":", "(", "-", "–", "—",
]

// Any opening, and up to three things that may come between it and its distance. A period that's
// last touches what's before it, since a loose one could be the amount's point.
fn any_place() -> Text {
  if Sim.below(4) == 0 { return sim.one_of(places_for_distance) }
  between = List.filled_by(Sim.below(4), _ => sim.one_of(lead_marks)).join("")
  if between.trim_end().strip_suffix(".") is some(rest) {
    return sim.one_of(openings) + rest.trim_end() + ". "
  }

  sim.one_of(openings) + between + if between.ends_with("(") { "" } else { " " }
}

test "a foot mark counts, and a split number is refused, after anything that may lead up to it" {
  (opening, first) = (each(openings), each(lead_marks))
  for second in lead_marks {
    place = "{opening}{first}{second} "
    expect reading("{place}120.5'") == reading("{opening} 120.5 feet")
    expect reading("{place}120. 50 feet") == reading("{opening} 1S0 feet")
  }
}

const splits: List<Text> = [" ", "\n", "\r\n\t", "\u{c}", ". ", " ,", " / ", "-\n", "; ", ":"]

// Where a distance is expected, the amount is read as it was whole, or refused with all its pieces.
fn expect_no_piece(place: Str, whole: [u8], pieces: [u8], unit: Str) {
  text = concat([place, pieces, unit])
  found = helpers.checked_scan(text)
  (values, before) = (found.calls.map(call => call.value), findings.scan(place, :hand))
  if found.refusals == before.refusals {
    expect values
      == findings.scan(concat([place, whole, unit]), :hand).calls.map(call => call.value)
    return
  }

  expect found.calls == before.calls
  span = Span { start: place.size, end: text.size }
  expect found.refusals == before.refusals + [Refusal { span, reason: :unclear_distance }]
}

test "a piece of a split number is never listed as the whole" (number: u16, cents: u8) {
  integer = Int(number) + 1
  amount = sim.one_of(["{integer}", integer.with_commas()])
    + sim.one_of(["", ".{cents}", " 1/2", "-3/16", "½"])
  whole = sim.one_of([amount, amount.replace("0", "O").replace("1", "l")]).bytes

  // There can be a split anywhere but inside a character.
  var pieces = copy whole[..1]
  for byte in whole[1..] {
    if byte != 0xbd and Sim.below(3) == 0 { pieces.extend(sim.one_of(splits)) }
    pieces.push(byte)
  }

  trace(pieces.utf8_lossy())
  expect_no_piece(any_place(), whole, pieces, sim.one_of([" feet", "'"]))
}

test "an amount that's split after its leading point is never listed as the whole" (number: u16) {
  (place, figures) = (any_place() + " ", sim.one_of(["{number}", "l{number}", "O{number}"]))
  gap = sim.one_of([" ", "\n", "\r\n", "\t  ", "\u{c}"])
  expect_no_piece(place, ".{figures}", ".{gap}{figures}", sim.one_of([" chains", "'"]))
}

test "only a loose period, where a distance is expected, puts an amount with no point in doubt" {
  expect reading("a distance of . {each("12 1/2", "½", "1,320", "lO", "1 20", "1. 2")} feet")
    == "unclear distance"
  expect reading("a distance of{each(". ", " .. ", " ., ", " . for ", " . (")}5 feet") == "5 feet"
  expect reading("a distance of . {each("0.5", ".5")} feet") == "0.5 feet"
  expect reading(each("a distance of . (5) feet", "to a stake . 5 feet")) == "5 feet"
  expect reading("12 chains . 5 links") == "12 chains; 5 links"
  expect reading("N 45° E . O Miles") == "N 45°00'00\" E"
}

test "split links or inches are never listed after a distance" (number: u16) {
  whole = "{Int(number) + 10}".bytes
  at = 1 + Sim.below(whole.size - 1)
  between = List.filled_by(Sim.below(3), _ => sim.one_of(lead_marks)).join("")
  place = sim.one_of(["12 chains", "N 4 E 25 ft.", "N 4 E 25'", "(2) rods"]) + between + " "
  pieces = concat([whole[..at], sim.one_of(splits), whole[at..]])
  expect_no_piece(place, whole, pieces, sim.one_of([" links", " lks", " inches"]))
}

test "only split links and inches are refused after a distance, and a foot mark doesn't count" {
  expect reading("12 chains{each(" ", ", ", " for ")}5 10 feet") == "12 chains; 10 feet"
  expect reading("12 chains{each(" ", ", ", " for ")}{each("5 10'", "10'")}") == "12 chains"
  expect reading(each("5 10 links", "12 acres 5 10 links")) == "10 links"
  expect reading("12 chains; S95W 10 links") == "12 chains; 10 links; bearing out of range"
}

test "any run of letters and digits is a piece just when it has a true digit, or is all O and l" {
  set_time_limit(120s)
  place = each("N 45° E ", "N 95° E; ", "a distance of (", "12 chains, ", "along the road ")
  before = findings.scan(place, :hand)
  for size in 1..=4 {
    for code in 0..4.pow(size) {
      run = List.filled_by(size, at => "5lBa"[code / 4.pow(at) % 4])
      is_piece = place != "along the road " and (run.has('5') or run.all(byte => byte == 'l'))
      for rest in [" 50 links", ". 50 links", ": 2;\n1x 50 links", " and 1/ 2 links"] {
        found = helpers.checked_scan(concat([place, run, rest]))
        expect found.calls.size == before.calls.size + Int(not is_piece)
        expect found.refusals.size == before.refusals.size + Int(is_piece)
      }
    }
  }
}

test "a piece may be long, or have a broken word or a unit in it" {
  long = "x".repeat(100)
  piece = each("1{long}", "{long}1", "1fe-\netx", "fe-\r\n et1", "1alft", "lft1", "for1", "N2 E2")
  expect reading("N 45° E {piece} 50 feet") == "N 45°00'00\" E; unclear distance"
  expect reading("along the road {piece} 50 feet") == "50 feet"
}

test "a damaged number gets a warning when it touches a bearing or \"distance of\"" {
  expect reading("N 45° E/lO feet") == "N 45°00'00\" E; unclear distance"
  expect reading("a distance of{each("S1 20", "land1/ 2", "1S 20")} rods") == "unclear distance"
}

test "a refused amount is a piece of the next, whose warning goes back no further" {
  text = "N 45° E 1 S0ft 1S0ft 50 feet"
  quotes = helpers.checked_scan(text).refusals.map(refusal => refusal.span.of_text(text))
  expect quotes == ["1 S0ft".bytes, "0ft 1S0ft".bytes, "0ft 50 feet".bytes]
  expect reading("by the road 1S0ft 50 feet") == "50 feet; unclear distance"
}

test "a split fraction, or a figure after one, is refused" {
  pieces = each("12 1/ 2", "12 3/1 6", "1 2 1/2", "12, 1/2", "12½ 5", "12 and 1/ 2", "1 2 & 3/1 6")
  expect reading("a distance of {pieces}{each(" rods", "'")}") == "unclear distance"
}

test "a last piece that is all letters is refused too" {
  expect reading("a distance of 12 {each("O feet", "l feet", "Oft")}") == "unclear distance"
}

test "a split number is refused if its bracket closes before the unit" {
  expect reading("a distance of (1 320) feet") == "unclear distance"
}

test "an amount in brackets may follow other figures" {
  expect reading("N 45° E 120 (120) feet") == "N 45°00'00\" E; 120 feet"
}

test "figures before an amount only count where a distance is expected" {
  expect reading(each("Lot 5, 120 feet", "1 120 feet", "a distance 5 120 feet")) == "120 feet"
  expect reading(
    "N 45° E {each("all", "5 —", "5 and", "5 and 6,", "along Lot 5,", ", -")} 120 feet"
  ) == "N 45°00'00\" E; 120 feet"
  expect reading("N 95° E by Lot 1 120 feet") == "120 feet; bearing out of range"
}
