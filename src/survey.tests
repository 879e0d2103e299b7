import sim
import ./batches { Batch }
import ./findings { Scanner }
import ./helpers
import ./pieces
import ./plain_survey
import ./vocabulary { Unit }

// Reads the text in pieces of at least this size.
fn rows_for(subject: Subject, text: [u8], scanner: Scanner, piece_bytes: Size) -> Text {
  var survey = Survey(subject), rows = "", start = 0
  while start < text.size {
    end = pieces.next_cut(text, start + piece_bytes) else text.size
    var batch = Batch.new()
    batch.find_clues(0, start, text[start..end], scanner)
    survey.read("deed", batch.clues, edit rows)
    start = end
  }

  survey.end_file("deed", edit rows)
  rows
}

// The rows are the plain version's, with either scanner, whether it's cut everywhere or nowhere.
fn expect_plain_rows(text: [u8]) {
  for subject in [Subject.courses, :tracts] {
    rows = rows_for(subject, text, :hand, text.size)
    if subject is :courses {
      plain_survey.expect_courses(text, rows)
    } else {
      plain_survey.expect_tracts(text, rows)
    }

    for scanner in Scanner.all { expect rows_for(subject, text, scanner, 1) == rows }
  }
}

fn choices(listed: Str) -> List<Text> { listed.split('|').map(choice => "{choice}") }

const words = choices(
  "thence|THENCE|th-\nence|beginning|Com-\r\n  mencing|bears|from|fr-\nom|to|to|TO|parallel to|angles to"
    + "|parallel|an-\ngles|distance of|dis-\ntance of|and|for|the|a pin|into|thenceforth|5"
    + "|chord|CH-\nORD|chords"
)

const damaged_calls = choices(
  "N 95° E|South 45 de|N 4S° E|1S0 feet|1S0 foot|5 0 links|!5 inch|10-20 rods|twelve and 1/2 rods"
    + "|two 1/2 inch|25 ft. 6 in."
)

const gaps = choices(" | | | | | |\n|, |. |; | and |,|: |-\n| (|  |\u{a0}| — ")

fn any_bearing() -> Text {
  angle = sim.one_of(["0°", "90°", "3O*", "{Sim.below(90)}°{Sim.below(60)}'{Sim.below(60)}\""])
  "{sim.one_of(["N", "S", "North"])} {angle} {sim.one_of(["E", "W"])}"
}

fn any_distance() -> Text {
  amount =
    sim.one_of(["1", "12", "25", "1OO", "200", "1/2", "(6)", "{Sim.below(300)}.{Sim.below(1000)}"])
  amount + sim.one_of([
    " {sim.one_of(Unit.all).name}",
    sim.one_of(choices("'| foot| INCH| in-\nch| ft| links")),
  ])
}

fn any_phrase() -> Text {
  match Sim.below(10) {
    0..=1 => any_bearing()
    2..=4 => any_distance()
    5 => sim.one_of(damaged_calls)
    else => sim.one_of(words)
  }
}

fn any_phrases(count: Int) -> Text {
  List.filled_by(count, _ => any_phrase() + sim.one_of(gaps)).join("")
}

test "any jumble of calls and words gives the plain version's rows" (count: u8) {
  for _ in 0..10 {
    text = any_bearing() + " " + any_phrases(count % 8 + 2 * Sim.below(8))
    trace(text)
    expect_plain_rows(text)
  }
}

test "tracts that are mostly sound give the plain version's rows" (count: u8) {
  var text = ""
  for _ in 0..=count % 16 {
    text += "thence {any_bearing()} {any_distance()} to the "
    text += sim.one_of(["pin; ", "oak; ", "pin; ", "oak; ", "beginning. ", any_phrases(2)])
  }

  trace(text)
  expect_plain_rows(text)
}

fn any_direction() -> Text {
  opener = sim.one_of(choices("thence |thence, |thence due |bears due |due\u{a0}|the "))
  opener + sim.one_of(choices("North|North|south|EAST|We-\nst")) + sim.one_of(gaps)
}

test "tracts with directions among their courses give the plain version's rows" (count: u8) {
  text = List.filled_by(1 + count % 12, _ => any_direction() + any_phrases(Sim.below(4))).join("")
  trace(text)
  expect_plain_rows(text)
  helpers.expect_agreement(text)
}

test "any words between a \"thence\" and a tie give the plain version's rows" (count: u8) {
  between = choices("to|to|parallel to|angles to|chord|cho-\nrd|chords|from|5 feet|beginning|it")
  var text = ""
  for _ in 0..=count % 8 {
    text += "thence " + List.filled_by(Sim.below(4), _ => sim.one_of(between) + " ").join("")
    text += sim.one_of(["", "bears "]) + sim.one_of([any_bearing(), "N 95 E", "due West"])
    text += " 9 rods " + sim.one_of(["", "from it ", "to it from it ", any_phrases(2)])
  }

  trace(text)
  expect_plain_rows(text)
}

test "what one clue says of the next holds across a cut" {
  for before in choices(
    "|bears|parallel|angles|to it, a distance of|to it, a distance of 5 rods|5 rods and"
  ) {
    for gap in [" ", "\n", "\u{a0}", ", ", " the ", " x, "] {
      for after in choices("N 2 E 3 feet|to it 4 feet|two 1/2 inch|twelve and 1/2 links|1 foot") {
        expect_plain_rows("thence N 1 E {before}{gap}{after}")
      }
    }
  }
}

test "a refused distance may start anywhere in its word, but not before a keyword" {
  expect_plain_rows(
    "N 0° E {each("to,1 feet", "1 feet to the distance of,!5 inch", "1 feet distance of,two 1/2 inch")}"
  )
}

test "a number in words is part of its refused distance, however the text is cut" {
  expect_plain_rows("N 0° E {each("5 two 1/2 inch", "two 1/2'")} to it")
}

test "any bytes give the plain version's rows" (text: List<u8>) { expect_plain_rows(text) }
