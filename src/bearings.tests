import sim
import ./findings
import ./helpers { reading }

test "clean bearings need no repairs" {
  expect reading("N 45°30'15\" E") == "N 45°30'15\" E"
  expect reading("south 5 degrees, 7 min. west") == "S 05°07'00\" W"
  expect reading("N-45-30-15-W") == "N 45°30'15\" W"
  expect reading("thence S. 45 E. to") == "S 45°00'00\" E"
  expect reading(concat(["N 45", [0xb0], " E"])) == "N 45°00'00\" E"
}

test "letters in numbers are repaired" {
  expect reading("N 4O°l5'Ol\" E") == "N 40°15'01\" E 3>0 6>1 9>0 10>1"
  expect reading(each("N lO E", "N.lO°E")) == "N 10°00'00\" E 2>1 3>0"
  expect reading("NO°E") == "N 00°00'00\" E 1>0"
  expect reading("SlO*30'W") == "S 10°30'00\" W 1>1 2>0 3>°"
  expect reading("NOOOOO'O\"E") == "N 00°00'00\" E 1>0 2>0 3>° 4>0 5>0 7>0"
}

test "whatever stands for the degree sign is repaired" {
  mark = each("*", "^", "?", "º", "˚", "Â°", "o", "O", "0", "'", "\"", "”")
  expect reading("N 45{mark}{each("", " ")}30'15\" E") == "N 45°30'15\" E 4>°"
}

test "the readers take every mark in the vocabulary that can stand for a degree sign" {
  for mark in vocabulary.marks {
    if mark.meaning is :stray | :letter_o | :single_quote | :double_quote {
      expect reading(concat(["N 45", mark.bytes, "30' E"])) == "N 45°30'00\" E 4>°"
    }
  }
}

test "a bearing is refused if a scanner marks a digit or a letter as its degree sign" {
  mark = Marked { kind: :stray, span: Span { start: 2, end: 3 } }
  span = Span { start: 0, end: 4 }
  first = Part { number: Span { start: 1, end: 2 }, mark }
  phrase = BearingPhrase { span, meridian: :north, first, second: none, third: none, side: :east }
  expect read("N4*E", phrase) is :call(_)
  expect read(each("N45E", "N4xE", "N4 E"), phrase)
    == :refused(Refusal { span, reason: :unclear_bearing })
}

test "a fraction of a degree becomes minutes and seconds" {
  expect reading(each("N 45½° E", "N 45 ½ E", "N 45 1/2° E", "N 45-1/2 E")) == "N 45°30'00\" E"
  expect reading("N ⅛° E") == "N 00°07'30\" E"
  expect reading("N 45 l/4* E") == "N 45°15'00\" E 5>1 8>°"
}

test "each field is accepted up to its limit, and no further" {
  expect reading("N 89°59'59\" E") == "N 89°59'59\" E"
  expect reading("N 90°00'00\" E") == "N 90°00'00\" E"
  angle = each("91°", "100°", "9l*", "45°60'", "45°6O'", "45°30'60\"", "90°00'01\"", "90½°", "450")
  expect reading("N {angle} E") == "bearing out of range"

  // Splitting these degrees at the zero would make four fields.
  expect reading("N 45030'15'10\" E") == "bearing out of range"
}

test "an angle that could be read in two ways is refused" {
  angle = each(
    "4o 30'",
    "30'",
    "45°15\"",
    "45°30'15'",
    "45.30",
    "010",
    "451/2°",
    "45° 1/2",
    "45 1/7°",
    "45 min",
    "45°30°",
    "99999999999999999999°",
  )

  expect reading("N {angle} E") == "unclear bearing"
}

test "words, roads and parts of a section aren't bearings" {
  text = each(
    "NOW THEREFORE",
    "SOW",
    "Slow",
    "SOlE",
    "N O W",
    "LOT NO 5 EAST",
    "NO? E",
    "NO DEGREES EAST",
    "U.S. 40 East",
    "U. S. 40 East",
    "Smith's 40 east",
    "the N 1/2 E 1/2",
    "the S½ W½",
    "N2 E2",
  )

  expect reading(text) == ""
}

test "a U.S. road isn't a bearing however it's spaced, but a bearing may follow another u" {
  gap = each(" ", ".", ". ", ".\n", ".\r\n  ", " . ", ".\u{a0}")
  for rest in ["S. 40 East", "S 40 W", "S.-40 E", "S40 west"] {
    for before in ["", "along ", "("] { expect reading("{before}U{gap}{rest}") == "" }
  }

  for text in ["bayou{gap}S 40 E", "U{gap}S 40° E", "U, S 40 E", "U. South 40 E"] {
    expect reading(text) == "S 40°00'00\" E"
  }
}

test "a broken word may touch the next one" {
  expect reading("Nor-\nth45de-\ngreesWe-\nst") == "N 45°00'00\" W"
  expect reading("N45dE-\nthence") == "N 45°00'00\" E"
}

test "only one break, in a word that is spelled out, is joined" {
  text = each(
    "N-\north 45° W",
    "Nort-\nh 45° W",
    "So-\nu-\nth 45° W",
    "Sou-th 45° W",
    "Sou- \nth 45° W",
    "Sou-\rth 45° W",
    "Sou-\n\nth 45° W",
    "N 45 deg-\nre-\nes W",
    "N 45° 30 mi-\nns W",
    "N 45° 30' 15 se-\ncs W",
  )

  expect reading(text) == ""
}

const spelled_angles: List<Text> = [
  "45 degrees",
  "45degrees",
  "4O\nDEGREES 30 MINUTES",
  "45 1/2 Degrees",
  "1-degree 1 second",
  "4degs 3mins 2secs",
  "4 degrees 3 minutes 2 seconds",
]

test "no split in a word turns a bearing to the other side" {
  angle = each(spelled_angles)
  for bearing in ["South {angle} West", "S {angle} W", "S {angle} W".upper_ascii()] {
    for at in 1..bearing.size {
      for gap in [" ", "\n", "-", "- \n", "-\n\n", "-\n\u{c}", "-\n12\n", ".", ",", "'", "·"] {
        text = concat([bearing[..at], gap, bearing[at..], " "])
        expect not reading(text).contains("\" E")
        helpers.expect_same_in_pieces(text, findings.scan(text, :hand))
      }
    }
  }
}

test "no misread letter in the middle or at the end of a word turns a bearing to the other side" {
  angle = each(spelled_angles)
  for bearing in ["South {angle} West", "S {angle} W", "South {angle} West".upper_ascii()] {
    for at in 1..bearing.size {
      if not (bearing[at - 1].is_letter() and bearing[at].is_letter()) { continue }
      for misread in ["", " ", ".", "9", "c", "E", "e"] {
        text = concat([bearing[..at], misread, bearing[at + 1..]])
        expect not reading(text).contains("\" E")
      }
    }
  }
}

test "a d that touches its number, or stands apart from the E, means degrees" {
  expect reading(
    each("N45dE", "n 45de", "N 45DEast", "N 45 d E", "N 45 degE", "N 45 degreeE", "N45DEGE")
  ) == "N 45°00'00\" E"
  expect reading("N 45 dW") == "N 45°00'00\" W"
}

test "a loose d with an e straight after it is refused" {
  expect reading("N {each("45 ", "45\n", "45-", "45 1/2 ")}{each("de", "dE", "De", "DE", "dEast")}")
    == "unclear bearing"
}

test "an e that may belong to the word before it isn't East" {
  text = each(
    "South 45de grees West",
    "S 45DE-\n\u{c}GREES W",
    "South 45 degreee 30 minutes West",
    "South 45 deg 30 mine West",
  )

  expect reading(text) == "unclear bearing"
}

test "a bearing with no marks is found after a dash, a quote or a byte-order mark" {
  expect reading("{each("thence—", "“", "\u{feff}", "thence-", "to a stake.")}N 45 E")
    == "N 45°00'00\" E"
}

test "no word is read as degrees, whatever its letters and whatever is around it" {
  set_time_limit(120s)
  before = each("North ", "the south ", "N. ", "S-")
  for size in 2..=4 {
    for code in 0..7.pow(size) {
      word = List.filled_by(size, at => "OlodeWw"[code / 7.pow(at) % 7])
      if word.all(byte => byte is 'O' | 'l') { continue }
      for after in [" Road", " West", "st", "egrees East", " 5 E"] {
        expect reading(concat([before, word, after])) == ""
      }
    }
  }
}

test "the s of a possessive starts no bearing, listed or refused" {
  owner = each("Smith", "JONES", "O", "José") + each("'", "’") + each("s", "S")
  for angle in ["45°", "2d", "4O*3O'l5\"", "95°", "30'", "12 1/2 degrees"] {
    for gap in ["", " ", ". ", "\n"] { expect reading("{owner}{gap}{angle} West") == "" }
  }
}

test "an apostrophe only stops an S, and only after a letter" {
  quote = each("'", "’")
  for before in ["", "by ", "120"] {
    expect reading("{before}{quote}S 45°30' W") == "S 45°30'00\" W"
  }

  expect reading("by{quote}N 45°30' W") == "N 45°30'00\" W"
}

const mark_styles: List<List<Text>> = [
  ["°", "'", "\""],
  ["*", "’", "”"],
  ["º", "′", "''"],
  ["d", "'", "\""],
  ["deg", "min", "sec"],
  ["deg.", "min.", "sec."],
  ["degree", "minute", "second"],
  ["de-\ngrees", "min-\r\n utes", "seconds"],
]

// A bearing whose every field has its mark, in any style and with any spacing.
fn any_marked_bearing() -> Text {
  gap = sim.one_of([" ", " ", "", "\r\n", "-", "\u{a0}"])
  var fields = [90, 60, 60].map(limit => "{Sim.below(sim.one_of([10, limit]))}")
  fields.truncate(1 + Sim.below(3))
  if fields.size == 1 { fields[0] += sim.one_of(["", "", "½", " ¾", " 1/2", "-3/4"]) }

  var text = sim.one_of(["N", "s", "N.", "North", "SOUTH", "Sou-\nth."]) + gap
  marks = sim.one_of(mark_styles)
  for index, figures in fields {
    text += figures + sim.one_of(["", gap]) + marks[index] + sim.one_of([gap, " ", ", "])
  }

  text + sim.one_of(["E", "W", "w", "East", "WEST", "We-\nst"])
}

// Misreads each figure of some such bearings as each of the letters, in turn.
fn expect_no_bearing_with_misread(letters: [u8]) {
  for _ in 0..10 {
    bearing = any_marked_bearing().bytes
    for at, byte in bearing {
      if not byte.is_digit() { continue }
      for letter in letters {
        text = concat(["thence ", bearing[..at], [letter], bearing[at + 1..], " to it"])
        trace(text.utf8_lossy())
        found = helpers.checked_scan(text)
        expect not found.calls.any(call => call.value is :bearing(_))
        helpers.expect_same_in_pieces(text, found)
      }
    }
  }
}

test "no bearing is listed if one of its figures is misread as N or S" (_seed: u8) {
  expect_no_bearing_with_misread("NSn")
}

test "no bearing is listed if one of its figures is misread as E or W" (_seed: u8) {
  expect_no_bearing_with_misread("EWew")
}

// The text of each refusal, which has to be the same however the text is cut.
fn refused_in(text: Str) -> List<Text> {
  found = helpers.checked_scan(text)
  helpers.expect_same_in_pieces(text, found)
  found.refusals.map(refusal => "{text[refusal.span.start..refusal.span.end]}")
}

test "a bearing that could be the degrees of an earlier N or S is refused from that one on" {
  earlier = each("N", "s", "North", "SOUTH", "Nor-\r\n th")
  for gap in [" ", ".", ". ", "-", "\r\n", "\u{a0}", ".\u{a0}"] {
    for rest in ["S5° W", "s5°30' W", "N5°68' E", "Nl d 5' E", "NOd 30' E", "S5½° E", "N ½° E"] {
      expect refused_in("by {earlier}{gap}{rest} to it") == ["{earlier}{gap}{rest}"]
    }
  }
}

test "a bearing is read if its N or S can't be the first figure of another's degrees" {
  for before in ["N, ", "N; ", "N . ", "E ", "then ", "5N ", "Smith's ", "Ramón ", "Northern "] {
    expect reading("{before}S5°30' W") == "S 05°30'00\" W"
  }

  expect reading("N {each("S 5", "S.5", "S05", "South5")}°30' W") == "S 05°30'00\" W"
}

test "a capital S after a small letter could be a figure, and not the plural of a mark" {
  expect reading("N {each("45degS5'", "45°30minuteS5sec")} W") == "unclear bearing"
  expect reading("N 45{each("degs5", "DEGS5", "degS05", "degS 5")}' W") == "N 45°05'00\" W"
}

test "a bearing that goes on to a second side is refused as far as that" {
  start = each(
    "N 4e°30'",
    "N 4W degrees, lO min. 5 sec-\nonds",
    "N 4E deglOmin",
    "N 45E",
    "N 45½E 30'",
    "N 45° E½'",
    "N 45°3E'15\"",
    "N 95°3E'15\"",
    "N 45°30'E5\"",
    "N 45°30'1E.5\"",
    "N 45°30 minW",
    "N 45°30' E seconds",
    "N 55 degreeE, 38 minutes",
    "N 55 degreee 38 minutes",
  )

  for side in ["E", "w", "East", "WEST", "We-\nst"] {
    for gap in [" ", "\r\n", " - ", "\u{a0}"] {
      bearing = "{start}{gap}{side}"
      expect refused_in("by {bearing} to it") == [bearing]
      expect reading("{bearing} 120'") == "120 feet; unclear bearing"
    }
  }
}

test "a side is trusted if it stands clear, is spelled out, or has no second one after it" {
  text = each(
    "N45°E 30' West of it",
    "N 45° E.30' West",
    "N 45East 30' West",
    "N 45° East'15\" W",
    "N 45° E \"West line\"",
    "N45E 30 feet West",
    "N45E 30' Westerly",
    "N45E; West",
    "N45E, West",
    "N45E. West",
    "N45E Old West Road",
    "N45E low water",
    "N45E mine",
    "N45E DE LA CRUZ",
  )

  expect reading(text).starts_with("N 45°00'00\" E") and refused_in(text) == []
}
