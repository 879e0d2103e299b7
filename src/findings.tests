import sim
import ./calls { Fix, Repair }
import ./helpers { expect_agreement, expect_same_in_pieces }
import ./phrases { Span }
import ./plain_scanner
import ./plain_words
import ./vocabulary { Unit }

const scraps: List<Text> = [
  "N|S|north|SOUTH|E|w|East| | |\n|-|.|,|/|(|)|0|4|45|95|O|l|o|½|1/2|°|*|'|\"|’|d|deg|min|sec|secOnds",
  "feet|ft|links|inks|inch|ch|rOd|and|x|é| a plain run of words |-\n|\r| to | N|\nth|th",
  "!|·|—|twelve|U|in|de|\u{a0}|for|;",
].flat_map(line => line.split('|').map(piece => "{piece}"))

const samples: List<Text> = [
  "N 45°30'15\" E 120.50 feet",
  "South 4l deg. 3O min., l5 secOnds West, (1,32O) ft",
  "N.45½*E.12 and 1/2 poles",
  "S 45030’l5'' W 12links",
  "n-4-3-2-w ¾ mile",
  "N 45o 3O' E l2.5' ",
  "So-\nuth 4de-\r\n grees We-\nst 2li-\nnks",
  "N 4 3 2 sec-\nOnds E 1 ch-\n\tains",
]

const spelled_out_samples: List<Text> = [
  " North 4O degrees l5 minutes 30 seconds West 12 perches ",
  " SOUTH 1 DEGREE, 1 MINUTE, 1 SECOND EAST, a distance of 120.5' ",
  " south 45degrees east 12chains 1/2 link ",
  " North 95 degrees West 1S0feet 1/2 inches ",
]

// These have a space in each place where a reader looks for one.
const spaced_samples: List<Text> = [
  "along U. S. 40 East to N 45 E for 120' by a stake , lO rods",
  "South 45 de grees West ( 120. 50 feet to N 95 E ; 1S 0 feet",
  "the Nor-\n  th 4 W . 5 chains 5 0 links to twelve and 1/2 rods",
  "a dis-\r\n tance of 25 ft. , 6 in. to the 12 and 1/ 2 rods à 10 ft 6 \" ",
]

const direction_samples: List<Text> = [
  " thence North 33O feet to it",
  " thence, due South , along the",
  " THENCE EAST 1 20' ",
  " due West for a distance of 12' ",
  " thence due North to the",
  " due East. parallel with |20 rods",
  " thence West twelve and 1/2 rods",
  " thence North 45 East 5 rods",
  " thence South 45'|0' ",
]

// Each has something that's only refused or passed over for what's around it.
const doubtful_samples: List<Text> = [
  " South N5°38' W 9' to ",
  " by S. N ½° E 9' to ",
  " N 45°3E'15\" West 9' to ",
  " North 5 degrees 6' E seconds West 9' to ",
  " Jones’s 2d 3' West, North Old West ",
  " (12) and a half (1/2) rods to ",
  " 2 chains & nine thirty-seconds 9/32 link ",
  " N 4 E é20' to ",
]

const direction_scraps: List<Text> = [
  "",
  " ",
  ",",
  ";",
  "-\n",
  "\u{a0}",
  "x",
  "1",
  "|",
  " to ",
  " the ",
  " due West ",
]

const doubtful_scraps: List<Text> = [
  "",
  " ",
  ",",
  ".",
  "-",
  "\u{a0}",
  "S",
  "l",
  "1",
  "/",
  "'",
  " the ",
  " N ",
]

// Each family of samples gets the same checks. Its small changes are those that could sway it.
data Family { samples: List<Text>, changes: List<Text> }

const families: List<Family> = [
  Family { samples, changes: scraps },
  Family { samples: direction_samples, changes: direction_scraps },
  Family { samples: doubtful_samples, changes: doubtful_scraps },
]

// Writes some samples, with random scraps in them and between them.
fn damaged(originals: [Text], count: u8) -> List<u8> {
  var text = List<u8>()
  for _ in 0..=count % 8 {
    var sample = copy sim.one_of(originals).bytes
    for _ in 0..Sim.below(4) {
      start = Sim.below(sample.size + 1)
      end = min(start + Sim.below(3), sample.size)
      sample = concat([sample[..start], sim.one_of(scraps), sample[end..]])
    }

    text.extend(sample)
    text.extend(sim.one_of(scraps))
  }

  text
}

test "samples that are damaged at random are read alike in every way" (count: u8) {
  set_time_limit(120s)
  for family in families {
    text = damaged(family.samples, count)
    trace(text.utf8_lossy())
    expect_agreement(text)
    expect_same_with_no_break(text, _ => Sim.below(2) == 0)
  }
}

test "every small change to a sample is read alike in every way" {
  set_time_limit(120s)
  family = each(families)
  sample = each(family.samples).bytes
  for at in 0..=sample.size {
    expect_agreement(sample[..at])
    expect_agreement(sample[at..])
    for scrap in family.changes {
      for end in at..=min(at + 1, sample.size) {
        expect_agreement(concat([sample[..at], scrap, sample[end..]]))
      }
    }
  }
}

test "a word after a cut is read the same whatever came before it" {
  for before in [
    "N 4 E", "N 4 E 1", "N 4", "1'", "1 and", "distance of", "distance", "1Nor-", "N 95 E", "1 ft",
  ] {
    for gap in [" ", "\n", "\r\n", "\n ", "\u{a0}", "\n\u{a0}", "\n\u{a0} "] {
      for word in [
        "th", "b", "band", "hof", "N", "N 4 E", "tdistance of", "t1", "th-\nfe-\net", "tw",
        "teOand", "night",
      ] {
        for after in [" 1/2 rod", " 1 2'", "1 ft", ".1 ft", " l rod", " 6\""] {
          text = concat([before, gap, word, after])
          expect_same_in_pieces(text, scan(text, :hand))
        }
      }
    }
  }
}

test "a fraction after a number in words gets the same warning however it's cut" {
  for word in vocabulary.number_words {
    for (before, after) in [("N 0 E ", " 1/2' to"), ("N 0 E 5 ", " and 1/2 inch to")] {
      text = concat([before, word, after])
      expect_same_in_pieces(text, scan(text, :hand))
    }
  }
}

test "a cut changes nothing at any place in a call, whatever letter its word begins with" {
  set_time_limit(120s)
  sample = each(samples + ["a dis-\ntance of 1 20 feet", "N 4 E 12 and 1/ 2 rods"]).bytes
  for at in 0..=sample.size {
    for letter in "abcdefghijklmnopqrstuvwxyzABCDEFGHIJKLMNOPQRSTUVWXYZ".bytes {
      for text in [
        concat([sample[..at], " ", [letter], " ", sample[at..]]),
        concat([sample[..at], "\n", [letter], sample[at..], " "]),
      ] {
        if pieces.next_cut(text, 0) is not none { expect_same_in_pieces(text, scan(text, :hand)) }
      }
    }
  }
}

test "the scanners agree on any bytes" (text: List<u8>) { expect_agreement(text) }

// A deed that's written with misreads in known places, and what a scan of it has to say.
type Deed {
  text: List<u8> = [],
  repairs: List<Repair> = [],
  calls: List<(Span, Text, List<Repair>)> = [],
}

fn Deed.misread(edit self, written: Str, fix: Fix) {
  @repairs.push(Repair { span: Span { start: @text.size, end: @text.size + written.size }, fix })
  @text.extend(written)
}

fn Deed.add_number(edit self, number: Str) {
  for byte in number.bytes {
    match (byte, Sim.below(2)) {
      ('0', 0) => @misread("O", :zero)
      ('1', 0) => @misread("l", :one)
      else => @text.push(byte)
    }
  }
}

fn Deed.end_call(edit self, start: Size, cleaned: Str) {
  @calls.push((Span { start, end: @text.size }, cleaned, replace(edit @repairs, [])))
}

fn Deed.add_bearing(edit self) {
  (start, meridian, side) = (@text.size, sim.one_of(["N", "S"]), sim.one_of(["E", "W"]))
  (degrees, minutes, seconds) = (Sim.below(90), Sim.below(60), Sim.below(60))
  space = sim.one_of(["", " ", "\r\n"])
  @text.extend(meridian + space)
  @add_number(degrees.zero_pad(2))
  sign = sim.one_of(["°", "*", "º", "o", "O", "0", "\"", "�"])
  if sign == "°" { @text.extend(sign) } else { @misread(sign, :degree_sign) }
  @text.extend(space)
  @add_number(minutes.zero_pad(2))
  @text.extend("'" + space)
  @add_number("{seconds}")
  @text.extend("\"" + space + side)
  angle = "{degrees.zero_pad(2)}°{minutes.zero_pad(2)}'{seconds.zero_pad(2)}\""
  @end_call(start, "{meridian} {angle} {side}")
}

fn Deed.add_distance(edit self) {
  (start, unit) = (@text.size, sim.one_of(Unit.all))
  integer = 1 + Sim.below(sim.one_of([11, 20_000]))
  places = sim.one_of(["", ".0", ".10", ".{Sim.below(1000)}"])
  @add_number(sim.one_of(["{integer}", integer.with_commas()]) + places)
  @text.extend(" {unit.name}")
  @end_call(start, "{integer}{places} {unit.name}")
}

const prose: List<Text> = [
  " ",
  "; thence ",
  " along the Old Mill lot ",
  ". NOW, all rods of LOT NO 5 EAST lie ",
  " to Lot lO, Block l, and we'll chain it ",
  " South of the Oft told\nhill ",
]

test "every call is found with just the misreads that were put in it" (are_bearings: List<Bool>) {
  var deed = Deed {}
  for is_bearing in are_bearings {
    if is_bearing { deed.add_bearing() } else { deed.add_distance() }
    deed.text.extend(sim.one_of(prose))
  }

  trace(deed.text.utf8_lossy())
  found = scan(deed.text, each(Scanner.all))
  expect found.calls.map(call => (call.span, "{call.value}", call.repairs)) == deed.calls
  expect found.refusals == []
}

const breakable = (plain_scanner.spelled_out + " distance").words().map(word => "{word}")
const word_breaks: List<Text> = ["-\n", "-\r\n", "-\n   ", "-\r\n\t "]

// Puts a break in before each of these offsets, which must change nothing but where things are.
fn expect_same_when_broken(text: [u8], offsets: [Size], word_break: Str) {
  var broken = List<u8>(), moved = List<Size>()
  for at in 0..=text.size {
    if offsets.has(at) { broken.extend(word_break) }
    moved.push(broken.size)
    if at < text.size { broken.push(text[at]) }
  }

  expected = scan(text, :hand).moved_by(moved)
  for scanner in Scanner.all { expect scan(broken, scanner) == expected }
}

// `moved` has the new offset of each byte.
fn Findings.moved_by(take self, moved: [Size]) -> Findings {
  var expected = self
  for edit call in expected.calls {
    call.span = call.span.moved_by(moved)
    for edit repair in call.repairs { repair.span = repair.span.moved_by(moved) }
  }

  for edit refusal in expected.refusals { refusal.span = refusal.span.moved_by(moved) }

  expected
}

fn Span.moved_by(self, moved: [Size]) -> Span {
  Span { start: moved[@start], end: moved[@end - 1] + 1 }
}

// What comes before and after a word: each place that it could have in a call, and some others.
const settings: List<(Text, Text)> = [
  ("", " 4O° E 12'"),
  ("", "lO°E"),
  ("N 45° ", ".12 1/2 rods"),
  ("N 45 ", " 3O min. West"),
  ("N45", " from the line"),
  ("N 45°30 ", ", 15\" W"),
  ("N 45°30'l5", " W"),
  ("N 45 ", " 30' 15 10 E"),
  ("N 45° E l2 ", " to"),
  ("N 45° E 10' 6 ", " to"),
  ("a distance of 120.5' 0", ""),
  ("12l", " 1/2 link"),
  ("1S5", " 1/2 link"),
  ("a ", " of 12.5'"),
]

// Puts each kind of break at each place where this word of the text can have one.
fn expect_same_wherever_broken(text: [u8], word: Span) {
  for split in word.start + 2..word.end - 1 {
    for word_break in word_breaks { expect_same_when_broken(text, [split], word_break) }
  }
}

test "a word reads the same wherever it's broken" {
  word = each(breakable)
  for (before, after) in settings {
    span = Span { start: before.size, end: before.size + word.size }
    for spelling in [word, word.upper_ascii()] {
      expect_same_wherever_broken(concat([before, spelling, after]), span)
    }
  }
}

test "a direction or a doubtful call reads the same wherever its words are broken" {
  sample = each(direction_samples + doubtful_samples + ["thence North-east,150 feet"]).bytes
  lower = sample.lower_ascii()
  wanted = breakable.join(" ") + " thence along with parallel half nine thirty"
  for word in plain_words.words(lower, wanted) {
    expect_same_wherever_broken(sample, word)
    expect_same_wherever_broken(lower, word)
  }
}

test "a second break isn't joined, so the call ends with the word before it" {
  found = scan("12 in-\nch-\nes", each(Scanner.all))
  expect found.calls.map(call => (call.span, "{call.value}"))
    == [(Span { start: 0, end: 9 }, "12 inches")]
}

test "a damaged deed reads the same with its words broken" (count: u8) {
  text = damaged(spelled_out_samples, count)
  var offsets = List<Size>(), start = 0
  while start < text.size {
    size = text[start..].find_where(byte => not byte.is_letter()) else (text.size - start)
    is_breakable = breakable.any(word => text[start..start + size].equals_no_case_ascii(word))

    // The damage may have made "inch-⏎es" or "perch-⏎es", and a word can only have one break.
    is_broken = text[start + size..].strip_prefix("-") is some(rest)
      and rest.trim_start().starts_with_no_case_ascii("es")
    if is_breakable and not is_broken and size >= 4 and Sim.below(3) > 0 {
      offsets.push(start + 2 + Sim.below(size - 3))
    }

    start += size + 1
  }

  trace((text.utf8_lossy(), offsets))
  expect_same_when_broken(text, offsets, sim.one_of(word_breaks))
}

// Makes each chosen space a no-break one, which must change nothing but where things are.
fn expect_same_with_no_break(text: [u8], is_chosen: fn(Size) -> Bool) {
  var changed = List<u8>(), moved = List<Size>()
  for at, byte in text {
    moved.push(changed.size)
    if byte == ' ' and is_chosen(at) { changed.extend("\u{a0}") } else { changed.push(byte) }
  }

  expected = scan(text, :hand).moved_by(moved)
  for scanner in Scanner.all { expect scan(changed, scanner) == expected }
  expect_same_in_pieces(changed, expected)
}

test "a text reads the same with any one of its spaces a no-break one, or all of them" {
  sample = each(samples + spelled_out_samples + spaced_samples).bytes
  for chosen in 0..sample.size { expect_same_with_no_break(sample, at => at == chosen) }
  expect_same_with_no_break(sample, _ => true)
}

test "a damaged deed reads the same with no-break spaces" (count: u8) {
  text = damaged(samples + spelled_out_samples + spaced_samples, count)
  trace(text.utf8_lossy())
  expect_same_with_no_break(text, _ => Sim.below(2) == 0)
}

fn is_read_quickly<S: Parser>(phrase: Str, take scanner: S) -> Bool {
  text = concat(["thence to a stake ", phrase, " and words after it".repeat(4)])
  var parser = scanner, call = no_call()
  for at in 0..text.size {
    place = sieve.place_at(text, at, 0) else continue
    if read_usual(text, place, edit parser, edit call) { return call.span.size() == phrase.size }
  }

  false
}

// A quick reader that gave up on everything would keep all of its claims.
test "the usual calls are taken by the quick readers, misreads and all" {
  phrase = each(
    "N 45°30'15\" E",
    "S 4O*3O'l5\" W",
    "N 5º 3’ E",
    "North 4O deg. 3 min. West",
    "l,32O.5O feet",
    "12 rods",
  )

  expect is_read_quickly(phrase, HandScanner {})
  expect is_read_quickly(phrase, TableScanner.new())
}

// The table has no note for this degree sign, so that scanner leaves it to the full reader.
expect is_read_quickly("S 45030' W", HandScanner {})

test "a call reads the same after anything that parts it from the word before" {
  call =
    each("N 45 E", "South 4O 3O West", "N-45-30-W", "N 45° E", "lO rods", "l 1/2 rods", "5 rods")
  expected = scan(call, :hand).calls.map(found => found.value)
  expect expected.size == 1
  for mark in [" ", "\n", "\u{c}", "(", "[", ";", ":", "\"", "“", "–", "—", "--", "\u{a0}"] {
    for before in ["thence{mark}", "\u{feff}"] {
      expect helpers.checked_scan(before + call).calls.map(found => found.value) == expected
    }
  }
}
