import ./phrases { Span }

fn one_of(bytes: [u8]) -> Pattern { :one_of(bytes) }
fn note(slot: u8, value: u8) -> Pattern { :note(Note { slot, value }) }

// Finds the leftmost, longest phrase from this offset on.
fn Automaton.find(self, text: [u8], from: Size, edit trail: Trail) -> Span? {
  for start in from..text.size {
    var scratch = Trail {}
    quick_end = @match_in(concat([" ", text])[start..], edit scratch)
    end = @match_at(text, start, edit trail)
    if quick_end is some(offset) { expect end == start - 1 + offset }
    if end is some(known) { return Span { start, end: known } }
  }

  none
}

// A word of one or more a's, and then perhaps a b or a c.
const word = compile(:sequence([
  one_of(" "),
  one_of("a"),
  :run_of(['a']),
  note(0, 0),
  :optional(:choice([:sequence([one_of("b"), note(1, 7)]), :sequence([one_of("c"), note(1, 8)])])),
  one_of(" "),
]))

fn words_in(text: Str) -> List<Str> {
  var words = List<Str>(), trail = Trail {}, at: Size = 0
  while word.find(text, at, edit trail) is some(span) {
    words.push(text[span.start..span.end])
    at = span.end
  }

  words
}

test "a search finds just the words that match, in every short text" {
  for size in 0..=6 {
    for code in 0..1 << (2 * size) {
      var text = ""
      for at in 0..size { text.push_char(Char(" abc"[(code >> (2 * at)) & 3])) }
      expected = text.words().filter(found => {
        found.starts_with("a") and found.trim_start_chars("a") is "" | "b" | "c"
      })

      expect words_in(text) == expected
    }
  }
}

test "the trail says where each note was passed" {
  var trail = Trail {}
  expect word.find("ba aaac a", 0, edit trail) == Span { start: 3, end: 7 }
  expect trail.end(0) == 6 and trail.end(1) == 7 and word.value(trail, 1) == 8
}

// The word "a", or the longer "a bc" or "a de". Once there's a d, it can only be the last.
const longest = compile(:sequence([
  one_of(" "),
  one_of("a"),
  :optional(:choice([
    :sequence([one_of(" "), one_of("b"), note(0, 0), one_of("c")]),
    :sequence([one_of(" "), one_of("d"), :commit, one_of("e")]),
  ])),
  one_of(" "),
]))

fn longest_in(text: Str) -> Str? {
  var trail = Trail {}
  span = try longest.find(text, 0, edit trail)
  expect trail.end(0) <= span.end
  text[span.start..span.end]
}

test "the longest match wins, and a shorter one stands if that comes to nothing" {
  lead = each("", "x ")
  expect longest_in("{lead}a bc{each("", " a")}") == "a bc"
  expect longest_in("{lead}a{each("", " ", " b", " b ", " x xx", " bcx")}") == "a"
}

test "no shorter match stands after a commit" {
  expect longest_in("a de") == "a de"
  expect longest_in(each("a d", "a dx", "a dex")) is none
}
