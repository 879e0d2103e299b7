fn one_of(bytes: [u8]) -> Pattern { :one_of(bytes) }
fn note(slot: u8, value: u8) -> Pattern { :note(Note { slot, value }) }

// A word of one or more a's, and then perhaps a b or a c.
const word = compile(:sequence([
  one_of(" "),
  one_of("a"),
  :run_of(['a']),
  note(0, 0),
  :optional(:choice([:sequence([one_of("b"), note(1, 7)]), :sequence([one_of("c"), note(1, 8)])])),
  one_of(" "),
]))

fn words_in(text: Str) -> List<Str> {
  var words = List<Str>(), trail = Trail {}, at: Size = 0
  while word.find(text, at, edit trail) is some(span) {
    words.push(text[span.start..span.end])
    at = span.end
  }

  words
}

test "a search finds just the words that match, in every short text" {
  for size in 0..=6 {
    for code in 0..1 << (2 * size) {
      var text = ""
      for at in 0..size { text.push_char(Char(" abc"[(code >> (2 * at)) & 3])) }
      expected = text.words().filter(found => {
        found.starts_with("a") and found.trim_start_chars("a") is "" | "b" | "c"
      })

      expect words_in(text) == expected
    }
  }
}

test "the trail says where each note was passed" {
  var trail = Trail {}
  expect word.find("ba aaac a", 0, edit trail) == Span { start: 3, end: 7 }
  expect trail.end(0) == 6 and trail.end(1) == 7 and trail.value(1) == 8
}
