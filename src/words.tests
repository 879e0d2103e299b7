import ./plain_words

const scraps: List<Text> = [
  "north", "NOR-\nTH", "no-\r\n rth", "n-\north", "th", "x", "1", " ", "-\n",
]

test "each search finds a word just where the plain version does" {
  text = (each(scraps) + each(scraps) + each(scraps)).bytes
  spelled = plain_words.spellings(text.lower_ascii(), "north")
  alone = plain_words.words(text.lower_ascii(), "north")
  for at in 0..=text.size {
    expect word_end(text, at, "north") == alone.first_where(word => word.start == at)?.end
    expect word_start(text, at, "north") == alone.first_where(word => word.end == at)?.start
    expect ends_with_word(text, at, "north") == spelled.any(word => word.end == at)
  }
}

fn number_start(text: Str) -> Size? { last_word_start(text, text.size, vocabulary.number_words) }

test number_start {
  "a Twelve"     => 2
  "5four-\nteen" => 1
  "a stone"      => none
  "atwel-\nve"   => 1
  "twelve "      => none
}
