fn clues_of(text: [u8]) -> List<Clue> { find(1000, text, findings.scan(text, :hand)) }

fn described(text: Str) -> Text {
  clues_of(text)
    .filter_map(clue => match clue.kind {
      :word(keyword) => keyword.name
      :bearing(_) => "bearing@{clue.offset}"
      :distance(_, singular) => singular?.name else "distance"
      :end_of_piece => none
    })
    .join(" ")
}

test described {
  "Thence N 4 E 5 feet TO N 95 E 1S0 rods"  => "thence bearing@1007 distance to bearing@1023 distance"
  "thenceforth whence into tow beginnings"  => ""
  "to,from(bears)5angles"                   => "to from bears angles"
  "5 feet-\nthence-\nN 4 E"                 => "distance thence bearing@1016"
  "thence,twelve and 1/2 rods"              => "thence distance"
  "thence:N 95 E"                           => "thence bearing@1000"
  "a 5 foot, a 6 INCH, a 1S0 fo-\not"       => "feet inches feet"
  "a 5 in-\r\n ch, 6 inch-\nes, 7 ft, 8 ch" => "inches distance distance distance"
}

test "a keyword may have one break, with two letters or more on each side" {
  word = each(Keyword.all).name
  for split in 1..word.size {
    for word_break in ["-\n", "-\r\n\t "] {
      broken = word[..split] + word_break + word[split..].upper_ascii()
      expect described(broken) == if 2 <= split <= word.size - 2 { word } else { "" }
      expect described(broken + "x") == "" and described("x" + broken) == ""
    }
  }
}

// What holds of the gap before the last call.
fn gap_in(text: Str) -> Text {
  gap = clues_of(text).last_items(2)[0].gap
  facts = [
    (gap.is_blank, "blank"),
    (gap.is_lead, "lead"),
    (gap.is_link, "link"),
    (gap.ends_in_distance_of, "distance of"),
  ]

  facts.filter(fact => fact.0).map(fact => fact.1).join(" ")
}

test gap_in {
  "1 rod \r\n\t5 links"             => "blank lead link"
  "1 rod., 5 links"                 => "lead link"
  "1 rod, AND and 5 links"          => "link"
  "1 rod andand 5 links"            => ""
  "1 rod; for (— 5 links"           => "lead"
  "1 rod, a dis-\ntance of: 5 rods" => "distance of"
  "1 rod and |5 links"              => "link"
  "1 rod and 10-20 feet"            => "link"
  "a distance of |20 feet"          => "distance of"
  "a distance of,!5 inch"           => "distance of"
  "a distance of:1S0 feet"          => "distance of"
}
