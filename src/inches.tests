import ./helpers { reading }

test "feet and inches in marks are refused, and not cut short" {
  expect reading("a distance of 10'{each("6\"", " 6\"", "-6”", "6", "'")}") == "unclear distance"
}

test "a foot mark isn't listed without the inches or the decimals after it" {
  expect reading("a distance of {each("10' 6½\"", "10' 6''", "10' 6 in.", "10’’", "120'.50")}")
    == "unclear distance"
}

const foot_marks: List<Text> = ["'", "’", "′"]
const foot_words: List<Text> = [" feet", " Foot", " ft", " ft.", " FEET.", " fe-\net"]
const inch_marks: List<Text> = ["\"", "”", "“", "\u{2033}", "''", "’’", "′′", "'’", " \""]
const inch_words: List<Text> = [" in.", "in", " INS"]

const inch_amounts: List<Text> = [
  "6", "1O", "6.5", "6½", "6 ½", "6 1/2", "6-l/2", "½", "3/4", "6\n3/4",
]

test "however feet and inches are written, the feet aren't listed alone" {
  foot = each(foot_marks + foot_words)
  for inch in inch_marks + inch_words {
    for gap in ["", " ", "-", "\r\n", " - "] {
      for inches in inch_amounts {
        // The 6' of "10 feet6''" is a damaged amount too, with a warning of its own.
        touches_word = foot_words.has(foot) and gap == "" and inches != "½"
        is_damaged = touches_word
          and (not foot.ends_with(".") or inches.bytes.find_in(angle_gap) is not none)
          and foot_marks.any(mark => inch.starts_with(mark))
        expect reading("N 45° E 10{foot}{gap}{inches}{inch} to")
          == "N 45°00'00\" E" + "; unclear distance".repeat(1 + Int(is_damaged))
      }
    }
  }
}

test "a foot mark isn't listed without a second mark or the decimals after it" {
  expect reading("a distance of 10{each(foot_marks)}{each("'", "’", "′", ".5", ".O5")}")
    == "unclear distance"
}

test "a comma parts feet from inches in a mark, but not from those in a word" {
  feet = "a distance of 10{each(foot_marks + foot_words)}{each(",", ", ", " ,\r\n")}"
  for inches in inch_amounts {
    for inch in inch_words {
      expect reading("{feet}{inches}{inch} to") == "unclear distance"
    }

    for inch in inch_marks { expect reading("{feet}{inches}{inch} pipe") == "10 feet" }
  }
}

test "only feet are refused for the inches after them, and that's so wherever they stand" {
  inches = each("6 in.", "6\"")
  expect reading("along the wall 25{each(" feet", "ft")} {inches}") == "unclear distance"
  expect reading("along the wall 25 rods {inches}") == "25 rods"
}

test "what isn't inches may follow feet in a word" {
  rest = each("\"", "'", ".50", "5", " \"Old Road\"", " in all", ", in all", " lin.", ". 5 into")
  expect reading("a distance of 120 feet{rest}") == "120 feet"
}

test "what isn't inches may follow a foot mark" {
  rest = each(
    "\"",
    " \"Old Road\"",
    ", 1/2\" pipe",
    ". 2\" pipe",
    " in all",
    " lin.",
    ".lying",
    " 5 into",
  )
  expect reading("a distance of 120'{rest}") == "120 feet"
}
