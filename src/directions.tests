import ./helpers { checked_scan, reading }

const north = "N 00°00'00\" E"

// The text of each bearing that's listed.
fn bearings_in(text: Str) -> List<Text> {
  checked_scan(text).calls
    .filter(call => call.value is :bearing(_))
    .map(call => "{text[call.span.start..call.span.end]}")
}

test "each direction has its own bearing, in any case" {
  (word, bearing) = each(
    ("North", north),
    ("South", "S 00°00'00\" E"),
    ("East", "N 90°00'00\" E"),
    ("West", "N 90°00'00\" W"),
  )

  text = "{each("due", "thence")} {word} a distance of"
  expect reading(each(text, text.upper_ascii(), text.lower_ascii())) == bearing
}

test "a bearing covers its due, but not its thence" {
  gap = each(" ", ",", ", ", "\r\n\t", "\u{a0}")
  expect bearings_in("thence due{gap}West a distance of") == ["due{gap}West"]
  expect bearings_in("thence{gap}West a distance of") == ["West"]
}

test "a direction needs a whole due or thence, with only spaces and commas after it" {
  before = each("", "the ", "residue ", "whence ", "dues ", "due", "thence; ", "due-", "thence by ")
  expect reading("{before}North a distance of") == ""
}

test "a direction has to be spelled out, and whole" {
  expect reading("due {each("N", "N.", "northerly", "north-east", "Eastern", "Wes")} to it") == ""
}

test "along, with, parallel and to only count after due" {
  next = each(" ", ", ", " — (", ". for ") + each("along", "WITH", "parallel", "to")
  expect reading("due North{next} it") == north
  expect reading("thence North{next} it") == ""
}

test "no other words count" {
  next =
    each("", "of it", "together", "forto", "and to", "distance of", "a distance", "a distanceof")
  expect reading("{each("due", "thence")} North {next}") == ""
}

test "any of the words may be broken" {
  text = each(
    "th-\nence North a dis-\ntance of",
    "then-\r\n  ce Nor-\nth a distance of",
    "due No-\nrth al-\nong",
    "due North wi-\nth",
    "due North paral-\nlel",
  )

  expect reading(text) == north
}

test "a distance is expected after a direction" {
  expect reading("due North, a distance of 12'") == "{north}; 12 feet"
}
