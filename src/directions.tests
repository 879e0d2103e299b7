import ./helpers { checked_scan, reading }

const north = "N 00°00'00\" E"

// The text of each bearing that's listed.
fn bearings_in(text: Str) -> List<Text> {
  checked_scan(text).calls
    .filter(call => call.value is :bearing(_))
    .map(call => "{text[call.span.start..call.span.end]}")
}

test "each direction has its own bearing, in any case" {
  (word, bearing) = each(
    ("North", north),
    ("South", "S 00°00'00\" E"),
    ("East", "N 90°00'00\" E"),
    ("West", "N 90°00'00\" W"),
  )

  text = "{each("due", "thence")} {word} a distance of"
  expect reading(each(text, text.upper_ascii(), text.lower_ascii())) == bearing
}

test "a bearing covers its due, but not its thence" {
  gap = each(" ", ",", ", ", "\r\n\t", "\u{a0}")
  expect bearings_in("thence due{gap}West a distance of") == ["due{gap}West"]
  expect bearings_in("thence{gap}West a distance of") == ["West"]
}

test "a direction needs a whole due or thence, with only spaces and commas after it" {
  before = each("", "the ", "residue ", "whence ", "dues ", "due", "thence; ", "due-", "thence by ")
  expect reading("{before}North a distance of") == ""
}

test "a direction has to be spelled out, and whole" {
  expect reading("due {each("N", "N.", "northerly", "north-east", "Eastern", "Wes")} to it") == ""
}

test "along, with, parallel and to only count after due" {
  next = each(" ", ", ", " — (", ". for ") + each("along", "WITH", "parallel", "to")
  expect reading("due North{next} it") == north
  expect reading("thence North{next} it") == ""
}

test "no other words count" {
  next =
    each("", "of it", "together", "forto", "and to", "distance of", "a distance", "a distanceof")
  expect reading("{each("due", "thence")} North {next}") == ""
}

test "any of the words may be broken" {
  text = each(
    "th-\nence North a dis-\ntance of",
    "then-\r\n  ce Nor-\nth a distance of",
    "due No-\nrth al-\nong",
    "due North wi-\nth",
    "due North paral-\nlel",
  )

  expect reading(text) == north
}

test "a distance is expected after a direction" {
  expect reading("due North, a distance of 12'") == "{north}; 12 feet"
}

test "a distance may come next, past what may come after any bearing" {
  gap = each("", " ", "\n", ".", ",", ", ", "; ", ": ", " - ", " — ", " for ", " (")
  expect reading("{each("due", "thence")} North{gap}330 feet") == "{north}; 330 feet"
}

test "a distance is read after a direction as after any bearing" {
  distance = each(
    "660'",
    "(100) feet",
    "1/2 mile",
    "12 and ½ rods",
    ".5 chains",
    "12 chains 50 links",
    "1S0 feet",
    "S0 feet",
    "|20 feet",
    "1|0 feet",
    "1 320 feet",
    "10-20 rods",
    ". 5 chains",
    "twelve and 1/2 rods",
    "25 ft. 6 in.",
    "1e0 feet",
  )

  expect reading("thence North {distance}") == reading("N 0° E {distance}")
  expect reading("thence East 120'.50") == reading("N 90° E 120'.50")
}

test "a direction is no bearing if anything else is before the distance" {
  rest = each(
    " about 5 rods",
    " and 5 rods",
    ") 5 rods",
    " one hundred (100) feet",
    " 4S° East 100 feet",
    " 45°30' 100 feet",
    "-east,150 feet",
    " ea-\nst,150 feet",
    " 5 1/2 acres",
    " all rods",
    "; N 4 E 5 rods",
    " N 95 E 5 rods",
    "; thence 5 rods",
    " x |20 feet",
  )

  expect checked_scan("thence North{rest}") == checked_scan("whence North{rest}")
}

test "a distance serves only the direction that's just before it" {
  text = "thence North{each("; ", ",", " 1")}due,East,1 5 feet"
  expect bearings_in(text) == ["due,East"]
}

test "a bearing with an angle keeps its reading, listed or refused" {
  bearing = each("North 45° East", "South 45' E", "North 95 30' W", "South 45 de grees West")
  expect checked_scan("due {bearing} 5 rods") == checked_scan("the {bearing} 5 rods")
}

test "no misread character makes a direction of an angle that has a minute mark" {
  (meridian, minute) = (each("North", "South"), each("'", "’", "′"))
  for byte in u8('!')..=u8('~') {
    for angle in ["45_30'15\"", "45'_0'15\"", "45'3_'15\"", "4_d30'15\""] {
      damaged = angle.replace("'", minute).replace("_", "{Char(byte)}")
      expect not bearings_in("thence {meridian} {damaged} East 100 feet").has(meridian)
    }
  }
}

test "a foot mark is only doubted after \"thence North\" and \"thence South\"" {
  distance = each("10' 6\"", "120'.50", "1S0'", "1 320'", "45'|0'", "660',5")
  for opening in ["thence East", "thence West", "due North", "thence due South"] {
    expect bearings_in("{opening} {distance}") == [opening.trim_prefix("thence ")]
  }

  for opening in ["thence North", "THENCE, south"] { expect reading("{opening} {distance}") == "" }
}

test "a sound foot mark makes a bearing if its word has no more digits" {
  expect reading("thence North 660'{each("", ";", " 5", "\n5", "\u{a0}5", ",along", ";Old")}")
    == "{north}; 660 feet"
}
