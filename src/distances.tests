import ./helpers { reading }

test "an amount keeps its places, and loses its commas" {
  expect reading("1,234,567.50 ft.") == "1234567.50 feet"
  expect reading("12 Chains 7links") == "12 chains; 7 links"
  expect reading("about .05 mile") == "0.05 miles"
  expect reading(each("one hundred (100) feet", "one hundred(100)feet")) == "100 feet"
}

test "an amount with commas is listed just when that's how its value is written" {
  set_time_limit(120s)
  size = each(3..=8)
  for code in 0..3.pow(size) {
    figures = List.filled_by(size, at => "07,"[code / 3.pow(at) % 3])
    if not figures.has(',') { continue }
    value = figures.replace(",", "").to_int() else continue
    expected = if value.with_commas().bytes == figures { ["{value} feet"] } else { [] }
    for amount in [figures, figures.replace("0", "O")] {
      found = helpers.checked_scan(concat([amount, " feet"]))
      expect found.calls.map(call => "{call.value}") == expected
    }
  }
}

test "letters in amounts are repaired" {
  expect reading("l,32O.5O feet") == "1320.50 feet 0>1 4>0 7>0"
  expect reading("the Old lot lO rods") == "10 rods 12>1 13>0"
  expect reading("ll l/2 poles") == "11.5 poles 0>1 1>1 3>1"
}

test "an amount in letters is found after a dash" {
  expect reading("thence—lO rods") == "10 rods 9>1 10>0"
  expect reading("thence—l 1/2 rods") == "1.5 rods 9>1"
}

test "a bearing's punctuation isn't part of the amount" {
  expect reading("N.45°E{each(".", ",", ".,", "")}120 feet") == "N 45°00'00\" E; 120 feet"
  expect reading("N 45° E,.5 chains") == "N 45°00'00\" E; 0.5 chains"
  expect reading("N.45°E.12 1/2 poles") == "N 45°00'00\" E; 12.5 poles"
  expect reading("N.45°E.l 1/2 poles") == "N 45°00'00\" E; 1.5 poles 8>1"
  expect reading("N.45°E.lO poles") == "N 45°00'00\" E; 10 poles 8>1 9>0"
}

test "words aren't distances" {
  text = each(
    "all rods",
    "a steel chain",
    "we'll chain it",
    "we’ll chain it",
    "Oft",
    "John O Miles",
    "TWO POLES",
    "(see note 5) links",
  )
  expect reading(text) == ""
}

test "a foot mark counts where a distance is expected" {
  expect reading("N 45°30' E{each(" ", ", ", ".", " a distance\nof ")}120.5{each("'", "’")} to")
    == "N 45°30'00\" E; 120.5 feet"
  expect reading("N 45° E 12 1/2'") == "N 45°00'00\" E; 12.5 feet"
}

test "a foot mark elsewhere isn't a distance" {
  expect reading("{each("N O W", "for", "U.S. 40 East;", "a distance for")} 120'") == ""
  expect reading("N 45° E {each("fork", "therefor", ")", "[", "/", "=")} 120'") == "N 45°00'00\" E"
  expect reading(each("a delta of 12° 30' 15\"", "N 45° 30' F", "the 1920's", "'Lot 5'")) == ""
  expect reading("N 45° E to a 6' fence") == "N 45°00'00\" E"
}

test "a hyphen after a unit doesn't join it to another word" {
  expect reading("120 feet-\nthence") == "120 feet"
  expect reading("12 perch-\n{each("", "established", "e", "\nes")}") == "12 perches"
  expect reading(each("12 ch-\nairs", "12 ch-\ns", "12 chain-\ns")) == "12 chains"
}

test "a unit or \"distance of\" that is broken in another way isn't read" {
  text = each(
    "12 f-\neet",
    "12 ro-\nd",
    "12 yd-\ns",
    "12 me-\nte-\nrs",
    "12 fe-\nettle",
    "a d-\nistance of 12'",
    "a dis-\ntances of 12'",
  )

  expect reading(text) == ""
}
