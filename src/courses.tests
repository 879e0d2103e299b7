import ./findings

// Gives each course's degrees, feet and problem.
fn traced(text: Str) -> Text {
  var tracer = Tracer.new(), found = List<Course>()
  for clue in clues.find(0, text, findings.scan(text, :hand)) {
    if tracer.read(clue) is some(course) { found.push(course) }
  }

  if tracer.end_file() is some(course) { found.push(course) }
  found.map(describe).join("; ")
}

fn describe(course: Course) -> Text {
  var cells = List<Text>()
  if course.bearing is some(bearing) { cells.push("{bearing.angle.degrees}°") }
  if course.length is some(length) { cells.push("{lengths.rounded(length)}") }
  if course.problem is some(problem) { cells.push(problem.message) }
  cells.join(" ")
}

test "a course runs to the next bearing, \"thence\" or tract" {
  expect traced("5 feet N 1 E 6 feet N 2 E 7 feet") == "1° 6.00; 2° 7.00"
  expect traced("N 1 E {each("beginning", "commencing")} 6 feet") == "1° no distance"
  expect traced("N 1 E thence 6 feet N 2 E") == "1° no distance; 2° no distance"
}

test "a \"thence\" with no bearing is a course" {
  expect traced("thence 5 feet; thence") == "no bearing; no bearing"
  expect traced("thence to the beginning N 1 E 5 feet") == "no bearing; 1° 5.00"
}

test "a tie is left out, whatever its problems" {
  expect traced("an oak bears{each(" ", "\n", ": ")}{each("N 1 E 5 feet", "N 95 E")}") == ""
  expect traced("N 1 E 5 feet {each("", "parallel to it ", "at angles\nto it ")}from it to") == ""
  expect traced("thence beginning N 1 E 5 feet from it") == "no bearing"
}

test "these aren't ties" {
  expect traced("it bears about N 1 E 5 feet") == "1° 5.00"
  expect traced("N 1 E 5 feet {each("", "parallel, ")}to a pin from it") == "1° 5.00"
  expect traced("thence as it bears N 1 E 5 feet from it") == "1° 5.00"
  expect traced("from it N 1 E 5 feet thence from it") == "1° 5.00; no bearing"
}

test "a tie beyond a \"to\" never gives its bearing or its length to a \"thence\"" {
  line = each("northerly 100 feet", "N 4S E 70 feet", "with the creek", "parallel to it", "")
  tie = each("an oak bears N 1 E 5 feet", "it bears due West 5 feet", "N 95 E 5 feet from an oak")
  expect traced("thence {line} to a post, {tie}") == "no bearing"
  expect traced("thence {line} to a post, {tie}; N 2 E 6 feet") == "no bearing; 2° 6.00"
  expect traced("thence by a chord; thence {line} to a post, {tie}") == "no bearing; no bearing"
}

test "the first bearing after a \"thence\" is no tie after a \"chord\", or with no \"to\"" {
  between = each("to it, whose chord", "CHO-\nRD to it", "parallel to it", "at angles to it")
  expect traced("thence {between} bears N 1 E 5 feet from it") == "1° 5.00"
  expect traced("thence to the left N 1 E 5 feet") == "1° 5.00"
}

fn length_in(text: Str) -> Text { copy traced("N 1 E {text}").trim_prefix("1° ") }

test length_in {
  "12 chains and 50 links"                      => "825.00"
  "25 feet 6 inch"                              => "25.50"
  "1 chain 99.99 links"                         => "131.99"
  "1 chain 100 links"                           => "several distances"
  "1 rod 25 links"                              => "several distances"
  "5 chains 2 rods 30 links"                    => "several distances"
  "12 chains; 50 links"                         => "several distances"
  "to a pin, a distance of 12 chains, 50 links" => "825.00"
  "5 feet to a pin 12 chains, 50 links off"     => "5.00"
  "1 foot"                                      => "1.00"
  "along a 50 foot 6 inches road 9 feet"        => "9.00"
  "along a 5S0 foot 6 inches road"              => "no distance"
  "parallel to the road 9 feet"                 => "9.00"
  "to a pin 9 feet"                             => "no distance"
  "9 feet to a pin 1S0 feet off"                => "9.00"
  "9 feet, 8 feet by 1S0 feet by 7 feet"        => "unclear distance"
  "9 feet, 1S0 inch"                            => "unclear distance"
  "to a pin, a distance of 9 rods and |0 links" => "unclear distance"
  "to a pin, a distance of twelve and 1/2 rods" => "unclear distance"
  "1,000,000 feet"                              => "1000000.00"
  "304,800 meters"                              => "1000000.00"
  "1,000,000 feet 1 inch"                       => "unclear distance"
  "9223372036854775807 miles"                   => "unclear distance"
  "200 miles (300 miles)"                       => "several distances"
}

test "a refused bearing is the first problem, and keeps its feet" {
  expect traced("N 95 E 5'") == "5.00 unclear bearing"
  expect traced("N 95 E {each("", "1S0 feet", "5 feet 5 feet", "200 miles")}") == "unclear bearing"
}
