// The slow and obvious way to find courses and tracts. It follows the rules in README.md on a whole
// text, in floats, and shares only the list of calls and refusals with the real code.
import ./calls { Bearing, Distance }
import ./findings
import ./phrases { Span }
import ./plain_report
import ./plain_words { has_only, lead, spellings, words }
import ./vocabulary { Unit }

// A call, listed or refused. Its offset is that of its row or its warning.
data Item { span: Span, offset: Size, bearing: Bearing? = none, distance: Distance? = none }

data Course { offset: Size, bearing: Bearing? = none, feet: F64? = none, problem: Text }

type Deed { text: List<u8>, bearings: List<Item> = [], distances: List<Item> = [] }

fn Deed.of(original: [u8]) -> Deed {
  var deed = Deed { text: original.replace("\u{a0}", "  ").lower_ascii() }
  found = findings.scan(original, :hand)
  for call in found.calls {
    item = Item { span: call.span, offset: call.span.start }
    match call.value {
      :bearing(bearing) => deed.bearings.push(Item { ..item, bearing })
      :distance(distance) => deed.distances.push(Item { ..item, distance })
    }
  }

  for refusal in found.refusals {
    offset =
      plain_report.warning("", original, refusal).split(':').get(1)?.trim_prefix(" byte ").to_int()
    item = Item { span: refusal.span, offset: offset else panic("a warning has an offset") }
    if refusal.reason is :unclear_distance {
      deed.distances.push(item)
    } else {
      deed.bearings.push(item)
    }
  }

  deed.bearings.sort_by(item => item.span.end)
  deed.distances.sort_by(item => item.span.end)
  deed
}

const keywords = "beginning commencing thence bears from to parallel angles chord"

// Whether only these come between an offset and a distance. A refused one may start anywhere from
// its warning on, but not before a keyword or another call.
fn Deed.reaches(self, end: Size, item: Item, allowed: Str) -> Bool {
  if end >= item.span.end { return false }
  starts = List.filled_by(item.span.start - item.offset + 1, at => item.offset + at)
  if not starts.any(
    at => (at >= end or at == item.span.start) and has_only(@text, end, at, allowed)
  ) {
    return false
  }

  others = words(@text, keywords) + (@bearings + @distances).map(other => other.span)
  not others.any(other => end < other.end < item.span.end)
}

fn Deed.is_expected(self, item: Item) -> Bool {
  @bearings.any(bearing => @reaches(bearing.span.end, item, lead))
    or spellings(@text, "distance").any(word => spellings(@text, "of").any(of => {
      word.end <= of.start and has_only(@text, word.end, of.start) and @reaches(of.end, item, lead)
    }))
}

fn Deed.singular(self, item: Item) -> Unit? {
  if spellings(@text, "foot").any(word => word.end == item.span.end) { return :feet }
  if spellings(@text, "inch").any(word => word.end == item.span.end) { :inches } else { none }
}

table feet_in(unit: Unit) -> (Int, Int) {
  :inches                     => (1, 12)
  :links                      => (66, 100)
  :feet                       => (1, 1)
  :varas                      => (25, 9)
  :yards                      => (3, 1)
  :meters                     => (10_000, 3048)
  :rods or :poles or :perches => (165, 10)
  :chains                     => (66, 1)
  :miles                      => (5280, 1)
}

fn as_fraction(distance: Distance) -> (i128, i128) {
  (feet, per) = feet_in(distance.unit)
  (i128(distance.amount.scaled) * feet, i128(per) * Int(10).pow(distance.amount.places))
}

fn is_less_than_one(distance: Distance, unit: Unit) -> Bool {
  (feet, per) = as_fraction(distance)
  feet * feet_in(unit).1 < per * feet_in(unit).0
}

// The feet and the problem of the course that has these distances.
fn Deed.length(self, items: [Item], first_to: Size) -> (F64?, Text) {
  var sums = List<F64>(), counts = false, is_unclear = false
  for index, item in items {
    before = items.get(index - 1)
    is_next = before is some(other) and @reaches(other.span.end, item, "and . ,")
    counts_alone = @is_expected(item) or (item.span.end <= first_to and @singular(item) is none)
    distance = item.distance else {
      counts = counts_alone or (is_next and counts)
      is_unclear = is_unclear or counts
      continue
    }

    feet = F64(as_fraction(distance).0) / F64(as_fraction(distance).1)
    larger = if before is some(other) { other.distance?.unit else @singular(other) } else { none }
    if is_next and larger is some(unit) and is_less_than_one(distance, unit) {
      if counts and not is_unclear { sums[sums.size - 1] += feet }
    } else {
      counts = counts_alone
      if counts { sums.push(feet) }
    }
  }

  if is_unclear or (sums is [only] and only > 1e6) { return (none, "unclear distance") }
  match sums {
    [] => (none, "no distance")
    [feet] => (feet, "")
    else => (none, "several distances")
  }
}

// The courses of the tract between these offsets.
fn Deed.courses(self, start: Size, end: Size) -> List<Course> {
  thences = words(@text, "thence").filter(word => start < word.end <= end)
  bearings = @bearings.filter(item => start < item.span.end <= end)
  starts = (thences + bearings.map(item => item.span)).sorted_by(span => span.start)
  ignored = words(@text, "parallel angles")
  tos = words(@text, "to").filter(
    to => not ignored.any(word => word.end <= to.start and has_only(@text, word.end, to.start))
  )

  var found = List<Course>()
  for index, span in starts {
    next = starts.get(index + 1)
    item = bearings.first_where(bearing => bearing.span == span) else {
      if next is not some(following) or thences.has(following) {
        found.push(Course { offset: span.start, problem: "no bearing" })
      }

      continue
    }

    course_end = next?.start else end
    first_to = tos.first_where(to => span.end <= to.start < course_end)?.start else course_end
    is_tie = words(@text, "bears")
        .any(word => word.end <= span.start and has_only(@text, word.end, span.start, lead))
      or words(@text, "from").any(word => span.end <= word.start < first_to)
    if is_tie {
      some(thence) = starts.get(index - 1) else continue
      if not thences.has(thence) { continue }
      if tos.any(to => thence.end < to.end < span.end)
          and not words(@text, "chord").any(chord => thence.end < chord.end < span.end) {
        found.push(Course { offset: thence.start, problem: "no bearing" })
        continue
      }
    }

    (feet, problem) =
      @length(@distances.filter(other => span.end < other.span.end <= course_end), first_to)
    found.push(Course {
      offset: item.offset,
      bearing: item.bearing,
      feet,
      problem: if item.bearing is none { "unclear bearing" } else { problem },
    })
  }

  found
}

fn Deed.tracts(self) -> List<List<Course>> {
  var bounds: List<Size> = [0]
  for word in words(@text, "beginning commencing") { bounds.push(word.start) }
  bounds.push(@text.size)
  List
    .filled_by(bounds.size - 1, at => @courses(bounds[at], bounds[at + 1]))
    .filter(tract => tract.size > 0)
}

// The start, and the end of each course before the first problem, as north and east.
fn corners(tract: [Course]) -> List<(F64, F64)> {
  var found: List<(F64, F64)> = [(0.0, 0.0)]
  for index, course in tract {
    (some(bearing), some(feet)) = (course.bearing, course.feet) else break
    angle = F64(bearing.angle.degrees)
      + F64(bearing.angle.minutes) / 60.0
      + F64(bearing.angle.seconds) / 3600.0
    azimuth = match (bearing.meridian, bearing.side) {
      (:north, :east) => angle
      (:south, :east) => 180.0 - angle
      (:south, :west) => 180.0 + angle
      (:north, :west) => 360.0 - angle
    }

    found.push(
      (
        found[index].0 + feet * azimuth.to_radians().cos(),
        found[index].1 + feet * azimuth.to_radians().sin(),
      )
    )
  }

  found
}

// A half may round either way, so a figure is right if it's within a half of its last place.
fn expect_figure(cell: Str, expected: F64?, places: Int = 2) {
  value = expected else {
    expect cell == ""
    return
  }

  printed = cell.to_float() else panic("\"{cell}\" isn't a number")
  expect cell == printed.to_fixed(places) and not (printed == 0.0 and cell.starts_with("-"))
  expect (printed - value).abs() <= 0.500_01 / F64(10).powi(places) + value.abs() * 1e-13
}

// The cells of each row. Only a bearing is quoted, and it has no comma.
fn cells_of(rows: Str) -> List<List<Str>> { rows.lines().map(row => row.split(',').list()) }

pub fn expect_courses(text: [u8], rows: Str) {
  printed = cells_of(rows)
  var count = 0
  for number, tract in Deed.of(text).tracts() {
    for index, course in tract {
      cells = printed[count]
      count += 1
      bearing = course.bearing.map(listed => "\"" + "{listed}".replace("\"", "\"\"") + "\"") else ""
      expect cells[1..4].join(",") == "{number + 1},{course.offset},{bearing}"
      expect_figure(cells[4], course.feet)
      expect_figure(cells[5], corners(tract).get(index + 1)?.0)
      expect_figure(cells[6], corners(tract).get(index + 1)?.1)
      expect cells[7..].join(",") == course.problem
    }
  }

  expect printed.size == count
}

pub fn expect_tracts(text: [u8], rows: Str) {
  (printed, tracts) = (cells_of(rows), Deed.of(text).tracts())
  expect printed.size == tracts.size
  for number, tract in tracts {
    (cells, problems) = (printed[number], tract.count(course => course.problem != ""))
    expect cells[1..5].join(",") == "{number + 1},{tract[0].offset},{tract.size},{problems}"
    if problems > 0 {
      expect cells[5..].join(",") == ",,,"
      continue
    }

    points = corners(tract)
    var twice_area = 0.0
    for index, (north, east) in points {
      next = points[(index + 1) % points.size]
      twice_area += east * next.0 - north * next.1
    }

    expect_figure(cells[5], tract.sum(course => course.feet else panic("it has no problem")))
    expect_figure(cells[6], points[tract.size].0.hypot(points[tract.size].1))
    expect_figure(cells[8], twice_area.abs() / 2.0 / 43_560.0, places: 3)
    (perimeter, gap) = (hundredths(cells[5]), hundredths(cells[6]))
    expect cells[7] == if gap == 0 { "" } else { "{perimeter / gap}" }
  }
}

fn hundredths(cell: Str) -> Int { cell.replace(".", "").to_int() else panic("it's a figure") }
