// Plots a tract's courses end to end, and works out how well they close.
import ./calls { Bearing }
import ./courses { Course }
import ./lengths { Length, Rounded }

const square_feet_per_acre = 43_560.0

// Only each step is rounded, to a grain, so errors don't build up in a long tract.
pub data Point { north: Length, east: Length }

pub type Tract {
  pub readonly number: Size,
  pub readonly offset: Size,
  pub readonly courses: Size = 0,
  pub readonly problems: Size = 0,
  traverse: Traverse? = Traverse {},  // It's dropped at the first problem.
}
  claim (@traverse is none) == (@problems > 0)

// The area is in square feet, and has a sign.
data Traverse { end: Point = Point { north: 0, east: 0 }, perimeter: Length = 0, area: F64 = 0.0 }

pub data Closure { perimeter: Rounded, gap: Rounded, acres: F64 }

pub fn Tract.new(number: Size, offset: Size) -> Tract { Tract { number, offset } }

// Returns where the course ends, unless it or an earlier one has a problem.
pub fn Tract.add(edit self, course: Course) -> Point? {
  claim @courses == old @courses + 1
    and @problems == old @problems + Int(course.problem is not none)
  claim (result is none) == (@problems > 0)

  @courses += 1
  Course { bearing: some(bearing), length: some(length), problem: none, .. } = course else {
    @problems += 1
    @traverse = none
    return none
  }

  edit traverse = @traverse else return none
  traverse.extend(bearing, length)
  traverse.end
}

fn Traverse.extend(edit self, bearing: Bearing, length: Length) {
  angle = bearing.angle
  radians = (F64(angle.degrees * 3600 + angle.minutes * 60 + angle.seconds) / 3600.0).to_radians()
  feet = lengths.in_feet(length)
  north = feet * radians.cos() * (if bearing.meridian is :north { 1.0 } else { -1.0 })
  east = feet * radians.sin() * (if bearing.side is :east { 1.0 } else { -1.0 })

  // This is the shoelace formula's term. That of the gap is 0, since it ends at the origin.
  @area += (lengths.in_feet(@end.east) * north - lengths.in_feet(@end.north) * east) / 2.0
  @end.north += lengths.of_feet(north)
  @end.east += lengths.of_feet(east)
  @perimeter += length
}

// Returns none if a course has a problem.
pub fn Tract.closure(self) -> Closure? {
  claim (result is none) == (@problems > 0)

  Traverse { end, perimeter, area } = try @traverse
  Closure {
    perimeter: lengths.rounded(perimeter),
    gap: lengths.rounded(
      lengths.of_feet(lengths.in_feet(end.north).hypot(lengths.in_feet(end.east)))
    ),
    acres: area.abs() / square_feet_per_acre,
  }
}

pub fn Closure.precision(self) -> Int? {
  if @gap.hundredths == 0 { none } else { @perimeter.hundredths / @gap.hundredths }
}
