import ./calls { Angle }
import ./courses { Problem }
import ./vocabulary { Meridian, Side }

fn leg(meridian: Meridian, degrees: Int, side: Side, feet: F64) -> Course {
  bearing = Bearing.checked(meridian, Angle { degrees, minutes: 0, seconds: 0 }, side)
  Course { offset: 0, bearing, length: lengths.of_feet(feet), problem: none }
}

fn figures(legs: [Course]) -> Text {
  var tract = Tract(1, 0)
  for course in legs { _ = tract.add(course) }
  closure = tract.closure() else return "none"
  "{closure.perimeter} {closure.gap} {closure.precision() else -1} {closure.acres.to_fixed(3)}"
}

test "a tract has the same area either way round, with its gap closed" {
  (up, across) = (leg(:north, 0, :east, 660.0), leg(:south, 90, :west, 880.0))
  expect figures(each([up, across], [across, up])) == "1540.00 1100.00 1 6.667"
}

test "precision is worked out from the printed figures" {
  out = leg(:north, 30, :east, 100.0)
  expect figures([out, leg(:south, 30, :west, 100.004)]) == "200.00 0.00 -1 0.000"
  expect figures([out, leg(:south, 30, :west, 100.006)]) == "200.01 0.01 20001 0.000"
}

test "minutes and seconds turn a course" {
  bearing = Bearing.checked(:south, Angle { degrees: 12, minutes: 45, seconds: 30 }, :west)
  var tract = Tract(1, 0)
  end = tract.add(Course { ..leg(:north, 0, :east, 10_000.0), bearing }) else panic("it's sound")
  expect "{lengths.rounded(end.north)} {lengths.rounded(end.east)}" == "-9753.10 -2208.39"
}

test "nothing is plotted from the first problem on" {
  sound = leg(:north, 5, :east, 10.0)
  var tract = Tract(1, 0)
  expect tract.add(sound) is not none
  expect tract.add(Course { ..sound, problem: each(Problem.all) }) is none
  expect tract.add(sound) is none
  expect (tract.courses, tract.problems) == (3, 1) and tract.closure() is none
}
