// Writes the rows of `courses` and `tracts`. A course or a tract may run over many pieces, so this
// is given all of the clues in order.
import ./call_rows
import ./clues { Clue }
import ./courses { Course, Tracer }
import ./lengths { Length }
import ./tracts { Point, Tract }

// What a command has a row for.
pub table Subject | header: Str {
  calls           | call_rows.header
  courses         | "file,tract,offset,bearing,feet,north,east,problem\n"
  tracts          | "file,tract,offset,courses,problems,perimeter,gap,precision,acres\n"
}

// A tract is only numbered once it has a course.
pub type Survey {
  subject: Subject,
  tracer: Tracer = Tracer.new(),
  tract: Tract? = none,
  tracts_in_file: Size = 0,
}

pub fn Survey.new(subject: Subject) -> Survey { Survey { subject } }

// Adds the rows of what these clues bring to an end.
pub fn Survey.read(edit self, file_name: Str, found: [Clue], edit rows: Text) {
  lead = call_rows.first_cell(file_name)
  for clue in found {
    if @tracer.read(clue) is some(course) { @add(lead, course, edit rows) }
    if courses.starts_tract(clue) { @end_tract(lead, edit rows) }
  }
}

pub fn Survey.end_file(edit self, file_name: Str, edit rows: Text) {
  lead = call_rows.first_cell(file_name)
  if @tracer.end_file() is some(course) { @add(lead, course, edit rows) }
  @end_tract(lead, edit rows)
  @tracts_in_file = 0
}

fn Survey.add(edit self, lead: Str, course: Course, edit rows: Text) {
  if @tract is none { @tracts_in_file += 1 }
  var tract = @tract else Tract(@tracts_in_file, course.offset)
  end = tract.add(course)
  if @subject is :courses { rows.add(course_row(lead, tract.number, course, end)) }
  @tract = tract
}

fn Survey.end_tract(edit self, lead: Str, edit rows: Text) {
  if @tract.take() is some(tract) and @subject is :tracts { rows.add(tract_row(lead, tract)) }
}

// `lead` is the first cell with its comma.
fn course_row(lead: Str, tract: Size, course: Course, end: Point?) -> Text {
  bearing = course.bearing.map(listed => "\"{"{listed}".replace("\"", "\"\"")}\"") else ""
  figures = "{feet_cell(course.length)},{feet_cell(end?.north)},{feet_cell(end?.east)}"
  "{lead}{tract},{course.offset},{bearing},{figures},{course.problem?.message else ""}\n"
}

fn feet_cell(length: Length?) -> Text { length.map(known => "{lengths.rounded(known)}") else "" }

fn tract_row(lead: Str, tract: Tract) -> Text {
  counts = "{lead}{tract.number},{tract.offset},{tract.courses},{tract.problems}"
  closure = tract.closure() else return "{counts},,,,\n"
  precision = closure.precision().map(ratio => "{ratio}") else ""
  "{counts},{closure.perimeter},{closure.gap},{precision},{closure.acres.to_fixed(3)}\n"
}
