// Follows a file's clues in order, and makes courses of them.
import ./calls { Bearing, Distance }
import ./clues { Clue, Gap, Keyword }
import ./lengths { Length }
import ./vocabulary { Unit }

pub table Problem   | message: Str {
  no_bearing        | "no bearing"
  unclear_bearing   | "unclear bearing"
  unclear_distance  | "unclear distance"
  no_distance       | "no distance"
  several_distances | "several distances"
}

pub data Course { offset: Size, bearing: Bearing?, length: Length?, problem: Problem? }
  where problem is not none or (bearing is not none and length is not none)

pub type Tracer { open: Open = :nothing, latest: Latest = :other }

// What has started and hasn't been given as a course. A "thence" is waiting for its bearing.
type Open = nothing | thence(Thence) | course(Draft)

// A "thence", and the words that came between it and its bearing.
data Thence { offset: Size, has_to: Bool = false, has_chord: Bool = false }

data Draft {
  offset: Size,
  bearing: Bearing?,
  thence: Thence?,
  is_tie: Bool,
  has_to: Bool = false,
  counted: Counted = :nothing,
}

// The distances that count so far.
type Counted = nothing | one(Length) | several | unclear

// The last clue, if it bears on the next one and nothing has come between to part them.
type Latest =
  | other
  | bears
  | parallel_or_angles
  | expects_distance
  | part(Unit?, counts: Bool)  // A distance, whose unit may not be known if it was refused.

pub fn Tracer.new() -> Tracer { Tracer {} }

pub fn starts_tract(clue: Clue) -> Bool { clue.kind is :word(:beginning | :commencing) }

// Returns the course that this clue ends. A tie gives none, or just its "thence".
pub fn Tracer.read(edit self, clue: Clue) -> Course? {
  // Each "thence" is owed a course of its own until it has had one, and none outlasts its tract.
  claim Int(result is not none) + Int(@open.is_owed())
    >= Int((old @open).is_owed()) + Int(clue.kind is :word(:thence))
  claim if starts_tract(clue) { @open is :nothing }

  // A course has only what was open, and none of that is left for another.
  claim if result is some(course) {
    (old @open).gives(course) and @open.length() is none and @open.bearing() == bearing_in(clue)
  }

  // Nothing comes into the open course but this clue's call, and that only once.
  claim @open.bearing() is none
    or @open.bearing()
      == if clue.kind is :bearing(_) { bearing_in(clue) } else { (old @open).bearing() }
  claim if @open.length() is some(length) {
    (length == (old @open).length() and clue.kind is not :bearing(_))
      or (clue.kind is :distance(some(distance), _)
        and length == ((old @open).length() else 0) + lengths.of(distance))
  }

  @latest = @latest.after(clue.gap)
  match clue.kind {
    :word(keyword) => return @read_word(keyword, clue.offset)
    :bearing(bearing) => return @read_bearing(bearing, clue.offset)
    :distance(distance, singular) => @read_distance(distance, singular)
    :end_of_piece => {}
  }

  none
}

// Returns the file's last course, and gets ready for another file.
pub fn Tracer.end_file(edit self) -> Course? {
  claim if result is some(course) { (old @open).gives(course) } else { not (old @open).is_owed() }
  claim self == Tracer.new()

  @latest = :other
  replace(edit @open, :nothing).finished()
}

spec fn Open.is_owed(self) -> Bool { self is :thence(_) | :course(Draft { thence: some(_), .. }) }

// A listed bearing and its offset.
spec fn Open.bearing(self) -> (Size, Bearing)? {
  if self is :course(Draft { offset, bearing: some(bearing), .. }) {
    (offset, bearing)
  } else {
    none
  }
}

spec fn bearing_in(clue: Clue) -> (Size, Bearing)? {
  if clue.kind is :bearing(some(bearing)) { (clue.offset, bearing) } else { none }
}

spec fn Open.length(self) -> Length? {
  if self is :course(Draft { counted: :one(length), .. }) { length } else { none }
}

spec fn Open.gives(self, course: Course) -> Bool {
  (if course.bearing is some(bearing) { @bearing() == (course.offset, bearing) })
    and (if course.length is some(length) { @length() == length })
}

fn Latest.after(self, gap: Gap) -> Latest {
  if gap.ends_in_distance_of { return :expects_distance }
  reaches_over = match self {
    :other => false
    :bears | :expects_distance => gap.is_lead
    :parallel_or_angles => gap.is_blank
    :part(_, _) => gap.is_link
  }

  if reaches_over { self } else { :other }
}

fn Tracer.read_word(edit self, keyword: Keyword, offset: Size) -> Course? {
  before = replace(edit @latest, :other)
  match keyword {
    :beginning | :commencing => return replace(edit @open, :nothing).finished()
    :thence => return replace(edit @open, :thence(Thence { offset })).finished()
    :bears => @latest = :bears
    :parallel | :angles => @latest = :parallel_or_angles
    :to => if before is not :parallel_or_angles {
      if edit @open is :thence(thence) { thence.has_to = true }
      if edit @open is :course(draft) { draft.has_to = true }
    }
    :chord => if edit @open is :thence(thence) { thence.has_chord = true }
    :from => if edit @open is :course(draft) and not draft.has_to { draft.is_tie = true }
  }

  none
}

fn Tracer.read_bearing(edit self, bearing: Bearing?, offset: Size) -> Course? {
  thence: Thence? = if @open is :thence(waiting) { waiting } else { none }
  draft = Draft { offset, bearing, thence, is_tie: @latest is :bears }
  @latest = :expects_distance
  ended = replace(edit @open, :course(draft))
  if thence is none { ended.finished() } else { none }
}

fn Tracer.read_distance(edit self, distance: Distance?, singular: Unit?) {
  length = distance.map(listed => lengths.of(listed))
  unit = distance?.unit else singular
  before = replace(edit @latest, :other)
  if edit @open is not :course(draft) { return }

  counts_alone = before is :expects_distance or (not draft.has_to and singular is none)
  if before is :part(some(larger), counts)
      and length is some(part)
      and part < lengths.of_unit(larger) {
    if counts and edit draft.counted is :one(sum) { sum += part }
    @latest = :part(unit, counts)
    return
  }

  counts = counts_alone or (length is none and before is :part(_, true))
  if counts { draft.counted = draft.counted.and_another(length) }
  @latest = :part(unit, counts)
}

fn Counted.and_another(self, length: Length?) -> Counted {
  listed = length else return :unclear
  match self {
    :nothing => :one(listed)
    :one(_) | :several => :several
    :unclear => :unclear
  }
}

fn Open.finished(self) -> Course? {
  match self {
    :nothing => none
    :thence(thence) => thence.with_no_bearing()
    :course(draft) => {
      if not draft.is_tie { return draft.finished() }

      // After a "to", the line has reached its corner, unless it's a curve "to the left".
      thence = try draft.thence
      if thence.has_to and not thence.has_chord {
        thence.with_no_bearing()
      } else {
        draft.finished()
      }
    }
  }
}

fn Thence.with_no_bearing(self) -> Course {
  Course { offset: @offset, bearing: none, length: none, problem: :no_bearing }
}

fn Draft.finished(self) -> Course {
  (length, problem): (Length?, Problem?) = match @counted {
    :one(length) if length <= lengths.million_feet => (length, none)
    :one(_) | :unclear => (none, :unclear_distance)
    :nothing => (none, :no_distance)
    :several => (none, :several_distances)
  }

  Course {
    offset: @offset,
    bearing: @bearing,
    length,
    problem: if @bearing is none { :unclear_bearing } else { problem },
  }
}
