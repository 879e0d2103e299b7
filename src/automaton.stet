// Compiles a pattern to a table of states, and matches text with it. It knows nothing of deeds.
//
// A pattern also matches the byte before a phrase and the byte after it, which is how it says what
// a phrase may touch. Beyond each end of the text there's taken to be a space.

pub type Pattern =
  | one_of(List<u8>)  // one of these bytes
  | run_of(List<u8>)  // any number of them, or none
  | sequence(List<Pattern>)
  | choice(List<Pattern>)
  | optional(Pattern)
  | note(Note)  // no bytes, but a match records that it passed here
  | commit      // no bytes, but once a search has passed here, no shorter match counts

// Only one note can be passed after any one byte.
pub data Note { slot: u8, value: u8 } where slot != no_slot

// For each slot, the offset where a match last passed one of its notes, and the state there.
pub type Trail { ends: [Size; 256] = [0; 256], states: [State; 256] = [0; 256] }

pub fn Trail.new() -> Trail { Trail {} }
pub inline fn Trail.clear(edit self, slot_count: u8) { @ends[..slot_count].fill(0) }
pub inline fn Trail.end(self, slot: u8) -> Size { @ends[slot] }

// A state is the offset of its row in the table. The row has the slot and the value of the state's
// note, whether a match has just ended, whether one ended earlier, and then the next state for each
// class of bytes.
pub type State = u16

const slot_column = 0
const value_column = 1
const is_match_column = 2
const had_match_column = 3
const first_class_column = 4
const no_slot: u8 = 255

// There's room for any state and column, so that lookups need no bounds checks.
const table_size = (1 << 16) + 256
const dead: State = 0

// In the states after `dead` and up to `accepted`, there's been a match and can be no longer one.
pub type Automaton { columns: [u8; 256], table: [u16; table_size], accepted: State, start: State }

// A place in a pattern, with the bytes that it takes and the places that can come after it.
data Place { bytes: List<u8> = [], next: List<Size> = [], note: Note? = none }

// These places take no bytes. They only tell the states that have them from the others.
const final_place: Size = 0
const after_match_place: Size = 1
const commit_place: Size = 2

// Adds a pattern's places, given those that come after it, and returns the ones that it starts at.
fn add_places(edit places: List<Place>, pattern: Pattern, after: [Size]) -> List<Size> {
  place = places.size
  match pattern {
    :one_of(bytes) => {
      places.push(Place { bytes, next: copy after })
      [place]
    }
    :run_of(bytes) => {
      places.push(Place { bytes, next: [place] + after })
      [place] + after
    }
    :note(note) => {
      places.push(Place { note })
      [place] + after
    }
    :commit => [commit_place] + after
    :optional(inner) => add_places(edit places, inner, after) + after
    :choice(options) => options.flat_map(option => add_places(edit places, option, after))
    :sequence(items) => {
      var first = copy after
      for item in reverse items { first = add_places(edit places, item, first) }
      first
    }
  }
}

// Puts bytes that no place tells apart in one class. Returns each byte's class, and a byte of each.
fn byte_classes(places: [Place]) -> (List<Size>, List<u8>) {
  var takers = List.filled(256, List<Size>())
  for index, place in places {
    for byte in place.bytes { takers[byte].push(index) }
  }

  var known = Map<List<Size>, Size>(), classes = List<Size>(), samples = List<u8>()
  for byte in 0..256 {
    class = known.get_or_insert(takers[byte], samples.size)
    if class == samples.size { samples.push(u8(byte)) }
    classes.push(class)
  }

  (classes, samples)
}

// This is the subset construction: each state stands for the places that a match could be at.
pub fn compile(pattern: Pattern) -> Automaton {
  var places: List<Place> = [Place {}, Place {}, Place {}]
  first = in_order(add_places(edit places, pattern, [final_place]))
  (classes, samples) = byte_classes(places)
  width = first_class_column + samples.size

  var subsets: List<List<Size>> = [[], [after_match_place], [final_place], first]
  var rows = Map.of_pairs(List.filled_by(subsets.size, row => (subsets[row], row)))
  var table = [dead; table_size], row = 0
  while row < subsets.size {
    subset = subsets[row]
    note = only_note(subset, places)
    table[row * width + slot_column] = if note is some(known) { known.slot } else { no_slot }
    table[row * width + value_column] = note?.value else 0
    table[row * width + is_match_column] = u16(Int(subset.has(final_place)))
    table[row * width + had_match_column] = u16(Int(subset.has(after_match_place)))

    for class, byte in samples {
      next = advance(subset, places, byte)
      next_row = rows.get_or_insert(next, subsets.size)
      if next_row == subsets.size { subsets.push(next) }
      table[row * width + first_class_column + class] =
        State.of(next_row * width) else panic("the pattern has too many states")
    }

    row += 1
  }

  var columns = [u8(0); 256]
  for byte, class in classes { columns[byte] = u8(first_class_column + class) }
  Automaton { columns, table, accepted: State(2 * width), start: State(3 * width) }
}

// A match is remembered while a longer one is looked for, unless the search commits to that.
fn advance(subset: [Size], places: [Place], byte: u8) -> List<Size> {
  var next = List<Size>()
  for place in subset {
    if places[place].bytes.has(byte) { next.extend(places[place].next) }
  }

  has_matched = subset.has(final_place) or subset.has(after_match_place)
  if has_matched and not next.has(final_place) and not next.has(commit_place) {
    next.push(after_match_place)
  }

  in_order(next)
}

fn in_order(take subset: List<Size>) -> List<Size> {
  subset.sort()
  subset.dedup()
  subset
}

fn only_note(subset: [Size], places: [Place]) -> Note? {
  notes = subset.filter_map(place => places[place].note)
  first = try notes.first()
  if notes.any(note => note != first) { panic("the pattern has two notes after one byte") }
  first
}

inline fn Automaton.step(self, state: State, byte: u8) -> State {
  @table[Int(state) + @columns[byte]]
}

pub inline fn Automaton.is_match(self, state: State) -> Bool {
  @table[Int(state) + is_match_column] != 0
}

// The value of the latest note that was passed for this slot.
pub inline fn Automaton.value(self, trail: Trail, slot: u8) -> u8 { @value_in(trail.states[slot]) }

inline fn Automaton.value_in(self, state: State) -> u8 {
  u8.wrap(@table[Int(state) + value_column])
}

inline fn Automaton.pass(self, state: State, offset: Size, edit trail: Trail) {
  slot = u8.wrap(@table[Int(state) + slot_column])
  trail.ends[slot] = offset
  trail.states[slot] = state
}

// Returns the end of the longest phrase that starts here, and adds its notes to the trail. Notes of
// earlier phrases, and of other ways that this one might have gone, can be there too.
pub fn Automaton.match_at(self, text: [u8], start: Size, edit trail: Trail) -> Size? {
  end = try @end_of_phrase(text, start, (_, _) => {})
  _ = @end_of_phrase(text[..end], start, (state, offset) => @pass(state, offset, edit trail))
  end
}

// Like `match_at` from a window's second byte, but in one pass. It also returns none if the phrase
// doesn't plainly end in the window. The offsets are the window's, so clear the trail first.
pub inline fn Automaton.match_in(self, window: [u8], edit trail: Trail) -> Size? {
  var state = @step(@start, window[0])
  for at in 1..window.size {
    state = @step(state, window[at])
    if state <= @accepted {
      return if state == @accepted { at } else { none }
    }

    @pass(state, at + 1, edit trail)
  }

  none
}

// The state after these bytes, the first of which is the one before a phrase.
pub fn Automaton.state_after(self, bytes: [u8]) -> State {
  var state = @start
  for byte in bytes { state = @step(state, byte) }
  state
}

// Goes on from a state. If a phrase plainly ends in the window, returns where, and the value of the
// note at its end.
pub inline fn Automaton.finish_in(self, from: State, window: [u8]) -> (Size, u8)? {
  var state = from
  for at, byte in window {
    next = @step(state, byte)
    if next <= @accepted {
      return if next == @accepted { (at, @value_in(state)) } else { none }
    }

    state = next
  }

  none
}

// Passes each state to `visit`, with the offset after the byte that led to it.
inline fn Automaton.end_of_phrase(self, text: [u8], start: Size, visit: fn(State, Size)) -> Size? {
  var state = @step(@start, if start == 0 { ' ' } else { text[start - 1] })
  var end = start
  for at in start..text.size {
    state = @step(state, text[at])
    if @is_match(state) { end = at }
    if state <= @accepted {
      return if state == dead { none } else { end }
    }

    visit(state, at + 1)
  }

  state = @step(state, ' ')
  if @is_match(state) { return text.size }
  if @table[Int(state) + had_match_column] != 0 { end } else { none }
}
