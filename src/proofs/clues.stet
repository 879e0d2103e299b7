// What the claims about clues need.
part of clues

// The listed call that a clue stands for, if any, and its offset in the piece.
spec fn listed_at(offset: Int, kind: Kind) -> (Int, Value)? {
  match kind {
    :bearing(some(bearing)) => (offset, Value.bearing(bearing))
    :distance(some(distance), _) => (offset, Value.distance(distance))
    else => none
  }
}

spec fn calls_in(sightings: [Sighting]) -> [(Int, Value)?] {
  sightings
    .map(sighting => listed_at(sighting.offset, sighting.kind))
    .filter(call => call is not none)
}

proof fn same_calls(clues: [Clue], sightings: [Sighting], origin: Int) {
  require clues.size == sightings.size
  require every at, clue in clues {
    clue.offset == origin + sightings[at].offset and clue.kind == sightings[at].kind
  }

  claim clues
      .map(clue => listed_at(clue.offset - origin, clue.kind))
      .filter(call => call is not none)
    == calls_in(sightings)

  if clues.size > 0 {
    same_calls(clues[..clues.size - 1], sightings[..sightings.size - 1], origin)
  }
}
