// These tests are made from the table itself, so they reach every entry of it, where samples and
// random damage only reach those that someone thought of.
import sim
import ./automaton { State }
import ./hand_scanner { HandScanner }
import ./helpers

const all_bytes = bytes_where(_ => true)

// The bytes that can come next in a phrase, grouped by the state that they lead to.
fn ways_on(routes: Map<State, Route>, before: [u8]) -> List<List<u8>> {
  all_bytes
    .group_by(byte => machine.state_after(concat([before, [byte]])))
    .filter_map((state, bytes) => if routes.has(state) { bytes } else { none })
}

// For each state that a search goes on from, a shortest text that leads there, and one that leads
// from there to the end of a phrase.
data Route { before: List<u8>, after: List<u8> }

fn all_routes() -> Map<State, Route> {
  var befores: List<List<u8>> = [[]], ids = Map.of_pairs([(machine.state_after(""), 0)])
  var sources: List<List<(Int, u8)>> = [[]], afters: List<List<u8>?> = [none]
  var ending = List<Int>(), from = 0
  while from < befores.size {
    for byte in all_bytes {
      text = befores[from] + [byte]
      state = machine.state_after(text)
      if machine.is_match(state) and afters[from] is none {
        afters[from] = [byte]
        ending.push(from)
      }

      to = ids.get_or_insert(state, befores.size)
      if to == befores.size {
        befores.push(text)
        sources.push([])
        afters.push(none)
      }

      sources[to].push((from, byte))
    }

    from += 1
  }

  var done = 0
  while ending.get(done) is some(to) {
    for (source, byte) in sources[to] {
      if afters[source] is not none { continue }
      afters[source] = [byte] + (afters[to] else [])
      ending.push(source)
    }

    done += 1
  }

  var routes = Map<State, Route>()
  for state, id in ids {
    if afters[id] is some(after) { routes[state] = Route { before: befores[id], after } }
  }

  routes
}

test "the scanners agree at every entry of the table, with the sieve and without it" {
  set_time_limit(120s)
  routes = all_routes()
  expect routes.size > 500
  var hand = HandScanner {}, table = TableScanner.new()
  for _, route in routes {
    for byte in all_bytes {
      before = route.before + [byte]

      // If the table has no way on, the hand-written scanner mustn't have one either.
      next = routes.get(machine.state_after(before))
      for after in [next?.after else route.after[1..], route.after] {
        text = before + after
        found = helpers.unsifted_phrases_in(text, edit hand)
        expect helpers.unsifted_phrases_in(text, edit table) == found
        if next is not none { expect helpers.phrases_in(text, HandScanner {}) == found }
      }
    }
  }
}

test "a phrase through each state of the table is read the same in every way" {
  set_time_limit(120s)
  routes = all_routes()
  for _, route in routes {
    var reached = Set<State>()
    for byte in all_bytes {
      before = route.before + [byte]
      state = machine.state_after(before)
      next = routes.get(state) else continue
      if not reached.add(state) { continue }
      helpers.expect_agreement(before + next.after)
    }
  }
}

// Follows the table at random for some steps, and then takes the shortest way to a phrase's end.
fn any_phrase(routes: Map<State, Route>) -> List<u8> {
  var text = List<u8>()
  for _ in 0..Sim.below(30) {
    ways = ways_on(routes, text)
    if ways.is_empty() { break }
    text.push(sim.one_of(ways[Sim.below(ways.size)]))
  }

  text + routes[machine.state_after(text)].after
}

// A state doesn't say which notes were passed on the way to it, so these take longer ways.
test "the scanners agree on phrases that wander through the table" (count: u8) {
  routes = all_routes()
  for _ in 0..=count % 32 {
    var text = List<u8>()
    for _ in 0..3 {
      text.extend(concat([any_phrase(routes), sim.one_of(["", " ", "to "])]))
    }

    trace(text.utf8_lossy())
    helpers.expect_agreement(text)
  }
}
