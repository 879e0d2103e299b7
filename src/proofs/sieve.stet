// Why the sieve misses no place: the tables pass each one, and its bit then becomes an offset.
part of sieve

spec fn passes_at(classes: Classes, at: Int) -> Bool {
  require lookback <= at < classes.size - lookahead

  passes(classes[at - 2], classes[at - 1], classes[at], classes[at + 1], classes[at + 2])
}

spec fn passes_in(text: [u8], at: Int) -> Bool {
  require 0 <= at < text.size <= 1 << 48

  passes(
    class_at(text, at - 2),
    class_at(text, at - 1),
    class_at(text, at),
    class_at(text, at + 1),
    class_at(text, at + 2),
  )
}

proof fn tables_pass(text: [u8], at: Int) {
  require 0 <= at < text.size <= 1 << 48
  claim if could_be_place(text, at) { passes_in(text, at) }

  if could_start_bearing(text, at) { bearing_passes(text, at) }
  if could_start_direction(text, at) { direction_passes(text, at) }
  prove every index, unit in vocabulary.units {
    if follows_number(text, at)
        and starts_word(text, at, unit.bytes, unit.may_break)
        and not (has_word(text, at, unit.bytes)
          and text.get(at + unit.bytes.size) is some('a'..='z' | 'A'..='Z')) {
      passes_in(text, at)
    }
  } by {
    unit_passes(text, at, index)
  }
}

proof fn bearing_passes(text: [u8], at: Int) {
  require 0 <= at < text.size <= 1 << 48 and could_start_bearing(text, at)
  claim passes_in(text, at)

  if starts_word(text, at, "north", true) { word_begins(text, at, "north", true) }
  if starts_word(text, at, "south", true) { word_begins(text, at, "south", true) }
}

proof fn direction_passes(text: [u8], at: Int) {
  require 0 <= at < text.size <= 1 << 48 and could_start_direction(text, at)
  claim passes_in(text, at)

  if starts_word(text, at, "east", true) { word_begins(text, at, "east", true) }
  if starts_word(text, at, "west", true) { word_begins(text, at, "west", true) }
}

proof fn unit_passes(text: [u8], at: Int, index: Int) {
  require 0 <= at < text.size <= 1 << 48 and 0 <= index < vocabulary.units.size
  require follows_number(text, at)
  require starts_word(text, at, vocabulary.units[index].bytes, vocabulary.units[index].may_break)
  require not (has_word(text, at, vocabulary.units[index].bytes)
    and text.get(at + vocabulary.units[index].bytes.size) is some('a'..='z' | 'A'..='Z'))
  claim passes_in(text, at)

  unit = vocabulary.units[index]
  word_begins(text, at, unit.bytes, unit.may_break)
  lead = before[class_at(text, at - 1)]
    | (separator[class_at(text, at - 1)] & two_before[class_at(text, at - 2)])
  prove lead & unit_groups == unit_groups
  prove first[class_at(text, at)]
      & second[class_at(text, at + 1)]
      & third[class_at(text, at + 2)]
      & unit_groups
    != 0
}

// A break never comes before a word's third byte.
proof fn word_begins(text: [u8], at: Int, word: [u8], may_break: Bool) {
  require starts_word(text, at, word, may_break)
  claim has_word(text, at, word)
    or (may_break
      and word.size >= 4
      and has_word(text, at, word[..2])
      and at + 2 < text.size
      and (text[at + 2] == '-' or text[at + 2].lower_ascii() == word[2].lower_ascii()))
}

spec fn is_marked(places: [u64; 65], offset: Int) -> Bool {
  0 <= offset < section_size and has_bit(places[offset / block_size], offset % block_size)
}

spec fn is_listed(offsets: Offsets, count: Int, offset: Int) -> Bool {
  any index in 0..min(count, offsets.size) { offsets[index] == offset }
}

spec fn is_rising(offsets: [u16], limit: Int) -> Bool {
  every index, offset in offsets {
    offset < limit and (index == 0 or offsets[index - 1] < offset)
  }
}

// The first `count` offsets are just the places before `limit`, in order.
spec fn lists_places(offsets: Offsets, count: Int, places: [u64; 65], limit: Int) -> Bool {
  0 <= count <= limit <= section_size
    and (every index in 0..count { offsets[index] < limit and is_marked(places, offsets[index]) })
    and (every index in 1..count { offsets[index - 1] < offsets[index] })
    and every offset in 0..limit {
      if is_marked(places, offset) { is_listed(offsets, count, offset) }
    }
}

// `found` has the block's places from the bit `done` on, and those before it are listed. Offsets
// are stored past `after` too, but count for nothing.
spec fn is_underway(
  offsets: Offsets,
  stored: Int,
  after: Int,
  places: [u64; 65],
  block: Int,
  found: u64,
  done: Int,
) -> Bool {
  0 <= block < 64
    and 0 <= done <= 64
    and lists_places(offsets, min(stored, after), places, block * block_size + done)
    and min(stored, after) + found.count_ones() == after
    and every k in 0..64 {
      has_bit(found, k) == (k >= done and has_bit(places[block], k))
    }
}

proof fn one_more_is_listed(
  earlier: Offsets,
  offsets: Offsets,
  stored: Int,
  after: Int,
  places: [u64; 65],
  block: Int,
  found: u64,
  done: Int,
) {
  require is_underway(earlier, stored, after, places, block, found, done) and stored < offsets.size
  require offsets[stored] == block * block_size + found.trailing_zeros()
  require every index in 0..stored { offsets[index] == earlier[index] }
  claim is_underway(
    offsets,
    stored + 1,
    after,
    places,
    block,
    masks.clear_first_set_bit(found),
    if found == 0 { done } else { found.trailing_zeros() + 1 },
  )

  one_less_bit(found)
  if found != 0 {
    bit = found.trailing_zeros()
    prove done <= bit < 64 and is_marked(places, block * block_size + bit)
    prove every offset in block * block_size + done..block * block_size + bit {
      not is_marked(places, offset)
    }

    prove lists_places(offsets, stored + 1, places, block * block_size + bit + 1)
  }
}

proof fn one_less_bit(mask: u64) {
  claim (mask == 0) == (mask.count_ones() == 0)
  claim if mask != 0 {
    masks.clear_first_set_bit(mask).count_ones() == mask.count_ones() - 1
  }
}
