// The answers here are written out, so that a slip in the vocabulary's tables can't change them.
import ./helpers { reading }

const unit_spellings: List<(Text, Text)> = [
  ("feet", "feet foot ft ' ’ ′"),
  ("inches", "inch inches"),
  ("yards", "yard yards yds"),
  ("miles", "mile miles"),
  ("chains", "chain chains ch chs"),
  ("links", "link links lks"),
  ("rods", "rod rods rds"),
  ("poles", "pole poles"),
  ("perches", "perch perches"),
  ("varas", "vara varas vrs"),
  ("meters", "meter meters metre metres"),
]

test "every spelling names its unit" {
  (unit, spellings) = each(unit_spellings)
  for spelling in spellings.words() {
    for written in ["{spelling}", spelling.upper_ascii()] {
      expect reading("a distance of 20 {written}.") == "20 {unit}"
    }
  }
}

const mark_spellings: List<(Mark, List<u8>)> = [
  (:degree_sign, concat(["° ", [0xb0]])),
  (:degree_word, concat(["d deg deg. degs degs. degree degrees"])),
  (:stray, concat(["* ^ ~ ? % # @ º ˚ ⁰ ∘ • · ® © ª � Â°"])),
  (:letter_o, concat(["o"])),
  (:single_quote, concat(["' ` ‘ ’ ′ ´"])),
  (:double_quote, concat(["\" '' ’’ “ ” \u{2033}"])),
  (:minute_word, concat(["min min. mins mins. minute minutes"])),
  (:second_word, concat(["sec sec. secs secs. second seconds"])),
]

test "every spelling of a mark is read after its own field, and refused after the others" {
  (mark, spellings) = each(mark_spellings)
  (sound, unclear) = ("N 12°34'56\" W", "unclear bearing")
  repaired = "{sound} 4>°"
  expected: [Str; 3] = match mark {
    :degree_sign | :degree_word => [sound, unclear, unclear]
    :stray | :letter_o => [repaired, unclear, unclear]
    :single_quote => [repaired, sound, unclear]
    :double_quote => [repaired, unclear, sound]
    :minute_word => [unclear, sound, unclear]
    :second_word => [unclear, unclear, sound]
  }

  for spelling in spellings.words() {
    expect reading(concat(["N 12", spelling, " 34' 56\" W"])) == expected[0]
    expect reading(concat(["N 12° 34", spelling, " 56\" W"])) == expected[1]
    expect reading(concat(["N 12° 34' 56", spelling, " W"])) == expected[2]
  }
}

test "every spelling of a direction names its quadrant" {
  (meridian, north_or_south) = each(("N", "N"), ("north", "N"), ("s", "S"), ("SOUTH", "S"))
  (side, east_or_west) = each(("E", "E"), ("east", "E"), ("w", "W"), ("WEST", "W"))
  expect reading("{meridian} 12° {side}") == "{north_or_south} 12°00'00\" {east_or_west}"
}

test "the vocabulary has just those spellings" {
  expect Unit.all.map(unit => (unit.name, unit.spellings))
    == unit_spellings.map(((name, spellings)) => (name[..], spellings.bytes))
  expect Mark.all.map(mark => (mark, copy mark.spellings)) == mark_spellings
  expect Meridian.all.map(meridian => meridian.spellings) == ["n north".bytes, "s south".bytes]
  expect Side.all.map(side => side.spellings) == ["e east".bytes, "w west".bytes]
}
