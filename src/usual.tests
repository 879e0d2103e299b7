import sim
import ./helpers { checked_scan }
import ./vocabulary { marks, meridians, sides, units }

test "every mark is read as the full reader would, in every place" {
  for mark in marks {
    for gap in ["", " ", ", "] {
      for degrees in ["4", "4O"] {
        _ = checked_scan(concat(["N ", degrees, gap, mark.bytes, gap, "3l' 5\" E"]))
      }

      _ = checked_scan(concat(["N 45° 3l", gap, mark.bytes, gap, "E"]))
      _ = checked_scan(concat(["N 45° 30' l", gap, mark.bytes.upper_ascii(), gap, "W"]))
    }
  }
}

test "a zero is a degree sign just where the full reader takes it for one" {
  for degrees in ["4", "45", "O5", "45 "] {
    for sign in ["0", "O", "1", "00"] {
      for minutes in ["3'", "3O'", " 3'", " 30' l\"", ", 30'", "30'15\"", "30'15\" 5", "30 min"] {
        _ = checked_scan(concat(["N ", degrees, sign, minutes, " E"]))
      }
    }
  }
}

test "the word before an amount is taken for a piece just where the full reader takes it for one" {
  start = each("", "1", "1-", "5fe-\n", "5fe-\r\n", "5fe-\n\t", "5fe-\n  ")
  for size in 0..18 {
    for gap in [" ", ": ", ". ", " . ", "., ", " (", " ( "] {
      for word in ["x".repeat(size), "et" + "x".repeat(size)] {
        _ = checked_scan("N 45° E {start}{word}{gap}50 feet")
      }
    }
  }
}

fn any_gap() -> Text {
  sim.one_of(["", " ", " ", " ", "\n", "\r\n", ", ", "   ", "-", ". "])
}

fn any_figures(count: Int) -> List<u8> { List.filled_by(count, _ => sim.one_of("01459Ol".bytes)) }

fn any_spelling<T>(words: [Word<T>]) -> List<u8> {
  word = words[Sim.below(words.size)].bytes
  if Sim.below(4) == 0 { word.upper_ascii() } else { word }
}

fn any_part(words: [Word<Mark>]) -> List<u8> {
  figures = any_figures(sim.one_of([1, 2, 2, 2, 2, 3]))
  concat([figures, sim.one_of(["", "", " ", "\r\n"]), any_spelling(words), any_gap()])
}

fn any_course() -> List<u8> {
  concat([
    any_spelling(meridians),
    any_gap(),
    if Sim.below(4) == 0 {
      concat([any_figures(3), any_gap()])
    } else {
      any_part(marks.filter(is_degree_mark))
    },
    any_part(marks.filter(is_minute_mark)),
    if Sim.below(2) == 0 { any_part(marks.filter(is_second_mark)) } else { [] },
    any_spelling(sides),
    sim.one_of([" ", "., ", ".", " a distance of ", " 1 ", " 1, - ", "½ ", " (", " 1/ "]),
    any_figures(1 + Sim.below(4)),
    sim.one_of(["", "", ",000", ".5", ",l20.5O", ")"]),
    any_gap(),
    any_spelling(units),
    sim.one_of([" ", "; ", "-\nes ", "x"]),
  ])
}

test "courses of the usual kind, and those that nearly are, are read as in full" (count: u8) {
  text = List.filled_by(1 + count % 16, _ => any_course()).flatten()
  trace(text.utf8_lossy())
  _ = checked_scan(text)
}
