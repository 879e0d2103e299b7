test "every short run of figures that's read quickly is read as a decimal would be" {
  set_time_limit(120s)
  var count = 0
  for size in 1..=8 {
    for code in 0..1 << (2 * size) {
      figures = List.filled_by(size, at => ["17l5O39l"[at], ',', '.', '/'][(code >> (2 * at)) & 3])
      bytes = figures.load_le64_padded() << (64 - 8 * size)
      if read_amount(bytes, size) is some(amount) {
        expect amount == numbers.decimal(figures)
        count += 1
      }
    }
  }

  // None is left to the full reader: 8 are whole, 28 have a point, 3 have a comma and 3 have both.
  expect count == 42
}
