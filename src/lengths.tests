import ./numbers { Amount }

fn length_of(scaled: Int, unit: Unit, places: Size = 0) -> Length {
  of(Distance { amount: Amount { scaled, places }, unit })
}

test "each unit is exactly its number of feet" {
  (count, unit, feet) = each(
    (12, Unit.inches, 1),
    (100, Unit.links, 66),
    (9, Unit.varas, 25),
    (1, Unit.yards, 3),
    (3048, Unit.meters, 10_000),
    (2, Unit.rods, 33),
    (2, Unit.poles, 33),
    (2, Unit.perches, 33),
    (1, Unit.chains, 66),
    (1, Unit.miles, 5280),
  )

  expect length_of(count, unit) == length_of(feet, :feet)
  expect in_feet(length_of(count, unit)) == F64(feet)
}

test "the largest and the smallest amounts have a length" {
  expect length_of(Int.max_value(), :miles) > million_feet
  expect length_of(Int.max_value(), :miles, places: 300) == 0
}

test "an amount's last place tells it from a limit" {
  expect length_of(1_000_000, :feet) == million_feet
  expect length_of(1_000_000_000_000_000_001, :feet, places: 12) > million_feet
  expect length_of(3_048_000_000_000_000_001, :meters, places: 13) > million_feet
  expect length_of(999_999_999_999_999_999, :links, places: 16) < of_unit(:chains)
}

test "feet come back as they were" {
  feet = each(0.0, 0.25, -1320.5, 1e15)
  expect (in_feet(of_feet(feet)) - feet).abs() <= feet.abs() * F64.epsilon()
}

fn printed(thousandths: Int) -> Text { "{rounded(of_unit(:feet) / 1000 * thousandths)}" }

test printed {
  0         => "0.00"
  -4        => "0.00"
  -6        => "-0.01"
  54        => "0.05"
  999       => "1.00"
  -1320_504 => "-1320.50"
}
