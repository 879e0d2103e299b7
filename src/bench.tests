fn report_of(hand_ms: F64, table_ms: F64) -> timing.Report {
  timing.Report {
    cases: [
      timing.Case { name: "hand", samples_ns: List.filled(20, hand_ms * 1e6) },
      timing.Case { name: "table", samples_ns: List.filled(20, table_ms * 1e6) },
    ],
  }
}

test "the summary gives each scanner's speed and its time for a megabyte" {
  expect summary(report_of(4.0, 10.0), 2_000_000).lines() == [
    "scanner       MB/s     ms/MB    spread",
    "hand         500.0     2.000      0.0%",
    "table        200.0     5.000      0.0%",
    "The hand-written scanner is 2.50 times as fast.",
  ]
}

test "the summary names a winner only if there is one" {
  expect summary(report_of(10.0, 4.0), 1).contains("table-driven scanner is 2.50 times as fast")
  expect summary(report_of(4.0, 4.0), 1).contains("don't show which")
}
