// Times the two scanners on the same texts.
import extra/timing
import ./findings { Scanner }

const bytes_per_megabyte = 1_000_000.0
const nanoseconds_per_millisecond = 1_000_000.0

pub type Rounds = Int where it >= 1

// A timed call scans all of the texts, and does everything that `scan` does but read and print.
pub fn measure(texts: List<List<u8>>, rounds: Rounds) -> timing.Report {
  inputs = timing.inputs([texts])
  timing.run(timing.Options { rounds }, (edit bench) => {
    for scanner in Scanner.all {
      bench.time(scanner.name, inputs, all => all.map(text => findings.scan(text, scanner)))
    }
  })
}

pub fn summary(report: timing.Report, total_bytes: Size) -> Text {
  require total_bytes > 0

  megabytes = F64(total_bytes) / bytes_per_megabyte
  var lines = row("scanner", ["MB/s", "ms/MB", "spread"])
  for case in report.cases {
    ms_per_megabyte = case.median() / nanoseconds_per_millisecond / megabytes
    spread = "{(100.0 * case.relative_spread()).to_fixed(1)}%"
    lines += row(case.name, [
      (1000.0 / ms_per_megabyte).to_fixed(1),
      ms_per_megabyte.to_fixed(3),
      spread,
    ])
  }

  lines + verdict(case_of(report, :hand).compare(case_of(report, :table))) + "\n"
}

fn row(name: Str, figures: [Text]) -> Text {
  name.pad_end(8) + figures.map(figure => figure.pad_start(10)).join("") + "\n"
}

fn case_of(report: timing.Report, scanner: Scanner) -> timing.Case {
  report.get(scanner.name) else panic("every scanner is timed")
}

fn verdict(hand_against_table: timing.Comparison) -> Text {
  match hand_against_table {
    :faster(ratio) => "The hand-written scanner is {ratio.to_fixed(2)} times as fast."
    :slower(ratio) => "The table-driven scanner is {(1.0 / ratio).to_fixed(2)} times as fast."
    :inconclusive(_) => "These rounds don't show which scanner is faster."
    :too_short => "There's too little text to tell which scanner is faster."
  }
}
