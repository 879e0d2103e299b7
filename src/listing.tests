// These tests run a scan on a simulated machine, with pieces so small that the cores share the
// work.
import sim
import server/scenarios { CommandResult, run_command }
import ./call_rows
import ./plain_report

data Options {
  files: List<FileOrDash>,
  piece_bytes: u16,
  scanner: Scanner,
  subject: Subject = :calls,
}

Options is cli.Cli {
  files as "FILE", piece_bytes as "--piece", scanner as "--scanner", subject as "--subject"
}

fn small_scan() -> u8 {
  options = cli.read<Options>("scan") catch e { return cli.report(e) }
  sizes = Sizes { piece_bytes: options.piece_bytes, files_per_job: 2, batches_ahead: 4 }
  list(options.subject, options.files, options.scanner, sizes) catch _ { return 2 }
  0
}

fn expect_from_both(arguments: Str, expected: CommandResult, input: [u8] = []) {
  for scanner in Scanner.all {
    expect run_command("--scanner {scanner.name} {arguments}", input: input) == expected
  }
}

// What scanning each text whole gives.
fn whole_scan(named_texts: [(Text, Text)]) -> CommandResult {
  var stdout: Text = call_rows.header, stderr = ""
  for (name, text) in named_texts {
    found = findings.scan(text, :hand)
    stdout += plain_report.rows(name, 0, text, found.calls)
    for refusal in found.refusals { stderr += plain_report.warning(name, text, refusal) }
  }

  CommandResult { stdout, stderr }
}

const passages: List<Text> = [
  "thence N 4O*3O' E ",
  "l2.5 feet to a stake; ",
  "S 95° W ",
  "the 1S0\n feet ",
  "Nor-\nth 5 W 1 20 rods\n",
  "5 rods ".repeat(90),  // This has no cut, and is longer than `overlap_bytes`.
]

fn any_text() -> Text {
  List.filled_by(Sim.below(7), _ => sim.one_of(passages)).join("")
}

fn with_files(named_texts: [(Text, Text)], scene: fn()) {
  files = named_texts.map(((name, text)) => (name[..], text.bytes))
  scenarios.run(small_scan, autostart: false, files: files, scene)
}

test "files and standard input are listed in order, however they're cut" (count: u8)
    with scenarios {
  var texts = List.filled_by(count % 8, index => ("{index}.txt", any_text()))
  with_files(copy texts, () => {
    input = any_text()
    texts.insert(Sim.below(texts.size + 1), ("-", input))
    names = texts.map(((name, _)) => name).join(" ")
    command = "--piece {sim.one_of([7, 20, 64, 1000])} {names} -"
    expect_from_both(command, whole_scan(texts), input)
  })
}

test "a piece may end at any byte" with scenarios {
  text = passages[..5].join("").repeat(2)
  with_files(
    [("a", text)],
    () => for size in 1..=24 {
      expect_from_both("--piece {size} a", whole_scan([("a", text)]))
      expect_from_both("--piece {size}", whole_scan([("-", text)]), input: text)
    },
  )
}

test "a direction keeps its words, whichever byte a piece could end at" with scenarios {
  text = "thence North 5 feet to the oak; thence due\u{a0}North, to the wall; due West for to it "
  with_files(
    [("a", text)],
    () => for size in 1..=24 {
      expect_from_both("--piece {size} a", whole_scan([("a", text)]))
      expect_from_both("--piece {size}", whole_scan([("-", text)]), input: text)
    },
  )
}

test "nothing is listed after a file that can't be read" with scenarios {
  text = passages.join("")
  with_files([("a", text)], () => {
    before = each(0..=3)
    expect_from_both("--piece 40 {"a ".repeat(before)}{each("missing", ".")} a a", CommandResult {
      ..whole_scan(List.filled(before, ("a", text))),
      exit_code: 2,
    })
  })
}

test "an input is refused just when it begins as UTF-16 does, however it's read" with scenarios {
  first: [u8; 2] = each([0xff, 0xfe], [0xfe, 0xff], [0xff, 0xff], [0xfe, 0xfe], [' ', 0xff])
  rest = each("", " " + passages[..3].join("").repeat(3))
  text = concat([first, rest, [0xfe, 0xff, 0xfe]])
  is_utf16 = first is [0xff, 0xfe] | [0xfe, 0xff]
  scenarios.run(small_scan, autostart: false, files: [("a", text[..])], () => {
    for name in ["a", "-"] {
      expected = if is_utf16 {
        CommandResult { exit_code: 2, stdout: call_rows.header }
      } else {
        whole_scan([(name, "  " + rest)])
      }

      for size in [1, 20, 1000] { expect_from_both("--piece {size} {name}", expected, text) }
    }
  })
}

test "many warnings are printed whole, and in order" with scenarios {
  text = "the N 95 E ".repeat(1000)
  with_files([("a", text)], () => expect_from_both("--piece 4000 a", whole_scan([("a", text)])))
}

// What reading each text whole gives. survey.tests compares that with a plain version.
fn whole_survey(subject: Subject, named_texts: [(Text, Text)]) -> CommandResult {
  var stdout: Text = subject.header
  for (name, text) in named_texts {
    var batch = Batch.new(), whole = Survey(subject)
    batch.find_clues(0, 0, text, :hand)
    whole.read(name, batch.clues, edit stdout)
    whole.end_file(name, edit stdout)
  }

  CommandResult { ..whole_scan(named_texts), stdout }
}

const tract_passages: List<Text> = [
  "to the beginning ",
  "an oak bears ",
  "N 5 W parallel to the road 2 rods ",
  "from it ",
]

fn any_deed() -> Text {
  List.filled_by(Sim.below(9), _ => sim.one_of(passages + tract_passages)).join("")
}

test "courses and tracts are listed in order, however the cores share the pieces" (count: u8)
    with scenarios {
  var texts = List.filled_by(count % 6, index => ("{index}.txt", any_deed()))
  with_files(copy texts, () => {
    input = any_deed()
    texts.insert(Sim.below(texts.size + 1), ("-", input))
    names = texts.map(((name, _)) => name).join(" ")
    subject = sim.one_of([Subject.courses, :tracts])
    command = "--subject {subject.name} --piece {sim.one_of([1, 7, 20, 64, 1000])} {names}"
    expect_from_both(command, whole_survey(subject, texts), input)
  })
}
