// The command line.
import cli
import io
import system
import ./bench
import ./encoding
import ./findings { Scanner }
import ./listing { Failure, print }

// Finds the bearings and distances in recognized deed text.
data Options { command: Command }

type Command =
  | scan(files: List<cli.FileOrDash>, Scan)     // list the calls in files or standard input, as CSV
  | courses(files: List<cli.FileOrDash>, Scan)  // list each tract's courses, as CSV
  | tracts(files: List<cli.FileOrDash>, Scan)   // list the tracts, and how well each closes, as CSV
  | bench(files: List<cli.FileOrDash>, Bench)   // check that the scanners agree, and time them

data Scan {
  scanner: Scanner = :hand,  // which scanner to use
}

data Bench {
  rounds: bench.Rounds = 20,  // time each scanner N times
}

Options is cli.Cli { command as "COMMAND" }
Scan is cli.Cli { scanner as "--scanner" }
Bench is cli.Cli { rounds as "--rounds" }

type BenchFailure = no_text | disagreement(file: Text)

data Deed { name: Text, text: List<u8> }

fn read_deed(name: Str, path: Path?) -> Deed {
  Deed { name, text: read_text(path) catch e { fail Failure.read_failed("{e}") } }
}

fn read_text(path: Path?) -> List<u8> {
  var input = io.reader_or_stdin(path)
  _ = input.fill(2)
  encoding.refuse_utf16(input.name, input.buffered())
  input.read_all()
}

fn each_deed<E>(files: [cli.FileOrDash], handle: fn(take Deed) fails E | Failure) {
  if files.is_empty() { handle(read_deed("-", none)) }
  for file in files {
    name = if file.file() is some(named) { named.setting()[..] } else { "-" }
    handle(read_deed(name, file.path()))
  }
}

fn compare_scanners(files: [cli.FileOrDash], rounds: bench.Rounds) {
  var texts = List<List<u8>>(), call_count = 0
  each_deed(files, (take deed) => {
    found = findings.scan(deed.text, :hand)
    if found != findings.scan(deed.text, :table) { fail BenchFailure.disagreement(deed.name) }
    call_count += found.calls.size
    texts.push(take deed.text)
  })

  size = texts.sum(text => text.size)
  if size == 0 { fail BenchFailure.no_text }
  calls = call_count.with_noun("call", "calls")
  print("The scanners agree on {calls} in {size.with_noun("byte", "bytes")}.\n")
  print(bench.summary(bench.measure(texts, rounds), size))
}

fn run(command: Command) {
  sizes = listing.usual_sizes()
  match command {
    :scan(files, options) => listing.list(:calls, files, options.scanner, sizes)
    :courses(files, options) => listing.list(:courses, files, options.scanner, sizes)
    :tracts(files, options) => listing.list(:tracts, files, options.scanner, sizes)
    :bench(files, options) => compare_scanners(files, options.rounds)
  }
}

fn report_error(exit_code: u8, message: Str) -> u8 {
  io.report(exit_code, "deedscan: {system.unquoted_line(message)}")
}

fn main() -> u8 {
  options = cli.read<Options>("deedscan") catch e { return cli.report(e) }
  run(options.command) catch failure {
    return match failure {
      BenchFailure.disagreement(file) =>
        report_error(1, "the scanners disagree on {file}, which is a bug")
      BenchFailure.no_text => report_error(2, "there's no text to time")
      Failure.read_failed(message) => report_error(2, message)
      Failure.write_failed(message) => report_error(3, message)
    }
  }

  0
}
