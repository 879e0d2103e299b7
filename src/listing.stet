// Runs the `scan`, `courses` and `tracts` commands. The cores take turns, each either filling a
// batch with its worker or printing the next one. For courses and tracts a batch only has clues,
// and the core that's printing makes the rows.
import cli { FileOrDash }
import cores
import io
import system
import ./agenda { Agenda, Job, Jobs, Sizes, Stream, Turn }
import ./batches { Batch }
import ./findings { Scanner }
import ./survey { Subject, Survey }
import ./warnings { Warnings }
import ./worker { Worker, name_of }

pub type Failure = read_failed(Text) | write_failed(Text)

// One core's printing can't keep up with more than this.
const max_cores = 8

// A small input is done before other cores could be started.
const turns_alone = 8

fn core_count() -> Int { min(cores.count(), max_cores) }

pub fn usual_sizes() -> Sizes {
  Sizes { piece_bytes: 128 * 1024, files_per_job: 8, batches_ahead: 2 * core_count() + 2 }
}

// With no files, it reads standard input.
pub fn list(subject: Subject, files: [FileOrDash], scanner: Scanner, sizes: Sizes) {
  print(subject.header)
  first: Job = if files.is_empty() {
    :stream(Stream { file: 0, reader: none })
  } else {
    :files(0, files.size)
  }

  with Jobs = Agenda.new(first, sizes), Held = HeldWarnings {}, Surveyor = Survey.new(subject) {
    if not take_turns(subject, files, scanner, sizes, turns_alone) {
      cores.each(core_count(), _ => {
        _ = take_turns(subject, files, scanner, sizes, Int.max_value())
      })
    }
  }
}

pub fn print(text: [u8]) {
  io.write_stdout(text) catch e { fail Failure.write_failed("the output is incomplete: {e}") }
}

// A warning is the only sign of a refused call, so a lost one is a failure.
fn warn(lines: Str) {
  var shown = ""
  for line in lines.split('\n') { shown.add("{system.unquoted_line(line)}\n") }
  if Stderr.write(shown) is not :done { fail Failure.write_failed("the warnings are incomplete") }
}

// Returns whether all the work has ended.
fn take_turns(
  subject: Subject,
  files: [FileOrDash],
  scanner: Scanner,
  sizes: Sizes,
  count: Int,
) -> Bool {
  var own_worker = Worker(subject, files, scanner, sizes.piece_bytes)
  for _ in 0..count {
    match take wait_for_turn() {
      :fill(ticket, job, spare) => {
        var batch = spare
        own_worker.fill(ticket, job, edit batch) catch e { batch.failure = "{e}" }
        Jobs.hand_in(ticket, batch)
      }
      :print(full) => {
        var batch = full
        if subject is :calls {
          print_batch(files, batch.rows.bytes(), batch)
        } else {
          rows = survey_batch(files, edit batch)
          print_batch(files, rows, batch)
        }

        batch.clear()
        Jobs.recycle(batch)
      }
      :all_done => return true
    }
  }

  false
}

// A wait is only canceled when another core has failed.
fn wait_for_turn() -> Turn {
  :ok(turn) = agenda.changed.wait_for_item(() => Jobs.next_turn()) else return :all_done
  turn
}

// The warnings of a file whose rows haven't all been printed.
locked port Held = HeldWarnings { add, take_all }

type HeldWarnings { warnings: Warnings = Warnings.new() }

fn HeldWarnings.add(edit self, others: Warnings, start: Size, end: Size) {
  @warnings.add_from(others, start, end)
}

fn HeldWarnings.take_all(edit self) -> Warnings { replace(edit @warnings, Warnings.new()) }

locked port Surveyor = Survey { read, end_file }

// Returns the rows that the batch's clues give, and notes where each file's rows end.
fn survey_batch(files: [FileOrDash], edit batch: Batch) -> Text {
  var rows = "", start = 0
  for edit end in batch.file_ends {
    Surveyor.read(name_of(files, end.file), batch.clues[start..end.clues], edit rows)
    Surveyor.end_file(name_of(files, end.file), edit rows)
    (start, end.rows) = (end.clues, rows.size)
  }

  Surveyor.read(name_of(files, batch.latest_file), batch.clues[start..], edit rows)
  rows
}

fn print_batch(files: [FileOrDash], rows: [u8], batch: Batch) {
  warnings = batch.warnings
  var printed = 0, warned = 0
  for end in batch.file_ends {
    Held.add(warnings, warned, end.warnings)
    warned = end.warnings
    held = Held.take_all()
    if held.size() == 0 { continue }
    print(rows[printed..end.rows])
    printed = end.rows
    held.each_paragraph(name_of(files, end.file), warn)
  }

  if printed < rows.size { print(rows[printed..]) }
  if warned < warnings.size() { Held.add(warnings, warned, warnings.size()) }
  if batch.failure is some(message) { fail Failure.read_failed(message) }
}
