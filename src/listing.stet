// The `scan`, `courses` and `tracts` commands. Each core reads a piece of text, scans it and writes
// out its rows, and the cores take turns to print them. For courses and tracts a piece only gives
// clues, and the core that's printing makes the rows.
import cli { FileOrDash }
import cores
import io
import system { Stat }
import ./agenda { Agenda, Job, Jobs, Sizes, Stream, Ticket, Turn }
import ./batches { Batch }
import ./encoding { refuse_utf16 }
import ./findings { Scanner }
import ./pieces
import ./report { Warnings }
import ./survey { Subject, Survey }

pub type Failure = read_failed(Text) | write_failed(Text)

// One core's printing can't keep up with more than this.
const max_cores = 8

// A small input is done before other cores could be started.
const turns_alone = 8

// How far past its end a range is read at first, to find the next cut.
const overlap_bytes = 512

fn core_count() -> Int { min(cores.count(), max_cores) }

pub fn usual_sizes() -> Sizes {
  Sizes { piece_bytes: 128 * 1024, files_per_job: 8, batches_ahead: 2 * core_count() + 2 }
}

// With no files, it reads standard input.
pub fn list(subject: Subject, files: [FileOrDash], scanner: Scanner, sizes: Sizes) {
  print(subject.header)
  first: Job = if files.is_empty() {
    :stream(Stream { file: 0, reader: none })
  } else {
    :files(0, files.size)
  }

  with Jobs = Agenda.new(first, sizes), Held = HeldWarnings {}, Surveyor = Survey.new(subject) {
    if not take_turns(subject, files, scanner, sizes, turns_alone) {
      cores.each(core_count(), _ => {
        _ = take_turns(subject, files, scanner, sizes, Int.max_value())
      })
    }
  }
}

pub fn print(text: [u8]) {
  io.write_stdout(text) catch e { fail Failure.write_failed("the output is incomplete: {e}") }
}

// A warning is the only sign of a refused call, so a lost one is a failure.
fn warn(lines: Str) {
  var shown = ""
  for line in lines.split('\n') { shown.add("{system.unquoted_line(line)}\n") }
  if Stderr.write(shown) is not :done { fail Failure.write_failed("the warnings are incomplete") }
}

// Returns whether all the work has ended.
fn take_turns(
  subject: Subject,
  files: [FileOrDash],
  scanner: Scanner,
  sizes: Sizes,
  count: Int,
) -> Bool {
  var worker = Worker { subject, files, scanner, piece_bytes: sizes.piece_bytes }
  for _ in 0..count {
    match take wait_for_turn() {
      :fill(ticket, job, spare) => {
        var batch = spare
        worker.fill(ticket, job, edit batch) catch e { batch.failure = "{e}" }
        Jobs.hand_in(ticket, batch)
      }
      :print(full) => {
        var batch = full
        if subject is :calls {
          print_batch(files, batch.rows.bytes(), batch)
        } else {
          rows = survey_batch(files, edit batch)
          print_batch(files, rows, batch)
        }

        batch.clear()
        Jobs.recycle(batch)
      }
      :all_done => return true
    }
  }

  false
}

// A wait is only canceled when another core has failed.
fn wait_for_turn() -> Turn {
  :ok(turn) = agenda.changed.wait_for_item(() => Jobs.next_turn()) else return :all_done
  turn
}

fn name_of(files: [FileOrDash], file: Size) -> Str {
  if files.is_empty() { "-" } else { files[file].text() }
}

// The warnings of a file whose rows haven't all been printed.
locked port Held = HeldWarnings { add, take_all }

type HeldWarnings { warnings: Warnings = Warnings.new() }

fn HeldWarnings.add(edit self, others: Warnings, start: Size, end: Size) {
  @warnings.add_from(others, start, end)
}

fn HeldWarnings.take_all(edit self) -> Warnings { replace(edit @warnings, Warnings.new()) }

locked port Surveyor = Survey { read, end_file }

// Returns the rows that the batch's clues give, and notes where each file's rows end.
fn survey_batch(files: [FileOrDash], edit batch: Batch) -> Text {
  var rows = "", start = 0
  for edit end in batch.file_ends {
    Surveyor.read(name_of(files, end.file), batch.clues[start..end.clues], edit rows)
    Surveyor.end_file(name_of(files, end.file), edit rows)
    (start, end.rows) = (end.clues, rows.size)
  }

  Surveyor.read(name_of(files, batch.latest_file), batch.clues[start..], edit rows)
  rows
}

fn print_batch(files: [FileOrDash], rows: [u8], batch: Batch) {
  warnings = batch.warnings
  var printed = 0, warned = 0
  for end in batch.file_ends {
    Held.add(warnings, warned, end.warnings)
    warned = end.warnings
    held = Held.take_all()
    if held.size() == 0 { continue }
    print(rows[printed..end.rows])
    printed = end.rows
    held.each_paragraph(name_of(files, end.file), warn)
  }

  if printed < rows.size { print(rows[printed..]) }
  if warned < warnings.size() { Held.add(warnings, warned, warnings.size()) }
  if batch.failure is some(message) { fail Failure.read_failed(message) }
}

// One core's state. It keeps its buffer from job to job, and a large file open.
type Worker {
  subject: Subject,
  files: [FileOrDash],
  scanner: Scanner,
  piece_bytes: Size,
  buffer: List<u8> = [],
  large_file: (Size, io.File)? = none,
}

fn Worker.fill(edit self, ticket: Ticket, take job: Job, edit batch: Batch) {
  match take job {
    :files(from, to) => for file in from..to {
      rest = @scan_if_small(file, edit batch) else continue
      if file + 1 < to { Jobs.put_back(ticket, :files(file + 1, to)) }
      Jobs.put_back(ticket, rest)
      return
    }
    :range(file, stat, from, to) => @scan_range(file, stat, from, to, edit batch)
    :stream(stream) => @scan_stream(ticket, stream, edit batch)
  }
}

// Scans a file that's no larger than a piece. For any other, returns the job of scanning it.
fn Worker.scan_if_small(edit self, file: Size, edit batch: Batch) -> Job? {
  claim before Worker.scan_piece(_, _, origin, text, _) {
    every contents: List<u8> {
      if reads_agree(contents) { origin == 0 and appears_at(contents, text, 0) }
    }
  }

  path = @files[file].path() else return :stream(Stream { file, reader: none })
  opened = io.open(path)
  stat = opened.stat()
  if stat.kind is :file and stat.size > @piece_bytes { return :range(file, stat, 0, stat.size) }

  // Some files, such as those in /proc and /sys, don't have the size that they report.
  if stat.kind is not :file or stat.size == 0 or not read_into(edit @buffer, opened, 0, stat.size) {
    return :stream(Stream { file, reader: opened.into_reader() })
  }

  refuse_utf16(opened.name, @buffer[..stat.size])
  @scan_piece(file, 0, @buffer[..stat.size], edit batch)
  batch.end_file(file)
  none
}

// Whether all that this job has read could be from one input with these contents.
spec fn reads_agree(contents: [u8]) -> Bool {
  (every io.File.read_at(_, at, into) returned count {
    appears_at(contents, into.first_items(max(count, 0)), at)
  })
    and every io.Reader.fill(input, _) returned _ {
      appears_at(contents, input.buffered(), input.position())
    }
}

// Returns false if the file ends too soon.
fn read_into(edit buffer: List<u8>, file: io.File, at: Size, size: Size) -> Bool {
  buffer.grow_to(size, 0)
  file.read_at(at, edit buffer[..size]) == size
}

fn Worker.scan_piece(self, file: Size, origin: Size, text: [u8], edit batch: Batch) {
  // The piece is passed on as it is, so what's claimed of these calls holds of what's scanned.
  claim before Batch.scan(_, _, at, piece, _) { at == origin and piece == text }
  claim before Batch.find_clues(_, _, at, piece, _) { at == origin and piece == text }
  claim if @subject is :calls { Batch.scan called } else { Batch.find_clues called }

  if @subject is :calls {
    batch.scan(name_of(@files, file), origin, text, @scanner)
  } else {
    batch.find_clues(file, origin, text, @scanner)
  }
}

fn Worker.scan_range(edit self, file: Size, stat: Stat, from: Size, to: Size, edit batch: Batch) {
  claim before Worker.scan_piece(_, _, at, piece, _) {
    every contents: List<u8> {
      if reads_agree(contents) { appears_at(contents, piece, at) }
    }
  }

  // The piece runs from one range's boundary to the next, so the pieces neither overlap nor skip.
  claim before Worker.scan_piece(_, _, at, piece, _) {
    every contents: List<u8> {
      if reads_agree(contents) and contents.size == stat.size and from < to <= stat.size {
        pieces.is_boundary(contents, from, at) and pieces.is_boundary(contents, to, at + piece.size)
      }
    }
  }

  claim if succeeds and Worker.scan_piece never called {
    every contents: List<u8> {
      if reads_agree(contents) and contents.size == stat.size and from < to <= stat.size {
        from > 0 and pieces.has_no_cut(contents, from, to)
      }
    }
  }

  if @large_file?.0 != file {
    opened = io.open(@files[file].path() else panic("standard input is a stream"))
    if not opened.stat().is_same_file(stat) { fail opened.error(:changed) }
    @large_file = (file, opened)
  }

  (_, opened) = @large_file else panic("it was just opened")
  origin = max(from - pieces.lookback, 0)
  var size = min(to + max(overlap_bytes, pieces.lookahead), stat.size) - origin
  var searched = to - origin
  loop {
    invariant if from < to <= stat.size {
      to - origin <= searched
        and origin + size <= stat.size
        and (to + pieces.lookahead <= origin + size or origin + size == stat.size)
    }

    invariant every contents: List<u8> {
      if reads_agree(contents) and contents.size == stat.size and from < to <= stat.size {
        pieces.has_no_cut(contents, to, origin + searched)
      }
    }

    if not read_into(edit @buffer, opened, origin, size) { fail opened.error(:busy) }
    text = @buffer[..size]
    if from == 0 { refuse_utf16(opened.name, text) }

    // The buffer shows the file's own cuts, so every core finds the same boundaries.
    prove every contents: List<u8> {
      if reads_agree(contents) { pieces.shows_cuts(contents, origin, text) }
    } by {
      pieces.window_shows_cuts(contents, origin, text)
    }

    // If there's no cut in this range, it's all part of an earlier range's piece.
    start = if from == 0 { 0 } else { pieces.next_cut(text, from - origin) else break }
    if origin + start >= to { break }
    end = pieces.next_cut(text, searched) else size
    if end < size or origin + size == stat.size {
      @scan_piece(file, origin + start, text[start..end], edit batch)
      break
    }

    searched = max(searched, size - pieces.lookahead)
    size = min(2 * size, stat.size - origin)
  }

  if to == stat.size { batch.end_file(file) }
}

// Reads a piece, and lets another core go on reading while this one scans it.
fn Worker.scan_stream(edit self, ticket: Ticket, take stream: Stream, edit batch: Batch) {
  claim before Worker.scan_piece(_, _, at, piece, _) {
    at == (old stream).origin and every contents: List<u8> {
      if reads_agree(contents) and is_from(old stream, contents) { appears_at(contents, piece, at) }
    }
  }

  // What's put back goes on from the end of the piece.
  claim before Jobs.put_back(_, job) {
    job is :stream(rest) and every contents: List<u8> {
      if reads_agree(contents) and is_from(old stream, contents) { is_from(rest, contents) }
    }
  }

  claim before Worker.scan_piece(_, _, at, piece, _) {
    every Jobs.put_back(_, job) returned _ {
      job is :stream(rest) and rest.origin == at + piece.size
    }
  }

  Stream { file, reader, origin, pending } = take stream
  var input = reader else io.stdin(), searched = @piece_bytes
  @buffer.clear()
  @buffer.extend(pending)
  while input.fill(1) > 0 {
    invariant every contents: List<u8> {
      if reads_agree(contents) and is_from(old stream, contents) {
        appears_at(contents, @buffer, origin) and input.position() == origin + @buffer.size
      }
    }

    @buffer.extend(input.buffered())
    input.skip(input.buffered().size)
    if origin == 0 { refuse_utf16(input.name, @buffer) }
    if pieces.next_cut(@buffer, searched) is some(end) {
      rest = Stream { file, reader: input, origin: origin + end, pending: copy @buffer[end..] }
      Jobs.put_back(ticket, :stream(rest))
      return @scan_piece(file, origin, @buffer[..end], edit batch)
    }

    searched = max(searched, @buffer.size - pieces.lookahead)
  }

  @scan_piece(file, origin, @buffer, edit batch)
  batch.end_file(file)
}

// Whether the stream has read these contents up to the end of its pending bytes.
spec fn is_from(stream: Stream, contents: [u8]) -> Bool {
  appears_at(contents, stream.pending, stream.origin)
    and stream.origin + stream.pending.size == (stream.reader?.position() else 0)
}
