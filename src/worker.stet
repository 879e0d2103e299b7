// Does one core's jobs. It reads small files, a range of a large one or the next part of a stream,
// and scans that text into a batch.
import cli { FileOrDash }
import io
import system { Stat }
import ./agenda { Job, Jobs, Stream, Ticket }
import ./batches { Batch }
import ./encoding { refuse_utf16 }
import ./findings { Scanner }
import ./pieces
import ./survey { Subject }

// How far past its end a range is read at first, to find the next cut.
const overlap_bytes = 512

pub fn name_of(files: [FileOrDash], file: Size) -> Str {
  if files.is_empty() { "-" } else { files[file].text() }
}

// One core's state. It keeps its buffer from job to job, and a large file open.
pub type Worker {
  subject: Subject,
  files: [FileOrDash],
  scanner: Scanner,
  piece_bytes: Size,
  buffer: List<u8> = [],
  large_file: (Size, io.File)? = none,
}

pub fn Worker.new(
  subject: Subject,
  files: [FileOrDash],
  scanner: Scanner,
  piece_bytes: Size,
) -> Worker {
  Worker { subject, files, scanner, piece_bytes }
}

pub fn Worker.fill(edit self, ticket: Ticket, take job: Job, edit batch: Batch) {
  match take job {
    :files(from, to) => for file in from..to {
      rest = @scan_if_small(file, edit batch) else continue
      if file + 1 < to { Jobs.put_back(ticket, :files(file + 1, to)) }
      Jobs.put_back(ticket, rest)
      return
    }
    :range(file, stat, from, to) => @scan_range(file, stat, from, to, edit batch)
    :stream(stream) => @scan_stream(ticket, stream, edit batch)
  }
}

// Scans a file that's no larger than a piece. For any other, returns the job of scanning it.
fn Worker.scan_if_small(edit self, file: Size, edit batch: Batch) -> Job? {
  claim before Worker.scan_piece(_, _, origin, text, _) {
    every contents: List<u8> {
      if reads_agree(contents) { origin == 0 and appears_at(contents, text, 0) }
    }
  }

  path = @files[file].path() else return :stream(Stream { file, reader: none })
  opened = io.open(path)
  stat = opened.stat()
  if stat.kind is :file and stat.size > @piece_bytes { return :range(file, stat, 0, stat.size) }

  // Some files, such as those in /proc and /sys, don't have the size that they report.
  if stat.kind is not :file or stat.size == 0 or not read_into(edit @buffer, opened, 0, stat.size) {
    return :stream(Stream { file, reader: opened.into_reader() })
  }

  refuse_utf16(opened.name, @buffer[..stat.size])
  @scan_piece(file, 0, @buffer[..stat.size], edit batch)
  batch.end_file(file)
  none
}

// Whether all that this job has read could be from one input with these contents.
spec fn reads_agree(contents: [u8]) -> Bool {
  (every io.File.read_at(_, at, into) returned count {
    appears_at(contents, into.first_items(max(count, 0)), at)
  })
    and every io.Reader.fill(input, _) returned _ {
      appears_at(contents, input.buffered(), input.position())
    }
}

// Returns false if the file ends too soon.
fn read_into(edit buffer: List<u8>, file: io.File, at: Size, size: Size) -> Bool {
  buffer.grow_to(size, 0)
  file.read_at(at, edit buffer[..size]) == size
}

fn Worker.scan_piece(self, file: Size, origin: Size, text: [u8], edit batch: Batch) {
  // The piece is passed on as it is, so what's claimed of these calls holds of what's scanned.
  claim before Batch.scan(_, _, at, piece, _) { at == origin and piece == text }
  claim before Batch.find_clues(_, _, at, piece, _) { at == origin and piece == text }
  claim if @subject is :calls { Batch.scan called } else { Batch.find_clues called }

  if @subject is :calls {
    batch.scan(name_of(@files, file), origin, text, @scanner)
  } else {
    batch.find_clues(file, origin, text, @scanner)
  }
}

fn Worker.scan_range(edit self, file: Size, stat: Stat, from: Size, to: Size, edit batch: Batch) {
  claim before Worker.scan_piece(_, _, at, piece, _) {
    every contents: List<u8> {
      if reads_agree(contents) { appears_at(contents, piece, at) }
    }
  }

  // The piece runs from one range's boundary to the next, so the pieces neither overlap nor skip.
  claim before Worker.scan_piece(_, _, at, piece, _) {
    every contents: List<u8> {
      if reads_agree(contents) and contents.size == stat.size and from < to <= stat.size {
        pieces.is_boundary(contents, from, at) and pieces.is_boundary(contents, to, at + piece.size)
      }
    }
  }

  claim if succeeds and Worker.scan_piece never called {
    every contents: List<u8> {
      if reads_agree(contents) and contents.size == stat.size and from < to <= stat.size {
        from > 0 and pieces.has_no_cut(contents, from, to)
      }
    }
  }

  if @large_file?.0 != file {
    opened = io.open(@files[file].path() else panic("standard input is a stream"))
    if not opened.stat().is_same_file(stat) { fail opened.error(:changed) }
    @large_file = (file, opened)
  }

  (_, opened) = @large_file else panic("it was just opened")
  origin = max(from - pieces.lookback, 0)
  var size = min(to + max(overlap_bytes, pieces.lookahead), stat.size) - origin
  var searched = to - origin
  loop {
    invariant if from < to <= stat.size {
      to - origin <= searched
        and origin + size <= stat.size
        and (to + pieces.lookahead <= origin + size or origin + size == stat.size)
    }

    invariant every contents: List<u8> {
      if reads_agree(contents) and contents.size == stat.size and from < to <= stat.size {
        pieces.has_no_cut(contents, to, origin + searched)
      }
    }

    if not read_into(edit @buffer, opened, origin, size) { fail opened.error(:busy) }
    text = @buffer[..size]
    if from == 0 { refuse_utf16(opened.name, text) }

    // The buffer shows the file's own cuts, so every core finds the same boundaries.
    prove every contents: List<u8> {
      if reads_agree(contents) { pieces.shows_cuts(contents, origin, text) }
    } by {
      pieces.window_shows_cuts(contents, origin, text)
    }

    // If there's no cut in this range, it's all part of an earlier range's piece.
    start = if from == 0 { 0 } else { pieces.next_cut(text, from - origin) else break }
    if origin + start >= to { break }
    end = pieces.next_cut(text, searched) else size
    if end < size or origin + size == stat.size {
      @scan_piece(file, origin + start, text[start..end], edit batch)
      break
    }

    searched = max(searched, size - pieces.lookahead)
    size = min(2 * size, stat.size - origin)
  }

  if to == stat.size { batch.end_file(file) }
}

// Reads a piece, and lets another core go on reading while this one scans it.
fn Worker.scan_stream(edit self, ticket: Ticket, take stream: Stream, edit batch: Batch) {
  claim before Worker.scan_piece(_, _, at, piece, _) {
    at == (old stream).origin and every contents: List<u8> {
      if reads_agree(contents) and is_from(old stream, contents) { appears_at(contents, piece, at) }
    }
  }

  // What's put back goes on from the end of the piece.
  claim before Jobs.put_back(_, job) {
    job is :stream(rest) and every contents: List<u8> {
      if reads_agree(contents) and is_from(old stream, contents) { is_from(rest, contents) }
    }
  }

  claim before Worker.scan_piece(_, _, at, piece, _) {
    every Jobs.put_back(_, job) returned _ {
      job is :stream(rest) and rest.origin == at + piece.size
    }
  }

  Stream { file, reader, origin, pending } = take stream
  var input = reader else io.stdin(), searched = @piece_bytes
  @buffer.clear()
  @buffer.extend(pending)
  while input.fill(1) > 0 {
    invariant every contents: List<u8> {
      if reads_agree(contents) and is_from(old stream, contents) {
        appears_at(contents, @buffer, origin) and input.position() == origin + @buffer.size
      }
    }

    @buffer.extend(input.buffered())
    input.skip(input.buffered().size)
    if origin == 0 { refuse_utf16(input.name, @buffer) }
    if pieces.next_cut(@buffer, searched) is some(end) {
      rest = Stream { file, reader: input, origin: origin + end, pending: copy @buffer[end..] }
      Jobs.put_back(ticket, :stream(rest))
      return @scan_piece(file, origin, @buffer[..end], edit batch)
    }

    searched = max(searched, @buffer.size - pieces.lookahead)
  }

  @scan_piece(file, origin, @buffer, edit batch)
  batch.end_file(file)
}

// Whether the stream has read these contents up to the end of its pending bytes.
spec fn is_from(stream: Stream, contents: [u8]) -> Bool {
  appears_at(contents, stream.pending, stream.origin)
    and stream.origin + stream.pending.size == (stream.reader?.position() else 0)
}
