// What one job has found, ready to be printed.
import cpu/simd512
import ./calls { Call }
import ./findings { Outcome, Scanner }
import ./hand_scanner { HandScanner }
import ./report { Rows, Warnings }
import ./table_scanner { TableScanner }

// A file's warnings are printed after all of its rows, which may take up many batches.
pub data Batch {
  rows: Rows,
  warnings: Warnings,
  file_ends: List<FileEnd> = [],
  failure: Text? = none,  // Why the next file can't be read.
}

// How many bytes of rows and of warnings the batch had when a file ended.
pub data FileEnd { file: Size, rows: Size, warnings: Size }

pub fn Batch.new() -> Batch { Batch { rows: Rows.new(), warnings: Warnings.new() } }

pub fn Batch.clear(edit self) {
  @rows.clear()
  @warnings.clear()
  @file_ends.clear()
}

// `origin` is the text's offset in its file.
pub fn Batch.scan(edit self, file_name: Str, origin: Size, text: [u8], scanner: Scanner) {
  @rows.start_text(file_name, origin)
  match scanner {
    :hand => @scan_by_hand(origin, text)
    :table => @scan_by_table(origin, text)
  }
}

// Each call is written as soon as it's read, while its branches still predict the writer's.
simd fn Batch.scan_by_hand(edit self, origin: Size, text: [u8]) {
  simd512.enable()
  findings.each_outcome(
    text,
    HandScanner {},
    (outcome, latest) => @add(origin, text, outcome, latest),
  )
}

simd fn Batch.scan_by_table(edit self, origin: Size, text: [u8]) {
  simd512.enable()
  findings.each_outcome(
    text,
    TableScanner.new(),
    (outcome, latest) => @add(origin, text, outcome, latest),
  )
}

inline fn Batch.add(edit self, origin: Size, text: [u8], outcome: Outcome, latest: Call) {
  match outcome {
    :listed => @rows.add(text, latest)
    :refused(refusal) => @warnings.add(origin, text, refusal)
    :prose => {}
  }
}

pub fn Batch.end_file(edit self, file: Size) {
  @file_ends.push(FileEnd { file, rows: @rows.bytes().size, warnings: @warnings.size() })
}
