// What one job has found, ready to be printed.
import cpu/simd512
import ./call_rows { Rows }
import ./calls { Call, Refusal }
import ./clues { Clue }
import ./encoding
import ./findings { Collector, Scanner }
import ./hand_scanner { HandScanner }
import ./row_format
import ./rules
import ./table_scanner { TableScanner }
import ./warnings { Warnings }

// A file's warnings are printed after all of its rows, which may take up many batches.
pub data Batch {
  rows: Rows,
  clues: List<Clue> = [],  // `courses` and `tracts` have these in place of rows.
  latest_file: Size = 0,   // The file of any clues after the last file's end.
  warnings: Warnings,
  file_ends: List<FileEnd> = [],
  failure: Text? = none,  // Why the next file can't be read.
}

// How many clues, and how many bytes of rows and of warnings, the batch had when a file ended.
pub data FileEnd { file: Size, rows: Size, clues: Size, warnings: Size }

pub fn Batch.new() -> Batch { Batch { rows: Rows.new(), warnings: Warnings.new() } }

pub fn Batch.clear(edit self) {
  @rows.clear()
  @clues.clear()
  @warnings.clear()
  @file_ends.clear()
}

// `origin` is the text's offset in its file.
pub fn Batch.scan(edit self, file_name: Str, origin: Size, text: [u8], scanner: Scanner) {
  // It adds a row for each call of a sound list, with the origin added to every offset.
  spec plain = rules.with_plain_spaces(text)
  claim rules.is_sound(@rows.calls, plain)
  claim @rows.bytes()
    == (old @rows).bytes() + row_format.rows_of(@rows.lead_text(), origin, plain, @rows.calls)

  @rows.start_text(file_name, origin)
  changed = encoding.with_plain_spaces(text)
  match scanner {
    :hand => @scan_by_hand(changed else text)
    :table => @scan_by_table(changed else text)
  }
}

simd fn Batch.scan_by_hand(edit self, text: [u8]) {
  proved require @rows.calls == [] and @rows.are_right_for(text)

  simd512.enable()
  findings.collect(text, HandScanner {}, edit self)
}

simd fn Batch.scan_by_table(edit self, text: [u8]) {
  proved require @rows.calls == [] and @rows.are_right_for(text)

  simd512.enable()
  findings.collect(text, TableScanner.new(), edit self)
}

// Each call is written as soon as it's read, while its branches still predict the writer's.
Batch is Collector {
  spec fn listed(self) -> [Call] { @rows.calls }
  spec fn is_right_for(self, text: [u8]) -> Bool { @rows.are_right_for(text) }
  inline fn add_call(edit self, text: [u8], call: Call) { @rows.add(text, call) }

  inline fn add_refusal(edit self, text: [u8], refusal: Refusal) {
    @warnings.add(@rows.origin, text, refusal)
  }
}

// Adds the clues of a text, and the warnings that `scan` would.
pub fn Batch.find_clues(edit self, file: Size, origin: Size, text: [u8], scanner: Scanner) {
  changed = encoding.with_plain_spaces(text)
  plain = changed else text
  found = findings.scan(plain, scanner)
  @clues.append(clues.find(origin, plain, found))
  @latest_file = file
  for refusal in found.refusals { @warnings.add(origin, plain, refusal) }
}

pub fn Batch.end_file(edit self, file: Size) {
  @file_ends.push(FileEnd {
    file,
    rows: @rows.bytes().size,
    clues: @clues.size,
    warnings: @warnings.size(),
  })
}
