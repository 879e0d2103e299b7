// What one job has found, ready to be printed.
import ./findings { Findings }
import ./report { Rows, Warnings }

// A file's warnings are printed after all of its rows, which may take up many batches.
pub data Batch {
  rows: Rows,
  warnings: Warnings,
  file_ends: List<FileEnd> = [],
  failure: Text? = none,  // Why the next file can't be read.
}

// How many bytes of rows and of warnings the batch had when a file ended.
pub data FileEnd { file: Size, rows: Size, warnings: Size }

pub fn Batch.new() -> Batch { Batch { rows: Rows.new(), warnings: Warnings.new() } }

pub fn Batch.clear(edit self) {
  @rows.clear()
  @warnings.clear()
  @file_ends.clear()
}

// `origin` is the text's offset in its file.
pub fn Batch.add(edit self, file_name: Str, origin: Size, text: [u8], found: Findings) {
  @rows.add(file_name, origin, text, found.calls)
  for refusal in found.refusals { @warnings.add(origin, text, refusal) }
}

pub fn Batch.end_file(edit self, file: Size) {
  @file_ends.push(FileEnd { file, rows: @rows.bytes().size, warnings: @warnings.size() })
}
