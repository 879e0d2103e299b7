// Goes back over a run of bytes, as a slice's `skip` goes forward over one.

// Returns where the run of a set's bytes that ends at this offset starts.
pub inline fn run_start(bytes: [u8], end: Size, set: AsciiSet) -> Size {
  require end <= bytes.size
  claim result <= end

  var start = end
  while start > 0 and set.has(bytes[start - 1]) { start -= 1 }
  start
}
