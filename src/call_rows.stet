// Writes the rows of `scan`, as CSV.
//
// A row is put together from stores of a fixed size, each of which may run on past its own text.
// The next one overwrites the excess, so few branches depend on how long a cell is.
part proofs/call_rows

import csv
import ./calls { Bearing, Call, Distance, Fix, Repair }
import ./lookup { table_of }
import ./packed { byte_of }
import ./row_format { digits_of }
import ./vocabulary { Unit }

pub const header =
  "file,offset,length,kind,call,quadrant,degrees,minutes,seconds,distance,unit,repairs\n"

// Enough for a usual row after its file's name, or for a repair, and for the excess of a store.
const room = 160
const lead_step = 32

const never_quoted =
  ascii_set_where(byte => byte.is_letter() or byte.is_digit() or "./_- ".has(byte))

pub type Rows {
  buffer: List<u8> = [],
  size: Size = 0,       // Only this much of the buffer is rows. The rest is room for more.
  lead: List<u8> = [],  // The first cell and its comma, padded to a multiple of `lead_step`.
  lead_size: Size = 0,
  pub readonly origin: Size = 0,

  // The rows from before the latest text, and the calls of that text that have been given one.
  pub readonly earlier: ProofOnly<List<u8>> = proof_only([]),
  pub readonly calls: ProofOnly<List<Call>> = proof_only([]),
}
  claim @size <= @buffer.size and @lead_size <= @lead.size

pub fn Rows.new() -> Rows { Rows {} }
pub fn Rows.bytes(self) -> [u8] { @buffer[..@size] }
pub fn Rows.clear(edit self) { @size = 0 }

// The first cell of each row, and its comma.
pub fn Rows.lead_text(self) -> [u8] { @lead[..@lead_size] }

// Whether the latest text's rows are just those of its calls.
pub spec fn Rows.are_right_for(self, text: [u8]) -> Bool {
  @bytes() == @earlier + row_format.rows_of(@lead_text(), @origin, text, @calls)
}

// Says which file the next calls are from, and the offset there of the text that they're in.
pub fn Rows.start_text(edit self, file_name: Str, origin: Size) {
  claim @origin == origin
    and @calls == []
    and @earlier == (old self).bytes()
    and @bytes() == @earlier

  @lead.clear()
  if file_name.bytes.skip(0, never_quoted) == file_name.size {
    @lead.extend(file_name)
    @lead.push(',')
  } else {
    @lead.extend(first_cell(file_name))
  }

  @lead_size = @lead.size
  @lead.grow_to(@lead_size.round_up(lead_step), 0)
  @origin = origin
  (@earlier, @calls) = (proof_only(@buffer[..@size]), proof_only([]))
}

pub inline fn Rows.add(edit self, text: [u8], call: Call) {
  proved require every repair in call.repairs { repair.span.end <= text.size }
  claim @bytes() == (old self).bytes() + row_format.row_of(@lead_text(), @origin, text, call)
  claim @calls == old @calls + [call]

  var size = @size
  make_room(edit @buffer, size + @lead.size + room)
  @buffer[size..][..lead_step].copy_from(@lead[..lead_step])
  if @lead_size > lead_step { _ = put_text(edit @buffer, size, @lead) }
  size += @lead_size
  prove @buffer[..size] == (old self).bytes() + @lead[..@lead_size]

  if put_usual_cells(edit @buffer[size..][..room], @origin, call) is some(count) {
    size += count
  } else {
    size = put_text(edit @buffer, size, unusual_cells(@origin, call))
  }

  if not call.repairs.is_empty() {
    size = put_repairs(edit @buffer, size, @origin, text, call.repairs)
  }

  @buffer[size] = '\n'
  @size = size + 1
  @calls = proof_only(@calls + [call])
}

// The file's name, quoted if it has to be, and a comma.
pub fn first_cell(file_name: Str) -> Text {
  var writer = csv.Writer.for_programs(',', :lf)
  writer.write_cell(file_name)
  writer.write_cell("")
  writer.end_row()
  copy writer.take_text().trim_suffix("\n")
}

const growth_step = 4096

inline fn make_room(edit buffer: List<u8>, size: Size) {
  if buffer.size < size { buffer.grow_to(size + growth_step, 0) }
}

// Each function that puts something at an offset returns the offset after it.
fn put_text(edit buffer: List<u8>, at: Size, text: [u8]) -> Size {
  proved require at <= buffer.size
  claim result <= buffer.size and buffer[..result] == (old buffer)[..at] + text

  make_room(edit buffer, at + text.size + room)
  buffer[at..][..text.size].copy_from(text)
  at + text.size
}

// The cells between the file's name and the repairs, however long their numbers are.
fn unusual_cells(origin: Size, call: Call) -> List<u8> {
  claim result == row_format.cells_of(origin, call)

  proof digits_are_printed(origin + call.span.start, 1)
  var written = "{origin + call.span.start},{call.span.size()},".into_bytes()
  match call.value {
    :bearing(bearing) => {
      var row = [u8(0); room]
      size = put_bearing(edit row, 0, bearing)
      written.extend(row[..size])
    }
    :distance(distance) => {
      (amount, unit) = ("{distance.amount}", distance.unit.name)
      proof digits_are_padded(distance.amount.scaled, distance.amount.places + 1)
      written.extend("distance,{amount} {unit},,,,,{amount},{unit},")
    }
  }

  written
}

// Returns none if the length has more than two digits, or the amount more than eight.
inline fn put_usual_cells(edit row: [u8], origin: Size, call: Call) -> Size? {
  require row.size == room
  claim if result is some(end) {
    is_put(row, old row, 0, end, row_format.cells_of(origin, call))
  }

  length = try TwoDigits.of(call.span.size())
  comma = put_offset(edit row, origin + call.span.start)
  row[comma] = ','
  at = put_cell(edit row, comma + 1, length)
  match call.value {
    :bearing(bearing) => put_bearing(edit row, at, bearing)
    :distance(distance) => put_distance(edit row, at, distance)
  }
}

inline fn put(edit row: [u8], at: Size, text: [u8]) -> Size {
  claim is_put(row, old row, at, result, text)

  row[at..at + text.size].copy_from(text)
  at + text.size
}

type TwoDigits = Int where 0 <= it < 100

const padded_numbers: [u16; 100] = table_of(number => number.zero_pad(2).bytes.load_le16(0))

// Each has a number and a comma, and their size in its last byte.
const cells: [u32; 100] = table_of(number => {
  cell = "{number},"
  u32(cell.bytes.load_le64_padded()) | (u32(cell.size) << 24)
})

inline fn put_cell(edit row: [u8], at: Size, number: TwoDigits) -> Size {
  claim is_put(row, old row, at, result, row_format.cell_of(number))

  prove row_format.cell_of(number) == bytes_of(cells[number])[..Int((cells[number] >> 24) % 4)] by {
    cases number
  }

  row.store_le32(at, cells[number])
  at + Int((cells[number] >> 24) % 4)
}

inline fn put_bearing(edit row: [u8], start: Size, bearing: Bearing) -> Size {
  claim is_put(row, old row, start, result, row_format.bearing_cells(bearing))

  meridian = if bearing.meridian is :north { u8('N') } else { 'S' }
  side = if bearing.side is :east { u8('E') } else { 'W' }
  degrees = TwoDigits(bearing.angle.degrees)
  minutes = TwoDigits(bearing.angle.minutes)
  seconds = TwoDigits(bearing.angle.seconds)

  _ = put(edit row, start, `bearing,"N 00°00'00"" E",NE,   `)
  row[start + 9] = meridian
  row.store_le16(start + 11, padded_numbers[degrees])
  row.store_le16(start + 15, padded_numbers[minutes])
  row.store_le16(start + 18, padded_numbers[seconds])
  row[start + 23] = side
  row[start + 26] = meridian
  row[start + 27] = side
  prove every number in 0..100 {
    digits_of(number, 2) == bytes_of(padded_numbers[number])[..2]
  }

  prove is_put(row, old row, start, start + 29, row_format.bearing_text(bearing))

  after_degrees = put_cell(edit row, start + 29, degrees)
  after_minutes = put_cell(edit row, after_degrees, minutes)
  put(edit row, put_cell(edit row, after_minutes, seconds), ",,")
}

const eight_digits = 100_000_000
const ascii_zeros: u64 = 0x3030_3030_3030_3030

// A proof knows what's in a large table by the claim of its type.
type DigitTable { items: [u32; 10_000] }
  claim every number in 0..10_000 { @items[number] == spread_four(number) }

const four_digits = DigitTable.new()

fn DigitTable.new() -> DigitTable {
  DigitTable { items: table_of(number => spread_four(number)) }
}

fn spread_four(number: Int) -> u32 {
  require 0 <= number < 10_000
  claim byte_of(result, 0) == number / 1000 and byte_of(result, 1) == number / 100 % 10
  claim byte_of(result, 2) == number / 10 % 10 and byte_of(result, 3) == number % 10

  u32(
    number / 1000 + ((number / 100 % 10) << 8) + ((number / 10 % 10) << 16) + ((number % 10) << 24)
  )
}

// Returns the number's eight digits as the bytes 0 to 9, with the first in the lowest byte.
inline fn spread_digits(number: u32) -> u64 {
  require number < eight_digits
  claim has_digits(result, number)

  u64(four_digits.items[number / 10_000]) | (u64(four_digits.items[number % 10_000]) << 32)
}

// How many of the digits are leading zeros, if at least `kept` of them have to stay.
inline fn count_padding(digits: u64, kept: Int) -> Int {
  require 1 <= kept <= 8

  min(digits.trailing_zeros() >> 3, 8 - kept)
}

inline fn put_short_number(edit row: [u8], at: Size, number: Int) -> Size {
  claim is_put(row, old row, at, result, digits_of(number, 1))

  digits = spread_digits(u32(number))
  padding = count_padding(digits, 1)
  proof digits_without_padding(digits, number, 1)
  proof shift_drops_bytes(digits | ascii_zeros, padding)
  put_short_text(edit row, at, ShortText {
    bytes: (digits | ascii_zeros) >> (8 * padding),
    size: 8 - padding,
  })
}

type LongSize = Int where 1 <= it <= 9

// Puts an offset at the start of the row.
inline fn put_offset(edit row: [u8], offset: Size) -> Size {
  claim is_put(row, old row, 0, result, digits_of(offset, 1))

  if offset < eight_digits { return put_short_number(edit row, 0, offset) }
  high = offset / eight_digits
  at = if high < 10 {
    row[0] = '0' + u8(high)
    1
  } else {
    put_long_number(edit row, high)
  }

  digits = spread_digits(u32(offset % eight_digits))
  proof digits_without_padding(digits, offset % eight_digits, 8)
  proof digits_join(high, offset % eight_digits, 8, eight_digits)
  put_short_text(edit row, at, ShortText { bytes: digits | ascii_zeros, size: 8 })
}

fn put_long_number(edit row: [u8], number: Size) -> LongSize {
  claim is_put(row, old row, 0, result, digits_of(number, 1))

  if number < eight_digits {
    put_short_number(edit row, 0, number)
  } else {
    proof digits_are_printed(number, 1)
    put(edit row, 0, "{number}")
  }
}

// Up to eight bytes of text, which one store can put.
type ShortText { bytes: u64, size: Int } where 0 <= size <= 8

fn ShortText.of(text: [u8]) -> ShortText {
  ShortText { bytes: text.load_le64_padded(), size: text.size }
}

const unit_names = Unit.all.map(unit => ShortText.of(unit.name))
const fix_endings = Fix.all.map(fix => ShortText.of(">{fix.text} "))

inline fn put_short_text(edit row: [u8], at: Size, short: ShortText) -> Size {
  claim is_put(row, old row, at, result, short.text())

  row.store_le64(at, short.bytes)
  at + short.size
}

inline fn put_distance(edit row: [u8], start: Size, distance: Distance) -> Size? {
  claim if result is some(end) {
    is_put(row, old row, start, end, row_format.distance_cells(distance))
  }

  (scaled, places) = (distance.amount.scaled, distance.amount.places)
  if scaled >= eight_digits or places >= 8 { return none }
  digits = spread_digits(u32(scaled))
  padding = count_padding(digits, places + 1)
  integer = ShortText { bytes: (digits | ascii_zeros) >> (8 * padding), size: 8 - places - padding }
  fraction = ShortText {
    bytes: (((digits | ascii_zeros) >> (56 - 8 * places)) & ~u64(0xff)) | '.',
    size: places + Int(places > 0),
  }

  unit = unit_names[Int(distance.unit)]
  proof digits_without_padding(digits, scaled, places + 1)
  proof shift_drops_bytes(digits | ascii_zeros, padding)
  prove fraction.text()
      == if places == 0 {
        []
      } else {
        ".".bytes + bytes_of(digits | ascii_zeros)[8 - places..]
      } by {
    cases places
  }

  prove integer.text() + fraction.text() == row_format.amount_text(distance.amount)
  prove unit.text() == distance.unit.name.bytes by { cases distance.unit }
  call = put(edit row, start, "distance,")
  space = put_short_text(edit row, put_short_text(edit row, call, integer), fraction)
  row[space] = ' '
  amount = put(edit row, put_short_text(edit row, space + 1, unit), ",,,,,,,,") - 3
  comma = put_short_text(edit row, put_short_text(edit row, amount, integer), fraction)
  row[comma] = ','
  put(edit row, put_short_text(edit row, comma + 1, unit), ",")
}

// For example, 17:O>0 says that the O at byte 17 was read as 0.
simd fn put_repairs(
  edit buffer: List<u8>,
  start: Size,
  origin: Size,
  text: [u8],
  repairs: [Repair],
) -> Size {
  proved require repairs.size > 0 and every repair in repairs { repair.span.end <= text.size }
  claim result <= buffer.size
    and buffer[..result] == (old buffer)[..start] + row_format.repairs_cell(origin, text, repairs)

  // Of all that's ever repaired, only the mark " calls for quotes.
  is_quoted = repairs.count(repair => text[repair.span.start] == '"') > 0
  buffer[start] = '"'
  var size = start + Int(is_quoted)
  spec opened = buffer[..size]
  for index, repair in repairs {
    invariant size <= buffer.size
      and buffer[..size]
        == opened + repairs[..index].flat_map(done => row_format.repair_text(origin, text, done))

    make_room(edit buffer, size + room)
    size += put_repair(edit buffer[size..][..room], origin, text, repair)
  }

  buffer[size - 1] = '"'
  size - 1 + Int(is_quoted)
}

inline fn put_repair(edit row: [u8], origin: Size, text: [u8], repair: Repair) -> Size {
  proved require repair.span.end <= text.size
  claim is_put(row, old row, 0, result, row_format.repair_text(origin, text, repair))

  colon = put_offset(edit row, origin + repair.span.start)
  row[colon] = ':'

  // A mark has up to six bytes. A quote is doubled by starting the row's copy one byte later.
  original = ShortText { bytes: eight_bytes(text, repair.span.start), size: repair.span.size() }
  row[colon + 1] = '"'
  at = colon + 1 + Int(u8.wrap(original.bytes) == '"')
  ending = fix_endings[Int(repair.fix)]
  prove ending.text() == ">".bytes + repair.fix.text + " "
  put_short_text(edit row, put_short_text(edit row, at, original), ending)
}

inline fn eight_bytes(text: [u8], start: Size) -> u64 {
  proved require start <= text.size
  claim every k in 0..8 { byte_of(result, k) == (text.get(start + k) else 0) }

  text.le64(start) else text[start..].load_le64_padded()
}
