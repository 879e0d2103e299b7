// What a row of the CSV has to say. Only claims use this, to judge the code that writes rows.
import ./calls { Bearing, Call, Distance, Repair }
import ./numbers { Amount }
import ./rules { bytes_at }

// `lead` is the first cell with its comma, and `origin` is the text's offset in its file.
pub spec fn rows_of(lead: [u8], origin: Size, text: [u8], found: [Call]) -> [u8] {
  found.flat_map(call => row_of(lead, origin, text, call))
}

pub spec fn row_of(lead: [u8], origin: Size, text: [u8], call: Call) -> [u8] {
  opaque

  lead + cells_of(origin, call) + repairs_cell(origin, text, call.repairs) + "\n"
}

pub spec fn cells_of(origin: Size, call: Call) -> [u8] {
  cell_of(origin + call.span.start) + cell_of(call.span.end - call.span.start) + match call.value {
    :bearing(bearing) => bearing_cells(bearing)
    :distance(distance) => distance_cells(distance)
  }
}

pub spec fn cell_of(number: Int) -> [u8] {
  require number >= 0

  digits_of(number, 1) + ","
}

pub spec fn bearing_cells(bearing: Bearing) -> [u8] {
  opaque

  bearing_text(bearing)
    + cell_of(bearing.angle.degrees)
    + cell_of(bearing.angle.minutes)
    + cell_of(bearing.angle.seconds)
    + ",,"
}

// The kind, the call and the quadrant.
pub spec fn bearing_text(bearing: Bearing) -> [u8] {
  meridian = if bearing.meridian is :north { "N".bytes } else { "S".bytes }
  side = if bearing.side is :east { "E".bytes } else { "W".bytes }
  angle = bearing.angle
  "bearing,\"".bytes
    + meridian
    + " "
    + digits_of(angle.degrees, 2)
    + "°"
    + digits_of(angle.minutes, 2)
    + "'"
    + digits_of(angle.seconds, 2)
    + "\"\" "
    + side
    + "\","
    + meridian
    + side
    + ","
}

pub spec fn distance_cells(distance: Distance) -> [u8] {
  opaque

  (amount, unit) = (amount_text(distance.amount), distance.unit.name.bytes)
  "distance,".bytes + amount + " " + unit + ",,,,," + amount + "," + unit + ","
}

pub spec fn amount_text(amount: Amount) -> [u8] {
  figures = digits_of(amount.scaled, amount.places + 1)
  point = figures.size - amount.places
  if amount.places == 0 { figures } else { figures[..point] + "." + figures[point..] }
}

// The repairs have spaces between them, and are quoted if one of them is of a quote.
pub spec fn repairs_cell(origin: Size, text: [u8], repairs: [Repair]) -> [u8] {
  all = repairs.flat_map(repair => repair_text(origin, text, repair))
  if all.size == 0 { return [] }
  cell = all[..all.size - 1]
  if repairs.any(repair => text.get(repair.span.start) == '"') {
    "\"".bytes + cell + "\""
  } else {
    cell
  }
}

pub spec fn repair_text(origin: Size, text: [u8], repair: Repair) -> [u8] {
  claim result.size > 0

  doubled = if text.get(repair.span.start) == '"' { "\"".bytes } else { "".bytes }
  digits_of(origin + repair.span.start, 1)
    + ":"
    + doubled
    + bytes_at(text, repair.span)
    + ">"
    + repair.fix.text
    + " "
}

// A number in decimal, with zeros before it if it would have fewer digits than `width`.
pub spec fn digits_of(number: Int, width: Int) -> [u8] {
  require number >= 0
  decreases number + max(width, 0)
  claim result.size >= max(width, 1)

  if number < 10 and width <= 1 {
    [u8(48 + number)]
  } else {
    digits_of(number / 10, width - 1) + [u8(48 + number % 10)]
  }
}
