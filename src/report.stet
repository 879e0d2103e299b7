// Writes calls as CSV, and words the warnings about refused ones.
import csv
import ./calls { Call, Refusal, Repair }

pub const header =
  "file,offset,length,kind,call,quadrant,degrees,minutes,seconds,distance,unit,repairs\n"

pub fn rows(file_name: Str, text: [u8], found: [Call]) -> Text {
  var writer = csv.Writer.for_programs(',', :lf)
  for call in found {
    writer.write_cell(file_name)
    writer.write_cell("{call.span.start}")
    writer.write_cell("{call.span.size()}")
    match call.value {
      :bearing(bearing) => {
        writer.write_cell("bearing")
        writer.write_cell("{bearing}")
        writer.write_cell("{bearing.meridian.letter}{bearing.side.letter}")
        writer.write_cell("{bearing.angle.degrees}")
        writer.write_cell("{bearing.angle.minutes}")
        writer.write_cell("{bearing.angle.seconds}")
        for _ in 0..2 { writer.write_cell("") }
      }
      :distance(distance) => {
        writer.write_cell("distance")
        writer.write_cell("{distance}")
        for _ in 0..4 { writer.write_cell("") }
        writer.write_cell("{distance.amount}")
        writer.write_cell(distance.unit.name)
      }
    }

    writer.write_cell(call.repairs.map(repair => describe(repair, text)).join(" "))
    writer.end_row()
  }

  writer.take_text()
}

// For example, 17:O>0 says that the O at byte 17 was read as 0.
fn describe(repair: Repair, text: [u8]) -> Text {
  "{repair.span.start}:{repair.span.of_text(text).utf8_lossy()}>{repair.fix.text}"
}

const max_lead_bytes = 16

// Quotes the original text on one line, even if it was broken over several. The quote goes back to
// the start of the word if that's near, so as to show "1S0 feet" and not just "0 feet".
pub fn warning(file_name: Str, text: [u8], refusal: Refusal) -> Text {
  lead = text[..refusal.span.start].last_items(max_lead_bytes)
  word_start = if lead.find_last_where(byte => byte.is_space()) is some(at) { at + 1 } else { 0 }
  start = refusal.span.start - lead.size + word_start
  quoted = text[start..refusal.span.end].utf8_lossy().words().list().join(" ")
  "{file_name}: byte {start}: {refusal.reason.message}: {quoted}"
}
