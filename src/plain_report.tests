// The slow and obvious way to write rows and warnings.
import csv
import ./calls { Call, Refusal, Repair }

pub fn rows(file_name: Str, origin: Size, text: [u8], found: [Call]) -> Text {
  var writer = csv.Writer.for_programs(',', :lf)
  for call in found {
    writer.write_cell(file_name)
    writer.write_cell("{origin + call.span.start}")
    writer.write_cell("{call.span.size()}")
    match call.value {
      :bearing(bearing) => {
        writer.write_cell("bearing")
        writer.write_cell("{bearing}")
        writer.write_cell("{bearing.meridian.letter}{bearing.side.letter}")
        writer.write_cell("{bearing.angle.degrees}")
        writer.write_cell("{bearing.angle.minutes}")
        writer.write_cell("{bearing.angle.seconds}")
        for _ in 0..2 { writer.write_cell("") }
      }
      :distance(distance) => {
        writer.write_cell("distance")
        writer.write_cell("{distance}")
        for _ in 0..4 { writer.write_cell("") }
        writer.write_cell("{distance.amount}")
        writer.write_cell(distance.unit.name)
      }
    }

    writer.write_cell(call.repairs.map(repair => describe(repair, origin, text)).join(" "))
    writer.end_row()
  }

  writer.take_text()
}

fn describe(repair: Repair, origin: Size, text: [u8]) -> Text {
  "{origin + repair.span.start}:{repair.span.of_text(text).utf8_lossy()}>{repair.fix.text}"
}

pub fn warning(file_name: Str, original: [u8], refusal: Refusal) -> Text {
  text = original.replace("\u{a0}", "  ")
  lead = text[..refusal.span.start].last_items(16)
  word_start = if lead.find_last_where(byte => byte.is_space()) is some(at) { at + 1 } else { 0 }
  start = refusal.span.start - lead.size + word_start
  quoted = text[start..refusal.span.end].utf8_lossy().words().list().join(" ")
  "{file_name}: byte {start}: {refusal.reason.message}: {quoted}\n"
}
