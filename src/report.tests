import sim
import ./findings
import ./numbers { Amount }
import ./phrases { Span }
import ./vocabulary { marks }

// The slow and obvious way to write the rows.
fn plain_rows(file_name: Str, origin: Size, text: [u8], found: [Call]) -> Text {
  var writer = csv.Writer.for_programs(',', :lf)
  for call in found {
    writer.write_cell(file_name)
    writer.write_cell("{origin + call.span.start}")
    writer.write_cell("{call.span.size()}")
    match call.value {
      :bearing(bearing) => {
        writer.write_cell("bearing")
        writer.write_cell("{bearing}")
        writer.write_cell("{bearing.meridian.letter}{bearing.side.letter}")
        writer.write_cell("{bearing.angle.degrees}")
        writer.write_cell("{bearing.angle.minutes}")
        writer.write_cell("{bearing.angle.seconds}")
        for _ in 0..2 { writer.write_cell("") }
      }
      :distance(distance) => {
        writer.write_cell("distance")
        writer.write_cell("{distance}")
        for _ in 0..4 { writer.write_cell("") }
        writer.write_cell("{distance.amount}")
        writer.write_cell(distance.unit.name)
      }
    }

    writer.write_cell(call.repairs.map(repair => describe(repair, origin, text)).join(" "))
    writer.end_row()
  }

  writer.take_text()
}

fn describe(repair: Repair, origin: Size, text: [u8]) -> Text {
  "{origin + repair.span.start}:{repair.span.of_text(text).utf8_lossy()}>{repair.fix.text}"
}

const names: List<Text> = ["-", "", "\\.", "a,\"b\"\n.txt", "é".repeat(10), "long/".repeat(60)]

// Offsets that are about to gain a digit, or to change one of those that rows share.
const origins: List<Size> = [0, 9_990, 99_999_990, 199_999_990, 999_999_990, 1 << 55]

fn expect_plain_rows(name: Str, origin: Size, text: [u8], found: [Call]) {
  var rows = Rows.new()
  rows.add(name, origin, text, found)
  expect rows.bytes() == plain_rows(name, origin, text, found).bytes
}

test "rows are written as the plain version writes them" {
  text = concat([
    "N 4O*3O'l5\" E l,32O.5 feet; S 5° W .05 mile; N 90 W 9223372036854775807 rods; ",
    "N 1{" ".repeat(1200)}2 3 E {"O".repeat(300)}1 varas .{"0".repeat(300)}1 perches",
  ])

  found = findings.scan(text, :hand).calls
  expect found.size == 9
  expect_plain_rows(each(names), each(origins), text, found)
}

test "each mark that's repaired is quoted as the plain version quotes it" {
  for mark in marks {
    text = concat(["N 4O", mark.bytes, "3O' E"])
    expect_plain_rows("-", 0, text, findings.scan(text, :hand).calls)
  }
}

test "any amount is written as the plain version writes it" (number: Size, origin: u32) {
  amount = Amount { scaled: number >> Sim.below(57), places: Sim.below(sim.one_of([3, 20])) }
  value = Value.distance(Distance { amount, unit: sim.one_of(Unit.all) })
  call = Call { span: Span { start: 0, end: Sim.below(200) }, value, repairs: [] }
  expect_plain_rows(sim.one_of(names), origin, "", [call])
}

test "amounts are written plainly on each side of every power of ten" {
  for power in 0..=18 {
    for places in 0..=10 {
      for scaled in [Int(10).pow(power) - 1, Int(10).pow(power)] {
        value = Value.distance(Distance { amount: Amount { scaled, places }, unit: :feet })
        call = Call { span: Span { start: 0, end: 1 }, value, repairs: [] }
        expect_plain_rows("-", min(scaled, 1 << 55), "", [call])
      }
    }
  }
}
