import sim
import ./calls { Value }
import ./findings
import ./numbers { Amount }
import ./phrases { Span }
import ./plain_report
import ./vocabulary { marks }

const names: List<Text> = ["-", "", "\\.", "a,\"b\"\n.txt", "é".repeat(10), "long/".repeat(60)]

// Offsets that are about to gain a digit, or to change one of those that rows share.
const origins: List<Size> = [0, 9_990, 99_999_990, 199_999_990, 999_999_990, 1 << 55]

fn expect_plain_rows(name: Str, origin: Size, text: [u8], found: [Call]) {
  var rows = Rows.new()
  rows.start_text(name, origin)
  for call in found { rows.add(text, call) }
  expect rows.bytes() == plain_report.rows(name, origin, text, found).bytes
}

test "rows are written as the plain version writes them" {
  text = concat([
    "N 4O*3O'l5\" E l,32O.5 feet; S 5° W .05 mile; N 90 W 9223372036854775807 rods; ",
    "N 1{" ".repeat(1200)}2 3 E {"O".repeat(300)}1 varas .{"0".repeat(300)}1 perches",
  ])

  found = findings.scan(text, :hand).calls
  expect found.size == 9
  expect_plain_rows(each(names), each(origins), text, found)
}

test "each mark that's repaired is quoted as the plain version quotes it" {
  for mark in marks {
    text = concat(["N 4O", mark.bytes, "3O' E"])
    expect_plain_rows("-", 0, text, findings.scan(text, :hand).calls)
  }
}

test "any amount is written as the plain version writes it" (number: Size, origin: u32) {
  amount = Amount { scaled: number >> Sim.below(57), places: Sim.below(sim.one_of([3, 20])) }
  value = Value.distance(Distance { amount, unit: sim.one_of(Unit.all) })
  call = Call { span: Span { start: 0, end: Sim.below(200) }, value, repairs: [] }
  expect_plain_rows(sim.one_of(names), origin, "", [call])
}

test "amounts are written plainly on each side of every power of ten" {
  for power in 0..=18 {
    for places in 0..=10 {
      for scaled in [Int(10).pow(power) - 1, Int(10).pow(power)] {
        value = Value.distance(Distance { amount: Amount { scaled, places }, unit: :feet })
        call = Call { span: Span { start: 0, end: 1 }, value, repairs: [] }
        expect_plain_rows("-", min(scaled, 1 << 55), "", [call])
      }
    }
  }
}
