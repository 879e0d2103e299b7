import ./findings

// Describes what both scanners find: each call with its repairs, and then each refusal's reason.
pub fn reading(text: [u8]) -> Text {
  found = findings.scan(text, :hand)
  expect findings.scan(text, :table) == found
  described = found.calls.map(call => {
    "{call.value}" + call.repairs.map(repair => " {repair.span.start}>{repair.fix.text}").join("")
  })

  (described + found.refusals.map(refusal => "{refusal.reason.message}")).join("; ")
}
