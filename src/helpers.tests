import ./findings

// Describes what a scan finds: each call with its repairs, and then the reason for each refusal.
pub fn reading(text: [u8]) -> Text {
  found = findings.scan(text)
  described = found.calls.map(call => {
    value = match call.value {
      :bearing(bearing) => "{bearing}"
      :distance(distance) => "{distance}"
    }

    value + call.repairs.map(repair => " {repair.span.start}>{repair.fix.text}").join("")
  })

  (described + found.refusals.map(refusal => "{refusal.reason.message}")).join("; ")
}
