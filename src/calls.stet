// The calls that a scan reports.
import ./numbers { Amount }
import ./phrases { Span }
import ./rules
import ./vocabulary { Meridian, Side, Unit }

pub data Call { span: Span, value: Value, repairs: List<Repair> }
pub type Value = bearing(Bearing) | distance(Distance)

Value is Shown {
  fn text(self) -> Text {
    match self {
      :bearing(bearing) => "{bearing}"
      :distance(distance) => "{distance}"
    }
  }
}

// A stretch of the original text, and what it was read as.
pub data Repair { span: Span, fix: Fix }

pub table Fix | text: Str {
  zero        | "0"
  one         | "1"
  degree_sign | "°"
}

// What a phrase turns out to be. Prose only had the shape of a call, as the word NOW does.
pub type Reading = call(Call) | refused(Refusal) | prose

// Text that was meant as a call but can't be trusted, and that a person should look at.
pub data Refusal { span: Span, reason: Reason }

const max_lead_bytes = 16

// A warning goes back to the start of the word if that's near, so as to show "1S0 feet" and not
// just "0 feet".
pub fn Refusal.warning_start(self, text: [u8]) -> Size {
  require @span.start <= text.size

  lead = text[..@span.start].last_items(max_lead_bytes)
  word_start = if lead.find_last_where(byte => byte.is_space()) is some(at) { at + 1 } else { 0 }
  @span.start - lead.size + word_start
}

pub table Reason   | message: Str {
  out_of_range     | "bearing out of range"
  unclear_bearing  | "unclear bearing"
  unclear_distance | "unclear distance"
}

pub data Distance { amount: Amount, unit: Unit }

Distance is Shown {
  fn text(self) -> Text { "{@amount} {@unit.name}" }
}

pub data Angle { degrees: Int, minutes: Int, seconds: Int }

pub type Bearing {
  pub readonly meridian: Meridian,
  pub readonly angle: Angle,
  pub readonly side: Side,
}
  claim 0 <= @angle.degrees <= 90 and 0 <= @angle.minutes < 60 and 0 <= @angle.seconds < 60
  // No bearing leaves its quadrant.
  claim @angle.degrees * 3600 + @angle.minutes * 60 + @angle.seconds <= 90 * 3600

pub fn Bearing.checked(meridian: Meridian, angle: Angle, side: Side) -> Bearing? {
  // Every angle that's in range is accepted, as it is.
  claim if result is some(bearing) {
    bearing.meridian == meridian and bearing.angle == angle and bearing.side == side
  }

  claim if angle.degrees >= 0 and 0 <= angle.minutes <= 59 and 0 <= angle.seconds <= 59 {
    (result is not none) == (angle.degrees * 3600 + angle.minutes * 60 + angle.seconds <= 324_000)
  }

  is_acute = 0 <= angle.degrees < 90 and 0 <= angle.minutes < 60 and 0 <= angle.seconds < 60
  is_right = angle == Angle { degrees: 90, minutes: 0, seconds: 0 }
  if is_acute or is_right { Bearing { meridian, angle, side } } else { none }
}

Bearing is Shown {
  fn text(self) -> Text {
    minutes = @angle.minutes.zero_pad(2)
    seconds = @angle.seconds.zero_pad(2)
    "{@meridian.letter} {@angle.degrees.zero_pad(2)}°{minutes}'{seconds}\" {@side.letter}"
  }
}

// The readers treat an empty distance at the start of the text as they would no earlier call.
pub fn no_call() -> Call {
  nothing = Distance { amount: Amount { scaled: 0, places: 0 }, unit: :feet }
  Call { span: Span { start: 0, end: 0 }, value: :distance(nothing), repairs: [] }
}

// Adds a repair for each letter that stands for a digit in a number.
pub fn add_digit_repairs(edit repairs: List<Repair>, text: [u8], number: Span) {
  require number.end <= text.size
  claim (old repairs).is_prefix_of(repairs) and rules.lists_letters(repairs, text, number)
  claim every repair in repairs[(old repairs).size..] {
    repair.fix is not :degree_sign and rules.is_inside(repair, number) and rules.fits(repair, text)
  }

  for at in number.start..number.end {
    span = Span { start: at, end: at + 1 }
    if text[at] == 'O' { repairs.push(Repair { span, fix: :zero }) }
    if text[at] == 'l' { repairs.push(Repair { span, fix: :one }) }
  }
}
