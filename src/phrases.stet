// What a scanner finds: text in the shape of a call, whose numbers haven't been read yet.
//
//   bearing  = meridian "."? gap part{1,3} side
//   part     = (digit (digit | "." | "/")* glyph? | glyph) gap (mark gap)?
//   distance = (digit | "." | "/" | ",")* (digit | glyph) ")"? space* unit
//
// A bearing doesn't follow a letter or a digit, and something has to come between its numbers. A
// distance takes in all the figures before it, even the ll of "all rods". No letter follows either.
// A word that is spelled out may have a break in it, and no piece of a broken mark is a side. The
// leftmost phrase wins, then the longest, and phrases don't overlap.
import ./vocabulary { Mark, Meridian, Side, Unit }

pub type Phrase = bearing(BearingPhrase) | distance(DistancePhrase)

pub fn Phrase.span(self) -> Span {
  match self {
    :bearing(bearing) => bearing.span
    :distance(distance) => distance.span
  }
}

pub data Span { start: Size, end: Size } where start <= end

pub fn Span.size(self) -> Size { @end - @start }

pub fn Span.holds(self, inner: Span) -> Bool { @start <= inner.start and inner.end <= @end }

pub fn Span.of_text(self, text: [u8]) -> [u8] {
  require @end <= text.size

  text[@start..@end]
}

// A number in a bearing, and the mark after it, if there is one.
pub data Part { number: Span, mark: Marked? }
pub data Marked { kind: Mark, span: Span }

pub data BearingPhrase {
  span: Span,
  meridian: Meridian,
  first: Part,
  second: Part?,
  third: Part?,
  side: Side,
} where has_parts(span, first, second, third)

// The numbers and marks lie within their phrase, one after another.
fn has_parts(span: Span, first: Part, second: Part?, third: Part?) -> Bool {
  third_start = third?.number.start else span.end
  second_start = second?.number.start else span.end
  span.start <= first.number.start
    and ends_by(first, second_start)
    and (if second is some(part) { ends_by(part, third_start) } else { third is none })
    and (if third is some(part) { ends_by(part, span.end) } else { true })
}

fn ends_by(part: Part, end: Size) -> Bool {
  mark = part.mark else return part.number.end <= end
  part.number.end <= mark.span.start and mark.span.end <= end
}

pub data DistancePhrase { span: Span, number: Span, unit: Unit }
  where span.holds(number) and number.end < span.end
