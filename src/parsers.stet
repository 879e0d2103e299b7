// What each of the two scanners does at the places that the sieve lets through.
import ./phrases { DistancePhrase, Phrase, Span }
import ./sieve { Place }
import ./usual { Layout }

pub trait Parser {
  // Returns the longest phrase at the place, whatever its shape.
  phrase_at(edit self, text: [u8], place: Place) -> Phrase?
    require place.is_in(text)
    claim if result is some(phrase) { phrase.span().start == place.start() }

  // These are quicker, and may return none for any phrase. Otherwise they agree with `phrase_at`.
  usual_bearing_in(edit self, window: [u8]) -> Layout?
    require window.size == usual.window_size
    claim if result is some(layout) { layout.is_in_order() }

  usual_distance_at(self, text: [u8], number: Span, unit_start: Size) -> DistancePhrase?
    claim if result is some(phrase) { phrase.number == number }
}
