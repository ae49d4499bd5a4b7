// The times whose readings an engineer has excluded.
import ./timeline { is_covered }

// It includes both ends.
pub data Span { from: Moment, until: Moment } where from <= until

pub fn Span.overlaps(self, other: Span) -> Bool { @from <= other.until and other.from <= @until }

pub fn containing(spans: [Span], time: Moment) -> Span? {
  claim (result is not none) == is_covered(spans, time)
  claim if result is some(found) { spans.has(found) and found.from <= time <= found.until }

  spans.first_where(span => span.from <= time <= span.until)
}

// Returns `limit`, or the last moment before any span that begins after `from` and by then.
pub fn before_next(spans: [Span], from: Moment, limit: Moment) -> Moment {
  claim if from <= limit { from <= result <= limit }
  claim every span in spans { not (from < span.from <= result) }

  var end = limit
  for span in spans {
    if from < span.from <= end { end = span.from - 1us }
  }

  end
}
