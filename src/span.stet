// The times whose readings an engineer has excluded.

// It includes both ends.
pub data Span { from: Moment, until: Moment } where from <= until

pub fn Span.overlaps(self, other: Span) -> Bool { @from <= other.until and other.from <= @until }

pub fn containing(spans: [Span], time: Moment) -> Span? {
  spans.first_where(span => span.from <= time <= span.until)
}

// Returns `limit`, or the last moment before any span that begins after `from` and by then.
pub fn before_next(spans: [Span], from: Moment, limit: Moment) -> Moment {
  var end = limit
  for span in spans {
    if from < span.from <= end { end = span.from - 1us }
  }

  end
}
