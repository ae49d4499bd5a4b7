// The times whose readings an engineer has excluded.

// It includes both ends.
pub data Span { from: Moment, until: Moment } where from <= until

pub fn Span.overlaps(self, other: Span) -> Bool { @from <= other.until and other.from <= @until }

pub fn is_excluded(spans: [Span], time: Moment) -> Bool {
  spans.any(span => span.from <= time <= span.until)
}
