// Stretches of time. A span includes its start and not its end, so one may begin as another ends.
import json { Json }
import sql { Row }

pub data Span { starts_at: Moment, ends_at: Moment }
  where starts_at < ends_at, "has to end after it starts"

pub Span is Json
pub Span is Row

pub fn Span.length(self) -> Duration { @ends_at - @starts_at }

pub fn Span.contains(self, other: Span) -> Bool {
  @starts_at <= other.starts_at and other.ends_at <= @ends_at
}

pub fn Span.overlaps(self, other: Span) -> Bool {
  @starts_at < other.ends_at and other.starts_at < @ends_at
}

// Returns the same time as the fewest spans, in order. Someone who offers a morning and its
// afternoon can then take a hearing that runs over noon.
pub fn merged(spans: [Span]) -> List<Span> {
  var joined = List<Span>()
  for span in spans.sorted_by(each => each.starts_at) {
    if edit joined.last() is some(last) and span.starts_at <= last.ends_at {
      last.ends_at = max(last.ends_at, span.ends_at)
    } else {
      joined.push(span)
    }
  }

  joined
}
