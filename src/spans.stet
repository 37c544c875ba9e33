// Stretches of time. A span includes its start and not its end, so one may begin as another ends.
import json { Json }
import sql { Row }

pub data Span { starts_at: Moment, ends_at: Moment }
  where starts_at < ends_at, "has to end after it starts"

pub Span is Json
pub Span is Row

pub fn Span.length(self) -> Duration { @ends_at - @starts_at }

pub fn Span.contains(self, other: Span) -> Bool {
  @starts_at <= other.starts_at and other.ends_at <= @ends_at
}

pub fn Span.overlaps(self, other: Span) -> Bool {
  @starts_at < other.ends_at and other.starts_at < @ends_at
}

spec fn covers(spans: [Span], moment: Moment) -> Bool {
  any span in spans { span.starts_at <= moment and moment < span.ends_at }
}

spec fn are_apart(spans: [Span]) -> Bool {
  every later in 0..spans.size {
    every earlier in 0..later { spans[earlier].ends_at < spans[later].starts_at }
  }
}

// Returns the same time as the fewest spans, in order. Someone who offers a morning and its
// afternoon can then take a hearing that runs over noon.
pub fn merged(spans: [Span]) -> List<Span> {
  claim every moment: Moment { covers(result, moment) == covers(spans, moment) }
  claim are_apart(result)

  in_order = spans.sorted_by(each => each.starts_at)
  var joined = List<Span>()
  for next, span in in_order {
    invariant every moment: Moment { covers(joined, moment) == covers(in_order[..next], moment) }

    if edit joined.last() is some(last) and span.starts_at <= last.ends_at {
      last.ends_at = max(last.ends_at, span.ends_at)
    } else {
      joined.push(span)
    }
  }

  joined
}
