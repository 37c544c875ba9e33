// The times that a hearing could be moved to.
import json { Json }
import ./plans { Plan }
import ./reports { Report, Status }
import ./rules
import ./spans { Span }

pub type Served = ready | short_handed

pub table served(status: Status) -> Served? {
  :ready        => :ready
  :short_handed => :short_handed
  :unserved     => none
}

pub type Relays = Int where 0 <= it <= 200

// A time, and how well the hearing would be served then.
pub data Item { time: Span, status: Served, relays: Relays }
pub Item is Json

pub fn Item.is_met_by(self, plan: Plan, report: Report) -> Bool {
  claim result
    == (report.unserved.is_empty()
      and (@status == :short_handed
        or (report.missing_partners.is_empty() and report.doubled_up.is_empty()))
      and rules.relays_in(plan) <= @relays)

  got = served(report.status())
  (got == :ready or got == @status) and plan.relay_count() <= @relays
}

spec fn is_on_a_quarter(moment: Moment) -> Bool { moment.micros() % 900_000_000 == 0 }

spec fn is_tried(time: Span, window: Span, length: Duration, now: Moment) -> Bool {
  window.starts_at <= time.starts_at
    and time.ends_at <= window.ends_at
    and time.ends_at - time.starts_at == length
    and time.starts_at >= now
    and is_on_a_quarter(time.starts_at)
}

// Returns each time of this length that lies within a window, and starts on a quarter hour that
// isn't before `now`.
pub fn within(windows: [Span], length: Duration, now: Moment) -> List<Span> {
  require length > 0s
  claim every time: Span {
    result.has(time) == any window in windows { is_tried(time, window, length, now) }
  }

  var found = List<Span>()
  for window in windows {
    spec earlier = found
    var start = max(window.starts_at, now).round_up(15m)
    while length <= window.ends_at - start {
      invariant start >= now and start >= window.starts_at
      invariant is_on_a_quarter(start) or start >= window.ends_at
      invariant every time: Span {
        found.has(time)
          == (earlier.has(time) or (is_tried(time, window, length, now) and time.starts_at < start))
      }

      found.push(Span { starts_at: start, ends_at: start + length })
      start += 15m
    }
  }

  found
}

spec fn ranks_above(first: Item, second: Item) -> Bool {
  if first.relays != second.relays { return first.relays < second.relays }
  if first.status != second.status { return first.status == :ready }
  first.time.starts_at < second.time.starts_at
}

spec fn clash(first: Item, second: Item) -> Bool {
  max(first.time.starts_at, second.time.starts_at) < min(first.time.ends_at, second.time.ends_at)
}

spec fn are_ranked_and_apart(listed: [Item]) -> Bool {
  every later in 0..listed.size {
    every earlier in 0..later {
      not ranks_above(listed[later], listed[earlier]) and not clash(listed[earlier], listed[later])
    }
  }
}

// It's listed, or overlaps a better item that is, or the list is full of better ones.
spec fn is_accounted_for(item: Item, listed: [Item], limit: Int) -> Bool {
  (any other in listed { clash(other, item) and not ranks_above(item, other) })
    or (listed.size == limit and every other in listed { not ranks_above(item, other) })
}

// Goes down the ranking, and lists each item unless it overlaps one that's already listed.
pub fn best(items: [Item], limit: Size) -> List<Item> {
  claim result.size <= limit and are_ranked_and_apart(result)
  claim every item in result { items.has(item) }
  claim every item in items { is_accounted_for(item, result, limit) }

  ranked = items.sorted_by(item => (item.relays, item.status != :ready, item.time.starts_at))
  var listed = List<Item>()
  for next, item in ranked {
    invariant listed.size <= limit and are_ranked_and_apart(listed)
    invariant every each in listed { ranked[..next].has(each) }
    invariant every done in ranked[..next] { is_accounted_for(done, listed, limit) }

    if listed.size < limit and not listed.any(better => better.time.overlaps(item.time)) {
      listed.push(item)
    }
  }

  listed
}
