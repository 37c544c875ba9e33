// The times that a hearing could be moved to.
import json { Json }
import ./plans { Plan }
import ./reports { Report, Status }
import ./rules
import ./spans { Span }

pub type Served = ready | short_handed

pub table served(status: Status) -> Served? {
  :ready        => :ready
  :short_handed => :short_handed
  :unserved     => none
}

pub type Relays = Int where 0 <= it <= 200

// A time, and how well the hearing would be served then.
pub data Item { time: Span, status: Served, relays: Relays }
pub Item is Json

pub fn Item.is_met_by(self, plan: Plan, report: Report) -> Bool {
  claim result
    == (report.unserved.is_empty()
      and (@status == :short_handed
        or (report.missing_partners.is_empty() and report.doubled_up.is_empty()))
      and rules.relays_in(plan) <= @relays)

  got = served(report.status())
  (got == :ready or got == @status) and plan.relay_count() <= @relays
}

// Returns each time of this length that lies within a window, and starts on a quarter hour that
// isn't before `now`.
pub fn within(windows: [Span], length: Duration, now: Moment) -> List<Span> {
  require length > 0s

  var found = List<Span>()
  for window in windows {
    var start = max(window.starts_at, now).round_up(15m)
    while length <= window.ends_at - start {
      found.push(Span { starts_at: start, ends_at: start + length })
      start += 15m
    }
  }

  found
}

// Goes down the ranking, and lists each item unless it overlaps one that's already listed.
pub fn best(items: [Item], limit: Size) -> List<Item> {
  ranked = items.sorted_by(item => (item.relays, item.status != :ready, item.time.starts_at))
  var listed = List<Item>()
  for item in ranked {
    if listed.size < limit and not listed.any(better => better.time.overlaps(item.time)) {
      listed.push(item)
    }
  }

  listed
}
