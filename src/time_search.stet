// Finds the best times for a hearing, by judging each as an amendment to it would be. Planning
// hundreds of times can take minutes, so only those that might be listed are planned.
import json { Json }
import ./eligibility { MovingRoster }
import ./facts { Hearing, Interpreter }
import ./outlook { hope_for, ways_for }
import ./reports { Gap }
import ./rules
import ./spans { Span }
import ./staffing
import ./times { Item }

// `people` have private clients, so the route that holds a search can only run it.
pub type Search { hearing: Hearing, people: List<Interpreter>, requested: Int?, tried: List<Span> }

pub fn Search.new(
  take hearing: Hearing,
  take people: List<Interpreter>,
  requested: Int?,
  take tried: List<Span>,
) -> Search {
  Search { hearing, people, requested, tried }
}

pub data Found { items: List<Item>, never_served: List<Gap> }
pub Found is Json

// Whether staffing the hearing at this item's time gives just its status and relays.
spec fn Search.bears_out(self, item: Item) -> Bool {
  if item.time.ends_at <= @hearing.now { return false }

  (plan, report) = staffing.decide(Hearing { ..@hearing, time: item.time }, @people, @requested)
  rules.relays_in(plan) == item.relays and match item.status {
    :ready => report.status() == :ready
    :short_handed => report.status() == :short_handed
  }
}

pub fn Search.run(self, limit: Size) -> Found {
  claim every item in result.items { @bears_out(item) }

  first = @tried.first() else return Found { items: [], never_served: [] }
  var moving = MovingRoster(Hearing { ..@hearing, time: first }, @people), hopes = List<Item>()
  var never_served = staffing.decide(moving.hearing, @people, @requested).1.unserved
  for time in @tried {
    moving.move_to(time)
    never_served.retain(gap => {
      ways_for(moving.hearing, moving.roster, @hearing.participants[gap.participant], gap.cannot)
        .is_empty()
    })

    if hope_for(moving.hearing, moving.roster) is some(hope) { hopes.push(hope) }
  }

  Found { items: @settle(hopes, limit), never_served }
}

// Plans the best times, until all of the best have been planned. Planning never raises a time in
// the ranking, so the rest couldn't change the list.
fn Search.settle(self, take items: List<Item>, limit: Size) -> List<Item> {
  claim every item in result { @bears_out(item) }

  var moved = copy @hearing, planned = Set<Item>()
  loop {
    invariant every item in planned { @bears_out(item) }

    listed = times.best(items, limit)
    hope = listed.first_where(item => not planned.has(item)) else return listed
    moved.time = hope.time
    (plan, report) = staffing.decide(moved, @people, @requested)
    status = times.served(report.status()) else panic("everyone had a way")
    actual = Item { time: hope.time, status, relays: plan.relay_count() }
    planned.add(actual)
    items = items.map(item => if item == hope { actual } else { item })
  }
}
