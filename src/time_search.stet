// Finds the best times for a hearing, by judging each as an amendment to it would be.
import json { Json }
import ./facts { Hearing, Interpreter }
import ./reports { Gap }
import ./spans { Span }
import ./staffing
import ./times { Item }

// `people` have private clients, so the route that holds a search can only run it.
pub type Search { hearing: Hearing, people: List<Interpreter>, tried: List<Span> }

pub fn Search.new(
  take hearing: Hearing,
  take people: List<Interpreter>,
  take tried: List<Span>,
) -> Search {
  Search { hearing, people, tried }
}

pub data Found { items: List<Item>, never_served: List<Gap> }
pub Found is Json

pub fn Search.run(self, limit: Size) -> Found {
  var moved = copy @hearing, items = List<Item>(), never_served = List<Gap>()
  for at, time in @tried {
    moved.time = time
    (plan, report) = staffing.decide(moved, @people)
    never_served = report.unserved.filter(gap => at == 0 or never_served.has(gap))
    if times.served(report.status()) is some(status) {
      items.push(Item { time, status, relays: plan.relay_count() })
    }
  }

  Found { items: times.best(items, limit), never_served }
}
