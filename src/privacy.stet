// Proves that staffing a hearing gives away no private client. Nothing calls this code. Each
// function says `fails nothing`, so that staffing can't gain a refusal that isn't compared.
import ./eligibility { Roster }
import ./facts { Hearing, Interpreter }
import ./planner
import ./requests
import ./rules
import ./staffing

// Whatever the interpreters' records are, the report says nothing that the plan doesn't.
pub fn report_only_follows_the_plan(
  hearing: Hearing,
  ours: [Interpreter],
  theirs: [Interpreter],
  requested: Int?,
) -> Bool fails nothing {
  claim result

  (first, second) =
    (staffing.decide(hearing, ours, requested), staffing.decide(hearing, theirs, requested))
  first.0 != second.0 or first.1 == second.1
}

spec fn is_ruled_out(hearing: Hearing, person: Interpreter) -> Bool {
  rules.worked_privately_for_a_party(hearing, person) or not rules.is_free(hearing, person)
}

// These may have any clients, availability and other hearings, if both or neither are ruled out.
spec fn look_alike(hearing: Hearing, first: Interpreter, second: Interpreter) -> Bool {
  first.id == second.id
    and first.has_video == second.has_video
    and first.skills == second.skills
    and is_ruled_out(hearing, first) == is_ruled_out(hearing, second)
}

// A plan and its report depend on who is ruled out, and not on why, or on any other client.
pub fn reasons_are_hidden(
  hearing: Hearing,
  ours: [Interpreter],
  theirs: [Interpreter],
  requested: Int?,
) -> Bool fails nothing {
  proved require ours.size == theirs.size
  proved require every at, person in ours { look_alike(hearing, person, theirs[at]) }
  claim result

  (first, second) =
    (staffing.decide(hearing, ours, requested), staffing.decide(hearing, theirs, requested))

  // The planner only uses people to make its roster, and that comes out the same.
  prove identical(eligibility.offers(hearing, ours), eligibility.offers(hearing, theirs))
  prove identical(Roster(hearing, ours), Roster(hearing, theirs))
  first == second
}

// If someone is requested and not booked, their clients only change the outcome if they'd be booked
// without those. It's then `unavailable`, as it is for someone who isn't free.
pub fn outcome_hides_clients(hearing: Hearing, people: [Interpreter], at: Int) -> Bool
    fails nothing {
  proved require 0 <= at < people.size
  proved require every other, person in people { other == at or person.id != people[at].id }
  proved require rules.worked_privately_for_a_party(hearing, people[at])
  claim result

  var cleared = copy people
  cleared[at].earlier_work = []
  id = people[at].id
  shown = requests.outcome(hearing, people, id, planner.plan(hearing, people, id))
  without = requests.outcome(hearing, cleared, id, planner.plan(hearing, cleared, id))
  shown == if without == :booked { :unavailable } else { without }
}
