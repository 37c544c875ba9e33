// Tells the clerk what came of their request for an interpreter.
import json { Json }
import sql { Row }
import ./eligibility
import ./facts { Hearing, Interpreter }
import ./planner
import ./plans { Plan }
import ./rules

pub type Outcome = booked | unavailable | no_place
pub Outcome is Json, Row

// `plan` was made for these `people`, who have to include the one who is `requested`.
pub fn outcome(hearing: Hearing, people: [Interpreter], requested: Int, plan: Plan) -> Outcome {
  claim (result == :booked) == any link in rules.links_in(plan) { rules.works_on(link, requested) }

  // Nobody has `no_place` unless they're free, or is `unavailable` unless they're ruled out.
  claim result == :booked or any person in people {
    person.id == requested
      and if result == :no_place {
        rules.is_free(hearing, person)
      } else {
        not rules.is_free(hearing, person) or rules.worked_privately_for_a_party(hearing, person)
      }
  }

  if plan.interpreter_ids().has(requested) { return :booked }

  at = people.find_where(person => person.id == requested) else panic("they're always read")
  if not eligibility.is_available(hearing, people[at]) { return :unavailable }
  if not eligibility.has_conflict(hearing, people[at]) { return :no_place }

  // A private client who costs someone a place has to look like their not being free. One who
  // doesn't mustn't show at all.
  if would_be_booked_without_clients(hearing, people, at) { :unavailable } else { :no_place }
}

fn would_be_booked_without_clients(hearing: Hearing, people: [Interpreter], at: Int) -> Bool {
  var cleared = copy people
  cleared[at].earlier_work = []
  planner.plan(hearing, cleared, people[at].id).interpreter_ids().has(people[at].id)
}
