// Finds a place for the interpreter whom a clerk requested, and tells the clerk what came of that.
import json { Json }
import sql { Row }
import ./eligibility { Roster }
import ./facts { Hearing, Interpreter }
import ./planner
import ./plans { Plan }
import ./reports { Report }
import ./rules
import ./seat_search
import ./seating { Choices, Seating }
import ./shortfall

// ## Meeting a request

// Returns the `usual` plan, which was made from these seats, if there's no place for this person.
pub fn meet(hearing: Hearing, roster: Roster, seats: Seating, usual: Plan, id: Int) -> Plan {
  require usual.paths.size == hearing.participants.size
  claim result.paths.size == hearing.participants.size
  claim every people: [Interpreter] {
    if roster.is_of(hearing, people) and rules.keeps_the_rules(hearing, people, usual) {
      rules.keeps_the_rules(hearing, people, result)
    }
  }

  claim identical(result, usual)
    or (result.interpreter_ids().has(id) and may_replace(hearing, result, usual))

  if give_a_place(hearing, roster, seats, usual, id) is some(changed)
      and may_replace(hearing, changed, usual) {
    return changed
  }

  make_a_place(hearing, roster, seats, usual, id) else usual
}

// Whether a plan that meets a request may be used in place of the usual one. Doubling up stays a
// last resort, even at a hearing that isn't ready.
fn may_replace(hearing: Hearing, made: Plan, usual: Plan) -> Bool {
  (after, before) = (Report(hearing, made), Report(hearing, usual))
  (after.status() == :ready or before.status() != :ready)
    and after.partners_missing() <= before.partners_missing()
    and after.doubled_up.size <= before.doubled_up.size
    and made.extra_pairs() <= usual.extra_pairs()
}

// Whether a plan has this person in it, and breaks no rule.
spec fn has_a_place_for(id: Int, made: Plan, hearing: Hearing, roster: Roster) -> Bool {
  made.interpreter_ids().has(id)
    and made.paths.size == hearing.participants.size
    and every people: [Interpreter] {
      if roster.is_of(hearing, people) { rules.keeps_the_rules(hearing, people, made) }
    }
}

// Has this person lead the pair of languages that they already have in the plan that was `made`
// from these seats. If they have none, they take over a link, in both directions if they can, and
// from a newcomer rather than someone who's booked.
fn give_a_place(hearing: Hearing, roster: Roster, seats: Seating, made: Plan, id: Int) -> Plan? {
  claim if result is some(found) { has_a_place_for(id, found, hearing, roster) }

  open = made.links().filter(link => roster.has(link.direction(), id))
  place = try open.min_by(link => {
    (
      not link.has(id),
      not roster.has(link.direction().reversed(), id),
      link.team().all(each => seats.was_booked(each)),
    )
  })

  changed = planner.follow(hearing, roster, seats.with_lead(id, place.direction()))
  if changed.interpreter_ids().has(id) { changed } else { none }
}

// Looks for a plan where some path takes a way that this person can work on, first around the other
// paths, and then by sharing everyone out afresh. It stops at one that's no more of a strain than
// the usual plan, and otherwise takes the best that may replace that.
fn make_a_place(hearing: Hearing, roster: Roster, seats: Seating, usual: Plan, id: Int) -> Plan? {
  claim if result is some(found) {
    has_a_place_for(id, found, hearing, roster) and may_replace(hearing, found, usual)
  }

  (choices, team_size) = (Choices(hearing, roster), hearing.team_size())
  usual_strain = Strain(hearing, usual)
  var best: (Plan, Strain)? = none, effort = 0
  for taken in choices.ways_for(id, roster, team_size) {
    if effort >= seat_search.most_effort { break }
    if shortfall.fewest_missing(taken, roster, team_size) > usual_strain.missing.sum() { continue }

    for is_afresh in [false, true] {
      tried = if is_afresh {
        Seating(choices.taking(taken), roster, team_size, edit effort)
      } else {
        seats.rerouted(choices, taken, roster, team_size)
      }

      rerouted = planner.follow(hearing, roster, tried)
      made = give_a_place(hearing, roster, tried, rerouted, id) else continue
      if not may_replace(hearing, made, usual) { continue }

      strain = Strain(hearing, made)
      if strain <= usual_strain { return made }
      if best is some((_, least)) and least <= strain { continue }
      best = (made, strain)
    }
  }

  (try best).0
}

// How hard a plan works its interpreters. Doubling up counts most, and then the smallest teams.
data Strain is Ordered {
  extra_pairs: Int,
  // How many partners each link lacks, from the most.
  missing: List<Int>,
}

fn Strain.new(hearing: Hearing, plan: Plan) -> Strain {
  missing = Report(hearing, plan).missing_partners.map(short => short.missing)
  Strain { extra_pairs: plan.extra_pairs(), missing: missing.sorted().reversed() }
}

// ## Its outcome

pub type Outcome = booked | unavailable | no_place
pub Outcome is Json, Row

// `plan` was made for these `people`, who have to include the one who is `requested`.
pub fn outcome(hearing: Hearing, people: [Interpreter], requested: Int, plan: Plan) -> Outcome {
  claim (result == :booked) == any link in rules.links_in(plan) { rules.works_on(link, requested) }

  // Nobody has `no_place` unless they're free, or is `unavailable` unless they're ruled out.
  claim result == :booked or any person in people {
    person.id == requested
      and if result == :no_place {
        rules.is_free(hearing, person)
      } else {
        not rules.is_free(hearing, person) or rules.worked_privately_for_a_party(hearing, person)
      }
  }

  if plan.interpreter_ids().has(requested) { return :booked }

  at = people.find_where(person => person.id == requested) else panic("they're always read")
  if not eligibility.is_available(hearing, people[at]) { return :unavailable }
  if not eligibility.has_conflict(hearing, people[at]) { return :no_place }

  // A private client who costs someone a place has to look like their not being free. One who
  // doesn't mustn't show at all.
  if would_be_booked_without_clients(hearing, people, at) { :unavailable } else { :no_place }
}

fn would_be_booked_without_clients(hearing: Hearing, people: [Interpreter], at: Int) -> Bool {
  var cleared = copy people
  cleared[at].earlier_work = []
  planner.plan(hearing, cleared, people[at].id).interpreter_ids().has(people[at].id)
}
