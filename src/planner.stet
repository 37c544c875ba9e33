// Finds the interpreters for a hearing.
import ./eligibility { Roster }
import ./facts { Direction, Hearing, Interpreter, Participant, Side }
import ./partners
import ./plans { Link, Path, Paths, Plan, Relay }
import ./reports { Report }
import ./rules
import ./seat_search
import ./seating { Choices, Seating }
import ./shortfall
import ./ways { Need, Way }

// The person who is `requested` gets a place if there is one. Otherwise, where several people would
// do equally well, whoever has the job keeps it, or else the earlier in `people` is chosen.
pub fn plan(hearing: Hearing, people: [Interpreter], requested: Int? = none) -> Plan {
  claim result.paths.size == hearing.participants.size
  claim every at, participant in hearing.participants {
    every side: Side {
      rules.is_sound(hearing, people, participant, side, result.paths[at].to(side))
        and rules.is_shortest(hearing, people, participant, side, result.paths[at].to(side))
    }
  }

  // Said from the other side: whoever ends up booked is free, and is no party's own interpreter.
  claim every link in rules.links_in(result) {
    every id: Int {
      if rules.works_on(link, id) { rules.may_be_booked(hearing, people, id) }
    }
  }

  // A partner has no other pair of languages, and one is only missing if nobody else can be spared.
  claim rules.partners_can_rest(rules.links_in(result))
  claim every link in rules.links_in(result) {
    link.partners.size == rules.partners_wanted(hearing) or every id: Int {
      if rules.is_eligible(hearing, people, id, link.direction()) {
        rules.works_on(link, id) or rules.has_another_pair(rules.links_in(result), link, id)
      }
    }
  }

  // A request only changes the plan if it's met, and then a ready hearing stays ready.
  claim identical(result, usual_plan(hearing, people))
    or (requested is some(id)
      and result.interpreter_ids().has(id)
      and Report(hearing, result).may_replace(Report(hearing, usual_plan(hearing, people))))

  // Whatever the status, a request leaves no more partners missing, and no more pairs to double up
  // on.
  claim Report(hearing, result).partners_missing()
    <= Report(hearing, usual_plan(hearing, people)).partners_missing()
  claim result.extra_pairs() <= usual_plan(hearing, people).extra_pairs()

  roster = Roster(hearing, people)
  seats = usual_seats(hearing, roster)
  usual = follow(hearing, roster, seats)
  if requested is some(id) { meet_request(hearing, roster, seats, usual, id) } else { usual }
}

fn usual_seats(hearing: Hearing, roster: Roster) -> Seating {
  var effort = 0
  Seating(Choices(hearing, roster), roster, hearing.team_size(), edit effort)
}

// The plan with no request. Only a claim calls this, since `plan` has to keep the seats.
fn usual_plan(hearing: Hearing, people: [Interpreter]) -> Plan {
  roster = Roster(hearing, people)
  follow(hearing, roster, usual_seats(hearing, roster))
}

// Returns the usual plan if there's no place for this person.
fn meet_request(hearing: Hearing, roster: Roster, seats: Seating, usual: Plan, id: Int) -> Plan {
  require usual.paths.size == hearing.participants.size
  claim result.paths.size == hearing.participants.size
  claim every people: [Interpreter] {
    if roster.is_of(hearing, people) and keeps_the_rules(hearing, people, usual) {
      keeps_the_rules(hearing, people, result)
    }
  }

  claim identical(result, usual)
    or (result.interpreter_ids().has(id) and may_replace(hearing, result, usual))

  if give_a_place(hearing, roster, seats, usual, id) is some(changed)
      and may_replace(hearing, changed, usual) {
    return changed
  }

  rerouted = make_a_place(hearing, roster, seats, usual, id) else return usual
  made =
    give_a_place(hearing, roster, rerouted, follow(hearing, roster, rerouted), id) else return usual
  if may_replace(hearing, made, usual) { made } else { usual }
}

fn may_replace(hearing: Hearing, made: Plan, usual: Plan) -> Bool {
  Report(hearing, made).may_replace(Report(hearing, usual))
    and made.extra_pairs() <= usual.extra_pairs()
}

// Has this person lead the pair of languages that they already have in the plan that was `made`
// from these seats. If they have none, they take over a link, in both directions if they can, and
// from a newcomer rather than someone who's booked.
fn give_a_place(hearing: Hearing, roster: Roster, seats: Seating, made: Plan, id: Int) -> Plan? {
  claim if result is some(found) { found.interpreter_ids().has(id) }

  open = made.links().filter(link => roster.has(link.direction(), id))
  place = try open.min_by(link => {
    (
      not link.has(id),
      not roster.has(link.direction().reversed(), id),
      link.team().all(each => seats.was_booked(each)),
    )
  })

  changed = follow(hearing, roster, seats.with_lead(id, place.direction()))
  if changed.interpreter_ids().has(id) { changed } else { none }
}

// Looks for seats where some path takes a way that this person can work on, first around the other
// paths, and then by sharing everyone out afresh. It stops at a plan that's as good as the usual
// one, and otherwise takes the best that may replace that.
fn make_a_place(
  hearing: Hearing,
  roster: Roster,
  seats: Seating,
  usual: Plan,
  id: Int,
) -> Seating? {
  (choices, team_size) = (Choices(hearing, roster), hearing.team_size())
  most_missing = Report(hearing, usual).partners_missing()
  var allowed = List<(Shortage, Seating)>(), effort = 0
  for taken in choices.ways_for(id, roster, team_size) {
    if effort >= seat_search.most_effort { break }
    if shortfall.fewest_missing(taken, roster, team_size) > most_missing { continue }

    for is_afresh in [false, true] {
      tried = if is_afresh {
        Seating(choices.taking(taken), roster, team_size, edit effort)
      } else {
        seats.rerouted(choices, taken, roster, team_size)
      }

      made = give_a_place(hearing, roster, tried, follow(hearing, roster, tried), id) else continue
      if not may_replace(hearing, made, usual) { continue }
      if shortage(hearing, made) <= shortage(hearing, usual) { return tried }
      allowed.push((shortage(hearing, made), tried))
    }
  }

  (try allowed.min_by(each => each.0)).1
}

// The lowest is best. Doubling up counts most, and then the smallest teams.
type Shortage = (Int, List<Int>)

fn shortage(hearing: Hearing, made: Plan) -> Shortage {
  missing = Report(hearing, made).missing_partners.map(short => short.missing)
  (made.extra_pairs(), missing.sorted().reversed())
}

spec fn keeps_the_rules(hearing: Hearing, people: [Interpreter], made: Plan) -> Bool {
  made.paths.size == hearing.participants.size
    and (every at, who in hearing.participants {
      every side: Side {
        rules.is_sound(hearing, people, who, side, made.paths[at].to(side))
          and rules.is_shortest(hearing, people, who, side, made.paths[at].to(side))
      }
    })
    and (every link in rules.links_in(made) {
      every id: Int {
        if rules.works_on(link, id) { rules.may_be_booked(hearing, people, id) }
      }
    })
    and rules.partners_can_rest(rules.links_in(made))
    and every link in rules.links_in(made) {
      link.partners.size == rules.partners_wanted(hearing) or every id: Int {
        if rules.is_eligible(hearing, people, id, link.direction()) {
          rules.works_on(link, id) or rules.has_another_pair(rules.links_in(made), link, id)
        }
      }
    }
}

// Makes the plan that these seats suggest, as far as the rules allow.
fn follow(hearing: Hearing, roster: Roster, seats: Seating) -> Plan {
  claim result.paths.size == hearing.participants.size
  claim every people: [Interpreter] {
    if roster.is_of(hearing, people) { keeps_the_rules(hearing, people, result) }
  }

  led = choose_leads(hearing, roster, seats)
  made = partners.add(led, roster, seats, hearing.team_size())
  spec links = rules.links_in(made)
  prove every people: [Interpreter] {
    if roster.is_of(hearing, people) { keeps_the_rules(hearing, people, made) }
  } by {
    prove every at, who in hearing.participants {
      rules.is_sound(hearing, people, who, :speak, made.paths[at].speak)
        and rules.is_sound(hearing, people, who, :understand, made.paths[at].understand)
    } by {
      stays_sound(
        hearing,
        people,
        roster,
        who,
        :speak,
        led.paths[at].speak,
        made.paths[at].speak,
        links,
      )
      stays_sound(
        hearing,
        people,
        roster,
        who,
        :understand,
        led.paths[at].understand,
        made.paths[at].understand,
        links,
      )
    }

    prove every link in rules.links_in(made) { rules.is_staffed(hearing, people, link) }
  }

  made
}

// A relay's links are between different pairs of languages, so no partner can be on both.
proof fn stays_sound(
  hearing: Hearing,
  people: [Interpreter],
  roster: Roster,
  who: Participant,
  side: Side,
  led: Path,
  path: Path,
  links: [Link],
) {
  require roster.is_of(hearing, people)
  require rules.is_sound(hearing, people, who, side, led)
  require rules.is_shortest(hearing, people, who, side, led)
  require partners.extends_path(path, led, roster, hearing.team_size())
  require rules.partners_can_rest(links)
  require if path is :relay(relay) { links.has(relay.first) and links.has(relay.second) }
  claim rules.is_sound(hearing, people, who, side, path)

  if path is :relay(relay) {
    prove not rules.share_a_pair(relay.first, relay.second)
    prove rules.share_nobody(relay.first, relay.second)
  }
}

// Returns a plan that has no partners yet.
fn choose_leads(hearing: Hearing, roster: Roster, seats: Seating) -> Plan {
  claim result.paths.size == hearing.participants.size
  claim every at, participant in hearing.participants {
    every people: [Interpreter], side: Side {
      if roster.is_of(hearing, people) {
        rules.is_sound(hearing, people, participant, side, result.paths[at].to(side))
          and rules.is_shortest(hearing, people, participant, side, result.paths[at].to(side))
      }
    }
  }

  claim every link in rules.links_in(result) { link.partners.is_empty() }

  paths = hearing.participants.map(participant => {
    Paths {
      speak: path_for(hearing, roster, seats, participant, :speak),
      understand: path_for(hearing, roster, seats, participant, :understand),
    }
  })

  Plan { paths }
}

fn path_for(
  hearing: Hearing,
  roster: Roster,
  seats: Seating,
  participant: Participant,
  side: Side,
) -> Path {
  claim every people: [Interpreter] {
    if roster.is_of(hearing, people) {
      rules.is_sound(hearing, people, participant, side, result)
        and rules.is_shortest(hearing, people, participant, side, result)
    }
  }

  claim every link: Link {
    if rules.uses_link(result, link) { link.partners.is_empty() }
  }

  need = Need(hearing, participant, side)
  prove every first: Direction, second: Direction, a: Int, b: Int {
    if rules.connects(hearing, participant, side, first.from, second.to)
        and first.to == second.from
        and roster.has(first, a)
        and roster.has(second, b)
        and a != b {
      ways.is_open(:relay(first, second), need, roster)
    }
  }

  prove every only: Direction, id: Int {
    if rules.connects(hearing, participant, side, only.from, only.to) and roster.has(only, id) {
      ways.is_open(:direct(only), need, roster)
    }
  }

  options = ways.shortest(need, roster)
  way = options.min_by(option => not seats.has_chosen(need, option)) else return :missing
  staff(way, roster, seats)
}

spec fn leads(link: Link, direction: Direction, roster: Roster) -> Bool {
  link.from == direction.from
    and link.to == direction.to
    and roster.has(direction, link.interpreter)
    and link.partners.is_empty()
}

// Chooses who leads each link of this way.
fn staff(way: Way, roster: Roster, seats: Seating) -> Path {
  claim match way {
    :same_language => result is :same_language
    :direct(only) => result is :direct(link) and leads(link, only, roster)
    :relay(inward, onward) => result is :relay(relay)
      and leads(relay.first, inward, roster)
      and leads(relay.second, onward, roster)
      and relay.first.interpreter != relay.second.interpreter
  }

  match way {
    :same_language => :same_language
    :direct(only) => :direct(new_link(only, candidates(only, roster, seats).key_at(0)))
    :relay(inward, onward) => {
      (a, b) = ways.two_people(candidates(inward, roster, seats), candidates(onward, roster, seats))
        else panic("an open relay has two people")
      :relay(Relay { first: new_link(inward, a), second: new_link(onward, b) })
    }
  }
}

// After a requested lead come those who were seated for this direction, and of those, whoever has
// no other job. Any of the others would have to double up, which is still better than leaving a
// participant out.
fn candidates(direction: Direction, roster: Roster, seats: Seating) -> Set<Int> {
  claim every id: Int { result.has(id) == roster.has(direction, id) }

  seated = seats.team(direction, roster)
  usual = seated.filter(id => not seats.stands_in(id)).union(seated).union(roster.who(direction))
  prove every id: Int { usual.has(id) == roster.has(direction, id) }
  lead = seats.lead_for(direction) else return usual
  usual.filter(id => id == lead).union(usual)
}

fn new_link(direction: Direction, interpreter: Int) -> Link {
  Link { from: direction.from, to: direction.to, interpreter, partners: [] }
}
