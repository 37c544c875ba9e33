// Finds the interpreters for a hearing.
import ./eligibility { Roster }
import ./facts { Direction, Hearing, Interpreter, Participant, Side }
import ./partners
import ./plans { Link, Path, Paths, Plan, Relay }
import ./reports { Report }
import ./requests
import ./rules
import ./seating { Choices, Seating }
import ./ways { Need, Way }

// The person who is `requested` gets a place if there is one. Otherwise, where several people would
// do equally well, whoever has the job keeps it, or else the earlier in `people` is chosen.
pub fn plan(hearing: Hearing, people: [Interpreter], requested: Int? = none) -> Plan {
  claim result.paths.size == hearing.participants.size
  claim every at, participant in hearing.participants {
    every side: Side {
      rules.is_sound(hearing, people, participant, side, result.paths[at].to(side))
        and rules.is_shortest(hearing, people, participant, side, result.paths[at].to(side))
    }
  }

  // Said from the other side: whoever ends up booked is free, and is no party's own interpreter.
  claim every link in rules.links_in(result) {
    every id: Int {
      if rules.works_on(link, id) { rules.may_be_booked(hearing, people, id) }
    }
  }

  // A partner has no other pair of languages, and one is only missing if nobody else can be spared.
  claim rules.partners_can_rest(rules.links_in(result))
  claim every link in rules.links_in(result) {
    link.partners.size == rules.partners_wanted(hearing) or every id: Int {
      if rules.is_eligible(hearing, people, id, link.direction()) {
        rules.works_on(link, id) or rules.has_another_pair(rules.links_in(result), link, id)
      }
    }
  }

  // A request only changes the plan if it's met.
  spec unasked = usual_plan(hearing, people)
  claim identical(result, unasked) or (requested is some(id) and result.interpreter_ids().has(id))

  // A ready hearing stays ready. Whatever the status, no more partners are missing, and there's no
  // more doubling up.
  claim Report(hearing, result).status() == :ready or Report(hearing, unasked).status() != :ready
  claim Report(hearing, result).partners_missing() <= Report(hearing, unasked).partners_missing()
  claim Report(hearing, result).doubled_up.size <= Report(hearing, unasked).doubled_up.size
  claim result.extra_pairs() <= unasked.extra_pairs()

  roster = Roster(hearing, people)
  seats = usual_seats(hearing, roster)
  usual = follow(hearing, roster, seats)
  if requested is some(id) { requests.meet(hearing, roster, seats, usual, id) } else { usual }
}

fn usual_seats(hearing: Hearing, roster: Roster) -> Seating {
  var effort = 0
  Seating(Choices(hearing, roster), roster, hearing.team_size(), edit effort)
}

// The plan with no request. Only a claim calls this, since `plan` has to keep the seats.
fn usual_plan(hearing: Hearing, people: [Interpreter]) -> Plan {
  roster = Roster(hearing, people)
  follow(hearing, roster, usual_seats(hearing, roster))
}

// Makes the plan that these seats suggest, as far as the rules allow.
pub fn follow(hearing: Hearing, roster: Roster, seats: Seating) -> Plan {
  claim result.paths.size == hearing.participants.size
  claim every people: [Interpreter] {
    if roster.is_of(hearing, people) { rules.keeps_the_rules(hearing, people, result) }
  }

  led = choose_leads(hearing, roster, seats)
  made = partners.add(led, roster, seats, hearing.team_size())
  spec links = rules.links_in(made)
  prove every people: [Interpreter] {
    if roster.is_of(hearing, people) { rules.keeps_the_rules(hearing, people, made) }
  } by {
    prove every at, who in hearing.participants {
      rules.is_sound(hearing, people, who, :speak, made.paths[at].speak)
        and rules.is_sound(hearing, people, who, :understand, made.paths[at].understand)
    } by {
      stays_sound(
        hearing,
        people,
        roster,
        who,
        :speak,
        led.paths[at].speak,
        made.paths[at].speak,
        links,
      )
      stays_sound(
        hearing,
        people,
        roster,
        who,
        :understand,
        led.paths[at].understand,
        made.paths[at].understand,
        links,
      )
    }

    prove every link in rules.links_in(made) { rules.is_staffed(hearing, people, link) }
  }

  made
}

// A relay's links are between different pairs of languages, so no partner can be on both.
proof fn stays_sound(
  hearing: Hearing,
  people: [Interpreter],
  roster: Roster,
  who: Participant,
  side: Side,
  led: Path,
  path: Path,
  links: [Link],
) {
  require roster.is_of(hearing, people)
  require rules.is_sound(hearing, people, who, side, led)
  require rules.is_shortest(hearing, people, who, side, led)
  require partners.extends_path(path, led, roster, hearing.team_size())
  require rules.partners_can_rest(links)
  require if path is :relay(relay) { links.has(relay.first) and links.has(relay.second) }
  claim rules.is_sound(hearing, people, who, side, path)

  if path is :relay(relay) {
    prove not rules.share_a_pair(relay.first, relay.second)
    prove rules.share_nobody(relay.first, relay.second)
  }
}

// Returns a plan that has no partners yet.
fn choose_leads(hearing: Hearing, roster: Roster, seats: Seating) -> Plan {
  claim result.paths.size == hearing.participants.size
  claim every at, participant in hearing.participants {
    every people: [Interpreter], side: Side {
      if roster.is_of(hearing, people) {
        rules.is_sound(hearing, people, participant, side, result.paths[at].to(side))
          and rules.is_shortest(hearing, people, participant, side, result.paths[at].to(side))
      }
    }
  }

  claim every link in rules.links_in(result) { link.partners.is_empty() }

  paths = hearing.participants.map(participant => {
    Paths {
      speak: path_for(hearing, roster, seats, participant, :speak),
      understand: path_for(hearing, roster, seats, participant, :understand),
    }
  })

  Plan { paths }
}

fn path_for(
  hearing: Hearing,
  roster: Roster,
  seats: Seating,
  participant: Participant,
  side: Side,
) -> Path {
  claim every people: [Interpreter] {
    if roster.is_of(hearing, people) {
      rules.is_sound(hearing, people, participant, side, result)
        and rules.is_shortest(hearing, people, participant, side, result)
    }
  }

  claim every link: Link {
    if rules.uses_link(result, link) { link.partners.is_empty() }
  }

  need = Need(hearing, participant, side)
  prove every first: Direction, second: Direction, a: Int, b: Int {
    if rules.connects(hearing, participant, side, first.from, second.to)
        and first.to == second.from
        and roster.has(first, a)
        and roster.has(second, b)
        and a != b {
      ways.is_open(:relay(first, second), need, roster)
    }
  }

  prove every only: Direction, id: Int {
    if rules.connects(hearing, participant, side, only.from, only.to) and roster.has(only, id) {
      ways.is_open(:direct(only), need, roster)
    }
  }

  options = ways.shortest(need, roster)
  way = options.min_by(option => not seats.has_chosen(need, option)) else return :missing
  staff(way, roster, seats)
}

spec fn leads(link: Link, direction: Direction, roster: Roster) -> Bool {
  link.from == direction.from
    and link.to == direction.to
    and roster.has(direction, link.interpreter)
    and link.partners.is_empty()
}

// Chooses who leads each link of this way.
fn staff(way: Way, roster: Roster, seats: Seating) -> Path {
  claim match way {
    :same_language => result is :same_language
    :direct(only) => result is :direct(link) and leads(link, only, roster)
    :relay(inward, onward) => result is :relay(relay)
      and leads(relay.first, inward, roster)
      and leads(relay.second, onward, roster)
      and relay.first.interpreter != relay.second.interpreter
  }

  match way {
    :same_language => :same_language
    :direct(only) => :direct(new_link(only, candidates(only, roster, seats).key_at(0)))
    :relay(inward, onward) => {
      (a, b) = ways.two_people(candidates(inward, roster, seats), candidates(onward, roster, seats))
        else panic("an open relay has two people")
      :relay(Relay { first: new_link(inward, a), second: new_link(onward, b) })
    }
  }
}

// After a requested lead come those who were seated for this direction, and of those, whoever has
// no other job. Any of the others would have to double up, which is still better than leaving a
// participant out.
fn candidates(direction: Direction, roster: Roster, seats: Seating) -> Set<Int> {
  claim every id: Int { result.has(id) == roster.has(direction, id) }

  seated = seats.team(direction, roster)
  usual = seated.filter(id => not seats.stands_in(id)).union(seated).union(roster.who(direction))
  prove every id: Int { usual.has(id) == roster.has(direction, id) }
  lead = seats.lead_for(direction) else return usual
  usual.filter(id => id == lead).union(usual)
}

fn new_link(direction: Direction, interpreter: Int) -> Link {
  Link { from: direction.from, to: direction.to, interpreter, partners: [] }
}
