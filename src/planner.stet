// Finds the interpreters for a hearing.
import ./eligibility { Roster }
import ./facts { Direction, Hearing, Interpreter, Participant, Side }
import ./plans { Link, Path, Paths, Plan, Relay }
import ./policy { TeamSize }
import ./rules
import ./seating { Seating }
import ./ways { Need, Way }

// Where several people would do equally well, the earlier in `people` is chosen.
pub fn plan(hearing: Hearing, people: [Interpreter]) -> Plan {
  claim result.paths.size == hearing.participants.size
  claim every at, participant in hearing.participants {
    every side: Side {
      rules.is_sound(hearing, people, participant, side, result.paths[at].to(side))
        and rules.is_shortest(hearing, people, participant, side, result.paths[at].to(side))
    }
  }

  // Said from the other side: whoever ends up booked is free, and is no party's own interpreter.
  claim every id in result.interpreter_ids() {
    any person in people {
      person.id == id
        and rules.is_free(hearing, person)
        and not rules.worked_privately_for_a_party(hearing, person)
    }
  }

  roster = Roster(hearing, people)
  needs = hearing.participants.flat_map(
    participant => Side.all.map(side => Need(hearing, participant, side))
  )
  seats = Seating(needs, roster, hearing.team_size())
  paths = hearing.participants.map(participant => {
    Paths {
      speak: path_for(hearing, people, roster, seats, participant, :speak),
      understand: path_for(hearing, people, roster, seats, participant, :understand),
    }
  })

  made = Plan { paths }
  prove every at, who in hearing.participants {
    rules.is_sound(hearing, people, who, :speak, made.paths[at].speak)
      and rules.is_sound(hearing, people, who, :understand, made.paths[at].understand)
  }

  prove every link in made.links() { rules.is_staffed(hearing, people, link) }
  made
}

fn path_for(
  hearing: Hearing,
  people: [Interpreter],
  roster: Roster,
  seats: Seating,
  participant: Participant,
  side: Side,
) -> Path {
  proved require every direction: Direction, id: Int {
    roster.has(direction, id) == rules.is_eligible(hearing, people, id, direction)
  }

  claim rules.is_sound(hearing, people, participant, side, result)
  claim rules.is_shortest(hearing, people, participant, side, result)

  need = Need(hearing, participant, side)
  prove every first: Direction, second: Direction, a: Int, b: Int {
    if rules.connects(hearing, participant, side, first.from, second.to)
        and first.to == second.from
        and roster.has(first, a)
        and roster.has(second, b)
        and a != b {
      ways.is_open(:relay(first, second), need, roster)
    }
  }

  prove every only: Direction, id: Int {
    if rules.connects(hearing, participant, side, only.from, only.to) and roster.has(only, id) {
      ways.is_open(:direct(only), need, roster)
    }
  }

  options = ways.shortest(need, roster)
  way = options.min_by(option => not seats.has_chosen(need, option)) else return :missing
  staff(way, roster, seats, hearing.team_size())
}

spec fn fills(link: Link, direction: Direction, roster: Roster, team_size: Int) -> Bool {
  link.from == direction.from
    and link.to == direction.to
    and roster.has(direction, link.interpreter)
    and (every id in link.partners { roster.has(direction, id) })
    and rules.is_team(link, team_size - 1)
}

fn staff(way: Way, roster: Roster, seats: Seating, team_size: TeamSize) -> Path {
  claim match way {
    :same_language => result is :same_language
    :direct(only) => result is :direct(link) and fills(link, only, roster, team_size)
    :relay(inward, onward) => result is :relay(relay)
      and fills(relay.first, inward, roster, team_size)
      and fills(relay.second, onward, roster, team_size)
      and rules.share_nobody(relay.first, relay.second)
  }

  match way {
    :same_language => :same_language
    :direct(only) => {
      id = candidates(only, roster, seats).key_at(0)
      :direct(new_link(only, id, seats.team(only, roster), [], team_size))
    }
    :relay(inward, onward) => {
      (a, b) = ways.two_people(candidates(inward, roster, seats), candidates(onward, roster, seats))
        else panic("an open relay has two people")
      first = new_link(inward, a, seats.team(inward, roster), [b], team_size)
      second = new_link(onward, b, seats.team(onward, roster), first.team(), team_size)
      :relay(Relay { first, second })
    }
  }
}

// Those who were seated for this direction come first. Any of the others would have to double up,
// which is still better than leaving a participant out.
fn candidates(direction: Direction, roster: Roster, seats: Seating) -> Set<Int> {
  claim every id: Int { result.has(id) == roster.has(direction, id) }

  seats.team(direction, roster).union(roster.who(direction))
}

// Partners only come from those who were seated here, since someone who has another pair of
// languages too would get no rest.
fn new_link(
  direction: Direction,
  interpreter: Int,
  seated: Set<Int>,
  taken: [Int],
  team_size: TeamSize,
) -> Link {
  claim result.direction() == direction and result.interpreter == interpreter
  claim every id in result.partners { seated.has(id) and not taken.has(id) }
  claim rules.is_team(result, team_size - 1)

  others = seated.filter(id => id != interpreter and not taken.has(id)).keys()
  Link {
    from: direction.from,
    to: direction.to,
    interpreter,
    partners: others.first_items(team_size - 1),
  }
}
