// Finds the interpreters for a hearing.
import ./eligibility { Roster }
import ./facts { Direction, Hearing, Interpreter, Participant, Side }
import ./plans { Link, Path, Paths, Plan, Relay }
import ./rules
import ./seating { Seating }
import ./ways { Need, Way }

// Where several people would do equally well, the earlier in `people` is chosen.
pub fn plan(hearing: Hearing, people: [Interpreter]) -> Plan {
  claim result.paths.size == hearing.participants.size
  claim every at, participant in hearing.participants {
    every side: Side {
      rules.is_sound(hearing, people, participant, side, result.paths[at].to(side))
        and rules.is_shortest(hearing, people, participant, side, result.paths[at].to(side))
    }
  }

  roster = Roster(hearing, people)
  needs = hearing.participants.flat_map(
    participant => Side.all.map(side => Need(hearing, participant, side))
  )
  seats = Seating(needs, roster)
  paths = hearing.participants.map(participant => {
    Paths {
      speak: path_for(hearing, people, roster, seats, participant, :speak),
      understand: path_for(hearing, people, roster, seats, participant, :understand),
    }
  })

  Plan { paths }
}

fn path_for(
  hearing: Hearing,
  people: [Interpreter],
  roster: Roster,
  seats: Seating,
  participant: Participant,
  side: Side,
) -> Path {
  proved require every direction: Direction, id: Int {
    roster.has(direction, id) == rules.is_eligible(hearing, people, id, direction)
  }

  claim rules.is_sound(hearing, people, participant, side, result)
  claim rules.is_shortest(hearing, people, participant, side, result)

  need = Need(hearing, participant, side)
  prove every first: Direction, second: Direction, a: Int, b: Int {
    if rules.connects(hearing, participant, side, first.from, second.to)
        and first.to == second.from
        and roster.has(first, a)
        and roster.has(second, b)
        and a != b {
      ways.is_open(:relay(first, second), need, roster)
    }
  }

  options = ways.shortest(need, roster)
  way = options.min_by(option => not seats.has_chosen(need, option)) else return :missing
  staff(way, roster, seats)
}

fn staff(way: Way, roster: Roster, seats: Seating) -> Path {
  match way {
    :same_language => :same_language
    :direct(only) => :direct(link(only, candidates(only, roster, seats).key_at(0)))
    :relay(first, second) => {
      (a, b) = ways.two_people(candidates(first, roster, seats), candidates(second, roster, seats))
        else panic("an open relay has two people")
      :relay(Relay { first: link(first, a), second: link(second, b) })
    }
  }
}

// Those who were seated for this direction come first. Any of the others would have to double up,
// which is still better than leaving a participant out.
fn candidates(direction: Direction, roster: Roster, seats: Seating) -> Set<Int> {
  claim every id: Int { result.has(id) == roster.has(direction, id) }

  seats.team(direction, roster).union(roster.who(direction))
}

fn link(direction: Direction, interpreter: Int) -> Link {
  Link { from: direction.from, to: direction.to, interpreter }
}
