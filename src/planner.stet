// Finds the interpreters for a hearing.
import ./eligibility { Roster }
import ./facts { Direction, Hearing, Interpreter, Participant, Side }
import ./plans { Link, Path, Paths, Plan, Relay }
import ./rules
import ./ways { Need, Way }

// Where several people would do equally well, the earlier in `people` is chosen.
pub fn plan(hearing: Hearing, people: [Interpreter]) -> Plan {
  claim result.paths.size == hearing.participants.size
  claim every at, participant in hearing.participants {
    every side: Side {
      rules.is_sound(hearing, people, participant, side, result.paths[at].to(side))
        and rules.is_shortest(hearing, people, participant, side, result.paths[at].to(side))
    }
  }

  roster = Roster(hearing, people)
  paths = hearing.participants.map(participant => {
    Paths {
      speak: path_for(hearing, people, roster, participant, :speak),
      understand: path_for(hearing, people, roster, participant, :understand),
    }
  })

  Plan { paths }
}

fn path_for(
  hearing: Hearing,
  people: [Interpreter],
  roster: Roster,
  participant: Participant,
  side: Side,
) -> Path {
  proved require every direction: Direction, id: Int {
    roster.has(direction, id) == rules.is_eligible(hearing, people, id, direction)
  }

  claim rules.is_sound(hearing, people, participant, side, result)
  claim rules.is_shortest(hearing, people, participant, side, result)

  need = Need(hearing, participant, side)
  prove every first: Direction, second: Direction, a: Int, b: Int {
    if rules.connects(hearing, participant, side, first.from, second.to)
        and first.to == second.from
        and roster.has(first, a)
        and roster.has(second, b)
        and a != b {
      ways.is_open(:relay(first, second), need, roster)
    }
  }

  way = ways.shortest(need, roster).first() else return :missing
  staff(way, roster)
}

fn staff(way: Way, roster: Roster) -> Path {
  match way {
    :same_language => :same_language
    :direct(only) => :direct(link(only, roster.who(only).key_at(0)))
    :relay(first, second) => {
      (a, b) = ways.two_people(roster.who(first), roster.who(second))
        else panic("an open relay has two people")
      :relay(Relay { first: link(first, a), second: link(second, b) })
    }
  }
}

fn link(direction: Direction, interpreter: Int) -> Link {
  Link { from: direction.from, to: direction.to, interpreter }
}
