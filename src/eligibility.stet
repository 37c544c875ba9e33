// Who may interpret at a hearing, and in which directions.
import ./facts { Direction, Hearing, Interpreter, Skill }
import ./rules
import ./spans { Span }

pub fn can_use(hearing: Hearing, language: Str, has_video: Bool) -> Bool {
  not hearing.signed_languages.has(language) or (hearing.has_video and has_video)
}

pub fn has_conflict(hearing: Hearing, person: Interpreter) -> Bool {
  claim result == rules.worked_privately_for_a_party(hearing, person)

  person.earlier_work.any(work => work.kind == :private and hearing.parties.has_match(work.party))
}

pub fn is_available(hearing: Hearing, person: Interpreter) -> Bool {
  claim result == rules.is_free(hearing, person)

  // Nobody is wanted at a moment that they didn't offer, or when they're at another hearing.
  claim every moment: Moment {
    if result and rules.is_to_come(hearing, moment) {
      (any offered in person.availability { rules.includes(offered, moment) })
        and every other in person.other_hearings { not rules.includes(other, moment) }
    }
  }

  // An offer is only turned down over a moment that's still to come.
  claim result or every offered in person.availability {
    any moment: Moment {
      rules.is_to_come(hearing, moment)
        and (not rules.includes(offered, moment)
          or any other in person.other_hearings { rules.includes(other, moment) })
    }
  }

  left = hearing.time_left()
  person.availability.any(offered => offered.contains(left))
    and not person.other_hearings.any(other => other.overlaps(left))
}

fn is_accepted(hearing: Hearing, skill: Skill) -> Bool {
  hearing.policy.credentials.has(skill.credential)
    and (skill.expires_at else hearing.time.ends_at) >= hearing.time.ends_at
}

pub fn directions_for(hearing: Hearing, person: Interpreter) -> List<Direction> {
  claim every direction: Direction {
    result.has(direction) == rules.may_interpret(hearing, person, direction)
  }

  if has_conflict(hearing, person) or not is_available(hearing, person) { return [] }

  person.skills
    .filter(skill => {
      is_accepted(hearing, skill)
        and can_use(hearing, skill.from, person.has_video)
        and can_use(hearing, skill.to, person.has_video)
    })
    .map(skill => Direction { from: skill.from, to: skill.to })
}

// The ids of those who may interpret at one hearing, for each direction.
pub type Roster { ids: Map<Direction, Set<Int>> = Map(), places: Map<Int, Int> }

const nobody: Set<Int> = Set()

// Whether this roster has just those of `people` who are eligible.
pub spec fn Roster.is_of(self, hearing: Hearing, people: [Interpreter]) -> Bool {
  every direction: Direction, id: Int {
    @has(direction, id) == rules.is_eligible(hearing, people, id, direction)
  }
}

// All that planning knows of someone. If they have no directions, it doesn't say why.
pub data Offer { id: Int, directions: List<Direction> }

pub fn offers(hearing: Hearing, people: [Interpreter]) -> List<Offer> {
  people.map(person => Offer { id: person.id, directions: directions_for(hearing, person) })
}

// Keeps the order of `people`, so list first whoever should be asked first.
pub fn Roster.new(hearing: Hearing, people: [Interpreter]) -> Roster {
  claim result.is_of(hearing, people)

  Roster.of(offers(hearing, people))
}

fn Roster.of(offered: [Offer]) -> Roster {
  claim every direction: Direction, id: Int {
    result.has(direction, id)
      == any offer in offered { offer.id == id and offer.directions.has(direction) }
  }

  var roster = Roster {
    places: Map.of_pairs(List.filled_by(offered.size, at => (offered[at].id, Int(at)))),
  }

  for offer in offered { roster.add(offer.id, offer.directions) }

  roster
}

fn Roster.add(edit self, new_id: Int, directions: [Direction]) {
  claim every direction: Direction, id: Int {
    @has(direction, id)
      == ((old self).has(direction, id) or (id == new_id and directions.has(direction)))
  }

  for at, added in directions {
    invariant every direction: Direction, id: Int {
      @has(direction, id)
        == ((old self).has(direction, id) or (id == new_id and directions[..at].has(direction)))
    }

    @ids.get_or_insert(added, Set()).add(new_id)
  }
}

pub fn Roster.who(self, direction: Direction) -> read Set<Int> { @ids.get(direction) else nobody }

// Whoever has the lower place should be asked first.
pub fn Roster.place_of(self, id: Int) -> Int { @places[id] }

pub fn Roster.has(self, direction: Direction, id: Int) -> Bool { @who(direction).has(id) }

// Returns the directions out of these languages that someone can interpret.
pub fn Roster.directions_from(self, languages: [Text]) -> List<Direction> {
  claim every direction: Direction {
    result.has(direction) == (languages.has(direction.from) and not @who(direction).is_empty())
  }

  @ids.filter_map((direction, ids) => if languages.has(direction.from) and not ids.is_empty() {
    direction
  } else {
    none
  })
}

// The roster of a hearing that's moved from one time to another. Few people come or go between
// nearby times, so this is much quicker than a new roster for each. It doesn't keep their order, so
// it can tell who is eligible, but not who would be chosen.
pub type MovingRoster {
  pub readonly hearing: Hearing,
  pub readonly roster: Roster,
  pub readonly people: [Interpreter],
  were_available: List<Bool>,
}
  claim @were_available.size == @people.size
  claim every at, person in @people { @were_available[at] == rules.is_free(@hearing, person) }
  claim if have_own_ids(@people) { @roster.is_of(@hearing, @people) }

spec fn have_own_ids(people: [Interpreter]) -> Bool {
  every i in 0..people.size {
    every j in 0..i { people[i].id != people[j].id }
  }
}

pub fn MovingRoster.new(hearing: Hearing, people: [Interpreter]) -> MovingRoster {
  were_available = people.map(person => is_available(hearing, person))
  MovingRoster { hearing, roster: Roster(hearing, people), people, were_available }
}

pub fn MovingRoster.move_to(edit self, time: Span) {
  spec before = @hearing
  last_end = @hearing.time.ends_at
  @hearing.time = time
  for at, person in @people {
    invariant @were_available.size == @people.size
    invariant every i, each in @people {
      @were_available[i]
        == if i < at { rules.is_free(@hearing, each) } else { rules.is_free(before, each) }
    }

    invariant if have_own_ids(@people) {
      every direction: Direction, id: Int {
        @roster.has(direction, id)
          == (rules.is_eligible(@hearing, @people[..at], id, direction)
            or rules.is_eligible(before, @people[at..], id, direction))
      }
    }

    is_free = is_available(@hearing, person)
    if is_free != @were_available[at] or expires_between(person, last_end, time.ends_at) {
      @were_available[at] = is_free
      @roster.remove(person)
      @roster.add(person.id, directions_for(@hearing, person))
    }
  }
}

fn expires_between(person: Interpreter, first: Moment, second: Moment) -> Bool {
  person.skills.any(
    skill => skill.expires_at is some(expiry) and (expiry < first) != (expiry < second)
  )
}

fn Roster.remove(edit self, person: Interpreter) {
  claim every direction: Direction, id: Int {
    @has(direction, id)
      == ((old self).has(direction, id)
        and not (id == person.id and any skill in person.skills {
          skill.from == direction.from and skill.to == direction.to
        }))
  }

  for skill in person.skills {
    if edit @ids.get(Direction { from: skill.from, to: skill.to }) is some(ids) {
      _ = ids.swap_remove(person.id)
    }
  }
}
