// The rules in SPEC.md, as terms for claims. These are never run, and call none of the code that
// they judge, so that one slip can't change both.
import ./facts { Direction, Hearing, Interpreter }

pub spec fn worked_privately_for_a_party(hearing: Hearing, person: Interpreter) -> Bool {
  any work in person.earlier_work {
    work.kind == :private and any key in work.party_keys { hearing.party_keys.has(key) }
  }
}

pub spec fn is_free(hearing: Hearing, person: Interpreter) -> Bool {
  (start, end) = (hearing.time.starts_at, hearing.time.ends_at)
  (any offered in person.availability { offered.starts_at <= start and offered.ends_at >= end })
    and every other in person.other_hearings { other.ends_at <= start or other.starts_at >= end }
}

pub spec fn is_qualified(hearing: Hearing, person: Interpreter, direction: Direction) -> Bool {
  any skill in person.skills {
    skill.from == direction.from
      and skill.to == direction.to
      and hearing.policy.credentials.has(skill.credential)
      and not (skill.expires_at is some(expiry) and expiry < hearing.time.ends_at)
  }
}

// Whether a language gets through to someone who does or doesn't have video.
pub spec fn gets_through(hearing: Hearing, language: Text, has_video: Bool) -> Bool {
  if hearing.signed_languages.has(language) { hearing.has_video and has_video } else { true }
}

pub spec fn may_interpret(hearing: Hearing, person: Interpreter, direction: Direction) -> Bool {
  not worked_privately_for_a_party(hearing, person)
    and is_free(hearing, person)
    and is_qualified(hearing, person, direction)
    and gets_through(hearing, direction.from, person.has_video)
    and gets_through(hearing, direction.to, person.has_video)
}

pub spec fn is_eligible(
  hearing: Hearing,
  people: [Interpreter],
  id: Int,
  direction: Direction,
) -> Bool {
  any person in people {
    person.id == id and may_interpret(hearing, person, direction)
  }
}
