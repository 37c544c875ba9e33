// The rules in SPEC.md, as terms for claims. These are never run, and call none of the code that
// they judge, so that one slip can't change both.
import ./facts { Direction, Hearing, Interpreter, Participant, Side }
import ./party_names { PartyName, Reading }
import ./plans { Link, Path, Plan }
import ./spans { Span }

// ## Names

pub spec fn has_words_of(whole: Reading, part: Reading) -> Bool {
  every word in part { whole.has(word) }
}

pub spec fn words_match(first: Reading, second: Reading) -> Bool {
  (first.size >= 1 and has_words_of(first, second) and has_words_of(second, first))
    or (first.size >= 2 and has_words_of(second, first))
    or (second.size >= 2 and has_words_of(first, second))
}

pub spec fn names_match(first: PartyName, second: PartyName) -> Bool {
  (any key in first.keys { second.keys.has(key) }) or any ours in first.readings {
    any theirs in second.readings { words_match(ours, theirs) }
  }
}

// ## Who may interpret

pub spec fn worked_privately_for_a_party(hearing: Hearing, person: Interpreter) -> Bool {
  any work in person.earlier_work {
    work.kind == :private and any party in hearing.parties.names { names_match(party, work.party) }
  }
}

pub spec fn includes(span: Span, moment: Moment) -> Bool {
  span.starts_at <= moment and moment < span.ends_at
}

pub spec fn is_to_come(hearing: Hearing, moment: Moment) -> Bool {
  includes(hearing.time, moment) and moment >= hearing.now
}

pub spec fn is_free(hearing: Hearing, person: Interpreter) -> Bool {
  start = if hearing.now > hearing.time.starts_at { hearing.now } else { hearing.time.starts_at }
  end = hearing.time.ends_at
  (any offered in person.availability { offered.starts_at <= start and offered.ends_at >= end })
    and every other in person.other_hearings { other.ends_at <= start or other.starts_at >= end }
}

pub spec fn is_qualified(hearing: Hearing, person: Interpreter, direction: Direction) -> Bool {
  any skill in person.skills {
    skill.from == direction.from
      and skill.to == direction.to
      and hearing.policy.credentials.has(skill.credential)
      and not (skill.expires_at is some(expiry) and expiry < hearing.time.ends_at)
  }
}

// Whether a language gets through to someone who does or doesn't have video.
pub spec fn gets_through(hearing: Hearing, language: Text, has_video: Bool) -> Bool {
  if hearing.signed_languages.has(language) { hearing.has_video and has_video } else { true }
}

pub spec fn may_interpret(hearing: Hearing, person: Interpreter, direction: Direction) -> Bool {
  not worked_privately_for_a_party(hearing, person)
    and is_free(hearing, person)
    and is_qualified(hearing, person, direction)
    and gets_through(hearing, direction.from, person.has_video)
    and gets_through(hearing, direction.to, person.has_video)
}

pub spec fn is_eligible(
  hearing: Hearing,
  people: [Interpreter],
  id: Int,
  direction: Direction,
) -> Bool {
  any person in people {
    person.id == id and may_interpret(hearing, person, direction)
  }
}

pub spec fn may_be_booked(hearing: Hearing, people: [Interpreter], id: Int) -> Bool {
  any person in people {
    person.id == id
      and is_free(hearing, person)
      and not worked_privately_for_a_party(hearing, person)
  }
}

// ## Paths

pub spec fn may_start_in(hearing: Hearing, who: Participant, side: Side, language: Text) -> Bool {
  match side {
    :speak => who.speaks.has(language) and gets_through(hearing, language, who.has_video)
    :understand => language == hearing.court_language
  }
}

pub spec fn may_end_in(hearing: Hearing, who: Participant, side: Side, language: Text) -> Bool {
  match side {
    :speak => language == hearing.court_language
    :understand => who.understands.has(language) and gets_through(hearing, language, who.has_video)
  }
}

pub spec fn connects(hearing: Hearing, who: Participant, side: Side, from: Text, to: Text) -> Bool {
  may_start_in(hearing, who, side, from) and may_end_in(hearing, who, side, to)
}

pub spec fn partners_wanted(hearing: Hearing) -> Int {
  is_long =
    hearing.time.ends_at - hearing.time.starts_at > 1m * hearing.policy.partners_after_minutes
  if is_long { hearing.policy.team_size - 1 } else { 0 }
}

pub spec fn works_on(link: Link, id: Int) -> Bool {
  id == link.interpreter or link.partners.has(id)
}

// A partner is held to the same rules as the interpreter, and nobody is counted twice.
pub spec fn is_staffed(hearing: Hearing, people: [Interpreter], link: Link) -> Bool {
  direction = Direction { from: link.from, to: link.to }
  is_eligible(hearing, people, link.interpreter, direction)
    and (every id in link.partners { is_eligible(hearing, people, id, direction) })
    and is_team(link, partners_wanted(hearing))
}

pub spec fn is_team(link: Link, most_partners: Int) -> Bool {
  link.partners.size <= most_partners
    and not link.partners.has(link.interpreter)
    and every i in 0..link.partners.size {
      every j in 0..i { link.partners[i] != link.partners[j] }
    }
}

pub spec fn share_nobody(first: Link, second: Link) -> Bool {
  not works_on(second, first.interpreter)
    and every id in first.partners { not works_on(second, id) }
}

pub spec fn share_a_pair(first: Link, second: Link) -> Bool {
  (first.from == second.from and first.to == second.to)
    or (first.from == second.to and first.to == second.from)
}

// Whether someone works between two languages other than this link's.
pub spec fn has_another_pair(links: [Link], link: Link, id: Int) -> Bool {
  any other in links { works_on(other, id) and not share_a_pair(link, other) }
}

pub spec fn partners_can_rest(links: [Link]) -> Bool {
  every link in links {
    every id in link.partners { not has_another_pair(links, link, id) }
  }
}

pub spec fn uses_link(path: Path, link: Link) -> Bool {
  match path {
    :same_language | :missing => false
    :direct(only) => link == only
    :relay(relay) => link == relay.first or link == relay.second
  }
}

spec fn links_on(path: Path) -> [Link] {
  claim every link: Link { result.has(link) == uses_link(path, link) }

  match path {
    :same_language | :missing => []
    :direct(only) => [only]
    :relay(relay) => [relay.first, relay.second]
  }
}

pub spec fn links_in(plan: Plan) -> [Link] {
  claim every link: Link {
    result.has(link) == any paths in plan.paths {
      uses_link(paths.speak, link) or uses_link(paths.understand, link)
    }
  }

  plan.paths.flat_map(paths => links_on(paths.speak) + links_on(paths.understand))
}

pub spec fn relays_in(plan: Plan) -> Int {
  plan.paths.count(paths => paths.speak is :relay(_))
    + plan.paths.count(paths => paths.understand is :relay(_))
}

// A path that isn't reported as missing really does carry speech all the way.
pub spec fn is_sound(
  hearing: Hearing,
  people: [Interpreter],
  who: Participant,
  side: Side,
  path: Path,
) -> Bool {
  match path {
    :missing => true
    :same_language => connects(hearing, who, side, hearing.court_language, hearing.court_language)
    :direct(link) =>
      connects(hearing, who, side, link.from, link.to) and is_staffed(hearing, people, link)
    :relay(relay) => connects(hearing, who, side, relay.first.from, relay.second.to)
      and relay.first.to == relay.second.from
      and is_staffed(hearing, people, relay.first)
      and is_staffed(hearing, people, relay.second)
      and share_nobody(relay.first, relay.second)
  }
}

// No interpreter is better than one, one is better than a relay, and a relay is better than
// nothing.
pub spec fn is_shortest(
  hearing: Hearing,
  people: [Interpreter],
  who: Participant,
  side: Side,
  path: Path,
) -> Bool {
  court = hearing.court_language
  (if connects(hearing, who, side, court, court) { path is :same_language } else { true })
    and (every only: Direction, id: Int {
      if connects(hearing, who, side, only.from, only.to)
          and is_eligible(hearing, people, id, only) {
        path is :same_language | :direct(_)
      }
    })
    and every first: Direction, second: Direction, a: Int, b: Int {
      if connects(hearing, who, side, first.from, second.to)
          and first.to == second.from
          and is_eligible(hearing, people, a, first)
          and is_eligible(hearing, people, b, second)
          and a != b {
        path is not :missing
      }
    }
}

// How many links it takes to serve someone, or none if they can't be served.
pub spec fn fewest_links(
  hearing: Hearing,
  people: [Interpreter],
  who: Participant,
  side: Side,
) -> Int? {
  has_direct = any only: Direction, id: Int {
    connects(hearing, who, side, only.from, only.to) and is_eligible(hearing, people, id, only)
  }

  has_relay = any first: Direction, second: Direction, a: Int, b: Int {
    connects(hearing, who, side, first.from, second.to)
      and first.to == second.from
      and is_eligible(hearing, people, a, first)
      and is_eligible(hearing, people, b, second)
      and a != b
  }

  if connects(hearing, who, side, hearing.court_language, hearing.court_language) { return 0 }
  if has_direct { 1 } else if has_relay { 2 } else { none }
}

// ## Plans

pub spec fn keeps_the_rules(hearing: Hearing, people: [Interpreter], made: Plan) -> Bool {
  made.paths.size == hearing.participants.size
    and (every at, who in hearing.participants {
      every side: Side {
        is_sound(hearing, people, who, side, made.paths[at].to(side))
          and is_shortest(hearing, people, who, side, made.paths[at].to(side))
      }
    })
    and (every link in links_in(made) {
      every id: Int {
        if works_on(link, id) { may_be_booked(hearing, people, id) }
      }
    })
    and partners_can_rest(links_in(made))
    and every link in links_in(made) {
      link.partners.size == partners_wanted(hearing) or every id: Int {
        if is_eligible(hearing, people, id, link.direction()) {
          works_on(link, id) or has_another_pair(links_in(made), link, id)
        }
      }
    }
}
