// The languages that speech can pass through, between a participant and the court.
import ./eligibility { Roster, can_use }
import ./facts { Direction, Hearing, Participant, Side }
import ./rules

// Speech has to get from any of the sources to any of the targets.
pub data Need { sources: List<Text>, targets: List<Text> }

pub fn Need.new(hearing: Hearing, participant: Participant, side: Side) -> Need {
  claim every language: Text {
    result.sources.has(language) == rules.may_start_in(hearing, participant, side, language)
      and result.targets.has(language) == rules.may_end_in(hearing, participant, side, language)
  }

  own = participant.languages_to(side).filter(each => can_use(hearing, each, participant.has_video))
  match side {
    :speak => Need { sources: own, targets: [hearing.court_language] }
    :understand => Need { sources: [hearing.court_language], targets: own }
  }
}

pub type Way = same_language | direct(Direction) | relay(Direction, Direction)

pub fn Way.directions(self) -> List<Direction> {
  match self {
    :same_language => []
    :direct(only) => [only]
    :relay(first, second) => [first, second]
  }
}

pub fn Way.reversed(self) -> Way {
  match self {
    :same_language => self
    :direct(only) => :direct(only.reversed())
    :relay(first, second) => :relay(second.reversed(), first.reversed())
  }
}

// The ways that could serve one need.
pub type Options = List<Way>

pub fn directions_of(by_need: [Options]) -> Set<Direction> {
  Set.of(by_need.flat_map(options => options.flat_map(way => way.directions())))
}

pub spec fn is_open(way: Way, need: Need, roster: Roster) -> Bool {
  match way {
    :same_language => any language in need.sources { need.targets.has(language) }
    :direct(only) =>
      need.sources.has(only.from) and need.targets.has(only.to) and not roster.who(only).is_empty()
    :relay(first, second) => need.sources.has(first.from)
      and first.to == second.from
      and need.targets.has(second.to)
      and has_two_people(roster, first, second)
  }
}

spec fn has_two_people(roster: Roster, first: Direction, second: Direction) -> Bool {
  any a in roster.who(first) {
    any b in roster.who(second) { a != b }
  }
}

pub spec fn length(way: Way) -> Int {
  match way {
    :same_language => 0
    :direct(_) => 1
    :relay(_, _) => 2
  }
}

// Returns the ways that take the fewest interpreters, of those that the roster can staff.
pub fn shortest(need: Need, roster: Roster) -> Options {
  claim every way in result { is_open(way, need, roster) }
  claim every other: Way {
    if is_open(other, need, roster) {
      not result.is_empty() and every way in result { length(way) <= length(other) }
    }
  }

  if need.sources.any(language => need.targets.has(language)) { return [:same_language] }
  firsts = roster.directions_from(need.sources)
  direct = firsts.filter(first => need.targets.has(first.to))
  if not direct.is_empty() { return direct.map(only => Way.direct(only)) }

  firsts.flat_map(first => relays_after(first, need, roster))
}

fn relays_after(first: Direction, need: Need, roster: Roster) -> List<Way> {
  claim every way: Way {
    result.has(way)
      == (way is :relay(start, second)
        and start == first
        and second.from == first.to
        and need.targets.has(second.to)
        and has_two_people(roster, first, second))
  }

  need.targets
    .map(target => Direction { from: first.to, to: target })
    .filter(second => two_people(roster.who(first), roster.who(second)) is not none)
    .map(second => Way.relay(first, second))
}

// Returns someone from each set, who aren't the same person, and are as early in them as can be.
pub fn two_people(firsts: Set<Int>, seconds: Set<Int>) -> (Int, Int)? {
  claim if result is some((a, b)) { a != b and firsts.has(a) and seconds.has(b) }
  claim every a: Int, b: Int {
    if a != b and firsts.has(a) and seconds.has(b) { result is not none }
  }

  for first in firsts {
    for second in seconds {
      if first != second { return (first, second) }
    }
  }

  none
}
