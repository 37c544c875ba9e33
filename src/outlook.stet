// What can be told about a hearing without planning it. Who is unserved and who needs a relay don't
// depend on which interpreters are chosen, though whether it's `ready` does.
import ./eligibility { Roster }
import ./facts { Direction, Hearing, Interpreter, Participant, Side }
import ./rules
import ./shortfall
import ./times { Item }
import ./ways { Need, Options, Way }

pub fn ways_for(hearing: Hearing, roster: Roster, who: Participant, side: Side) -> Options {
  claim every people: [Interpreter] {
    if roster.is_of(hearing, people) {
      result.is_empty() == (rules.fewest_links(hearing, people, who, side) is none)
        and every way in result {
          rules.fewest_links(hearing, people, who, side) == ways.length(way)
        }
    }
  }

  need = Need(hearing, who, side)
  found = ways.shortest(need, roster)
  prove every people: [Interpreter] {
    if roster.is_of(hearing, people) {
      (every way in found {
        rules.fewest_links(hearing, people, who, side) is some(fewest)
          and fewest <= ways.length(way)
      })
        and if rules.fewest_links(hearing, people, who, side) is some(least) {
          any open: Way {
            ways.is_open(open, need, roster) and ways.length(open) == least
          }
        }
    }
  } by {
    prove every way in found {
      rules.fewest_links(hearing, people, who, side) is some(fewest) and fewest <= ways.length(way)
    } by {
      open_way_serves(hearing, people, roster, who, side, need, way)
    }

    some_way_is_open(hearing, people, roster, who, side, need)
  }

  found
}

spec fn is_need_of(need: Need, hearing: Hearing, who: Participant, side: Side) -> Bool {
  every language: Text {
    need.sources.has(language) == rules.may_start_in(hearing, who, side, language)
      and need.targets.has(language) == rules.may_end_in(hearing, who, side, language)
  }
}

proof fn open_way_serves(
  hearing: Hearing,
  people: [Interpreter],
  roster: Roster,
  who: Participant,
  side: Side,
  need: Need,
  way: Way,
) {
  require roster.is_of(hearing, people) and is_need_of(need, hearing, who, side)
  require ways.is_open(way, need, roster)
  claim rules.fewest_links(hearing, people, who, side) is some(fewest)
    and fewest <= ways.length(way)

  if way is :direct(only) {
    prove rules.is_eligible(hearing, people, roster.who(only).key_at(0), only)
  }
}

proof fn some_way_is_open(
  hearing: Hearing,
  people: [Interpreter],
  roster: Roster,
  who: Participant,
  side: Side,
  need: Need,
) {
  require roster.is_of(hearing, people) and is_need_of(need, hearing, who, side)
  claim if rules.fewest_links(hearing, people, who, side) is some(least) {
    any open: Way {
      ways.is_open(open, need, roster) and ways.length(open) == least
    }
  }

  prove if rules.connects(hearing, who, side, hearing.court_language, hearing.court_language) {
    ways.is_open(:same_language, need, roster)
  }

  prove every only: Direction, id: Int {
    if rules.connects(hearing, who, side, only.from, only.to)
        and rules.is_eligible(hearing, people, id, only) {
      ways.is_open(:direct(only), need, roster)
    }
  }

  prove every first: Direction, second: Direction, a: Int, b: Int {
    if rules.connects(hearing, who, side, first.from, second.to)
        and first.to == second.from
        and rules.is_eligible(hearing, people, a, first)
        and rules.is_eligible(hearing, people, b, second)
        and a != b {
      ways.is_open(:relay(first, second), need, roster)
    }
  }
}

spec fn can_serve(hearing: Hearing, people: [Interpreter], attending: [Participant]) -> Bool {
  every who in attending {
    rules.fewest_links(hearing, people, who, :speak) is not none
      and rules.fewest_links(hearing, people, who, :understand) is not none
  }
}

spec fn relays_needed(hearing: Hearing, people: [Interpreter], attending: [Participant]) -> Int {
  attending.count(who => rules.fewest_links(hearing, people, who, :speak) == 2)
    + attending.count(who => rules.fewest_links(hearing, people, who, :understand) == 2)
}

// Returns what planning would give, except that it may hope in vain for `ready`.
pub fn hope_for(hearing: Hearing, roster: Roster) -> Item? {
  claim every people: [Interpreter] {
    if roster.is_of(hearing, people) {
      (result is not none) == can_serve(hearing, people, hearing.participants)
        and if result is some(hope) {
          hope.time == hearing.time
            and hope.relays == relays_needed(hearing, people, hearing.participants)
        }
    }
  }

  var relays = 0, by_need = List<Options>()
  for at, who in hearing.participants {
    invariant every people: [Interpreter] {
      if roster.is_of(hearing, people) {
        can_serve(hearing, people, hearing.participants[..at])
          and relays == relays_needed(hearing, people, hearing.participants[..at])
      }
    }

    (speak, understand) =
      (ways_for(hearing, roster, who, :speak), ways_for(hearing, roster, who, :understand))
    if (try speak.first()) is :relay(_, _) { relays += 1 }
    if (try understand.first()) is :relay(_, _) { relays += 1 }
    by_need.push(speak)
    by_need.push(understand)
  }

  is_short = shortfall.is_certain(by_need, roster, hearing.team_size())
  Item { time: hearing.time, status: if is_short { :short_handed } else { :ready }, relays }
}
