// Gives each link its partners, once it's settled who leads them all. Someone who has another pair
// of languages too would get no rest, so they're never made a partner.
import ./eligibility { Roster }
import ./plans { Link, Path, Paths, Plan, Relay }
import ./policy { TeamSize }
import ./rules
import ./seating { Seating }

// Whether `team` is the link `led`, with partners from the roster.
pub spec fn extends(team: Link, led: Link, roster: Roster, team_size: Int) -> Bool {
  team.from == led.from
    and team.to == led.to
    and team.interpreter == led.interpreter
    and (every id in team.partners { roster.has(team.direction(), id) })
    and rules.is_team(team, team_size - 1)
}

pub spec fn extends_path(path: Path, led: Path, roster: Roster, team_size: Int) -> Bool {
  match led {
    :same_language | :missing => path == led
    :direct(link) => path is :direct(team) and extends(team, link, roster, team_size)
    :relay(relay) => path is :relay(teams)
      and extends(teams.first, relay.first, roster, team_size)
      and extends(teams.second, relay.second, roster, team_size)
  }
}

// Whether this link has that many partners, or else everyone who can be spared.
pub spec fn is_filled(links: [Link], link: Link, roster: Roster, wanted: Int) -> Bool {
  link.partners.size >= wanted or every id in roster.who(link.direction()) {
    rules.works_on(link, id) or rules.has_another_pair(links, link, id)
  }
}

pub fn add(plan: Plan, roster: Roster, seats: Seating, team_size: TeamSize) -> Plan {
  proved require every link in rules.links_in(plan) { link.partners.is_empty() }
  claim result.paths.size == plan.paths.size
  claim every at, paths in plan.paths {
    extends_path(result.paths[at].speak, paths.speak, roster, team_size)
      and extends_path(result.paths[at].understand, paths.understand, roster, team_size)
  }

  claim rules.partners_can_rest(rules.links_in(result))
  claim every link in rules.links_in(result) {
    is_filled(rules.links_in(result), link, roster, team_size - 1)
  }

  led = Set.of(plan.links()).keys()
  teams = teams_for(led, roster, seats, team_size)
  var made = copy plan
  for next, paths in plan.paths {
    invariant every at in 0..next {
      is_joined(made.paths[at].speak, plan.paths[at].speak, led, teams)
        and is_joined(made.paths[at].understand, plan.paths[at].understand, led, teams)
    }

    made.paths[next] = Paths {
      speak: with_teams(paths.speak, led, teams),
      understand: with_teams(paths.understand, led, teams),
    }
  }

  prove every link in rules.links_in(made) { teams.has(link) }
  prove every at, link in led { led.find(link) == at }
  prove every at, link in led { rules.links_in(made).has(teams[at]) } by {
    prove rules.links_in(plan).has(link)
  }

  prove every link in teams { rules.links_in(made).has(link) }
  made
}

spec fn is_team_of(team: Link, link: Link, led: [Link], teams: [Link]) -> Bool {
  led.find(link) is some(at) and teams.get(at) == team
}

spec fn is_joined(path: Path, before: Path, led: [Link], teams: [Link]) -> Bool {
  match before {
    :same_language | :missing => path == before
    :direct(link) => path is :direct(team) and is_team_of(team, link, led, teams)
    :relay(relay) => path is :relay(joined)
      and is_team_of(joined.first, relay.first, led, teams)
      and is_team_of(joined.second, relay.second, led, teams)
  }
}

// Replaces each of the path's links by the one that has its position in `teams`.
fn with_teams(path: Path, led: [Link], teams: [Link]) -> Path {
  claim is_joined(result, path, led, teams)

  match path {
    :same_language | :missing => path
    :direct(link) => :direct(team_of(link, led, teams))
    :relay(relay) => :relay(Relay {
      first: team_of(relay.first, led, teams),
      second: team_of(relay.second, led, teams),
    })
  }
}

fn team_of(link: Link, led: [Link], teams: [Link]) -> Link {
  teams[led.find(link) else panic("every link of the plan is listed")]
}

spec fn extends_all(links: [Link], led: [Link], roster: Roster, team_size: Int) -> Bool {
  links.size == led.size and every at, link in led { extends(links[at], link, roster, team_size) }
}

fn teams_for(led: [Link], roster: Roster, seats: Seating, team_size: TeamSize) -> List<Link> {
  proved require every link in led { link.partners.is_empty() }
  claim extends_all(result, led, roster, team_size) and rules.partners_can_rest(result)
  claim every link in result { is_filled(result, link, roster, team_size - 1) }

  var links = copy led
  for at, link in led {
    fill(edit links, at, seats.team(link.direction(), roster), team_size - 1)
  }

  // Seating may have counted on someone who then had to double up. Every link that's short gets a
  // first partner before any gets a second.
  for wanted in 1..team_size {
    for at, link in led {
      invariant extends_all(links, led, roster, team_size) and rules.partners_can_rest(links)
      invariant every done in 0..at { is_filled(links, links[done], roster, wanted) }

      fill(edit links, at, roster.who(link.direction()), wanted)
    }
  }

  links
}

spec fn only_adds(links: [Link], before: [Link], at: Int, candidates: Set<Int>, most: Int) -> Bool {
  (now, was) = (links[at], before[at])
  (every other, link in before { other == at or links[other] == link })
    and now.from == was.from
    and now.to == was.to
    and now.interpreter == was.interpreter
    and (every id in was.partners { now.partners.has(id) })
    and (every id in now.partners { was.partners.has(id) or candidates.has(id) })
    and rules.is_team(now, max(most, was.partners.size))
}

// Adds candidates to one link, until it has the partners that are wanted.
fn fill(edit links: List<Link>, at: Int, candidates: Set<Int>, wanted: Int) {
  proved require 0 <= at < links.size and rules.is_team(links[at], links[at].partners.size)
  proved require rules.partners_can_rest(links)
  claim links.size == (old links).size and only_adds(links, old links, at, candidates, wanted)
  claim rules.partners_can_rest(links)
  claim links[at].partners.size >= wanted or every id in candidates {
    rules.works_on(links[at], id) or rules.has_another_pair(links, links[at], id)
  }

  for id in candidates {
    invariant links.size == (old links).size and only_adds(links, old links, at, candidates, wanted)
    invariant rules.partners_can_rest(links)
    invariant every done in candidates {
      _rest.has(done)
        or rules.works_on(links[at], done)
        or rules.has_another_pair(links, links[at], done)
    }

    if links[at].partners.size >= wanted { return }
    if not links[at].has(id) and not has_another_pair(links, links[at], id) {
      links[at].partners.push(id)
    }
  }
}

pub fn has_another_pair(links: [Link], link: Link, id: Int) -> Bool {
  claim result == rules.has_another_pair(links, link, id)

  links.any(other => other.has(id) and other.direction().pair() != link.direction().pair())
}
