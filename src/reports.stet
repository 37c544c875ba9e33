// Tells the clerk what a plan leaves undone.
import json { Json }
import sql { Row }
import ./eligibility { can_use }
import ./facts { Direction, Hearing, Participant, Side }
import ./partners
import ./plans { Link, Plan }
import ./rules

// At a short-handed hearing everyone is served, but a partner is missing or someone is doubled up.
pub type Status = ready | short_handed | unserved
pub Status is Json, Row

pub type Reason = needs_video | no_interpreter

// `participant` is a position in the hearing's list, counting from 0.
pub data Gap { participant: Int, name: Text, cannot: Side, reason: Reason }
pub data Shortage { from: Text, to: Text, missing: Int }

pub data Report {
  unserved: List<Gap>,
  missing_partners: List<Shortage>,
  // The interpreters who have more than one pair of languages.
  doubled_up: List<Int>,
}

pub Report is Json { is_saved = true }

pub fn Report.new(hearing: Hearing, plan: Plan) -> Report {
  require plan.paths.size == hearing.participants.size
  claim every at in 0..plan.paths.size, side: Side {
    (plan.paths[at].to(side) is :missing) == lists(result.unserved, at, side)
  }

  claim are_explained(result.unserved, hearing)
  claim every link in plan.links() {
    if link.partners.size < rules.partners_wanted(hearing) {
      any short in result.missing_partners { short.from == link.from and short.to == link.to }
    }
  }

  claim every short in result.missing_partners {
    any link in rules.links_in(plan) { describes(short, link, rules.partners_wanted(hearing)) }
  }

  claim every id: Int {
    result.doubled_up.has(id) == has_two_pairs(rules.links_in(plan), id)
  }

  links = plan.links()
  Report {
    unserved: gaps(hearing, plan),
    missing_partners: shortages(links, hearing.team_size()),
    doubled_up: doubled_up(links),
  }
}

pub fn Report.status(self) -> Status {
  claim (result == :unserved) == (@unserved.size > 0)
  claim (result == :ready) == (@unserved.size + @missing_partners.size + @doubled_up.size == 0)

  if not @unserved.is_empty() { return :unserved }
  if @missing_partners.is_empty() and @doubled_up.is_empty() { :ready } else { :short_handed }
}

pub fn Report.partners_missing(self) -> Int { @missing_partners.sum(short => short.missing) }

spec fn lists(unserved: [Gap], at: Int, side: Side) -> Bool {
  any gap in unserved { gap.participant == at and gap.cannot == side }
}

// The clerk is sent to look for an interpreter just if one with video could help.
spec fn explains(gap: Gap, hearing: Hearing, who: Participant) -> Bool {
  gap.name == who.name
    and (gap.reason == :no_interpreter) == any from: Text, to: Text {
      rules.connects(hearing, who, gap.cannot, from, to)
        and rules.gets_through(hearing, from, true)
        and rules.gets_through(hearing, to, true)
    }
}

spec fn are_explained(unserved: [Gap], hearing: Hearing) -> Bool {
  every gap in unserved {
    hearing.participants.get(gap.participant) is some(who) and explains(gap, hearing, who)
  }
}

fn gaps(hearing: Hearing, plan: Plan) -> List<Gap> {
  require plan.paths.size == hearing.participants.size
  claim every at: Int, side: Side {
    lists(result, at, side) == (0 <= at < plan.paths.size and plan.paths[at].to(side) is :missing)
  }

  claim are_explained(result, hearing)

  var found = List<Gap>()
  for next, who in hearing.participants {
    if plan.paths[next].speak is :missing { found.push(gap_for(hearing, next, who, :speak)) }
    if plan.paths[next].understand is :missing {
      found.push(gap_for(hearing, next, who, :understand))
    }
  }

  found
}

fn gap_for(hearing: Hearing, at: Int, who: Participant, side: Side) -> Gap {
  claim result.participant == at and result.cannot == side and explains(result, hearing, who)

  only_signs = who.languages_to(side).all(each => not can_use(hearing, each, who.has_video))
  court_is_unseen = not can_use(hearing, hearing.court_language, has_video: true)
  reason: Reason = if only_signs or court_is_unseen { :needs_video } else { :no_interpreter }
  Gap { participant: at, name: who.name, cannot: side, reason }
}

spec fn describes(short: Shortage, link: Link, partners_wanted: Int) -> Bool {
  short.from == link.from
    and short.to == link.to
    and short.missing > 0
    and short.missing == partners_wanted - link.partners.size
}

fn shortages(links: [Link], team_size: Int) -> List<Shortage> {
  claim every short in result {
    any link in links { describes(short, link, team_size - 1) }
  }

  claim every link in links {
    if link.partners.size < team_size - 1 {
      any short in result { short.from == link.from and short.to == link.to }
    }
  }

  var found = List<Shortage>()
  for link in links {
    missing = team_size - 1 - link.partners.size
    if missing > 0 {
      _ = found.push_unique(Shortage { from: link.from, to: link.to, missing })
    }
  }

  found
}

spec fn has_two_pairs(links: [Link], id: Int) -> Bool {
  any link in links {
    rules.works_on(link, id) and rules.has_another_pair(links, link, id)
  }
}

fn doubled_up(links: [Link]) -> List<Int> {
  claim every id: Int { result.has(id) == has_two_pairs(links, id) }

  found =
    links.flat_map(link => link.team().filter(id => partners.has_another_pair(links, link, id)))
  Set.of(found).keys()
}
