// Seating is advice that no proof covers, so these try it in many small worlds.
import random
import ./facts { Interpreter, Participant }
import ./planner
import ./plans { Plan }
import ./reports { Report }
import ./samples

const foreign: List<Text> = ["es", "fr", "de", "mam"]

fn hearing_for(languages: [Text], team_size: Int) -> Hearing {
  var hearing = samples.long_hearing(languages.join(" "))
  hearing.policy.team_size = team_size
  hearing
}

// Returns whether each of these seats can have a person of its own, by trying every assignment.
fn can_fill(seats: [Text], speakers: [List<Text>], taken: [Int]) -> Bool {
  language = seats.first() else return true
  for at, spoken in speakers {
    if spoken.has(language) and not taken.has(at) and can_fill(seats[1..], speakers, taken + [at]) {
      return true
    }
  }

  false
}

test "with direct interpreters who work both ways, a hearing is ready whenever it could be" {
  var rng = random.new(1), ready = 0
  for _ in 0..2_000 {
    (languages, team_size) = (foreign.filter(_ => rng.below(4) > 0), 1 + rng.below(2))
    speakers = List.filled_by(rng.below(9), _ => foreign.filter(_ => rng.below(5) < 2))
    people = List.filled_by(speakers.size, at => {
      samples.interpreter(at, speakers[at].map(language => "{language}=en").join(" "))
    })

    hearing = hearing_for(languages, team_size)
    report = Report(hearing, planner.plan(hearing, people))
    seats = languages.flat_map(language => List.filled(team_size, language))
    expect (report.status() == :ready) == can_fill(seats, speakers, [])
    if can_fill(languages, speakers, []) { expect report.doubled_up.is_empty() }
    if report.status() == :ready { ready += 1 }
  }

  expect 400 < ready < 1_600
}

fn any_interpreter(id: Int, edit rng: random.Rng) -> Interpreter {
  languages = foreign + ["en"]
  skills = List.filled_by(1 + rng.below(3), _ => {
    from = rng.below(5)
    arrow = if rng.below(3) == 0 { ">" } else { "=" }
    "{languages[from]}{arrow}{languages[(from + 1 + rng.below(4)) % 5]}"
  })

  samples.interpreter(id, skills.join(" "))
}

test "with relays and one-way skills too, a link has just the partners who can be spared" {
  set_time_limit(120s)
  var rng = random.new(2), short = 0
  for _ in 0..6_000 {
    hearing = hearing_for(foreign.filter(_ => rng.below(2) == 0), 1 + rng.below(4))
    people = List.filled_by(rng.below(14), id => any_interpreter(id, edit rng))
    links = planner.plan(hearing, people).links()
    for link in links {
      is_short = link.team().size < hearing.policy.team_size
      if is_short { short += 1 }

      elsewhere = links
        .filter(other => other.direction().pair() != link.direction().pair())
        .flat_map(other => other.team())
      expect not link.partners.any(id => elsewhere.has(id))

      for person in people {
        if is_short
            and person.skills.any(skill => skill.from == link.from and skill.to == link.to) {
          expect link.team().has(person.id) or elsewhere.has(person.id)
        }
      }
    }
  }

  expect short > 1_000
}

// Each way is the directions that it takes.
type Ways = List<List<Direction>>

fn able(people: [Interpreter], direction: Direction) -> List<Int> {
  people
    .filter(
      each => each.skills.any(skill => skill.from == direction.from and skill.to == direction.to)
    )
    .map(each => each.id)
}

// Returns the direct way if there is one, and otherwise each relay.
fn allowed_ways(people: [Interpreter], from: Text, to: Text) -> Ways {
  if not able(people, Direction { from, to }).is_empty() { return [[Direction { from, to }]] }

  var relays = Ways()
  for shared in foreign {
    (first, second) = (Direction { from, to: shared }, Direction { from: shared, to })
    if able(people, first).any(a => able(people, second).any(b => a != b)) {
      relays.push([first, second])
    }
  }

  relays
}

// Returns the ways for each of these witnesses to speak, and to understand.
fn ways_by_need(languages: [Text], people: [Interpreter]) -> List<Ways> {
  languages.flat_map(own => [allowed_ways(people, own, "en"), allowed_ways(people, "en", own)])
}

// Returns the most people that every link could have, by giving each person each of their pairs.
// `pairs` has those that were given so far, by id.
fn best_team(by_need: [Ways], people: [Interpreter], pairs: [Direction]) -> Int {
  if people.get(pairs.size) is some(next) {
    own = Set.of(next.skills.map(skill => Direction { from: skill.from, to: skill.to }.pair()))
    return own.map(pair => best_team(by_need, people, pairs + [pair])).max() else panic("no skills")
  }

  for size in reverse 1..=2 {
    if by_need.all(options => options.any(way => way.all(direction => {
      able(people, direction).count(id => pairs[id] == direction.pair()) >= size
    }))) {
      return size
    }
  }

  0
}

// Returns the fewest partners that could be missing with nobody doubled up, in the same way.
fn fewest_missing(
  by_need: [Ways],
  people: [Interpreter],
  team_size: Int,
  pairs: [Direction],
) -> Int? {
  if people.get(pairs.size) is some(next) {
    own = Set.of(next.skills.map(skill => Direction { from: skill.from, to: skill.to }.pair()))
    return own.filter_map(pair => fewest_missing(by_need, people, team_size, pairs + [pair])).min()
  }

  var plans: Ways = [[]]
  for options in by_need {
    plans = plans.flat_map(earlier => options.map(way => earlier + way))
  }

  plans
    .filter_map(directions => {
      sizes = Set.of(directions)
        .map(each => Int(able(people, each).count(id => pairs[id] == each.pair())))
      if sizes.has(0) { none } else { sizes.sum(size => max(team_size - size, 0)) }
    })
    .min()
}

// Nobody is direct for Mam or German, so their relays compete for people.
fn relay_interpreter(id: Int, edit rng: random.Rng) -> Interpreter {
  skills = List.filled_by(1 + rng.below(2), _ => {
    (shared, other) = (["es", "fr"][rng.below(2)], ["en", "en", "mam", "mam", "de"][rng.below(5)])
    match rng.below(6) {
      0 => "{shared}>{other}"
      1 => "{other}>{shared}"
      else => "{shared}={other}"
    }
  })

  samples.interpreter(id, skills.join(" "))
}

fn relay_interpreters(count: Size, edit rng: random.Rng) -> List<Interpreter> {
  List.filled_by(count, id => relay_interpreter(id, edit rng))
}

// Returns the languages of a small hearing's witnesses. Each but Mam has a chance of `one_in`.
fn mam_and_others(edit rng: random.Rng, one_in: Int = 4) -> List<Text> {
  foreign.filter(language => language == "mam" or rng.below(one_in) == 0)
}

test "with relays and one-way skills too, a small hearing has full teams whenever it could" {
  set_time_limit(5m)
  var rng = random.new(3), full = 0, missed = 0
  for _ in 0..3_000 {
    languages = mam_and_others(edit rng)
    people = relay_interpreters(3 + rng.below(7), edit rng)
    by_need = ways_by_need(languages, people).filter(options => not options.is_empty())
    best = best_team(by_need, people, [])
    if best == 2 { full += 1 }

    for team_size in 1..=3 {
      hearing = hearing_for(languages, team_size)
      plan = planner.plan(hearing, people)
      is_doubled = not Report(hearing, plan).doubled_up.is_empty()
      is_short = plan.links().any(link => link.team().size < min(best, team_size))
      if best > 0 and (is_doubled or is_short) { missed += 1 }
    }
  }

  expect missed == 0
  expect full > 500
}

fn with_more(people: [Interpreter], kinds: [Str]) -> List<Interpreter> {
  people + List.filled_by(kinds.size, at => samples.interpreter(people.size + at, kinds[at]))
}

test "a shortage costs nothing to participants who don't compete for the same people" {
  set_time_limit(5m)
  var rng = random.new(6), changed = 0, missed = 0
  for _ in 0..6_000 {
    (languages, team_size) = (mam_and_others(edit rng), 1 + rng.below(3))
    people = relay_interpreters(3 + rng.below(7), edit rng)
    (alone, together) =
      (hearing_for(languages, team_size), hearing_for(languages + ["quc", "kek"], team_size))
    (ours, too_few) = (languages.size, 1 + rng.below(2 * team_size - 1))

    apart = with_more(people, List.filled(too_few, "quc=en kek=en"))
    if planner.plan(together, apart).paths[..ours] != planner.plan(alone, apart).paths {
      changed += 1
    }

    // Here everyone may use the same people for Spanish, but there are enough of those.
    sharing = with_more(
      people,
      List.filled<Str>(too_few, "quc=es kek=es") + List.filled<Str>(team_size, "es=en"),
    )
    theirs = Plan { paths: planner.plan(together, sharing).paths[..ours] }
    if is_full(alone, planner.plan(alone, sharing)) and not is_full(alone, theirs) { missed += 1 }
  }

  expect [changed, missed] == [0, 0]
}

fn is_full(hearing: Hearing, plan: Plan) -> Bool {
  report = Report(hearing, plan)
  report.missing_partners.is_empty() and report.doubled_up.is_empty()
}

// If each link could have one person, then with a team of each person it could have a team.
test "spare people never keep a small hearing from having full teams" {
  set_time_limit(5m)
  var rng = random.new(7), tried = 0, missed = 0
  for _ in 0..3_000 {
    (languages, team_size) = (mam_and_others(edit rng), 2 + rng.below(3))
    few = relay_interpreters(3 + rng.below(5), edit rng)
    if best_team(ways_by_need(languages, few), few, []) == 0 { continue }

    // Three more witnesses have three languages each, which all go through Portuguese.
    var hearing = hearing_for(languages, team_size), kinds = with_more(few, ["pt=en"])
    for name in ["a", "b", "c"] {
      own = List.filled_by(3, number => "{name}{number}")
      hearing.participants.push(Participant {
        name,
        speaks: own,
        understands: own,
        has_video: true,
      })

      for code in own { kinds = with_more(kinds, ["{code}=pt"]) }
    }

    var people = kinds.flat_map(kind => List.filled(team_size, kind))
    people += List.filled(rng.below(40), kinds[rng.below(kinds.size)])
    people += List.filled(if rng.below(3) == 0 { 20 } else { 2_000 - people.size }, kinds[few.size])
    for at, edit person in people { person.id = at }

    tried += 1
    if not is_full(hearing, planner.plan(hearing, people)) { missed += 1 }
  }

  expect missed == 0
  expect tried > 800
}

test "of relays that would do equally well, the one with the earliest people is chosen" {
  var rng = random.new(4), contested = 0, passed_over = 0
  for _ in 0..2_000 {
    // Each works both ways, on just one side of a relay.
    people = List.filled_by(2 + rng.below(6), id => {
      own = ["mam", "en"][rng.below(2)]
      shared = foreign[..3].filter(_ => rng.below(2) == 0)
      samples.interpreter(id, shared.map(language => "{own}={language}").join(" "))
    })

    relays = allowed_ways(people, "mam", "en")
      .map(way => { way.map(direction => able(people, direction)[0]).sorted() })

    booked = planner.plan(hearing_for(["mam"], 1), people).interpreter_ids().keys().sorted()
    if booked != (relays.min() else []) { passed_over += 1 }
    if relays.size > 1 { contested += 1 }
  }

  expect passed_over == 0
  expect contested > 500
}

test "a request is met whenever a small hearing could have that person at no cost" {
  set_time_limit(5m)
  var rng = random.new(5), rerouted = 0, refused = 0
  for round in 0..3_000 {
    languages = mam_and_others(edit rng)
    people = List.filled_by(3 + rng.below(7), id => {
      if round % 4 == 0 { any_interpreter(id, edit rng) } else { relay_interpreter(id, edit rng) }
    })

    wanted = rng.below(people.size)
    by_need = ways_by_need(languages, people).filter(options => not options.is_empty())
    theirs = by_need.flat_map(options => {
      options.filter(way => way.any(direction => able(people, direction).has(wanted)))
    })

    best = best_team(by_need + [theirs], people, [])
    for team_size in 1..=3 {
      hearing = hearing_for(languages, team_size)
      (usual, plan) = (planner.plan(hearing, people), planner.plan(hearing, people, wanted))
      fits_as_usual = usual.links().any(link => able(people, link.direction()).has(wanted))
      expect not plan.links().any(link => link.partners.has(wanted))
      if plan.interpreter_ids().has(wanted) {
        expect plan.links().all(link => link.team().size >= min(best, team_size))
        if best > 0 { expect Report(hearing, plan).doubled_up.is_empty() }
        if not fits_as_usual { rerouted += 1 }
      } else {
        expect plan == usual and not fits_as_usual

        // Where several participants compete for too few people, finding a place is a best effort.
        if best >= team_size or (best > 0 and languages.size == 1) {
          expect fewest_missing(by_need + [theirs], people, team_size, []) is some(fewest)
            and fewest > Report(hearing, usual).partners_missing()
        }

        if not theirs.is_empty() { refused += 1 }
      }
    }
  }

  expect rerouted > 200 and refused > 20
}

// ## The order of choice

// Plans a hearing that has a plan already. As in pool.stet, those who are booked come first.
fn plan_again(hearing: Hearing, people: [Interpreter], last: Plan) -> Plan {
  booked = last.interpreter_ids()
  last_staffed = List.filled_by(last.paths.size, at => (hearing.participants[at], last.paths[at]))
  planner.plan(
    Hearing { ..hearing, last_staffed },
    people.sorted_by(person => not booked.has(person.id)),
  )
}

// The lowest is best: the fullest teams, then the fewest who aren't booked, and then the earliest.
fn rank_of(teams: [List<Int>], booked: Set<Int>) -> (List<Int>, Int, List<Int>) {
  newcomers = teams.flat_map(team => team).filter(id => not booked.has(id)).sorted()
  (teams.map(team => Int(team.size)).sorted().map(size => -size), newcomers.size, newcomers)
}

// Returns every way of giving these directions teams, with nobody on two.
fn all_teams(way: [Direction], people: [Interpreter], team_size: Int) -> List<List<List<Int>>> {
  var found: List<List<List<Int>>> = [way.map(_ => List<Int>())]
  for link, direction in way {
    for id in able(people, direction) {
      var joined =
        found.filter(teams => teams[link].size < team_size and not teams.any(team => team.has(id)))
      for edit teams in joined { teams[link].push(id) }
      found += joined
    }
  }

  found
}

test "a witness gets the first people who do as well as any, whichever language or relay that takes" {
  set_time_limit(5m)
  var rng = random.new(8), contested = 0, passed_over = 0
  for round in 0..4_000 {
    var hearing = hearing_for(["mam"], 1 + rng.below(3))
    hearing.participants[0].speaks.push("de")
    hearing.participants[0].understands.push("de")
    pairs = if round % 3 == 0 { "mam=en de=en" } else { "mam=es mam=fr de=es de=fr es=en fr=en" }
    people = List.filled_by(3 + rng.below(7), id => {
      samples.interpreter(id, pairs.words().filter(_ => rng.below(3) == 0).join(" "))
    })

    // It may have been staffed before some of them were free, and before others withdrew.
    last = planner.plan(hearing, people.filter(_ => round % 2 == 0 and rng.below(4) > 0))
    (booked, free) = (last.interpreter_ids(), people.filter(_ => rng.below(6) > 0))
    options = allowed_ways(free, "mam", "en") + allowed_ways(free, "de", "en")
    ranks = options.flat_map(
      way => all_teams(way, free, hearing.team_size()).map(teams => rank_of(teams, booked))
    )
    best = ranks.min() else continue
    if options.size > 1 { contested += 1 }

    paths = plan_again(hearing, free, last).paths[0]
    if Side.all.any(
      side => rank_of(paths.to(side).links().map(link => link.team()), booked) != best
    ) {
      passed_over += 1
    }
  }

  expect passed_over == 0
  expect contested > 2_000
}

fn jobs_in(plan: Plan) -> List<(Direction, List<Int>)> {
  plan.links().map(link => (link.direction(), link.team().sorted()))
}

fn lengths_in(plan: Plan) -> List<Int> {
  plan.paths.flat_map(paths => Side.all.map(side => Int(paths.to(side).links().size)))
}

test "full teams keep their people and languages, unless a newcomer makes a path shorter" {
  set_time_limit(5m)
  var rng = random.new(9), tried = 0, disturbed = 0
  for _ in 0..8_000 {
    hearing = hearing_for(mam_and_others(edit rng, one_in: 3), 1 + rng.below(3))
    people = relay_interpreters(6 + rng.below(12), edit rng)
    last = planner.plan(hearing, people.filter(_ => rng.below(3) > 0))
    again = plan_again(hearing, people, last)
    if last.links().is_empty()
        or not is_full(hearing, last)
        or lengths_in(again) != lengths_in(last) {
      continue
    }

    // Someone withdraws, and the last to sign up has just their skills.
    booked = last.interpreter_ids().keys()
    gone = booked[rng.below(booked.size)]
    others = people.filter(person => person.id != gone) + [Interpreter { ..people[gone], id: 99 }]
    staying = plan_again(hearing, others, last).interpreter_ids()

    tried += 1
    if jobs_in(again) != jobs_in(last) or not booked.all(id => id == gone or staying.has(id)) {
      disturbed += 1
    }
  }

  expect disturbed == 0
  expect tried > 1_000
}
