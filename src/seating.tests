// Seating is advice that no proof covers, so these try it in many small worlds.
import random
import ./facts { Hearing, Interpreter }
import ./planner
import ./reports { Report }
import ./samples

const foreign: List<Text> = ["es", "fr", "de", "mam"]

fn hearing_for(languages: [Text], team_size: Int) -> Hearing {
  var hearing = samples.long_hearing(languages.join(" "))
  hearing.policy.team_size = team_size
  hearing
}

// Returns whether each of these seats can have a person of its own, by trying every assignment.
fn can_fill(seats: [Text], speakers: [List<Text>], taken: [Int]) -> Bool {
  language = seats.first() else return true
  for at, spoken in speakers {
    if spoken.has(language) and not taken.has(at) and can_fill(seats[1..], speakers, taken + [at]) {
      return true
    }
  }

  false
}

test "with direct interpreters who work both ways, a hearing is ready whenever it could be" {
  var rng = random.new(1), ready = 0
  for _ in 0..2_000 {
    (languages, team_size) = (foreign.filter(_ => rng.below(4) > 0), 1 + rng.below(2))
    speakers = List.filled_by(rng.below(9), _ => foreign.filter(_ => rng.below(5) < 2))
    people = List.filled_by(speakers.size, at => {
      samples.interpreter(at, speakers[at].map(language => "{language}=en").join(" "))
    })

    hearing = hearing_for(languages, team_size)
    report = Report(hearing, planner.plan(hearing, people))
    seats = languages.flat_map(language => List.filled(team_size, language))
    expect (report.status() == :ready) == can_fill(seats, speakers, [])
    if can_fill(languages, speakers, []) { expect report.doubled_up.is_empty() }
    if report.status() == :ready { ready += 1 }
  }

  expect 400 < ready < 1_600
}

fn any_interpreter(id: Int, edit rng: random.Rng) -> Interpreter {
  languages = foreign + ["en"]
  skills = List.filled_by(1 + rng.below(3), _ => {
    from = rng.below(5)
    arrow = if rng.below(3) == 0 { ">" } else { "=" }
    "{languages[from]}{arrow}{languages[(from + 1 + rng.below(4)) % 5]}"
  })

  samples.interpreter(id, skills.join(" "))
}

test "with relays and one-way skills too, a link has just the partners who can be spared" {
  set_time_limit(120s)
  var rng = random.new(2), short = 0
  for _ in 0..6_000 {
    hearing = hearing_for(foreign.filter(_ => rng.below(2) == 0), 1 + rng.below(4))
    people = List.filled_by(rng.below(14), id => any_interpreter(id, edit rng))
    links = planner.plan(hearing, people).links()
    for link in links {
      is_short = link.team().size < hearing.policy.team_size
      if is_short { short += 1 }

      elsewhere = links
        .filter(other => other.direction().pair() != link.direction().pair())
        .flat_map(other => other.team())
      expect not link.partners.any(id => elsewhere.has(id))

      for person in people {
        if is_short
            and person.skills.any(skill => skill.from == link.from and skill.to == link.to) {
          expect link.team().has(person.id) or elsewhere.has(person.id)
        }
      }
    }
  }

  expect short > 1_000
}
