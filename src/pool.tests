// Runs the whole server against a plain model that's written from SPEC.md. The planner's proofs
// stop at what it's told, so this is what checks the SQL that feeds it and saves its answer.
import json
import keys
import random { Rng }
import server/scenarios
import ./name_model
import ./scenes { Person, fake_keys, listing, notice, on_march_2, with_court }

with scenarios, Keys, keys.KeyChecks = fake_keys()

const all_languages: List<Text> = ["en", "es", "fr", "mam", "ase"]
const clients: List<Text> = ["Acme", "Bolt", "Crane", "Delta"]

// Times are hours of one day.
data ModelInterpreter {
  person: Person,
  skills: List<Text> = [],
  start: Int = 0,
  end: Int = 0,
  has_video: Bool = false,
  private_clients: List<Text> = [],
}

data ModelHearing {
  id: Int,
  languages: List<Text>,
  party: Text,
  start: Int,
  end: Int,
  has_video: Bool,
  booked: List<Int>,
}

data World { people: List<ModelInterpreter>, hearings: List<ModelHearing> = [] }

// Returns the ids of those who could interpret from one language to another at this hearing.
fn World.able(self, at: ModelHearing, from: Str, to: Str) -> List<Int> {
  clashing =
    @hearings.filter(other => other.id != at.id and other.start < at.end and at.start < other.end)
  able = @people.filter(each => {
    each.skills.has("{from}>{to}")
      and each.start <= at.start
      and at.end <= each.end
      and not each.private_clients.has(at.party)
      and ((from != "ase" and to != "ase") or (at.has_video and each.has_video))
      and not clashing.any(other => other.booked.has(each.person.id))
  })

  able.map(each => each.person.id)
}

fn World.best_kind(self, at: ModelHearing, from: Str, to: Str) -> Text {
  if from == to { return "same_language" }
  if not @able(at, from, to).is_empty() { return "direct" }
  has_relay = all_languages.any(shared => {
    @able(at, from, shared).any(a => @able(at, shared, to).any(b => a != b))
  })

  if has_relay { "relay" } else { "missing" }
}

// Reads a hearing from the server and checks it. A path has to be the best one just after staffing.
fn World.check(edit self, clerk: Person, index: Int, is_fresh: Bool) {
  at = @hearings[index]
  reply = clerk.client.get("/hearings/{at.id}")
  shown = json.parse(reply.body)
  var working = Set<Int>(), missing = 0
  for position, language in at.languages {
    for (side, from, to) in [("speak", language[..], "en"), ("understand", "en", language[..])] {
      path = shown.at("paths").item(position).at(side)
      kind = path.at("kind").text()
      if is_fresh { expect kind == @best_kind(at, from, to) }
      if kind == "missing" { missing += 1 }

      var links = List<json.Node>()
      if kind == "direct" { links = [path] }
      if kind == "relay" { links = [path.at("first"), path.at("second")] }
      for link in links {
        team = link.at("partners").decode<List<Int>>() + [link.at("interpreter").int()]
        able = @able(at, link.at("from").text(), link.at("to").text())
        expect team.all(id => able.has(id))
        if reply.text_at("status") == "ready" { expect team.size == min(at.end - at.start, 2) }
        working.extend(team)
      }
    }
  }

  expect reply.int_at("report.unserved.size") == missing
  expect (reply.text_at("status") == "unserved") == (missing > 0)
  expect scenes.booked(reply) == working.keys().sorted()
}

fn World.read_bookings(edit self, clerk: Person) {
  for edit each in @hearings {
    each.booked = scenes.booked(clerk.client.get("/hearings/{each.id}"))
  }
}

fn ModelInterpreter.relist(edit self, edit rng: Rng) {
  @skills = all_languages.flat_map(from => {
    all_languages.filter(to => to != from and rng.below(8) == 0).map(to => "{from}>{to}")
  })

  (@start, @end, @has_video) = (8 + rng.below(3), 15 + rng.below(4), rng.below(4) > 0)
  body = listing(@skills.join(" "), [on_march_2(@start, @end)], @has_video)
  expect @person.client.put(@person.path(), body).status() == 204
}

fn schedule_any(clerk: Person, edit rng: Rng) -> ModelHearing {
  languages = List.filled_by(1 + rng.below(2), _ => all_languages[rng.below(5)])
  (party, start, has_video) = (clients[rng.below(4)], 8 + rng.below(8), rng.below(4) > 0)
  end = start + 1 + rng.below(2)
  sent = Notice {
    ..notice(languages.join(" "), on_march_2(start, end)),
    parties: [party],
    has_video,
  }

  id = clerk.schedule(sent).int_at("id")
  ModelHearing { id, languages, party, start, end, has_video, booked: [] }
}

test "the server agrees with a plain model" {
  set_time_limit(120s)
  var rng = random.new(each(1, 2, 3))
  with_court(clerk => {
    var world = World {
      people: List.filled_by(12, at => ModelInterpreter {
        person: scenes.add_interpreter("No. {at}"),
      }),
    }

    for edit each in world.people { each.relist(edit rng) }
    for _ in 0..60 {
      (action, who) = (rng.below(6), rng.below(12))
      if action == 0 {
        world.people[who].relist(edit rng)
      } else if action == 1 {
        client = clients[rng.below(4)]
        expect world.people[who].person.declare(client).status() == 201
        world.people[who].private_clients.push(client)
      } else {
        if world.hearings.size == 5 {
          expect clerk.client.delete("/hearings/{world.hearings.remove(0).id}").status() == 204
        }

        world.hearings.push(schedule_any(clerk, edit rng))
      }

      world.read_bookings(clerk)
      for index in 0..world.hearings.size {
        world.check(clerk, index, is_fresh: action > 1 and index == world.hearings.size - 1)
      }
    }
  })
}

// The court wants a team of four and has only four, so everyone who isn't excluded is booked.
test "just those whose private client matches a party are left out, whenever they declare it" {
  set_time_limit(120s)
  var rng = random.new(each(1, 2, 3))
  with_court(clerk => {
    policy = `{"credentials":["certified"],"partners_after_minutes":30,"team_size":4}`
    expect scenes.admin().put("/courts/1/policy", policy).status() == 200
    people = List.filled_by(4, at => scenes.listed("No. {at}", "es=en"))
    for round in 0..15 {
      (ours, theirs) = (name_model.alike(edit rng, 5), name_model.alike(edit rng, 5))
      var sent = Notice { ..notice("es"), parties: [ours[4], theirs[4]] }

      // With this many parties, the database no longer narrows down the entries.
      if round % 3 == 0 {
        for number in 0..150 { sent.parties.push("Tenant {number}") }
      }

      var expected = List<Int>(), entries = List<Text>(), hearing = ""
      for at, person in people {
        if at == 2 { hearing = "/hearings/{clerk.schedule(sent).int_at("id")}" }

        var is_excluded = false
        for client in [ours[at], theirs[at]] {
          is_private = rng.below(3) > 0
          entry = person.declare(client, if is_private { "private" } else { "court_appointed" })
          entries.push("{person.path()}/work/{entry.int_at("id")}")
          if is_private and sent.parties.any(party => name_model.is_match(client, party)) {
            is_excluded = true
          }
        }

        if not is_excluded { expected.push(person.id) }
      }

      expect scenes.booked(clerk.client.get(hearing)) == expected
      for path in entries { expect scenes.admin().delete(path).status() == 204 }
      expect clerk.client.delete(hearing).status() == 204
    }
  })
}
