import keys
import tasks
import server/scenarios { Reply }
import ./notices { Notice }
import ./scenes { Person, booked, fake_keys, item, listed, notice, on_march_2, saved_rows, sitting }
import ./spans { Span }

with scenarios, Keys, keys.KeyChecks = fake_keys()

// The scene is given the clerk, and Ann, Bo and Eve, who all work between Mam and English.
fn with_three(scene: fn(Person, Person, Person, Person)) {
  scenes.with_court(clerk => {
    scenes.set_policy(scenes.certified_only())
    people = ["Ann", "Bo", "Eve"].map(name => listed(name, "mam=en", sitting))
    scene(clerk, people[0], people[1], people[2])
  })
}

fn asking_for(id: Int, time: Span = on_march_2(10, 11)) -> Notice {
  Notice { ..notice("mam", time), requested_interpreter: id }
}

// Returns what came of a ready hearing's request for this person, and who is booked.
fn answer(reply: Reply, wanted: Person) -> (Text, List<Int>) {
  expect reply.text_at("status") == "ready" and reply.int_at("requested_interpreter") == wanted.id
  expect reply.json_at("report") == `{"unserved":[],"missing_partners":[],"doubled_up":[]}`
  (reply.text_at("request_outcome"), booked(reply))
}

fn shows_a_request(reply: Reply) -> Bool { reply.body.contains("request") }

test "a requested interpreter is booked, and only that hearing shows the request" {
  with_three((clerk, ann, bo, _) => {
    expect answer(clerk.schedule(asking_for(bo.id)), bo) == ("booked", [bo.id])
    for list in [clerk.client.get("/hearings"), bo.client.get("{bo.path()}/bookings")] {
      expect list.int_at("items.size") == 1 and not shows_a_request(list)
    }

    expect clerk.client.delete("/hearings/1").status() == 204
    plain = clerk.schedule(notice("mam"))
    expect scenes.outcome(plain) == ("ready", [ann.id]) and not shows_a_request(plain)
  })
}

test "a request replaces whoever is booked, and an amendment without it removes it" {
  with_three((clerk, ann, bo, _) => {
    expect booked(clerk.schedule(notice("mam"))) == [ann.id]
    expect answer(clerk.amend(asking_for(bo.id)), bo) == ("booked", [bo.id])
    expect ann.client.get("{ann.path()}/bookings").int_at("items.size") == 0

    plain = clerk.amend(notice("mam"))
    expect booked(plain) == [bo.id] and not shows_a_request(plain)
  })
}

test "an amendment that gives null for its request and its revision has neither" {
  with_three((clerk, _, bo, _) => {
    _ = clerk.schedule(asking_for(bo.id))
    var body = json.encode(notice("mam"))
    body.insert(1, `"revision":null,"requested_interpreter":null,`)
    reply = clerk.client.put("/hearings/1", body)
    expect scenes.outcome(reply) == ("ready", [bo.id]) and reply.int_at("revision") == 2
    expect not shows_a_request(reply)
  })
}

test "a requested interpreter leads their team" {
  with_three((clerk, ann, _, eve) => {
    reply = clerk.schedule(asking_for(eve.id, on_march_2(10, 12)))
    expect answer(reply, eve) == ("booked", [ann.id, eve.id])
    for side in ["speak", "understand"] {
      expect reply.int_at("paths.0.{side}.interpreter") == eve.id
      expect reply.json_at("paths.0.{side}.partners") == "[{ann.id}]"
    }

    expect clerk.restaff().body == reply.body
  })
}

test "a request counts when the hearing is moved, and doesn't keep it from moving" {
  with_three((clerk, ann, bo, _) => {
    _ = bo.list("mam=en", [on_march_2(13, 17)])
    expect answer(clerk.schedule(asking_for(bo.id)), bo) == ("unavailable", [ann.id])
    expect answer(clerk.move(item(on_march_2(14, 15))), bo) == ("booked", [bo.id])
    expect answer(clerk.move(clerk.search(sitting).json_at("items.0")), bo)
      == ("unavailable", [ann.id])
  })
}

test "a request takes nobody from another hearing, and its outcome is as of the last staffing" {
  with_three((clerk, ann, bo, _) => {
    other = scenes.other_clerk()
    theirs = other.schedule(asking_for(bo.id))
    ours = clerk.schedule(asking_for(bo.id))
    expect answer(ours, bo) == ("unavailable", [ann.id])
    expect booked(theirs) == [bo.id] and other.client.get("/hearings/1").body == theirs.body

    expect other.client.delete("/hearings/1").status() == 204
    expect clerk.client.get("/hearings/2").body == ours.body
    expect answer(clerk.restaff(2), bo) == ("booked", [bo.id])
  })
}

test "a requested interpreter who withdraws, or declares a party as a client, is unavailable" {
  with_three((clerk, ann, bo, _) => {
    expect booked(clerk.schedule(asking_for(bo.id))) == [bo.id]
    _ = if each(true, false) { bo.list("mam=en", [on_march_2(12, 17)]) } else { bo.declare("Acme") }
    expect answer(clerk.client.get("/hearings/1"), bo) == ("unavailable", [ann.id])
  })
}

test "someone whom the hearing can't use has no place, unless they aren't free" {
  with_three((clerk, ann, _, _) => {
    (flo, _) = (scenes.add_interpreter("Flo"), listed("Di", "es=en"))
    listing = each(
      scenes.listing("fr=en", sitting),
      scenes.listing("", sitting),
      scenes.listing("mam=es", sitting),
      scenes.listing("mam=en", sitting).replace("certified", "registered"),
    )
    expect flo.client.put(flo.path(), listing).status() == 204
    expect answer(clerk.schedule(asking_for(flo.id)), flo) == ("no_place", [ann.id])

    expect flo.declare("Acme").status() == 201
    expect answer(clerk.restaff(), flo) == ("no_place", [ann.id])
    expect scenes.admin().delete("{flo.path()}/work/1").status() == 204

    _ = flo.list("fr=en", [])
    expect answer(clerk.restaff(), flo) == ("unavailable", [ann.id])

    _ = flo.list("fr=en", sitting)
    expect booked(clerk.schedule(notice("fr"))) == [flo.id]
    expect answer(clerk.restaff(), flo) == ("unavailable", [ann.id])
  })
}

test "a signer is unavailable until they list something, and then has no place without video" {
  scenes.with_court(clerk => {
    (ann, flo) = (listed("Ann", "ase=en", sitting), scenes.add_interpreter("Flo"))
    reply = clerk.schedule(Notice { ..notice("ase"), requested_interpreter: flo.id })
    expect answer(reply, flo) == ("unavailable", [ann.id])

    without_video = scenes.listing("ase=en", sitting, has_video: false)
    expect flo.client.put(flo.path(), without_video).status() == 204
    expect answer(clerk.restaff(), flo) == ("no_place", [ann.id])
  })
}

test "only an interpreter can be requested" {
  with_three((clerk, _, bo, _) => {
    _ = clerk.schedule(asking_for(bo.id))
    before = saved_rows()
    for id in [clerk.id, 1, 99, 0, -1, Int.max_value()] {
      for reply in [clerk.schedule(asking_for(id)), clerk.amend(asking_for(id))] {
        expect reply.status() == 400 and reply.text_at("field") == "requested_interpreter"
      }
    }

    expect saved_rows() == before
  })
}

test "when hearings race to request someone, one gets him and the others are told" {
  with_three((clerk, ann, bo, eve) => {
    replies = tasks.map_index(3, _ => clerk.schedule(asking_for(bo.id)))
    expect replies.map(reply => answer(reply, bo)).sorted()
      == [("booked", [bo.id]), ("unavailable", [ann.id]), ("unavailable", [eve.id])]
  })
}

// Schedules a hearing that requests the last of these people. Returns its status, what came of the
// request, the positions of those who are booked, and how many links lack a partner.
fn Person.request_last(self, hearing: Notice, kinds: [Str]) -> (Text, Text, List<Int>, Int) {
  ids = scenes.all_listed(kinds)
  _ = scenes.add_language("de")
  reply = @schedule(Notice { ..hearing, requested_interpreter: ids.last() })
  (
    reply.text_at("status"),
    reply.text_at("request_outcome"),
    booked(reply).map(id => id - ids[0]),
    reply.int_at("report.missing_partners.size"),
  )
}

test "a request costs no partner, even at a hearing that isn't ready" {
  long = notice("mam de", on_march_2(10, 12))
  teams: List<Str> = ["mam=es", "mam=es", "es=en", "es=en", "fr=en"]
  scenes.with_court(clerk => match each(0..3) {
    0 => expect clerk.request_last(long, teams + ["mam=fr"])
      == ("unserved", "no_place", [0, 1, 2, 3], 0)
    1 => expect clerk.request_last(long, teams + ["de=en", "mam=fr"])
      == ("short_handed", "no_place", [0, 1, 2, 3, 5], 2)
    else => expect clerk.request_last(long, ["mam=es", "es=en", "fr=en", "mam=fr"])
      == ("unserved", "booked", [2, 3], 4)
  })
}

test "a request gives nobody a third pair of languages" {
  scenes.with_court(clerk => {
    expect clerk.request_last(notice("fr es de"), ["es=en de=en mam=en", "fr=es", "fr=mam"])
      == ("short_handed", "no_place", [0, 1], 0)
  })
}
