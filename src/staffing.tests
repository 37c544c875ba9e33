import error
import keys
import tasks
import server/db
import server/scenarios
import server/test_db
import ./scenes {
  Person, booked, during, fake_keys, listed, listing, moment_at, notice, on_march_2, outcome,
  wait_until, with_court,
}
import ./fields

with scenarios, Keys, keys.KeyChecks = fake_keys()

test "declaring a conflict takes someone off that hearing at once, and finds a replacement" {
  with_court(clerk => {
    (ann, bo) = (listed("Ann", "es=en"), listed("Bo", "es=en"))
    acme = "/hearings/{clerk.schedule(notice("es")).int_at("id")}"
    other = clerk.schedule(Notice { ..notice("es", on_march_2(12, 13)), parties: ["Bolt"] })

    expect ann.declare("acme inc").status() == 201
    expect booked(clerk.client.get(acme)) == [bo.id]
    expect booked(clerk.client.get("/hearings/{other.int_at("id")}")) == [ann.id]
    expect bo.declare("acme inc").status() == 201
    expect booked(clerk.client.get(acme)) == []
    expect clerk.client.get(acme).text_at("status") == "unserved"
  })
}

test "a conflict is found among hundreds of parties, whichever hearing has it" {
  with_court(clerk => {
    ann = listed("Ann", "es=en")
    for id in 1..=3 {
      parties = List.filled_by(200, number => fields.Name("Tenant {id * 1000 + number}"))
      expect booked(clerk.schedule(Notice { ..notice("es", on_march_2(id, id + 1)), parties }))
        == [ann.id]
    }

    theirs = each(1, 3)
    expect ann.declare("Tenant {theirs}199").status() == 201
    for id in 1..=3 {
      expect booked(clerk.client.get("/hearings/{id}")).is_empty() == (id == theirs)
    }
  })
}

test "a partner who loses their time, their video or a direction is taken off" {
  with_court(clerk => {
    (ann, bo) = (listed("Ann", "ase=en"), listed("Bo", ""))
    path = "/hearings/{clerk.schedule(notice("ase", on_march_2(10, 13))).int_at("id")}"
    for (changed, missing) in [
      (listing("ase=en", [on_march_2(0, 12)]), 2),
      (listing("ase=en", has_video: false), 2),
      (listing("ase=en").replace("certified", "provisional"), 2),
      (listing("ase>en"), 1),
    ] {
      _ = bo.list("ase=en")
      expect booked(clerk.restaff()) == [ann.id, bo.id]
      expect bo.client.put(bo.path(), changed).status() == 204
      expect clerk.client.get(path).int_at("report.missing_partners.size") == missing
    }
  })
}

test "a withdrawal restaffs the whole hearing, with whoever has signed up since" {
  with_court(clerk => {
    (cy, di, _) = (listed("Cy", "mam=es"), listed("Di", "es=en"), listed("Eve", "es=en"))
    _ = clerk.schedule(notice("mam"))
    ann = listed("Ann", "mam=en")
    expect booked(clerk.client.get("/hearings/1")) == [cy.id, di.id]

    expect di.list("es=en", []).status() == 204
    shown = clerk.client.get("/hearings/1")
    expect outcome(shown) == ("ready", [ann.id]) and shown.int_at("revision") == 1
  })
}

test "a change that doesn't matter, or that comes after a hearing, leaves it alone" {
  with_court(clerk => {
    (ann, _) = (listed("Ann", "mam=es"), listed("Bo", "es=en"))
    first = clerk.schedule(notice("mam"))
    path = "/hearings/{first.int_at("id")}"
    _ = listed("Cy", "mam=en")
    _ = ann.list("mam=es fr=en", [on_march_2(10, 11)])
    expect clerk.client.get(path).body == first.body

    scenes.wait_until(on_march_2(10, 11).ends_at)
    expect ann.declare("Acme, Inc.").status() == 201 and ann.list("").status() == 204
    expect clerk.client.get(path).body == first.body
  })
}

test "a conflict that's declared just as a hearing is scheduled isn't missed" {
  with_court(clerk => {
    ann = listed("Ann", "es=en")
    statuses = simulate(only: [], () => {
      tasks.map_index(2, turn => {
        if turn == 0 {
          clerk.schedule(notice("es")).status()
        } else {
          ann.declare("Acme Inc").status()
        }
      })
    })

    expect statuses == [201, 201]
    expect ann.client.get("{ann.path()}/bookings").int_at("items.size") == 0
  })
}

test "the database itself refuses a second booking at the same time" {
  with_court(clerk => {
    ann = listed("Ann", "es=en")
    _ = clerk.schedule(notice("es"))
    hearing_id = clerk.schedule(notice("es")).int_at("id")
    with db.Pool = db.new_pool(), db.Db = test_db.of_scene() {
      morning = on_march_2(9, 12)
      expect db.transaction(tx => book(edit tx, hearing_id, morning, morning, [
        ann.id,
      ])) fails error.Error { status: 409, .. }
    }
  })
}

// ## Hearings that have begun

fn with_pairs_after(minutes: Int, scene: fn(Person)) {
  with_court(clerk => {
    scenes.set_policy(scenes.certified_only(partners_after_minutes: minutes))
    scene(clerk)
  })
}

fn offer(person: Person, start: Str, end: Str) {
  expect person.list("mam=en", [during(start, end)]).status() == 204
}

fn free_from(start: Str, name: Str, skills: Str = "mam=en") -> Person {
  person = scenes.add_interpreter(name)
  expect person.list(skills, [during(start, "18:00")]).status() == 204
  person
}

fn in_mam(start: Str = "10:00", end: Str = "13:00") -> Notice { notice("mam", during(start, end)) }

test "someone stays at a hearing that has begun just while they offer the rest of it" {
  with_pairs_after(600, clerk => {
    bo = free_from("08:00", "Bo")
    expect booked(clerk.schedule(in_mam())) == [bo.id]

    wait_until(moment_at("11:00"))
    offer(bo, "10:55", "18:00")
    expect outcome(clerk.client.get("/hearings/1")) == ("ready", [bo.id])
    expect bo.client.get("{bo.path()}/bookings").json_at("items.0.time")
      == json.encode(during("10:00", "13:00"))

    offer(bo, "10:55", "12:00")
    expect outcome(clerk.client.get("/hearings/1")) == ("unserved", [])
    expect bo.client.get("{bo.path()}/bookings").int_at("items.size") == 0
  })
}

test "someone can join a hearing that has begun if they offer all the rest of it" {
  with_pairs_after(600, clerk => {
    expect outcome(clerk.schedule(in_mam())) == ("unserved", [])

    wait_until(moment_at("11:00"))
    ann = free_from("11:10", "Ann")
    expect outcome(clerk.restaff()) == ("unserved", [])
    offer(ann, "10:59", "18:00")
    expect outcome(clerk.restaff()) == ("ready", [ann.id])
    expect ann.client.get("{ann.path()}/bookings").json_at("items.0.time")
      == json.encode(during("10:00", "13:00"))
  })
}

// Ann has hearing 1 from 09:30 until `end`, and at 11:00 Bo declares a conflict at hearing 2. The
// scene is given the clerk and Ann.
fn after_bo_leaves(end: Str, scene: fn(Person, Person)) {
  with_pairs_after(600, clerk => {
    (ann, bo) = (free_from("08:00", "Ann"), free_from("08:00", "Bo"))
    earlier = clerk.schedule(in_mam("09:30", end))
    expect booked(earlier) == [ann.id] and booked(clerk.schedule(in_mam())) == [bo.id]

    wait_until(moment_at("11:00"))
    expect bo.declare("Acme").status() == 201
    scene(clerk, ann)
    expect clerk.client.get("/hearings/1").body == earlier.body
  })
}

test "someone whose other hearing has ended stands in, and stays when this one is amended" {
  after_bo_leaves("10:59", (clerk, ann) => {
    expect outcome(clerk.client.get("/hearings/2")) == ("ready", [ann.id])
    expect outcome(clerk.amend(in_mam("09:45", "14:00"), hearing_id: 2)) == ("ready", [ann.id])
  })
}

test "someone whose other hearing is still going doesn't stand in" {
  after_bo_leaves("11:30", (clerk, _) => {
    expect outcome(clerk.client.get("/hearings/2")) == ("unserved", [])
  })
}

test "a hearing that's entered late gets a direct interpreter who has just come free" {
  with_pairs_after(600, clerk => {
    _ = (free_from("08:00", "Cy", "mam=es"), free_from("08:00", "Di", "es=en"))
    ann = free_from("10:59", "Ann")

    wait_until(moment_at("11:00"))
    reply = clerk.schedule(in_mam())
    expect outcome(reply) == ("ready", [ann.id])
    expect reply.text_at("paths.0.speak.kind") == "direct"
    expect reply.text_at("paths.0.understand.kind") == "direct"
  })
}

test "a long hearing still gets a partner when little of it is left" {
  with_pairs_after(60, clerk => {
    bo = free_from("08:00", "Bo")
    expect outcome(clerk.schedule(in_mam("10:00", "11:30"))) == ("short_handed", [bo.id])

    wait_until(moment_at("11:00"))
    ann = free_from("10:59", "Ann")
    expect outcome(clerk.restaff()) == ("ready", [bo.id, ann.id])
  })
}

test "all of a hearing's time counts until it begins" {
  with_pairs_after(600, clerk => {
    wait_until(moment_at("11:00"))
    _ = free_from("14:05", "Ann")
    expect outcome(clerk.schedule(in_mam("14:00", "15:00"))) == ("unserved", [])
  })
}

test "when hearings that have begun race for a stand-in, just one gets her" {
  with_pairs_after(600, clerk => {
    ann = free_from("08:00", "Ann")
    expect booked(clerk.schedule(in_mam("09:30", "10:59"))) == [ann.id]

    wait_until(moment_at("11:00"))
    replies = tasks.map_index(4, _ => clerk.schedule(in_mam()))
    expect replies.map(reply => reply.status()) == [201, 201, 201, 201]
    expect replies.flat_map(reply => booked(reply)) == [ann.id]
  })
}

test "a booking starts when its interpreter joined, and stays within a hearing that's moved" {
  with_pairs_after(60, clerk => {
    _ = free_from("08:00", "Bo")
    _ = clerk.schedule(in_mam())
    wait_until(moment_at("11:00"))
    _ = free_from("08:00", "Ann")
    _ = clerk.restaff()

    wait_until(moment_at("12:00"))
    for (start, bo, ann) in [
      ("09:00", "10:00", "11:00"),
      ("10:30", "10:30", "11:00"),
      ("14:00", "14:00", "14:00"),
      ("10:00", "12:00", "12:00"),
    ] {
      expect clerk.amend(in_mam(start, "16:00")).status() == 200
      starts = test_db.rows("""
        select to_char(starts_at at time zone 'UTC', 'HH24:MI') from booking order by interpreter_id
        """)
      expect starts == [[bo], [ann]]
    }
  })
}
