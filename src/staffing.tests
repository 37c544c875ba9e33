import error
import keys
import tasks
import server/db
import server/scenarios
import server/test_db
import ./scenes { booked, fake_keys, listed, listing, notice, on_march_2, with_court }
import ./fields

with scenarios, Keys, keys.KeyChecks = fake_keys()

test "declaring a conflict takes someone off that hearing at once, and finds a replacement" {
  with_court(clerk => {
    (ann, bo) = (listed("Ann", "es=en"), listed("Bo", "es=en"))
    acme = "/hearings/{clerk.schedule(notice("es")).int_at("id")}"
    other = clerk.schedule(Notice { ..notice("es", on_march_2(12, 13)), parties: ["Bolt"] })

    expect ann.declare("acme inc").status() == 201
    expect booked(clerk.client.get(acme)) == [bo.id]
    expect booked(clerk.client.get("/hearings/{other.int_at("id")}")) == [ann.id]
    expect bo.declare("acme inc").status() == 201
    expect booked(clerk.client.get(acme)) == []
    expect clerk.client.get(acme).text_at("status") == "unserved"
  })
}

test "a conflict is found among hundreds of parties, whichever hearing has it" {
  with_court(clerk => {
    ann = listed("Ann", "es=en")
    for id in 1..=3 {
      parties = List.filled_by(200, number => fields.Name("Tenant {id * 1000 + number}"))
      expect booked(clerk.schedule(Notice { ..notice("es", on_march_2(id, id + 1)), parties }))
        == [ann.id]
    }

    theirs = each(1, 3)
    expect ann.declare("Tenant {theirs}199").status() == 201
    for id in 1..=3 {
      expect booked(clerk.client.get("/hearings/{id}")).is_empty() == (id == theirs)
    }
  })
}

test "a partner who loses their time, their video or a direction is taken off" {
  with_court(clerk => {
    (ann, bo) = (listed("Ann", "ase=en"), listed("Bo", ""))
    path = "/hearings/{clerk.schedule(notice("ase", on_march_2(10, 13))).int_at("id")}"
    for (changed, missing) in [
      (listing("ase=en", [on_march_2(0, 12)]), 2),
      (listing("ase=en", has_video: false), 2),
      (listing("ase=en").replace("certified", "provisional"), 2),
      (listing("ase>en"), 1),
    ] {
      _ = bo.list("ase=en")
      expect booked(clerk.client.post("{path}/staffing", "")) == [ann.id, bo.id]
      expect bo.client.put(bo.path(), changed).status() == 204
      expect clerk.client.get(path).int_at("report.missing_partners.size") == missing
    }
  })
}

test "a change that doesn't matter, or that comes after a hearing, leaves it alone" {
  with_court(clerk => {
    (ann, _) = (listed("Ann", "mam=es"), listed("Bo", "es=en"))
    first = clerk.schedule(notice("mam"))
    path = "/hearings/{first.int_at("id")}"
    _ = listed("Cy", "mam=en")
    _ = ann.list("mam=es fr=en", [on_march_2(10, 11)])
    expect clerk.client.get(path).body == first.body

    scenes.wait_until(on_march_2(10, 11).ends_at)
    expect ann.declare("Acme, Inc.").status() == 201 and ann.list("").status() == 204
    expect clerk.client.get(path).body == first.body
  })
}

test "a conflict that's declared just as a hearing is scheduled isn't missed" {
  with_court(clerk => {
    ann = listed("Ann", "es=en")
    statuses = simulate(only: [], () => {
      tasks.map_index(2, turn => {
        if turn == 0 {
          clerk.schedule(notice("es")).status()
        } else {
          ann.declare("Acme Inc").status()
        }
      })
    })

    expect statuses == [201, 201]
    expect ann.client.get("{ann.path()}/bookings").int_at("items.size") == 0
  })
}

test "the database itself refuses a second booking at the same time" {
  with_court(clerk => {
    ann = listed("Ann", "es=en")
    _ = clerk.schedule(notice("es"))
    hearing_id = clerk.schedule(notice("es")).int_at("id")
    with db.Pool = db.new_pool(), db.Db = test_db.of_scene() {
      expect db.transaction(tx => book(edit tx, hearing_id, on_march_2(9, 12), [
        ann.id,
      ])) fails error.Error { status: 409, .. }
    }
  })
}
