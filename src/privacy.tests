// Each scene is played twice, with different secrets, and the clerk has to be sent the same bytes.
import keys
import server/scenarios
import server/two_worlds
import ./notices { Notice }
import ./scenes { Person, booked, fake_keys, listed, notice, on_march_2, with_server }

with scenarios, Keys, keys.KeyChecks = fake_keys()

fn new_clerk() -> Person {
  scenes.add_languages()
  scenes.add_clerk("Cleo", scenes.add_court())
}

fn long_notice(languages: Str) -> Notice {
  Notice { ..notice(languages, on_march_2(10, 13)), parties: ["Acme, Inc.", "María López"] }
}

// Has the clerk staff a hearing in each way that they can, and returns who was booked each time.
fn Person.staff_each_way(self, hearing: Notice) -> Set<List<Int>> {
  scheduled = @schedule(hearing)
  id = scheduled.int_at("id")
  replies = [scheduled, @amend(hearing, hearing_id: id), @restaff(id)]
  _ = @search([on_march_2(0, 24)], id)
  for status in ["ready", "short_handed", "unserved"] {
    _ = @move(scenes.item(on_march_2(14, 17), status), id)
    _ = @client.get("/hearings?status={status}")
  }

  expect @client.delete("/hearings/{id}").status() == 204
  Set.of(replies.map(reply => booked(reply)))
}

// Has the clerk ask for someone who can't be booked, and returns who is.
fn Person.request_in_vain(self, wanted: Person) -> List<List<Int>> {
  @staff_each_way(Notice { ..long_notice("es"), requested_interpreter: wanted.id }).keys()
}

// Has the clerk move a hearing that can only be short-handed, and returns who is then booked.
fn Person.reschedule(self, hearing: Notice) -> List<Int> {
  id = @schedule(hearing).int_at("id")
  expect @move(scenes.item(on_march_2(18, 21)), id).status() == 409
  booked(@move(@search([on_march_2(18, 21)], id).json_at("items.0"), id))
}

test "a clerk can't tell that there are clients who keep nobody from being booked" {
  set_time_limit(5m)
  two_worlds.run(with_server, worlds => {
    (clerk, ann, bo) = (new_clerk(), listed("Ann", "es=en"), listed("Bo", "mam=fr"))
    _ = clerk.schedule(notice("es mam", on_march_2(8, 9)))
    _ = worlds.secretly(ann.client, [clerk.client], () => {
      expect bo.declare("ACME").status() == 201
      ann.declare("María Ruiz")
    })

    // Ann's client is a witness, and shares a word with a party. Bo has nobody to relay to.
    var hearing = long_notice("es mam")
    hearing.participants.value[0].name = "María Ruiz"
    expect clerk.staff_each_way(hearing).keys() == [[ann.id]]
    expect clerk.request_in_vain(bo) == [[ann.id]]
    expect clerk.reschedule(long_notice("es")) == [ann.id]
  })
}

// With made-up parties, Ann would be booked in just one world. So the scenes send these themselves.
const routes_that_name_parties: [Str] = ["POST /hearings", "PUT /hearings/:id"]

test "a clerk can't tell a conflict from a withdrawal" {
  set_time_limit(5m)
  two_worlds.run(with_server, worlds => {
    (clerk, ann, bo) = (new_clerk(), listed("Ann", "es=en mam=en"), listed("Bo", "es=en"))
    expect booked(clerk.schedule(notice("mam", on_march_2(8, 9)))) == [ann.id]
    _ = worlds.secretly_either(
      ann.client,
      [clerk.client],
      () => ann.declare("ACME"),
      () => ann.list("es=en mam=en", []),
    )

    expect clerk.staff_each_way(long_notice("es mam")).keys() == [[bo.id]]
    expect clerk.request_in_vain(ann) == [[bo.id]]
    expect clerk.reschedule(long_notice("es")) == [bo.id]
  }, except: routes_that_name_parties)
}

test "a clerk can't tell which party was someone's client" {
  set_time_limit(5m)
  two_worlds.run(with_server, worlds => {
    (clerk, ann, bo) = (new_clerk(), listed("Ann", "es=en mam=en"), listed("Bo", "es=en"))
    hearing = long_notice("es mam")
    expect booked(clerk.schedule(Notice { ..hearing, time: on_march_2(8, 9) })) == [ann.id, bo.id]
    _ = worlds.secretly_either(
      ann.client,
      [clerk.client],
      () => ann.declare("ACME"),
      () => ann.declare("López García, María"),
    )

    expect clerk.staff_each_way(hearing).keys() == [[bo.id]]
    expect clerk.request_in_vain(ann) == [[bo.id]]
    expect clerk.reschedule(long_notice("es")) == [bo.id]
  }, except: routes_that_name_parties)
}
