import keys
import server/access_test { Customer }
import server/request_search
import server/scenarios
import server/test_db
import ./notices { Notice }
import ./scenes { admin, fake_keys, notice, on_march_2 }

with scenarios, Keys, keys.KeyChecks = fake_keys()

fn with_languages(scene: fn()) {
  scenes.with_server(() => {
    scenes.add_languages()
    scene()
  })
}

const admin_routes: List<Text> = [
  "/accounts/*", "POST /languages", "POST /courts", "/courts/:id/policy",
]

// Interpreters serve every court, so this one's name isn't the court's secret.
fn set_up_court(name: Str) -> Customer {
  clerk = scenes.add_clerk("{name} clerk", scenes.add_court())
  _ = admin().post("/accounts", `{"name":"Ada","role":"admin"}`)
  _ = scenes.listed("Ann", "es=en").declare("A private client")
  var unserved = notice("mam")
  unserved.participants.value[0].name = "{name} witness"
  _ = clerk.search([on_march_2(9, 17)], clerk.schedule(unserved).int_at("id"))
  for hour in [10, 12] {
    hearing = Notice { ..notice("es", on_march_2(hour, hour + 1)), case_name: "State v. {name}" }
    id = clerk.schedule(hearing).int_at("id")
    _ = clerk.amend(hearing, hearing_id: id)
    _ = clerk.move(scenes.item(hearing.time), id)
  }

  Customer {
    people: [clerk.client],
    staff: [admin()],
    staff_only: admin_routes + ["/interpreters/*"],
    never_sees: [([clerk.client], "select party from earlier_work")],
  }
}

fn set_up_interpreter(name: Str) -> Customer {
  interpreter = scenes.listed("{name} interpreter", "es=en")
  for client in ["first", "second"] { _ = interpreter.declare("{name}'s {client} client") }

  // The others are already booked at this time.
  clerk = scenes.add_clerk("Cleo", scenes.add_court())
  _ = clerk.schedule(notice("es"))
  Customer {
    people: [interpreter.client],
    staff: [admin(), clerk.client],
    staff_only: admin_routes + ["/hearings/*", "/interpreters/:id/work/:work_id"],
  }
}

// These find each route by themselves, including any that's added later.
test "each route keeps courts apart" {
  set_time_limit(5m)
  access_test.run(
    with_languages,
    set_up_court,
    [
      :shared("GET /languages"),
      :shared("GET /courts"),
      // This is a length, so it works even if it equals one of another court's ids.
      :shared_input("POST /hearings/:id/times", "minutes"),
      // Interpreters serve every court, so any clerk may request any of them.
      :shared_input("POST /hearings", "requested_interpreter"),
      :shared_input("PUT /hearings/:id", "requested_interpreter"),
    ],
    read_rows: test_db.rows,
  )
}

test "each route keeps interpreters apart" {
  set_time_limit(5m)
  access_test.run(with_languages, set_up_interpreter, [
    :shared("GET /languages"),
    :shared("GET /courts"),
  ])
}

test "no sequence of requests gets a 500" (seed: request_search.Seed) {
  set_time_limit(5m)
  request_search.run(with_languages, seed, set_up_interpreter)
}
