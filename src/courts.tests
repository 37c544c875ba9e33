import keys
import server/scenarios
import ./scenes { add_clerk, add_court, admin, fake_keys, with_server }

with scenarios, Keys, keys.KeyChecks = fake_keys()

const lenient: Str = `{"credentials":["provisional"],"partners_after_minutes":30,"team_size":3}`

test "only an admin sets a court's policy" {
  with_server(() => {
    _ = scenes.add_language("en")
    court = add_court()
    clerk = add_clerk("Cleo", court).client
    expect clerk.put("/courts/{court}/policy", lenient).status() == 403
    expect admin().put("/courts/{court}/policy", lenient.replace(":3}", ":0}")).status() == 400
    expect admin().put("/courts/99/policy", lenient).status() == 404
    expect admin().put("/courts/{court}/policy", lenient).status() == 200
    expect clerk.get("/courts").json_at("items.0.policy") == lenient
  })
}

test "a court's language has to be known" {
  with_server(() => {
    reply = admin().post("/courts", `{"name":"Alder","language":"en","policy":` + lenient + `}`)
    expect reply.status() == 400 and reply.text_at("field") == "language"
  })
}

test "a clerk belongs to a court, and nobody else does" {
  with_server(() => {
    _ = scenes.add_language("en")
    expect add_court() == 1
    for body in [
      `{"name":"Cleo","role":"clerk"}`,
      `{"name":"Cleo","role":"clerk","court_id":2}`,
      `{"name":"Ann","role":"interpreter","court_id":1}`,
    ] {
      expect admin().post("/accounts", body).status() == 400
    }
  })
}
