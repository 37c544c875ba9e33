import keys
import server/scenarios
import ./scenes { fake_keys, listed, notice, on_march_2, with_court }

with scenarios, Keys, keys.KeyChecks = fake_keys()

test "an interpreter sees their own links at each hearing that isn't over, soonest first" {
  with_court(clerk => {
    (ann, bo) = (listed("Ann", "mam>es"), listed("Bo", "es=en"))
    later = clerk.schedule(notice("mam mam", on_march_2(14, 15))).int_at("id")
    sooner = clerk.schedule(notice("mam")).int_at("id")
    _ = clerk.schedule(notice("es", on_march_2(16, 17)))

    path = "{ann.path()}/bookings"
    shown = ann.client.get(path)
    expect shown.int_at("items.size") == 2 and shown.int_at("items.0.hearing_id") == sooner
    expect shown.json_at("items.1.parties") == `["Acme, Inc."]`
    expect shown.json_at("items.1.links")
      == `[{"from":"mam","to":"es","interpreter":3,"partners":[]}]`
    expect bo.client.get(path).status() == 403

    scenes.wait_until(on_march_2(10, 11).ends_at)
    expect ann.client.get(path).int_at("items.0.hearing_id") == later
  })
}
