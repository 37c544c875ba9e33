// A hearing's revision, which keeps one clerk's amendment from undoing another's.
import json
import keys
import tasks
import server/scenarios
import ./fields
import ./notices { Notice }
import ./scenes { Person, booked, fake_keys, listed, notice, on_march_2, with_court }

with scenarios, Keys, keys.KeyChecks = fake_keys()

fn revised(reply: scenarios.Reply) -> (Int, List<Int>) { (reply.int_at("revision"), booked(reply)) }

test "an amendment from an older copy can't take away a party that a colleague added" {
  with_court(clerk => {
    ann = listed("Ann", "mam=en", [on_march_2(9, 17)])
    _ = ann.declare("Birch Ltd")
    expect revised(clerk.schedule(notice("mam"))) == (1, [ann.id])

    retrying = clerk.retrying()
    with_birch = Notice { ..notice("mam"), parties: ["Acme", "Birch Ltd"] }
    amended = retrying.amend(with_birch, revision: 1)
    expect revised(amended) == (2, []) and amended.text_at("status") == "unserved"
    expect retrying.amend(with_birch, revision: 1).body == amended.body

    (stale, before) =
      (Notice { ..notice("mam"), requested_interpreter: ann.id }, scenes.saved_rows())
    refused = clerk.amend(stale, revision: 1)
    expect refused.status() == 409 and refused.text_at("code") == "hearing_changed"
    expect scenes.saved_rows() == before
    expect revised(clerk.restaff()) == (2, [])

    expect revised(clerk.amend(stale)) == (3, [ann.id])
    expect revised(clerk.move(scenes.item(on_march_2(14, 15)))) == (4, [ann.id])
    expect clerk.move(scenes.item(on_march_2(18, 19))).status() == 409
    expect tasks.map_index(2, _ => clerk.amend(stale, revision: 4).status()).sorted() == [200, 409]
    expect not clerk.client.get("/hearings").contains("revision")
    expect not ann.client.get("{ann.path()}/bookings").contains("revision")
  })
}

test "an amendment's other refusals come before the one for its revision" {
  with_court(clerk => {
    _ = clerk.schedule(notice("mam"))
    for number in [-1, 0, 2] {
      expect clerk.amend(notice("mam"), number).text_at("code") == "hearing_changed"
    }

    body = json.encode(notice("mam")).replace(`"case_name"`, `"revision":9,"case_name"`)
    for (field, from, to) in [
      ("participants", `["mam"]`, `["xx"]`),
      ("participants[0].role", "witness", "judge"),
      ("case_name", "State v. Acme", ""),
      ("case_name", `"case_name":"State v. Acme",`, ""),
      ("revision", ":9,", `:"9",`),
    ] {
      reply = clerk.client.put("/hearings/1", body.replace(from, to))
      expect reply.status() == 400 and reply.text_at("field") == field
    }

    expect clerk.client.put("/hearings/1", body.replace("revision", "revison")).status() == 400
    expect clerk.client.post("/hearings", body).status() == 400
    expect scenes.other_clerk().amend(notice("mam"), 9).status() == 404
    scenes.wait_until(on_march_2(10, 11).ends_at)
    expect clerk.amend(notice("mam"), 9).text_at("code") == "hearing_over"
  })
}

// Amends hearing 1 from a fresh copy, until that's accepted.
fn Person.add_party(self, party: Str) {
  loop {
    shown = @client.get("/hearings/1")
    var changed = json.decode<Notice>(shown.body)
    changed.parties.push(fields.Name(party))
    reply = @amend(changed, shown.int_at("revision"))
    if reply.status() == 200 { return }
    expect reply.text_at("code") == "hearing_changed"
  }
}

test "when clerks amend and move a hearing at once, nobody's change is lost" {
  set_time_limit(5m)
  with_court(clerk => {
    _ = listed("Ann", "mam=en")
    _ = clerk.schedule(Notice { ..notice("mam"), parties: ["Party 0"] })
    _ = simulate(only: [], () => {
      tasks.map_index(4, turn => {
        if turn == 0 {
          expect clerk.move(scenes.item(on_march_2(14, 15))).status() == 200
        } else {
          clerk.add_party("Party {turn}")
        }
      })
    })

    shown = clerk.client.get("/hearings/1")
    ended = json.decode<Notice>(shown.body)
    expect shown.int_at("revision") == 5 and ended.time == on_march_2(14, 15)
    expect ended.parties.sorted() == ["Party 0", "Party 1", "Party 2", "Party 3"]
  })
}
