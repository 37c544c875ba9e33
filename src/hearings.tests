import keys
import tasks
import server/scenarios
import ./scenes { booked, fake_keys, listed, notice, on_march_2, with_court }

with scenarios, Keys, keys.KeyChecks = fake_keys()

test "a witness who speaks Mam gets a relay through Spanish" {
  with_court(clerk => {
    (ann, bo) = (listed("Ann", "mam=es"), listed("Bo", "es=en"))
    reply = clerk.schedule(notice("mam"))
    expect reply.status() == 201 and reply.text_at("status") == "ready"
    expect (ann.id, bo.id) == (3, 4)
    expect reply.json_at("paths.0.speak")
      == `{"kind":"relay","first":{"from":"mam","to":"es","interpreter":3,"partners":[]},`
        + `"second":{"from":"es","to":"en","interpreter":4,"partners":[]}}`
    expect reply.text_at("paths.0.understand.first.from") == "en"
    expect reply.json_at("interpreters") == `[{"id":3,"name":"Ann"},{"id":4,"name":"Bo"}]`
    expect clerk.client.get("/hearings/{reply.int_at("id")}").body == reply.body
  })
}

test "a hearing that can't be served is still scheduled, and says who is left out" {
  with_court(clerk => {
    _ = listed("Ann", "mam>en ase=en")
    reply = clerk.schedule(Notice { ..notice("mam ase"), has_video: false })
    expect reply.status() == 201 and reply.text_at("status") == "unserved"
    expect reply.int_at("report.unserved.size") == 3
    expect reply.json_at("report.unserved.0")
      == `{"participant":0,"name":"mam speaker","cannot":"understand","reason":"no_interpreter"}`
    expect reply.text_at("report.unserved.1.reason") == "needs_video"
  })
}

test "private work excludes someone, whether the party is listed or attends" {
  with_court(clerk => {
    (ann, bo, cy) = (listed("Ann", "es=en"), listed("Bo", "es=en"), listed("Cy", "es=en"))
    _ = ann.declare("ACME inc")
    _ = bo.declare("Speaker, ES")
    _ = cy.declare("Acme, Inc.", kind: "court_appointed")
    var hearing = notice("es")
    hearing.participants.value[0].role = :party
    expect booked(clerk.schedule(hearing)) == [cy.id]
    expect booked(clerk.schedule(notice("es"))) == [bo.id]
  })
}

test "nobody is booked for two hearings at once, even by different courts" {
  with_court(clerk => {
    (ann, other) = (listed("Ann", "es=en"), scenes.add_clerk("Dov", scenes.add_court("Birch")))
    expect booked(clerk.schedule(notice("es", on_march_2(10, 12)))) == [ann.id]
    expect booked(other.schedule(notice("es", on_march_2(11, 13)))) == []
    expect booked(other.schedule(notice("es", on_march_2(12, 13)))) == [ann.id]
  })
}

test "someone with a rare language is kept for the hearing that needs it" {
  with_court(clerk => {
    (ann, bo) = (listed("Ann", "es=en mam=en"), listed("Bo", "es=en"))
    expect booked(clerk.schedule(notice("es"))) == [bo.id]
    expect booked(clerk.schedule(notice("mam"))) == [ann.id]
  })
}

test "when clerks schedule at once, each gets a different interpreter while there are any" {
  with_court(clerk => {
    (ann, bo) = (listed("Ann", "es=en"), listed("Bo", "es=en"))
    replies = tasks.map_index(4, _ => clerk.schedule(notice("es")))
    expect replies.map(reply => reply.status()) == [201, 201, 201, 201]
    expect replies.flat_map(reply => booked(reply)).sorted() == [ann.id, bo.id]
  })
}

test "a retry doesn't schedule twice, even if a reply is lost" {
  with_court(clerk => {
    ann = listed("Ann", "es=en")
    retrying = scenes.Person { ..clerk, client: clerk.client.with_header("idempotency-key", "k") }
    _ = simulate(only: [:lost_reply], () => retrying.schedule(notice("es")))
    expect booked(retrying.schedule(notice("es"))) == [ann.id]
  })
}

test "a hearing needs known languages, a party and a time that isn't over" {
  with_court(clerk => {
    for (field, bad) in [
      ("participants", notice("xx")),
      ("parties", Notice { ..notice("es"), parties: [] }),
      ("time", notice("es", on_march_2(-24, -15))),
    ] {
      reply = clerk.schedule(bad)
      expect reply.status() == 400 and reply.text_at("field") == field
    }

    expect listed("Ann", "es=en").schedule(notice("es")).status() == 403
  })
}
