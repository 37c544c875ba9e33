// Moving a hearing to another time.
import json
import keys
import tasks
import server/scenarios { Reply }
import ./scenes {
  Person, booked, during, fake_keys, item, listed, moment_at, notice, on_march_2, other_clerk,
  outcome, saved_rows, sitting, wait_until, with_court, with_relay,
}
import ./spans { Span }

with scenarios, Keys, keys.KeyChecks = fake_keys()

fn time_of(reply: Reply) -> Span { json.decode<Span>(reply.json_at("time")) }

test "a move is an amendment of just the time, and frees whoever was booked" {
  with_relay((clerk, ann, cy, _) => {
    moved = clerk.move(item(on_march_2(15, 16), each("ready", "short_handed"), each(0, 200)))
    expect moved.status() == 200 and outcome(moved) == ("ready", [ann.id])
    expect cy.client.get("{cy.path()}/bookings").int_at("items.size") == 0
    expect clerk.amend(notice("mam", on_march_2(15, 16))).body
      == moved.body.replace(`"revision":2`, `"revision":3`)
  })
}

test "a move that would take more relays than were asked for is refused" {
  with_relay((clerk, ann, cy, di) => {
    _ = (cy.list("mam=es", [on_march_2(9, 17)]), di.list("es=en", [on_march_2(9, 17)]))
    expect booked(other_clerk().schedule(notice("mam", on_march_2(15, 16)))) == [ann.id]

    before = saved_rows()
    for relays in [0, 1] {
      refused = clerk.move(item(on_march_2(15, 16), relays: relays))
      expect refused.status() == 409 and refused.text_at("code") == "time_unavailable"
      expect saved_rows() == before
    }

    moved = clerk.move(item(on_march_2(15, 16), relays: 2))
    expect outcome(moved) == ("ready", [cy.id, di.id]) and time_of(moved) == on_march_2(15, 16)
  })
}

test "a refusal reads the same whatever its cause, and changes nothing" {
  with_relay((clerk, ann, cy, di) => {
    _ = ann.declare("Acme")
    before = saved_rows()
    for asked in [
      item(on_march_2(12, 13), "short_handed", 200),
      item(on_march_2(15, 16), "short_handed", 200),
      item(on_march_2(9, 11), "ready", 200),
      item(on_march_2(9, 10), "short_handed", 1),
    ] {
      refused = clerk.move(asked)
      expect refused.status() == 409 and saved_rows() == before
      expect refused.body
        == `{"error":"The hearing can't be served as asked at that time.","code":"time_unavailable"}`
    }

    expect outcome(clerk.move(item(during("09:07", "10:59"), "short_handed", 2)))
      == ("short_handed", [cy.id, di.id])
  })
}

test "a retry doesn't move a hearing twice, even if a reply is lost" {
  with_relay((clerk, ann, _, _) => {
    retrying = clerk.retrying()
    asked = item(on_march_2(15, 16))
    _ = simulate(only: [:lost_reply], () => retrying.move(asked))
    expect booked(retrying.move(asked)) == [ann.id]

    back = clerk.move(item(on_march_2(9, 10), relays: 2))
    expect time_of(back) == on_march_2(9, 10) and retrying.move(asked).body == back.body
  })
}

test "a refused move is tried afresh under the same key, and then isn't made again" {
  with_court(clerk => {
    ann = listed("Ann", "mam=en", sitting)
    _ = clerk.schedule(notice("mam"))
    (retrying, evening) = (clerk.retrying(), item(on_march_2(18, 19)))
    refused = retrying.move(evening)
    expect refused.status() == 409 and refused.text_at("code") == "time_unavailable"

    _ = ann.list("mam=en", [on_march_2(9, 19)])
    for _ in 0..2 {
      moved = retrying.move(evening)
      expect outcome(moved) == ("ready", [ann.id]) and moved.int_at("revision") == 2
    }
  })
}

test "running past an interpreter's hours is refused as a move, and takes her off as an amendment" {
  with_court(clerk => {
    ann = listed("Ann", "mam=en", [on_march_2(9, 11)])
    _ = listed("Bo", "mam=en", [on_march_2(11, 17)])
    _ = clerk.schedule(notice("mam"))
    longer = during("10:00", "11:05")
    refused = clerk.move(item(longer, "short_handed"))
    expect refused.status() == 409 and refused.text_at("code") == "time_unavailable"
    expect booked(clerk.client.get("/hearings/1")) == [ann.id]
    expect outcome(clerk.amend(notice("mam", longer))) == ("unserved", [])
  })
}

test "when moves race for someone, one gets her and the others keep what they had" {
  with_court(clerk => {
    ann = listed("Ann", "mam=en", [on_march_2(15, 16)])
    for _ in 0..3 { _ = listed("Bo", "mam=en", [on_march_2(10, 11)]) }
    before = List.filled_by(3, _ => clerk.schedule(notice("mam")))

    replies = tasks.map_index(3, at => clerk.move(item(on_march_2(15, 16)), at + 1))
    expect replies.map(reply => reply.status()).sorted() == [200, 409, 409]
    for at, reply in replies {
      shown = clerk.client.get("/hearings/{at + 1}")
      expect if reply.status() == 200 {
        booked(shown) == [ann.id]
      } else {
        shown.body == before[at].body
      }
    }
  })
}

test "a hearing can be moved once it has begun, and not once it's over" {
  with_relay((clerk, _, cy, di) => {
    wait_until(moment_at("10:20"))
    before = saved_rows()
    expect clerk.move(item(during("10:00", "11:30"), "short_handed", 2)).status() == 409
    expect saved_rows() == before
    expect outcome(clerk.move(item(during("08:00", "10:45"), "short_handed", 2)))
      == ("short_handed", [cy.id, di.id])

    wait_until(moment_at("10:45"))
    refused = clerk.move(item(on_march_2(15, 16)))
    expect refused.status() == 409 and refused.text_at("code") == "hearing_over"
  })
}

test "a move needs a whole item, and the hearing's own court's clerk" {
  with_relay((clerk, ann, _, _) => {
    time = on_march_2(15, 16)
    for (field, bad) in [
      ("status", item(time, "unserved")),
      ("status", item(time).replace(`"status":"ready",`, "")),
      ("relays", item(time, relays: -1)),
      ("relays", item(time, relays: 201)),
      ("relays", item(time).replace(`,"relays":0`, "")),
      ("time", item(on_march_2(-24, -15))),
      ("time", `{"status":"ready","relays":0}`),
    ] {
      reply = clerk.move(bad)
      expect reply.status() == 400 and reply.text_at("field") == field
    }

    expect other_clerk().move(item(time)).status() == 404
    expect ann.move(item(time)).status() == 403
    expect scenes.admin().post("/hearings/1/move", item(time)).status() == 403
  })
}
