import json
import keys
import random { Rng }
import tasks
import server/scenarios { Reply }
import ./notices { Notice }
import ./facts { Skill }
import ./samples
import ./scenes {
  Person, booked, during, fake_keys, item, listed, moment_at, notice, on_march_2, other_clerk,
  outcome, saved_rows, sitting, with_court, with_relay,
}
import ./party_names

with scenarios, Keys, keys.KeyChecks = fake_keys()

fn found(items: [Text], never_served: Str = "[]") -> Text {
  `{"items":[` + items.join(",") + `],"never_served":` + never_served + "}"
}

test "a search finds times for an unserved hearing, changes nothing, and leads to a move" {
  with_court(clerk => {
    ann = listed("Ann", "mam=en", [during("13:10", "16:00")])
    expect outcome(clerk.schedule(notice("mam"))) == ("unserved", [])

    before = saved_rows()
    reply = clerk.search(sitting)
    expect reply.status() == 200 and saved_rows() == before
    expect reply.body == found([item(during("13:15", "14:15")), item(during("14:15", "15:15"))])

    moved = clerk.move(reply.json_at("items.0"))
    expect outcome(moved) == ("ready", [ann.id])
    expect moved.json_at("time") == json.encode(during("13:15", "14:15"))
  })
}

test "a direct interpreter ranks above a relay, and a hearing isn't in its own way" {
  with_relay((clerk, _, _, _) => {
    items = [
      item(on_march_2(15, 16)),
      item(on_march_2(9, 10), relays: 2),
      item(on_march_2(10, 11), relays: 2),
    ]
    expect clerk.search(sitting).body == found(items)
    expect clerk.search(sitting, limit: 1).body == found(items[..1])
  })
}

test "a full team ranks first, and is only wanted if today's policy calls that length long" {
  with_court(clerk => {
    _ = (listed("Ann", "mam=en", sitting), listed("Bo", "mam=en", [on_march_2(14, 16)]))
    _ = clerk.schedule(notice("mam", on_march_2(10, 12)))
    expect clerk.search(sitting).body == found([
      item(on_march_2(14, 16)),
      item(on_march_2(9, 11), "short_handed"),
      item(on_march_2(11, 13), "short_handed"),
    ])
    expect clerk.search(sitting, minutes: 60, limit: 2).body
      == found([item(on_march_2(9, 10)), item(on_march_2(10, 11))])
    expect clerk.search(sitting, minutes: 60).int_at("items.size") == 5

    scenes.set_policy(scenes.certified_only(partners_after_minutes: 30))
    expect clerk.search(sitting, minutes: 60, limit: 1).body == found([item(on_march_2(14, 15))])
  })
}

test "other hearings, credentials that expire and private clients all rule out times" {
  with_court(clerk => {
    ann = scenes.add_interpreter("Ann")
    expiring = scenes.listing("mam=en", sitting)
      .replace(`"certified"`, `"certified","expires_at":"2027-03-02T14:00:00Z"`)
    expect ann.client.put(ann.path(), expiring).status() == 204
    elsewhere = Notice { ..notice("mam", during("09:30", "12:00")), parties: ["Bolt"] }
    expect booked(other_clerk().schedule(elsewhere)) == [ann.id]
    id = clerk.schedule(notice("mam")).int_at("id")
    expect clerk.search(sitting, id).body
      == found([item(on_march_2(12, 13)), item(on_march_2(13, 14))])

    _ = ann.declare("Acme")
    expect clerk.search(sitting, id).body == found(
      [],
      `[{"participant":0,"name":"mam speaker","cannot":"speak","reason":"no_interpreter"},`
        + `{"participant":0,"name":"mam speaker","cannot":"understand","reason":"no_interpreter"}]`,
    )
  })
}

test "someone who could be served at some time isn't reported, even if no time serves everyone" {
  with_court(clerk => {
    (_, di) =
      (listed("Ann", "mam=en", [on_march_2(9, 12)]), listed("Di", "es=en", [on_march_2(13, 17)]))
    _ = clerk.schedule(notice("mam es"))
    expect clerk.search(sitting).body == found([])

    _ = di.list("es>en", [on_march_2(13, 17)])
    expect clerk.search(sitting).body == found(
      [],
      `[{"participant":1,"name":"es speaker","cannot":"understand","reason":"no_interpreter"}]`,
    )
  })
}

test "windows are joined, and only times to come are tried, until the hearing is over" {
  with_court(clerk => {
    ann = listed("Ann", "mam=en", [on_march_2(8, 18)])
    expect booked(clerk.schedule(notice("mam"))) == [ann.id]
    unserved = clerk.schedule(notice("fr")).int_at("id")

    scenes.wait_until(moment_at("10:20"))
    expect clerk.search([on_march_2(11, 12), on_march_2(8, 11)]).body
      == found([item(during("10:30", "11:30"))])
    for id in [1, unserved] {
      expect clerk.search([on_march_2(8, 10)], id).body == found([])
    }

    scenes.wait_until(moment_at("11:00"))
    refused = clerk.search(sitting)
    expect refused.status() == 409 and refused.text_at("code") == "hearing_over"
  })
}

test "the default length is the hearing's own, even if no search could ask for it" {
  with_court(clerk => {
    (start, length) = (moment_at("09:00"), each(1h + 1ms, 25h))
    time = Span { starts_at: start, ends_at: start + length }
    _ = listed("Ann", "mam=en", [time])
    _ = clerk.schedule(notice("mam", time))
    expect clerk.search([on_march_2(0, 48)]).body == found([item(time, "short_handed")])
  })
}

test "windows may be thousands of years apart" {
  with_court(clerk => {
    (first, last) = (on_march_2(-17_000_000, -16_999_999), on_march_2(69_000_000, 69_000_001))
    _ = listed("Ann", "mam=en", [first, on_march_2(9, 10), on_march_2(20, 21), last])
    _ = clerk.schedule(notice("mam"))
    expect clerk.search([last, on_march_2(9, 17), first]).body
      == found([item(on_march_2(9, 10)), item(last)])
  })
}

test "a search keeps to its limits, and is for the hearing's own court's clerks" {
  with_relay((clerk, ann, _, _) => {
    apart = List.filled_by(100, at => on_march_2(3 * at, 3 * at + 2))
    for (field, reply) in [
      ("windows", clerk.client.post("/hearings/1/times", "\{}")),
      ("windows", clerk.search([])),
      ("windows", clerk.search([on_march_2(0, 201)])),
      ("windows", clerk.search([on_march_2(0, 100), on_march_2(101, 202)])),
      ("windows", clerk.search(apart + [apart[0]])),
      ("limit", clerk.search(sitting, limit: 0)),
      ("limit", clerk.search(sitting, limit: 21)),
      ("minutes", clerk.search(sitting, minutes: 0)),
      ("minutes", clerk.search(sitting, minutes: 1441)),
    ] {
      expect reply.status() == 400 and reply.text_at("field") == field
    }

    expect clerk.search([on_march_2(0, 200), on_march_2(0, 200)]).status() == 200
    expect clerk.search(apart, minutes: 1440, limit: 20).status() == 200
    expect other_clerk().search(sitting).status() == 404
    expect ann.search(sitting).status() == 403
    expect Person { id: 1, client: scenes.admin() }.search(sitting).status() == 403
  })
}

test "searches that are sent at once all get their turn, and see a move whole or not at all" {
  with_relay((clerk, _, _, _) => {
    other = other_clerk()
    id = other.schedule(notice("mam", on_march_2(12, 13))).int_at("id")
    before = other.search(sitting, id).body
    replies = tasks.map_index(8, turn => {
      if turn == 0 { clerk.move(item(on_march_2(15, 16))) } else { other.search(sitting, id) }
    })

    after = other.search(sitting, id).body
    expect replies[0].status() == 200 and before != after
    expect replies[1..].all(reply => reply.body == before or reply.body == after)
  })
}

// ## The shortcuts

fn Search.plan_every_time(self, limit: Size) -> Found {
  var items = List<Item>(), never_served = List<Gap>()
  for at, time in @tried {
    (plan, report) = staffing.decide(Hearing { ..@hearing, time }, @people, @requested)
    never_served = report.unserved.filter(gap => at == 0 or never_served.has(gap))
    if times.served(report.status()) is some(status) {
      items.push(Item { time, status, relays: plan.relay_count() })
    }
  }

  Found { items: times.best(items, limit), never_served }
}

const codes: List<Text> = ["en", "es", "fr", "mam", "ase"]

fn any_codes(edit rng: Rng) -> List<Text> {
  List.filled_by(1 + rng.below(2), _ => codes[1 + rng.below(4)])
}

fn any_interpreter(edit rng: Rng, id: Int) -> Interpreter {
  pairs = List.filled_by(1 + rng.below(4), _ => {
    from = rng.below(5)
    codes[from] + (if rng.below(4) == 0 { ">" } else { "=" }) + codes[(from + 1 + rng.below(4)) % 5]
  })

  var person = samples.interpreter(id, pairs.join(" "))
  for edit skill in person.skills {
    if rng.below(6) == 0 {
      skill.expires_at = samples.hours(0, 1 + rng.below(8)).ends_at
    }

    if rng.below(12) == 0 { skill.credential = :provisional }
  }

  (start, busy) = (rng.below(4), rng.below(20))
  person.availability = [samples.hours(start, start + 3 + rng.below(6))]
  person.other_hearings = [samples.hours(busy, busy + 1)]
  person.has_video = rng.below(6) > 0
  if rng.below(12) == 0 {
    person.earlier_work = [facts.Work { party: party_names.PartyName("Acme"), kind: :private }]
  }

  person
}

test "a search finds just what planning every time would" {
  set_time_limit(5m)
  var rng = random.new(each(1, 2, 3)), mixed = 0
  requested: Int? = each(none, 2)
  for _ in 0..150 {
    var hearing = samples.short_hearing("es ".repeat(1 + rng.below(3)))
    hearing.policy.team_size = 1 + rng.below(3)
    for edit who in hearing.participants {
      who.speaks = any_codes(edit rng)
      who.understands = if rng.below(4) == 0 { any_codes(edit rng) } else { who.speaks }
    }

    people = List.filled_by(3 + rng.below(20), id => any_interpreter(edit rng, id))
    tried = List.filled_by(8, hour => samples.hours(hour, hour + 2))
    (search, limit) = (Search(hearing, people, requested, tried), 1 + rng.below(4))
    expected = search.plan_every_time(limit)
    expect search.run(limit) == expected
    if Set.of(expected.items.map(each => each.status)).size > 1 { mixed += 1 }
  }

  expect mixed >= 10
}
