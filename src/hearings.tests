import keys
import tasks
import server/scenarios
import ./scenes { Person, booked, fake_keys, listed, notice, on_march_2, with_court }

with scenarios, Keys, keys.KeyChecks = fake_keys()

test "a witness who speaks Mam gets a relay through Spanish" {
  with_court(clerk => {
    (ann, bo) = (listed("Ann", "mam=es"), listed("Bo", "es=en"))
    reply = clerk.schedule(notice("mam"))
    expect reply.status() == 201 and reply.text_at("status") == "ready"
    expect (ann.id, bo.id) == (3, 4)
    expect reply.json_at("paths.0.speak")
      == `{"kind":"relay","first":{"from":"mam","to":"es","interpreter":3,"partners":[]},`
        + `"second":{"from":"es","to":"en","interpreter":4,"partners":[]}}`
    expect reply.text_at("paths.0.understand.first.from") == "en"
    expect reply.json_at("interpreters") == `[{"id":3,"name":"Ann"},{"id":4,"name":"Bo"}]`
    expect clerk.client.get("/hearings/{reply.int_at("id")}").body == reply.body
  })
}

test "a hearing that can't be served is still scheduled, and says who is left out" {
  with_court(clerk => {
    _ = listed("Ann", "mam>en ase=en")
    reply = clerk.schedule(Notice { ..notice("mam ase"), has_video: false })
    expect reply.status() == 201 and reply.text_at("status") == "unserved"
    expect reply.int_at("report.unserved.size") == 3
    expect reply.json_at("report.unserved.0")
      == `{"participant":0,"name":"mam speaker","cannot":"understand","reason":"no_interpreter"}`
    expect reply.text_at("report.unserved.1.reason") == "needs_video"
  })
}

test "nobody is booked for two hearings at once, even by different courts" {
  with_court(clerk => {
    (ann, other) = (listed("Ann", "es=en"), scenes.other_clerk())
    expect booked(clerk.schedule(notice("es", on_march_2(10, 12)))) == [ann.id]
    expect booked(other.schedule(notice("es", on_march_2(11, 13)))) == []
    expect booked(other.schedule(notice("es", on_march_2(12, 13)))) == [ann.id]
  })
}

test "someone with a rare language is kept for the hearing that needs it" {
  with_court(clerk => {
    (ann, bo) = (listed("Ann", "es=en mam=en"), listed("Bo", "es=en"))
    expect booked(clerk.schedule(notice("es"))) == [bo.id]
    expect booked(clerk.schedule(notice("mam"))) == [ann.id]
  })
}

test "someone who has a second pair of languages isn't made a partner while another is free" {
  with_court(clerk => {
    (ann, bo, cy) = (listed("Ann", "en>es"), listed("Bo", "es=en mam=en"), listed("Cy", "en>es"))
    reply = clerk.schedule(notice("es mam", on_march_2(10, 13)))
    expect booked(reply) == [ann.id, bo.id, cy.id]
    expect reply.int_at("paths.0.understand.interpreter") == ann.id
    expect reply.json_at("paths.0.understand.partners") == "[{cy.id}]"
    expect reply.json_at("report.doubled_up") == "[{bo.id}]"
  })
}

test "when clerks schedule at once, each gets a different interpreter while there are any" {
  with_court(clerk => {
    (ann, bo) = (listed("Ann", "es=en"), listed("Bo", "es=en"))
    replies = tasks.map_index(4, _ => clerk.schedule(notice("es")))
    expect replies.map(reply => reply.status()) == [201, 201, 201, 201]
    expect replies.flat_map(reply => booked(reply)).sorted() == [ann.id, bo.id]
  })
}

test "a retry doesn't schedule twice, even if a reply is lost" {
  with_court(clerk => {
    ann = listed("Ann", "es=en")
    retrying = clerk.retrying()
    _ = simulate(only: [:lost_reply], () => retrying.schedule(notice("es")))
    expect booked(retrying.schedule(notice("es"))) == [ann.id]
  })
}

test "a hearing needs known languages, a party and a time that isn't over" {
  with_court(clerk => {
    for (field, bad) in [
      ("participants", notice("xx")),
      ("parties", Notice { ..notice("es"), parties: [] }),
      ("time", notice("es", on_march_2(-24, -15))),
    ] {
      reply = clerk.schedule(bad)
      expect reply.status() == 400 and reply.text_at("field") == field
    }

    expect listed("Ann", "es=en").schedule(notice("es")).status() == 403
  })
}

test "staffing again keeps those who are booked, unless a direct interpreter has turned up" {
  with_court(clerk => {
    (ann, bo, cy) = (listed("Ann", ""), listed("Bo", "es=en fr=en"), listed("Cy", "mam=es"))
    id = clerk.schedule(notice("mam")).int_at("id")
    _ = ann.list("es=en")
    expect booked(clerk.restaff(id)) == [bo.id, cy.id]
    _ = ann.list("mam=en")
    expect booked(clerk.restaff(id)) == [ann.id]
    expect booked(clerk.schedule(notice("es"))) == [bo.id]
  })
}

test "staffing again keeps a relay, when one through another language is only as good" {
  with_court(clerk => {
    (ann, bo) = (listed("Ann", "mam=fr mam=es"), listed("Bo", "es=en"))
    expect booked(clerk.schedule(notice("mam"))) == [ann.id, bo.id]
    _ = listed("Cy", "fr=en")
    expect booked(clerk.restaff()) == [ann.id, bo.id]
  })
}

test "an amended hearing is staffed for its new length, parties and time" {
  with_court(clerk => {
    (ann, bo) = (listed("Ann", "es=en"), listed("Bo", "es=en"))
    _ = ann.declare("Bolt")
    _ = clerk.schedule(notice("es"))

    var longer = notice("es", on_march_2(10, 13))
    expect booked(clerk.amend(longer)) == [ann.id, bo.id]
    longer.parties.push("Bolt")
    reply = clerk.amend(longer)
    expect booked(reply) == [bo.id] and reply.text_at("status") == "short_handed"

    expect booked(clerk.amend(notice("en es", on_march_2(15, 16)))) == [bo.id]
    expect booked(clerk.schedule(notice("es", on_march_2(10, 13)))) == [ann.id, bo.id]
  })
}

test "a new policy applies once a hearing is staffed again" {
  with_court(clerk => {
    _ = listed("Ann", "es=en")
    id = clerk.schedule(notice("es")).int_at("id")
    scenes.set_policy(scenes.certified_only(partners_after_minutes: 30))
    expect clerk.client.get("/hearings/{id}").int_at("policy.partners_after_minutes") == 60
    reply = clerk.restaff(id)
    expect reply.json_at("policy")
      == `{"credentials":["certified"],"partners_after_minutes":30,"team_size":2}`
    expect reply.text_at("status") == "short_handed"
  })
}

test "a canceled hearing frees its interpreters, and one that's over can't be changed" {
  with_court(clerk => {
    ann = listed("Ann", "es=en")
    (first, second) =
      (clerk.schedule(notice("es")).int_at("id"), clerk.schedule(notice("es")).int_at("id"))
    expect clerk.client.delete("/hearings/{first}").status() == 204
    expect booked(clerk.restaff(second)) == [ann.id]

    scenes.wait_until(on_march_2(10, 11).ends_at)
    path = "/hearings/{second}"
    expect clerk.restaff(second).status() == 409 and clerk.client.delete(path).status() == 409
    expect clerk.amend(notice("es", on_march_2(15, 16)), hearing_id: second).status() == 409
    expect booked(clerk.client.get(path)) == [ann.id]
  })
}

test "canceling a hearing that has begun erases it" {
  with_court(clerk => {
    ann = listed("Ann", "mam=en")
    expect booked(clerk.schedule(notice("mam"))) == [ann.id]

    scenes.wait_until(scenes.moment_at("10:30"))
    expect clerk.client.delete("/hearings/1").status() == 204
    expect clerk.client.get("/hearings/1").status() == 404
    expect ann.client.get("{ann.path()}/bookings").int_at("items.size") == 0
    expect scenes.outcome(clerk.schedule(notice("mam"))) == ("ready", [ann.id])
  })
}

test "a clerk lists their court's hearings by time, or just those that need attention" {
  with_court(clerk => {
    _ = listed("Ann", "es=en")
    _ = clerk.schedule(notice("mam", on_march_2(15, 16)))
    _ = clerk.schedule(notice("es", on_march_2(12, 14)))
    _ = clerk.schedule(notice("es"))
    _ = scenes.other_clerk().schedule(notice("mam"))
    cases: List<(Str, List<Int>)> = [
      ("", [3, 2, 1]),
      ("status=unserved&status=short_handed", [2, 1]),
      ("ends_after=2027-03-02T14:00:00Z", [1]),
    ]

    for (query, ids) in cases {
      page = clerk.client.get("/hearings?{query}")
      expect List.filled_by(page.int_at("items.size"), at => page.int_at("items.{at}.id")) == ids
    }
  })
}

// ## Sharing people out

// The two for Portuguese look like full teams on each link, but only French has enough for both.
const for_mam: List<Str> = [
  "mam=pt pt=en", "mam=pt pt=en", "mam=fr fr=it", "mam=fr fr=it", "fr=en fr=it", "fr=en fr=it",
]

fn expect_french_relay(reply: scenarios.Reply) {
  for side in ["speak", "understand"] { expect reply.text_at("paths.0.{side}.first.to") == "fr" }
}

test "one witness's shortage doesn't cost another their partners" {
  with_court(clerk => {
    ids = scenes.all_listed(for_mam + ["de=en"])
    reply = clerk.schedule(notice("mam de", on_march_2(10, 12)))
    expect scenes.outcome(reply) == ("short_handed", ids[2..])
    expect_french_relay(reply)
    expect reply.json_at("report.missing_partners")
      == `[{"from":"de","to":"en","missing":1},{"from":"en","to":"de","missing":1}]`
  })
}

const spare_spanish: Sql = """
  with added as (
    insert into account (name, role) select 'Spare', 'interpreter' from generate_series(1, 1950)
    returning id),
  offered as (insert into availability select id, '2027-03-02 09:00Z', '2027-03-02 17:00Z' from added)
  insert into skill (interpreter_id, from_language, to_language, credential)
  select id, source, target, 'certified' from added, (values ('es', 'en'), ('en', 'es')) way (source, target)
  """

test "spare people don't keep a small hearing from being ready" {
  set_time_limit(120s)
  with_court(clerk => {
    rare: List<fields.LanguageCode> = ["quc", "kek", "cak", "ixl", "kjb", "acr"]
    _ = scenes.all_listed(for_mam)
    for code in rare { _ = scenes.all_listed(["{code}=es", "{code}=es"]) }
    scenes.send_sql(spare_spanish)

    var hearing = notice("mam quc cak kjb", on_march_2(10, 12))
    for at in 1..4 {
      hearing.participants.value[at].speaks.push(rare[2 * at - 1])
      hearing.participants.value[at].understands.push(rare[2 * at - 1])
    }

    reply = clerk.schedule(hearing)
    expect reply.text_at("status") == "ready"
    expect_french_relay(reply)

    first = clerk.search([on_march_2(9, 17)]).json_at("items.0")
    expect first == scenes.item(on_march_2(9, 11), relays: 8)
    expect clerk.move(first).text_at("status") == "ready"
  })
}

// Adds Portuguese to the languages of the witness at this position.
fn with_portuguese(take hearing: Notice, at: Int) -> Notice {
  hearing.participants.value[at].speaks.push("pt")
  hearing.participants.value[at].understands.push("pt")
  hearing
}

test "correcting a case's name doesn't replace a partner, or change the witness's language" {
  with_court(clerk => {
    team = scenes.all_listed(["es=en pt=en", "pt=en fr=en"])
    hearing = with_portuguese(notice("es", on_march_2(10, 12)), 0)
    first = clerk.schedule(hearing)
    expect scenes.outcome(first) == ("ready", team) and first.text_at("paths.0.speak.from") == "pt"

    _ = scenes.all_listed(["es=en de=en fr=en"])
    if each(false, true) { scenes.wait_until(scenes.moment_at("11:00")) }
    for reply in [clerk.amend(Notice { ..hearing, case_name: "People v. Acme" }), clerk.restaff()] {
      expect booked(reply) == team and reply.json_at("paths") == first.json_at("paths")
    }
  })
}

test "a witness keeps their interpreter as others come and go" {
  with_court(clerk => {
    bo = scenes.all_listed(["pt=en"])[0]
    expect booked(clerk.schedule(with_portuguese(notice("es"), 0))) == [bo]

    (cy, di) = (listed("Cy", "es=en").id, listed("Di", "fr=en").id)
    expect booked(clerk.amend(with_portuguese(notice("fr es es"), 2))) == [bo, cy, di]
    expect booked(clerk.amend(with_portuguese(notice("es es"), 1))) == [bo, cy]
    expect booked(clerk.move(scenes.item(on_march_2(14, 15)))) == [bo, cy]
    expect booked(clerk.amend(notice("es"))) == [cy]
  })
}

test "those who come free when a witness is removed don't replace another witness's people" {
  with_court(clerk => {
    ids = scenes.all_listed(["de=fr mam=fr", "fr=en", "es=en", "mam=es it=pt ase=pt"])
    expect booked(clerk.schedule(notice("mam es"))) == ids[2..]
    expect booked(clerk.amend(notice("de mam es"))) == ids
    expect booked(clerk.amend(notice("mam es"))) == ids[2..]
  })
}
