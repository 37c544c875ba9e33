// Who is ruled out of a hearing because a party is their client, or has their name.
import keys
import random
import server/scenarios
import ./name_model
import ./notices { Notice }
import ./samples { pick }
import ./scenes { between, booked, fake_keys, listed, notice, on_march_2, outcome, with_court }

with scenarios, Keys, keys.KeyChecks = fake_keys()

test "private work excludes someone, whether the party is listed or attends" {
  with_court(clerk => {
    (ann, bo, cy) = (listed("Ann", "es=en"), listed("Bo", "es=en"), listed("Cy", "es=en"))
    _ = ann.declare("ACME inc")
    _ = bo.declare("Speaker, ES")
    _ = cy.declare("Acme, Inc.", kind: "court_appointed")
    var hearing = notice("es")
    hearing.participants.value[0].role = :party
    expect booked(clerk.schedule(hearing)) == [cy.id]
    expect booked(clerk.schedule(notice("es"))) == [bo.id]
  })
}

test "nobody is booked for their private client under another form of the name" {
  set_time_limit(120s)
  (first, second) = each(
    ("Wal-Mart Stores, Inc.", "Walmart Stores"),
    ("Wal-Mart, Inc.", "Walmart"),
    ("Park Ji-sung", "Jisung Park"),
    ("U.S. Steel Corp.", "US Steel"),
    ("Acme PLC", "Acme"),
    ("María López", "María López García"),
    ("Juan Pérez", "Pérez, Juan Carlos"),
    ("John Smith", "Dr. John Smith Jr."),
    ("Ana Smith", "Ana Smith-Jones"),
    ("Ana De La Cruz", "Delacruz, Ana"),
    ("Pen˜a, Ana", "Ana Peña"),
    ("Juan Kꞌan", "Juan K'an"),
    ("Saʿid Ali", "Said Ali"),
    ("Acme™ Foods", "Acme Foods"),
  )

  (client, party) = each((first, second), (second, first))
  with_court(clerk => {
    expect listed("Ann", "es=en").declare(client).status() == 201
    expect outcome(clerk.schedule(between([party]))) == ("unserved", [])
  })
}

test "nobody is passed over for a name that's only alike" {
  set_time_limit(120s)
  (first, second) = each(
    ("State", "State Farm, Inc."),
    ("López", "María López"),
    ("María López", "Mario López García"),
    ("María López Ruiz", "María López García"),
    ("Ann Lee", "Joann Leeds"),
    ("Acme Inc.", "Acme Holdings Inc."),
  )

  (client, party) = each((first, second), (second, first))
  with_court(clerk => {
    ann = listed("Ann", "es=en")
    expect ann.declare(client).status() == 201
    expect outcome(clerk.schedule(between([party]))) == ("ready", [ann.id])
  })
}

test "the rule misses some clients and matches some strangers, as README.md warns" {
  (first, second, status) = each(
    ("Siemens AG", "Siemens", "ready"),
    ("J. Smith", "John Smith", "ready"),
    ("J. Smith", "K. Smith", "unserved"),
    ("Union Local 5", "Union Local 6", "unserved"),
  )

  (client, party) = each((first, second), (second, first))
  with_court(clerk => {
    expect listed("Ann", "es=en").declare(client).status() == 201
    expect clerk.schedule(between([party])).text_at("status") == status
  })
}

test "the words of several parties, or of several clients, aren't pooled" {
  whole: List<Text> = ["María López"]
  scattered: List<Text> = ["María Ruiz", "José López"]
  (clients, parties) = each((whole, scattered), (scattered, whole))
  with_court(clerk => {
    ann = listed("Ann", "es=en")
    for client in clients { expect ann.declare(client).status() == 201 }
    expect outcome(clerk.schedule(between(parties))) == ("ready", [ann.id])
  })
}

test "a partner is replaced for private work under part of an attending party's name" {
  with_court(clerk => {
    (ann, bo, cy) = (listed("Ann", "es=en"), listed("Bo", "es=en"), listed("Cy", "es=en"))
    var long = Notice { ..notice("es es", on_march_2(10, 12)), parties: ["Acme"] }
    long.participants.value[1].name = "María López García"
    long.participants.value[1].role = :party
    first = clerk.schedule(long)
    expect outcome(first) == ("ready", [ann.id, bo.id])

    expect bo.declare("Lopez, Maria", "court_appointed").status() == 201
    expect clerk.client.get("/hearings/1").body == first.body
    expect bo.declare("Lopez, Maria").status() == 201
    shown = clerk.client.get("/hearings/1")
    expect outcome(shown) == ("ready", [ann.id, cy.id])
    expect not shown.contains("Lopez, Maria")
  })
}

test "nobody is booked for their own case" {
  with_court(clerk => {
    juana = listed("Juana Pérez", "es=en")
    var attending = notice("es")
    attending.participants.value[0].name = "PEREZ GARCIA, Juana"
    attending.participants.value[0].role = :party
    for own in [between(["PEREZ GARCIA, Juana"]), attending] {
      expect outcome(clerk.schedule(own)) == ("unserved", [])
      reply = clerk.schedule(Notice { ..own, requested_interpreter: juana.id })
      expect booked(reply) == [] and reply.text_at("request_outcome") == "unavailable"
      expect clerk.search([on_march_2(9, 17)], reply.int_at("id")).int_at("items.size") == 0
    }

    expect outcome(clerk.schedule(between(["Juana López"]))) == ("ready", [juana.id])
    expect juana.client.get("{juana.path()}/work").int_at("items.size") == 0
  })
}

test "a namesake or a client who attends, but isn't a party, rules nobody out" {
  with_court(clerk => {
    juana = listed("Juana Pérez", "mam=en")
    expect juana.declare("Tom Reed").status() == 201
    var hearing = notice("mam en")
    hearing.participants.value[0].name = "Juana Pérez"
    hearing.participants.value[1].name = "Tom Reed"
    hearing.participants.value[1].role = :counsel
    expect outcome(clerk.schedule(hearing)) == ("ready", [juana.id])
  })
}

// Each name is given with its words, as the builds that didn't fold these letters read them.
const in_two_cases: List<[(Text, Text); 2]> = [
  [("𐓏𐓘𐓻𐓘𐓻𐓟 Casino", "𐓏𐓘𐓻𐓘𐓻𐓟 casino"), ("𐓏𐒰𐓓𐒰𐓓𐒷 CASINO", "𐓏𐒰𐓓𐒰𐓓𐒷 casino")],
  [("Ꮝꮙꮿ Ꮳꮃꭹ", "Ꮝꮙꮿ Ꮳꮃꭹ"), ("ᏍᏉᏯ ᏣᎳᎩ", "ᏍᏉᏯ ᏣᎳᎩ")],
  [("Nɑh Tɑ", "nɑh tɑ"), ("NⱭH TⱭ", "nⱭh tⱭ")],
  [("Θρᾴκη", "θρακη"), ("ΘΡΑΙΚΗ", "θραικη")],
]

type Declaration = before_the_hearing | after_it | under_an_earlier_build

test "capitals hide no client, in any alphabet and whenever they were declared" {
  set_time_limit(120s)
  (names, first, declaration) =
    (in_two_cases[each(0..in_two_cases.size)], each(0, 1), each(Declaration.all))
  ((client, reading), (party, _)) = (names[first], names[1 - first])
  words = reading.words().list()
  keys: List<Text> = [words.join(""), words.sorted().join(""), words.sorted().join("")]
  with_court(clerk => {
    ann = listed("Ann", "es=en")
    if declaration == :before_the_hearing { _ = ann.declare(client) }
    if declaration == :under_an_earlier_build {
      scenes.send_sql("""
        insert into earlier_work (interpreter_id, party, party_keys, party_readings, kind)
        values ({ann.id}, {client}, {keys}::text[], array[{reading}], 'private')
        """)
    }

    _ = clerk.schedule(between([party]))
    if declaration == :after_it { _ = ann.declare(client) }
    expect outcome(clerk.client.get("/hearings/1")) == ("unserved", [])
  })
}

// ## Drawn names

// The court wants a team of four and has only four, so everyone who isn't excluded is booked.
test "just those whose private client matches a party are left out, whenever they declare it" {
  set_time_limit(120s)
  var rng = random.new(each(1, 2, 3))
  with_court(clerk => {
    scenes.set_policy(scenes.certified_only(partners_after_minutes: 30, team_size: 4))
    people = List.filled_by(4, at => scenes.listed("No. {at}", "es=en"))
    for round in 0..15 {
      (ours, theirs) = (name_model.alike(edit rng, 5), name_model.alike(edit rng, 5))
      var sent = Notice { ..notice("es"), parties: [ours[4], theirs[4]] }

      // With this many parties, the database no longer narrows down the entries.
      if round % 3 == 0 {
        for number in 0..150 { sent.parties.push("Tenant {number}") }
      }

      var expected = List<Int>(), entries = List<Text>(), hearing = ""
      for at, person in people {
        if at == 2 { hearing = "/hearings/{clerk.schedule(sent).int_at("id")}" }

        var is_excluded = false
        for client in [ours[at], theirs[at]] {
          is_private = rng.below(3) > 0
          entry = person.declare(client, if is_private { "private" } else { "court_appointed" })
          entries.push("{person.path()}/work/{entry.int_at("id")}")
          if is_private and sent.parties.any(party => name_model.is_match(client, party)) {
            is_excluded = true
          }
        }

        if not is_excluded { expected.push(person.id) }
      }

      expect scenes.booked(clerk.client.get(hearing)) == expected
      for path in entries { expect scenes.admin().delete(path).status() == 204 }
      expect clerk.client.delete(hearing).status() == 204
    }
  })
}

// Each name is tried as an account's own in one hour, and as another's private client in the next.
test "an account's name counts just as a private client does" {
  set_time_limit(120s)
  var rng = random.new(1), seen = Set<(Bool, Text)>()
  with_court(clerk => {
    for round in 0..60 {
      [name, party] = name_model.alike(edit rng, 2) else panic("two were drawn")
      (skills, is_match) =
        (pick<Text>(edit rng, ["es=en", "es=en", "fr=en"]), name_model.is_match(name, party))
      outcomes = [0, 1].map(turn => {
        time = on_march_2(2 * round + turn, 2 * round + turn + 1)
        person = scenes.listed(if turn == 0 { name } else { "Someone Else" }, skills, [time])
        if turn == 1 { expect person.declare(name).status() == 201 }

        reply = clerk.schedule(Notice {
          ..notice("es", time),
          parties: [party],
          requested_interpreter: person.id,
        })

        expect scenes.booked(reply).has(person.id) == (skills == "es=en" and not is_match)
        reply.text_at("request_outcome")
      })

      expect outcomes[0] == outcomes[1]
      seen.add((is_match, outcomes[0]))
    }
  })

  expect seen.size == 4
}
