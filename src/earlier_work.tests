import keys
import unicode
import server/db { Schema }
import server/scenarios
import server/test_db
import ./database
import ./main
import ./notices { Notice }
import ./scenes {
  Person, admin, booked, fake_keys, listed, notice, on_march_2, outcome, with_court,
}
import ./spans { Span }

with scenarios, Keys, keys.KeyChecks = fake_keys()

const one_short_of_full: Sql = """
  insert into account (name, role) values ('Ann', 'interpreter');
  insert into earlier_work (interpreter_id, party, party_keys, kind)
  select 2, 'Client ' || n, array['client' || n], 'private' from generate_series(1, 9999) n
  """

test "the last entry that fits still counts, and the one after it is refused" {
  test_db.run(main.main, database.Migrations.steps, inserts: [one_short_of_full], () => {
    scenes.add_languages()
    (clerk, ann) =
      (scenes.add_clerk("Cleo", scenes.add_court()), scenes.Person { id: 2, client: admin() })
    _ = ann.list("es=en")
    expect scenes.booked(clerk.schedule(scenes.notice("es"))) == [ann.id]
    expect ann.declare("Acme").status() == 201
    expect scenes.booked(clerk.client.get("/hearings/1")) == []
    expect ann.declare("Bolt").text_at("code") == "too_many_entries"
  })
}

fn between(parties: List<Text>) -> Notice {
  Notice { ..notice("es"), parties: parties.map(name => fields.Name(name)) }
}

test "with many parties, an entry is found in any of the batches that are read" {
  set_time_limit(120s)
  test_db.run(main.main, database.Migrations.steps, inserts: [one_short_of_full], () => {
    scenes.add_languages()
    (clerk, ann) = (scenes.add_clerk("Cleo", scenes.add_court()), Person { id: 2, client: admin() })
    _ = ann.list("es=en")
    others = List.filled_by(199, number => "Tenant {number}")
    for number in [1, 5000, 5001, 9999] {
      expect booked(clerk.schedule(between(others + ["Old Client {number}"]))) == []
    }

    expect booked(clerk.schedule(between(others))) == [ann.id]
  })
}

// Each of these names has 95 words, and two readings.
const wordy_clients: Sql = """
  insert into account (name, role) values ('Ann', 'interpreter');
  insert into earlier_work (interpreter_id, party, party_keys, kind)
  select 2, 'Acme-Foods ' || words, array['acmefoods' || replace(words, ' ', '')], 'private'
  from generate_series(1, 9999),
    (select string_agg(chr(44033 + 29 * n), ' ') as words from generate_series(1, 93) n) korean
  """

// The scene is given the clerk, Ann and Bo.
fn with_wordy_clients(scene: fn(Person, Person, Person)) {
  test_db.run(main.main, database.Migrations.steps, inserts: [wordy_clients], () => {
    scenes.add_languages()
    ann = Person { id: 2, client: admin() }
    _ = ann.list("es=en")
    scene(scenes.add_clerk("Cleo", scenes.add_court()), ann, listed("Bo", "es=en"))
  })
}

test "thousands of clients who match a party don't keep a hearing from being staffed" {
  set_time_limit(120s)
  with_wordy_clients((clerk, _, bo) => {
    expect outcome(clerk.schedule(between(["Acme Foods"]))) == ("ready", [bo.id])
  })
}

test "thousands of other clients don't keep someone from declaring a conflict" {
  set_time_limit(120s)
  with_wordy_clients((clerk, ann, bo) => {
    expect booked(clerk.schedule(between(["Bolt"]))) == [ann.id]
    expect ann.declare("Bolt").status() == 201
    expect booked(clerk.client.get("/hearings/1")) == [bo.id]
  })
}

test "a name of ligatures that spell out to thousands of letters is refused" {
  with_court(clerk => {
    (ann, swollen) = (listed("Ann", "es=en"), "\u{fdfa}".repeat(200))
    expect ann.declare(swollen).status() == 400
    expect clerk.schedule(between([swollen])).status() == 400

    for name in ["Muhammad \u{fdfa} Trust", "\u{fb01}".repeat(200)] {
      expect ann.declare(name).status() == 201
      expect outcome(clerk.schedule(between([name]))) == ("unserved", [])
    }
  })
}

test "no character makes a saved name much longer than a name may be" {
  set_time_limit(120s)
  characters = List.filled_by(0x20000, number => Char.of(u32(number)) else 'a')
  ligatures = characters.filter(each => unicode.nfkc("{each}").char_count() > 4)
  expect ligatures.size > 10
  with_court(_ => {
    ann = listed("Ann", "")
    for each in ligatures {
      for count in [20, 80, 200] { _ = ann.declare("{each}".repeat(count)) }
    }

    expect test_db.rows("select id from earlier_work").size >= ligatures.size
    expect test_db.rows("select id from earlier_work where length(party_keys[1]) > 800").is_empty()
  })
}

test "nobody is booked for their private client under another form of the name" {
  set_time_limit(120s)
  (first, second) = each(
    ("Wal-Mart Stores, Inc.", "Walmart Stores"),
    ("Wal-Mart, Inc.", "Walmart"),
    ("Park Ji-sung", "Jisung Park"),
    ("U.S. Steel Corp.", "US Steel"),
    ("Acme PLC", "Acme"),
    ("María López", "María López García"),
    ("Juan Pérez", "Pérez, Juan Carlos"),
    ("John Smith", "Dr. John Smith Jr."),
    ("Ana Smith", "Ana Smith-Jones"),
    ("Ana De La Cruz", "Delacruz, Ana"),
    ("Pen˜a, Ana", "Ana Peña"),
    ("Juan Kꞌan", "Juan K'an"),
    ("Saʿid Ali", "Said Ali"),
    ("Acme™ Foods", "Acme Foods"),
  )

  (client, party) = each((first, second), (second, first))
  with_court(clerk => {
    expect listed("Ann", "es=en").declare(client).status() == 201
    expect outcome(clerk.schedule(between([party]))) == ("unserved", [])
  })
}

test "nobody is passed over for a name that's only alike" {
  set_time_limit(120s)
  (first, second) = each(
    ("State", "State Farm, Inc."),
    ("López", "María López"),
    ("María López", "Mario López García"),
    ("María López Ruiz", "María López García"),
    ("Ann Lee", "Joann Leeds"),
    ("Acme Inc.", "Acme Holdings Inc."),
  )

  (client, party) = each((first, second), (second, first))
  with_court(clerk => {
    ann = listed("Ann", "es=en")
    expect ann.declare(client).status() == 201
    expect outcome(clerk.schedule(between([party]))) == ("ready", [ann.id])
  })
}

test "the words of several parties, or of several clients, aren't pooled" {
  whole: List<Text> = ["María López"]
  scattered: List<Text> = ["María Ruiz", "José López"]
  (clients, parties) = each((whole, scattered), (scattered, whole))
  with_court(clerk => {
    ann = listed("Ann", "es=en")
    for client in clients { expect ann.declare(client).status() == 201 }
    expect outcome(clerk.schedule(between(parties))) == ("ready", [ann.id])
  })
}

test "a partner is replaced for private work under part of an attending party's name" {
  with_court(clerk => {
    (ann, bo, cy) = (listed("Ann", "es=en"), listed("Bo", "es=en"), listed("Cy", "es=en"))
    var long = Notice { ..notice("es es", on_march_2(10, 12)), parties: ["Acme"] }
    long.participants.value[1].name = "María López García"
    long.participants.value[1].role = :party
    first = clerk.schedule(long)
    expect outcome(first) == ("ready", [ann.id, bo.id])

    expect bo.declare("Lopez, Maria", "court_appointed").status() == 201
    expect clerk.client.get("/hearings/1").body == first.body
    expect bo.declare("Lopez, Maria").status() == 201
    shown = clerk.client.get("/hearings/1")
    expect outcome(shown) == ("ready", [ann.id, cy.id])
    expect not shown.contains("Lopez, Maria")
  })
}

test "nobody is booked for their own case" {
  with_court(clerk => {
    juana = listed("Juana Pérez", "es=en")
    var attending = notice("es")
    attending.participants.value[0].name = "PEREZ GARCIA, Juana"
    attending.participants.value[0].role = :party
    for own in [between(["PEREZ GARCIA, Juana"]), attending] {
      expect outcome(clerk.schedule(own)) == ("unserved", [])
      reply = clerk.schedule(Notice { ..own, requested_interpreter: juana.id })
      expect booked(reply) == [] and reply.text_at("request_outcome") == "unavailable"
      expect clerk.search([on_march_2(9, 17)], reply.int_at("id")).int_at("items.size") == 0
    }

    expect outcome(clerk.schedule(between(["Juana López"]))) == ("ready", [juana.id])
    expect juana.client.get("{juana.path()}/work").int_at("items.size") == 0
  })
}

// These rows were saved when names only matched by their keys. Ann is booked for her own client.
const saved_by_keys_alone: Sql = """
  insert into language values ('en', 'en', false), ('es', 'es', false);
  insert into court (name, language, policy) values
    ('Alder', 'en', '\{"credentials":["certified"],"partners_after_minutes":60,"team_size":2}');
  insert into account (name, role) values ('Ann', 'interpreter');
  insert into skill (interpreter_id, from_language, to_language, credential)
    values (2, 'es', 'en', 'certified'), (2, 'en', 'es', 'certified');
  insert into availability values (2, '2027-03-02 00:00Z', '2027-03-03 00:00Z');
  insert into earlier_work
    values (41, 2, 'María López', '\{marialopez,lopezmaria,lopezmaria}', 'private');
  insert into hearing values (
    default, 1, 'State v. López', '2027-03-02 14:00Z', '2027-03-02 15:00Z', true,
    '\{María López García}',
    '[\{"name":"Wen","role":"witness","speaks":["es"],"understands":["es"],"has_video":true}]',
    (select policy from court),
    '\{"paths":[\{"speak":\{"kind":"direct","from":"es","to":"en","interpreter":2,"partners":[]},
      "understand":\{"kind":"direct","from":"en","to":"es","interpreter":2,"partners":[]}}]}',
    '\{"unserved":[],"missing_partners":[],"doubled_up":[]}', 'ready');
  insert into booking values (1, 2, '2027-03-02 14:00Z', '2027-03-02 15:00Z')
  """

// The scene is given the clerk and Ann.
fn with_old_rows(more: [Sql] = [], scene: fn(Person, Person)) {
  inserts: List<Sql> = [saved_by_keys_alone] + more
  test_db.run(main.main, database.Migrations.steps[..9], inserts: inserts, () => {
    scene(scenes.add_clerk("Cleo", 1), Person { id: 2, client: admin() })
  })
}

test "work that an earlier build saved counts, and is still shown as it was typed" {
  with_old_rows((clerk, ann) => {
    expect outcome(clerk.schedule(between(["María López García"]))) == ("unserved", [])
    expect outcome(clerk.schedule(between(["María Ruiz García"]))) == ("ready", [ann.id])
    expect ann.client.get("{ann.path()}/work").json_at("items")
      == `[{"id":41,"party":"María López","kind":"private"}]`
  })
}

// Each name is given with its words, as the builds that didn't fold these letters read them.
const in_two_cases: List<[(Text, Text); 2]> = [
  [("𐓏𐓘𐓻𐓘𐓻𐓟 Casino", "𐓏𐓘𐓻𐓘𐓻𐓟 casino"), ("𐓏𐒰𐓓𐒰𐓓𐒷 CASINO", "𐓏𐒰𐓓𐒰𐓓𐒷 casino")],
  [("Ꮝꮙꮿ Ꮳꮃꭹ", "Ꮝꮙꮿ Ꮳꮃꭹ"), ("ᏍᏉᏯ ᏣᎳᎩ", "ᏍᏉᏯ ᏣᎳᎩ")],
  [("Nɑh Tɑ", "nɑh tɑ"), ("NⱭH TⱭ", "nⱭh tⱭ")],
  [("Θρᾴκη", "θρακη"), ("ΘΡΑΙΚΗ", "θραικη")],
]

type Declaration = before_the_hearing | after_it | under_an_earlier_build

test "capitals hide no client, in any alphabet and whenever they were declared" {
  set_time_limit(120s)
  (names, first, declaration) =
    (in_two_cases[each(0..in_two_cases.size)], each(0, 1), each(Declaration.all))
  ((client, reading), (party, _)) = (names[first], names[1 - first])
  words = reading.words().list()
  keys: List<Text> = [words.join(""), words.sorted().join(""), words.sorted().join("")]
  with_court(clerk => {
    ann = listed("Ann", "es=en")
    if declaration == :before_the_hearing { _ = ann.declare(client) }
    if declaration == :under_an_earlier_build {
      scenes.send_sql("""
        insert into earlier_work (interpreter_id, party, party_keys, party_readings, kind)
        values ({ann.id}, {client}, {keys}::text[], array[{reading}], 'private')
        """)
    }

    _ = clerk.schedule(between([party]))
    if declaration == :after_it { _ = ann.declare(client) }
    expect outcome(clerk.client.get("/hearings/1")) == ("unserved", [])
  })
}

// Each of these leaves Ann booked in a way that some earlier build allowed.
const old_conflicts: List<Sql> = [
  "select 1",
  "delete from earlier_work where id = 41; update account set name = 'María López' where id = 2",
  """
    update earlier_work set party = 'NⱭH TⱭ', party_keys = '\{nⱭhtⱭ}' where id = 41;
    update hearing set parties = '\{Nɑh Tɑ}'
    """,
]

type Occasion = staffing | listing | declaring | correcting

test "a hearing that an earlier build staffed stays until it or its interpreter is next looked at" {
  occasion = each(Occasion.all)
  mistake: Sql = "insert into earlier_work values (42, 2, 'Bolt', '\{bolt}', 'private')"
  with_old_rows([mistake, old_conflicts[each(0..old_conflicts.size)]], (clerk, ann) => {
    expect outcome(clerk.client.get("/hearings/1")) == ("ready", [ann.id])
    _ = match occasion {
      :staffing => clerk.restaff()
      :listing => ann.list("es=en")
      :declaring => ann.declare("Bolt", "court_appointed")
      :correcting => admin().delete("{ann.path()}/work/42")
    }

    expect outcome(clerk.client.get("/hearings/1")) == ("unserved", [])
  })
}

test "a hearing that an earlier build staffed gets a stand-in once it has begun" {
  with_old_rows((clerk, _) => {
    rest = Span { ..on_march_2(14, 15), starts_at: on_march_2(14, 15).starts_at + 30m }
    scenes.wait_until(rest.starts_at)
    bo = scenes.add_interpreter("Bo")
    _ = bo.list("es=en", [rest])
    expect outcome(clerk.restaff()) == ("ready", [bo.id])
  })
}

test "a hearing that an earlier build saved has no request, and can be given one" {
  with_old_rows((clerk, ann) => {
    old_body = clerk.client.get("/hearings/1").body
    expect not old_body.contains("request")

    asking = Notice { ..json.decode<Notice>(old_body), requested_interpreter: ann.id }
    reply = clerk.amend(asking)
    expect outcome(reply) == ("unserved", []) and reply.text_at("request_outcome") == "unavailable"
  })
}

test "a hearing that an earlier build saved is at its first revision" {
  with_old_rows((clerk, _) => {
    expect clerk.client.get("/hearings/1").int_at("revision") == 1
    expect clerk.amend(notice("es"), revision: 1).int_at("revision") == 2
  })
}
