// The limits on an interpreter's work, and staffing when they have as much as those allow.
import keys
import unicode
import server/db { Schema }
import server/scenarios
import server/test_db
import ./database
import ./main
import ./scenes { Person, admin, between, booked, fake_keys, listed, outcome, with_court }

with scenarios, Keys, keys.KeyChecks = fake_keys()

const one_short_of_full: Sql = """
  insert into account (name, role) values ('Ann', 'interpreter');
  insert into earlier_work (interpreter_id, party, party_keys, kind)
  select 2, 'Client ' || n, array['client' || n], 'private' from generate_series(1, 9999) n
  """

test "the last entry that fits still counts, and the one after it is refused" {
  test_db.run(main.main, database.Migrations.steps, inserts: [one_short_of_full], () => {
    scenes.add_languages()
    (clerk, ann) =
      (scenes.add_clerk("Cleo", scenes.add_court()), scenes.Person { id: 2, client: admin() })
    _ = ann.list("es=en")
    expect scenes.booked(clerk.schedule(scenes.notice("es"))) == [ann.id]
    expect ann.declare("Acme").status() == 201
    expect scenes.booked(clerk.client.get("/hearings/1")) == []
    expect ann.declare("Bolt").text_at("code") == "too_many_entries"
  })
}

test "with many parties, an entry is found in any of the batches that are read" {
  set_time_limit(120s)
  test_db.run(main.main, database.Migrations.steps, inserts: [one_short_of_full], () => {
    scenes.add_languages()
    (clerk, ann) = (scenes.add_clerk("Cleo", scenes.add_court()), Person { id: 2, client: admin() })
    _ = ann.list("es=en")
    others = List.filled_by(199, number => "Tenant {number}")
    for number in [1, 5000, 5001, 9999] {
      expect booked(clerk.schedule(between(others + ["Old Client {number}"]))) == []
    }

    expect booked(clerk.schedule(between(others))) == [ann.id]
  })
}

// Each of these names has 95 words, and two readings.
const wordy_clients: Sql = """
  insert into account (name, role) values ('Ann', 'interpreter');
  insert into earlier_work (interpreter_id, party, party_keys, kind)
  select 2, 'Acme-Foods ' || words, array['acmefoods' || replace(words, ' ', '')], 'private'
  from generate_series(1, 9999),
    (select string_agg(chr(44033 + 29 * n), ' ') as words from generate_series(1, 93) n) korean
  """

// The scene is given the clerk, Ann and Bo.
fn with_wordy_clients(scene: fn(Person, Person, Person)) {
  test_db.run(main.main, database.Migrations.steps, inserts: [wordy_clients], () => {
    scenes.add_languages()
    ann = Person { id: 2, client: admin() }
    _ = ann.list("es=en")
    scene(scenes.add_clerk("Cleo", scenes.add_court()), ann, listed("Bo", "es=en"))
  })
}

test "thousands of clients who match a party don't keep a hearing from being staffed" {
  set_time_limit(120s)
  with_wordy_clients((clerk, _, bo) => {
    expect outcome(clerk.schedule(between(["Acme Foods"]))) == ("ready", [bo.id])
  })
}

test "thousands of other clients don't keep someone from declaring a conflict" {
  set_time_limit(120s)
  with_wordy_clients((clerk, ann, bo) => {
    expect booked(clerk.schedule(between(["Bolt"]))) == [ann.id]
    expect ann.declare("Bolt").status() == 201
    expect booked(clerk.client.get("/hearings/1")) == [bo.id]
  })
}

test "a name of ligatures that spell out to thousands of letters is refused" {
  with_court(clerk => {
    (ann, swollen) = (listed("Ann", "es=en"), "\u{fdfa}".repeat(200))
    expect ann.declare(swollen).status() == 400
    expect clerk.schedule(between([swollen])).status() == 400

    for name in ["Muhammad \u{fdfa} Trust", "\u{fb01}".repeat(200)] {
      expect ann.declare(name).status() == 201
      expect outcome(clerk.schedule(between([name]))) == ("unserved", [])
    }
  })
}

test "no character makes a saved name much longer than a name may be" {
  set_time_limit(120s)
  characters = List.filled_by(0x20000, number => Char.of(u32(number)) else 'a')
  ligatures = characters.filter(each => unicode.nfkc("{each}").char_count() > 4)
  expect ligatures.size > 10
  with_court(_ => {
    ann = listed("Ann", "")
    for each in ligatures {
      for count in [20, 80, 200] { _ = ann.declare("{each}".repeat(count)) }
    }

    expect test_db.rows("select id from earlier_work").size >= ligatures.size
    expect test_db.rows("select id from earlier_work where length(party_keys[1]) > 800").is_empty()
  })
}
