import keys
import server/db { Schema }
import server/scenarios
import server/test_db
import ./database
import ./main
import ./scenes { admin, fake_keys }

with scenarios, Keys, keys.KeyChecks = fake_keys()

const one_short_of_full: Sql = """
  insert into account (name, role) values ('Ann', 'interpreter');
  insert into earlier_work (interpreter_id, party, party_keys, kind)
  select 2, 'Client ' || n, array['client' || n], 'private' from generate_series(1, 9999) n
  """

test "the last entry that fits still counts, and the one after it is refused" {
  test_db.run(main.main, database.Migrations.steps, inserts: [one_short_of_full], () => {
    scenes.add_languages()
    (clerk, ann) =
      (scenes.add_clerk("Cleo", scenes.add_court()), scenes.Person { id: 2, client: admin() })
    _ = ann.list("es=en")
    expect scenes.booked(clerk.schedule(scenes.notice("es"))) == [ann.id]
    expect ann.declare("Acme").status() == 201
    expect scenes.booked(clerk.client.get("/hearings/1")) == []
    expect ann.declare("Bolt").text_at("code") == "too_many_entries"
  })
}
