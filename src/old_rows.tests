// Starts the server on rows that an earlier build saved, before the later migrations.
import json
import keys
import sql
import server/db { Schema }
import server/scenarios
import server/test_db
import ./database
import ./main
import ./notices { Notice }
import ./scenes { Person, admin, between, fake_keys, notice, on_march_2, outcome }
import ./spans { Span }

with scenarios, Keys, keys.KeyChecks = fake_keys()

// These rows were saved when names only matched by their keys. Ann is booked for her own client.
const saved_by_keys_alone: Sql = """
  insert into language values ('en', 'en', false), ('es', 'es', false);
  insert into court (name, language, policy) values
    ('Alder', 'en', '\{"credentials":["certified"],"partners_after_minutes":60,"team_size":2}');
  insert into account (name, role) values ('Ann', 'interpreter');
  insert into skill (interpreter_id, from_language, to_language, credential)
    values (2, 'es', 'en', 'certified'), (2, 'en', 'es', 'certified');
  insert into availability values (2, '2027-03-02 00:00Z', '2027-03-03 00:00Z');
  insert into earlier_work
    values (41, 2, 'María López', '\{marialopez,lopezmaria,lopezmaria}', 'private');
  insert into hearing values (
    default, 1, 'State v. López', '2027-03-02 14:00Z', '2027-03-02 15:00Z', true,
    '\{María López García}',
    '[\{"name":"Wen","role":"witness","speaks":["es"],"understands":["es"],"has_video":true}]',
    (select policy from court),
    '\{"paths":[\{"speak":\{"kind":"direct","from":"es","to":"en","interpreter":2,"partners":[]},
      "understand":\{"kind":"direct","from":"en","to":"es","interpreter":2,"partners":[]}}]}',
    '\{"unserved":[],"missing_partners":[],"doubled_up":[]}', 'ready');
  insert into booking values (1, 2, '2027-03-02 14:00Z', '2027-03-02 15:00Z')
  """

// The scene is given the clerk and Ann.
fn with_old_rows(more: [Sql] = [], scene: fn(Person, Person)) {
  inserts: List<Sql> = [saved_by_keys_alone] + more
  test_db.run(main.main, database.Migrations.steps[..9], inserts: inserts, () => {
    scene(scenes.add_clerk("Cleo", 1), Person { id: 2, client: admin() })
  })
}

test "work that an earlier build saved counts, and is still shown as it was typed" {
  with_old_rows((clerk, ann) => {
    expect outcome(clerk.schedule(between(["María López García"]))) == ("unserved", [])
    expect outcome(clerk.schedule(between(["María Ruiz García"]))) == ("ready", [ann.id])
    expect ann.client.get("{ann.path()}/work").json_at("items")
      == `[{"id":41,"party":"María López","kind":"private"}]`
  })
}

// Each of these leaves Ann booked in a way that some earlier build allowed.
const old_conflicts: List<Sql> = [
  "select 1",
  "delete from earlier_work where id = 41; update account set name = 'María López' where id = 2",
  """
    update earlier_work set party = 'NⱭH TⱭ', party_keys = '\{nⱭhtⱭ}' where id = 41;
    update hearing set parties = '\{Nɑh Tɑ}'
    """,
]

type Occasion = staffing | listing | declaring | correcting

test "a hearing that an earlier build staffed stays until it or its interpreter is next looked at" {
  occasion = each(Occasion.all)
  mistake: Sql = "insert into earlier_work values (42, 2, 'Bolt', '\{bolt}', 'private')"
  with_old_rows([mistake, old_conflicts[each(0..old_conflicts.size)]], (clerk, ann) => {
    expect outcome(clerk.client.get("/hearings/1")) == ("ready", [ann.id])
    _ = match occasion {
      :staffing => clerk.restaff()
      :listing => ann.list("es=en")
      :declaring => ann.declare("Bolt", "court_appointed")
      :correcting => admin().delete("{ann.path()}/work/42")
    }

    expect outcome(clerk.client.get("/hearings/1")) == ("unserved", [])
  })
}

test "a hearing that an earlier build staffed gets a stand-in once it has begun" {
  with_old_rows((clerk, _) => {
    rest = Span { ..on_march_2(14, 15), starts_at: on_march_2(14, 15).starts_at + 30m }
    scenes.wait_until(rest.starts_at)
    bo = scenes.add_interpreter("Bo")
    _ = bo.list("es=en", [rest])
    expect outcome(clerk.restaff()) == ("ready", [bo.id])
  })
}

test "a hearing that an earlier build saved has no request, and can be given one" {
  with_old_rows((clerk, ann) => {
    old_body = clerk.client.get("/hearings/1").body
    expect not old_body.contains("request")

    asking = Notice { ..json.decode<Notice>(old_body), requested_interpreter: ann.id }
    reply = clerk.amend(asking)
    expect outcome(reply) == ("unserved", []) and reply.text_at("request_outcome") == "unavailable"
  })
}

test "a hearing that an earlier build saved is at its first revision" {
  with_old_rows((clerk, _) => {
    expect clerk.client.get("/hearings/1").int_at("revision") == 1
    expect clerk.amend(notice("es"), revision: 1).int_at("revision") == 2
  })
}
