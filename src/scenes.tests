// Helpers for tests that run the real server beside an empty database, on a simulated clock that
// starts on 2027-03-01, just after 09:00 UTC.
import json
import keys { FakeKeys }
import sql
import time
import server/db { Schema }
import server/scenarios { Reply, TestClient, as_user }
import server/test_db
import ./database
import ./fields
import ./main
import ./notices { Attendee, Notice }
import ./policy { Policy }
import ./samples
import ./spans { Span }

const admin_token: Str = "the admin's token for tests"

// The test database accepts any client, so its password is empty.
pub fn fake_keys() -> FakeKeys {
  FakeKeys.with_keys([("DATABASE_URL", "".bytes), ("ADMIN_TOKEN", admin_token.bytes)])
}

pub fn with_server(scene: fn()) { test_db.run(main.main, database.Migrations.steps, scene) }

fn with_token(name: Str, token: Str) -> TestClient {
  as_user(name).with_header("authorization", "Bearer {token}")
}

pub fn admin() -> TestClient { with_token("admin", admin_token) }

pub data Person { id: Int, client: TestClient }

// The same person, who sends every request under one idempotency key.
pub fn Person.retrying(self) -> Person {
  Person { ..self, client: @client.with_header("idempotency-key", "k") }
}

pub fn add_account(name: Str, body: Str) -> Person {
  id = admin().post("/accounts", body).int_at("id")
  Person { id, client: with_token(name, admin().post("/accounts/{id}/token", "").text_at("token")) }
}

pub fn add_interpreter(name: Str) -> Person {
  add_account(name, json.object().put("name", name).put("role", "interpreter").finish())
}

pub fn add_language(code: Str, is_signed: Bool = false) -> Reply {
  body = json.object().put("code", code).put("name", code).put("is_signed", is_signed).finish()
  admin().post("/languages", body)
}

// Adds a court that works in English, and wants pairs for a hearing of over an hour.
pub fn add_court(name: Str = "Alder County") -> Int {
  rules = Policy {
    credentials: [:certified, :registered],
    partners_after_minutes: 60,
    team_size: 2,
  }

  body = json.object().put("name", name).put("language", "en").put("policy", rules).finish()
  admin().post("/courts", body).int_at("id")
}

pub fn certified_only(partners_after_minutes: Int = 60, team_size: Int = 2) -> Policy {
  Policy { credentials: [:certified], partners_after_minutes, team_size }
}

pub fn set_policy(new: Policy, court_id: Int = 1) {
  expect admin().put("/courts/{court_id}/policy", json.encode(new)).status() == 200
}

pub fn add_clerk(name: Str, court_id: Int) -> Person {
  body = json.object().put("name", name).put("role", "clerk").put("court_id", court_id).finish()
  add_account(name, body)
}

pub fn add_languages() {
  for code in ["en", "es", "fr", "mam"] { _ = add_language(code) }
  _ = add_language("ase", is_signed: true)
}

// Runs a scene with a few languages and a court, whose clerk it's given.
pub fn with_court(scene: fn(Person)) {
  with_server(() => {
    add_languages()
    scene(add_clerk("Cleo", add_court()))
  })
}

// The day after the scene starts.
pub fn on_march_2(start_hour: Int, end_hour: Int) -> Span {
  midnight = time.parse("2027-03-02T00:00:00Z") else panic("that's a time")
  Span { starts_at: midnight + 1h * start_hour, ends_at: midnight + 1h * end_hour }
}

pub const sitting: List<Span> = [on_march_2(9, 17)]

// Times of March 2, such as "09:30".
pub fn during(start: Str, end: Str) -> Span {
  Span { starts_at: moment_at(start), ends_at: moment_at(end) }
}

pub fn moment_at(clock: Str) -> Moment {
  time.parse("2027-03-02T{clock}:00Z") else panic("that's a time")
}

// `skills` is written as for `samples.directions`.
pub fn listing(skills: Str, times: [Span] = [on_march_2(0, 24)], has_video: Bool = true) -> Text {
  json.object()
    .put("has_video", has_video)
    .put("skills", samples.skills(skills))
    .put("availability", times)
    .finish()
}

pub fn Person.path(self) -> Text { "/interpreters/{@id}" }

pub fn Person.list(self, skills: Str, times: [Span] = [on_march_2(0, 24)]) -> Reply {
  @client.put(@path(), listing(skills, times))
}

pub fn Person.declare(self, party: Str, kind: Str = "private") -> Reply {
  @client.post("{@path()}/work", json.object().put("party", party).put("kind", kind).finish())
}

// Adds an interpreter, who is free all of March 2 unless they're given other times.
pub fn listed(name: Str, skills: Str, times: [Span] = [on_march_2(0, 24)]) -> Person {
  person = add_interpreter(name)
  expect person.list(skills, times).status() == 204
  person
}

// Adds an interpreter of each of these kinds, and any language that's new, and returns their ids.
pub fn all_listed(kinds: [Str]) -> List<Int> {
  kinds.map(skills => {
    for skill in samples.skills(skills) { _ = add_language(skill.from) }
    listed("Ann", skills).id
  })
}

// A video hearing with a witness for each of these languages.
pub fn notice(languages: Str, time: Span = on_march_2(10, 11)) -> Notice {
  witnesses = languages.words().map(code => {
    Attendee {
      name: "{code} speaker",
      role: :witness,
      speaks: [code],
      understands: [code],
      has_video: true,
    }
  })

  Notice {
    case_name: "State v. Acme",
    time,
    has_video: true,
    parties: ["Acme, Inc."],
    participants: json.AsText(witnesses),
  }
}

// A hearing between these parties, with a witness who speaks Spanish.
pub fn between(parties: List<Text>) -> Notice {
  Notice { ..notice("es"), parties: parties.map(name => fields.Name(name)) }
}

pub fn Person.schedule(self, hearing: Notice) -> Reply {
  @client.post("/hearings", json.encode(hearing))
}

pub fn Person.amend(self, hearing: Notice, revision: Int? = none, hearing_id: Int = 1) -> Reply {
  var body = json.encode(hearing)
  if revision is some(number) { body.insert(1, `"revision":` + "{number},") }
  @client.put("/hearings/{hearing_id}", body)
}

pub fn Person.restaff(self, id: Int = 1) -> Reply { @client.post("/hearings/{id}/staffing", "") }

pub fn item(time: Span, status: Str = "ready", relays: Int = 0) -> Text {
  json.object().put("time", time).put("status", status).put("relays", relays).finish()
}

pub fn Person.search(
  self,
  windows: [Span],
  hearing_id: Int = 1,
  minutes: Int? = none,
  limit: Int? = none,
) -> Reply {
  var body = json.object().put("windows", windows)
  if minutes is some(length) { body = body.put("minutes", length) }
  if limit is some(most) { body = body.put("limit", most) }
  @client.post("/hearings/{hearing_id}/times", body.finish())
}

pub fn Person.move(self, asked: Str, hearing_id: Int = 1) -> Reply {
  @client.post("/hearings/{hearing_id}/move", asked)
}

// Returns the ids of the interpreters in a reply that shows a hearing.
pub fn booked(reply: Reply) -> List<Int> {
  List.filled_by(reply.int_at("interpreters.size"), at => reply.int_at("interpreters.{at}.id"))
}

pub fn outcome(reply: Reply) -> (Text, List<Int>) { (reply.text_at("status"), booked(reply)) }

pub fn other_clerk() -> Person { add_clerk("Dov", add_court("Birch")) }

// Writes to the scene's database, behind the server's back.
pub fn send_sql(statement: Sql) {
  with db.Pool = db.new_pool(), db.Db = test_db.of_scene() {
    db.transaction(tx => tx.execute(db.unchecked(statement)))
  }
}

pub fn saved_rows() -> List<List<Text?>> {
  test_db.rows(
    "select hearing::text from hearing union all select booking::text from booking order by 1"
  )
}

// Hearing 1 has a relay from 10:00 to 11:00, and Ann could take it alone from 15:00 to 16:00. The
// scene is given the clerk, Ann, Cy and Di.
pub fn with_relay(scene: fn(Person, Person, Person, Person)) {
  with_court(clerk => {
    ann = listed("Ann", "mam=en", [on_march_2(15, 16)])
    cy = listed("Cy", "mam=es", [on_march_2(9, 11)])
    di = listed("Di", "es=en", [on_march_2(9, 11)])
    expect booked(clerk.schedule(notice("mam"))) == [cy.id, di.id]
    scene(clerk, ann, cy, di)
  })
}

// Time passes quickest while the server is off.
pub fn wait_until(moment: Moment) {
  scenarios.kill()
  scenarios.wait(moment - Clock.now())
  scenarios.start([])
}
