// Helpers for tests that run the real server beside an empty database, on a simulated clock that
// starts on 2027-03-01, just after 09:00 UTC.
import json
import keys { FakeKeys }
import server/db { Schema }
import server/scenarios { Reply, TestClient, as_user }
import server/test_db
import ./database
import ./main
import ./policy { Policy }

const admin_token: Str = "the admin's token for tests"

// The test database accepts any client, so its password is empty.
pub fn fake_keys() -> FakeKeys {
  FakeKeys.with_keys([("DATABASE_URL", "".bytes), ("ADMIN_TOKEN", admin_token.bytes)])
}

pub fn with_server(scene: fn()) { test_db.run(main.main, database.Migrations.steps, scene) }

fn with_token(name: Str, token: Str) -> TestClient {
  as_user(name).with_header("authorization", "Bearer {token}")
}

pub fn admin() -> TestClient { with_token("admin", admin_token) }

pub data Person { id: Int, client: TestClient }

fn add_account(name: Str, body: Str) -> Person {
  id = admin().post("/accounts", body).int_at("id")
  Person { id, client: with_token(name, admin().post("/accounts/{id}/token", "").text_at("token")) }
}

pub fn add_interpreter(name: Str) -> Person {
  add_account(name, json.object().put("name", name).put("role", "interpreter").finish())
}

pub fn add_language(code: Str, is_signed: Bool = false) -> Reply {
  body = json.object().put("code", code).put("name", code).put("is_signed", is_signed).finish()
  admin().post("/languages", body)
}

// Adds a court that works in English, and wants pairs for a hearing of over an hour.
pub fn add_court(name: Str = "Alder County") -> Int {
  rules = Policy {
    credentials: [:certified, :registered],
    partners_after_minutes: 60,
    team_size: 2,
  }

  body = json.object().put("name", name).put("language", "en").put("policy", rules).finish()
  admin().post("/courts", body).int_at("id")
}

pub fn add_clerk(name: Str, court_id: Int) -> Person {
  body = json.object().put("name", name).put("role", "clerk").put("court_id", court_id).finish()
  add_account(name, body)
}
