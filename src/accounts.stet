// Admins add accounts, and hand out their tokens.
import json { Json }
import sql { Row }
import server/auth
import server/db { Page, Tx }
import server/http { Created, Staff }
import server/owned
import server/row
import server/verbs { Verbs }
import ./access { Role }
import ./courts
import ./fields { Name }

pub fn add_routes(edit router: http.Router<Text>) {
  router.read("GET /accounts", list_accounts)
  router.change("POST /accounts", add_account)

  // A token is never stored, so a retry can't be sent the same one. It gets a new one.
  router.change("POST /accounts/:id/token", replace_token, key: :ignored)
}

data Account is Json, Row { id: Int, name: Text, role: Role, court_id: Int? }

fn list_accounts(admin: Staff<Text>, paging: owned.Wanted<100>) -> Page<Account> {
  db.page<Account>(access.accounts(admin), "id", paging.page())
}

data NewAccount is Json { name: Name, role: Role, court_id: Int? = none }
data Added is Json, Row { id: Int }

fn add_account(admin: Staff<Text>, edit tx: Tx, new: NewAccount) -> Created<Added> {
  if (new.role == :clerk) != (new.court_id is not none) {
    fail fields.invalid("court_id", "is needed for a clerk, and for nobody else")
  }

  if new.court_id is some(court_id) and courts.find(edit tx, court_id) is none {
    fail fields.invalid("court_id", "names no court")
  }

  Created(row.required(tx.execute_one<Added>("""
    insert into {access.accounts(admin)} (name, role, court_id)
    values ({new.name}, {new.role}, {new.court_id}) returning *
    """)))
}

// The account's last token stops working. `must_change` fails with 404 if no row matches.
fn replace_token(admin: Staff<Text>, edit tx: Tx, id: Int) -> http.Response {
  token = auth.new_token()
  tx.must_change("update {access.accounts(admin)} set token_hash = {token.hash} where id = {id}")
  http.json_with_token(201, "token", token)
}
