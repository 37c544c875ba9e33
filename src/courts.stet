// Admins add courts, and set their policies.
import error
import json { AsText, Json }
import sql { Row }
import server/db { Page, Tx }
import server/http { Created, SignedIn, Staff }
import server/owned
import server/row
import server/row_ids { Id }
import server/verbs { Verbs }
import ./access { Courts }
import ./fields { LanguageCode, Name }
import ./languages
import ./policy { Policy }

pub fn add_routes(edit router: http.Router<Text>) {
  router.read("GET /courts", list_courts)
  router.change("POST /courts", create_court)
  router.change("PUT /courts/:id/policy", set_policy)
}

data NewCourt is Json { name: Name, language: LanguageCode, policy: Policy }
pub data Court is Json, Row { id: Id<Courts>, name: Text, language: Text, policy: AsText<Policy> }

pub fn find(edit tx: Tx, id: Int) -> Court? { tx.find<Court>(access.courts(), id) }

fn list_courts(_: SignedIn<Text>, paging: owned.Wanted<100>) -> Page<Court> {
  db.page<Court>(access.courts(), "id", paging.page())
}

fn create_court(admin: Staff<Text>, edit tx: Tx, new: NewCourt) -> Created<Court> {
  languages.check_known(edit tx, "language", [new.language])
  Created(row.required(tx.execute_one<Court>("""
    insert into {access.courts_to_edit(admin)} (name, language, policy)
    values ({new.name}, {new.language}, {AsText(new.policy)}) returning *
    """)))
}

fn set_policy(admin: Staff<Text>, edit tx: Tx, id: Int, new: Policy) -> Court {
  error.found(
    tx.execute_one<Court>(
      "update {access.courts_to_edit(admin)} set policy = {AsText(new)} where id = {id} returning *"
    )
  )
}
