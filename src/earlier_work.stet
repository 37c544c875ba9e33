// Interpreters declare whom they've worked for. Only they and the admins can see that.
import error
import json { Json }
import sql { Row }
import server/db { Page, Tx }
import server/http { Created }
import server/owned
import server/row
import server/row_ids { Id }
import server/verbs { Verbs }
import ./access { EarlierWork, Profile }
import ./facts { WorkKind }
import ./fields { Name }
import ./party_names { PartyName }
import ./staffing

pub fn add_routes(edit router: http.Router<Text>) {
  router.query("GET /interpreters/:id/work", list_work)
  router.change("POST /interpreters/:id/work", declare_work)
  router.change("DELETE /interpreters/:id/work/:work_id", remove_work)
}

const max_entries = 10_000

data NewEntry is Json { party: Name, kind: WorkKind }
data Entry is Json, Row { id: Id<EarlierWork>, party: Text, kind: WorkKind }

fn list_work(profile: Profile, edit tx: Tx, paging: owned.Wanted<100>) -> Page<Entry> {
  tx.page<Entry>(access.work_of(profile), "id", paging.page())
}

fn declare_work(profile: Profile, edit tx: Tx, new: NewEntry) -> Created<Entry> {
  fields.check_party_name("party", new.party)
  work = access.work_of(profile)
  if row.required(tx.one<Int>("select count(*) from {work}")) >= max_entries {
    fail error.conflict("An interpreter can have {max_entries} entries.", code: "too_many_entries")
  }

  name = PartyName(new.party)
  entry = staffing.change_records(edit tx, profile, (same, records) => {
    row.required(same.execute_one<Entry>("""
      insert into {records.work} (interpreter_id, party, party_keys, party_readings, kind)
      values ({profile.id}, {new.party}, {name.keys}::text[], {name.saved_readings()}::text[],
        {new.kind})
      returning *
      """))
  })

  Created(entry)
}

// Only an admin can correct a mistake, or interpreters could hide a conflict to get a hearing.
fn remove_work(profile: Profile, edit tx: Tx, work_id: Int) {
  if not profile.is_admin { fail error.forbidden() }
  staffing.change_records(edit tx, profile, (same, records) => {
    same.must_change("delete from {records.work} where id = {work_id}")
  })
}
