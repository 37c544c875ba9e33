// The languages that the service knows. Everything else names one by its code, so that a language
// has one spelling, and whether it's signed is said once.
import error
import json { Json }
import sql { Row }
import server/db { Page, Tx }
import server/http { Created, SignedIn, Staff }
import server/owned
import server/row_ids { Id }
import server/verbs { Verbs }
import ./access { Languages }
import ./fields { LanguageCode, Name }

pub fn add_routes(edit router: http.Router<Text>) {
  router.read("GET /languages", list_languages)
  router.change("POST /languages", add_language)
}

data NewLanguage is Json { code: LanguageCode, name: Name, is_signed: Bool }
data Language is Json, Row { code: Id<Languages>, name: Text, is_signed: Bool }

fn list_languages(_: SignedIn<Text>, paging: owned.Wanted<500>) -> Page<Language> {
  db.page<Language>(access.languages(), "code", paging.page())
}

fn add_language(admin: Staff<Text>, edit tx: Tx, new: NewLanguage) -> Created<Language> {
  Created(
    tx.execute_one<Language>("""
      insert into {access.languages_to_edit(admin)} (code, name, is_signed)
      values ({new.code}, {new.name}, {new.is_signed})
      on conflict (code) do nothing returning *
      """)
      else fail error.conflict("That code is taken.", code: "code_taken")
  )
}

// Fails with 400, naming the request's `field`, unless all of these languages have been added.
pub fn check_known(edit tx: Tx, field: Str, codes: [Text]) {
  known = Set.of(tx.all<Text>("select code from {access.languages()} where code = any({codes})"))
  if not codes.all(code => known.has(code)) {
    fail fields.invalid(field, "names a language that isn't in /languages")
  }
}
