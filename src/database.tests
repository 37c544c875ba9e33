// No route should be able to break the database's rules, so these send it plain statements.
import keys
import sql
import server/scenarios
import server/test_db
import ./scenes { fake_keys, listed, notice, on_march_2, with_court }

with scenarios, Keys, keys.KeyChecks = fake_keys()

// Sends statements in one transaction, and returns why it was refused, if it was.
fn refusal_of(statements: [Sql]) -> Text? {
  with db.Pool = db.new_pool(), db.Db = test_db.of_scene() {
    db.transaction(tx => {
      for statement in statements { tx.execute(db.unchecked(statement)) }
    }) catch e {
      return "{e}"
    }
  }

  none
}

fn expect_each_breaks(rule: Str, statements: [Sql]) {
  for statement in statements {
    expect (refusal_of([statement]) else "it was saved").contains(rule)
  }
}

// Hearing 1 has a relay whose links are led by 3 and 4, with 5 as a partner, and leaves out someone
// who speaks French. Nobody needs 6.
fn with_relay(scene: fn()) {
  with_court(clerk => {
    for skills in ["mam=es", "es=en", "es=en", "ase=en"] { _ = listed("Ann", skills) }
    expect scenes.booked(clerk.schedule(notice("mam fr", on_march_2(10, 12)))) == [3, 4, 5]
    scene()
  })
}

test "a hearing and its bookings can only move together" {
  with_relay(() => {
    expect_each_breaks("booking_has_its_hearings_time", [
      "update hearing set starts_at = starts_at - interval '1 second'",
      "update hearing set ends_at = ends_at + interval '1 second'",
      "update booking set ends_at = ends_at - interval '1 hour' where interpreter_id = 5",
    ])

    expect refusal_of([
      "update hearing set ends_at = ends_at + interval '1 hour'",
      "update booking set ends_at = ends_at + interval '1 hour'",
    ]) is none
  })
}

test "just those in a hearing's plan are booked for it" {
  with_relay(() => {
    expect_each_breaks("bookings_follow_the_plan", [
      "delete from booking where interpreter_id = 3",
      "delete from booking where interpreter_id = 5",
      "insert into booking select id, 6, starts_at, ends_at from hearing",
      "update booking set interpreter_id = 6 where interpreter_id = 4",
      "update hearing set plan = replace(plan::text, '[5]', '[]')::jsonb",
      "update hearing set plan = jsonb_set(plan, '\{paths,0,speak,first,partners}', '[6]')",
    ])

    expect refusal_of([
      "update hearing set plan = replace(plan::text, '[5]', '[]')::jsonb",
      "delete from booking where interpreter_id = 5",
    ]) is none
  })
}

test "a hearing can't be saved with someone who's neither served nor reported" {
  with_relay(() => {
    expect_each_breaks("everyone_is_served_or_reported", [
      "update hearing set participants = participants || (participants -> 0)",
      "update hearing set report = report #- '\{unserved,0}'",
      "update hearing set status = 'short_handed'",
      """
        insert into hearing (court_id, case_name, starts_at, ends_at, has_video, parties, participants)
        select court_id, case_name, starts_at, ends_at, has_video, parties, participants from hearing
        """,
    ])
  })
}
