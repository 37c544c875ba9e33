// No route should be able to break the database's rules, so these send it plain statements.
import keys
import random
import sql
import server/scenarios
import server/test_db
import ./name_model
import ./notices { Notice }
import ./scenes { fake_keys, listed, notice, on_march_2, with_court }

with scenarios, Keys, keys.KeyChecks = fake_keys()

// Sends statements in one transaction, and returns why it was refused, if it was.
fn refusal_of(statements: [Sql]) -> Text? {
  with db.Pool = db.new_pool(), db.Db = test_db.of_scene() {
    db.transaction(tx => {
      for statement in statements { tx.execute(db.unchecked(statement)) }
    }) catch e {
      return "{e}"
    }
  }

  none
}

fn expect_each_breaks(rule: Str, statements: [Sql]) {
  for statement in statements {
    expect (refusal_of([statement]) else "it was saved").contains(rule)
  }
}

// Hearing 1 has a relay whose links are led by 3 and 4, with 5 as a partner, and leaves out someone
// who speaks French. Nobody needs 6.
fn with_partly_served_hearing(scene: fn()) {
  with_court(clerk => {
    for skills in ["mam=es", "es=en", "es=en", "ase=en"] { _ = listed("Ann", skills) }
    expect scenes.booked(clerk.schedule(notice("mam fr", on_march_2(10, 12)))) == [3, 4, 5]
    scene()
  })
}

test "a hearing and its bookings can only move together" {
  with_partly_served_hearing(() => {
    expect_each_breaks("time_left_is_booked", [
      "update hearing set starts_at = starts_at - interval '1 second'",
      "update booking set starts_at = starts_at + interval '1 second' where interpreter_id = 5",
    ])
    expect_each_breaks("booking_is_the_rest_of_its_hearing", [
      "update hearing set starts_at = starts_at + interval '1 second'",
      "update hearing set ends_at = ends_at + interval '1 second'",
      "update booking set ends_at = ends_at - interval '1 hour' where interpreter_id = 5",
    ])

    expect refusal_of([
      "update hearing set ends_at = ends_at + interval '1 hour'",
      "update booking set ends_at = ends_at + interval '1 hour'",
    ]) is none
  })
}

test "a booking can leave out the part of its hearing that has passed, and no more" {
  with_partly_served_hearing(() => {
    scenes.wait_until(on_march_2(10, 11).ends_at)
    expect_each_breaks("time_left_is_booked", [
      "update booking set starts_at = now() + interval '1 second' where interpreter_id = 5",
      """
        with gone as (delete from booking returning *)
        insert into booking select hearing_id, interpreter_id, now() + interval '1 second', ends_at
        from gone
        """,
    ])

    expect refusal_of(["update booking set starts_at = now() where interpreter_id = 5"]) is none
    expect refusal_of(["update hearing set starts_at = starts_at - interval '1 hour'"]) is none
  })
}

test "just those in a hearing's plan are booked for it" {
  with_partly_served_hearing(() => {
    expect_each_breaks("bookings_follow_the_plan", [
      "delete from booking where interpreter_id = 3",
      "delete from booking where interpreter_id = 5",
      "insert into booking select id, 6, starts_at, ends_at from hearing",
      "update booking set interpreter_id = 6 where interpreter_id = 4",
      "update hearing set plan = replace(plan::text, '[5]', '[]')::jsonb",
      "update hearing set plan = jsonb_set(plan, '\{paths,0,speak,first,partners}', '[6]')",
    ])

    expect refusal_of([
      "update hearing set plan = replace(plan::text, '[5]', '[]')::jsonb",
      "delete from booking where interpreter_id = 5",
    ]) is none
  })
}

test "a hearing can't be saved with someone who's neither served nor reported" {
  with_partly_served_hearing(() => {
    expect_each_breaks("everyone_is_served_or_reported", [
      "update hearing set participants = participants || (participants -> 0)",
      "update hearing set report = report #- '\{unserved,0}'",
      "update hearing set status = 'short_handed'",
      """
        insert into hearing (court_id, case_name, starts_at, ends_at, has_video, parties, participants)
        select court_id, case_name, starts_at, ends_at, has_video, parties, participants from hearing
        """,
    ])
  })
}

test "a request has an outcome, which is `booked` just if that person is" {
  with_partly_served_hearing(() => {
    expect_each_breaks("request_outcome_follows_bookings", [
      "update hearing set requested_interpreter = 6",
      "update hearing set request_outcome = 'no_place'",
      "update hearing set requested_interpreter = 6, request_outcome = 'booked'",
      "update hearing set requested_interpreter = 5, request_outcome = 'unavailable'",
    ])

    expect refusal_of(["update hearing set requested_interpreter = 5, request_outcome = 'booked'"])
      is none
    expect_each_breaks("request_outcome_follows_bookings", [
      """
        with gone as (delete from booking where interpreter_id = 5)
        update hearing set plan = replace(plan::text, '[5]', '[]')::jsonb
        """,
    ])
  })
}

fn is_refused_for_conflict(change: [Sql], undo: [Sql]) -> Bool {
  refusal = refusal_of(change)
  if refusal is some(why) {
    expect why.contains("no_conflict")
  } else {
    expect refusal_of(undo) is none
  }

  refusal is not none
}

// Ann, who is 3, has one entry of work, and Bo, who is 4, has a hearing. This gives Bo her work, as
// a route might that forgot his hearings, and gives Ann his place, as if staffing had missed it.
fn refusals() -> List<Bool> {
  [
    is_refused_for_conflict(
      [
        """
          insert into earlier_work (interpreter_id, party, party_keys, party_readings, kind)
          select 4, party, party_keys, party_readings, kind from earlier_work
          """,
      ],
      undo: ["delete from earlier_work where interpreter_id = 4"],
    ),
    is_refused_for_conflict(["update earlier_work set interpreter_id = 4"], undo: [
      "update earlier_work set interpreter_id = 3",
    ]),
    is_refused_for_conflict(give_place(4, 3), undo: give_place(3, 4)),
  ]
}

fn give_place(from: Int, to: Int) -> List<Sql> {
  (before, after) = (": {from}", ": {to}")
  [
    "update booking set interpreter_id = {to}",
    "update hearing set plan = replace(plan::text, {before}, {after})::jsonb",
  ]
}

test "the database refuses a booking for a private client just if the names match" {
  set_time_limit(5m)
  var rng = random.new(1), refused = 0
  with_court(clerk => {
    (ann, bo) = (listed("Ann", ""), listed("Bo", "es=en"))
    for _ in 0..150 {
      (names, is_private) = (name_model.alike(edit rng, 3), rng.below(6) > 0)
      var sent = Notice { ..notice("es"), parties: [names[1], "Bolt"] }
      sent.participants.value[0].name = names[2]
      sent.participants.value[0].role = :party
      _ = ann.declare(names[0], if is_private { "private" } else { "court_appointed" })
      expect scenes.booked(clerk.schedule(sent)) == [bo.id]

      is_conflict = is_private and names[1..].any(party => name_model.is_match(names[0], party))
      expect refusals() == [is_conflict, is_conflict, is_conflict]
      expect refusal_of(["delete from hearing", "delete from earlier_work"]) is none
      if is_conflict { refused += 1 }
    }
  })

  expect 40 < refused < 110
}

test "a conflict is refused until the hearing is over, even if the work has only its keys" {
  with_court(clerk => {
    (ann, _) = (listed("Ann", ""), listed("Bo", "es=en"))
    _ = ann.declare("ACME")
    _ = clerk.schedule(notice("es"))
    expect refusal_of(["update earlier_work set party_readings = default"]) is none
    expect refusals() == [true, true, true]

    scenes.wait_until(on_march_2(10, 11).ends_at)
    expect refusals() == [false, false, false]
  })
}

test "a hearing can't be added with a conflict, or given a party without being staffed" {
  with_court(clerk => {
    (ann, _) = (listed("Ann", ""), listed("Bo", "es=en"))
    _ = ann.declare("ACME")
    _ = clerk.schedule(notice("es"))
    expect_each_breaks("every_party_was_read", [
      "update hearing set parties = parties || 'Bolt'::text",
      "update hearing set participants = replace(participants::text, 'witness', 'party')::jsonb",
    ])
    expect_each_breaks("no_conflict_at_new_hearing", [
      """
        with added as (
          insert into hearing
          select 2, court_id, case_name, starts_at, ends_at, has_video, parties, participants, policy,
            replace(plan::text, ': 4', ': 3')::jsonb, report, status, parties_read from hearing)
        insert into booking select 2, 3, starts_at, ends_at from booking
        """,
    ])
  })
}
