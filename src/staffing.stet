// Plans a stored hearing and books its interpreters. Nothing else saves a plan or a booking.
import json { AsText, Json }
import sql { Row }
import server/db { Tx }
import ./access { Profile }
import ./courts
import ./database
import ./eligibility
import ./facts { Hearing, Interpreter }
import ./notices { Attendee, Notice }
import ./party_index { PartyIndex }
import ./planner
import ./plans { Paths, Plan }
import ./policy { Policy }
import ./pool
import ./reports { Report }
import ./requests
import ./rules
import ./spans { Span }
import ./time_search { Search }

// A hearing that's being scheduled has no plan yet.
data Stored is Row { id: Int, court_id: Int, notice: Notice, plan: AsText<Plan?> }

fn Stored.last_staffed(self, planned_for: Notice) -> List<(Attendee, Paths)> {
  plan = @plan.value else return []
  List.filled_by(plan.paths.size, at => (planned_for.participants.value[at], plan.paths[at]))
}

data Booking is Row { hearing_id: Int, interpreter_id: Int, time: Span }

// What the database compares private clients with, before it commits. Nobody is shown this.
data PartiesRead {
  typed: List<Text>,
  keys: List<Text>,
  readings: List<Text>,
  by_rarest_word: Map<Text, List<Text>>,
}

PartiesRead is Json { is_saved = true }

fn PartiesRead.new(notice: Notice, parties: PartyIndex) -> PartiesRead {
  PartiesRead {
    typed: notice.party_names(),
    keys: parties.keys.map(key => Text(key)),
    readings: parties.names.flat_map(name => name.saved_readings()),
    by_rarest_word: parties.readings_by_rarest_word(),
  }
}

// All that a hearing is planned from.
type Inputs { notice: Notice, hearing: Hearing, people: List<Interpreter> }

// Staffing and searching both read a hearing this way, so that a search foresees what staffing
// would do. People's hours are read for the hearing's own time, unless `other_times` are given.
fn read_inputs(
  edit tx: Tx,
  hearing_id: Int,
  now: Moment,
  amended_from: Notice? = none,
  other_times: List<Span>? = none,
) -> Inputs {
  stored = tx.find<Stored>(access.all_hearings(), hearing_id) else panic("the caller found it")
  court = courts.find(edit tx, stored.court_id) else panic("a hearing has a court")
  last_staffed = stored.last_staffed(amended_from else stored.notice)
  notice = take stored.notice
  hearing = pool.hearing(edit tx, notice, court.language, court.policy.value, now, last_staffed)
  during = other_times else [hearing.time_left()]
  people = pool.candidates(edit tx, hearing, hearing_id, during, notice.requested_interpreter)
  Inputs { notice, hearing, people }
}

// Replaces the hearing's plan and bookings, under its court's policy of today. It mustn't be over.
// If it has just been amended, its plan is still for the notice that it was `amended_from`.
pub fn staff(
  edit tx: Tx,
  hearing_id: Int,
  now: Moment,
  amended_from: Notice? = none,
) -> (Plan, Report) {
  // Whoever is booked was just read for this hearing, is free, and is no party's own interpreter.
  claim before book(_, id, time, left, ids) {
    id == hearing_id and any pool.candidates(_, asked, asked_id, during, _) returned people {
      asked_id == id
        and time == asked.time
        and during.has(left)
        and (every moment: Moment {
          rules.includes(left, moment) == rules.is_to_come(asked, moment)
        })
        and every booked in ids { rules.may_be_booked(asked, people, booked) }
    }
  }

  claim before pool.candidates(_, asked, _, _, _) {
    asked.now == now
      and any pool.hearing(_, _, _, _, _, _) returned described { identical(asked, described) }
  }

  claim if succeeds { book returned _ }

  Inputs { notice, hearing, people } = read_inputs(edit tx, hearing_id, now, amended_from)
  requested = notice.requested_interpreter
  (plan, report) = decide(hearing, people, requested)
  outcome = requested.map(id => requests.outcome(hearing, people, id, plan))
  tx.must_change("""
    update {access.all_hearings()}
    set policy = {AsText(hearing.policy)}, plan = {AsText(plan)}, report = {AsText(report)},
      status = {report.status()}, parties_read = {AsText(PartiesRead(notice, hearing.parties))},
      request_outcome = {outcome}
    where id = {hearing_id}
    """)

  book(edit tx, hearing_id, hearing.time, hearing.time_left(), plan.interpreter_ids().keys())
  (plan, report)
}

// Reads all that `staff` would, if the hearing were moved to any of these times.
pub fn prepare_search(edit tx: Tx, hearing_id: Int, tried: [Span], now: Moment) -> Search {
  Inputs { notice, hearing, people } =
    read_inputs(edit tx, hearing_id, now, other_times: spans.merged(tried))
  Search(hearing, people, notice.requested_interpreter, tried)
}

// privacy.stet proves that what this returns gives away no private client.
pub fn decide(hearing: Hearing, people: [Interpreter], requested: Int?) -> (Plan, Report) {
  plan = planner.plan(hearing, people, requested)
  report = Report(hearing, plan)
  (plan, report)
}

// Books people for what's `left` of a hearing's `time`. Whoever stays keeps the part of that time
// that they've already spent there.
fn book(edit tx: Tx, hearing_id: Int, time: Span, left: Span, ids: [Int]) {
  // If two hearings race for someone, the constraint on bookings would refuse the loser outright.
  // Writing that person's row first makes it a conflict, so the loser plans again without them.
  accounts = access.all_accounts()
  _ = tx.all<Int>("select id from {accounts} where id = any({ids}) order by id for no key update")
  tx.execute("update {accounts} set has_video = has_video where id = any({ids})")

  bookings = access.all_bookings()
  tx.execute(
    "delete from {bookings} where hearing_id = {hearing_id} and interpreter_id <> all({ids})"
  )
  rows = ids.map(id => Booking { hearing_id, interpreter_id: id, time: left })
  _ = tx.insert_all(bookings, rows, on_conflict: """
    (hearing_id, interpreter_id) do update set ends_at = excluded.ends_at,
      starts_at = greatest({time.starts_at}, least(booking.starts_at, excluded.starts_at))
    """)
}

data Planned is Row {
  id: Int,
  court_language: Text,
  notice: Notice,
  policy: AsText<Policy>,
  plan: AsText<Plan>,
}

// This is the only way to write an interpreter's records, so no change can skip the recheck.
pub fn change_records<R: Owned, E>(
  edit tx: Tx,
  profile: Profile,
  change: fn(edit Tx, access.Records) -> R fails E,
) -> R {
  claim if succeeds { recheck returned _ }
  claim before recheck(_, who) { who.id == profile.id and write_records returned _ }

  outcome = write_records(edit tx, profile, change)
  recheck(edit tx, profile)
  outcome
}

// This is a function so that a claim can name it.
fn write_records<R: Owned, E>(
  edit tx: Tx,
  profile: Profile,
  change: fn(edit Tx, access.Records) -> R fails E,
) -> R {
  change(edit tx, access.records_of(profile))
}

// Staffs afresh each hearing where this interpreter may no longer do their part.
fn recheck(edit tx: Tx, profile: Profile) {
  // No hearing that was found is skipped, and none is disturbed without need.
  claim if succeeds { hearings_ahead returned _ }
  claim if succeeds {
    after hearings_ahead(_, _) returned found {
      every each in found {
        Planned.may_keep(each) returned true or staff(_, each.id, _, _) returned _
      }
    }
  }

  claim before staff(_, id, moment, _) {
    last Planned.may_keep(each, judged, _) returned false and each.id == id and judged.now == moment
  }

  // Each is judged by its own notice and policy, and by this interpreter's records as they are now.
  claim before Planned.may_keep(each, judged, who) {
    (any pool.interpreter(_, _, asked) returned found {
      identical(asked, judged) and identical(who, found)
    })
      and any pool.hearing(_, notice, language, policy, _, _) returned described {
        identical(judged, described)
          and identical(notice, each.notice)
          and language == each.court_language
          and policy == each.policy.value
      }
  }

  claim before pool.hearing(_, _, _, _, moment, _) {
    any database.now(_) returned read_now { read_now == moment }
  }

  claim before pool.interpreter(_, given, _) {
    any pool.listing(_, asked, _) returned found {
      asked.id == profile.id and identical(given, found)
    }
  }

  ahead = hearings_ahead(edit tx, profile)
  if ahead.is_empty() { return }

  now = database.now(edit tx)
  listed = pool.listing(edit tx, profile, Set.of(ahead.flat_map(each => each.notice.party_names())))
  for planned in ahead {
    hearing =
      pool.hearing(edit tx, planned.notice, planned.court_language, planned.policy.value, now, [])
    person = pool.interpreter(edit tx, listed, hearing)
    if not planned.may_keep(hearing, person) { _ = staff(edit tx, planned.id, now) }
  }
}

fn hearings_ahead(edit tx: Tx, profile: Profile) -> List<Planned> {
  tx.all<Planned>("""
    select hearing.id, case_name, starts_at, ends_at, has_video, parties, participants, hearing.policy,
      requested_interpreter, plan, court.language as court_language
    from {access.hearings_ahead_of(profile)} join {access.courts()} on court.id = hearing.court_id
    order by hearing.starts_at
    """)
}

fn Planned.may_keep(self, hearing: Hearing, person: Interpreter) -> Bool {
  claim result == every link in rules.links_in(@plan.value) {
    if rules.works_on(link, person.id) { rules.may_interpret(hearing, person, link.direction()) }
  }

  allowed = eligibility.directions_for(hearing, person)
  @plan.value.links_of(person.id).all(link => allowed.has(link.direction()))
}
