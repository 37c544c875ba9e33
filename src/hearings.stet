// Clerks schedule hearings, and see who will interpret at them.
import error
import format { Flat }
import json { AsText, Json }
import sql { Row }
import server/db { Page, Tx }
import server/http { Created }
import server/owned
import server/row
import server/slots
import server/verbs { Verbs }
import ./access { Clerk }
import ./database
import ./fields
import ./languages
import ./notices { Notice }
import ./plans { Path, Plan }
import ./policy { Policy }
import ./reports { Report, Status }
import ./requests { Outcome }
import ./spans { Span }
import ./staffing
import ./time_search { Found }
import ./times { Item }

pub fn add_routes(edit router: http.Router<Text>) {
  router.change_then("POST /hearings", schedule, show_created)
  router.query("GET /hearings", list_hearings)
  router.query("GET /hearings/:id", show)
  router.change_then("PUT /hearings/:id", amend, view)
  router.change_then("POST /hearings/:id/staffing", staff_again, view)
  router.change_then("POST /hearings/:id/move", move, view)
  router.change("DELETE /hearings/:id", cancel)

  // With a time limit of their own, searches don't count toward the other requests' limit at once.
  router.with(http.Options { time_limit: 30s }, group => {
    group.read("POST /hearings/:id/times", find_times)
  })
}

// A change keeps only the hearing's id, so that a retry is shown the hearing as it is by then.
type Saved = http.Noted<db.NoNote, Int>

fn saved(id: Int) -> Saved { http.Noted { note: (), reply: id } }

fn check_time(time: Span, now: Moment) {
  if time.ends_at <= now { fail fields.invalid("time", "is already over") }
}

fn check_notice(edit tx: Tx, notice: Notice, now: Moment) {
  languages.check_known(edit tx, "participants", notice.languages())
  check_time(notice.time, now)

  // With no party, nobody would be checked for a conflict.
  if notice.party_names().is_empty() { fail fields.invalid("parties", "must name a party") }
  for name in notice.party_names() { fields.check_party_name("parties", name) }

  if notice.requested_interpreter is some(id) and not access.is_interpreter(edit tx, id) {
    fail fields.invalid("requested_interpreter", "names no interpreter")
  }
}

fn schedule(clerk: Clerk, edit tx: Tx, notice: Notice) -> Saved {
  now = database.now(edit tx)
  check_notice(edit tx, notice, now)
  id = row.required(tx.execute_one<Int>("""
    insert into {access.hearings_of(clerk)}
      (court_id, case_name, starts_at, ends_at, has_video, parties, participants, requested_interpreter)
    values ({clerk.court_id}, {notice.case_name}, {notice.time.starts_at}, {notice.time.ends_at},
      {notice.has_video}, {notice.parties}::text[], {notice.participants}, {notice.requested_interpreter})
    returning id
    """))

  _ = staffing.staff(edit tx, id, now)
  saved(id)
}

data Editable is Row { id: Int, revision: Int, notice: Notice }

// Once a hearing is over, it's the record of who was booked.
fn find_unfinished(clerk: Clerk, edit tx: Tx, id: Int, now: Moment) -> Editable {
  found = error.found(tx.find<Editable>(access.hearings_of(clerk), id))
  if found.notice.time.ends_at <= now {
    fail error.conflict("That hearing is over.", code: "hearing_over")
  }

  found
}

// Two of these that race both write the revision, so the loser is run again, and sees the winner's.
fn revise(clerk: Clerk, edit tx: Tx, before: Editable, notice: Notice) {
  after = Editable { id: before.id, revision: before.revision + 1, notice }
  tx.save(access.hearings_of(clerk), before, after)
}

// `revision` is that of the copy that the clerk worked from.
data Amendment is Json { notice: Flat<Notice>, revision: Int? = none }

fn amend(clerk: Clerk, edit tx: Tx, id: Int, amendment: Amendment) -> Saved {
  // The database wouldn't notice a plan that was made for other languages, or for video.
  claim if succeeds { staffing.staff(_, id, _, _) returned _ }
  claim before staffing.staff(_, _, _, _) { Tx.save returned _ }

  // Nothing is saved over a revision that the clerk hasn't seen.
  claim before Tx.save(_, _, _, _) {
    any find_unfinished(_, _, found_id, _) returned found {
      found_id == id and (amendment.revision is none or amendment.revision == found.revision)
    }
  }

  now = database.now(edit tx)
  before = find_unfinished(clerk, edit tx, id, now)
  check_notice(edit tx, amendment.notice.value, now)
  if amendment.revision is some(seen) and seen != before.revision {
    fail error.conflict("That isn't the hearing's current revision.", code: "hearing_changed")
  }

  revise(clerk, edit tx, before, amendment.notice.value)
  _ = staffing.staff(edit tx, id, now, amended_from: before.notice)
  saved(id)
}

type Windows = List<Span> where 1 <= it.size <= 100, "must list 1 to 100 spans"
type Minutes = Int where 1 <= it <= 1440
type Limit = Int where 1 <= it <= 20

data Wanted is Json { windows: Windows, minutes: Minutes? = none, limit: Limit = 5 }

fn find_times(clerk: Clerk, request: http.Request, id: Int, wanted: Wanted) -> Found {
  windows = spans.merged(wanted.windows)
  if windows.sum(window => window.length()) > 200h {
    fail fields.invalid("windows", "must total at most 200 hours")
  }

  // A search can take seconds, and mustn't crowd out anyone else. So only a few of them hold
  // connections, and it's then run off the cores that serve requests.
  take_turn("searches by {clerk.id}", at_once: 2, () => {
    search = take_turn("searches that are reading", at_once: 4, () => {
      db.snapshot(tx => {
        now = database.now(edit tx)
        own_length = find_unfinished(clerk, edit tx, id, now).notice.time.length()
        length = wanted.minutes.map(minutes => 1m * minutes) else own_length
        staffing.prepare_search(edit tx, id, times.within(windows, length, now), now)
      })
    })

    request.compute(() => search.run(wanted.limit))
  })
}

// The request's own time limit ends the wait.
fn take_turn<R, E>(queue: Str, at_once: Int, work: fn() -> R fails E) -> R {
  slots.run_when_free(queue, () => at_once, forever, work)
    else fail error.unavailable("no turn came")
}

// A refusal rolls the transaction back, so the hearing keeps its time and its bookings.
fn move(clerk: Clerk, edit tx: Tx, id: Int, asked: Item) -> Saved {
  claim if succeeds {
    any staffing.staff(_, staffed_id, _, _) returned got {
      staffed_id == id and asked.is_met_by(got.0, got.1)
    }
  }

  claim before staffing.staff(_, _, _, _) { Tx.save returned _ }

  now = database.now(edit tx)
  before = find_unfinished(clerk, edit tx, id, now)
  check_time(asked.time, now)
  revise(clerk, edit tx, before, Notice { ..before.notice, time: asked.time })
  (plan, report) = staffing.staff(edit tx, id, now)
  if not asked.is_met_by(plan, report) {
    fail error.conflict(
      "The hearing can't be served as asked at that time.",
      code: "time_unavailable",
    )
  }

  saved(id)
}

fn staff_again(clerk: Clerk, edit tx: Tx, id: Int) -> Saved {
  now = database.now(edit tx)
  _ = find_unfinished(clerk, edit tx, id, now)
  _ = staffing.staff(edit tx, id, now)
  saved(id)
}

// Its bookings are deleted with it.
fn cancel(clerk: Clerk, edit tx: Tx, id: Int) {
  now = database.now(edit tx)
  tx.delete(access.hearings_of(clerk), find_unfinished(clerk, edit tx, id, now))
}

data Summary is Json, Row { id: Int, status: Status, case_name: Text, time: Span }
data Filter is http.Query { status: List<Status> = [], ends_after: Moment? = none }

fn list_hearings(
  clerk: Clerk,
  edit tx: Tx,
  filter: Filter,
  paging: owned.Wanted<100>,
) -> Page<Summary> {
  var rows = access.hearings_of(clerk)
  if not filter.status.is_empty() { rows = rows.where("status = any({filter.status})") }
  if filter.ends_after is some(moment) { rows = rows.where("ends_at > {moment}") }
  tx.page<Summary>(rows, "starts_at, id", paging.page())
}

data Staffed is Row {
  id: Int,
  revision: Int,
  notice: Notice,
  policy: AsText<Policy>,
  plan: AsText<Plan>,
  report: AsText<Report>,
  status: Status,
  request_outcome: Outcome?,
}

data NamedPaths { name: Text, speak: Path, understand: Path }
data Person is Row { id: Int, name: Text }

data View is Json {
  id: Int,
  revision: Int,
  status: Status,
  notice: Flat<Notice>,
  request_outcome: Outcome?,
  policy: Policy,
  interpreters: List<Person>,
  paths: List<NamedPaths>,
  report: Report,
}

fn view(clerk: Clerk, edit tx: Tx, id: Int) -> View? {
  found = try tx.find<Staffed>(access.hearings_of(clerk), id)
  (plan, attendees) = (found.plan.value, found.notice.participants.value)
  View {
    id,
    revision: found.revision,
    status: found.status,
    notice: Flat(found.notice),
    request_outcome: found.request_outcome,
    policy: found.policy.value,
    interpreters: tx.all<Person>("select id, name from {access.booked_by(clerk, id)} order by id"),
    paths: List.filled_by(attendees.size, at => {
      paths = plan.paths[at]
      NamedPaths { name: attendees[at].name, speak: paths.speak, understand: paths.understand }
    }),
    report: found.report.value,
  }
}

fn show(clerk: Clerk, edit tx: Tx, id: Int) -> View { error.found(view(clerk, edit tx, id)) }

fn show_created(clerk: Clerk, edit tx: Tx, id: Int) -> Created<View>? {
  Created(try view(clerk, edit tx, id))
}
