// The tables. Every statement in the program is checked against them.
import server/db
import server/db_rules
import server/idempotency_sql
import server/row

// The moment of the request. It stays the same all through a transaction, and it's what the rules
// below and every copy of the server go by. So a hearing can't end between a check and a booking.
pub fn now(edit tx: db.Tx) -> Moment { row.required(tx.one<Moment>("select now()")) }

pub type Migrations {}

// At startup the server runs any of these that it hasn't run before. To change a table, add a step
// at the end, and never edit one that has run.
pub Migrations is db.Schema {
  steps = [
    // Another app has another id, so neither starts on the other's database. Only change it if you
    // copy this project to begin a new app.
    db.app_id("40401514f669d32c"),
    idempotency_sql.create_table,
    db.step(
      "create_account",
      """
        create table account (
          id bigserial primary key,
          name text not null,
          role text not null,
          token_hash bytea unique);
        insert into account (name, role) values ('admin', 'admin')
        """,
    ),
    db.step(
      "create_language",
      """
        create table language (
          code text primary key,
          name text not null,
          is_signed boolean not null)
        """,
    ),
    db.step(
      "create_court",
      """
        create table court (
          id bigserial primary key,
          name text not null,
          language text not null references language,
          policy jsonb not null);
        alter table account
          add column court_id bigint references court,
          add constraint only_clerks_have_courts check ((role = 'clerk') = (court_id is not null))
        """,
    ),
    db.step(
      "create_listings",
      """
        alter table account add column has_video boolean not null default false;
        create table skill (
          id bigserial primary key,
          interpreter_id bigint not null references account,
          from_language text not null references language,
          to_language text not null references language,
          credential text not null,
          expires_at timestamptz,
          check (from_language <> to_language));
        create index skill_by_interpreter on skill (interpreter_id);
        create index skill_by_source on skill (from_language, to_language);
        create index skill_by_target on skill (to_language);
        create table availability (
          interpreter_id bigint not null references account,
          starts_at timestamptz not null,
          ends_at timestamptz not null,
          primary key (interpreter_id, starts_at),
          check (starts_at < ends_at))
        """,
    ),
    db.step(
      "create_earlier_work",
      """
        create table earlier_work (
          id bigserial primary key,
          interpreter_id bigint not null references account,
          party text not null,
          party_keys text[] not null,
          kind text not null);
        create index earlier_work_by_interpreter on earlier_work (interpreter_id, id)
        """,
    ),
    db.step(
      "create_hearing",
      """
        create table hearing (
          id bigserial primary key,
          court_id bigint not null references court,
          case_name text not null,
          starts_at timestamptz not null,
          ends_at timestamptz not null,
          has_video boolean not null,
          parties text[] not null,
          participants jsonb not null,
          -- The transaction that adds a hearing goes on to fill these in.
          policy jsonb not null default 'null',
          plan jsonb not null default 'null',
          report jsonb not null default 'null',
          status text not null default 'unserved',
          check (starts_at < ends_at));
        create index hearing_by_court on hearing (court_id, starts_at, id)
        """,
    ),
    db.step(
      "create_booking",
      """
        create table booking (
          hearing_id bigint not null references hearing on delete cascade,
          interpreter_id bigint not null references account,
          starts_at timestamptz not null,
          ends_at timestamptz not null,
          primary key (hearing_id, interpreter_id),
          -- The id is a range of one, since = would need the btree_gist extension.
          constraint one_hearing_at_a_time exclude using gist (
            int8range(interpreter_id, interpreter_id, '[]') with &&,
            tstzrange(starts_at, ends_at) with &&));
        create index booking_by_interpreter on booking (interpreter_id, ends_at);
        create index booking_by_end on booking (ends_at)
        """,
    ),
    // Postgres checks these rules before each commit. Earlier builds keep them too.
    db_rules.always(
      "booking_has_its_hearings_time",
      "booking",
      """
        exists (select 1 from hearing where hearing.id = booking.hearing_id
          and hearing.starts_at = booking.starts_at and hearing.ends_at = booking.ends_at)
        """,
    ).ignorable(),
    db_rules.always(
      "bookings_follow_the_plan",
      "hearing",
      """
        array(select interpreter_id from booking where booking.hearing_id = hearing.id order by 1)
          = array(select distinct planned::bigint from jsonb_array_elements(
              jsonb_path_query_array(hearing.plan, '$.**.interpreter')
                || jsonb_path_query_array(hearing.plan, '$.**.partners[*]')) planned order by 1)
        """,
    ).ignorable(),
    db_rules.always(
      "everyone_is_served_or_reported",
      "hearing",
      """
        jsonb_array_length(plan -> 'paths') = jsonb_array_length(participants)
          and jsonb_array_length(report -> 'unserved')
            = jsonb_array_length(jsonb_path_query_array(plan, '$.paths[*].* ? (@.kind == "missing")'))
          and status = case
            when report -> 'unserved' <> '[]' then 'unserved'
            when report -> 'missing_partners' <> '[]' or report -> 'doubled_up' <> '[]'
              then 'short_handed'
            else 'ready' end
        """,
    ).ignorable(),
    // SQL can't read a name, so it's saved as it was read. Older rows have null, or no readings.
    db.step(
      "add_party_readings",
      "alter table earlier_work add column party_readings text[] not null default '\{}'",
    ).ignorable(),
    db.step("add_parties_read", "alter table hearing add column parties_read jsonb").ignorable(),
    // An earlier build can't change the parties of a hearing that this one has staffed.
    db_rules.always(
      "every_party_was_read",
      "hearing",
      """
        parties_read is null or parties_read -> 'typed'
          = to_jsonb(parties) || jsonb_path_query_array(participants, '$[*] ? (@.role == "party").name')
        """,
    ),
    db_rules.on_insert("no_conflict_at_new_hearing", "hearing", nobody_booked_has_a_conflict),
    db_rules.on_update("no_conflict_at_changed_hearing", "hearing", nobody_booked_has_a_conflict),
    db_rules.on_insert("no_conflict_from_new_work", "earlier_work", work_is_for_no_party),
    db_rules.on_update("no_conflict_from_changed_work", "earlier_work", work_is_for_no_party),
    // Someone who joins a hearing late is booked from then until its end.
    db_rules.always(
      "booking_is_the_rest_of_its_hearing",
      "booking",
      """
        exists (select 1 from hearing where hearing.id = booking.hearing_id
          and hearing.starts_at <= booking.starts_at and hearing.ends_at = booking.ends_at)
        """,
    ).ignorable(),
    db_rules.on_insert("time_left_is_booked_at_new_booking", "booking", booking_has_the_time_left)
      .ignorable(),
    db_rules.on_update(
      "time_left_is_booked_at_changed_booking",
      "booking",
      booking_has_the_time_left,
    ).ignorable(),
    db_rules.on_update(
      "time_left_is_booked_at_changed_hearing",
      "hearing",
      """
        not exists (select 1 from booking where booking.hearing_id = new.id
          and booking.starts_at > greatest(new.starts_at, now()))
        """,
    ).ignorable(),
    db_rules.drop("booking_has_its_hearings_time").ignorable(),
    // An earlier build would staff a hearing without its request, so these aren't ignorable.
    db.step(
      "add_requested_interpreter",
      """
        alter table hearing
          add column requested_interpreter bigint references account,
          add column request_outcome text
        """,
    ),
    db_rules.always(
      "request_outcome_follows_bookings",
      "hearing",
      """
        (request_outcome is null) = (requested_interpreter is null)
          and (request_outcome is not distinct from 'booked') = exists (select 1 from booking
            where booking.hearing_id = hearing.id and booking.interpreter_id = hearing.requested_interpreter)
        """,
    ),
    // An earlier build would amend a hearing without raising this.
    db.step("add_revision", "alter table hearing add column revision bigint not null default 1"),
  ]
}

// This is part of the steps above, so never edit it. A booking may only leave out time that has
// passed, or `one_hearing_at_a_time` would miss someone who's wanted at two hearings.
const booking_has_the_time_left: Literal = """
  not exists (select 1 from hearing where hearing.id = new.hearing_id
    and new.starts_at > greatest(hearing.starts_at, now()))
  """

// These two are parts of the steps above, so never edit them. Together they say that nobody who's
// booked for a hearing that isn't over has a private client among its parties. Any change to who is
// booked also changes the hearing's plan. A rule that's `always` true couldn't read the clock.
//
// There may be 10,000 clients and 300 parties. So unless all of a client's words are among the
// parties', it's only compared with the parties whose rarest word it has.
const nobody_booked_has_a_conflict: Literal = """
  new.parties_read is null or not exists (
    with party as materialized (
      select saved.readings, saved.by_rarest_word, jsonb_object(saved.keys, saved.keys) as keys,
        jsonb_object(used.words, used.words) as words
      from hearing,
        jsonb_to_record(hearing.parties_read) saved (keys text[], readings text[], by_rarest_word jsonb),
        string_to_array(array_to_string(saved.readings, ' '), ' ') used (words)
      where hearing.id = new.id and hearing.ends_at > now())
    select 1 from party, booking join earlier_work work on work.interpreter_id = booking.interpreter_id
    where booking.hearing_id = new.id and work.kind = 'private'
      and (party.keys ?| work.party_keys or exists (
        select 1
        from unnest(work.party_readings) a (reading), string_to_array(a.reading, ' ') ours (words),
          unnest(case
            when party.words ?& ours.words then party.readings
            when party.by_rarest_word ?| ours.words then array(
              select jsonb_array_elements_text(party.by_rarest_word -> one.word)
              from unnest(ours.words) one (word))
            end) b (reading),
          string_to_array(b.reading, ' ') theirs (words)
        where case least(cardinality(ours.words), cardinality(theirs.words))
          when 0 then false
          when 1 then ours.words = theirs.words
          else ours.words @> theirs.words or ours.words <@ theirs.words end)))
  """

const work_is_for_no_party: Literal = """
  new.kind <> 'private' or not exists (
    select 1 from booking join hearing on hearing.id = booking.hearing_id,
      jsonb_to_record(hearing.parties_read) party (keys text[], readings text[])
    where booking.interpreter_id = new.interpreter_id and booking.ends_at > now()
      and (party.keys && new.party_keys or exists (
        select 1 from unnest(new.party_readings) a (reading), string_to_array(a.reading, ' ') ours (words),
          unnest(party.readings) b (reading), string_to_array(b.reading, ' ') theirs (words)
        where case least(cardinality(ours.words), cardinality(theirs.words))
          when 0 then false
          when 1 then ours.words = theirs.words
          else ours.words @> theirs.words or ours.words <@ theirs.words end)))
  """
