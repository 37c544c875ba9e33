// The tables. Every statement in the program is checked against them.
import server/db
import server/db_rules
import server/idempotency_sql

pub type Migrations {}

// At startup the server runs any of these that it hasn't run before. To change a table, add a step
// at the end, and never edit one that has run.
pub Migrations is db.Schema {
  steps = [
    // Another app has another id, so neither starts on the other's database. Only change it if you
    // copy this project to begin a new app.
    db.app_id("40401514f669d32c"),
    idempotency_sql.create_table,
    db.step(
      "create_account",
      """
        create table account (
          id bigserial primary key,
          name text not null,
          role text not null,
          token_hash bytea unique);
        insert into account (name, role) values ('admin', 'admin')
        """,
    ),
    db.step(
      "create_language",
      """
        create table language (
          code text primary key,
          name text not null,
          is_signed boolean not null)
        """,
    ),
    db.step(
      "create_court",
      """
        create table court (
          id bigserial primary key,
          name text not null,
          language text not null references language,
          policy jsonb not null);
        alter table account
          add column court_id bigint references court,
          add constraint only_clerks_have_courts check ((role = 'clerk') = (court_id is not null))
        """,
    ),
    db.step(
      "create_listings",
      """
        alter table account add column has_video boolean not null default false;
        create table skill (
          id bigserial primary key,
          interpreter_id bigint not null references account,
          from_language text not null references language,
          to_language text not null references language,
          credential text not null,
          expires_at timestamptz,
          check (from_language <> to_language));
        create index skill_by_interpreter on skill (interpreter_id);
        create index skill_by_source on skill (from_language, to_language);
        create index skill_by_target on skill (to_language);
        create table availability (
          interpreter_id bigint not null references account,
          starts_at timestamptz not null,
          ends_at timestamptz not null,
          primary key (interpreter_id, starts_at),
          check (starts_at < ends_at))
        """,
    ),
    db.step(
      "create_earlier_work",
      """
        create table earlier_work (
          id bigserial primary key,
          interpreter_id bigint not null references account,
          party text not null,
          party_keys text[] not null,
          kind text not null);
        create index earlier_work_by_interpreter on earlier_work (interpreter_id, id)
        """,
    ),
    db.step(
      "create_hearing",
      """
        create table hearing (
          id bigserial primary key,
          court_id bigint not null references court,
          case_name text not null,
          starts_at timestamptz not null,
          ends_at timestamptz not null,
          has_video boolean not null,
          parties text[] not null,
          participants jsonb not null,
          -- The transaction that adds a hearing goes on to fill these in.
          policy jsonb not null default 'null',
          plan jsonb not null default 'null',
          report jsonb not null default 'null',
          status text not null default 'unserved',
          check (starts_at < ends_at));
        create index hearing_by_court on hearing (court_id, starts_at, id)
        """,
    ),
    db.step(
      "create_booking",
      """
        create table booking (
          hearing_id bigint not null references hearing on delete cascade,
          interpreter_id bigint not null references account,
          starts_at timestamptz not null,
          ends_at timestamptz not null,
          primary key (hearing_id, interpreter_id),
          -- The id is a range of one, since = would need the btree_gist extension.
          constraint one_hearing_at_a_time exclude using gist (
            int8range(interpreter_id, interpreter_id, '[]') with &&,
            tstzrange(starts_at, ends_at) with &&));
        create index booking_by_interpreter on booking (interpreter_id, ends_at);
        create index booking_by_end on booking (ends_at)
        """,
    ),
    // Postgres checks these rules before each commit. Earlier builds keep them too.
    db_rules.always(
      "booking_has_its_hearings_time",
      "booking",
      """
        exists (select 1 from hearing where hearing.id = booking.hearing_id
          and hearing.starts_at = booking.starts_at and hearing.ends_at = booking.ends_at)
        """,
    ).ignorable(),
    db_rules.always(
      "bookings_follow_the_plan",
      "hearing",
      """
        array(select interpreter_id from booking where booking.hearing_id = hearing.id order by 1)
          = array(select distinct planned::bigint from jsonb_array_elements(
              jsonb_path_query_array(hearing.plan, '$.**.interpreter')
                || jsonb_path_query_array(hearing.plan, '$.**.partners[*]')) planned order by 1)
        """,
    ).ignorable(),
    db_rules.always(
      "everyone_is_served_or_reported",
      "hearing",
      """
        jsonb_array_length(plan -> 'paths') = jsonb_array_length(participants)
          and jsonb_array_length(report -> 'unserved')
            = jsonb_array_length(jsonb_path_query_array(plan, '$.paths[*].* ? (@.kind == "missing")'))
          and status = case
            when report -> 'unserved' <> '[]' then 'unserved'
            when report -> 'missing_partners' <> '[]' or report -> 'doubled_up' <> '[]'
              then 'short_handed'
            else 'ready' end
        """,
    ).ignorable(),
  ]
}
