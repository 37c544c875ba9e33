// The tables. `stet test` checks every statement in the program against them.
import server/db
import server/idempotency_sql

pub type Migrations {}

// At startup the server runs any of these that it hasn't run before. To change a table, add a step
// at the end, and never edit one that has run. For a rule that spans rows, such as a total, add a
// step from server/db_rules (`stet doc SQL-RULES.checked`).
pub Migrations is db.Schema {
  steps = [
    // Another app has another id, so neither starts on the other's database. Only change it if you
    // copy this project to begin a new app.
    db.app_id("40401514f669d32c"),
    idempotency_sql.create_table,
    db.step(
      "create_account",
      """
        create table account (
          id bigserial primary key,
          name text not null,
          role text not null,
          token_hash bytea unique);
        insert into account (name, role) values ('admin', 'admin')
        """,
    ),
    db.step(
      "create_language",
      """
        create table language (
          code text primary key,
          name text not null,
          is_signed boolean not null)
        """,
    ),
    db.step(
      "create_court",
      """
        create table court (
          id bigserial primary key,
          name text not null,
          language text not null references language,
          policy jsonb not null);
        alter table account
          add column court_id bigint references court,
          add constraint only_clerks_have_courts check ((role = 'clerk') = (court_id is not null))
        """,
    ),
  ]
}
