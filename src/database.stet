// The tables, and the rules that the database enforces on them.
import server/db
import server/idempotency_sql

pub type Migrations {}

// At startup the server runs any of these that it hasn't run before. To change a table, add a step
// at the end, and never edit one that has run.
pub Migrations is db.Schema {
  steps = [
    db.app_id("732b283fe30ece27"),
    idempotency_sql.create_table,
    db.step(
      "create_team",
      "create table team (id bigserial primary key, name text not null unique)",
    ),
    db.step(
      "create_account",
      """
        create table account (
          id bigserial primary key,
          name text not null,
          role text not null check (role in ('generator', 'engineer', 'operator')),
          team_id bigint references team,
          token_hash bytea unique,
          constraint only_operators_have_no_team check ((role = 'operator') = (team_id is null)));
        insert into account (name, role) values ('admin', 'operator')
        """,
    ),
    db.step(
      "create_target",
      """
        create table target (
          id bigserial primary key,
          name text not null unique,
          ceiling bigint not null check (ceiling between 1 and 1000000000))
        """,
    ),
    db.step(
      "create_reservation",
      """
        create table reservation (
          id bigserial primary key,
          target_id bigint not null references target,
          team_id bigint not null references team,
          rate bigint not null check (rate between 1 and 1000000000),
          starts_at timestamptz not null,
          ends_at timestamptz not null check (ends_at >= starts_at));
        create index reservation_by_target on reservation (target_id, ends_at);
        create index reservation_by_team on reservation (team_id, id)
        """,
    ),
  ]
}
