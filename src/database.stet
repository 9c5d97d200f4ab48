// The tables. The rules that they keep hold for every route, and for every copy of the server.
import server/db
import server/idempotency_sql

pub type Migrations {}

// At startup the server runs any of these that it hasn't run before. To change a table, add a step
// at the end, and never edit one that has run.
pub Migrations is db.Schema {
  steps = [
    // Another app has another id, so neither starts on the other's database.
    db.app_id("9cf4b87742354cf3"),
    idempotency_sql.create_table,
    db.step(
      "create_person",
      """
        create table person (
          id bigserial primary key,
          staff_number text not null unique,
          name text not null,
          role text not null check (role in ('engineer', 'office')),
          token_hash bytea unique);
        insert into person (staff_number, name, role) values ('admin', 'admin', 'office')
        """,
    ),
    db.step(
      "create_vessel",
      """
        create table vessel (id bigserial primary key, name text not null);
        create table rating (
          vessel_id bigint not null references vessel,
          from_day date not null,
          kw integer not null check (kw >= 0),
          primary key (vessel_id, from_day));
        create table stoppage (
          id bigserial primary key,
          vessel_id bigint not null references vessel,
          status text not null check (status in ('in_dock', 'laid_up')),
          first_day date not null,
          last_day date not null check (last_day >= first_day),
          constraint one_status_a_day exclude using gist (
            int8range(vessel_id, vessel_id, '[]') with &&,
            daterange(first_day, last_day, '[]') with &&));
        create index stoppage_by_vessel on stoppage (vessel_id, first_day)
        """,
    ),
    db.step(
      "create_period",
      """
        create table period (
          id bigserial primary key,
          engineer_id bigint not null references person,
          vessel_id bigint not null references vessel,
          rank text not null,
          first_day date not null,
          last_day date not null check (last_day >= first_day),
          state text not null default 'pending'
            check (state in ('pending', 'attested', 'rejected', 'voided')));
        create index period_by_engineer on period (engineer_id, id);
        create index period_by_vessel on period (vessel_id, id)
        """,
    ),
  ]
}
