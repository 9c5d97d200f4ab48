// The tables. The rules that they keep hold for every route, and for every copy of the server.
import server/db
import server/idempotency_sql

pub type Migrations {}

// At startup the server runs any of these that it hasn't run before. To change a table, add a step
// at the end, and never edit one that has run.
pub Migrations is db.Schema {
  steps = [
    // Another app has another id, so neither starts on the other's database.
    db.app_id("9cf4b87742354cf3"),
    idempotency_sql.create_table,
    db.step(
      "create_person",
      """
        create table person (
          id bigserial primary key,
          staff_number text not null unique,
          name text not null,
          role text not null check (role in ('engineer', 'office')),
          token_hash bytea unique);
        insert into person (staff_number, name, role) values ('admin', 'admin', 'office')
        """,
    ),
  ]
}
