// The tables. The rules that they keep hold for every route, and for every copy of the server.
import server/db
import server/db_group
import server/db_rules
import server/idempotency_sql

pub type Migrations {}

// At startup the server runs any of these that it hasn't run before. To change a table, add a step
// at the end, and never edit one that has run.
pub Migrations is db.Schema {
  steps = [
    // Another app has another id, so neither starts on the other's database.
    db.app_id("9cf4b87742354cf3"),
    idempotency_sql.create_table,
    db.step(
      "create_person",
      """
        create table person (
          id bigserial primary key,
          staff_number text not null unique,
          name text not null,
          role text not null check (role in ('engineer', 'office')),
          token_hash bytea unique);
        insert into person (staff_number, name, role) values ('admin', 'admin', 'office')
        """,
    ),
    db.step(
      "create_vessel",
      """
        create table vessel (id bigserial primary key, name text not null);
        create table rating (
          vessel_id bigint not null references vessel,
          from_day date not null,
          kw integer not null check (kw >= 0),
          primary key (vessel_id, from_day));
        create table stoppage (
          id bigserial primary key,
          vessel_id bigint not null references vessel,
          status text not null check (status in ('in_dock', 'laid_up')),
          first_day date not null,
          last_day date not null check (last_day >= first_day),
          constraint one_status_a_day exclude using gist (
            int8range(vessel_id, vessel_id, '[]') with &&,
            daterange(first_day, last_day, '[]') with &&));
        create index stoppage_by_vessel on stoppage (vessel_id, first_day)
        """,
    ),
    db.step(
      "create_period",
      """
        create table period (
          id bigserial primary key,
          engineer_id bigint not null references person,
          vessel_id bigint not null references vessel,
          rank text not null,
          first_day date not null,
          last_day date not null check (last_day >= first_day),
          state text not null default 'pending'
            check (state in ('pending', 'attested', 'rejected', 'voided')));
        create index period_by_engineer on period (engineer_id, id);
        create index period_by_vessel on period (vessel_id, id)
        """,
    ),
    db.step(
      "add_attestation",
      """
        create table chief (
          vessel_id bigint not null references vessel,
          chief_id bigint not null references person,
          primary key (vessel_id, chief_id));
        create index chief_by_person on chief (chief_id);
        alter table period
          add decided_by bigint references person,
          add decided_at timestamptz,
          add voided_by bigint references person,
          add voided_at timestamptz,
          add constraint not_own_service check (decided_by <> engineer_id),
          add constraint decided_by_someone check ((state = 'pending') = (decided_by is null))
        """,
    ),
    db_rules.on_insert("period_begins_pending", "period", "new.state = 'pending'"),
    db_rules.on_update(
      "period_is_decided_once_by_a_chief",
      "period",
      """
        (new.engineer_id, new.vessel_id, new.rank, new.first_day, new.last_day)
          = (old.engineer_id, old.vessel_id, old.rank, old.first_day, old.last_day)
        and (old.state = 'pending' and new.state in ('attested', 'rejected') and exists (
            select 1 from chief where vessel_id = new.vessel_id and chief_id = new.decided_by)
          or old.state = 'attested' and new.state = 'voided' and new.decided_by = old.decided_by)
        """,
    ),
    db_rules.on_delete("decided_period_is_kept", "period", "old.state = 'pending'"),
    db.step(
      "create_certificate",
      """
        create table certificate (id bigserial primary key, name text not null);
        create table requirement (
          certificate_id bigint not null references certificate on delete cascade,
          number integer not null,
          days integer not null,
          min_rank text not null,
          full_power_kw integer not null,
          part_power_kw integer not null,
          part_power_percent integer not null,
          dock_percent integer not null,
          dock_cap_days integer not null,
          window_days integer,
          primary key (certificate_id, number))
        """,
    ),
    db.step(
      "create_posting",
      """
        create table posting (
          id bigserial primary key,
          engineer_id bigint not null references person,
          vessel_id bigint not null references vessel,
          rank text not null,
          first_day date not null,
          last_day date not null check (last_day >= first_day),
          is_confirmed boolean not null,
          constraint one_confirmed_a_day exclude using gist (
            int8range(engineer_id, engineer_id, '[]') with &&,
            daterange(first_day, last_day, '[]') with &&) where (is_confirmed));
        create index posting_by_engineer on posting (engineer_id, id)
        """,
    ),
    db_group.create_table,
    // A number's key leaves out case, extra spaces, invisible characters and how an accent is
    // typed. Accounts that already repeat an earlier one's are marked, so that the server starts.
    db.step(
      "one_account_for_each_staff_number",
      """
        create function staff_key(number text) returns text language sql immutable
          return lower(btrim(regexp_replace(
            regexp_replace(normalize(number, nfkc), '[\\u00ad\\u200b-\\u200f\\u2060\\ufeff]', '', 'g'),
            '[[:space:]]+', ' ', 'g')));
        alter table person add is_second_account boolean not null default false;
        update person set is_second_account = true
          where id not in (select min(id) from person group by staff_key(staff_number));
        create unique index person_by_staff_key on person (staff_key(staff_number))
          where not is_second_account
        """,
    ),
    // So changing ADMIN_TOKEN ends every way of signing in as the admin.
    db.step(
      "admin_has_no_stored_token",
      """
        update person set token_hash = null where id = 1;
        alter table person add constraint only_admin_token check (id <> 1 or token_hash is null)
        """,
    ),
    // The key also leaves out all that Unicode 17 calls default-ignorable, and has a hyphen for
    // each dash. The invisible ones go first, since one can stand between a letter and its accent.
    // It's normalized again once it's in lower case, where more letters can take an accent in.
    db.step(
      "staff_key_ignores_invisibles_and_dashes",
      """
        drop index person_by_staff_key;
        create or replace function staff_key(number text) returns text language sql immutable
          return regexp_replace(
            normalize(lower(btrim(regexp_replace(
              normalize(regexp_replace(number,
                '[\\u00ad\\u034f\\u061c\\u115f\\u1160\\u17b4\\u17b5\\u180b-\\u180f\\u200b-\\u200f'
                  '\\u202a-\\u202e\\u2060-\\u206f\\u3164\\ufe00-\\ufe0f\\ufeff\\uffa0\\ufff0-\\ufff8'
                  '\\U0001bca0-\\U0001bca3\\U0001d173-\\U0001d17a\\U000e0000-\\U000e0fff]',
                '', 'g'), nfkc),
              '[[:space:]]+', ' ', 'g'))), nfkc),
            '[\\u058a\\u05be\\u1400\\u1806\\u2010-\\u2015\\u2212\\u2e17\\u2e1a\\u2e3a\\u2e3b\\u2e40\\u2e5d'
              '\\u301c\\u3030\\u30a0\\ufe31\\ufe32\\ufe58\\ufe63\\uff0d\\U00010d6e\\U00010ead]',
            '-', 'g');
        update person set is_second_account = true where id in (
          select unnest((array_agg(id order by id))[2:]) from person
          where not is_second_account group by staff_key(staff_number));
        create unique index person_by_staff_key on person (staff_key(staff_number))
          where not is_second_account
        """,
    ),
    db.step(
      "create_turn",
      "create table turn (table_name text, owner_id bigint, primary key (table_name, owner_id))",
    ),
  ]
}
