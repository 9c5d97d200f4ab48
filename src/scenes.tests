// The helpers that scenes share. A scene runs the real server beside an empty database, on a
// simulated network and clock, and begins on 2027-03-01.
import json
import keys { FakeKeys }
import sql
import time { Date }
import unicode
import server/db { Schema }
import server/scenarios { Reply, TestClient, as_user }
import server/test_db
import ./by_hand { Fate, Rotation, date }
import ./credit { Requirement }
import ./database
import ./main

// ## The server and its database

const admin_token: Str = "the admin's token for tests"

// The test database accepts any client, so its password is empty.
pub fn fake_keys() -> FakeKeys {
  FakeKeys.with_keys([("DATABASE_URL", "".bytes), ("ADMIN_TOKEN", admin_token.bytes)])
}

pub fn with_server(scene: fn()) { test_db.run(main.main, database.Migrations.steps, scene) }

// How many of the migrations a database had run, at two points in the service's history.
pub const before_staff_keys = 12
pub const before_keys_ignored_dashes = 14

// Starts the server on an older database, which has these rows.
pub fn with_old_rows(steps_run: Size, rows: Sql, scene: fn()) {
  test_db.run(main.main, database.Migrations.steps[..steps_run], inserts: [rows], scene)
}

pub fn database_accepts(statement: sql.Statement) -> Bool {
  with db.Pool = db.new_pool(), db.Db = test_db.of_scene() {
    db.transaction(tx => tx.execute(statement)) catch _ { return false }
  }

  true
}

// ## Days
// Every helper counts days from today, which is 0. `date` writes one as a reply has it.

// The day of a calendar date.
pub fn on(text: Str) -> Int { day_number(text) - day_number(date(0)) }

fn day_number(text: Str) -> Int { Date.parse(text)?.day_number() else panic("it's a date") }

fn dated(first: Int, last: Int) -> json.Writer {
  json.object().put("first_day", date(first)).put("last_day", date(last))
}

// ## Replies

pub fn refusal(reply: Reply) -> Text { "{reply.status()} {reply.text_at("code")}" }

pub fn refused_field(reply: Reply) -> Text { "{reply.status()} {reply.text_at("field")}" }

// ## People

pub fn with_token(name: Str, token: Str) -> TestClient {
  as_user(name).with_header("authorization", "Bearer {token}")
}

pub fn office() -> TestClient { with_token("admin", admin_token) }

// An engineer who is signed in.
pub data User { id: Int, client: TestClient }

pub fn person_json(name: Str) -> Text {
  json.object().put("staff_number", "no. {name}").put("name", name).put("role", "engineer").finish()
}

pub fn add_engineer(name: Str) -> User {
  signed_in(office().post("/people", person_json(name)).int_at("id"), name)
}

pub fn add_numbered(staff_number: Str) -> Reply {
  person =
    json.object().put("staff_number", staff_number).put("name", "Ann").put("role", "engineer")
  office().post("/people", person.finish())
}

pub fn signed_in(id: Int, name: Str) -> User {
  User { id, client: with_token(name, office().post("/people/{id}/token", "").text_at("token")) }
}

pub fn add_chief(name: Str, vessels: [Int]) -> User {
  chief = add_engineer(name)
  for id in vessels {
    expect office().put("/vessels/{id}/chiefs/{chief.id}", "").status() == 204
  }

  chief
}

// ## Vessels

pub fn add_vessel(name: Str, kw: Int = 3000) -> Int {
  id = office().post("/vessels", json.object().put("name", name).finish()).int_at("id")
  expect set_power(id, on("2000-01-01"), kw).status() == 204
  id
}

pub fn set_power(vessel: Int, from: Int, kw: Int) -> Reply {
  office().put("/vessels/{vessel}/power/{date(from)}", json.object().put("kw", kw).finish())
}

pub fn stoppage_json(first: Int, last: Int, status: Str = "in_dock") -> Text {
  dated(first, last).put("status", status).finish()
}

pub fn stop(vessel: Int, first: Int, last: Int, status: Str = "in_dock") -> Reply {
  office().post("/vessels/{vessel}/stoppages", stoppage_json(first, last, status))
}

// ## Periods

// The fields that a period and a posting share.
pub fn aboard(vessel: Int, first: Int, last: Int, rank: Str = "third") -> json.Writer {
  dated(first, last).put("vessel_id", vessel).put("rank", rank)
}

pub fn User.submit(self, vessel: Int, first: Int, last: Int, rank: Str = "third") -> Reply {
  @client.post("/periods", aboard(vessel, first, last, rank).finish())
}

pub fn User.attest(self, period: Int) -> Reply { @client.post("/periods/{period}/attest", "") }

pub fn User.reject(self, period: Int) -> Reply { @client.post("/periods/{period}/reject", "") }

// Takes a pending period to that state, with the office's help if it's to be voided.
pub fn User.settle(self, period: Int, fate: Fate) {
  if fate is :attested | :voided { expect @attest(period).status() == 200 }
  if fate == :voided {
    expect office().post("/periods/{period}/void", "").status() == 200
  }

  if fate == :rejected { expect @reject(period).status() == 200 }
}

pub fn User.sign_off(self, vessel: Int, up_to_id: Int) -> Reply {
  @client.post("/vessels/{vessel}/attest", json.object().put("up_to_id", up_to_id).finish())
}

// ## Certificates

pub const in_all = Requirement {
  days: 100,
  min_rank: :third,
  full_power_kw: 3000,
  part_power_kw: 750,
  part_power_percent: 50,
  dock_percent: 100,
  dock_cap_days: 10,
}

pub const recently = Requirement { ..in_all, days: 30, window_days: 90 }
pub const a_year = Requirement { ..in_all, days: 360, dock_cap_days: 30, window_days: 1826 }

// It has no window, and no share for part power.
pub const a_month = Requirement { ..in_all, days: 30, part_power_kw: 0, part_power_percent: 0 }

pub fn certificate_json(requirements: [Requirement]) -> Text {
  json.object().put("name", "Second Engineer").put("requirements", requirements).finish()
}

pub fn add_certificate(requirements: [Requirement]) -> Int {
  office().post("/certificates", certificate_json(requirements)).int_at("id")
}

// ## A crew

// An engineer on a vessel, with a chief to attest for her and a certificate to work toward.
pub data Crew { ann: User, chief: User, vessel: Int, certificate: Int }

pub fn Crew.new(requirements: [Requirement], kw: Int = 3000) -> Crew {
  vessel = add_vessel("Tern", kw)
  Crew {
    ann: add_engineer("ann"),
    chief: add_chief("cy", [vessel]),
    vessel,
    certificate: add_certificate(requirements),
  }
}

// She has 300 of the 360 days that she needs, and the first of them drops out after day 1325.
pub fn crew_lacking_sixty() -> Crew {
  crew = Crew([a_year], kw: 4500)
  _ = crew.serve(-500, -201)
  crew
}

// She submits a period on her vessel, and it's taken to that state. Returns its id.
pub fn Crew.serve(self, first: Int, last: Int, rank: Str = "third", fate: Fate = :attested) -> Int {
  id = @ann.submit(@vessel, first, last, rank).int_at("id")
  @chief.settle(id, fate)
  id
}

// ## Her postings

// If `is_confirmed` is none, it's left out.
pub fn Crew.plan_json(
  self,
  first: Int,
  last: Int,
  is_confirmed: Bool?,
  vessel: Int? = none,
) -> Text {
  plan = aboard(vessel else @vessel, first, last).put("engineer_id", @ann.id)
  said = is_confirmed else return plan.finish()
  plan.put("is_confirmed", said).finish()
}

pub fn Crew.plan(
  self,
  first: Int,
  last: Int,
  is_confirmed: Bool? = false,
  vessel: Int? = none,
) -> Reply {
  office().post("/postings", @plan_json(first, last, is_confirmed, vessel))
}

pub fn Crew.add_option(self, first: Int, last: Int) -> Int { @plan(first, last).int_at("id") }

pub fn Crew.add_confirmed(self, first: Int, last: Int) -> Int {
  @plan(first, last, true).int_at("id")
}

pub fn Crew.move(self, id: Int, first: Int, last: Int, is_confirmed: Bool? = none) -> Reply {
  office().put("/postings/{id}", @plan_json(first, last, is_confirmed))
}

pub fn ids_json(ids: [Int]) -> Text { json.object().put("posting_ids", ids).finish() }

pub fn confirm_all(ids: [Int]) -> Reply { office().post("/postings/confirm", ids_json(ids)) }

pub fn confirmed_ids() -> List<Int> {
  listed = office().get("/postings")
  List
    .filled_by(listed.int_at("items.size"), at => "items.{at}")
    .filter(path => listed.json_at("{path}.is_confirmed") == "true")
    .map(path => listed.int_at("{path}.id"))
}

// ## Her progress

pub fn Crew.path(self) -> Text { "/certificates/{@certificate}/progress/{@ann.id}" }

pub fn Crew.progress(self) -> Reply { @ann.client.get(@path()) }

pub fn Crew.lacking(self) -> Text { @progress().json_at("requirements.0.lacking_days") }

pub fn Crew.stretches(self) -> List<Text> {
  shown = @ann.client.get("{@path()}/stretches/1")
  List.filled_by(shown.int_at("stretches.size"), i => {
    words = ["first_day", "last_day", "counts", "reason"].map(
      name => shown.text_at("stretches.{i}.{name}")
    )
    "{words.join(" ")} {shown.json_at("stretches.{i}.counted_days")}"
  })
}

pub fn Crew.forecast(self, field: Str) -> Text { @progress().json_at("forecast.{field}") }

// Returns an outcome's posting, its first ready day and its last.
pub fn Crew.outcome(self, path: Str = "forecast.soonest") -> Text {
  shown = @progress()
  ["posting_id", "ready_on", "ready_until"]
    .map(name => shown.json_at("{path}.{name}").replace(`"`, ""))
    .join(" ")
}

pub fn Crew.ask_rotation(self, query: Str = "") -> Reply {
  @ann.client.get("{@path()}/rotation{query}")
}

pub fn Crew.rotation(self, leave_days: Int = 0) -> Text {
  @ask_rotation(if leave_days == 0 { copy "" } else { "?leave_days={leave_days}" }).body
}

// The reply for a rotation that makes her ready, and has one requirement.
pub fn ready(ids: [Int], first: Int, last: Int?) -> Rotation {
  Rotation { posting_ids: ids, closest_on: first, lacking: [0], ready_on: first, ready_until: last }
}

// The reply for one that leaves her lacking.
pub fn short(ids: [Int], closest_on: Int, lacking_days: [Int]) -> Rotation {
  Rotation { posting_ids: ids, closest_on, lacking: lacking_days.map(days => days * 100) }
}

// ## Unicode

// These come from Unicode's tables, and not from the lists in the database's `staff_key`.
pub fn chars_with(property: Str) -> List<Char> {
  ranges = unicode.property_ranges(property) else panic("Unicode has that property")
  var chars = List<Char>()
  for at in 0..ranges.size by 2 {
    for code in ranges[at]..=ranges[at + 1] { chars.push(char_at(code)) }
  }

  chars
}

pub fn char_at(code: Int) -> Char { Char.of(u32(code)) else panic("it isn't a surrogate") }

pub const ignorables: List<Char> = chars_with("Default_Ignorable_Code_Point")
