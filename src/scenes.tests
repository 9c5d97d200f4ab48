// The helpers that scenes share. A scene runs the real server beside an empty database, on a
// simulated network and clock, and begins on 2027-03-01.
import json
import keys { FakeKeys }
import sql
import unicode
import server/db { Schema }
import server/scenarios { Reply, TestClient, as_user }
import server/test_db
import ./by_hand { Rotation, date }
import ./credit { Requirement }
import ./database
import ./main

// ## The server and its database

const admin_token: Str = "the admin's token for tests"

// The test database accepts any client, so its password is empty.
pub fn fake_keys() -> FakeKeys {
  FakeKeys.with_keys([("DATABASE_URL", "".bytes), ("ADMIN_TOKEN", admin_token.bytes)])
}

pub fn with_server(scene: fn()) { test_db.run(main.main, database.Migrations.steps, scene) }

// How many of the migrations a database had run, at two points in the service's history.
pub const before_staff_keys = 12
pub const before_keys_ignored_dashes = 14

// Starts the server on an older database, which has these rows.
pub fn with_old_rows(steps_run: Size, rows: Sql, scene: fn()) {
  test_db.run(main.main, database.Migrations.steps[..steps_run], inserts: [rows], scene)
}

pub fn database_accepts(statement: sql.Statement) -> Bool {
  with db.Pool = db.new_pool(), db.Db = test_db.of_scene() {
    db.transaction(tx => tx.execute(statement)) catch _ { return false }
  }

  true
}

// ## Replies

pub fn refusal(reply: Reply) -> Text { "{reply.status()} {reply.text_at("code")}" }

pub fn refused_field(reply: Reply) -> Text { "{reply.status()} {reply.text_at("field")}" }

// ## People

pub fn with_token(name: Str, token: Str) -> TestClient {
  as_user(name).with_header("authorization", "Bearer {token}")
}

pub fn office() -> TestClient { with_token("admin", admin_token) }

pub data Engineer { id: Int, client: TestClient }

pub fn person_json(name: Str) -> Text {
  json.object().put("staff_number", "no. {name}").put("name", name).put("role", "engineer").finish()
}

pub fn add_engineer(name: Str) -> Engineer {
  signed_in(office().post("/people", person_json(name)).int_at("id"), name)
}

pub fn add_numbered(staff_number: Str) -> Reply {
  person =
    json.object().put("staff_number", staff_number).put("name", "Ann").put("role", "engineer")
  office().post("/people", person.finish())
}

pub fn signed_in(id: Int, name: Str) -> Engineer {
  Engineer {
    id,
    client: with_token(name, office().post("/people/{id}/token", "").text_at("token")),
  }
}

pub fn add_chief(name: Str, vessels: [Int]) -> Engineer {
  chief = add_engineer(name)
  for id in vessels {
    expect office().put("/vessels/{id}/chiefs/{chief.id}", "").status() == 204
  }

  chief
}

// ## Vessels

pub fn add_vessel(name: Str, kw: Int = 3000) -> Int {
  id = office().post("/vessels", json.object().put("name", name).finish()).int_at("id")
  expect set_power(id, "2000-01-01", kw).status() == 204
  id
}

pub fn set_power(vessel: Int, from_day: Str, kw: Int) -> Reply {
  office().put("/vessels/{vessel}/power/{from_day}", json.object().put("kw", kw).finish())
}

pub fn stoppage_json(first_day: Str, last_day: Str, status: Str = "in_dock") -> Text {
  json.object().put("status", status).put("first_day", first_day).put("last_day", last_day).finish()
}

pub fn stop(vessel: Int, first_day: Str, last_day: Str, status: Str = "in_dock") -> Reply {
  office().post("/vessels/{vessel}/stoppages", stoppage_json(first_day, last_day, status))
}

// ## Periods

pub fn aboard(vessel: Int, first_day: Str, last_day: Str, rank: Str = "third") -> json.Writer {
  json.object()
    .put("vessel_id", vessel)
    .put("rank", rank)
    .put("first_day", first_day)
    .put("last_day", last_day)
}

pub fn Engineer.submit(
  self,
  vessel: Int,
  first_day: Str,
  last_day: Str,
  rank: Str = "third",
) -> Reply {
  @client.post("/periods", aboard(vessel, first_day, last_day, rank).finish())
}

pub fn Engineer.submit_days(self, vessel: Int, first: Int, last: Int) -> Int {
  @submit(vessel, date(first), date(last)).int_at("id")
}

pub fn Engineer.attest(self, period: Int) -> Reply { @client.post("/periods/{period}/attest", "") }

pub fn Engineer.reject(self, period: Int) -> Reply { @client.post("/periods/{period}/reject", "") }

// Takes a pending period to that state, with the office's help if it's to be voided.
pub fn Engineer.settle(self, period: Int, fate: by_hand.Fate) {
  if fate is :attested | :voided { expect @attest(period).status() == 200 }
  if fate == :voided {
    expect office().post("/periods/{period}/void", "").status() == 200
  }

  if fate == :rejected { expect @reject(period).status() == 200 }
}

pub fn Engineer.sign_off(self, vessel: Int, up_to_id: Int) -> Reply {
  @client.post("/vessels/{vessel}/attest", json.object().put("up_to_id", up_to_id).finish())
}

// ## Certificates

pub const in_all = Requirement {
  days: 100,
  min_rank: :third,
  full_power_kw: 3000,
  part_power_kw: 750,
  part_power_percent: 50,
  dock_percent: 100,
  dock_cap_days: 10,
}

pub const recently = Requirement { ..in_all, days: 30, window_days: 90 }

pub const a_year = Requirement { ..in_all, days: 360, dock_cap_days: 30, window_days: 1826 }

pub fn certificate_json(requirements: [Requirement]) -> Text {
  json.object().put("name", "Second Engineer").put("requirements", requirements).finish()
}

pub fn add_certificate(requirements: [Requirement]) -> Int {
  office().post("/certificates", certificate_json(requirements)).int_at("id")
}

// ## A crew

// An engineer on a vessel of full power, with a chief to attest for her.
pub data Crew { ann: Engineer, chief: Engineer, vessel: Int, certificate: Int }

pub fn Crew.new(requirements: [Requirement]) -> Crew {
  vessel = add_vessel("Tern")
  Crew {
    ann: add_engineer("ann"),
    chief: add_chief("cy", [vessel]),
    vessel,
    certificate: add_certificate(requirements),
  }
}

// She has no service yet, and her vessel has 4,500 kW.
pub fn new_crew() -> Crew {
  crew = Crew([a_year])
  expect set_power(crew.vessel, "2000-01-01", 4500).status() == 204
  crew
}

// She has 300 of the 360 days that she needs, and the first of them drops out after day 1325.
pub fn crew_lacking_sixty() -> Crew {
  crew = Crew([
    Requirement {
      days: 360,
      min_rank: :third,
      full_power_kw: 3000,
      dock_percent: 100,
      dock_cap_days: 30,
      window_days: 1826,
    },
  ])
  expect set_power(crew.vessel, "2000-01-01", 4500).status() == 204
  _ = crew.serve(date(-500), date(-201))
  crew
}

pub fn Crew.submit(self, first: Int, last: Int) -> Int {
  @ann.submit(@vessel, date(first), date(last)).int_at("id")
}

pub fn Crew.serve(self, first_day: Str, last_day: Str, rank: Str = "third") -> Int {
  id = @ann.submit(@vessel, first_day, last_day, rank).int_at("id")
  expect @chief.attest(id).status() == 200
  id
}

// ## Her postings

pub fn Crew.plan_json(
  self,
  first_day: Str,
  last_day: Str,
  is_confirmed: Bool = false,
  vessel: Int? = none,
) -> Text {
  aboard(vessel else @vessel, first_day, last_day)
    .put("engineer_id", @ann.id)
    .put("is_confirmed", is_confirmed)
    .finish()
}

// With none, is_confirmed is left out.
pub fn Crew.days_json(self, first: Int, last: Int, is_confirmed: Bool? = none) -> Text {
  if is_confirmed is some(said) { return @plan_json(date(first), date(last), said) }
  aboard(@vessel, date(first), date(last)).put("engineer_id", @ann.id).finish()
}

pub fn Crew.plan(
  self,
  first_day: Str,
  last_day: Str,
  is_confirmed: Bool = false,
  vessel: Int? = none,
) -> Reply {
  office().post("/postings", @plan_json(first_day, last_day, is_confirmed, vessel))
}

pub fn Crew.offer(self, first: Int, last: Int) -> Int {
  @plan(date(first), date(last)).int_at("id")
}

pub fn Crew.confirm(self, first: Int, last: Int) -> Int {
  @plan(date(first), date(last), true).int_at("id")
}

pub fn Crew.move(self, id: Int, first: Int, last: Int, is_confirmed: Bool? = none) -> Reply {
  office().put("/postings/{id}", @days_json(first, last, is_confirmed))
}

pub fn ids_json(ids: [Int]) -> Text { json.object().put("posting_ids", ids).finish() }

pub fn confirm_all(ids: [Int]) -> Reply { office().post("/postings/confirm", ids_json(ids)) }

pub fn confirmed_ids() -> List<Int> {
  listed = office().get("/postings")
  List
    .filled_by(listed.int_at("items.size"), at => "items.{at}")
    .filter(path => listed.json_at("{path}.is_confirmed") == "true")
    .map(path => listed.int_at("{path}.id"))
}

// ## Her progress

pub fn Crew.path(self) -> Text { "/certificates/{@certificate}/progress/{@ann.id}" }

pub fn Crew.progress(self) -> Reply { @ann.client.get(@path()) }

pub fn Crew.lacking(self) -> Text { @progress().json_at("requirements.0.lacking_days") }

pub fn Crew.stretches(self) -> List<Text> {
  shown = @ann.client.get("{@path()}/stretches/1")
  List.filled_by(shown.int_at("stretches.size"), i => {
    words = ["first_day", "last_day", "counts", "reason"].map(
      name => shown.text_at("stretches.{i}.{name}")
    )
    "{words.join(" ")} {shown.json_at("stretches.{i}.counted_days")}"
  })
}

pub fn Crew.forecast(self, field: Str) -> Text { @progress().json_at("forecast.{field}") }

// Returns an outcome's posting, its first ready day and its last.
pub fn Crew.outcome(self, path: Str = "forecast.soonest") -> Text {
  shown = @progress()
  ["posting_id", "ready_on", "ready_until"]
    .map(name => shown.json_at("{path}.{name}").replace(`"`, ""))
    .join(" ")
}

pub fn Crew.ask(self, query: Str = "") -> Reply { @ann.client.get("{@path()}/rotation{query}") }

pub fn Crew.rotation(self, leave_days: Int = 0) -> Text {
  @ask(if leave_days == 0 { copy "" } else { "?leave_days={leave_days}" }).body
}

// The reply for a rotation that makes her ready, and has one requirement.
pub fn ready(ids: [Int], first: Int, last: Int) -> Rotation {
  Rotation { posting_ids: ids, closest_on: first, lacking: [0], ready_on: first, ready_until: last }
}

pub fn short(ids: [Int], closest_on: Int, lacking_days: [Int]) -> Rotation {
  Rotation { posting_ids: ids, closest_on, lacking: lacking_days.map(days => days * 100) }
}

// ## Unicode

// These come from Unicode's tables, and not from the lists in the database's `staff_key`.
pub fn chars_with(property: Str) -> List<Char> {
  ranges = unicode.property_ranges(property) else panic("Unicode has that property")
  var chars = List<Char>()
  for at in 0..ranges.size by 2 {
    for code in ranges[at]..=ranges[at + 1] { chars.push(char_at(code)) }
  }

  chars
}

pub fn char_at(code: Int) -> Char { Char.of(u32(code)) else panic("it isn't a surrogate") }

pub const ignorables: List<Char> = chars_with("Default_Ignorable_Code_Point")
