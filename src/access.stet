// Who is calling, and which rows they may reach. A statement takes each table from one of these
// functions, so a handler can't forget whose rows they are. Those that give out postings or
// stoppages for writing also make the writers take turns.

import error
import json { Json }
import keys
import sql { Row }
import time { Date }
import server/auth
import server/db { Tx }
import server/http { MaybeStaff, SignedIn, Staff }
import server/row_ids { Id }
import server/tables
import server/verbs
import ./credit { Kilowatts, Requirement }
import ./history { Stopped }

// ## Callers

// In order of privilege, since the library knows a role by its number. The office is its `Staff`.
pub type Role = engineer | office
pub Role is Json
pub Role is Row

// The first migration adds this person, who is in the office.
pub const admin_id = 1

data TokenOwner is Row { id: Int, role: Role }

// The admin's token is a setting. Every other is stored, as its hash.
pub fn sign_in(request: http.SignInRequest, admin_token: keys.Key) -> auth.SignIn<Text> {
  proof = auth.verify_key("ADMIN_TOKEN", request.bearer(), admin_token) catch e {
    return auth.key_unavailable(e)
  }

  if proof is not none {
    return auth.by_proof_lookup(proof, _ => :found("{admin_id}", Int(Role.office)))
  }

  auth.by_hash(request.bearer(), hash => {
    owner = People.whole().find_by_token<TokenOwner>("token_hash", hash) else return :unknown
    :found("{owner.id}", Int(owner.role))
  })
}

fn person_id(caller_id: Str) -> Int { caller_id.to_int() else panic("sign_in gives a row's id") }

// A caller who serves aboard. The office can neither submit service nor attest to it.
pub check Engineer { pub readonly id: Int }

pub Engineer is verbs.Caller<Text> {
  checks = ["engineer"]
  fn admit(take by: SignedIn<Text>, _given: (), edit _tx: verbs.NoDatabase) -> Engineer {
    if by.role != Int(Role.engineer) { fail error.forbidden("Only an engineer can do that.") }
    Engineer { id: person_id(by.id) }
  }
}

// Who is changing a period. `chief_of` has the vessels on which they may decide one.
pub check Actor { pub readonly id: Int, pub readonly role: Role, pub readonly chief_of: List<Int> }

pub fn as_office(office: Staff<Text>) -> Actor {
  Actor { id: person_id(office.id), role: :office, chief_of: [] }
}

pub fn as_engineer(engineer: Engineer) -> Actor {
  Actor { id: engineer.id, role: :engineer, chief_of: [] }
}

pub fn as_chief(edit tx: Tx, chief: Engineer) -> Actor {
  chief_of = tx.all<Int>("select vessel_id from {chiefs()} where chief_id = {chief.id}")
  Actor { id: chief.id, role: :engineer, chief_of }
}

// A chief who is acting for this vessel alone, whatever others they have.
pub fn as_chief_of(edit tx: Tx, chief: Engineer, vessel_id: Int) -> Actor {
  if not as_chief(edit tx, chief).chief_of.has(vessel_id) {
    fail error.forbidden("Only a chief of the vessel can do that.", code: "not_chief")
  }

  Actor { id: chief.id, role: :engineer, chief_of: [vessel_id] }
}

// ## Turns

type Turns {}
Turns is tables.Shared { name = "turn" }

// Waits for whoever else is writing those rows, since several writers at once can deadlock in a
// constraint against overlaps. A lock alone would leave the one who waited with an old snapshot.
// This writes a row, so one who began before another's commit conflicts, and is run again. It isn't
// the vessel's or the engineer's own row, which would conflict with everyone who reads that.
fn take_turn(edit tx: Tx, table_name: Str, owner_id: Int) {
  tx.execute("""
    insert into {Turns.rows()} (table_name, owner_id) values ({table_name}, {owner_id})
    on conflict (table_name, owner_id) do update set owner_id = excluded.owner_id
    """)
}

// ## People

pub type People {}

People is tables.OfMember {
  name = "person"
  member_column = "id"
}

pub People is row_ids.Table {
  Key = Int
  fn column() -> row_ids.Column { People.whole().ids_in("id") }
}

pub data Person is Json, Row { id: Id<People>, staff_number: Text, name: Text, role: Role }

pub fn people_for_office(office: Staff<Text>) -> sql.Writable<People, sql.Everyone> {
  People.whole().for_staff(office)
}

pub fn own_person(caller: SignedIn<Text>) -> sql.Rows<People> { People.readable(caller.owner()) }

// Whose progress the caller may see. A chief sees periods, but not what they add up to.
pub fn visible_people(user: MaybeStaff<Text>) -> sql.Rows<People> {
  if user.staff is some(office) { return people_for_office(office).read_only() }
  own_person(user.caller)
}

// ## Vessels
// Everyone who is signed in may read these, and only the office may change them.

pub type Vessels {}
pub data Vessel is Json, Row { id: Id<Vessels>, name: Text }

Vessels is tables.Unowned {
  name = "vessel"
  Public = Vessel
}

pub Vessels is row_ids.Table {
  Key = Int
  fn column() -> row_ids.Column { Vessels.whole().ids_in("id") }
}

pub fn vessels() -> sql.Rows<Vessel> { Vessels.readable() }

pub fn vessels_for_office(office: Staff<Text>) -> sql.Writable<Vessels, sql.Everyone> {
  Vessels.whole().for_staff(office)
}

pub type Ratings {}
pub data RatingRow is Json, Row { vessel_id: Int, from_day: Date, kw: Kilowatts }

Ratings is tables.Unowned {
  name = "rating"
  Public = RatingRow
}

pub fn ratings() -> sql.Rows<RatingRow> { Ratings.readable() }

pub fn ratings_for_office(office: Staff<Text>) -> sql.Writable<Ratings, sql.Everyone> {
  Ratings.whole().for_staff(office)
}

pub type Stoppages {}

pub data StoppageRow is Json, Row {
  id: Int,
  vessel_id: Int,
  status: Stopped,
  first_day: Date,
  last_day: Date,
}

Stoppages is tables.Unowned {
  name = "stoppage"
  Public = StoppageRow
}

pub fn stoppages() -> sql.Rows<StoppageRow> { Stoppages.readable() }

// The one way to write a vessel's stoppages. Call it before checking them for overlaps.
pub fn stoppages_in_turn(
  office: Staff<Text>,
  edit tx: Tx,
  vessel_id: Int,
) -> sql.Writable<Stoppages, sql.Everyone> {
  take_turn(edit tx, "stoppage", vessel_id)
  Stoppages.whole().for_staff(office).restrict_to("vessel_id = {vessel_id}")
}

pub type Chiefs {}
Chiefs is tables.Shared { name = "chief" }

pub fn chiefs() -> sql.Rows<Chiefs> { Chiefs.rows().read_only() }
pub fn chiefs_for_office(_: Staff<Text>) -> sql.Writable<Chiefs, sql.Everyone> { Chiefs.rows() }

// ## Periods aboard
// These only read. src/period_changes.stet is the one way to write a period.

pub type Periods {}

Periods is tables.Shared {
  name = "period"
  fixed = ["engineer_id", "vessel_id", "rank", "first_day", "last_day"]
}

pub Periods is row_ids.Table {
  Key = Int
  fn column() -> row_ids.Column { Periods.whole().ids_in("id") }
}

pub fn own_periods(engineer: Engineer) -> sql.Rows<Periods> {
  Periods.rows().where("engineer_id = {engineer.id}").read_only()
}

fn on_vessels_of(chief: Engineer) -> sql.Where<Periods> {
  "vessel_id in (select chief.vessel_id from {chiefs()} where chief.chief_id = {chief.id})"
}

pub fn periods_seen_by(engineer: Engineer) -> sql.Rows<Periods> {
  Periods.rows().where_any(["engineer_id = {engineer.id}", on_vessels_of(engineer)]).read_only()
}

pub fn periods_for_office(_: Staff<Text>) -> sql.Rows<Periods> { Periods.rows().read_only() }

pub fn visible_periods(user: MaybeStaff<Text>) -> sql.Rows<Periods> {
  if user.staff is some(office) { return periods_for_office(office) }
  periods_seen_by(Engineer { id: person_id(user.caller.id) })
}

pub data EngineerName is Row { id: Int, name: Text, staff_number: Text }

// Whoever may see a period may see whose it is. That's all that a chief learns of another person.
pub fn engineers_of(periods: sql.Rows<Periods>) -> sql.Rows<EngineerName> {
  People.whole().any_owner_read<EngineerName>("id in (select period.engineer_id from {periods})")
}

// ## Certificates
// Everyone who is signed in may read these, and only the office may change them.

pub type Certificates {}
pub data CertificateRow is Json, Row { id: Id<Certificates>, name: Text }

Certificates is tables.Unowned {
  name = "certificate"
  Public = CertificateRow
}

pub Certificates is row_ids.Table {
  Key = Int
  fn column() -> row_ids.Column { Certificates.whole().ids_in("id") }
}

pub fn certificates() -> sql.Rows<CertificateRow> { Certificates.readable() }

pub fn certificates_for_office(office: Staff<Text>) -> sql.Writable<Certificates, sql.Everyone> {
  Certificates.whole().for_staff(office)
}

pub type Requirements {}
pub data RequirementRow is Row { certificate_id: Int, number: Int, requirement: Requirement }

Requirements is tables.Unowned {
  name = "requirement"
  Public = RequirementRow
}

pub fn requirements() -> sql.Rows<RequirementRow> { Requirements.readable() }

pub fn requirements_for_office(office: Staff<Text>) -> sql.Writable<Requirements, sql.Everyone> {
  Requirements.whole().for_staff(office)
}

// ## Postings

pub type Postings {}

Postings is tables.OfMember {
  name = "posting"
  member_column = "engineer_id"
}

pub fn postings_for_office(office: Staff<Text>) -> sql.Rows<Postings> {
  Postings.whole().for_staff(office).read_only()
}

// The one way to write an engineer's postings. Call it before checking them for overlaps.
pub fn postings_in_turn(
  office: Staff<Text>,
  edit tx: Tx,
  engineer_id: Int,
) -> sql.Writable<Postings, sql.Everyone> {
  take_turn(edit tx, "posting", engineer_id)
  Postings.whole().for_staff(office).restrict_to("engineer_id = {engineer_id}")
}

// The office sees everyone's, and an engineer their own.
pub fn visible_postings(user: MaybeStaff<Text>) -> sql.Rows<Postings> {
  if user.staff is some(office) { return postings_for_office(office) }
  Postings.readable(user.caller.owner())
}
