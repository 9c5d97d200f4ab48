// Who is calling, and which rows they may reach. A statement takes each table from one of these
// functions, so a handler can't forget whose rows they are.

import json { Json }
import keys
import sql { Row }
import time { Date }
import server/auth
import server/http { SignedIn, Staff }
import server/row_ids { Id }
import server/tables
import ./credit { Kilowatts }
import ./history { Stopped }

// ## Callers

// In order of privilege, since the library knows a role by its number. The office is its `Staff`.
pub type Role = engineer | office
pub Role is Json
pub Role is Row

// The first migration adds this person, who is in the office.
const admin_id: Str = "1"

data TokenOwner is Row { id: Int, role: Role }

// The admin's token is a setting. Every other is stored, as its hash.
pub fn sign_in(request: http.SignInRequest, admin_token: keys.Key) -> auth.SignIn<Text> {
  proof = auth.verify_key("ADMIN_TOKEN", request.bearer(), admin_token) catch e {
    return auth.key_unavailable(e)
  }

  if proof is not none {
    return auth.by_proof_lookup(proof, _ => :found(copy admin_id, Int(Role.office)))
  }

  auth.by_hash(request.bearer(), hash => {
    owner = People.whole().find_by_token<TokenOwner>("token_hash", hash) else return :unknown
    :found("{owner.id}", Int(owner.role))
  })
}

// ## People

pub type People {}

People is tables.OfMember {
  name = "person"
  member_column = "id"
}

pub People is row_ids.Table {
  Key = Int
  fn column() -> row_ids.Column { People.whole().ids_in("id") }
}

pub data Person is Json, Row { id: Id<People>, staff_number: Text, name: Text, role: Role }

pub fn people_for_office(office: Staff<Text>) -> sql.Writable<People, sql.Everyone> {
  People.whole().for_staff(office)
}

pub fn own_person(caller: SignedIn<Text>) -> sql.Rows<People> { People.readable(caller.owner()) }

// ## Vessels
// Everyone who is signed in may read these, and only the office may change them.

pub type Vessels {}
pub data Vessel is Json, Row { id: Id<Vessels>, name: Text }

Vessels is tables.Unowned {
  name = "vessel"
  Public = Vessel
}

pub Vessels is row_ids.Table {
  Key = Int
  fn column() -> row_ids.Column { Vessels.whole().ids_in("id") }
}

pub fn vessels() -> sql.Rows<Vessel> { Vessels.readable() }

pub fn vessels_for_office(office: Staff<Text>) -> sql.Writable<Vessels, sql.Everyone> {
  Vessels.whole().for_staff(office)
}

pub type Ratings {}
pub data RatingRow is Json, Row { vessel_id: Int, from_day: Date, kw: Kilowatts }

Ratings is tables.Unowned {
  name = "rating"
  Public = RatingRow
}

pub fn ratings() -> sql.Rows<RatingRow> { Ratings.readable() }

pub fn ratings_for_office(office: Staff<Text>) -> sql.Writable<Ratings, sql.Everyone> {
  Ratings.whole().for_staff(office)
}

pub type Stoppages {}

pub data StoppageRow is Json, Row {
  id: Int,
  vessel_id: Int,
  status: Stopped,
  first_day: Date,
  last_day: Date,
}

Stoppages is tables.Unowned {
  name = "stoppage"
  Public = StoppageRow
}

pub fn stoppages() -> sql.Rows<StoppageRow> { Stoppages.readable() }

pub fn stoppages_for_office(office: Staff<Text>) -> sql.Writable<Stoppages, sql.Everyone> {
  Stoppages.whole().for_staff(office)
}
