// The office records each vessel's engine power, and its time in dock or laid up.
import error
import json { Json }
import server/db { Page, Tx }
import server/http { Created, SignedIn, Staff }
import server/row
import server/verbs { Verbs }
import ./access { RatingRow, StoppageRow, Vessel }
import ./credit { Kilowatts }
import ./fields { CalendarDate, Name, Paging }
import ./history { Stopped }

const max_ratings = 100
const max_stoppages = 1000

pub fn add_routes(edit router: http.Router<Text>) {
  router.change("POST /vessels", add_vessel)
  router.read("GET /vessels", list_vessels)
  router.query("GET /vessels/:vessel_id", show_vessel)
  router.change("PUT /vessels/:vessel_id/power/:from_day", set_power)
  router.change("DELETE /vessels/:vessel_id/power/:from_day", remove_power)
  router.change("POST /vessels/:vessel_id/stoppages", add_stoppage)
  router.change("PUT /stoppages/:stoppage_id", correct_stoppage)
  router.change("DELETE /stoppages/:stoppage_id", remove_stoppage)
}

// Fails with 404 if there's no such vessel.
pub fn find(edit tx: Tx, vessel_id: Int) -> Vessel {
  tx.find<Vessel>(access.vessels(), vessel_id) else fail error.not_found("There's no such vessel.")
}

data NewVessel is Json { name: Name }

fn add_vessel(office: Staff<Text>, edit tx: Tx, new: NewVessel) -> Created<Vessel> {
  vessels = access.vessels_for_office(office)
  Created(
    row.required(
      tx.execute_one<Vessel>("insert into {vessels} (name) values ({new.name}) returning *")
    )
  )
}

fn list_vessels(_: SignedIn<Text>, paging: Paging) -> Page<Vessel> {
  db.page<Vessel>(access.vessels(), "id", paging.page())
}

data VesselDetail is Json {
  id: Int,
  name: Text,
  chief_ids: List<Int>,
  power: List<RatingRow>,
  stoppages: List<StoppageRow>,
}

fn show_vessel(_: SignedIn<Text>, edit tx: Tx, vessel_id: Int) -> VesselDetail {
  VesselDetail {
    id: vessel_id,
    name: find(edit tx, vessel_id).name,
    chief_ids: tx.all<Int>(
      "select chief_id from {access.chiefs()} where vessel_id = {vessel_id} order by chief_id"
    ),
    power: tx.all<RatingRow>(
      "select * from {access.ratings()} where vessel_id = {vessel_id} order by from_day"
    ),
    stoppages: tx.all<StoppageRow>(
      "select * from {access.stoppages()} where vessel_id = {vessel_id} order by first_day"
    ),
  }
}

// ## Power

data Power is Json { kw: Kilowatts }

fn set_power(
  office: Staff<Text>,
  edit tx: Tx,
  vessel_id: Int,
  from_day: CalendarDate,
  power: Power,
) {
  _ = find(edit tx, vessel_id)
  ratings = access.ratings_for_office(office)
  others = row.required(
    tx.one<Int>(
      "select count(*) from {ratings} where vessel_id = {vessel_id} and from_day <> {from_day}"
    )
  )
  if others >= max_ratings {
    fail fields.over_quota("A vessel can have 100 power ratings.")
  }

  tx.execute("""
    insert into {ratings} (vessel_id, from_day, kw) values ({vessel_id}, {from_day}, {power.kw})
    on conflict (vessel_id, from_day) do update set kw = excluded.kw
    """)
}

fn remove_power(office: Staff<Text>, edit tx: Tx, vessel_id: Int, from_day: CalendarDate) {
  ratings = access.ratings_for_office(office)
  tx.must_change("delete from {ratings} where vessel_id = {vessel_id} and from_day = {from_day}")
}

// ## Stoppages

data NewStoppage is Json { status: Stopped, first_day: CalendarDate, last_day: CalendarDate }
  where first_day <= last_day, "ends before it begins"

// A constraint refuses an overlap too, but can't tell the caller what's wrong.
fn refuse_overlap(edit tx: Tx, vessel_id: Int, new: NewStoppage, replaced_id: Int?) {
  other = tx.one<Int>("""
    select id from {access.stoppages()}
    where vessel_id = {vessel_id} and id is distinct from {replaced_id}
      and first_day <= {new.last_day} and last_day >= {new.first_day}
    limit 1
    """)
  if other is not none {
    fail error.conflict("The vessel has another stoppage on those days.", code: "overlap")
  }
}

fn add_stoppage(
  office: Staff<Text>,
  edit tx: Tx,
  vessel_id: Int,
  new: NewStoppage,
) -> Created<StoppageRow> {
  _ = find(edit tx, vessel_id)
  stoppages = access.stoppages_in_turn(office, edit tx, vessel_id)
  refuse_overlap(edit tx, vessel_id, new, none)
  count =
    row.required(tx.one<Int>("select count(*) from {stoppages} where vessel_id = {vessel_id}"))
  if count >= max_stoppages { fail fields.over_quota("A vessel can have 1,000 stoppages.") }

  Created(row.required(tx.execute_one<StoppageRow>("""
    insert into {stoppages} (vessel_id, status, first_day, last_day)
    values ({vessel_id}, {new.status}, {new.first_day}, {new.last_day}) returning *
    """)))
}

fn correct_stoppage(
  office: Staff<Text>,
  edit tx: Tx,
  stoppage_id: Int,
  new: NewStoppage,
) -> StoppageRow {
  stoppage = error.found(tx.find<StoppageRow>(access.stoppages(), stoppage_id))
  stoppages = access.stoppages_in_turn(office, edit tx, stoppage.vessel_id)
  refuse_overlap(edit tx, stoppage.vessel_id, new, stoppage_id)
  row.required(tx.execute_one<StoppageRow>("""
    update {stoppages}
    set status = {new.status}, first_day = {new.first_day}, last_day = {new.last_day}
    where id = {stoppage_id} returning *
    """))
}

fn remove_stoppage(office: Staff<Text>, edit tx: Tx, stoppage_id: Int) {
  stoppage = error.found(tx.find<StoppageRow>(access.stoppages(), stoppage_id))
  stoppages = access.stoppages_in_turn(office, edit tx, stoppage.vessel_id)
  tx.must_change("delete from {stoppages} where id = {stoppage_id}")
}
