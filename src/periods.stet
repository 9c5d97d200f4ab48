// Engineers submit their periods aboard. A period is never edited, so that what a chief has read is
// what they attest to.
import error
import format { Flat }
import json { Json }
import sql { Row }
import time { Date }
import server/db { Page, Tx }
import server/http { Created, MaybeStaff }
import server/row
import server/row_ids { Id }
import server/verbs { Verbs }
import ./access { Engineer, EngineerName, Periods }
import ./credit { Rank }
import ./fields { CalendarDate, Paging }
import ./history { Span, Stay }
import ./period_changes { Record, Service, State }
import ./vessels

const max_periods = 2000
const max_days = 36_600

pub fn add_routes(edit router: http.Router<Text>) {
  router.change("POST /periods", submit)
  router.query("GET /periods", list_periods)
  router.query("GET /periods/:period_id", show_period)
  router.change("DELETE /periods/:period_id", withdraw)
}

pub data Period is Json, Row {
  id: Id<Periods>,
  engineer_id: Int,
  vessel_id: Int,
  rank: Rank,
  first_day: Date,
  last_day: Date,
  state: State,
  decided_by: Int?,
  decided_at: Moment?,
  voided_by: Int?,
  voided_at: Moment?,
}

pub fn Period.span(self) -> Span { Span(@first_day, @last_day) }
pub fn Period.stay(self) -> Stay { Stay { vessel_id: @vessel_id, rank: @rank, span: @span() } }

// A rejected or voided period stays on record, but no longer stands as service.
pub fn Period.stands(self) -> Bool { @state is :pending | :attested }

// A period as a reply has it.
pub data ShownPeriod is Json {
  period: Flat<Period>,
  engineer_name: Text,
  engineer_staff_number: Text,
}

// The names are read afterward, since a page of a join would lose `where_any`'s separate searches.
fn with_names(edit tx: Tx, among: sql.Rows<Periods>, periods: [Period]) -> List<ShownPeriod> {
  ids = periods.map(period => period.id.value)
  engineers =
    tx.all<EngineerName>("select * from {access.engineers_of(among.where("id = any({ids})"))}")
  periods.map(period => {
    engineer = engineers.first_where(each => each.id == period.engineer_id)
      else panic("these periods are among those")
    ShownPeriod {
      period: Flat(period),
      engineer_name: engineer.name,
      engineer_staff_number: engineer.staff_number,
    }
  })
}

pub fn find(edit tx: Tx, among: sql.Rows<Periods>, period_id: Int) -> ShownPeriod? {
  period = try tx.find<Period>(among, period_id)
  with_names(edit tx, among, [period])[0]
}

// They're in order of id.
pub fn find_all(edit tx: Tx, among: sql.Rows<Periods>, period_ids: [Int]) -> List<ShownPeriod> {
  found = tx.all<Period>("select * from {among} where id = any({period_ids}) order by id")
  with_names(edit tx, among, found)
}

data NewPeriod is Json {
  vessel_id: Int,
  rank: Rank,
  first_day: CalendarDate,
  last_day: CalendarDate,
} where first_day <= last_day, "ends before it begins"

// Periods may overlap, as on a day when someone leaves one vessel and joins another.
fn submit(engineer: Engineer, edit tx: Tx, new: NewPeriod) -> Created<ShownPeriod> {
  if new.last_day > fields.today() {
    fail error.bad_request("A period can't include days that are still to come.", code: "in_future")
  }

  _ = vessels.find(edit tx, new.vessel_id)
  check_quota(edit tx, engineer, Span(new.first_day, new.last_day))
  period_id = period_changes.new_id(edit tx, new.vessel_id)
  period_changes.update(edit tx, [period_id], access.as_engineer(engineer), (slot, who) => {
    if slot.period is not none { panic("the id is new") }
    NewPeriod { vessel_id, rank, first_day, last_day } = new
    slot.period = Record {
      service: Service { engineer_id: who.id, vessel_id, rank, first_day, last_day },
    }
  })

  Created(row.required(find(edit tx, access.own_periods(engineer), period_id)))
}

data Usage is Row { periods: Int, days: Int }

// This bounds the work of counting one person's service.
fn check_quota(edit tx: Tx, engineer: Engineer, new: Span) {
  used = row.required(tx.one<Usage>("""
    select count(*) as periods,
      coalesce(sum(last_day - first_day + 1) filter (where state in ('pending', 'attested')), 0) as days
    from {access.own_periods(engineer)}
    """))
  if used.periods >= max_periods or used.days > max_days - new.size() {
    fail fields.over_quota("An engineer can have 2,000 periods, of 36,600 days in all.")
  }
}

data Filter is http.Query { engineer_id: Int? = none, vessel_id: Int? = none, state: State? = none }

fn list_periods(
  user: MaybeStaff<Text>,
  edit tx: Tx,
  filter: Filter,
  paging: Paging,
) -> Page<ShownPeriod> {
  var rows = access.visible_periods(user)
  if filter.engineer_id is some(id) { rows = rows.where("engineer_id = {id}") }
  if filter.vessel_id is some(id) { rows = rows.where("vessel_id = {id}") }
  if filter.state is some(state) { rows = rows.where("state = {state}") }
  page = tx.page<Period>(rows, "id", paging.page())
  Page { items: with_names(edit tx, rows, page.items), next: page.next }
}

fn show_period(user: MaybeStaff<Text>, edit tx: Tx, period_id: Int) -> ShownPeriod {
  error.found(find(edit tx, access.visible_periods(user), period_id))
}

pub fn must_be_pending(period: Record) {
  if period.state != :pending {
    fail error.conflict("That period has been decided.", code: "decided")
  }
}

fn withdraw(engineer: Engineer, edit tx: Tx, period_id: Int) {
  period_changes.update(edit tx, [period_id], access.as_engineer(engineer), (slot, who) => {
    period = slot.period else fail error.not_found()
    if period.service.engineer_id != who.id { fail error.not_found() }
    must_be_pending(period)
    slot.period = none
  })
}
