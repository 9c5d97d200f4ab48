// The office plans postings. A confirmed one is taken as given, and each of the others is an option
// that the forecast tries.
import error
import json { Json }
import sql { Row }
import time { Date }
import server/db { Page, Tx }
import server/http { Created, MaybeStaff, Staff }
import server/row
import server/verbs { Verbs }
import ./access
import ./credit { Rank }
import ./fields { CalendarDate, Paging }
import ./history { Span, Stay }
import ./people
import ./vessels

const max_unfinished = 20
const max_days = 1830

pub fn add_routes(edit router: http.Router<Text>) {
  router.change("POST /postings", add_posting)
  router.change("POST /postings/confirm", confirm_postings)
  router.read("GET /postings", list_postings)
  router.change("PUT /postings/:posting_id", replace_posting)
  router.change("DELETE /postings/:posting_id", remove_posting)
}

pub data Posting is Json, Row {
  id: Int,
  engineer_id: Int,
  vessel_id: Int,
  rank: Rank,
  first_day: Date,
  last_day: Date,
  is_confirmed: Bool,
}

pub fn Posting.span(self) -> Span { Span(@first_day, @last_day) }
pub fn Posting.stay(self) -> Stay { Stay { vessel_id: @vessel_id, rank: @rank, span: @span() } }

data Plan {
  engineer_id: Int,
  vessel_id: Int,
  rank: Rank,
  first_day: CalendarDate,
  last_day: CalendarDate,
  // If it's left out, a posting stays as it is, and a new one is an option.
  is_confirmed: Bool? = none,
}
  where first_day <= last_day, "ends before it begins",
    time.days_between(first_day, last_day) < max_days, "is longer than 1,830 days"

Plan is Json { null_is_none = false }

fn add_posting(office: Staff<Text>, edit tx: Tx, plan: Plan) -> Created<Posting> {
  postings = access.postings_in_turn(office, edit tx, plan.engineer_id)
  is_confirmed = plan.is_confirmed else false
  check_plan(office, edit tx, plan, is_confirmed, none)
  Created(row.required(tx.execute_one<Posting>("""
    insert into {postings}
      (engineer_id, vessel_id, rank, first_day, last_day, is_confirmed)
    values ({plan.engineer_id}, {plan.vessel_id}, {plan.rank}, {plan.first_day}, {plan.last_day},
      {is_confirmed})
    returning *
    """)))
}

fn replace_posting(office: Staff<Text>, edit tx: Tx, posting_id: Int, plan: Plan) -> Posting {
  saved = error.found(tx.find<Posting>(access.postings_for_office(office), posting_id))
  if saved.engineer_id != plan.engineer_id {
    fail error.bad_request("A posting can't move to another engineer.", code: "other_engineer")
  }

  postings = access.postings_in_turn(office, edit tx, saved.engineer_id)
  is_confirmed = plan.is_confirmed else saved.is_confirmed
  check_plan(office, edit tx, plan, is_confirmed, posting_id)
  row.required(tx.execute_one<Posting>("""
    update {postings}
    set vessel_id = {plan.vessel_id}, rank = {plan.rank}, first_day = {plan.first_day},
      last_day = {plan.last_day}, is_confirmed = {is_confirmed}
    where id = {posting_id} returning *
    """))
}

fn check_plan(office: Staff<Text>, edit tx: Tx, plan: Plan, is_confirmed: Bool, replaced_id: Int?) {
  _ = people.find_engineer(edit tx, access.people_for_office(office).read_only(), plan.engineer_id)
  _ = vessels.find(edit tx, plan.vessel_id)
  others = access.postings_for_office(office)
    .where("engineer_id = {plan.engineer_id} and id is distinct from {replaced_id}")

  // A constraint refuses this too, but can't tell the caller what's wrong.
  clash = tx.one<Int>("""
    select id from {others}
    where is_confirmed and first_day <= {plan.last_day} and last_day >= {plan.first_day} limit 1
    """)
  if is_confirmed and clash is not none { fail overlapping() }

  today = fields.today()
  unfinished = row.required(tx.one<Int>("select count(*) from {others} where last_day >= {today}"))
  if plan.last_day >= today and unfinished >= max_unfinished {
    fail fields.over_quota("An engineer can have 20 postings that haven't ended.")
  }
}

fn overlapping() -> error.Error {
  error.conflict("They have another confirmed posting on those days.", code: "overlap")
}

type PostingIds = List<Int>
  where 1 <= it.size <= max_unfinished, "must have 1 to 20 ids",
    Set.of(it).size == it.size, "repeats an id"

data Confirmation is Json { posting_ids: PostingIds }
data Confirmed is Json { postings: List<Posting> }

// It's one transaction, so it takes effect for all of them or for none.
fn confirm_postings(office: Staff<Text>, edit tx: Tx, confirmation: Confirmation) -> Confirmed {
  ids = confirmation.posting_ids
  found =
    tx.all<Posting>("select * from {access.postings_for_office(office)} where id = any({ids})")
  sent = ids.map(id => error.found(found.first_where(posting => posting.id == id)))
  engineer_id = sent[0].engineer_id
  if sent.any(posting => posting.engineer_id != engineer_id) {
    fail error.bad_request("The postings must all be one engineer's.", code: "other_engineer")
  }

  today = fields.today()
  if sent.any(posting => not posting.is_confirmed and posting.first_day < today) {
    fail error.conflict("One of those options began before today.", code: "sailed")
  }

  // Overlaps are left to the constraint, which also finds those among the postings that were sent.
  postings = access.postings_in_turn(office, edit tx, engineer_id)
  _ = tx.try_execute(
    "update {postings} set is_confirmed = true where id = any({ids}) and not is_confirmed"
  ) catch e {
    fail if e.cause is :duplicate("one_confirmed_a_day") { overlapping() } else { e }
  }

  Confirmed { postings: sent.map(posting => Posting { ..posting, is_confirmed: true }) }
}

fn remove_posting(office: Staff<Text>, edit tx: Tx, posting_id: Int) {
  saved = error.found(tx.find<Posting>(access.postings_for_office(office), posting_id))
  postings = access.postings_in_turn(office, edit tx, saved.engineer_id)
  tx.must_change("delete from {postings} where id = {posting_id}")
}

data Filter is http.Query { engineer_id: Int? = none }

fn list_postings(user: MaybeStaff<Text>, filter: Filter, paging: Paging) -> Page<Posting> {
  var rows = access.visible_postings(user)
  if filter.engineer_id is some(id) { rows = rows.where("engineer_id = {id}") }
  db.page<Posting>(rows, "id", paging.page())
}
