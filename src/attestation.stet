// The office names each vessel's chiefs, and they attest to the periods served on it or reject
// them. src/period_changes.stet has the rules, which no other route can break either.
import error
import json { Json }
import server/db { Tx }
import server/http { Staff }
import server/row
import server/verbs { Verbs }
import ./access { Actor, Engineer }
import ./people
import ./period_changes { State }
import ./periods { ShownPeriod }
import ./vessels

const max_signed_off = 100

pub fn add_routes(edit router: http.Router<Text>) {
  router.change("PUT /vessels/:vessel_id/chiefs/:person_id", appoint_chief)
  router.change("DELETE /vessels/:vessel_id/chiefs/:person_id", relieve_chief)
  router.change("POST /periods/:period_id/attest", attest)
  router.change("POST /periods/:period_id/reject", reject)
  router.change("POST /periods/:period_id/void", void)
  router.change("POST /vessels/:vessel_id/attest", sign_off)
}

fn appoint_chief(office: Staff<Text>, edit tx: Tx, vessel_id: Int, person_id: Int) {
  _ = vessels.find(edit tx, vessel_id)
  _ = people.find_engineer(edit tx, access.people_for_office(office).read_only(), person_id)
  tx.execute("""
    insert into {access.chiefs_for_office(office)} (vessel_id, chief_id)
    values ({vessel_id}, {person_id}) on conflict (vessel_id, chief_id) do nothing
    """)
}

// What they've already attested stands.
fn relieve_chief(office: Staff<Text>, edit tx: Tx, vessel_id: Int, person_id: Int) {
  chiefs = access.chiefs_for_office(office)
  tx.must_change("delete from {chiefs} where vessel_id = {vessel_id} and chief_id = {person_id}")
}

fn attest(chief: Engineer, edit tx: Tx, period_id: Int) -> ShownPeriod {
  decide(edit tx, chief, period_id, :attested)
}

fn reject(chief: Engineer, edit tx: Tx, period_id: Int) -> ShownPeriod {
  decide(edit tx, chief, period_id, :rejected)
}

type Decision = State where it is :attested | :rejected

fn decide(edit tx: Tx, chief: Engineer, period_id: Int, decision: Decision) -> ShownPeriod {
  actor = access.as_chief(edit tx, chief)
  record_decision(edit tx, actor, [period_id], decision)
  row.required(periods.find(edit tx, access.periods_seen_by(chief), period_id))
}

fn record_decision(edit tx: Tx, actor: Actor, period_ids: [Int], decision: Decision) {
  now = Clock.now()
  period_changes.update(edit tx, period_ids, actor, (slot, who) => {
    edit period = slot.period else fail error.not_found()
    if period.service.engineer_id == who.id {
      fail error.forbidden("Nobody attests to their own service.", code: "own_service")
    }

    if not who.chief_of.has(period.service.vessel_id) { fail error.not_found() }
    periods.must_be_pending(period)
    period.state = decision
    period.decided_by = who.id
    period.decided_at = now
  })
}

type LastReadId = Int where it >= 0

data SignOff is Json { up_to_id: LastReadId }
data SignedOff is Json { periods: List<ShownPeriod>, still_pending: Int }

// If someone else withdraws or decides one of the chosen periods meanwhile, the transaction
// conflicts and is run again, and then doesn't choose it.
fn sign_off(chief: Engineer, edit tx: Tx, vessel_id: Int, sent: SignOff) -> SignedOff {
  _ = vessels.find(edit tx, vessel_id)
  actor = access.as_chief_of(edit tx, chief, vessel_id)
  on_vessel = access.periods_seen_by(chief).where("vessel_id = {vessel_id}")
  pending = on_vessel.where("state = 'pending'")

  // The chief's own service waits for another chief, and doesn't hold up anyone else's.
  ids = tx.all<Int>("""
    select id from {pending} where id <= {sent.up_to_id} and engineer_id <> {chief.id}
    order by id limit {max_signed_off}
    """)
  record_decision(edit tx, actor, ids, :attested)
  SignedOff {
    periods: periods.find_all(edit tx, on_vessel, ids),
    still_pending: row.required(tx.one<Int>("select count(*) from {pending}")),
  }
}

// This is how a mistaken attestation is undone. The period stays on record, but no longer counts.
fn void(office: Staff<Text>, edit tx: Tx, period_id: Int) -> ShownPeriod {
  now = Clock.now()
  period_changes.update(edit tx, [period_id], access.as_office(office), (slot, who) => {
    if who.role != :office { fail error.forbidden() }  // The proof doesn't see the route's check.
    edit period = slot.period else fail error.not_found()
    if period.state != :attested {
      fail error.conflict("Only an attested period can be voided.", code: "not_attested")
    }

    period.state = :voided
    period.voided_by = who.id
    period.voided_at = now
  })

  row.required(periods.find(edit tx, access.periods_for_office(office), period_id))
}
