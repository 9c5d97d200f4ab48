// The office names each vessel's chiefs, and they attest to the periods served on it or reject
// them. The database keeps these rules too, so that no other route can break them.
import error
import server/db { Tx }
import server/http { Staff }
import server/row
import server/verbs { Verbs }
import ./access { Engineer }
import ./people
import ./periods { Period, State }
import ./vessels

pub fn add_routes(edit router: http.Router<Text>) {
  router.change("PUT /vessels/:vessel_id/chiefs/:person_id", appoint_chief)
  router.change("DELETE /vessels/:vessel_id/chiefs/:person_id", relieve_chief)
  router.change("POST /periods/:period_id/attest", attest)
  router.change("POST /periods/:period_id/reject", reject)
  router.change("POST /periods/:period_id/void", void)
}

fn appoint_chief(office: Staff<Text>, edit tx: Tx, vessel_id: Int, person_id: Int) {
  _ = vessels.find(edit tx, vessel_id)
  _ = people.find_engineer(edit tx, access.people_for_office(office).read_only(), person_id)
  tx.execute("""
    insert into {access.chiefs_for_office(office)} (vessel_id, chief_id)
    values ({vessel_id}, {person_id}) on conflict (vessel_id, chief_id) do nothing
    """)
}

// What they've already attested stands.
fn relieve_chief(office: Staff<Text>, edit tx: Tx, vessel_id: Int, person_id: Int) {
  chiefs = access.chiefs_for_office(office)
  tx.must_change("delete from {chiefs} where vessel_id = {vessel_id} and chief_id = {person_id}")
}

fn attest(chief: Engineer, edit tx: Tx, period_id: Int) -> Period {
  decide(edit tx, chief, period_id, :attested)
}

fn reject(chief: Engineer, edit tx: Tx, period_id: Int) -> Period {
  decide(edit tx, chief, period_id, :rejected)
}

fn decide(edit tx: Tx, chief: Engineer, period_id: Int, state: State) -> Period {
  period = error.found(tx.find<Period>(access.periods_seen_by(chief), period_id))
  if period.engineer_id == chief.id {
    fail error.forbidden("Nobody attests to their own service.", code: "own_service")
  }

  period.must_be_pending()
  row.required(tx.execute_one<Period>("""
    update {access.periods_to_decide(chief)}
    set state = {state}, decided_by = {chief.id}, decided_at = now()
    where id = {period_id} returning *
    """))
}

// This is how a mistaken attestation is undone. The period stays on record, but no longer counts.
fn void(office: Staff<Text>, edit tx: Tx, period_id: Int) -> Period {
  periods = access.periods_for_office(office)
  period = error.found(tx.find<Period>(periods, period_id))
  if period.state != :attested {
    fail error.conflict("Only an attested period can be voided.", code: "not_attested")
  }

  row.required(tx.execute_one<Period>("""
    update {periods} set state = 'voided', voided_by = {access.id_in_office(office)}, voided_at = now()
    where id = {period_id} returning *
    """))
}
