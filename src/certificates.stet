// The office enters each certificate's requirements. Someone can advance on a day when they meet
// all of them.
import error
import json { Json }
import server/db { Page, Tx }
import server/http { Created, SignedIn, Staff }
import server/row
import server/row_ids { Id }
import server/verbs { Verbs }
import ./access { CertificateRow, Certificates, RequirementRow }
import ./credit { DayCount, Kilowatts, Percent, Rank, Requirement }
import ./fields { Name, Paging }

pub fn add_routes(edit router: http.Router<Text>) {
  router.change("POST /certificates", add_certificate)
  router.read("GET /certificates", list_certificates)
  router.query("GET /certificates/:certificate_id", show_certificate)
  router.change("PUT /certificates/:certificate_id", replace_certificate)
  router.change("DELETE /certificates/:certificate_id", remove_certificate)
}

pub data Certificate is Json { id: Id<Certificates>, name: Text, requirements: List<Requirement> }

// Fails with 404 if there's no such certificate.
pub fn find(edit tx: Tx, certificate_id: Int) -> Certificate {
  found = tx.find<CertificateRow>(access.certificates(), certificate_id)
    else fail error.not_found("There's no such certificate.")
  requirements = tx.all<Requirement>(
    "select * from {access.requirements()} where certificate_id = {certificate_id} order by number"
  )
  Certificate { id: found.id, name: found.name, requirements }
}

// ## What the office sends

// With none, all days count.
type Window = DayCount?

// A requirement as it's sent. An optional field is none only if it's left out. A null is refused,
// except as a `Window`, which has a none of its own.
data Entered {
  days: DayCount,
  min_rank: Rank,
  full_power_kw: Kilowatts,
  part_power_kw: Kilowatts? = none,
  part_power_percent: Percent = 0,
  dock_percent: Percent,
  dock_cap_days: DayCount,
  window_days: Window? = none,
}
  where days >= 1, "has to ask for at least one day",
    fits_in(days, window_of(window_days)), "asks for more days than its window has",
    (part_power_kw else 0) <= full_power_kw, "has a part_power_kw above its full_power_kw"

Entered is Json { null_is_none = false }

// Leaving the window out is the same as sending null.
fn window_of(sent: Window?) -> Window { sent else none }

fn fits_in(days: DayCount, window: Window) -> Bool {
  if window is some(size) { days <= size } else { true }
}

// A share is only given on any engine if the office says so, by sending a part_power_kw of 0. This
// isn't in the `where`, whose refusal would name the whole requirement, and not the field to add.
fn Entered.check_part_power(self, at: Int) {
  if @part_power_percent == 0 { return }
  field = "requirements[{at}].part_power_kw"
  _ = error.check_field(field, @part_power_kw, "is needed with a part_power_percent above 0")
}

fn Entered.requirement(self) -> Requirement {
  Requirement {
    days: @days,
    min_rank: @min_rank,
    full_power_kw: @full_power_kw,
    part_power_kw: @part_power_kw else 0,
    part_power_percent: @part_power_percent,
    dock_percent: @dock_percent,
    dock_cap_days: @dock_cap_days,
    window_days: window_of(@window_days),
  }
}

type Requirements = List<Entered> where 1 <= it.size <= 10
data NewCertificate is Json { name: Name, requirements: Requirements }

fn NewCertificate.checked_requirements(self) -> List<Requirement> {
  for at, entered in @requirements { entered.check_part_power(at) }
  @requirements.map(Entered.requirement)
}

// ## Routes

fn add_certificate(office: Staff<Text>, edit tx: Tx, new: NewCertificate) -> Created<Certificate> {
  requirements = new.checked_requirements()
  id = row.required(
    tx.execute_one<Int>(
      "insert into {access.certificates_for_office(office)} (name) values ({new.name}) returning id"
    )
  )
  save_requirements(office, edit tx, id, requirements)
  Created(find(edit tx, id))
}

// Nothing that's worked out from a certificate is stored, so a change applies to all past service.
fn replace_certificate(
  office: Staff<Text>,
  edit tx: Tx,
  certificate_id: Int,
  new: NewCertificate,
) -> Certificate {
  requirements = new.checked_requirements()
  certificates = access.certificates_for_office(office)
  tx.must_change("update {certificates} set name = {new.name} where id = {certificate_id}")
  tx.execute(
    "delete from {access.requirements_for_office(office)} where certificate_id = {certificate_id}"
  )
  save_requirements(office, edit tx, certificate_id, requirements)
  find(edit tx, certificate_id)
}

fn save_requirements(
  office: Staff<Text>,
  edit tx: Tx,
  certificate_id: Int,
  requirements: [Requirement],
) {
  for at, requirement in requirements {
    saved = RequirementRow { certificate_id, number: at + 1, requirement }
    tx.insert(access.requirements_for_office(office), saved)
  }
}

fn remove_certificate(office: Staff<Text>, edit tx: Tx, certificate_id: Int) {
  tx.must_change("delete from {access.certificates_for_office(office)} where id = {certificate_id}")
}

fn list_certificates(_: SignedIn<Text>, paging: Paging) -> Page<CertificateRow> {
  db.page<CertificateRow>(access.certificates(), "id", paging.page())
}

fn show_certificate(_: SignedIn<Text>, edit tx: Tx, certificate_id: Int) -> Certificate {
  find(edit tx, certificate_id)
}
