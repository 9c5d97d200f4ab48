// The office enters each certificate's requirements. Someone can advance on a day when they meet
// all of them.
import error
import json { Json }
import server/db { Page, Tx }
import server/http { Created, SignedIn, Staff }
import server/row
import server/row_ids { Id }
import server/verbs { Verbs }
import ./access { CertificateRow, Certificates, RequirementRow }
import ./credit { DayCount, Kilowatts, Percent, Rank, Requirement }
import ./fields { Name, Paging }

pub fn add_routes(edit router: http.Router<Text>) {
  router.change("POST /certificates", add_certificate)
  router.read("GET /certificates", list_certificates)
  router.query("GET /certificates/:certificate_id", show_certificate)
  router.change("PUT /certificates/:certificate_id", replace_certificate)
  router.change("DELETE /certificates/:certificate_id", remove_certificate)
}

pub data Certificate is Json { id: Id<Certificates>, name: Text, requirements: List<Requirement> }

// Fails with 404 if there's no such certificate.
pub fn find(edit tx: Tx, certificate_id: Int) -> Certificate {
  found = tx.find<CertificateRow>(access.certificates(), certificate_id)
    else fail error.not_found("There's no such certificate.")
  requirements = tx.all<Requirement>(
    "select * from {access.requirements()} where certificate_id = {certificate_id} order by number"
  )
  Certificate { id: found.id, name: found.name, requirements }
}

// A requirement as it's sent, which tells a part_power_kw of 0 from one that's left out.
data Entered {
  days: DayCount,
  min_rank: Rank,
  full_power_kw: Kilowatts,
  part_power_kw: Kilowatts? = none,
  part_power_percent: Percent = 0,
  dock_percent: Percent,
  dock_cap_days: DayCount,
  window_days: DayCount?? = none,  // Only this may be null.
}
  where days >= 1, "has to ask for at least one day",
    days <= ((window_days else none) else days), "asks for more days than its window has",
    (part_power_kw else 0) <= full_power_kw, "has a part_power_kw above its full_power_kw"

Entered is Json { null_is_none = false }

type Requirements = List<Entered> where 1 <= it.size <= 10
data NewCertificate is Json { name: Name, requirements: Requirements }

// A share is only given on any engine if the office says so, by sending a part_power_kw of 0.
fn NewCertificate.checked_requirements(self) -> List<Requirement> {
  List.filled_by(@requirements.size, at => {
    sent = @requirements[at]
    part_power_kw = if sent.part_power_percent == 0 {
      sent.part_power_kw else 0
    } else {
      field = "requirements[{at}].part_power_kw"
      error.check_field(field, sent.part_power_kw, "is needed with a part_power_percent above 0")
    }

    Requirement {
      days: sent.days,
      min_rank: sent.min_rank,
      full_power_kw: sent.full_power_kw,
      part_power_kw,
      part_power_percent: sent.part_power_percent,
      dock_percent: sent.dock_percent,
      dock_cap_days: sent.dock_cap_days,
      window_days: sent.window_days else none,
    }
  })
}

fn add_certificate(office: Staff<Text>, edit tx: Tx, new: NewCertificate) -> Created<Certificate> {
  requirements = new.checked_requirements()
  id = row.required(
    tx.execute_one<Int>(
      "insert into {access.certificates_for_office(office)} (name) values ({new.name}) returning id"
    )
  )
  save_requirements(office, edit tx, id, requirements)
  Created(find(edit tx, id))
}

// Nothing that's worked out from a certificate is stored, so a change applies to all past service.
fn replace_certificate(
  office: Staff<Text>,
  edit tx: Tx,
  certificate_id: Int,
  new: NewCertificate,
) -> Certificate {
  requirements = new.checked_requirements()
  certificates = access.certificates_for_office(office)
  tx.must_change("update {certificates} set name = {new.name} where id = {certificate_id}")
  tx.execute(
    "delete from {access.requirements_for_office(office)} where certificate_id = {certificate_id}"
  )
  save_requirements(office, edit tx, certificate_id, requirements)
  find(edit tx, certificate_id)
}

fn save_requirements(
  office: Staff<Text>,
  edit tx: Tx,
  certificate_id: Int,
  requirements: [Requirement],
) {
  for at, requirement in requirements {
    saved = RequirementRow { certificate_id, number: at + 1, requirement }
    tx.insert(access.requirements_for_office(office), saved)
  }
}

fn remove_certificate(office: Staff<Text>, edit tx: Tx, certificate_id: Int) {
  tx.must_change("delete from {access.certificates_for_office(office)} where id = {certificate_id}")
}

fn list_certificates(_: SignedIn<Text>, paging: Paging) -> Page<CertificateRow> {
  db.page<CertificateRow>(access.certificates(), "id", paging.page())
}

fn show_certificate(_: SignedIn<Text>, edit tx: Tx, certificate_id: Int) -> Certificate {
  find(edit tx, certificate_id)
}
