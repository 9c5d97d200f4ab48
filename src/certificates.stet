// The office enters each certificate's requirements. Someone can advance on a day when they meet
// all of them.
import error
import json { Json }
import server/db { Page, Tx }
import server/http { Created, SignedIn, Staff }
import server/row
import server/row_ids { Id }
import server/verbs { Verbs }
import ./access { CertificateRow, Certificates, RequirementRow }
import ./credit { Requirement }
import ./fields { Name, Paging }

pub fn add_routes(edit router: http.Router<Text>) {
  router.change("POST /certificates", add_certificate)
  router.read("GET /certificates", list_certificates)
  router.query("GET /certificates/:certificate_id", show_certificate)
  router.change("PUT /certificates/:certificate_id", replace_certificate)
  router.change("DELETE /certificates/:certificate_id", remove_certificate)
}

pub data Certificate is Json { id: Id<Certificates>, name: Text, requirements: List<Requirement> }

// Fails with 404 if there's no such certificate.
pub fn find(edit tx: Tx, certificate_id: Int) -> Certificate {
  found = tx.find<CertificateRow>(access.certificates(), certificate_id)
    else fail error.not_found("There's no such certificate.")
  requirements = tx.all<Requirement>(
    "select * from {access.requirements()} where certificate_id = {certificate_id} order by number"
  )
  Certificate { id: found.id, name: found.name, requirements }
}

type Entered = Requirement
  where it.days >= 1, "has to ask for at least one day",
    it.days <= (it.window_days else it.days), "asks for more days than its window has",
    it.part_power_kw <= it.full_power_kw, "has a part_power_kw above its full_power_kw"

type Requirements = List<Entered> where 1 <= it.size <= 10
data NewCertificate is Json { name: Name, requirements: Requirements }

fn add_certificate(office: Staff<Text>, edit tx: Tx, new: NewCertificate) -> Created<Certificate> {
  id = row.required(
    tx.execute_one<Int>(
      "insert into {access.certificates_for_office(office)} (name) values ({new.name}) returning id"
    )
  )
  save_requirements(office, edit tx, id, new)
  Created(find(edit tx, id))
}

// Nothing that's worked out from a certificate is stored, so a change applies to all past service.
fn replace_certificate(
  office: Staff<Text>,
  edit tx: Tx,
  certificate_id: Int,
  new: NewCertificate,
) -> Certificate {
  certificates = access.certificates_for_office(office)
  tx.must_change("update {certificates} set name = {new.name} where id = {certificate_id}")
  tx.execute(
    "delete from {access.requirements_for_office(office)} where certificate_id = {certificate_id}"
  )
  save_requirements(office, edit tx, certificate_id, new)
  find(edit tx, certificate_id)
}

fn save_requirements(office: Staff<Text>, edit tx: Tx, certificate_id: Int, new: NewCertificate) {
  for at, requirement in new.requirements {
    saved = RequirementRow { certificate_id, number: at + 1, requirement }
    tx.insert(access.requirements_for_office(office), saved)
  }
}

fn remove_certificate(office: Staff<Text>, edit tx: Tx, certificate_id: Int) {
  tx.must_change("delete from {access.certificates_for_office(office)} where id = {certificate_id}")
}

fn list_certificates(_: SignedIn<Text>, paging: Paging) -> Page<CertificateRow> {
  db.page<CertificateRow>(access.certificates(), "id", paging.page())
}

fn show_certificate(_: SignedIn<Text>, edit tx: Tx, certificate_id: Int) -> Certificate {
  find(edit tx, certificate_id)
}
