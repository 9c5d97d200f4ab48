// The office adds people, and hands out their tokens.
import error
import json { Json }
import sql
import server/auth
import server/db { Page, Tx }
import server/http { Created, SignedIn, Staff }
import server/verbs { Verbs }
import ./access { People, Person, Role }
import ./fields { Name, Paging }

pub fn add_routes(edit router: http.Router<Text>) {
  router.change("POST /people", add_person)
  router.read("GET /people", list_people)
  router.read("GET /me", show_me)

  // A token is never stored, so a retry can't be sent the same one. It gets a new one.
  router.change("POST /people/:person_id/token", replace_token, key: :ignored)
  router.change("DELETE /people/:person_id/token", revoke_token)
}

// Fails with 404 unless `among` has that person, and they're an engineer.
pub fn find_engineer(edit tx: Tx, among: sql.Rows<People>, person_id: Int) -> Person {
  tx.one<Person>("select * from {among} where id = {person_id} and role = 'engineer'")
    else fail error.not_found("There's no such engineer.")
}

data NewPerson is Json { staff_number: Name, name: Name, role: Role }

// Someone with two accounts could attest to their own service, so the database keeps staff numbers
// unique, however they're typed.
fn add_person(office: Staff<Text>, edit tx: Tx, new: NewPerson) -> Created<Person> {
  added = tx.execute_one<Person>("""
    insert into {access.people_for_office(office)} (staff_number, name, role)
    values ({new.staff_number}, {new.name}, {new.role})
    on conflict do nothing returning *
    """)
    else fail error.conflict("That staff number is taken.", code: "staff_number_taken")

  Created(added)
}

fn list_people(office: Staff<Text>, paging: Paging) -> Page<Person> {
  db.page<Person>(access.people_for_office(office), "id", paging.page())
}

fn show_me(caller: SignedIn<Text>) -> Person {
  error.found(db.one<Person>("select * from {access.own_person(caller)}"))
}

// No route can end ADMIN_TOKEN, so none may say that it has.
fn refuse_admin(person_id: Int) {
  if person_id == access.admin_id {
    fail error.conflict(
      "The admin's token is the setting ADMIN_TOKEN. Change that, and restart.",
      code: "admin_token",
    )
  }
}

// The person's last token stops working.
fn replace_token(office: Staff<Text>, edit tx: Tx, person_id: Int) -> http.Response {
  refuse_admin(person_id)
  token = auth.new_token()
  people = access.people_for_office(office)
  tx.must_change("update {people} set token_hash = {token.hash} where id = {person_id}")
  http.json_with_token(201, "token", token)
}

// Someone who leaves loses their token. Their service and their attestations stay.
fn revoke_token(office: Staff<Text>, edit tx: Tx, person_id: Int) {
  refuse_admin(person_id)
  people = access.people_for_office(office)
  tx.must_change("update {people} set token_hash = null where id = {person_id}")
}
