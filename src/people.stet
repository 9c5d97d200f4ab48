// The office adds people, and hands out their tokens.
import error
import json { Json }
import server/db { Tx }
import server/http { Created, Staff }
import server/verbs { Verbs }
import ./access { Person, Role }
import ./fields { Name }

pub fn add_routes(edit router: http.Router<Text>) { router.change("POST /people", add_person) }

data NewPerson is Json { staff_number: Name, name: Name, role: Role }

// Someone with two accounts could attest to their own service, so staff numbers are unique.
fn add_person(office: Staff<Text>, edit tx: Tx, new: NewPerson) -> Created<Person> {
  added = tx.execute_one<Person>("""
    insert into {access.people_for_office(office)} (staff_number, name, role)
    values ({new.staff_number}, {new.name}, {new.role})
    on conflict (staff_number) do nothing returning *
    """)
    else fail error.conflict("That staff number is taken.", code: "staff_number_taken")

  Created(added)
}
