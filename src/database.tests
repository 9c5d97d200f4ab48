// Tests the rules that the database keeps by itself, against writes from another program.
import keys { KeyChecks }
import sql
import server/scenarios
import ./scenes {
  Crew, add_chief, add_engineer, add_vessel, database_accepts, fake_keys, in_all, stop, with_server,
}

with scenarios
with Keys, KeyChecks = fake_keys()

type Edit {}

test "the database itself refuses a false attestation, or a change to a true one" {
  with_server(() => {
    tern = add_vessel("Tern")
    (ann, cy, di) = (add_engineer("ann"), add_chief("cy", [tern]), add_chief("di", [tern]))
    expect cy.submit(tern, -59, -29).status() == 201
    expect not database_accepts("update period set state = 'attested'")
    expect not database_accepts("update period set state = 'attested', decided_by = {cy.id}")
    expect not database_accepts("update period set state = 'attested', decided_by = {ann.id}")
    expect database_accepts("update period set state = 'attested', decided_by = {di.id}")
    expect not database_accepts("update period set last_day = last_day + 1")
    expect not database_accepts("delete from period")
    expect not database_accepts("""
      insert into period (engineer_id, vessel_id, rank, first_day, last_day, state, decided_by)
      select engineer_id, vessel_id, rank, first_day, last_day, state, decided_by from period
      """)
  })
}

test "the database itself refuses an edit that comes with a decision, or a second decision" {
  with_server(() => {
    (tern, skua) = (add_vessel("Tern"), add_vessel("Skua"))
    (ann, bo) = (add_engineer("ann"), add_engineer("bo"))
    (cy, di) = (add_chief("cy", [tern, skua]), add_chief("di", [tern]))
    id = ann.submit(tern, -59, -29).int_at("id")
    edits: List<sql.Fragment<Edit>> = [
      "engineer_id = {bo.id}",
      "vessel_id = {skua}",
      "rank = 'chief'",
      "first_day = first_day - 1",
      "last_day = last_day + 1",
    ]
    for change in edits {
      expect not database_accepts(
        "update period set state = 'attested', decided_by = {cy.id}, {change}"
      )
    }

    expect not database_accepts("update period set state = 'voided', decided_by = {cy.id}")
    expect cy.attest(id).status() == 200
    expect not database_accepts("update period set state = 'pending', decided_by = null")
    expect not database_accepts("update period set state = 'rejected'")
    expect not database_accepts("update period set state = 'voided', decided_by = {di.id}")
    expect database_accepts("update period set state = 'voided'")
    expect not database_accepts("update period set state = 'attested'")
    expect not database_accepts("delete from period")
  })
}

// The proofs allow either of two that overlap, so it's these constraints that leave one answer.
test "the database itself refuses two stoppages, or two confirmed postings, on one day" {
  with_server(() => {
    crew = Crew([in_all])
    _ = stop(crew.vessel, -59, -50)
    _ = stop(crew.vessel, -48, -40, "laid_up")
    expect database_accepts("update stoppage set last_day = last_day + 1")
    expect not database_accepts("update stoppage set last_day = last_day + 1")

    _ = crew.plan(31, 40, true)
    _ = crew.plan(42, 50, true)
    expect database_accepts("update posting set last_day = last_day + 1")
    expect not database_accepts("update posting set last_day = last_day + 1")
  })
}
