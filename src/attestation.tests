// Scenes of chiefs deciding periods, one at a time or a whole vessel at once.
import keys { KeyChecks }
import sql
import tasks
import server/scenarios { Reply, wait }
import server/test_db
import ./by_hand { date }
import ./scenes {
  Crew, User, a_month, a_year, add_certificate, add_chief, add_engineer, add_vessel, fake_keys,
  in_all, office, on, refusal, with_server,
}

with scenarios
with Keys, KeyChecks = fake_keys()

// ## Deciding a period

test "nobody attests to their own service, not even the vessel's chief" {
  with_server(() => {
    tern = add_vessel("Tern")
    (cy, relief) = (add_chief("cy", [tern]), add_chief("relief", [tern]))
    id = cy.submit(tern, -59, -29, "chief").int_at("id")
    expect cy.attest(id).text_at("code") == "own_service"
    expect cy.client.get("/periods/{id}").text_at("state") == "pending"
    expect relief.attest(id).int_at("decided_by") == relief.id
  })
}

test "only a current chief of the vessel sees a period and decides it" {
  with_server(() => {
    (ann, tern, skua) = (add_engineer("ann"), add_vessel("Tern"), add_vessel("Skua"))
    (cy, di) = (add_chief("cy", [tern]), add_chief("di", [skua]))
    id = ann.submit(tern, -59, -29).int_at("id")
    expect office().get("/vessels/{tern}").json_at("chief_ids") == "[{cy.id}]"
    expect office().put("/vessels/{tern}/chiefs/1", "").status() == 404
    expect di.client.put("/vessels/{tern}/chiefs/{di.id}", "").status() == 403
    expect di.attest(id).status() == 404 and di.client.get("/periods").int_at("items.size") == 0
    expect office().post("/periods/{id}/attest", "").status() == 403
    expect cy.client.get("/periods?state=pending").int_at("items.0.id") == id
    expect cy.client.delete("/periods/{id}").status() == 404

    expect office().delete("/vessels/{tern}/chiefs/{cy.id}").status() == 204
    expect cy.attest(id).status() == 404 and cy.client.get("/periods/{id}").status() == 404
  })
}

test "a chief who was named today may attest to service from long ago" {
  with_server(() => {
    crew = Crew([in_all])
    _ = crew.serve(on("2001-01-01"), on("2001-01-31"))
    expect crew.lacking() == "69.00"
  })
}

test "an attestation stands once its chief is relieved and has no token" {
  with_server(() => {
    crew = Crew([a_month], kw: 4500)
    path = "/periods/{crew.serve(-30, -1)}"
    before = crew.ann.client.get(path)
    expect before.int_at("decided_by") == crew.chief.id

    expect office().delete("/vessels/{crew.vessel}/chiefs/{crew.chief.id}").status() == 204
    expect office().delete("/people/{crew.chief.id}/token").status() == 204
    expect crew.ann.client.get(path).body == before.body
    expect crew.progress().json_at("requirements.0.sea_days") == "30.00"
    expect crew.progress().json_at("is_ready") == "true"
  })
}

test "a decision is final, except that the office can void an attestation" {
  with_server(() => {
    (ann, tern) = (add_engineer("ann"), add_vessel("Tern"))
    cy = add_chief("cy", [tern])
    good = ann.submit(tern, -59, -29).int_at("id")
    bad = ann.submit(tern, -28, -1).int_at("id")
    expect cy.attest(good).text_at("state") == "attested"
    expect cy.reject(bad).text_at("state") == "rejected"
    expect cy.attest(bad).text_at("code") == "decided"
    expect ann.client.delete("/periods/{good}").text_at("code") == "decided"

    expect cy.client.post("/periods/{good}/void", "").status() == 403
    expect office().post("/periods/{bad}/void", "").text_at("code") == "not_attested"
    expect office().post("/periods/{good}/void", "").int_at("voided_by") == 1
    expect cy.attest(good).text_at("code") == "decided"
  })
}

test "of an attestation, a rejection and a withdrawal at once, only one happens" {
  with_server(() => {
    (ann, tern) = (add_engineer("ann"), add_vessel("Tern"))
    (cy, di) = (add_chief("cy", [tern]), add_chief("di", [tern]))
    id = ann.submit(tern, -59, -29).int_at("id")
    statuses = tasks.map_index(3, i => match i {
      0 => cy.attest(id).status()
      1 => di.reject(id).status()
      else => ann.client.delete("/periods/{id}").status()
    })

    expect statuses.count(status => status is 200 | 204) == 1
    expect statuses.count(status => status is 404 | 409) == 2
  })
}

test "periods that are submitted and attested at once are each saved once" {
  with_server(() => {
    tern = add_vessel("Tern")
    (engineers, cy) = (["ann", "bo", "di"].map(name => add_engineer(name)), add_chief("cy", [tern]))
    attested = tasks.map_index(3, i => {
      cy.attest(engineers[i].submit(tern, -59, -29).int_at("id")).body
    })

    for i, engineer in engineers {
      expect engineer.client.get("/periods?state=attested").json_at("items") == "[{attested[i]}]"
    }
  })
}

// ## Signing off a vessel

fn ids_in(reply: Reply, list: Str) -> List<Int> {
  List.filled_by(reply.int_at("{list}.size"), at => reply.int_at("{list}.{at}.id"))
}

// The periods that a sign-off attested, and how many are still pending.
fn signed(reply: Reply) -> (List<Int>, Int) {
  expect reply.status() == 200
  (ids_in(reply, "periods"), reply.int_at("still_pending"))
}

fn pending_ids() -> List<Int> { ids_in(office().get("/periods?state=pending"), "items") }
fn shown_period(id: Int) -> Reply { office().get("/periods/{id}") }

// Two vessels with four pending periods, of which P2 is Bo's and P3 is on the Gull.
data CrewChange {
  tern: Int,
  gull: Int,
  ann: User,
  bo: User,
  cy: User,
  di: User,
  ed: User,
  p1: Int,
  p2: Int,
  p3: Int,
  p4: Int,
}

fn with_crew_change(scene: fn(CrewChange)) {
  with_server(() => {
    (tern, gull) = (add_vessel("Tern", 4500), add_vessel("Gull", 4500))
    (ann, bo) = (add_engineer("ann"), add_engineer("bo"))
    (cy, di, ed) = (add_chief("cy", [tern, gull]), add_chief("di", [tern]), add_chief("ed", [gull]))
    (p1, p2) = (ann.submit(tern, -100, -71).int_at("id"), bo.submit(tern, -90, -61).int_at("id"))
    (p3, p4) = (ann.submit(gull, -70, -61).int_at("id"), ann.submit(tern, -60, -41).int_at("id"))
    scene(CrewChange { tern, gull, ann, bo, cy, di, ed, p1, p2, p3, p4 })
  })
}

test "a chief signs off one vessel's pending periods, and their days then count" {
  with_crew_change(change => {
    CrewChange { tern, ann, cy, p1, p2, p3, p4, .. } = change
    reply = cy.sign_off(tern, p4)
    expect signed(reply) == ([p1, p2, p4], 0) and pending_ids() == [p3]
    for at, name in ["ann", "bo", "ann"] {
      shown = cy.client.get("/periods/{reply.int_at("periods.{at}.id")}")
      expect reply.json_at("periods.{at}") == shown.body
      expect shown.text_at("state") == "attested" and shown.int_at("decided_by") == cy.id
      expect shown.text_at("decided_at").starts_with(date(0))
      expect shown.text_at("engineer_name") == name
      expect shown.text_at("engineer_staff_number") == "no. {name}"
    }

    progress = ann.client.get("/certificates/{add_certificate([a_year])}/progress/{ann.id}")
    expect progress.json_at("requirements.0.sea_days") == "50.00"
    expect progress.json_at("requirements.0.lacking_days") == "310.00"
    expect cy.sign_off(tern, p4).body == `{"periods":[],"still_pending":0}`
  })
}

test "a sign-off stops at up_to_id, which needn't be one of the vessel's periods" {
  with_crew_change(change => {
    CrewChange { tern, gull, cy, p1, p2, p3, p4, .. } = change
    expect signed(cy.sign_off(tern, 0)) == ([], 3)
    expect signed(cy.sign_off(tern, p3)) == ([p1, p2], 1)
    expect signed(cy.sign_off(tern, p4 + 1000)) == ([p4], 0)
    expect signed(cy.sign_off(gull, Int.max_value())) == ([p3], 0)
  })
}

test "a sign-off leaves alone what's been decided or withdrawn" {
  with_crew_change(change => {
    CrewChange { tern, bo, cy, di, p1, p2, p4, .. } = change
    (p5, p6) = (bo.submit(tern, -30, -21).int_at("id"), bo.submit(tern, -20, -11).int_at("id"))
    di.settle(p1, :rejected)
    di.settle(p2, :attested)
    di.settle(p5, :voided)
    expect bo.client.delete("/periods/{p6}").status() == 204

    before = [p1, p2, p5].map(id => shown_period(id).body)
    wait(1m)
    expect signed(cy.sign_off(tern, p6)) == ([p4], 0)
    expect [p1, p2, p5].map(id => shown_period(id).body) == before
    for id in [p1, p2, p5] { expect shown_period(id).int_at("decided_by") == di.id }
  })
}

test "a sign-off attests to 100 at most, lowest ids first" {
  with_crew_change(change => {
    CrewChange { tern, bo, cy, p1, p2, p4, .. } = change
    more = List.filled_by(102, at => bo.submit(tern, -101 - at, -101 - at).int_at("id"))
    expect signed(cy.sign_off(tern, more[101])) == ([p1, p2, p4] + more[..97], 5)
    expect signed(cy.sign_off(tern, more[101])) == (copy more[97..], 0)
  })
}

test "a sign-off passes over the chief's own periods, however many, and another chief's takes them" {
  with_crew_change(change => {
    CrewChange { tern, bo, cy, di, p1, p2, p4, .. } = change
    own = List.filled_by(100, at => cy.submit(tern, -at, -at).int_at("id"))
    last = bo.submit(tern, -9, 0).int_at("id")
    expect signed(cy.sign_off(tern, last)) == ([p1, p2, p4, last], 100)
    expect signed(cy.sign_off(tern, last)) == ([], 100)
    expect signed(di.sign_off(tern, last)) == (own, 0)
  })
}

test "a sign-off that's repeated under its key gets the same reply, even once he's relieved" {
  with_crew_change(change => {
    CrewChange { tern, cy, p1, p2, p4, .. } = change
    retrying = User { id: cy.id, client: cy.client.with_header("idempotency-key", "k") }
    first = retrying.sign_off(tern, p4)
    expect signed(first) == ([p1, p2, p4], 0)
    expect retrying.sign_off(tern, p4).body == first.body
    expect office().delete("/vessels/{tern}/chiefs/{cy.id}").status() == 204
    expect retrying.sign_off(tern, p4).body == first.body
  })
}

test "only a chief of the vessel signs it off, and a refusal changes nothing" {
  with_crew_change(change => {
    CrewChange { tern, ann, cy, di, ed, p1, p2, p3, p4, .. } = change
    path = "/vessels/{tern}/attest"
    for body in ["\{\"up_to_id\":{p4}}", "\{}"] { expect office().post(path, body).status() == 403 }
    expect office().delete("/vessels/{tern}/chiefs/{di.id}").status() == 204
    for other in [ed, di, ann] {
      for up_to_id in [0, p4] {
        expect refusal(other.sign_off(tern, up_to_id)) == "403 not_chief"
      }
    }

    expect cy.sign_off(99, p4).status() == 404
    expect cy.client.post(path, `{}`).status() == 400
    for bad in ["-1", `"x"`, `"4"`, "1.5", "null", "9223372036854775808"] {
      expect cy.client.post(path, "\{\"up_to_id\":{bad}}").status() == 400
    }

    expect cy.sign_off(99, -1).status() == 400 and ed.sign_off(tern, -1).status() == 400
    expect pending_ids() == [p1, p2, p3, p4]
  })
}

test "when two chiefs sign off at once and a period is withdrawn, each reply has just its own" {
  set_time_limit(5m)
  with_crew_change(change => {
    CrewChange { tern, bo, cy, di, p1, p2, p3, p4, .. } = change
    chiefs = [cy, di]
    replies = simulate(only: [], () => tasks.map_index(3, i => {
      if i < 2 { chiefs[i].sign_off(tern, p4) } else { bo.client.delete("/periods/{p2}") }
    }))

    var listed = List<Int>()
    for at, chief in chiefs {
      (ids, still_pending) = signed(replies[at])
      expect still_pending == 0
      for id in ids { expect shown_period(id).int_at("decided_by") == chief.id }
      listed.append(ids)
    }

    if replies[2].status() == 204 {
      expect listed.sorted() == [p1, p4] and shown_period(p2).status() == 404
    } else {
      expect listed.sorted() == [p1, p2, p4] and refusal(replies[2]) == "409 decided"
    }

    expect pending_ids() == [p3]
  })
}

// Holds the locks that this statement takes for a second, and then commits.
fn hold_locks(statement: sql.Statement) {
  with db.Pool = db.new_pool(), db.Db = test_db.of_scene() {
    db.transaction_no_retry(tx => {
      _ = tx.execute_and_count(statement)
      wait(1s)
    })
  }
}

test "a period that's withdrawn or decided during a sign-off is left out, and the rest are attested" {
  fate = each("withdrawn", "attested", "rejected")
  with_crew_change(change => {
    CrewChange { tern, cy, di, p1, p2, p4, .. } = change
    tasks.map_index(2, i => if i == 1 {
      wait(100ms)
      expect signed(cy.sign_off(tern, p4)) == ([p1, p4], 0)
    } else if fate == "withdrawn" {
      hold_locks("delete from period where id = {p2}")
    } else {
      hold_locks("update period set state = {fate}, decided_by = {di.id} where id = {p2}")
    })
  })
}

test "a period that's still being saved when a chief reads the list isn't signed unseen" {
  with_crew_change(change => {
    CrewChange { tern, ann, bo, cy, .. } = change

    // Ann's period has its id, but can't be saved yet. Bo submits his, and then Cy reads the list.
    seen = tasks.map_index(4, i => {
      wait(100ms * i)
      match i {
        0 => hold_locks("select id from person where id = {ann.id} for update")
        1 => _ = ann.submit(tern, -9, 0)
        2 => _ = bo.submit(tern, -9, 0)
        else => return ids_in(cy.client.get("/periods?vessel_id={tern}&state=pending"), "items")
      }

      []
    })[3]

    expect signed(cy.sign_off(tern, seen[seen.size - 1])) == (copy seen, 5 - seen.size)
  })
}
