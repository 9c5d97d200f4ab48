// These tests run the real server beside an empty database, on a simulated network and clock. Each
// begins on 2027-03-01.
import json
import keys { KeyChecks }
import server/access_test { Customer }
import server/request_search
import server/scenarios { Reply }
import server/two_worlds
import ./by_hand
import ./scenes {
  Crew, User, aboard, add_certificate, add_chief, add_engineer, add_vessel, certificate_json,
  confirm_all, fake_keys, in_all, office, recently, set_power, stop, stoppage_json, with_server,
}

with scenarios
with Keys, KeyChecks = fake_keys()

// ## Drawn careers

fn stay_json(stay: by_hand.Stay, vessels: [Int]) -> json.Writer {
  aboard(vessels[stay.vessel], stay.first, stay.last, stay.rank.name)
}

fn enter_vessel(vessel: by_hand.Vessel) -> Int {
  id = office().post("/vessels", `{"name":"Tern"}`).int_at("id")
  for from, kw in vessel.power { expect set_power(id, from, kw).status() == 204 }
  for each in vessel.stops {
    expect stop(id, each.first, each.last, each.status.name).status() == 201
  }

  id
}

fn User.enter(self, career: by_hand.Career, vessels: [Int], chief: User) {
  for period in career.periods {
    id = @client.post("/periods", stay_json(period.stay, vessels).finish()).int_at("id")
    chief.settle(id, period.fate)
  }

  for posting in career.postings {
    plan = stay_json(posting.stay, vessels)
      .put("engineer_id", @id)
      .put("is_confirmed", posting.is_confirmed)
    expect office().post("/postings", plan.finish()).status() == 201
  }
}

fn compare_with_hand(career: by_hand.Career, other: by_hand.Career) {
  with_server(() => {
    vessels = career.vessels.map(enter_vessel)
    (ann, bo) = (add_chief("ann", vessels), add_chief("bo", vessels))
    ann.enter(career, vessels, bo)

    // She can see his periods, but they aren't hers.
    bo.enter(other, vessels, ann)

    path = "/certificates/{add_certificate(career.requirements)}/progress"
    shown = ann.client.get("{path}/{ann.id}")
    for (field, expected) in career.progress() {
      expect (field, shown.json_at(field)) == (field, expected)
    }

    expect office().get(path).json_at("items.0") == shown.body
    for at, rule in career.requirements {
      stretches = career.stretches(rule).map(stretch => stretch.json())
      expect ann.client.get("{path}/{ann.id}/stretches/{at + 1}").json_at("stretches")
        == "[{stretches.join(",")}]"
    }
  })
}

test "the routes agree with counting a drawn career by hand" (seed: by_hand.Seed) {
  set_time_limit(5m)
  compare_with_hand(by_hand.draw(seed), by_hand.draw(seed + 100))
}

test "the routes agree with counting by hand for someone who is aboard" (seed: by_hand.Seed) {
  set_time_limit(5m)
  compare_with_hand(by_hand.draw_aboard(seed), by_hand.draw_aboard(seed + 100))
}

// Each outcome's dates, in the forecast and for each requirement.
fn dates_in(progress: Reply) -> List<Text> {
  paths = ["forecast.soonest", "forecast.as_confirmed"].map(path => copy path)
    + List.filled_by(progress.int_at("forecast.options.size"), at => "forecast.options.{at}")
    + List.filled_by(progress.int_at("requirements.size"), at => "requirements.{at}.soonest")
  paths.map(path => {
    "{path} {progress.json_at("{path}.ready_on")} {progress.json_at("{path}.ready_until")}"
  })
}

test "submitting a posting's days so far, and having them attested, moves no date" (
  seed: by_hand.Seed,
) {
  set_time_limit(5m)
  var career = by_hand.draw_aboard(seed)
  career.postings[0].is_confirmed = true
  so_far = by_hand.Stay { ..career.postings[0].stay, last: 0 }
  career.periods.retain(period => period.stay.last < so_far.first)
  with_server(() => {
    vessels = career.vessels.map(enter_vessel)
    (ann, cy) = (add_engineer("ann"), add_chief("cy", vessels))
    ann.enter(career, vessels, cy)
    path = "/certificates/{add_certificate(career.requirements)}/progress/{ann.id}"
    before = ann.client.get(path)

    period = ann.client.post("/periods", stay_json(so_far, vessels).finish()).int_at("id")
    expect ann.client.get(path).body == before.body
    expect cy.attest(period).status() == 200
    expect dates_in(ann.client.get(path)) == dates_in(before)
  })
}

test "a rotation agrees with one by hand, changes nothing, and keeps its dates once confirmed" (
  seed: by_hand.Seed,
) {
  set_time_limit(5m)
  (career, leave_days) = (by_hand.draw_rotating(seed), by_hand.drawn_leave(seed))
  expected = career.rotation(leave_days)
  with_server(() => {
    vessels = career.vessels.map(enter_vessel)
    (ann, bo) = (add_chief("ann", vessels), add_chief("bo", vessels))
    ann.enter(career, vessels, bo)
    bo.enter(by_hand.draw_rotating(seed + 100), vessels, ann)
    path = "/certificates/{add_certificate(career.requirements)}/progress/{ann.id}"

    before = [office().get(path).body, office().get("/postings").body]
    shown = ann.client.get("{path}/rotation?leave_days={leave_days}")
    expect shown.body == expected.json(leave_days)
    expect office().get("{path}/rotation?leave_days={leave_days}").body == shown.body
    expect [office().get(path).body, office().get("/postings").body] == before

    if not expected.posting_ids.is_empty() {
      expect confirm_all(expected.posting_ids).status() == 200
    }

    for field in ["ready_on", "ready_until"] {
      expect office().get(path).json_at("forecast.as_confirmed.{field}") == shown.json_at(field)
    }
  })
}

// ## Every route

// An engineer and her chief, on a vessel of their own, with a row of each kind.
fn set_up_crew(name: Str) -> Customer {
  vessel = add_vessel("Tern")
  (ann, chief) = (add_engineer(name), add_chief("{name} chief", [vessel]))
  crew = Crew { ann, chief, vessel, certificate: add_certificate([in_all, recently]) }
  _ = office().put("/certificates/{crew.certificate}", certificate_json([in_all, recently]))
  stoppage = stop(vessel, -50, -41).int_at("id")
  _ = office().put("/stoppages/{stoppage}", stoppage_json(-50, -40))
  _ = crew.serve(-59, -29)
  _ = crew.serve(-28, -27, fate: :rejected)
  _ = ann.client.delete("/periods/{ann.submit(vessel, -26, -25).int_at("id")}")
  _ = chief.sign_off(vessel, ann.submit(vessel, -90, -60).int_at("id"))
  _ = ann.submit(vessel, -24, -1)
  as_chief = aboard(vessel, 61, 183, "chief").put("engineer_id", ann.id)
  _ = office().post("/postings", as_chief.finish())
  _ = confirm_all([crew.plan(31, 60, true).int_at("id")])
  _ = crew.progress()
  _ = crew.stretches()
  _ = crew.rotation(10)
  for list in ["/periods", "/postings"] {
    _ = ann.client.get("{list}?after={ann.client.get("{list}?limit=1").text_at("next")}")
  }

  Customer {
    people: [ann.client, chief.client],
    staff: [office()],
    staff_only: [
      "/people/*",
      "POST PUT DELETE /vessels/* except /vessels/:vessel_id/attest",
      "/stoppages/*",
      "POST PUT DELETE /certificates/*",
      "POST PUT DELETE /postings/*",
      "POST /periods/:period_id/void",
    ],
  }
}

// This finds each route by itself, and fails if one crew can see or change another's records.
test "each route keeps engineers apart" {
  set_time_limit(5m)
  access_test.run(with_server, set_up_crew, [
    :shared("GET /vessels/*"),
    :shared("GET /certificates"),
    :shared("GET /certificates/:certificate_id"),
    :shared_input("GET /certificates/*", "certificate_id"),
    :shared_input("POST /periods", "vessel_id"),
  ])
}

// Her chief on the Tern is an outsider too, since he may only see her service there.
test "no reply tells an outsider about her service or her postings" {
  set_time_limit(10m)
  two_worlds.run(with_server, worlds => {
    (crew, skua) = (Crew([recently]), add_vessel("Skua"))
    (bo, relief) = (add_engineer("bo"), add_chief("relief", [skua]))
    _ = crew.serve(-59, -40)
    _ = bo.submit(skua, -28, -9)

    // Ids show how many periods there are, so the other world has someone else's in place of hers.
    hidden = worlds.secretly_either(
      owner: crew.ann.client,
      outsiders: [bo.client, crew.chief.client],
      () => {
        expect crew.plan(31, 60, true).status() == 201
        relief.attest(crew.ann.submit(skua, -28, -1).int_at("id"))
      },
      () => relief.submit(skua, -424, -423, "chief"),
    )

    for outsider in [bo.client, crew.chief.client] {
      for action in ["attest", "reject"] {
        expect outsider.post("/periods/{hidden.int_at("id")}/{action}", "").body
          == outsider.post("/periods/99/{action}", "").body
      }
    }

    worlds.also_get([
      "/periods?limit=1",
      "/postings?limit=1",
      crew.path(),
      "{crew.path()}/stretches/1",
      "{crew.path()}/rotation?leave_days=10",
    ])
  })
}

// Each seed takes about a minute, so all 128 would hold up every landing.
type FewSeeds = u8 where it < 8

test "no sequence of requests breaks a rule of the database's, or gets a 500" (seed: FewSeeds) {
  set_time_limit(5m)
  request_search.run(with_server, seed, set_up_crew, requests: 150)
}
