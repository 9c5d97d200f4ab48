// Tests that try every route. Each subject's own scenes are beside its module, and the helpers that
// they share are in scenes.tests.
import keys { KeyChecks }
import server/access_test { Customer }
import server/request_search
import server/scenarios
import server/two_worlds
import ./scenes {
  Crew, aboard, add_certificate, add_chief, add_engineer, add_vessel, certificate_json, confirm_all,
  fake_keys, in_all, office, recently, stop, stoppage_json, with_server,
}

with scenarios
with Keys, KeyChecks = fake_keys()

// An engineer and her chief, on a vessel of their own, with a row of each kind.
fn set_up_crew(name: Str) -> Customer {
  vessel = add_vessel("Tern")
  (ann, chief) = (add_engineer(name), add_chief("{name} chief", [vessel]))
  crew = Crew { ann, chief, vessel, certificate: add_certificate([in_all, recently]) }
  _ = office().put("/certificates/{crew.certificate}", certificate_json([in_all, recently]))
  stoppage = stop(vessel, -50, -41).int_at("id")
  _ = office().put("/stoppages/{stoppage}", stoppage_json(-50, -40))
  _ = crew.serve(-59, -29)
  _ = crew.serve(-28, -27, fate: :rejected)
  _ = ann.client.delete("/periods/{ann.submit(vessel, -26, -25).int_at("id")}")
  _ = chief.sign_off(vessel, ann.submit(vessel, -90, -60).int_at("id"))
  _ = ann.submit(vessel, -24, -1)
  as_chief = aboard(vessel, 61, 183, "chief").put("engineer_id", ann.id)
  _ = office().post("/postings", as_chief.finish())
  _ = confirm_all([crew.plan(31, 60, true).int_at("id")])
  _ = crew.progress()
  _ = crew.stretches()
  _ = crew.rotation(10)
  for list in ["/periods", "/postings"] {
    _ = ann.client.get("{list}?after={ann.client.get("{list}?limit=1").text_at("next")}")
  }

  Customer {
    people: [ann.client, chief.client],
    staff: [office()],
    staff_only: [
      "/people/*",
      "POST PUT DELETE /vessels/* except /vessels/:vessel_id/attest",
      "/stoppages/*",
      "POST PUT DELETE /certificates/*",
      "POST PUT DELETE /postings/*",
      "POST /periods/:period_id/void",
    ],
  }
}

// This finds each route by itself, and fails if one crew can see or change another's records.
test "each route keeps engineers apart" {
  set_time_limit(5m)
  access_test.run(with_server, set_up_crew, [
    :shared("GET /vessels/*"),
    :shared("GET /certificates"),
    :shared("GET /certificates/:certificate_id"),
    :shared_input("GET /certificates/*", "certificate_id"),
    :shared_input("POST /periods", "vessel_id"),
  ])
}

// Her chief on the Tern is an outsider too, since he may only see her service there.
test "no reply tells an outsider about her service or her postings" {
  set_time_limit(10m)
  two_worlds.run(with_server, worlds => {
    (crew, skua) = (Crew([recently]), add_vessel("Skua"))
    (bo, relief) = (add_engineer("bo"), add_chief("relief", [skua]))
    _ = crew.serve(-59, -40)
    _ = bo.submit(skua, -28, -9)

    // Ids show how many periods there are, so the other world has someone else's in place of hers.
    hidden = worlds.secretly_either(
      owner: crew.ann.client,
      outsiders: [bo.client, crew.chief.client],
      () => {
        expect crew.plan(31, 60, true).status() == 201
        relief.attest(crew.ann.submit(skua, -28, -1).int_at("id"))
      },
      () => relief.submit(skua, -424, -423, "chief"),
    )

    for outsider in [bo.client, crew.chief.client] {
      for action in ["attest", "reject"] {
        expect outsider.post("/periods/{hidden.int_at("id")}/{action}", "").body
          == outsider.post("/periods/99/{action}", "").body
      }
    }

    worlds.also_get([
      "/periods?limit=1",
      "/postings?limit=1",
      crew.path(),
      "{crew.path()}/stretches/1",
      "{crew.path()}/rotation?leave_days=10",
    ])
  })
}

// Each seed takes about a minute, so all 128 would hold up every landing.
type FewSeeds = u8 where it < 8

test "no sequence of requests breaks a rule of the database's, or gets a 500" (seed: FewSeeds) {
  set_time_limit(5m)
  request_search.run(with_server, seed, set_up_crew, requests: 150)
}
