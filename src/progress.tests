// Scenes of what attested service counts for. plans.tests has the forecast, and rotation.tests the
// rotation.
import keys { KeyChecks }
import server/scenarios
import ./scenes {
  Crew, a_month, add_chief, add_vessel, fake_keys, in_all, office, on, recently, set_power, stop,
  stoppage_json, with_server,
}

with scenarios
with Keys, KeyChecks = fake_keys()

// ## Days earned

test "service only counts while it's attested" {
  with_server(() => {
    crew = Crew([in_all])
    id = crew.serve(-59, -29, fate: :pending)
    _ = crew.serve(-28, -1, fate: :rejected)
    expect crew.lacking() == "100.00"
    expect crew.chief.attest(id).status() == 200 and crew.lacking() == "69.00"
    expect office().post("/periods/{id}/void", "").status() == 200 and crew.lacking() == "100.00"
  })
}

test "progress follows rank, power and dock, and counts an overlap once" {
  with_server(() => {
    crew = Crew([in_all, recently])
    _ = crew.serve(on("2026-01-01"), on("2026-01-31"), "fourth")
    _ = crew.serve(on("2026-02-01"), on("2026-03-31"))
    _ = crew.serve(on("2026-03-20"), on("2026-04-11"), "second")
    expect crew.lacking() == "30.00"

    // These are recorded after the service, and the first and last touch it by one day.
    _ = stop(crew.vessel, on("2026-01-20"), on("2026-02-01"), "laid_up")
    _ = stop(crew.vessel, on("2026-03-01"), on("2026-03-15"))
    _ = stop(crew.vessel, on("2026-04-11"), on("2026-05-01"))
    _ = set_power(crew.vessel, on("2026-04-02"), 2999)
    shown = crew.progress()
    expect shown.json_at("requirements.0.sea_days") == "48.50"  // 27 + 17 + 9 / 2
    expect shown.json_at("requirements.0.dock_days") == "10.00"
    expect shown.json_at("requirements.0.dock_days_over_cap") == "5.50"
    expect shown.json_at("requirements.0.lacking_days") == "41.50"
    expect shown.json_at("requirements.1.lacking_days") == "30.00"
    expect shown.json_at("is_ready") == "false"
  })
}

test "half a day at sea displaces a whole day in dock, even where that undoes readiness" {
  with_server(() => {
    (crew, small) = (Crew([Requirement { ..recently, dock_cap_days: 30 }]), add_vessel("Skua", 750))
    _ = stop(crew.vessel, -29, 0)
    _ = crew.serve(-29, 0)
    expect crew.lacking() == "0.00"

    id = crew.ann.submit(small, 0, 0).int_at("id")
    expect add_chief("di", [small]).attest(id).status() == 200
    expect crew.lacking() == "0.50"
  })
}

// Her days at sea, in dock, over the cap and lacking, and then whether she's ready.
fn figures(crew: Crew) -> Text {
  shown = crew.progress()
  days = ["sea_days", "dock_days", "dock_days_over_cap", "lacking_days"].map(
    name => shown.json_at("requirements.0.{name}")
  )
  "{days.join(" ")} {shown.json_at("is_ready")}"
}

test "correcting or removing a stoppage changes what past service counts for" {
  with_server(() => {
    crew = Crew([a_month], kw: 4500)
    _ = crew.serve(-40, -1)
    path = "/stoppages/{stop(crew.vessel, -40, -26).int_at("id")}"
    expect figures(crew) == "25.00 10.00 5.00 0.00 true"

    expect office().put(path, stoppage_json(-40, -11)).status() == 200
    expect figures(crew) == "10.00 10.00 20.00 10.00 false"
    expect office().put(path, stoppage_json(-40, -11, "laid_up")).status() == 200
    expect figures(crew) == "10.00 0.00 0.00 20.00 false"

    expect office().delete(path).status() == 204
    expect figures(crew) == "40.00 0.00 0.00 0.00 true"
    expect office().delete(path).status() == 404
  })
}

// ## Stretches

test "service is cut wherever its reason for counting changes" {
  with_server(() => {
    crew = Crew([Requirement { ..in_all, window_days: 425 }])  // It begins on 2026-01-01.
    _ = crew.serve(on("2025-12-30"), on("2026-01-31"))
    _ = crew.serve(on("2026-01-30"), on("2026-03-31"))
    _ = crew.serve(on("2026-05-01"), on("2026-05-02"), "fourth")
    _ = crew.ann.submit(crew.vessel, on("2026-06-01"), on("2026-06-02"))
    _ = stop(crew.vessel, on("2026-01-10"), on("2026-01-21"))
    _ = stop(crew.vessel, on("2026-02-01"), on("2026-02-02"), "laid_up")
    _ = set_power(crew.vessel, on("2026-03-01"), 750)
    _ = set_power(crew.vessel, on("2026-03-30"), 749)

    unrated = office().post("/vessels", `{"name":"Skua"}`).int_at("id")
    _ = office().put("/vessels/{unrated}/chiefs/{crew.chief.id}", "")
    _ = crew.chief.attest(crew.ann.submit(unrated, on("2026-07-01"), on("2026-07-02")).int_at("id"))
    expect crew.stretches() == [
      "2025-12-30 2025-12-31 not_at_all outside_window 0.00",
      "2026-01-01 2026-01-09 fully at_sea 9.00",
      "2026-01-10 2026-01-19 fully in_dock 10.00",
      "2026-01-20 2026-01-21 not_at_all dock_cap_reached 0.00",
      "2026-01-22 2026-01-31 fully at_sea 10.00",
      "2026-01-30 2026-01-31 not_at_all counted_elsewhere 0.00",
      "2026-02-01 2026-02-02 not_at_all laid_up 0.00",
      "2026-02-03 2026-02-28 fully at_sea 26.00",
      "2026-03-01 2026-03-29 partly part_power 14.50",
      "2026-03-30 2026-03-31 not_at_all power_too_low 0.00",
      "2026-05-01 2026-05-02 not_at_all rank_too_low 0.00",
      "2026-06-01 2026-06-02 not_at_all not_attested 0.00",
      "2026-07-01 2026-07-02 not_at_all power_unknown 0.00",
    ]
    expect crew.lacking() == "30.50"
    for number in [0, 2] {
      expect office().get("{crew.path()}/stretches/{number}").status() == 404
    }

    expect crew.chief.client.get("{crew.path()}/stretches/1").status() == 404
  })
}

// ## Who sees it

test "only the engineer and the office see her progress" {
  with_server(() => {
    crew = Crew([recently])
    _ = crew.serve(-29, 0)
    expect office().get(crew.path()).json_at("is_ready") == "true"
    expect crew.chief.client.get(crew.path()).status() == 404
  })
}

test "the office pages through every engineer's progress" {
  with_server(() => {
    crew = Crew([in_all])
    _ = crew.serve(-59, -29)
    path = "/certificates/{crew.certificate}/progress"
    first = office().get("{path}?limit=1")
    expect first.json_at("items.0") == crew.progress().body
    second = office().get("{path}?after={first.text_at("next")}")
    expect second.int_at("items.size") == 1 and second.text_at("items.0.engineer.name") == "cy"
    expect second.json_at("items.0.requirements.0.lacking_days") == "100.00"
    expect crew.chief.client.get(path).json_at("items") == second.json_at("items")
  })
}
