// Scenes of recording a vessel's power and stoppages. turns.tests has stoppages that are sent at
// once.
import keys { KeyChecks }
import server/scenarios
import ./scenes { add_engineer, fake_keys, office, on, stop, stoppage_json, with_server }

with scenarios
with Keys, KeyChecks = fake_keys()

test "the office records and corrects a vessel's power" {
  with_server(() => {
    (ann, tern) = (add_engineer("ann"), scenes.add_vessel("Tern"))
    for kw in [900, 750] {
      expect scenes.set_power(tern, on("1990-01-01"), kw).status() == 204
    }

    expect scenes.set_power(tern, on("1990-01-01"), -1).status() == 400
    expect scenes.set_power(tern + 1, on("1990-01-01"), 750).status() == 404
    expect ann.client.put("/vessels/{tern}/power/1990-01-01", `{"kw":9000}`).status() == 403

    shown = ann.client.get("/vessels/{tern}")
    expect shown.int_at("power.size") == 2 and shown.int_at("power.0.kw") == 750
    expect office().delete("/vessels/{tern}/power/1990-01-01").status() == 204
    expect ann.client.get("/vessels/{tern}").int_at("power.0.kw") == 3000
  })
}

test "a vessel has one status on each day" {
  with_server(() => {
    (tern, skua) = (scenes.add_vessel("Tern"), scenes.add_vessel("Skua"))
    id = stop(tern, on("2026-01-01"), on("2026-01-10")).int_at("id")
    expect stop(tern, on("2026-01-10"), on("2026-01-20"), "laid_up").text_at("code") == "overlap"
    expect stop(tern, on("2026-01-11"), on("2026-01-20"), "laid_up").status() == 201
    expect stop(skua, on("2026-01-01"), on("2026-01-10")).status() == 201
    expect office()
        .put("/stoppages/{id}", stoppage_json(on("2026-01-01"), on("2026-01-11")))
        .text_at("code")
      == "overlap"
    expect office()
        .put("/stoppages/{id}", stoppage_json(on("2026-01-02"), on("2026-01-10")))
        .status()
      == 200

    expect stop(tern, on("2026-03-02"), on("2026-03-01")).status() == 400
    expect stop(tern, on("2026-03-01"), on("2026-03-02"), "at_sea").status() == 400
    expect stop(tern, on("2026-03-01"), on("2100-01-01")).status() == 400
    expect office().delete("/stoppages/{id}").status() == 204
    expect office().get("/vessels/{tern}").int_at("stoppages.size") == 1
  })
}
