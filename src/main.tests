// These tests run the real server beside an empty database, on a simulated network and clock. Each
// begins on 2027-03-01.
import json
import keys { FakeKeys }
import server/db { Schema }
import server/scenarios { Reply, TestClient, anonymous, as_user }
import server/test_db

with scenarios

const admin_token: Str = "the admin's token for tests"

// The test database accepts any client, so its password is empty.
with Keys, KeyChecks =
  FakeKeys.with_keys([("DATABASE_URL", "".bytes), ("ADMIN_TOKEN", admin_token.bytes)])

fn with_server(scene: fn()) { test_db.run(main, database.Migrations.steps, scene) }

fn with_token(name: Str, token: Str) -> TestClient {
  as_user(name).with_header("authorization", "Bearer {token}")
}

fn office() -> TestClient { with_token("admin", admin_token) }

// ## People

fn person_json(name: Str) -> Text {
  json.object().put("staff_number", "no. {name}").put("name", name).put("role", "engineer").finish()
}

data Engineer { id: Int, client: TestClient }

fn add_engineer(name: Str) -> Engineer {
  id = office().post("/people", person_json(name)).int_at("id")
  Engineer {
    id,
    client: with_token(name, office().post("/people/{id}/token", "").text_at("token")),
  }
}

test "the office adds each person once" {
  with_server(() => {
    expect anonymous().post("/people", person_json("ann")).status() == 401
    expect office().post("/people", person_json("ann")).text_at("name") == "ann"
    expect office().post("/people", person_json("ann")).text_at("code") == "staff_number_taken"
  })
}

test "only the office hands out tokens, and each works until it's replaced or revoked" {
  with_server(() => {
    ann = add_engineer("ann")
    path = "/people/{ann.id}/token"
    expect ann.client.get("/me").text_at("name") == "ann"
    expect ann.client.post(path, "").status() == 403 and ann.client.get("/people").status() == 403
    expect office().get("/people").int_at("items.size") == 2

    renewed = with_token("ann", office().post(path, "").text_at("token"))
    expect ann.client.get("/me").status() == 401 and renewed.get("/me").status() == 200
    expect office().delete(path).status() == 204
    expect renewed.get("/me").status() == 401
  })
}

// ## Vessels

fn set_power(vessel: Int, from_day: Str, kw: Int) -> Reply {
  office().put("/vessels/{vessel}/power/{from_day}", json.object().put("kw", kw).finish())
}

fn add_vessel(name: Str, kw: Int = 3000) -> Int {
  id = office().post("/vessels", json.object().put("name", name).finish()).int_at("id")
  expect set_power(id, "2000-01-01", kw).status() == 204
  id
}

fn stoppage_json(first_day: Str, last_day: Str, status: Str = "in_dock") -> Text {
  json.object().put("status", status).put("first_day", first_day).put("last_day", last_day).finish()
}

fn stop(vessel: Int, first_day: Str, last_day: Str, status: Str = "in_dock") -> Reply {
  office().post("/vessels/{vessel}/stoppages", stoppage_json(first_day, last_day, status))
}

test "the office records and corrects a vessel's power" {
  with_server(() => {
    (ann, tern) = (add_engineer("ann"), add_vessel("Tern"))
    for kw in [900, 750] { expect set_power(tern, "1990-01-01", kw).status() == 204 }
    expect set_power(tern, "1990-01-01", -1).status() == 400
    expect set_power(tern + 1, "1990-01-01", 750).status() == 404
    expect ann.client.put("/vessels/{tern}/power/1990-01-01", `{"kw":9000}`).status() == 403

    shown = ann.client.get("/vessels/{tern}")
    expect shown.int_at("power.size") == 2 and shown.int_at("power.0.kw") == 750
    expect office().delete("/vessels/{tern}/power/1990-01-01").status() == 204
    expect ann.client.get("/vessels/{tern}").int_at("power.0.kw") == 3000
  })
}

test "a vessel has one status on each day" {
  with_server(() => {
    (tern, skua) = (add_vessel("Tern"), add_vessel("Skua"))
    id = stop(tern, "2026-01-01", "2026-01-10").int_at("id")
    expect stop(tern, "2026-01-10", "2026-01-20", "laid_up").text_at("code") == "overlap"
    expect stop(tern, "2026-01-11", "2026-01-20", "laid_up").status() == 201
    expect stop(skua, "2026-01-01", "2026-01-10").status() == 201
    expect office()
        .put("/stoppages/{id}", stoppage_json("2026-01-01", "2026-01-11"))
        .text_at("code")
      == "overlap"
    expect office().put("/stoppages/{id}", stoppage_json("2026-01-02", "2026-01-10")).status()
      == 200

    expect stop(tern, "2026-03-02", "2026-03-01").status() == 400
    expect stop(tern, "2026-03-01", "2026-03-02", "at_sea").status() == 400
    expect stop(tern, "2026-03-01", "2100-01-01").status() == 400
    expect office().delete("/stoppages/{id}").status() == 204
    expect office().get("/vessels/{tern}").int_at("stoppages.size") == 1
  })
}

// ## Periods aboard

fn aboard(vessel: Int, first_day: Str, last_day: Str, rank: Str = "third") -> json.Writer {
  json.object()
    .put("vessel_id", vessel)
    .put("rank", rank)
    .put("first_day", first_day)
    .put("last_day", last_day)
}

fn Engineer.submit(self, vessel: Int, first_day: Str, last_day: Str, rank: Str = "third") -> Reply {
  @client.post("/periods", aboard(vessel, first_day, last_day, rank).finish())
}

test "an engineer submits a period, which only they can withdraw" {
  with_server(() => {
    (ann, bo, tern) = (add_engineer("ann"), add_engineer("bo"), add_vessel("Tern"))
    id = ann.submit(tern, "2027-01-01", "2027-03-01").int_at("id")
    path = "/periods/{id}"
    expect ann.client.get(path).text_at("state") == "pending"
    expect office().get("/periods?engineer_id={ann.id}&state=pending").int_at("items.size") == 1
    expect office().get("/periods?engineer_id={bo.id}").int_at("items.size") == 0
    expect bo.client.get("/periods").int_at("items.size") == 0
    expect bo.client.get(path).status() == 404 and bo.client.delete(path).status() == 404
    expect office().delete(path).status() == 403
    expect ann.client.delete(path).status() == 204 and ann.client.get(path).status() == 404
  })
}

test "a period has to be in order, in the past, on a known vessel and within the quota" {
  with_server(() => {
    (ann, tern) = (add_engineer("ann"), add_vessel("Tern"))
    expect ann.submit(tern, "2027-01-02", "2027-01-01").status() == 400
    expect ann.submit(tern, "2027-01-01", "2027-03-02").text_at("code") == "in_future"
    expect ann.submit(tern, "2027-01-01", "2027-01-02", "admiral").status() == 400
    expect ann.submit(tern + 1, "2027-01-01", "2027-01-02").status() == 404
    expect ann.submit(tern, "1950-01-01", "2026-12-31").status() == 201
    expect ann.submit(tern, "1950-01-01", "2026-12-31").text_at("code") == "over_quota"
  })
}

test "a retry doesn't submit twice, even if a reply is lost" {
  with_server(() => {
    (ann, tern) = (add_engineer("ann"), add_vessel("Tern"))
    retrying = Engineer { id: ann.id, client: ann.client.with_header("idempotency-key", "k") }
    _ = simulate(only: [:lost_reply], () => retrying.submit(tern, "2027-01-01", "2027-01-31"))
    expect retrying.submit(tern, "2027-01-01", "2027-01-31").status() == 201
    expect ann.client.get("/periods").int_at("items.size") == 1
  })
}
