// These tests run the real server beside an empty database, on a simulated network and clock. Each
// begins on 2027-03-01.
import json
import keys { FakeKeys }
import server/db { Schema }
import server/scenarios { Reply, TestClient, anonymous, as_user }
import server/test_db

with scenarios

const admin_token: Str = "the admin's token for tests"

// The test database accepts any client, so its password is empty.
with Keys, KeyChecks =
  FakeKeys.with_keys([("DATABASE_URL", "".bytes), ("ADMIN_TOKEN", admin_token.bytes)])

fn with_server(scene: fn()) { test_db.run(main, database.Migrations.steps, scene) }

fn with_token(name: Str, token: Str) -> TestClient {
  as_user(name).with_header("authorization", "Bearer {token}")
}

fn office() -> TestClient { with_token("admin", admin_token) }

// ## People

fn person_json(name: Str) -> Text {
  json.object().put("staff_number", "no. {name}").put("name", name).put("role", "engineer").finish()
}

data Engineer { id: Int, client: TestClient }

fn add_engineer(name: Str) -> Engineer {
  id = office().post("/people", person_json(name)).int_at("id")
  Engineer {
    id,
    client: with_token(name, office().post("/people/{id}/token", "").text_at("token")),
  }
}

test "the office adds each person once" {
  with_server(() => {
    expect anonymous().post("/people", person_json("ann")).status() == 401
    expect office().post("/people", person_json("ann")).text_at("name") == "ann"
    expect office().post("/people", person_json("ann")).text_at("code") == "staff_number_taken"
  })
}

test "only the office hands out tokens, and each works until it's replaced or revoked" {
  with_server(() => {
    ann = add_engineer("ann")
    path = "/people/{ann.id}/token"
    expect ann.client.get("/me").text_at("name") == "ann"
    expect ann.client.post(path, "").status() == 403 and ann.client.get("/people").status() == 403
    expect office().get("/people").int_at("items.size") == 2

    renewed = with_token("ann", office().post(path, "").text_at("token"))
    expect ann.client.get("/me").status() == 401 and renewed.get("/me").status() == 200
    expect office().delete(path).status() == 204
    expect renewed.get("/me").status() == 401
  })
}
