// These tests run the real server beside an empty database, on a simulated network and clock. Each
// begins on 2027-03-01.
import json
import keys { FakeKeys }
import server/db { Schema }
import server/scenarios { Reply, TestClient, anonymous, as_user }
import server/test_db

with scenarios

const admin_token: Str = "the admin's token for tests"

// The test database accepts any client, so its password is empty.
with Keys, KeyChecks =
  FakeKeys.with_keys([("DATABASE_URL", "".bytes), ("ADMIN_TOKEN", admin_token.bytes)])

fn with_server(scene: fn()) { test_db.run(main, database.Migrations.steps, scene) }

fn with_token(name: Str, token: Str) -> TestClient {
  as_user(name).with_header("authorization", "Bearer {token}")
}

fn office() -> TestClient { with_token("admin", admin_token) }

// ## People

fn person_json(name: Str) -> Text {
  json.object().put("staff_number", "no. {name}").put("name", name).put("role", "engineer").finish()
}

test "the office adds each person once" {
  with_server(() => {
    expect anonymous().post("/people", person_json("ann")).status() == 401
    expect office().post("/people", person_json("ann")).text_at("name") == "ann"
    expect office().post("/people", person_json("ann")).text_at("code") == "staff_number_taken"
  })
}
