// These tests run the real server beside an empty database, on a simulated network and clock.
import keys { FakeKeys }
import server/db { Schema }
import server/scenarios { TestClient, anonymous, as_user }
import server/test_db

with scenarios

const admin_token: Str = "the admin's token for tests"

// The test database accepts any client, so its password is empty.
with Keys, KeyChecks =
  FakeKeys.with_keys([("DATABASE_URL", "".bytes), ("ADMIN_TOKEN", admin_token.bytes)])

fn with_server(scene: fn()) { test_db.run(main, database.Migrations.steps, scene) }

fn with_token(name: Str, token: Str) -> TestClient {
  as_user(name).with_header("authorization", "Bearer {token}")
}

fn lead() -> TestClient { with_token("admin", admin_token) }

// ## Accounts

test "the admin's token signs in a lead, and no other token does" {
  with_server(() => {
    expect lead().get("/me").text_at("role") == "lead"
    expect anonymous().get("/me").status() == 401
    expect with_token("stranger", "a guess").get("/me").status() == 401
  })
}
