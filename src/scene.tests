// Helpers for tests that run the real server beside an empty database, on a simulated network and
// clock. The clock starts just after 09:00 UTC on Monday 2027-03-01, which is 03:00 at the
// plant, in the night shift.
import json
import keys { FakeKeys }
import server/db { Schema }
import server/scenarios { Reply, TestClient, anonymous, as_user }
import server/test_db
import ./database
import ./main

pub fn with_server(scene: fn()) {
  settings = [
    "MANAGER_NAME=meg",
    "MANAGER_PASSWORD={password_of("meg")}",
    "PLANT_TIME_ZONE=America/Chicago",
    "SHIFTS=day=06:00,evening=14:00,night=22:00",
  ]

  // The test database accepts any client, so its password is empty.
  with Keys, KeyChecks = FakeKeys.with_keys([("DATABASE_URL", "".bytes)]) {
    test_db.run(main.main, database.Migrations.steps, settings: settings.map(s => s[..]), scene)
  }
}

pub fn password_of(name: Str) -> Text { "the password of {name}" }

pub fn try_login(name: Str, password: Str) -> Reply {
  anonymous().post("/login", json.object().put("name", name).put("password", password).finish())
}

pub fn signed_in(name: Str) -> TestClient {
  as_user(name).with_login(try_login(name, password_of(name)))
}

pub fn manager() -> TestClient { signed_in("meg") }

pub fn try_add_account(by: TestClient, name: Str, role: Str) -> Reply {
  body = json.object().put("name", name).put("role", role).put("password", password_of(name))
  by.post("/accounts", body.finish())
}

// Adds an account, and returns its owner, signed in.
pub fn hire(name: Str, role: Str) -> TestClient {
  expect try_add_account(manager(), name, role).status() == 201
  signed_in(name)
}

pub fn account_path(person: TestClient) -> Text { "/accounts/{person.get("/me").text_at("id")}" }
