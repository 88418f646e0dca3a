// Helpers for tests that run the real server beside an empty database, on a simulated network and
// clock. The clock starts just after 09:00 UTC on Monday 2027-03-01.
import json
import keys { FakeKeys }
import server/db { Schema }
import server/scenarios { Reply, TestClient, anonymous, as_user }
import server/test_db
import ./database
import ./main

pub fn with_server(scene: fn()) {
  settings = ["MANAGER_NAME=meg", "MANAGER_PASSWORD={password_of("meg")}"]

  // The test database accepts any client, so its password is empty.
  with Keys, KeyChecks = FakeKeys.with_keys([("DATABASE_URL", "".bytes)]) {
    test_db.run(main.main, database.Migrations.steps, settings: settings.map(s => s[..]), scene)
  }
}

pub fn password_of(name: Str) -> Text { "the password of {name}" }

pub fn try_login(name: Str, password: Str) -> Reply {
  anonymous().post("/login", json.object().put("name", name).put("password", password).finish())
}

pub fn log_in(name: Str) -> TestClient {
  as_user(name).with_login(try_login(name, password_of(name)))
}

pub fn manager() -> TestClient { log_in("meg") }
