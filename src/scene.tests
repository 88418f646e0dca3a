// Helpers for tests that run the real server beside an empty database, on a simulated network and
// clock. The clock starts just after 09:00 UTC on Monday 2027-03-01, which is 03:00 at the
// plant, in the night shift.
import json
import keys { FakeKeys }
import sql
import server/db { Schema }
import server/scenarios { Reply, TestClient, anonymous, as_user, move_clock }
import server/test_db
import ./database
import ./main
import ./measures { Value }
import ./plant_model

pub const usual_zone: Text = "PLANT_TIME_ZONE=America/Chicago"
pub const usual_shifts: Text = "SHIFTS=day=06:00,evening=14:00,night=22:00"

pub fn with_server(scene: fn()) { with_old_database(database.Migrations.steps.size, [], scene) }

// The database has had only its first migrations, and the server runs the rest as it starts.
pub fn with_old_database(migrations: Size, inserts: [sql.Sql], scene: fn()) {
  settings = ["MANAGER_NAME=meg", "MANAGER_PASSWORD={password_of("meg")}", usual_zone, usual_shifts]
  test_db.run(
    main.main,
    database.Migrations.steps[..migrations],
    settings: settings.map(s => s[..]),
    inserts: inserts,
    scene: scene,
  )
}

// The test database accepts any client, so its password is empty.
pub fn database_keys() -> FakeKeys { FakeKeys.with_keys([("DATABASE_URL", "".bytes)]) }

pub fn password_of(name: Str) -> Text { "the password of {name}" }

pub fn try_login(name: Str, password: Str) -> Reply {
  anonymous().post("/login", json.object().put("name", name).put("password", password).finish())
}

pub fn signed_in(name: Str) -> TestClient {
  as_user(name).with_login(try_login(name, password_of(name)))
}

pub fn manager() -> TestClient { signed_in("meg") }

pub fn try_add_account(by: TestClient, name: Str, role: Str) -> Reply {
  body = json.object().put("name", name).put("role", role).put("password", password_of(name))
  by.post("/accounts", body.finish())
}

// Adds an account, and returns its owner, signed in.
pub fn hire(name: Str, role: Str) -> TestClient {
  expect try_add_account(manager(), name, role).status() == 201
  signed_in(name)
}

pub fn account_path(person: TestClient) -> Text { "/accounts/{person.get("/me").text_at("id")}" }

// `at` is a time on the plant's clocks in winter, such as "2027-01-15T10:00:00".
pub fn set_clock(at: Str) {
  wanted = plant_model.moment("{at}-06:00")
  move_clock(wanted - Clock.now())

  // The clock moves by whole milliseconds, and so may have stopped short.
  if Clock.now() < wanted { move_clock(1ms) }
}

// `at` is a time on the plant's clocks in winter, such as "2027-02-28T08:00".
pub fn enter(by: TestClient, measure: Str, value: Str, at: Str) -> Reply {
  by.post(
    "/readings",
    "\{\"measure\":\"{measure}\",\"value\":{value},\"taken_at\":\"{at}:00-06:00\"\}",
  )
}

pub fn enter_settled(by: TestClient, minutes: Int, value: Int, at: Str) -> Reply {
  body = json.object().put("measure", "settled_volume").put("minutes", minutes).put("value", value)
  by.post("/readings", body.put("taken_at", "{at}:00-06:00").finish())
}

// Enters a reading that was taken at 08:00 on `day`, and expects it to be accepted.
pub fn enter_on(by: TestClient, day: Str, measure: Str, value: Value) {
  expect enter(by, measure, "{value}", "{day}T08:00").status() == 201
}

// One day's readings, which give an index of 120 and a sludge age of 10 days. A test names just
// those that it changes, and none leaves one out.
pub data UsualDay {
  settled_volume: Int? = 300,
  aeration_volume: Value? = 4_000,
  mixed_liquor_solids: Value? = 2_500,
  waste_solids: Value? = 8_000,
  effluent_solids: Value? = 10,
  influent_flow: Value? = 10_000,
  waste_flow: Value? = 112.64,
}

// These give a sludge age of 12.5 days.
pub const without_effluent = UsualDay {
  effluent_solids: none,
  influent_flow: none,
  waste_flow: 100,
}

pub fn enter_usual_day(by: TestClient, day: Str, readings: UsualDay = UsualDay {}) {
  if readings.settled_volume is some(volume) {
    expect enter_settled(by, 30, volume, "{day}T08:00").status() == 201
  }

  for (measure, value) in [
    ("aeration_volume", readings.aeration_volume),
    ("mixed_liquor_solids", readings.mixed_liquor_solids),
    ("waste_solids", readings.waste_solids),
    ("effluent_solids", readings.effluent_solids),
    ("influent_flow", readings.influent_flow),
    ("waste_flow", readings.waste_flow),
  ] {
    enter_on(by, day, measure, value else continue)
  }
}

// Moves the clock to 10:00 on Sunday 2027-01-17, at a plant that wastes 140 m3/d on weekdays and
// nothing at the weekend. Its aeration volume was read once, on the 1st. Returns the supervisor who
// entered the readings.
pub fn after_weekday_wasting(readings: UsualDay = UsualDay {}) -> TestClient {
  set_clock("2027-01-17T10:00:00")
  sue = hire("sue", "supervisor")
  if readings.aeration_volume is some(volume) {
    enter_on(sue, "2027-01-01", "aeration_volume", volume)
  }

  weekday = UsualDay { ..readings, aeration_volume: none, waste_flow: 140 }
  for day in 11..=15 { enter_usual_day(sue, "2027-01-{day}", weekday) }
  for day in 16..=17 { enter_on(sue, "2027-01-{day}", "waste_flow", 0) }
  sue
}

// Starts at 10:00 on Monday 2027-01-18, in a shift that ends at 14:00. The scene is given an
// operator and a supervisor.
pub fn on_monday(scene: fn(TestClient, TestClient)) {
  with_server(() => {
    set_clock("2027-01-18T09:59:00")
    (oli, sue) = (hire("oli", "operator"), hire("sue", "supervisor"))
    set_clock("2027-01-18T10:00:00")
    scene(oli, sue)
  })
}

pub fn void_reading(by: TestClient, added: Reply, reason: Str = "a typo") -> Reply {
  by.post("/readings/{added.int_at("id")}/void", json.object().put("reason", reason).finish())
}

pub fn is_too_late(reply: Reply) -> Bool {
  reply.status() == 403 and reply.text_at("error") == "too_late"
}

pub fn order_rate(by: TestClient, rate: Int) -> Reply {
  by.post("/wasting-orders", json.object().put("rate", rate).finish())
}

pub fn order_batch(by: TestClient, rate: Str, hours: Str) -> Reply {
  by.post("/wasting-orders", "\{\"rate\":{rate},\"hours\":{hours}\}")
}

pub fn current(by: TestClient) -> Reply { by.get("/wasting-orders/current") }

pub fn has_expired(by: TestClient, order: Reply) -> Bool {
  shown = current(by)
  shown.json_at("in_force") == "null" and shown.json_at("expired") == order.body
}

pub fn set_target(by: TestClient, days: Str) -> Reply {
  by.post("/target-age", "\{\"days\":{days}\}")
}

// Returns the targets of the days up to `last`, with a dash for a day that has none.
pub fn targets_shown(by: TestClient, days: Int, last: Str) -> Text {
  trend = json.parse(by.get("/trend?days={days}&to={last}").body)
  var targets = List<Text>()
  for day in trend.at("days").items() {
    targets.push(day.at("target_days").opt_float().map(target => "{target}") else "-")
  }

  targets.join(" ")
}

// Sends a statement straight to the database, as another program might.
pub fn run_sql(statement: sql.Sql) {
  with db.Pool = db.new_pool(), db.Db = test_db.of_scene() {
    db.transaction(tx => tx.execute(db.unchecked(statement)))
  }
}

pub fn breaks_rule(statement: sql.Sql, rule: Str) -> Bool {
  run_sql(statement) catch e {
    return if e.cause is :constraint(name) { name == rule } else { e.reason.contains(rule) }
  }

  false
}
