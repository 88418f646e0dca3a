import json
import keys
import server/access_test { Customer }
import server/request_search
import server/scenarios
import server/test_db
import ./measures
import ./scene {
  account_path, enter, enter_settled, hire, manager, order_rate, void_reading, with_server,
}

with scenarios, keys.Keys, keys.KeyChecks = scene.database_keys()

fn set_up_crew(name: Str) -> Customer {
  boss = hire("{name}-manager", "manager")
  supervisor = hire("{name}-supervisor", "supervisor")
  operator = hire("{name}-operator", "operator")
  spare = hire("{name}-spare", "supervisor")

  settled = enter_settled(operator, 30, 300, "2027-03-01T01:00")
  _ = void_reading(
    operator,
    enter(operator, "waste_flow", "1", "2027-03-01T01:00"),
    "{name} slipped",
  )
  for measure in measures.Measure.all {
    if measure != :settled_volume { _ = enter(operator, measure.name, "10", "2027-03-01T02:00") }
  }

  _ = scene.set_target(supervisor, "10")
  _ = order_rate(supervisor, 120)
  _ = operator.get("/readings/{settled.int_at("id")}/volume-index")
  _ = operator.get("/days/2027-03-01")
  _ = boss.get("/sheets/2027-03")
  spare_path = account_path(spare)
  change = json.object()
    .put("old_password", scene.password_of("{name}-spare"))
    .put("password", "floc and foam")
  _ = spare.put("/me/password", change.finish())
  _ = boss.put("{spare_path}/password", `{"password":"a fresh start"}`)
  _ = boss.put("{spare_path}/role", `{"role":"supervisor"}`)
  _ = boss.put("{spare_path}/disabled", `{"is_disabled":false}`)

  Customer {
    people: [boss, supervisor, operator],
    refused: [
      (operator, "POST /wasting-orders"),
      (operator, "POST /target-age"),
      (operator, "/accounts/*"),
      (operator, "/sheets/*"),
      (supervisor, "/accounts/*"),
      (supervisor, "/sheets/*"),
    ],
    never_changes: [
      ([operator], "select * from wasting_order"),
      ([operator], "select * from target_age"),
      ([operator, supervisor], "select id, role, disabled from st_member"),
    ],
  }
}

// This finds each route by itself, including any that's added later. The whole plant shares one
// sheet, so what it tests is the roles.
test "no route lets anyone do more than their role allows" {
  set_time_limit(5m)
  access_test.run(with_server, set_up_crew, [:shared("/*")], read_rows: test_db.rows)
}

test "every route but the login and the health check needs a session" {
  with_server(() => {
    for (method, pattern) in scenarios.served_routes() {
      if pattern == "/login" or pattern == "/healthz" { continue }
      for path in scenarios.fill_in_path(pattern, ["1"]) {
        expect scenarios.anonymous().call(method, path, "").status() == 401
      }
    }
  })
}

test "no run of requests gets a 500 or breaks a rule of the database" (seed: request_search.Seed) {
  set_time_limit(5m)
  request_search.run(with_server, seed, set_up_crew, requests: 75)
}
