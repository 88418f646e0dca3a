// Issuing orders. See also current_order.tests, early_expiries.tests and turns.tests.
import keys
import sql
import tasks
import server/scenarios { Reply, TestClient, kill, move_clock, start, wait }
import ./plant_model { moment }
import ./scene {
  account_path, after_weekday_wasting, breaks_rule, current, enter, has_expired, hire, manager,
  on_monday, order_batch, order_rate, run_sql, set_clock, set_target, void_reading, with_server,
}

with scenarios, keys.Keys, keys.KeyChecks = scene.database_keys()

// Who may issue an order, and how often.

test "an operator can't issue an order, and nor can a supervisor who was just demoted" {
  with_server(() => {
    (oli, sue) = (hire("oli", "operator"), hire("sue", "supervisor"))
    expect order_rate(oli, 120).status() == 403 and order_rate(sue, -1).status() == 400
    _ = manager().put("{account_path(sue)}/role", `{"role":"operator"}`)
    expect order_rate(sue, 120).status() == 403
    expect current(oli).json_at("in_force") == "null"
  })
}

// This is quicker than issuing them.
fn store_orders(name: Str, count: Int) {
  run_sql("""
    insert into wasting_order (rate, issuer_id, issued_at, expires_at, day, shift, shift_date)
    select 1, id, now(), now() + interval '1 minute', '2027-03-01', 'night', '2027-02-28'
    from st_member, generate_series(1, {count}) where name = {name}
    """)
}

test "a terminal that keeps issuing orders is stopped, and others can still issue them" {
  with_server(() => {
    (sue, sam) = (hire("sue", "supervisor"), hire("sam", "supervisor"))
    store_orders("sue", 3_000)
    expect order_rate(sue, 120).status() == 409
    expect order_rate(sam, 120).status() == 201
  })
}

test "a supervisor has 200 orders a day, even from two terminals at once" {
  with_server(() => {
    meg = manager()
    store_orders("meg", 199)
    expect tasks.map_index(2, _ => order_rate(meg, 120).status()).sorted() == [201, 409]
    move_clock(24h)
    expect order_rate(manager(), 120).status() == 201
  })
}

test "a late retry of an order doesn't put it in force on the next shift" {
  with_server(() => {
    sue = hire("sue", "supervisor").with_header("idempotency-key", "k")
    issued = order_rate(sue, 120)
    wait(3h)
    expect order_rate(sue, 120).body == issued.body
    expect current(sue).json_at("in_force") == "null"
  })
}

// What an order notes of the advice.

test "an order keeps the target and the suggested rate that stood at its issue" {
  with_server(() => {
    sue = after_weekday_wasting()
    first = order_rate(sue, 140)
    _ = set_target(sue, "10")
    expect current(sue).json_at("in_force") == first.body
    second = order_rate(sue, 110)
    _ = set_target(sue, "12")
    expect sue.get("/wasting-advice").json_at("advice.rate") == "91.78"
    expect not first.contains("target_days") and not first.contains("suggested_rate")
    expect second.json_at("rate") == "110.00"
      and second.text_at("expires_at") == "2027-01-17T20:00:00.000Z"
    expect second.json_at("target_days") == "10.0" and second.json_at("suggested_rate") == "112.64"

    late = enter(sue, "mixed_liquor_solids", "3100", "2027-01-15T16:00")
    expect current(sue).json_at("in_force") == second.body
    _ = void_reading(sue, late)
    expect sue.get("/days/2027-01-17").json_at("wasting_orders") == "[{first.body},{second.body}]"

    sheet = manager().get("/sheets/2027-01").body
    runs = "It runs until 2027-01-17T14:00:00-06:00, or the next order."
    expect sheet.contains("140.00,m3/d,sue,,\"{runs}\"")
    expect sheet.contains(
      "110.00,m3/d,sue,,\"{runs} The target was 10.0 d. The suggested rate was 112.64 m3/d.\""
    )
    expect sheet.count("target_sludge_age,,,10.0,") == 1
      and sheet.count("target_sludge_age,,,12.0,") == 1

    wait(4h)
    _ = set_target(sue, "15")
    expect current(sue).json_at("in_force") == "null"
      and current(sue).json_at("expired") == second.body
  })
}

test "an order that's issued amid new readings and targets has a suggested rate that fits its target" {
  with_server(() => {
    (sue, sam, oli) = (after_weekday_wasting(), hire("sam", "supervisor"), hire("oli", "operator"))
    _ = set_target(sam, "10")
    replies = tasks.map_index(8, i => match i {
      0 => order_rate(sue, 110)
      1 => set_target(sam, "12")
      else => enter(oli, "return_flow", "{i}", "2027-01-17T08:00")
    })

    expect replies.all(reply => reply.status() == 201)
    stood = "{replies[0].json_at("target_days")} {replies[0].json_at("suggested_rate")}"
    expect stood == "10.0 112.64" or stood == "12.0 91.78"
    expect current(oli).json_at("in_force") == replies[0].body
  })
}

test "the advice and a batch's suggested rate are for a whole day" {
  on_monday((oli, sue) => {
    scene.enter_usual_day(oli, "2027-01-18", scene.UsualDay { waste_flow: none })
    _ = set_target(sue, "10")
    batch = order_batch(sue, "1351.68", "2")
    expect batch.json_at("rate") == "1351.68"
    expect batch.json_at("target_days") == "10.0" and batch.json_at("suggested_rate") == "112.64"
    expect oli.get("/wasting-advice").json_at("advice.rate") == "112.64"
  })
}

// This many migrations come before "create_target_age". New ones go at the end, so it won't change.
const migrations_before_targets = 17

test "an order from before there were targets is still in force, and has neither" {
  old_rows: sql.Sql = """
    insert into st_member (id, name, login_name, stamp) values ('sue', 'sue', 'sue', '');
    insert into wasting_order (rate, issuer_id, issued_at, expires_at, day, shift, shift_date)
    values (120, 'sue', '2027-03-01T08:00Z', '2027-03-01T12:00Z', '2027-03-01', 'night', '2027-02-28')
    """
  scene.with_old_database(migrations_before_targets, inserts: [old_rows], scene: () => {
    meg = manager()
    _ = set_target(meg, "10")
    expect current(meg).json_at("in_force")
      == `{"id":1,"rate":120.00,"issued_by":"sue","issued_at":"2027-03-01T08:00:00.000Z",`
        + `"expires_at":"2027-03-01T12:00:00.000Z","day":"2027-03-01","shift":"night",`
        + `"shift_date":"2027-02-28"}`
  })
}

// Batches, which are orders with hours.

// A request takes a moment to arrive, so this also expects the order to last exactly `length`.
fn expect_expiry(order: Reply, to_the_second: Str, length: Duration) {
  expect order.status() == 201 and order.text_at("expires_at").starts_with(to_the_second)
  expect moment(order.text_at("expires_at")) - moment(order.text_at("issued_at")) == length
}

fn move_to_expiry(order: Reply) {
  move_clock(moment(order.text_at("expires_at")) - Clock.now())
}

test "an order with hours is in force until they have passed" {
  on_monday((oli, sue) => {
    batch = order_batch(sue, "1200", "2")
    expect_expiry(batch, "2027-01-18T18:00:00", 2h)
    expect batch.json_at("rate") == "1200.00" and batch.json_at("hours") == "2.00"
    expect not batch.contains("first_expires_at")
    set_clock("2027-01-18T11:59:59")
    expect current(oli).json_at("in_force") == batch.body
    move_to_expiry(batch)
    expect has_expired(oli, batch)
    expect oli.get("/days/2027-01-18").json_at("wasting_orders") == "[{batch.body}]"
  })
}

test "an order ends at the shift change, even if it has hours left" {
  hours = each("4.00", "4.01", "12.00")
  on_monday((oli, sue) => {
    batch = order_batch(sue, "1200", hours)
    expect batch.status() == 201 and batch.json_at("hours") == hours
    expect batch.text_at("expires_at") == "2027-01-18T20:00:00.000Z"
    expect not batch.contains("first_expires_at")
    set_clock("2027-01-18T13:59:59")
    expect current(oli).json_at("in_force") == batch.body
    set_clock("2027-01-18T14:00:00")
    expect has_expired(oli, batch)
  })
}

test "hours are from 0.25 to 12, in hundredths, and a refused order replaces nothing" {
  on_monday((oli, sue) => {
    expect_expiry(order_batch(sue, "1200", "0.25"), "2027-01-18T16:15:00", 15m)
    set_clock("2027-01-18T10:00:00")
    batch = order_batch(sue, "1200", "1.33")
    expect_expiry(batch, "2027-01-18T17:19:48", 1h + 19m + 48s)
    for hours in [
      "0",
      "-1",
      "0.24",
      "1.333",
      "12.01",
      "1e30",
      "null",
      "true",
      `"13"`,
      `""`,
      "[2]",
    ] {
      refused = order_batch(sue, "1200", hours)
      expect refused.status() == 400 and refused.text_at("field") == "hours"
    }

    expect order_batch(oli, "100", "1").status() == 403
    expect current(oli).json_at("in_force") == batch.body
  })
}

test "when a batch is done, the order that it replaced doesn't come back" {
  on_monday((oli, sue) => {
    first = order_rate(sue, 100)
    expect first.status() == 201 and not first.contains("hours")
    set_clock("2027-01-18T10:30:00")
    batch = order_batch(sue, "1200", "1")
    expect_expiry(batch, "2027-01-18T17:30:00", 1h)
    expect current(oli).json_at("in_force") == batch.body
    move_to_expiry(batch)
    expect has_expired(oli, batch)
    start([])
    expect has_expired(oli, batch)
    expect oli.get("/days/2027-01-18").json_at("wasting_orders") == "[{first.body},{batch.body}]"
  })
}

test "a newer order replaces a batch at once, and outlasts its hours" {
  on_monday((oli, sue) => {
    expect order_batch(sue, "1200", "1").status() == 201
    set_clock("2027-01-18T10:30:00")
    newer = order_rate(sue, 100)
    expect current(oli).json_at("in_force") == newer.body
    set_clock("2027-01-18T11:30:00")
    expect current(oli).json_at("in_force") == newer.body
  })
}

test "neither a restart nor a retry starts an order's hours again" {
  on_monday((oli, sue) => {
    tablet = sue.with_header("idempotency-key", "k")
    batch = order_batch(tablet, "1200", "1")
    expect_expiry(batch, "2027-01-18T17:00:00", 1h)
    set_clock("2027-01-18T10:30:00")
    kill()
    start([])
    expect order_batch(tablet, "1200", "1").body == batch.body
    set_clock("2027-01-18T10:59:59")
    expect current(oli).json_at("in_force") == batch.body
    move_to_expiry(batch)
    expect has_expired(oli, batch)

    set_clock("2027-01-18T11:30:00")
    retry = order_batch(tablet, "1200", "1")
    expect retry.status() == 201 and retry.body == batch.body
    expect has_expired(oli, batch)
    expect oli.get("/days/2027-01-18").int_at("wasting_orders.size") == 1
  })
}

test "hours are elapsed time on the nights when the clocks change" {
  (issued_at, expires_at) = each(
    ("2027-03-14T01:00:00", "2027-03-14T09:00:00"),
    ("2027-11-07T00:00:00", "2027-11-07T08:00:00"),
  )
  with_server(() => {
    set_clock(issued_at)
    meg = manager()
    set_clock(issued_at)
    expect_expiry(order_batch(meg, "1200", "2"), expires_at, 2h)
  })
}

test "a batch runs on into the next month, and is only on the sheet of its issue" {
  with_server(() => {
    set_clock("2027-01-31T22:59:00")
    meg = manager()
    set_clock("2027-01-31T23:00:00")
    batch = order_batch(meg, "1200", "3")
    expect_expiry(batch, "2027-02-01T08:00:00", 3h)
    set_clock("2027-02-01T01:00:00")
    expect current(meg).json_at("in_force") == batch.body
    move_to_expiry(batch)
    expect has_expired(meg, batch)
    expect meg.get("/sheets/2027-01").body.count("wasting_order") == 1
    expect meg.get("/sheets/2027-02").body.count("wasting_order") == 0
  })
}

test "the database refuses an order that outlasts its hours" {
  with_server(() => {
    expect breaks_rule(
      """
        insert into wasting_order (rate, hours, issuer_id, issued_at, expires_at, day, shift, shift_date)
        select 1, 1.33, id, '2027-03-01T08:00Z', '2027-03-01T09:19:48.000001Z', '2027-03-01', 'night', '2027-02-28'
        from st_member
        """,
      "order_ends_within_its_hours",
    )
  })
}
