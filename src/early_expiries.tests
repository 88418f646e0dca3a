import keys
import server/scenarios { start, wait }
import ./scene {
  breaks_rule, current, has_expired, manager, on_monday, order_batch, order_rate, set_clock,
  with_server,
}

with scenarios, keys.Keys, keys.KeyChecks = scene.database_keys()

// With either of these, the shift that's on as a scene starts ends at 14:00 UTC, and not at 12:00.
const later_changes: List<Text> = [
  "SHIFTS=day=08:00,night=20:00", "PLANT_TIME_ZONE=America/Los_Angeles",
]

// With either of these, it ends at 11:00 UTC.
const earlier_changes: List<Text> = [
  "SHIFTS=day=05:00,night=17:00", "PLANT_TIME_ZONE=America/New_York",
]

test "a restart with a later shift change doesn't extend an order, and applies to the next" {
  setting = each(later_changes)
  with_server(() => {
    meg = manager()
    issued = order_rate(meg, 120)
    start([setting])
    wait(2h + 58m)
    expect current(meg).json_at("in_force") == issued.body
    wait(2m)
    expect current(meg).text_at("shift.name") == "night"
    expect current(meg).json_at("in_force") == "null"
      and current(meg).json_at("expired") == issued.body
    expect order_rate(meg, 130).text_at("expires_at") == "2027-03-01T14:00:00.000Z"
  })
}

test "a restart with an earlier shift change ends the order then" {
  setting = each(earlier_changes)
  with_server(() => {
    meg = manager()
    _ = order_rate(meg, 120)
    start([setting])
    wait(1h + 58m)
    expect current(meg).text_at("in_force.expires_at") == "2027-03-01T11:00:00.000Z"
    wait(2m)
    expect current(meg).json_at("in_force") == "null"
    expect current(meg).text_at("expired.expires_at") == "2027-03-01T11:00:00.000Z"
  })
}

test "the sheets say when an order that was cut short really ended" {
  setting = each(earlier_changes)
  with_server(() => {
    meg = manager()
    _ = order_rate(meg, 120)
    start([setting])
    start([scene.usual_zone, scene.usual_shifts])
    expect meg.get("/days/2027-03-01").text_at("wasting_orders.0.expires_at")
      == "2027-03-01T11:00:00.000Z"
    sheet = meg.get("/sheets/2027-03")
    expect sheet.contains("It runs until 2027-03-01T05:00:00-06:00")
    expect sheet.contains("A new schedule brought that forward from 2027-03-01T06:00:00-06:00.")
  })
}

test "a new schedule doesn't change when an order expired, if it already has" {
  setting = each(earlier_changes)
  with_server(() => {
    meg = manager()
    issued = order_rate(meg, 120)
    wait(4h)
    start([setting])
    expect current(meg).json_at("expired") == issued.body
  })
}

test "an order that a new schedule cut short doesn't come back with the old schedule" {
  setting = each(earlier_changes)
  goes_back_after = each(1h, 2h + 30m)
  with_server(() => {
    meg = manager()
    issued = order_rate(meg, 120)
    start([setting])
    wait(goes_back_after)
    start([scene.usual_zone, scene.usual_shifts])
    wait(2h + 45m - goes_back_after)
    expect current(meg).json_at("in_force") == "null"
    expect current(meg).text_at("expired.expires_at") == "2027-03-01T11:00:00.000Z"
    expect breaks_rule(
      "update early_expiry set expires_at = now()",
      "early_expiry_is_never_altered",
    )
    expect breaks_rule("delete from early_expiry", "early_expiry_is_never_deleted")

    // The sheet keeps the expiry that it was issued with, and the next one runs to the shift's end.
    expect meg.get("/days/2027-03-01").json_at("wasting_orders.0") == issued.body.replace(
      `"expires_at"`,
      `"expires_at":"2027-03-01T11:00:00.000Z","first_expires_at"`,
    )
    next = order_rate(meg, 130)
    expect current(meg).json_at("in_force") == next.body
  })
}

const change_at_eleven: Text = "SHIFTS=day=03:00,evening=11:00,night=19:00"

// `time` is on Monday 2027-01-18, such as "12:56".
fn restart_at(time: Str, shifts: Str) {
  set_clock("2027-01-18T{time}:00")
  start([shifts])
}

test "if a new schedule's change has already passed, the order ends as the server starts" {
  // The second of these times is on a clock that was set back.
  (later_start, later_shifts) = (each("12:58", "12:50"), each(change_at_eleven, scene.usual_shifts))
  on_monday((oli, sue) => {
    batch = order_batch(sue, "1200", "3")
    set_clock("2027-01-18T12:55:00")
    expect current(oli).json_at("in_force") == batch.body
    restart_at("12:56", change_at_eleven)
    shown = current(oli)
    expect shown.json_at("in_force") == "null"
    expect shown.text_at("expired.expires_at").starts_with("2027-01-18T18:56:00")
    expect shown.text_at("expired.first_expires_at") == batch.text_at("expires_at")

    restart_at(later_start, later_shifts)
    expect current(oli).contains(shown.json_at("expired"))
    set_clock("2027-01-18T12:59:00")
    expect current(oli).json_at("expired") == shown.json_at("expired")
    expect oli.get("/days/2027-01-18").json_at("wasting_orders.0") == shown.json_at("expired")
    expect manager()
      .get("/sheets/2027-01")
      .contains(
        "It runs until 2027-01-18T12:56:00-06:00, or the next order. "
          + "A new schedule brought that forward from 2027-01-18T13:00:00-06:00."
      )
  })
}

test "a new schedule's change ends a batch if it's still ahead, and not if the batch is over" {
  is_over = each(false, true)
  on_monday((oli, sue) => {
    batch = order_batch(sue, "1200", "3")
    restart_at(if is_over { "13:30" } else { "10:30" }, change_at_eleven)
    if is_over {
      expect has_expired(oli, batch)
      return
    }

    set_clock("2027-01-18T10:59:59")
    expect current(oli).text_at("in_force.expires_at") == "2027-01-18T17:00:00.000Z"
    set_clock("2027-01-18T11:00:00")
    expect current(oli).text_at("expired.expires_at") == "2027-01-18T17:00:00.000Z"
  })
}

test "if the clock is set back, the new schedule still ends an order that no start cut short" {
  on_monday((oli, sue) => {
    batch = order_batch(sue, "1200", "3")
    restart_at("13:30", change_at_eleven)
    set_clock("2027-01-18T12:00:00")
    expect has_expired(oli, batch)
    set_clock("2027-01-18T10:30:00")
    expect current(oli).text_at("in_force.expires_at") == "2027-01-18T17:00:00.000Z"
  })
}
