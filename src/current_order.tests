import keys
import tasks
import time
import zone
import server/row_ids { Id }
import server/scenarios { Reply, kill, move_clock, start, wait }
import ./access { Orders }
import ./orders { Hours }
import ./plant_model { moment }
import ./scene { breaks_rule, current, hire, manager, order_batch, order_rate, with_server }

with scenarios, keys.Keys, keys.KeyChecks = scene.database_keys()

// An order lasts until its shift changes.

test "an order is in force from its issue until the shift changes, even across a restart" {
  with_server(() => {
    (oli, sue) = (hire("oli", "operator"), hire("sue", "supervisor"))
    expect current(oli).json_at("in_force") == "null" and current(oli).json_at("expired") == "null"
    issued = order_rate(sue, 120)
    expect issued.status() == 201 and issued.text_at("expires_at") == "2027-03-01T12:00:00.000Z"
    expect current(oli).json_at("in_force") == issued.body

    kill()
    wait(2h + 58m)
    start([])
    expect current(oli).json_at("in_force") == issued.body
    wait(2m)
    handover = current(oli)
    expect handover.text_at("shift.name") == "day" and handover.json_at("in_force") == "null"
    expect handover.json_at("expired") == issued.body
  })
}

test "an order doesn't return when its shift comes round again" {
  with_server(() => {
    _ = order_rate(manager(), 120)
    kill()
    wait(24h)
    start([])
    expect current(manager()).json_at("in_force") == "null"
  })
}

// The order was issued at 08:00, for a shift that then ended at 14:00.
fn is_in_force(at: Duration, starts: Str) -> Bool {
  day = time.date(Moment.epoch())
  order = Order {
    id: Id<Orders>(1),
    rate: 120,
    issued_by: "sue",
    issued_at: Moment.epoch() + 8h,
    expires_at: Moment.epoch() + 14h,
    day,
    shift: "day",
    shift_date: day,
  }

  schedule = Schedule {
    zone: zone.Zone.new_utc(),
    starts: shifts.parse_starts(starts) else panic("that's a schedule"),
  }

  Current.at(Moment.epoch() + at, order, schedule).in_force is not none
}

test "an order is in force at the moment of its issue, and not at the moment of the change" {
  starts = "day=06:00,late=14:00"
  expect not is_in_force(8h - 1us, starts) and is_in_force(8h, starts)
  expect is_in_force(14h - 1us, starts) and not is_in_force(14h, starts)
}

test "a new schedule can shorten an order, but can't extend it" {
  expect not is_in_force(12h, "day=06:00,late=12:00")
  expect not is_in_force(14h, "day=06:00,late=18:00")
}

// A newer order replaces it.

test "a newer order replaces the older, and both stay on the day's sheet" {
  with_server(() => {
    sue = hire("sue", "supervisor")
    expect order_rate(sue, 120).status() == 201 and order_rate(sue, 0).status() == 201
    expect current(sue).json_at("in_force.rate") == "0.00"
    expect sue.get("/days/2027-03-01").int_at("wasting_orders.size") == 2
    expect breaks_rule("update wasting_order set rate = 1", "order_is_never_altered")
    expect breaks_rule("delete from wasting_order", "order_is_never_deleted")
  })
}

test "when two supervisors issue orders at once, both see the same one in force" {
  with_server(() => {
    crew = [hire("sue", "supervisor"), hire("sam", "supervisor")]
    expect tasks.map_index(2, i => order_rate(crew[i], 100 + i).status()) == [201, 201]
    last = crew[0].get("/days/2027-03-01").json_at("wasting_orders.1")
    expect crew.all(person => current(person).json_at("in_force") == last)
  })
}

test "a correction replaces a mistaken order, even if the clock was set back between them" {
  with_server(() => {
    sue = hire("sue", "supervisor")
    _ = order_rate(sue, 1_200)
    move_clock(-2m)
    correction = order_rate(sue, 120)
    wait(5m)
    expect current(sue).json_at("in_force") == correction.body
    expect sue.get("/days/2027-03-01").json_at("wasting_orders.1") == correction.body
  })
}

// A clock may be wrong by enough to cross a shift change, but these all stay within one day.
type ClockError = Int where -20 <= it <= 40  // This is in steps of six minutes.
data ClockJump { clock_error: ClockError, issues_order: Bool, hours: Hours? }
type ClockJumps = List<ClockJump> where it.size <= 8

test "however the clock jumps, an order that has been replaced is never shown again" (
  jumps: ClockJumps,
) {
  set_time_limit(2m)
  with_server(() => {
    meg = manager()
    var issued = List<Reply>(), clock_error = 0
    for jump in jumps {
      move_clock((jump.clock_error - clock_error) * 6m)
      clock_error = jump.clock_error
      if jump.issues_order {
        issued.push(match jump.hours {
          some(hours) => order_batch(meg, "{issued.size}", "{hours}")
          none => order_rate(meg, issued.size)
        })
      }

      last = issued.last() else continue

      (shown, now) = (current(meg), Clock.now())
      (has_begun, has_ended) =
        (moment(last.text_at("issued_at")) <= now, moment(last.text_at("expires_at")) <= now)
      expect shown.json_at("in_force")
        == if has_begun and not has_ended { last.body } else { "null" }
      expect shown.json_at("expired") == if has_ended { last.body } else { "null" }
    }

    sheet = meg.get("/days/2027-03-01")
    for i, order in issued { expect sheet.json_at("wasting_orders.{i}") == order.body }
  })
}
