// Every test of an order or a target whose messages to the database are held up.
import keys
import tasks
import server/scenarios { Reply, TestClient, move_clock, set_peer, start, wait }
import server/test_db
import ./plant_model { moment }
import ./scene {
  current, hire, manager, on_monday, order_rate, set_clock, set_target, targets_shown, with_server,
}

with scenarios, keys.Keys, keys.KeyChecks = scene.database_keys()

// Delays the first message that `held` sends to the database, and meanwhile runs `other`.
fn while_held(delay: Duration, held: concurrent fn() -> Reply, other: fn()) -> Reply {
  set_peer("sql", :slow(delay))
  (_, reply) = tasks.all(() => {
    wait(50ms)
    set_peer("sql", :ok)
    other()
  }, held)

  reply
}

// Holds `held` for 1.5 s, and returns its reply. A second after it, `other` is sent and accepted.
fn overtaken(held: concurrent fn() -> Reply, other: fn() -> Reply) -> Reply {
  while_held(1.5s, held, () => {
    wait(1s)
    expect other().status() == 201
  })
}

fn is_held_up(reply: Reply) -> Bool {
  reply.status() == 409
    and reply.text_at("error") == "held_up"
    and reply.text_at("message").contains("Check what stands before you resend it.")
}

fn Kind.send(self, by: TestClient, value: Int) -> Reply {
  if self == :order { order_rate(by, value) } else { set_target(by, "{value}") }
}

// Expects the record to have just these values, in this order, and the last of them to stand.
fn Kind.expect_saved(self, by: TestClient, values: [Int]) {
  rows = match self {
    :order => test_db.rows("select rate::int from wasting_order order by id")
    :target => test_db.rows("select days::int from target_age order by id")
  }

  expect rows.filter_map(row => (try row[0]).to_int()) == values
  last = values.last() else return
  if self == :order {
    expect current(by).json_at("in_force.rate") == "{last}.00"
  } else {
    expect by.get("/wasting-advice").json_at("target_days") == "{last}.0"
    expect targets_shown(by, 1, "2027-01-18") == "{last}"
  }
}

// One copy of the server.

test "a mistake that's held up doesn't replace its correction, and one that's alone is saved" {
  kind = each(Kind.all)
  on_monday((oli, sue) => {
    mistake = overtaken(() => kind.send(sue, 1), () => kind.send(sue, 10))
    expect is_held_up(mistake)
    kind.expect_saved(oli, [10])
    sheet = manager().get("/sheets/2027-01").body
    if kind == :order {
      expect oli.get("/days/2027-01-18").int_at("wasting_orders.size") == 1
    } else {
      expect sheet.count("target_sludge_age") == 1 and sheet.contains("target_sludge_age,,,10.0,")
    }

    alone = while_held(1.5s, () => kind.send(sue, 12), () => {})
    expect alone.status() == 201
    kind.expect_saved(oli, [10, 12])
    if kind == :order { expect current(oli).json_at("in_force") == alone.body }
  })
}

test "a correction stands even if the clock passes its mistake's time again while it's held up" {
  (kind, restarts) = (each(Kind.all), each(false, true))
  on_monday((_, sue) => {
    _ = kind.send(sue, 1)
    if restarts { start([]) }
    set_clock("2027-01-18T09:59:59")
    _ = while_held(1.5s, () => kind.send(sue, 2), () => {})
    kind.expect_saved(sue, [1, 2])
  })
}

test "of two that are both held up, the earlier is accepted too if it's saved first" {
  kind = each(Kind.all)
  on_monday((_, sue) => {
    _ = while_held(
      1s,
      () => kind.send(sue, 1),
      () => {
        _ = while_held(2s, () => kind.send(sue, 2), () => {})
      },
    )
    kind.expect_saved(sue, [1, 2])
  })
}

test "an order and a target never hold each other up" {
  on_monday((oli, sue) => {
    sam = hire("sam", "supervisor")
    order = overtaken(() => order_rate(sue, 100), () => set_target(sam, "10"))
    target = overtaken(() => set_target(sue, "12"), () => order_rate(sam, 110))
    expect order.status() == 201 and target.status() == 201
    Kind.order.expect_saved(oli, [100, 110])
    Kind.target.expect_saved(oli, [10, 12])
  })
}

test "an order that was refused as held up is a new request when it's resent under its key" {
  on_monday((oli, sue) => {
    (tablet, sam) = (sue.with_header("idempotency-key", "k"), hire("sam", "supervisor"))
    expect is_held_up(overtaken(() => order_rate(tablet, 12_000), () => order_rate(sam, 120)))
    expect order_rate(tablet, 12_000).status() == 201
    Kind.order.expect_saved(oli, [120, 12_000])
  })
}

test "a bad field is reported before an order is refused as held up" {
  on_monday((_, sue) => {
    (tablet, sam) = (sue.with_header("idempotency-key", "k"), hire("sam", "supervisor"))
    refused = overtaken(() => order_rate(tablet, -1), () => order_rate(sam, 120))
    expect refused.status() == 400 and refused.text_at("field") == "rate"
  })
}

fn is_day_full(reply: Reply, message: Str) -> Bool {
  reply.status() == 409
    and reply.text_at("error") == "day_full"
    and reply.text_at("message") == message
}

test "a day has room for 200 orders and 200 targets, and being held up is reported first" {
  set_time_limit(2m)
  on_monday((_, sue) => {
    sam = hire("sam", "supervisor")
    for _ in 0..200 { expect order_rate(sue, 100).status() == 201 }
    expect is_day_full(order_rate(sue, 100), "You've already issued 200 orders today.")
    expect is_held_up(overtaken(() => order_rate(sue, 100), () => order_rate(sam, 120)))

    for _ in 0..200 { expect set_target(sue, "10").status() == 201 }
    expect is_day_full(set_target(sue, "10"), "You've already set 200 targets today.")
  })
}

// A quick order takes under 100 ms, so `held_after` can pick any of its messages.
type ShortMs = Int where 0 <= it <= 100
type LongMs = Int where 0 <= it <= 4_000

data Racer {
  held_after: ShortMs,
  held_for: LongMs,
  has_key: Bool,
  clock_back: LongMs,
  is_to_spare: Bool,
}

type Racers = List<Racer> where 2 <= it.size <= 4

// Sends the values 1, 2 and so on, 300 ms apart. `terminal` is called just before each is sent.
// Expects those that are accepted to be saved in that order, and the rest to be refused as held up.
fn Kind.race(
  self,
  by: TestClient,
  racers: Racers,
  terminal: concurrent fn(Racer) -> TestClient,
) -> List<Reply> {
  replies = tasks.map_index(racers.size, i => {
    racer = racers[i]
    wait(i * 300ms)
    var client = terminal(racer)
    if racer.has_key { client = client.with_header("idempotency-key", "k{i}") }
    (_, reply) = tasks.all(
      () => {
        wait(racer.held_after * 1ms)
        set_peer("sql", :slow(racer.held_for * 1ms), optional: true)
        wait(10ms)
        set_peer("sql", :ok, optional: true)
      },
      () => @send(client, i + 1),
    )
    reply
  })

  var accepted = List<Int>()
  for i, reply in replies {
    if reply.status() == 201 { accepted.push(i + 1) } else { expect is_held_up(reply) }
  }

  set_clock("2027-01-18T11:00:00")
  @expect_saved(by, accepted)
  replies
}

test "whatever is held up, and however the clock is set back, the last to arrive stands" (
  kind: Kind,
  racers: Racers,
) {
  set_time_limit(2m)
  on_monday((_, sue) => {
    replies = kind.race(sue, racers, racer => {
      move_clock(racer.clock_back * -1ms)
      sue
    })

    expect replies[replies.size - 1].status() == 201
  })
}

// Two copies of the server.

// Starts a second copy of the server, on a machine whose clock is wrong by `error`.
fn start_spare(error: Duration) {
  spare = scenarios.host("spare")
  spare.move_clock(error)
  url = test_db.url.replace("127.0.0.1", scenarios.main_host().address())
  spare.start_service(
    "HOST=0.0.0.0 HOSTS=spare PORT=8090 DATABASE_URL={url} {scene.usual_zone} {scene.usual_shifts}"
  )
}

type ClockErrorMs = Int where -5_000 <= it <= 5_000

test "of two copies whose clocks differ, neither saves what arrived before the other's" (
  kind: Kind,
  racers: Racers,
  error: ClockErrorMs,
) {
  set_time_limit(2m)
  on_monday((_, sue) => {
    start_spare(error * 1ms)
    replies =
      kind.race(sue, racers, racer => if racer.is_to_spare { sue.with_host("spare") } else { sue })

    expect replies.any(reply => reply.status() == 201)
  })
}

test "a correction at another copy stands, whichever of the two is held up" {
  (kind, error) = (each(Kind.all), each(-2m, 0s, 2m))
  on_monday((_, sue) => {
    start_spare(error)
    spare = sue.with_host("spare")
    mistake = while_held(1.5s, () => kind.send(sue, 1), () => { _ = kind.send(spare, 2) })
    expect is_held_up(mistake)
    _ = while_held(1.5s, () => kind.send(sue, 3), () => {})
    move_clock(-10m)
    _ = kind.send(spare, 4)
    set_clock("2027-01-18T11:00:00")
    kind.expect_saved(sue, [2, 3, 4])
  })
}

// The end of a shift or a day.

test "an order that's held up past a shift change is refused, whether or not another was issued" {
  sam_orders = each(true, false)
  on_monday((oli, sue) => {
    sam = hire("sam", "supervisor")
    var issued = List<Text>()
    set_clock("2027-01-18T13:59:59")
    held = while_held(
      3s,
      () => order_rate(sue, 1_200),
      () => {
        wait(2s)
        if sam_orders { issued.push(order_rate(sam, 0).body) }
      },
    )

    expect is_held_up(held)
    expect current(oli).json_at("in_force") == (issued.first() else "null")
    expect oli.get("/days/2027-01-18").json_at("wasting_orders") == "[{issued.join(",")}]"
  })
}

// Each of a first order's statements takes `delay`, and the shift changes halfway through one of
// them, as a second order is sent. Returns how long after the change each got its reply.
fn hold_up_order(delay: Duration, statement: Int) -> List<Duration> {
  (change, head_start) = (moment("2027-03-01T12:00:00Z"), statement * delay + delay / 2)
  var answered = List<Duration>()
  with_server(() => {
    (sue, sam) = (hire("sue", "supervisor"), hire("sam", "supervisor"))
    move_clock(change - head_start - Clock.now())
    set_peer("sql", :slow(delay))
    replies = tasks.map_index(2, i => {
      if i == 0 { return (order_rate(sue, 100), Clock.now() - change) }
      wait(head_start + 1ms)
      set_peer("sql", :ok)
      (order_rate(sam, 120), Clock.now() - change)
    })

    answered = replies.map(reply => reply.1)
    (first, second) = (replies[0].0, replies[1].0)
    expect second.status() == 201 and current(sam).json_at("in_force") == second.body
    on_sheet = sam.get("/days/2027-03-01").json_at("wasting_orders")
    if first.status() == 201 {
      expect moment(first.text_at("expires_at")) == change
      expect on_sheet == "[{first.body},{second.body}]"
    } else {
      expect is_held_up(first) and on_sheet == "[{second.body}]"
    }
  })

  answered
}

// This fails if orders don't take turns. It can't go on to the last statement, because a request
// is stopped after 30 s.
test "an order that's still held when the next shift's has been saved doesn't replace it" {
  set_time_limit(2m)
  answered = hold_up_order(1s, each(0..24))

  // The second has to be saved while the first is still held, or the test catches nothing.
  expect answered[1] < 500ms < answered[0]
}

// With this shorter delay, the change can come during any of the first order's statements.
test "a slow order that runs side by side with the next shift's doesn't replace it" {
  set_time_limit(2m)
  last = 34
  statement = each(0..=last)
  answered = hold_up_order(250ms, statement)

  // If an order comes to send more statements, raise `last`, so that its commit is still reached.
  if statement == last { expect answered[0] < 0s }
}

test "a batch that's held up past a month's end starts when it's issued, and is filed then" {
  with_server(() => {
    set_clock("2027-01-31T23:00:00")
    sue = hire("sue", "supervisor")
    set_clock("2027-01-31T23:59:59")
    batch = while_held(3s, () => scene.order_batch(sue, "1200", "0.25"), () => {})
    expect batch.status() == 201
    issued_at = moment(batch.text_at("issued_at"))
    expect moment("2027-02-01T00:00:00-06:00") <= issued_at <= Clock.now()
    expect moment(batch.text_at("expires_at")) == issued_at + 15m
    expect ["day", "shift", "shift_date"].map(field => batch.text_at(field)).join(" ")
      == "2027-02-01 night 2027-01-31"
    expect manager().get("/sheets/2027-01").body.count("wasting_order") == 0
    expect manager().get("/sheets/2027-02").body.count("wasting_order") == 1
  })
}

// Each of the first target's statements takes a second, and the day ends during each in turn.
test "a target that's held up at midnight doesn't replace one that was set after it" {
  head_start = each(0..6) * 1s + 500ms
  with_server(() => {
    move_clock(moment("2027-03-02T05:00:00Z") - Clock.now())
    (sue, sam) = (hire("sue", "supervisor"), hire("sam", "supervisor"))
    move_clock(moment("2027-03-02T06:00:00Z") - head_start - Clock.now())
    set_peer("sql", :slow(1s))
    replies = tasks.map_index(2, i => {
      if i == 0 { return set_target(sue, "10") }
      wait(head_start + 1ms)
      set_peer("sql", :ok)
      set_target(sam, "12")
    })

    expect is_held_up(replies[0]) and replies[1].status() == 201
    expect targets_shown(sam, 2, "2027-03-02") == "- 12"
  })
}
