// Races orders, or targets, whose messages to the database are held up.
import keys
import tasks
import server/scenarios { Reply, TestClient, move_clock, set_peer, start, wait }
import server/test_db
import ./scene { is_held_up, on_monday, order_rate, set_clock, set_target, while_held }

with scenarios, keys.Keys, keys.KeyChecks = scene.database_keys()

type Sent = order | target

fn Sent.send(self, by: TestClient, value: Int) -> Reply {
  if self == :order { order_rate(by, value) } else { set_target(by, "{value}") }
}

// Expects the record to have just these values, in this order, and the last of them to stand.
fn Sent.expect_saved(self, by: TestClient, values: [Int]) {
  rows = match self {
    :order => test_db.rows("select rate::int from wasting_order order by id")
    :target => test_db.rows("select days::int from target_age order by id")
  }

  expect rows.filter_map(row => (try row[0]).to_int()) == values
  last = values.last() else return
  if self == :order {
    expect by.get("/wasting-orders/current").json_at("in_force.rate") == "{last}.00"
  } else {
    expect by.get("/wasting-advice").json_at("target_days") == "{last}.0"
  }
}

// Starts a second copy of the server, on a machine whose clock is wrong by `error`.
fn start_spare(error: Duration) {
  spare = scenarios.host("spare")
  spare.move_clock(error)
  url = test_db.url.replace("127.0.0.1", scenarios.main_host().address())
  spare.start_service(
    "HOST=0.0.0.0 HOSTS=spare PORT=8090 DATABASE_URL={url} {scene.usual_zone} {scene.usual_shifts}"
  )
}

// A quick order takes under 100 ms, so `held_after` can pick any of its messages.
type ShortMs = Int where 0 <= it <= 100
type LongMs = Int where 0 <= it <= 4_000

data Sending {
  held_after: ShortMs,
  held_for: LongMs,
  has_key: Bool,
  clock_back: LongMs,
  is_to_spare: Bool,
}

type Sendings = List<Sending> where 2 <= it.size <= 4

// Sends the values 1, 2 and so on, 300 ms apart. `terminal` is called just before each is sent.
// Expects those that are accepted to be saved in that order, and the rest to be refused as held up.
fn Sent.race(
  self,
  by: TestClient,
  sendings: Sendings,
  terminal: concurrent fn(Sending) -> TestClient,
) -> List<Reply> {
  replies = tasks.map_index(sendings.size, i => {
    sending = sendings[i]
    wait(i * 300ms)
    var client = terminal(sending)
    if sending.has_key { client = client.with_header("idempotency-key", "k{i}") }
    (_, reply) = tasks.all(
      () => {
        wait(sending.held_after * 1ms)
        set_peer("sql", :slow(sending.held_for * 1ms), optional: true)
        wait(10ms)
        set_peer("sql", :ok, optional: true)
      },
      () => @send(client, i + 1),
    )
    reply
  })

  var accepted = List<Int>()
  for i, reply in replies {
    if reply.status() == 201 { accepted.push(i + 1) } else { expect is_held_up(reply) }
  }

  set_clock("2027-01-18T11:00:00")
  @expect_saved(by, accepted)
  replies
}

test "whatever is held up, and however the clock is set back, the last to arrive stands" (
  sent: Sent,
  sendings: Sendings,
) {
  set_time_limit(2m)
  on_monday((_, sue) => {
    replies = sent.race(sue, sendings, sending => {
      move_clock(sending.clock_back * -1ms)
      sue
    })

    expect replies[replies.size - 1].status() == 201
  })
}

type ClockErrorMs = Int where -5_000 <= it <= 5_000

test "of two copies whose clocks differ, neither saves what arrived before the other's" (
  sent: Sent,
  sendings: Sendings,
  error: ClockErrorMs,
) {
  set_time_limit(2m)
  on_monday((_, sue) => {
    start_spare(error * 1ms)
    replies = sent.race(sue, sendings, sending => if sending.is_to_spare {
      sue.with_host("spare")
    } else {
      sue
    })

    expect replies.any(reply => reply.status() == 201)
  })
}

test "a correction at another copy stands, whichever of the two is held up" {
  (sent, error) = (each(Sent.all), each(-2m, 0s, 2m))
  on_monday((_, sue) => {
    start_spare(error)
    spare = sue.with_host("spare")
    mistake = while_held(1.5s, () => sent.send(sue, 1), () => { _ = sent.send(spare, 2) })
    expect is_held_up(mistake)
    _ = while_held(1.5s, () => sent.send(sue, 3), () => {})
    move_clock(-10m)
    _ = sent.send(spare, 4)
    set_clock("2027-01-18T11:00:00")
    sent.expect_saved(sue, [2, 3, 4])
  })
}

test "a correction stands even if the clock passes its mistake's time again while it's held up" {
  (sent, restarts) = (each(Sent.all), each(false, true))
  on_monday((_, sue) => {
    _ = sent.send(sue, 1)
    if restarts { start([]) }
    set_clock("2027-01-18T09:59:59")
    _ = while_held(1.5s, () => sent.send(sue, 2), () => {})
    sent.expect_saved(sue, [1, 2])
  })
}

test "of two that are both held up, the earlier is accepted too if it's saved first" {
  sent = each(Sent.all)
  on_monday((_, sue) => {
    _ = while_held(
      1s,
      () => sent.send(sue, 1),
      () => {
        _ = while_held(2s, () => sent.send(sue, 2), () => {})
      },
    )
    sent.expect_saved(sue, [1, 2])
  })
}
