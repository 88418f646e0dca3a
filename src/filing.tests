// Runs the server beside a plain list of what it accepted, through changes of schedule and zone.
import csv
import json
import keys
import time { Date }
import server/scenarios { Reply, kill, start, wait }
import ./plant_model { Filing, Place, Plant, Rota, last_quarter_hour, moment }
import ./scene { manager, order_rate, with_server }

with scenarios, keys.Keys, keys.KeyChecks = scene.database_keys()

// The 32 hours around the end of a month, or before the present. Chicago's clocks go back on the
// first of November.
type Period = end_of_october | end_of_february | lately
type Quarters = Int where 0 <= it <= 128

// A sample is taken on a quarter of an hour, or a microsecond before it.
data Sample { period: Period, quarters: Quarters, is_just_before: Bool = false }

type Action =
  | record(Sample)
  | void_last
  | order
  | let_pass(Quarters)
  | skip_to_summer_time
  | skip_to_end_of_march
  | restart(Plant)

type Actions = List<Action> where it.size <= 16

// These are all the months that the actions can reach.
const months: List<Text> = ["2026-10", "2026-11", "2027-02", "2027-03", "2027-04"]

// A reading or an order, as a month's sheet has it. No two have the same value, unless they're
// void.
data Entry {
  month: Text,
  filing: Filing,
  at: Moment,
  kind: Text,
  value: Text,
  expires_at: Moment? = none,
}

data Model {
  plant: Plant = Plant {},
  entries: List<Entry> = [],
  last_reading: (Int, Size)? = none,  // Its id, and its place in `entries`.
  last_order: (Int, Moment)? = none,  // Its id, and when it stops being in force.
}

fn Sample.taken_at(self) -> Moment {
  from = match @period {
    :end_of_october => moment("2026-10-31T12:00:00Z")
    :end_of_february => moment("2027-02-28T00:00:00Z")
    :lately => last_quarter_hour(Clock.now()) - 32h
  }

  from + @quarters * 15m - if @is_just_before { 1us } else { 0s }
}

// Expects the reply to say that it was filed as the model has it. A sheet shows whole seconds.
fn Model.add(edit self, reply: Reply, at: Moment, kind: Text, expires_at: Moment? = none) {
  filing = @plant.filing(at)
  expect reply.status() == 201 and reply.text_at("day") == "{filing.day}"
  expect reply.text_at("shift") == filing.shift
    and reply.text_at("shift_date") == "{filing.shift_date}"
  month = "{filing.day}"[..7]
  @entries.push(Entry {
    month,
    filing,
    at: Moment.from_seconds(at.seconds()),
    kind,
    value: "{@entries.size}.00",
    expires_at,
  })
}

fn Model.record(edit self, at: Moment) {
  body =
    json.object().put("measure", "return_flow").put("value", @entries.size).put("taken_at", "{at}")
  reply = manager().post("/readings", body.finish())
  expect moment(reply.text_at("taken_at")) == at
  @last_reading = (reply.int_at("id"), @entries.size)
  @add(reply, at, "return_flow")
}

fn Model.void_last(edit self) {
  (id, place) = @last_reading.take() else return
  expect manager().post("/readings/{id}/void", `{"reason":"a typo"}`).status() == 200
  @entries[place].value = "void"
}

fn Model.order(edit self) {
  before = Clock.now()
  reply = order_rate(manager(), @entries.size)
  issued_at = moment(reply.text_at("issued_at"))
  expect before <= issued_at <= Clock.now()
  expect moment(reply.text_at("expires_at")) == @plant.next_change(issued_at)
  @last_order = (reply.int_at("id"), @plant.next_change(issued_at))
  @add(reply, issued_at, "wasting_order", @plant.next_change(issued_at))
}

fn Model.restart(edit self, plant: Plant) {
  kill()
  start(plant.settings())
  @plant = plant
  if @last_order is some((id, ends_at)) and Clock.now() < ends_at {
    place =
      @entries.find_last_where(entry => entry.kind == "wasting_order") else panic("it was added")
    expires_at = min(ends_at, plant.next_change(@entries[place].at))
    @last_order = (id, expires_at)
    @entries[place].expires_at = expires_at
  }
}

// The server is stopped meanwhile, since that's quicker to simulate.
fn skip_to(at: Moment) {
  if at <= Clock.now() { return }
  kill()
  wait(at - Clock.now())
  start([])
}

fn Model.expect_current_order(self) {
  current = manager().get("/wasting-orders/current")
  (id, ends_at) = @last_order else {
    expect current.json_at("in_force") == "null" and current.json_at("expired") == "null"
    return
  }

  (shown, absent) = if Clock.now() < ends_at {
    ("in_force", "expired")
  } else {
    ("expired", "in_force")
  }

  expect current.json_at(absent) == "null" and current.int_at("{shown}.id") == id
  expect moment(current.text_at("{shown}.expires_at")) == ends_at
}

data SheetLine is csv.Csv {
  day: Date,
  time: Text,
  shift: Text,
  shift_date: Date?,
  entry: Text,
  value: Text,
  note: Text,
}

fn Model.expect_sheets(self) {
  meg = manager()
  var found = List<Entry>()
  for month in months {
    for line in csv.decode<SheetLine>(meg.get("/sheets/{month}").body, ',') {
      if line.entry == "sludge_age" { continue }
      shift_date = line.shift_date else panic("a reading or an order has a shift")
      filing = Filing { day: line.day, shift: line.shift, shift_date }
      found.push(Entry {
        month,
        filing,
        at: moment(line.time),
        kind: line.entry,
        value: line.value,
        expires_at: line.note.strip_prefix("It runs until ").map(rest => moment(rest.cut(',').0)),
      })
    }
  }

  expect found.size == @entries.size
  for entry in @entries {
    expect found.count(other => other == entry) == @entries.count(other => other == entry)
  }
}

fn play(actions: [Action]) {
  with_server(() => {
    var model = Model {}
    for action in actions {
      match action {
        :record(sample) => model.record(sample.taken_at())
        :void_last => model.void_last()
        :order => model.order()
        :let_pass(quarters) => skip_to(Clock.now() + quarters * 15m)
        :skip_to_summer_time => skip_to(moment("2027-03-14T05:00:00Z"))
        :skip_to_end_of_march => skip_to(moment("2027-04-01T04:45:00Z"))
        :restart(plant) => model.restart(plant)
      }

      model.expect_current_order()
    }

    model.expect_sheets()
  })
}

test "what's accepted is filed as the model has it, on exactly one month's sheet" (
  actions: Actions,
) {
  set_time_limit(5m)
  play(actions)
}

test "readings on each side of every hour at a month's end are on exactly one sheet" {
  set_time_limit(2m)
  var actions = List<Action>()
  for period in [Period.end_of_october, :end_of_february] {
    for hour in 0..=32 {
      for is_just_before in [true, false] {
        actions.push(:record(Sample { period, quarters: 4 * hour, is_just_before }))
      }
    }
  }

  play(actions + [:void_last, :restart(Plant { place: :tokyo, rota: :two_shifts })])
}

test "orders on a short night, and on each side of a month's end, are on exactly one sheet" {
  play([
    :skip_to_summer_time,
    :order,
    :let_pass(23),
    :let_pass(1),
    :skip_to_end_of_march,
    :order,
    :let_pass(1),
    :order,
    :restart(Plant { place: :kolkata }),
    :order,
    :let_pass(14),
    :restart(Plant { rota: :from_midnight }),
    :order,
  ])
}

test "an order that's cut short twice ends at the earlier time" {
  play([
    :restart(Plant { rota: :from_midnight }),
    :order,
    :restart(Plant { rota: :three_shifts }),
    :restart(Plant { rota: :two_shifts }),
    :restart(Plant { rota: :from_midnight }),
    :let_pass(8),
  ])
}

test "whatever fails, what's accepted is kept, and a retry doesn't add it twice" {
  set_time_limit(5m)
  (path, body, listed) = each(
    ("/readings", `{"measure":"waste_flow","value":150}`, "readings"),
    ("/wasting-orders", `{"rate":120}`, "wasting_orders"),
  )
  with_server(() => {
    meg = manager()
    tablet = meg.with_header("idempotency-key", "k")
    first = simulate(() => tablet.post(path, body))
    if first.end is :status(201) {
      expect meg.get("/days/2027-03-01").json_at("{listed}.0") == first.body
    }

    retry = tablet.post(path, body)
    sheet = meg.get("/days/2027-03-01")
    expect retry.status() == 201 and sheet.int_at("{listed}.size") == 1
    expect sheet.json_at("{listed}.0") == retry.body
  })
}
