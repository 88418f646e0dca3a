// Runs the server beside a plain list of what it accepted, through changes of schedule and zone.
import csv
import json
import keys
import time { Date }
import server/scenarios { Reply, TestClient, kill, start, wait }
import ./plant_model { Filing, Place, Plant, Rota, last_quarter_hour, moment }
import ./scene {
  hire, is_too_late, manager, order_batch, order_rate, set_target, signed_in, with_server,
}

with scenarios, keys.Keys, keys.KeyChecks = scene.database_keys()

// The 32 hours around the end of a month, or before the present, or before this time last week.
// Chicago's clocks go back on the first of November.
type Period = end_of_october | end_of_february | lately | a_week_ago
type Quarters = Int where 0 <= it <= 128

// A sample is taken on a quarter of an hour, or a microsecond before it.
data Sample { period: Period, quarters: Quarters, is_just_before: Bool = false }

type Who = operator | manager

fn Who.client(self) -> TestClient {
  if self == :operator { signed_in("oli") } else { manager() }
}

type BatchQuarters = Int where 1 <= it <= 48

type Action =
  | record(Who, Sample)
  | void_last(Who)
  | order
  | order_batch(BatchQuarters)
  | set_target
  | let_pass(Quarters)
  | skip_to_end_of_march_7
  | skip_to_summer_time
  | skip_to_end_of_march
  | restart(Plant)

type Actions = List<Action> where it.size <= 16

// These are all the months that the actions can reach.
const months: List<Text> = ["2026-10", "2026-11", "2027-02", "2027-03", "2027-04"]

// A reading, an order or a target, as a month's sheet has it. No two have the same value, unless
// they're void.
data Entry {
  month: Text,
  filing: Filing,
  at: Moment,
  kind: Text,
  value: Text,
  expires_at: Moment? = none,
}

data Model {
  plant: Plant = Plant {},
  entries: List<Entry> = [],
  last_reading: (Int, Size, Who)? = none,  // Its id, its place in `entries`, and its recorder.
  last_order: (Int, Moment)? = none,  // Its id, and when it stops being in force.
  last_shown: Moment? = none,  // When the crew last asked, and was shown an order in force.
}

fn Sample.taken_at(self) -> Moment {
  from = match @period {
    :end_of_october => moment("2026-10-31T12:00:00Z")
    :end_of_february => moment("2027-02-28T00:00:00Z")
    :lately => last_quarter_hour(Clock.now()) - 32h
    :a_week_ago => last_quarter_hour(Clock.now()) - 168h - 32h
  }

  from + @quarters * 15m - if @is_just_before { 1us } else { 0s }
}

// A sheet shows whole seconds.
fn whole_seconds(at: Moment) -> Moment { Moment.from_seconds(at.seconds()) }

// Expects the reply to say that it was filed as the model has it.
fn Model.add(edit self, reply: Reply, at: Moment, kind: Text, expires_at: Moment? = none) {
  filing = @plant.filing(at)
  expect reply.status() == 201 and reply.text_at("day") == "{filing.day}"
  expect reply.text_at("shift") == filing.shift
    and reply.text_at("shift_date") == "{filing.shift_date}"
  month = "{filing.day}"[..7]
  @entries.push(Entry {
    month,
    filing,
    at: whole_seconds(at),
    kind,
    value: if kind == "target_sludge_age" { "{@entries.size}.5" } else { "{@entries.size}.00" },
    expires_at: expires_at.map(whole_seconds),
  })
}

fn Model.is_too_late(self, who: Who, day: Date) -> Bool {
  who == :operator and day.start_of_day() + 7 * 24h < @plant.filing(Clock.now()).day.start_of_day()
}

fn Model.record(edit self, who: Who, at: Moment) {
  body =
    json.object().put("measure", "return_flow").put("value", @entries.size).put("taken_at", "{at}")
  reply = who.client().post("/readings", body.finish())
  if @is_too_late(who, @plant.filing(at).day) {
    expect is_too_late(reply)
    return
  }

  expect moment(reply.text_at("taken_at")) == at
  @last_reading = (reply.int_at("id"), @entries.size, who)
  @add(reply, at, "return_flow")
}

fn Model.void_last(edit self, who: Who) {
  (id, place, recorder) = @last_reading else return
  reply = who.client().post("/readings/{id}/void", `{"reason":"a typo"}`)
  if @is_too_late(who, @entries[place].filing.day) {
    expect is_too_late(reply)
  } else if who == :operator and recorder != :operator {
    expect reply.status() == 403 and reply.text_at("error") == "forbidden"
  } else {
    expect reply.status() == 200
    @entries[place].value = "void"
    @last_reading = none
  }
}

fn Model.order(edit self, quarters: BatchQuarters? = none) {
  before = Clock.now()
  reply = match quarters {
    some(n) => order_batch(manager(), "{@entries.size}", "{F64(n) / 4}")
    none => order_rate(manager(), @entries.size)
  }

  issued_at = moment(reply.text_at("issued_at"))
  expect before <= issued_at <= Clock.now()
  var ends_at = @plant.next_change(issued_at)
  if quarters is some(n) and issued_at + n * 15m < ends_at { ends_at = issued_at + n * 15m }
  expect moment(reply.text_at("expires_at")) == ends_at
  @last_order = (reply.int_at("id"), ends_at)
  @add(reply, issued_at, "wasting_order", ends_at)
}

fn Model.set_target(edit self) {
  before = Clock.now()
  reply = set_target(manager(), "{@entries.size}.5")
  set_at = moment(reply.text_at("set_at"))
  expect before <= set_at <= Clock.now()
  @add(reply, set_at, "target_sludge_age")
}

fn Model.restart(edit self, plant: Plant) {
  kill()
  stopped_at = Clock.now()
  start(plant.settings())
  @plant = plant
  if @last_order is some((id, ends_at)) and Clock.now() < ends_at {
    place =
      @entries.find_last_where(entry => entry.kind == "wasting_order") else panic("it was added")
    var expires_at = min(ends_at, plant.next_change(@entries[place].at))
    if expires_at < stopped_at {
      // It ends as the server starts, and only the server knows just when that was.
      ready_at = Clock.now()
      expires_at = moment(manager().get("/wasting-orders/current").text_at("expired.expires_at"))
      expect stopped_at <= expires_at <= ready_at
    }

    @last_order = (id, expires_at)
    @entries[place].expires_at = whole_seconds(expires_at)
  }
}

// The server is stopped meanwhile, since that's quicker to simulate.
fn skip_to(at: Moment) {
  if at <= Clock.now() { return }
  kill()
  wait(at - Clock.now())
  start([])
}

fn Model.expect_current_order(edit self) {
  asked_at = Clock.now()
  current = manager().get("/wasting-orders/current")
  (id, ends_at) = @last_order else {
    expect current.json_at("in_force") == "null" and current.json_at("expired") == "null"
    return
  }

  (shown, absent) = if Clock.now() < ends_at {
    ("in_force", "expired")
  } else {
    ("expired", "in_force")
  }

  expect current.json_at(absent) == "null" and current.int_at("{shown}.id") == id
  expect moment(current.text_at("{shown}.expires_at")) == ends_at

  // Whatever the rule for a new schedule is, the record can't deny what the crew was shown.
  if shown == "in_force" { @last_shown = asked_at }
  if @last_shown is some(at) { expect at < moment(current.text_at("{shown}.expires_at")) }
}

data SheetLine is csv.Csv {
  day: Date,
  time: Text,
  shift: Text,
  shift_date: Date?,
  entry: Text,
  value: Text,
  note: Text,
}

fn Model.expect_sheets(self) {
  meg = manager()
  var found = List<Entry>()
  for month in months {
    for line in csv.decode<SheetLine>(meg.get("/sheets/{month}").body, ',') {
      if line.entry == "sludge_age" { continue }
      if line.entry == "week_sludge_age" {
        target = @entries.last_where(
          entry => entry.kind == "target_sludge_age" and entry.filing.day <= line.day
        )
        expect line.note.cut_text("The target is ").1.map(rest => rest.cut(' ').0)
          == target.map(entry => entry.value[..])
        continue
      }

      shift_date = line.shift_date else panic("every other line has a shift")
      filing = Filing { day: line.day, shift: line.shift, shift_date }
      found.push(Entry {
        month,
        filing,
        at: moment(line.time),
        kind: line.entry,
        value: line.value,
        expires_at: line.note.strip_prefix("It runs until ").map(rest => moment(rest.cut(',').0)),
      })
    }
  }

  expect found.size == @entries.size
  for entry in @entries {
    expect found.count(other => other == entry) == @entries.count(other => other == entry)
  }
}

fn play(actions: [Action]) {
  with_server(() => {
    _ = hire("oli", "operator")
    var model = Model {}
    for action in actions {
      match action {
        :record(who, sample) => model.record(who, sample.taken_at())
        :void_last(who) => model.void_last(who)
        :order => model.order()
        :order_batch(quarters) => model.order(quarters)
        :set_target => model.set_target()
        :let_pass(quarters) => skip_to(Clock.now() + quarters * 15m)
        :skip_to_end_of_march_7 => skip_to(moment("2027-03-08T05:45:00Z"))
        :skip_to_summer_time => skip_to(moment("2027-03-14T05:00:00Z"))
        :skip_to_end_of_march => skip_to(moment("2027-04-01T04:45:00Z"))
        :restart(plant) => model.restart(plant)
      }

      model.expect_current_order()
    }

    model.expect_sheets()
  })
}

test "what's accepted is filed as the model has it, on exactly one month's sheet" (
  actions: Actions,
) {
  set_time_limit(5m)
  play(actions)
}

test "readings on each side of every hour at a month's end are on exactly one sheet" {
  set_time_limit(2m)
  var actions = List<Action>()
  for period in [Period.end_of_october, :end_of_february] {
    for hour in 0..=32 {
      for is_just_before in [true, false] {
        actions.push(:record(:manager, Sample { period, quarters: 4 * hour, is_just_before }))
      }
    }
  }

  play(actions + [:void_last(:manager), :restart(Plant { place: :tokyo, rota: :two_shifts })])
}

test "an operator's week is counted in the plant's days, even across a change of its clocks" {
  set_time_limit(2m)
  var actions: List<Action> = [:skip_to_summer_time, :let_pass(each(3, 4, 95, 96))]
  for hour in 0..=32 {
    actions.push(:record(:operator, Sample { period: :a_week_ago, quarters: 4 * hour }))
    actions.push(:void_last(:operator))
  }

  play(actions)
}

test "after a change of zone, a voiding goes by the day that the reading is filed under" {
  // This is on 28 February in Chicago, and on 1 March in Tokyo.
  sample = Sample { period: :end_of_february, quarters: 80 }
  (first, second) = each((Place.chicago, Place.tokyo), (Place.tokyo, Place.chicago))
  play([
    :restart(Plant { place: first }),
    :record(:operator, sample),
    :restart(Plant { place: second }),
    :skip_to_end_of_march_7,
    :let_pass(1),
    :void_last(:operator),
  ])
}

test "orders on a short night, and on each side of a month's end, are on exactly one sheet" {
  play([
    :skip_to_summer_time,
    :order,
    :let_pass(23),
    :let_pass(1),
    :skip_to_end_of_march,
    :order,
    :let_pass(1),
    :order,
    :restart(Plant { place: :kolkata }),
    :order,
    :let_pass(14),
    :restart(Plant { rota: :from_midnight }),
    :order,
  ])
}

test "a target stays on its sheet after a change of zone, and the last one saved applies" {
  play([
    :skip_to_end_of_march,
    :set_target,
    :restart(Plant { place: :tokyo }),
    :set_target,
    :restart(Plant {}),
    :set_target,
    :let_pass(1),
  ])
}

test "an order that's cut short twice ends at the earlier time" {
  play([
    :restart(Plant { rota: :from_midnight }),
    :order,
    :restart(Plant { rota: :three_shifts }),
    :restart(Plant { rota: :two_shifts }),
    :restart(Plant { rota: :from_midnight }),
    :let_pass(8),
  ])
}

test "no schedule or zone records an order as ending before the crew last saw it in force" {
  set_time_limit(2m)
  play([
    :restart(Plant { rota: :from_midnight }),
    each(Action.order, Action.order_batch(48)),
    :let_pass(40),
    :restart(Plant { place: each(Place.all), rota: each(Rota.all) }),
    :let_pass(1),
    :restart(Plant {}),
  ])
}

// The shifts that are tried end an hour before the usual one, and 18 hours after it.
test "a new schedule can cut a batch short, but never gives it more than it had" {
  play([
    :order,
    :order_batch(each(4, 10, 16)),
    :restart(Plant { rota: each(Rota.two_shifts, Rota.from_midnight) }),
    :let_pass(4),
    :let_pass(4),
    :restart(Plant {}),
    :let_pass(2),
    :let_pass(2),
  ])
}

test "a batch runs for all of 12 hours in a shift that's long enough" {
  play([:restart(Plant { rota: :from_midnight }), :order_batch(48), :let_pass(47), :let_pass(1)])
}

test "whatever fails, what's accepted is kept, and a retry doesn't add it twice" {
  set_time_limit(5m)
  (path, body, listed) = each(
    ("/readings", `{"measure":"waste_flow","value":150}`, "readings"),
    ("/wasting-orders", `{"rate":120}`, "wasting_orders"),
    ("/wasting-orders", `{"rate":1200,"hours":2}`, "wasting_orders"),
  )
  with_server(() => {
    meg = manager()
    tablet = meg.with_header("idempotency-key", "k")
    first = simulate(() => tablet.post(path, body))
    if first.end is :status(201) {
      expect meg.get("/days/2027-03-01").json_at("{listed}.0") == first.body
    }

    retry = tablet.post(path, body)
    sheet = meg.get("/days/2027-03-01")
    expect retry.status() == 201 and sheet.int_at("{listed}.size") == 1
    expect sheet.json_at("{listed}.0") == retry.body
  })
}

test "whatever fails, a target that's accepted is kept, and a retry doesn't add it twice" {
  set_time_limit(5m)
  with_server(() => {
    meg = manager()
    tablet = meg.with_header("idempotency-key", "k")
    first = simulate(() => set_target(tablet, "10"))
    if first.end is :status(201) {
      expect meg.get("/days/2027-03-01").json_at("target_days") == "10.0"
    }

    expect set_target(tablet, "10").status() == 201
    expect meg.get("/sheets/2027-03").body.count("target_sludge_age") == 1
  })
}
