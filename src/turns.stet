// Decides whether an order or a target may be saved, and when it's filed. Each kind is kept on the
// record in the order in which it reached the server, so that one that was held up can't replace a
// later one. The server's own date is no guide to that order, since it can be set back, and may
// differ between copies.
import error
import settings
import sql { Row }
import time { Date }
import server/db { Tx }
import server/row
import ./access { Supervisor }
import ./arrivals { Arrival }
import ./plant
import ./shifts { Shift }

// The two kinds take their turns apart, and each has its own room in a day.
pub table Kind | verb: error.Sentence | plural: error.Sentence {
  order        | "issued"             | "orders"
  target       | "set"                | "targets"
}

// When an order or a target arrived, which is saved with it. Its `arrival_ticks` are exact, but
// mean nothing to another run. For those, `arrived_by` is the latest that it can have been on the
// database's clock.
pub data Turn is Row { run_id: Int, arrival_ticks: Int, arrived_by: Moment }

// The columns that both kinds have. Those of a Turn are null in rows from before there were turns.
data Saved is Row {
  id: Int,
  supervisor_id: Text,
  day: Date,
  run_id: Int?,
  arrival_ticks: Int?,
  arrived_by: Moment?,
}

fn Kind.saved(self) -> sql.Rows<Saved> {
  match self {
    :order => """
      select id, issuer_id as supervisor_id, day, run_id, arrival_ticks, arrived_by
      from {access.orders()}
      """
    :target => """
      select id, setter_id as supervisor_id, day, run_id, arrival_ticks, arrived_by
      from {access.targets()}
      """
  }
}

// One copy of the server, from its start until it stops. It keeps the last id of each kind from
// before it started, since that must have arrived before any of its own.
pub type Run { id: Int, last_ids: Map<Kind, Int> }

pub fn start_run(edit tx: Tx) -> Run {
  var run = Run { id: Random.below(Int.max_value()), last_ids: Map() }
  for kind in Kind.all {
    run.last_ids[kind] =
      row.required(tx.one<Int>("select coalesce(max(id), 0) from {kind.saved()} saved"))
  }

  run
}

fn this_run() -> Frozen<Run> { settings.Given<Run>.get() }

// An order or a target may be saved as of the moment `at`, which is in this day and shift.
pub data Admission { turn: Turn, at: Moment, day: Date, shift: Shift }

// Fails if the request was held up, or else if the supervisor's day is full.
pub fn admit(edit tx: Tx, kind: Kind, supervisor: Supervisor, arrival: Arrival) -> Admission {
  claim if succeeds {
    last last_turn(_, kind) returned previous
      and last follow(_, previous, arrival) returned followed
      and result.turn == followed
  }

  last = last_turn(edit tx, kind)
  turn = follow(edit tx, last, arrival)
  (now, schedule) = (Clock.now(), plant.schedule())
  (day, shift) = (schedule.day_at(now), schedule.shift_at(now))

  // An order is meant for the shift in which it arrived, but a target outlasts its shift.
  if kind == :order and shift != schedule.shift_at(arrival.at) {
    fail held_up("the shift has changed")
  }

  check_room(edit tx, kind, supervisor, day)
  Admission { turn, at: now, day, shift }
}

// Only the last is needed, since each was checked against the one before. Reading it also makes two
// transactions conflict if both go on to save, so that one starts again, and sees the other.
fn last_turn(edit tx: Tx, kind: Kind) -> Turn? {
  tx.one<Turn>("""
    select run_id, arrival_ticks, arrived_by from {kind.saved()} saved
    where id > {this_run().last_ids[kind]} and (run_id, arrival_ticks, arrived_by) is not null
    order by id desc limit 1
    """)
}

// Fails if the last one to be saved arrived after this one.
fn follow(edit tx: Tx, last: Turn?, arrival: Arrival) -> Turn {
  claim if succeeds { result.arrival_ticks == arrival.ticks }
  claim if succeeds and last is some(saved) and saved.run_id == result.run_id {
    saved.arrival_ticks <= result.arrival_ticks
  }

  // The database reads its clock at some time between these two, so the arrival is only known to
  // within that. Any doubt counts against this request.
  waited_before = arrival.time_since()
  database_now = row.required(tx.one<Moment>("select clock_timestamp()"))
  earliest = database_now - arrival.time_since()
  turn = Turn {
    run_id: this_run().id,
    arrival_ticks: arrival.ticks,
    arrived_by: database_now - waited_before,
  }

  saved = last else return turn
  is_overtaken = if saved.run_id == turn.run_id {
    saved.arrival_ticks > arrival.ticks
  } else {
    // One that seems to be from the future was saved before the database's clock was set back.
    earliest < saved.arrived_by <= database_now
  }

  if is_overtaken { fail held_up("a later one has already been saved") }
  turn
}

fn held_up(why: error.Sentence) -> error.Error {
  error.conflict(
    "This was held up, and {why}, so it wasn't stored. Check what stands before you resend it.",
    code: "held_up",
  )
}

// This is far more than anyone needs. It bounds the size of a month's sheet, and it's for each
// supervisor, so that one can't shut out the rest.
const max_a_day = 200

fn check_room(edit tx: Tx, kind: Kind, supervisor: Supervisor, day: Date) {
  count = row.required(tx.one<Int>("""
    select count(*) from {kind.saved()} saved
    where day = {day} and supervisor_id = {supervisor.caller.id}
    """))
  if count >= max_a_day {
    fail error.conflict(
      "You've already {kind.verb} {max_a_day} {kind.plural} today.",
      code: "day_full",
    )
  }
}
