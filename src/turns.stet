// Keeps orders, and targets, on the record in the order in which they reached the server, so that
// one that was held up can't replace a later one. The server's own date is no guide to that order,
// since it can be set back, and may differ between copies.
import error
import settings
import sql { Row }
import server/db { Tx }
import server/row
import ./access
import ./arrivals { Arrival }

// One copy of the server, from its start until it stops. It keeps the ids of the last order and the
// last target from before it started, which must have arrived before any of its own.
pub type Run { id: Int, last_order: Int, last_target: Int }

pub fn start_run(edit tx: Tx) -> Run {
  Run {
    id: Random.below(Int.max_value()),
    last_order: row.required(tx.one<Int>("select coalesce(max(id), 0) from {access.orders()}")),
    last_target: row.required(tx.one<Int>("select coalesce(max(id), 0) from {access.targets()}")),
  }
}

fn this_run() -> Frozen<Run> { settings.Given<Run>.get() }

// When an order or a target arrived, which is saved with it. Its `arrival_ticks` are exact, but
// mean nothing to another run. For those, `arrived_by` is the latest that it can have been on the
// database's clock.
pub data Turn is Row { run_id: Int, arrival_ticks: Int, arrived_by: Moment }

// These fail if one that arrived later has been saved. They only need the last, since each was
// checked against the one before. Reading it also makes two transactions conflict if both go on to
// save, so that one starts again, and sees the other.
pub fn for_order(edit tx: Tx, arrival: Arrival) -> Turn {
  last = tx.one<Turn>("""
    select run_id, arrival_ticks, arrived_by from {access.orders()}
    where id > {this_run().last_order} and (run_id, arrival_ticks, arrived_by) is not null
    order by id desc limit 1
    """)
  follow(edit tx, last, arrival)
}

pub fn for_target(edit tx: Tx, arrival: Arrival) -> Turn {
  last = tx.one<Turn>("""
    select run_id, arrival_ticks, arrived_by from {access.targets()}
    where id > {this_run().last_target} and (run_id, arrival_ticks, arrived_by) is not null
    order by id desc limit 1
    """)
  follow(edit tx, last, arrival)
}

fn follow(edit tx: Tx, last: Turn?, arrival: Arrival) -> Turn {
  claim if succeeds { result.arrival_ticks == arrival.ticks }
  claim if succeeds and last is some(saved) and saved.run_id == result.run_id {
    saved.arrival_ticks <= result.arrival_ticks
  }

  // The database reads its clock at some time between these two, so the arrival is only known to
  // within that. Any doubt counts against this request.
  waited_before = arrival.time_since()
  database_now = row.required(tx.one<Moment>("select clock_timestamp()"))
  earliest = database_now - arrival.time_since()
  turn = Turn {
    run_id: this_run().id,
    arrival_ticks: arrival.ticks,
    arrived_by: database_now - waited_before,
  }

  saved = last else return turn
  is_overtaken = if saved.run_id == turn.run_id {
    saved.arrival_ticks > arrival.ticks
  } else {
    // One that seems to be from the future was saved before the database's clock was set back.
    earliest < saved.arrived_by <= database_now
  }

  if is_overtaken { fail held_up("a later one has already been saved") }
  turn
}

pub fn held_up(why: error.Sentence) -> error.Error {
  error.conflict(
    "This was held up, and {why}, so it wasn't stored. Check what stands before you resend it.",
    code: "held_up",
  )
}
