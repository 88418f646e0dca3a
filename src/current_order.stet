// What the crew is shown: the order that's in force, or else the last one, as expired.
import json { Json }
import server/db { Tx }
import server/http
import server/verbs { Verbs }
import ./access { Person }
import ./early_expiries
import ./orders { Order }
import ./plant
import ./shifts { Schedule, Shift }

pub fn add_routes(edit router: http.Router<Text>) {
  router.query("GET /wasting-orders/current", show)
}

// The latest order is either `in_force` or `expired`. Each is null otherwise.
data Current { shift: Shift, in_force: Order? = none, expired: Order? = none }
Current is Json { writes_null = true }

fn Current.at(now: Moment, latest: Order?, schedule: Schedule) -> Current {
  claim (result.in_force is not none)
    == (latest is some(order)
      and order.issued_at <= now < order.expires_at
      and now < schedule.shift_at(order.issued_at).ends_at)
  claim if result.in_force is some(shown) {
    latest is some(order)
      and shown == Order { ..order, expires_at: shown.expires_at }
      and shown.expires_at == min(order.expires_at, schedule.shift_at(order.issued_at).ends_at)
      and now < shown.expires_at
  }

  // An order that has been issued is shown one way or the other, and never both.
  claim (result.expired is not none)
    == (latest is some(order) and order.issued_at <= now and result.in_force is none)

  // An expired order is shown as it's on the record, whatever the schedule says now.
  claim result.expired is none or result.expired == latest

  // Under any schedule, the crew is never told to pump a batch for longer than was ordered, or
  // after the shift that it was issued in. A new schedule can only have stored an earlier expiry.
  claim if result.in_force is not none and latest is some(order) and order.hours is some(hours) {
    every issued_in: Shift {
      if order.expires_at <= orders.expiry(order.issued_at, hours, issued_in) {
        // The units of `hours` are hundredths.
        100 * (now.micros() - order.issued_at.micros()) < hours.units * 1h.micros()
          and now < issued_in.ends_at
      }
    }
  }

  claim result.shift == schedule.shift_at(now)

  shift = schedule.shift_at(now)
  stored = latest else return Current { shift }
  if now < stored.issued_at { return Current { shift } }

  // Usually this is just the stored expiry, since the server saved any earlier one as it started.
  // It's sooner if the order had ended by that start, or ended at it, and the clock has since been
  // set back. It can also be if a copy with another schedule issued the order after that start.
  expires_at = early_expiries.expiry_under(schedule, stored)
  if now < expires_at {
    return Current { shift, in_force: Order { ..stored, expires_at } }
  }

  // Once it's over, the crew is shown the same expiry as the sheets have.
  Current { shift, expired: stored }
}

fn show(_: Person, edit tx: Tx) -> Current {
  claim if succeeds {
    last orders.find_latest(_) returned latest
      and last Clock.now() returned now
      and last plant.schedule() returned schedule
      and result == Current.at(now, latest, schedule)
  }

  // The clock is read second, or an order that was issued in between would seem to be in the
  // future.
  latest = orders.find_latest(edit tx)
  Current.at(Clock.now(), latest, plant.schedule())
}
