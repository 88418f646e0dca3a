// A new schedule or zone can cut the latest order short. The server saves that as it starts, so
// that the sheets show it, and a later change of schedule can't put the order back in force.
import server/db { Tx }
import ./access
import ./orders { Order }
import ./shifts { Schedule }

// A schedule can bring an order's shift change forward, but can't extend the order.
pub fn expiry_under(schedule: Schedule, order: Order) -> Moment {
  min(order.expires_at, schedule.shift_at(order.issued_at).ends_at)
}

// The server calls this as it starts.
pub fn apply_schedule(edit tx: Tx, schedule: Schedule) {
  order = orders.find_latest(edit tx) else return
  (now, due_at) = (Clock.now(), expiry_under(schedule, order))

  // The crew may have been shown the order until now. So if its new shift change has already
  // passed, it ends at this start instead.
  is_at_start = due_at <= now
  expires_at = if is_at_start { now } else { due_at }
  if expires_at < order.expires_at { save(edit tx, order, expires_at, is_at_start) }
}

// Once an order has ended at a start, no other start moves that, even if the clock was set back.
fn save(edit tx: Tx, order: Order, expires_at: Moment, is_at_start: Bool) {
  tx.execute("""
    insert into {access.early_expiries()} (order_id, expires_at, is_at_start)
    select {order.id}, {expires_at}, {is_at_start}
    where not exists (
      select 1 from {access.early_expiries()} saved
      where saved.order_id = {order.id} and saved.is_at_start)
    on conflict do nothing
    """)
}
