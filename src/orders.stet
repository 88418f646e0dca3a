// Issuing wasting orders, and finding them again. An order tells the crew what rate to pump until
// the shift changes, or for some hours before then.
import json { Json }
import sql { Row }
import time { Date }
import server/db { Tx }
import server/http { Created }
import server/members_sql
import server/row
import server/row_ids { Id }
import ./access { Orders, Supervisor }
import ./advice
import ./arrivals { Arrival }
import ./measures { Value }
import ./shifts { Shift }
import ./targets { TargetDays }
import ./turns { Admission }

pub fn add_routes(edit router: http.Router<Text>) {
  arrivals.change(edit router, "POST /wasting-orders", issue)
}

type Hundredths = Decimal(2)
pub type Hours = Hundredths where 0.25 <= it <= 12

// The rate is in m3/d, as the waste flow is. If a new schedule has cut the order short,
// `first_expires_at` is the expiry that it was issued with. The target and the suggested rate are
// as they stood at its issue.
pub data Order is Json, Row {
  id: Id<Orders>,
  rate: Value,
  hours: Hours? = none,
  issued_by: Text,
  issued_at: Moment,
  expires_at: Moment,
  first_expires_at: Moment? = none,
  day: Date,
  shift: Text,
  shift_date: Date,
  target_days: TargetDays? = none,
  suggested_rate: Value? = none,
}

// An order's row is never altered, so this merges in the earliest of its early expiries, which
// early_expiries.stet saves. Every Order comes from here.
fn all_orders() -> sql.Rows<Order> {
  """
    select wasting_order.id, rate, hours, issuer.name as issued_by, issued_at,
      coalesce(early.at, expires_at) as expires_at,
      case when early.at is not null then expires_at end as first_expires_at,
      day, shift, shift_date, target_days, suggested_rate
    from {access.orders()}
    join {members_sql.member_names()} issuer on issuer.id = wasting_order.issuer_id
    left join (
      select order_id, min(expires_at) as at from {access.early_expiries()} group by order_id
    ) early on early.order_id = wasting_order.id
    """
}

pub fn of_day(edit tx: Tx, day: Date) -> List<Order> {
  tx.all<Order>("select * from {all_orders()} found where day = {day} order by id")
}

// This goes by id, since a clock can be set back.
pub fn find_latest(edit tx: Tx) -> Order? {
  tx.one<Order>("select * from {all_orders()} found order by id desc limit 1")
}

// A null is refused, since taking it for none would run a batch's rate for the rest of the shift.
data NewOrder { rate: Value, hours: Hours? = none }
NewOrder is Json { null_is_none = false }

// A hundredth of an hour is 36 seconds.
pub fn duration_of(hours: Hours) -> Duration { hours.units * 36s }

// No order outlasts its shift, whatever its hours.
pub fn expiry(issued_at: Moment, hours: Hours?, shift: Shift) -> Moment {
  min(issued_at + duration_of(hours else return shift.ends_at), shift.ends_at)
}

fn issue(supervisor: Supervisor, edit tx: Tx, arrival: Arrival, new: NewOrder) -> Created<Order> {
  claim before save(_, _, entry) {
    entry.rate == new.rate
      and entry.hours == new.hours
      and last Clock.now() returned now
      and entry.issued_at == now
  }

  // The advice is noted on the order, whatever it says.
  claim before save(_, _, entry) {
    last advice.of_day(_, _) returned report
      and report.day == entry.day
      and entry.target_days == report.target_days
      and entry.suggested_rate == if report.advice is :known(known) { known.rate } else { none }
  }

  Admission { turn, at, day, shift } = turns.admit(edit tx, :order, supervisor, arrival)
  report = advice.of_day(edit tx, day)
  entry = Entry {
    rate: new.rate,
    hours: new.hours,
    issued_at: at,
    expires_at: expiry(at, new.hours, shift),
    day,
    shift,
    target_days: report.target_days,
    suggested_rate: if report.advice is :known(known) { known.rate } else { none },
    turn,
  }

  id = save(edit tx, supervisor, entry)
  Created(row.required(tx.find<Order>(all_orders(), id)))
}

pub data Entry {
  rate: Value,
  hours: Hours?,
  issued_at: Moment,
  expires_at: Moment,
  day: Date,
  shift: Shift,
  target_days: TargetDays?,
  suggested_rate: Value?,
  turn: turns.Turn,
}

// Returns the new order's id. The claims in main.stet say what every caller has to pass.
fn save(edit tx: Tx, supervisor: Supervisor, entry: Entry) -> Int {
  row.required(tx.execute_one<Int>("""
    insert into {access.orders_by(supervisor)}
      (rate, hours, issuer_id, issued_at, expires_at, day, shift, shift_date, target_days,
        suggested_rate, run_id, arrival_ticks, arrived_by)
    values
      ({entry.rate}, {entry.hours}, {supervisor.caller.id}, {entry.issued_at}, {entry.expires_at},
        {entry.day}, {entry.shift.name}, {entry.shift.date}, {entry.target_days},
        {entry.suggested_rate}, {entry.turn.run_id}, {entry.turn.arrival_ticks},
        {entry.turn.arrived_by})
    returning id
    """))
}
