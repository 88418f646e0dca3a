// The sludge age that the plant aims for. A target stands until the next one is set.
import json { Json }
import sql { Row }
import time { Date }
import server/db { Tx }
import server/http { Created }
import server/members_sql
import server/row
import server/row_ids { Id }
import ./access { Supervisor, Targets }
import ./arrivals { Arrival }
import ./shifts { Shift }
import ./sludge_age { Days }
import ./turns { Admission }

pub fn add_routes(edit router: http.Router<Text>) {
  arrivals.change(edit router, "POST /target-age", set)
}

pub type TargetDays = Days where 0.5 <= it <= 100

pub data Target is Json, Row {
  id: Id<Targets>,
  days: TargetDays,
  set_by: Text,
  set_at: Moment,
  day: Date,
  shift: Text,
  shift_date: Date,
}

fn all_targets() -> sql.Rows<Target> {
  """
    select target_age.id, days, setter.name as set_by, set_at, day, shift, shift_date
    from {access.targets()}
    join {members_sql.member_names()} setter on setter.id = target_age.setter_id
    """
}

pub fn of_day(edit tx: Tx, day: Date) -> List<Target> {
  tx.all<Target>("select * from {all_targets()} found where day = {day} order by id")
}

// This goes by id, since a clock can be set back.
pub fn days_on(edit tx: Tx, day: Date) -> TargetDays? {
  tx.one<TargetDays>(
    "select days from {access.targets()} where day <= {day} order by id desc limit 1"
  )
}

data NewTarget is Json { days: TargetDays }

fn set(supervisor: Supervisor, edit tx: Tx, arrival: Arrival, new: NewTarget) -> Created<Target> {
  claim before save(_, _, entry) {
    entry.days == new.days and last Clock.now() returned now and entry.set_at == now
  }

  // A target can't issue an order, or cut one short.
  claim never uses access.orders_by
  claim never uses access.early_expiries

  Admission { turn, at, day, shift } = turns.admit(edit tx, :target, supervisor, arrival)
  id = save(edit tx, supervisor, Entry { days: new.days, set_at: at, day, shift, turn })
  Created(row.required(tx.find<Target>(all_targets(), id)))
}

pub data Entry { days: TargetDays, set_at: Moment, day: Date, shift: Shift, turn: turns.Turn }

// Returns the new target's id. The claims in main.stet say what every caller has to pass.
fn save(edit tx: Tx, supervisor: Supervisor, entry: Entry) -> Int {
  row.required(tx.execute_one<Int>("""
    insert into {access.targets_by(supervisor)}
      (days, setter_id, set_at, day, shift, shift_date, run_id, arrival_ticks, arrived_by)
    values
      ({entry.days}, {supervisor.caller.id}, {entry.set_at}, {entry.day}, {entry.shift.name},
        {entry.shift.date}, {entry.turn.run_id}, {entry.turn.arrival_ticks},
        {entry.turn.arrived_by})
    returning id
    """))
}
