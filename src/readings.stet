// Recording and voiding readings, and finding them again.
import error
import json { Json }
import sql { Row }
import time { Date }
import server/db { Tx }
import server/http { Created }
import server/members_sql
import server/row
import server/row_ids { Id }
import server/verbs { Verbs }
import ./access { Person, Readings }
import ./arrivals { Arrival }
import ./measures { Measure, Minutes, Value }
import ./plant
import ./shifts { Shift }

pub fn add_routes(edit router: http.Router<Text>) {
  arrivals.change(edit router, "POST /readings", record)
  router.query("GET /readings/:id", show)
  arrivals.change(edit router, "POST /readings/:id/void", void)
}

// The day and the shift are stored, so that a new schedule doesn't rewrite the old sheets.
pub data Reading is Json, Row {
  id: Id<Readings>,
  measure: Measure,
  minutes: Minutes?,
  value: Value,
  taken_at: Moment,
  day: Date,
  shift: Text,
  shift_date: Date,
  recorded_by: Text,
  recorded_at: Moment,
  voided_by: Text?,
  voided_at: Moment?,
  void_reason: Text?,
}

// A voided reading is still shown, but nothing is worked out from it.
pub fn Reading.counts_as(self, measure: Measure) -> Bool {
  @measure == measure and @voided_at is none
}

fn all_readings() -> sql.Rows<Reading> {
  """
    select reading.id, measure, minutes, value, taken_at, day, shift, shift_date,
      recorder.name as recorded_by, recorded_at,
      voider.name as voided_by, voided_at, voiding.reason as void_reason
    from {access.readings()}
    join {members_sql.member_names()} recorder on recorder.id = reading.recorder_id
    left join {access.voidings()} on voiding.reading_id = reading.id
    left join {members_sql.member_names()} voider on voider.id = voiding.voider_id
    """
}

pub fn find(edit tx: Tx, id: Int) -> Reading { error.found(tx.find<Reading>(all_readings(), id)) }

pub fn of_day(edit tx: Tx, day: Date) -> List<Reading> {
  tx.all<Reading>(
    "select * from {all_readings()} found where day = {day} order by taken_at, minutes, id"
  )
}

// The aeration volume is only recorded when a tank goes into or out of service, so it carries over.
pub fn aeration_volume_on(edit tx: Tx, day: Date) -> Value? {
  tx.one<Value>("""
    select value from {all_readings()} found
    where measure = 'aeration_volume' and voided_at is null and day <= {day}
    order by day desc, taken_at desc, id desc limit 1
    """)
}

fn show(_: Person, edit tx: Tx, id: Int) -> Reading { find(edit tx, id) }

data NewReading is Json { measure: Measure, minutes: Minutes?, value: Value, taken_at: Moment? }

// A tablet's clock may be a little ahead of the server's.
const clock_tolerance = 5m

// Returns when the sample was taken, or fails if the reading is impossible.
fn NewReading.check(self, now: Moment) -> Moment {
  spec sampled_at = if @taken_at is some(given) {
    given.micros()
  } else {
    now.micros() - (@minutes else 0) * 1m.micros()
  }

  // The five minutes are spelled out, so that this would catch a slip in `clock_tolerance`.
  claim succeeds
    == (@value <= @measure.most
      and (@measure == :settled_volume) == (@minutes is not none)
      and 0 <= sampled_at
      and sampled_at + (@minutes else 0) * 1m.micros() <= now.micros() + 5m.micros())
  claim if succeeds { result.micros() == sampled_at }

  if @value > @measure.most { fail invalid("value", "can't be over {@measure.most}") }
  if (@measure == :settled_volume) != (@minutes is not none) {
    fail invalid("minutes", "goes with a settled volume, and with nothing else")
  }

  taken_at = @taken_at else now - (@minutes else 0) * 1m
  if @minutes is some(minutes) and taken_at - now + minutes * 1m > clock_tolerance {
    fail invalid(
      "taken_at",
      "The {minutes} minutes haven't passed, and taken_at is when the sample was drawn.",
    )
  }

  if taken_at > now + clock_tolerance { fail invalid("taken_at", "is in the future") }
  if taken_at < Moment.epoch() { fail invalid("taken_at", "is before 1970") }
  taken_at
}

fn invalid(field: Str, take reason: error.Sentence) -> error.Error {
  error.with_field(error.bad_request(reason), field)
}

// This is far more than people can enter by hand. It bounds the size of a month's sheet.
const full_day = 2_000

// Each person may have this many even on a full day, so that one account can't shut out the rest.
const own_share = 200

data Counts is Row { total: Int, own: Int }

fn check_room(edit tx: Tx, person: Person, day: Date) {
  counts = row.required(tx.one<Counts>("""
    select count(*) as total, count(*) filter (where recorder_id = {person.id}) as own
    from {access.readings()} where day = {day}
    """))
  if counts.total >= full_day and counts.own >= own_share {
    fail error.conflict(
      "That day already has {full_day} readings, and {own_share} or more are yours.",
      code: "day_full",
    )
  }
}

fn record(person: Person, edit tx: Tx, arrival: Arrival, new: NewReading) -> Created<Reading> {
  claim before save(_, _, entry) {
    entry.measure == new.measure
      and entry.minutes == new.minutes
      and entry.value == new.value
      and (new.taken_at is none or new.taken_at == entry.taken_at)
  }

  schedule = plant.schedule()
  taken_at = new.check(arrival.at)
  day = schedule.day_at(taken_at)
  access.check_in_time(person, day, schedule.day_at(arrival.at))
  check_room(edit tx, person, day)
  entry = Entry {
    measure: new.measure,
    minutes: new.minutes,
    value: new.value,
    taken_at,
    day,
    shift: schedule.shift_at(taken_at),
    recorded_at: arrival.at,
  }

  id = save(edit tx, person, entry)
  Created(find(edit tx, id))
}

pub data Entry {
  measure: Measure,
  minutes: Minutes?,
  value: Value,
  taken_at: Moment,
  day: Date,
  shift: Shift,
  recorded_at: Moment,
}

// Returns the new reading's id. The claims in main.stet say what every caller has to pass.
fn save(edit tx: Tx, person: Person, entry: Entry) -> Int {
  row.required(tx.execute_one<Int>("""
    insert into {access.readings_by(person)}
      (measure, minutes, value, taken_at, day, shift, shift_date, recorder_id, recorded_at)
    values
      ({entry.measure}, {entry.minutes}, {entry.value}, {entry.taken_at}, {entry.day},
        {entry.shift.name}, {entry.shift.date}, {person.id}, {entry.recorded_at})
    returning id
    """))
}

type Reason = Text where not it.is_blank() and it.char_count() <= 200, "needs 1 to 200 characters"
data Voiding is Json { reason: Reason }

pub data Origin is Row { recorder_id: Text, day: Date }

fn find_origin(edit tx: Tx, id: Int) -> Origin {
  error.found(tx.one<Origin>("select recorder_id, day from {access.readings()} where id = {id}"))
}

// A wrong reading is struck out and not erased, as it would be on paper.
fn void(person: Person, edit tx: Tx, arrival: Arrival, id: Int, voiding: Voiding) -> Reading {
  origin = find_origin(edit tx, id)
  access.check_in_time(person, origin.day, plant.schedule().day_at(arrival.at))
  added = tx.execute_and_count("""
    insert into {access.voidings_by(person, origin.recorder_id)}
      (reading_id, reason, voider_id, voided_at)
    values ({id}, {voiding.reason}, {person.id}, {arrival.at})
    on conflict (reading_id) do nothing
    """)
  if added == 0 {
    fail error.conflict("That reading is already void.", code: "already_void")
  }

  find(edit tx, id)
}
