// What the service works out from the readings. None of it is stored, so it always follows the
// latest corrections.
import error
import format
import json { Json }
import time { Date }
import server/db { Tx }
import server/http
import server/verbs { Verbs }
import ./access { Person }
import ./figures { Figures }
import ./measures { Value }
import ./orders { Order }
import ./plant
import ./readings { Reading }
import ./sludge_age { SludgeAge }
import ./targets { TargetDays }
import ./volume_index { VolumeIndex }
import ./weeks { Week }

pub fn add_routes(edit router: http.Router<Text>) {
  router.query("GET /readings/:id/volume-index", show_volume_index)
  router.query("GET /days/:day", show_day)
  router.query("GET /trend", show_trend)
}

fn show_volume_index(_: Person, edit tx: Tx, id: Int) -> VolumeIndex {
  claim if succeeds { result.ml_per_g is not none }

  settled = readings.find(edit tx, id)
  if not volume_index.has_index(settled) {
    fail error.new(
      422,
      "Only a 30-minute settled volume that isn't void has an index.",
      code: "has_no_index",
    )
  }

  index = volume_index.of_reading(settled, readings.of_day(edit tx, settled.day))
  if index.refused is some(refusal) { fail error.new(422, refusal.sentence, code: "{refusal}") }
  index
}

pub data Summary is Json {
  day: Date,
  figures: Figures,
  volume_indexes: List<VolumeIndex>,
  sludge_age: SludgeAge,
  week: Week,
  target_days: TargetDays?,
}

fn Summary.of(
  day: Date,
  of_day: [Reading],
  aeration_volume: Value?,
  before: [Figures],
  target_days: TargetDays?,
) -> Summary {
  claim result.day == day and result.figures == Figures.of(of_day, aeration_volume)
  claim result.sludge_age == SludgeAge.of(result.figures)
  claim result.week == Week.of(before + [result.figures]) and result.target_days == target_days

  // Each 30-minute settled volume that isn't void has one index, and nothing else has any.
  spec tests = of_day.filter(reading => volume_index.is_half_hour_test(reading))
  claim result.volume_indexes.size == tests.size
  claim every i, settled in tests {
    result.volume_indexes[i] == volume_index.of_reading(settled, of_day)
  }

  figures = Figures.of(of_day, aeration_volume)
  volume_indexes =
    of_day.filter(volume_index.has_index).map(settled => volume_index.of_reading(settled, of_day))
  week = Week.of(before + [figures])
  Summary { day, figures, volume_indexes, sludge_age: SludgeAge.of(figures), week, target_days }
}

pub data DaySheet is Json {
  summary: format.Flat<Summary>,
  readings: List<Reading>,
  wasting_orders: List<Order>,
}

// `before` starts as `weeks.days_before(day)`, and is moved on to suit the next day. So a run of
// sheets reads each day's readings once.
pub fn of_day(edit tx: Tx, day: Date, edit before: List<Figures>) -> DaySheet {
  // Everything is worked out from the readings that the sheet shows.
  claim if succeeds {
    summary = result.summary.value
    volume = summary.figures.aeration_volume
    summary == Summary.of(day, result.readings, volume, old before, summary.target_days)
      and before == (old before)[1..] + [summary.figures]
  }

  found = readings.of_day(edit tx, day)
  aeration_volume = readings.aeration_volume_on(edit tx, day)
  summary = Summary.of(day, found, aeration_volume, before, targets.days_on(edit tx, day))
  before = before[1..] + [summary.figures]
  DaySheet {
    summary: format.Flat(summary),
    readings: found,
    wasting_orders: orders.of_day(edit tx, day),
  }
}

// Postgres has no year 0, and no reading is nearly as old as this.
pub const first_year = 1900
type Day = Date where it.year >= first_year

fn show_day(_: Person, edit tx: Tx, day: Day) -> DaySheet {
  var before = weeks.days_before(edit tx, day)
  of_day(edit tx, day, edit before)
}

// A trend is at most a quarter long, and ends today unless it has a `to`.
type TrendDays = Int where 1 <= it <= 92
data Span is http.Query { days: TrendDays = 14, to: Day? = none }
data Trend is Json { days: List<Summary> }

fn show_trend(_: Person, edit tx: Tx, span: Span) -> Trend {
  last = span.to else plant.schedule().day_at(Clock.now())
  first = last.plus_days(1 - span.days) else panic("a Day is long after the year 0")
  var before = weeks.days_before(edit tx, first)
  Trend { days: first.through(last).map(day => of_day(edit tx, day, edit before).summary.value) }
}
