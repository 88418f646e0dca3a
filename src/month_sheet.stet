// A month's bench sheet as CSV, for the regulator. Each day has its readings, its indexes, its
// orders, its targets, its sludge age and its week's, in that order.
import csv
import time { Date, YearMonth }
import server/db { Tx }
import server/http { Response }
import server/sheets
import server/verbs { Verbs }
import ./access { Manager }
import ./bench_sheet { Summary }
import ./figures { Figures }
import ./measures { Measure }
import ./orders { Order }
import ./plant
import ./readings { Reading }
import ./sludge_age { SludgeAge }
import ./targets { Target }
import ./volume_index { VolumeIndex }
import ./weeks

pub fn add_routes(edit router: http.Router<Text>) { router.query("GET /sheets/:month", download) }

data Line is csv.Csv {
  day: Date,
  time: Text = "",
  shift: Text = "",
  shift_date: Date? = none,
  entry: Text,
  reading_id: Int? = none,
  minutes: Int? = none,
  value: Text,
  unit: Text,
  by: Text = "",
  entered_at: Text = "",
  note: Text = "",
}

const column_count = 12

type Month = YearMonth where it.year >= bench_sheet.first_year

fn download(_: Manager, edit tx: Tx, month: Month) -> Response {
  today = plant.schedule().day_at(Clock.now())

  // Otherwise `value`, which may be a word, would have its numbers marked as text.
  var sheet = csv.Writer.for_people(',', List.filled(column_count, csv.ColumnFormat.general))
  sheet.write_header<Line>()
  var before = weeks.days_before(edit tx, month.first_day())
  for day in month.first_day().through(month.last_day()) {
    found = bench_sheet.of_day(edit tx, day, edit before)
    summary = found.summary.value
    var lines = found.readings.map(reading_line)
    lines.append(summary.volume_indexes.map(index => index_line(day, index)))
    lines.append(found.wasting_orders.map(order_line))
    lines.append(targets.of_day(edit tx, day).map(target_line))
    if day <= today {
      lines.append([age_line(summary, is_over: day < today), week_line(summary)])
    }

    for line in lines {
      sheet.write_record(line) catch _ { panic("every Line can be written") }
    }
  }

  sheets.download("bench-sheet-{month}.csv", sheet)
}

// The offset tells apart the two hours that have the same times when the clocks go back.
fn local_time(at: Moment) -> Text { plant.schedule().zone.format("%FT%T%:z", at) }

fn reading_line(reading: Reading) -> Line {
  line = Line {
    day: reading.day,
    time: local_time(reading.taken_at),
    shift: reading.shift,
    shift_date: reading.shift_date,
    entry: reading.measure.name,
    reading_id: reading.id.value,
    minutes: reading.minutes,
    value: "{reading.value}",
    unit: reading.measure.unit,
    by: reading.recorded_by,
    entered_at: local_time(reading.recorded_at),
  }

  (some(by), some(at), some(reason)) =
    (reading.voided_by, reading.voided_at, reading.void_reason) else return line

  // The number moves to the note, so that a spreadsheet's averages leave it out.
  Line {
    ..line,
    value: "void",
    note: "It was {reading.value} until {by} voided it at {local_time(at)}: {reason}",
  }
}

fn index_line(day: Date, index: VolumeIndex) -> Line {
  claim result.value == if index.ml_per_g is some(number) { "{number}" } else { "refused" }

  var notes = List<Text>()
  if index.solids_id is some(id) { notes.push("The solids are from reading {id.value}.") }
  if index.refused is some(refusal) { notes.push("{refusal.sentence}") }
  Line {
    day,
    time: local_time(index.taken_at),
    shift: index.shift,
    shift_date: index.shift_date,
    entry: "sludge_volume_index",
    reading_id: index.settled_volume_id.value,
    value: index.ml_per_g.map(number => "{number}") else "refused",
    unit: "mL/g",
    note: notes.join(" "),
  }
}

fn order_line(order: Order) -> Line {
  var note = "It runs until {local_time(order.expires_at)}, or the next order."
  if order.first_expires_at is some(first) {
    note.add(" A new schedule brought that forward from {local_time(first)}.")
  }

  if order.hours is some(hours) {
    note.add(" It was ordered for {hours} hours.")
    if order.expires_at < order.issued_at + orders.duration_of(hours) {
      note.add(" The shift changes before they're up.")
    }
  }

  if order.target_days is some(days) { note.add(" The target was {days} d.") }
  if order.suggested_rate is some(rate) { note.add(" The suggested rate was {rate} m3/d.") }

  Line {
    day: order.day,
    time: local_time(order.issued_at),
    shift: order.shift,
    shift_date: order.shift_date,
    entry: "wasting_order",
    value: "{order.rate}",
    unit: Measure.waste_flow.unit,
    by: order.issued_by,
    note,
  }
}

fn target_line(target: Target) -> Line {
  Line {
    day: target.day,
    time: local_time(target.set_at),
    shift: target.shift,
    shift_date: target.shift_date,
    entry: "target_sludge_age",
    value: "{target.days}",
    unit: "d",
    by: target.set_by,
  }
}

fn age_line(summary: Summary, is_over: Bool) -> Line {
  claim result.value == if summary.sludge_age is :known(age) { "{age.days}" } else { "unknown" }

  var notes = List<Text>()
  if summary.sludge_age is :known(_) {
    // This may have been recorded in an earlier month, and so not be on the sheet.
    volume = summary.figures.aeration_volume else panic("an age needs the volume")
    notes.push("The aeration volume is {volume} m3.")
  }

  notes.append(age_notes(summary.sludge_age, summary.figures))
  if not is_over { notes.push("The day isn't over.") }
  value = age_value(summary.sludge_age)
  Line { day: summary.day, entry: "sludge_age", value, unit: "d", note: notes.join(" ") }
}

fn week_line(summary: Summary) -> Line {
  claim result.value
    == if summary.week.sludge_age is :known(age) { "{age.days}" } else { "unknown" }

  var notes: List<Text> = ["The week is {weeks.first_day(summary.day)} to {summary.day}."]
  if summary.target_days is some(days) { notes.push("The target is {days} d.") }
  notes.append(age_notes(summary.week.sludge_age, summary.week.figures))
  value = age_value(summary.week.sludge_age)
  Line { day: summary.day, entry: "week_sludge_age", value, unit: "d", note: notes.join(" ") }
}

fn age_value(age: SludgeAge) -> Text {
  if age is :known(known) { "{known.days}" } else { "unknown" }
}

// Says why an age is unknown, and whether it leaves out the effluent.
fn age_notes(age: SludgeAge, figures: Figures) -> List<Text> {
  var notes = List<Text>()
  if age is :unknown(why) {
    if why.missing is some(measure) { return ["There's no reading of {measure.name}."] }
    notes.push("The readings show no solids leaving.")
  }

  if figures.effluent_solids is none {
    notes.push("Effluent solids weren't read, and aren't counted.")
  }

  notes
}
