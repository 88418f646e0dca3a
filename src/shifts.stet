// The plant's schedule, which says what shift and what day each moment falls in.
import json { Json }
import time { Date, TimeOfDay }
import zone { LocalTime, Zone }

// A shift's name, and the time on the plant's clocks at which it starts each day.
pub data Start { name: Text, time: TimeOfDay }

// Each shift lasts until the next one starts, so no schedule has a gap or an overlap.
pub type Starts = List<Start>
  where not it.is_empty() and every i in 1..it.size { it[i - 1].time < it[i].time }

// Reads a list such as "day=06:00,night=18:00", in any order. No two may share a name or a time.
pub fn parse_starts(text: Str) -> Starts? {
  var starts = List<Start>()
  for entry in text.split(',') {
    (before, after) = entry.cut('=')
    name = before.trim()
    if name.is_empty() or starts.any(start => start.name == name) { return none }
    starts.push(Start { name, time: try TimeOfDay.parse((try after).trim()) })
  }

  starts.sort_by(start => start.time)
  Starts.of(starts)
}

pub data Schedule { zone: Zone, starts: Starts }

// One crew's turn, from `starts_at` until just before `ends_at`. `date` is the day that it starts.
pub data Shift is Json { name: Text, date: Date, starts_at: Moment, ends_at: Moment }

pub fn Schedule.day_at(self, at: Moment) -> Date { @zone.to_local(at).date }

pub fn Schedule.shift_at(self, at: Moment) -> Shift {
  claim result.starts_at <= at < result.ends_at

  shift_among(@changes_around(@day_at(at)), at) else panic("a shift starts every day")
}

pub data ShiftChange { at: Moment, name: Text, date: Date }

// Lists the changes in the order of the schedule. One day on each side would do, except that a zone
// can skip a whole date.
fn Schedule.changes_around(self, day: Date) -> List<ShiftChange> {
  var changes = List<ShiftChange>()
  for offset in -2..=2 {
    date = day.plus_days(offset) else panic("the day is far from the years 0 and 9999")
    for start in @starts {
      at = @first_reaches(LocalTime { date, time: start.time })
      changes.push(ShiftChange { at, name: start.name, date })
    }
  }

  changes
}

// Returns when the plant's clocks first show `wall`, or jump over it.
fn Schedule.first_reaches(self, wall: LocalTime) -> Moment {
  match @zone.to_moment(wall) {
    :unique(at) | :ambiguous(at, _) => at
    :skipped(before_jump, _) =>
      @zone.next_change(before_jump) else panic("the clocks jump after that")
  }
}

// Returns the shift that runs from the last change at or before `at` to the first one after it.
fn shift_among(changes: [ShiftChange], at: Moment) -> Shift? {
  claim (result is not none)
    == (changes.any(change => change.at <= at) and changes.any(change => change.at > at))
  claim if result is some(shift) {
    shift.starts_at <= at < shift.ends_at
      and changes.any(
        change => change.at == shift.starts_at
          and change.name == shift.name
          and change.date == shift.date
      )
      and changes.any(change => change.at == shift.ends_at)
      and changes.all(change => not (shift.starts_at < change.at < shift.ends_at))
  }

  starts_at = (try changes.filter(change => change.at <= at).max_by(change => change.at)).at
  ends_at = (try changes.filter(change => change.at > at).min_by(change => change.at)).at

  // When the clocks jump over a whole shift, two start together, and only the later one is worked.
  opening = try changes.last_where(change => change.at == starts_at)
  Shift { name: opening.name, date: opening.date, starts_at, ends_at }
}

// No moment is in two shifts.
pub proof fn shifts_never_overlap(changes: [ShiftChange], a: Moment, b: Moment) {
  claim if shift_among(changes, a) is some(first) and shift_among(changes, b) is some(second) {
    first == second or first.ends_at <= second.starts_at or second.ends_at <= first.starts_at
  }
}
