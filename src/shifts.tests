import tzdata
import ./plant_model { moment }

fn schedule_of(zone_name: Str, starts: Str) -> Schedule {
  Schedule {
    zone: tzdata.load(zone_name) else panic("that's a zone"),
    starts: parse_starts(starts) else panic("that's a schedule"),
  }
}

fn chicago(starts: Str = "day=06:00,evening=14:00,night=22:00") -> Schedule {
  schedule_of("America/Chicago", starts)
}

fn Schedule.label_at(self, text: Str) -> Text {
  shift = @shift_at(moment(text))
  "{shift.date} {shift.name}"
}

fn Schedule.length_at(self, text: Str) -> Duration {
  shift = @shift_at(moment(text))
  shift.ends_at - shift.starts_at
}

test "a schedule may be in any order, but can't be empty or repeat a name or a time" {
  expect parse_starts("night=18:00, day=06:00") == parse_starts("day=06:00,night=18:00")
  expect parse_starts("all=00:00") is not none
  expect parse_starts(
    each("", "day", "=06:00", "day=24:00", "day=06:00,", "a=06:00,b=06:00", "a=06:00,a=18:00")
  ) is none
}

test "the moment of a change belongs to the shift that starts" {
  expect chicago().label_at("2027-03-01T13:59:59.999999-06:00") == "2027-03-01 day"
  expect chicago().label_at("2027-03-01T14:00:00-06:00") == "2027-03-01 evening"
}

test "a night shift keeps its date past midnight" {
  expect chicago().label_at("2027-01-01T05:59:00-06:00") == "2026-12-31 night"
}

test "a night is shorter or longer when the clocks change" {
  expect chicago().length_at("2027-03-14T04:00:00-05:00") == 7h
  expect chicago().length_at("2027-11-07T04:00:00-06:00") == 9h
}

test "a shift whose start comes twice starts the first time, and goes on" {
  schedule = chicago("early=01:30,late=13:30")
  expect schedule.label_at("2027-11-07T01:15:00-05:00") == "2027-11-06 late"
  expect schedule.label_at("2027-11-07T01:30:00-05:00") == "2027-11-07 early"
  expect schedule.label_at("2027-11-07T01:15:00-06:00") == "2027-11-07 early"
}

// The model watches the plant's clock a quarter of an hour at a time, and sends in a crew whenever
// the clock has reached their time for the first time. These zones skip an hour, repeat one, do
// each at midnight, move by half an hour, and skip a whole day.
test "the shifts are those of someone who watches the clock" {
  (zone_name, from) = each(
    ("America/Chicago", "2027-03-12T00:00:00Z"),
    ("America/Chicago", "2027-11-05T00:00:00Z"),
    ("America/Santiago", "2027-04-02T00:00:00Z"),
    ("America/Santiago", "2027-09-03T00:00:00Z"),
    ("Australia/Lord_Howe", "2027-10-01T00:00:00Z"),
    ("Pacific/Apia", "2011-12-28T00:00:00Z"),
  )
  schedule = schedule_of(
    zone_name,
    each("all=00:00", "a=06:00,b=14:00,c=22:00", "a=00:15,b=01:30,c=02:15,d=02:45,e=03:00,f=23:30"),
  )

  var reached = schedule.zone.to_local(moment(from))
  var on_duty: Shift? = none
  for step in 1..5 * 96 {
    now = moment(from) + step * 15m
    wall = schedule.zone.to_local(now)
    var arrived: (Text, Date)? = none
    while (reached.date, reached.time) < (wall.date, wall.time) {
      reached = reached.plus(15m) else panic("it's before the year 9999")
      for start in schedule.starts {
        if start.time == reached.time { arrived = (start.name, reached.date) }
      }
    }

    shift = schedule.shift_at(now)
    if arrived is some((name, date)) {
      expect shift.name == name and shift.date == date and shift.starts_at == now
      if on_duty is some(relieved) { expect relieved.ends_at == now }
      on_duty = shift
    } else if on_duty is some(working) {
      expect shift == working
    }
  }

  expect on_duty is not none
}

// Each moment is looked up among the changes near its own day, so this checks that those agree.
fn Schedule.expect_one_shift_at(self, at: Moment) {
  shift = @shift_at(at)
  expect shift.starts_at <= at < shift.ends_at
  expect @shift_at(shift.starts_at) == shift and @shift_at(shift.ends_at - 1us) == shift
  expect @shift_at(shift.starts_at - 1us).ends_at == shift.starts_at
  expect @shift_at(shift.ends_at).starts_at == shift.ends_at
}

test "in every zone, shifts meet with no gap or overlap whenever the clocks change" {
  set_time_limit(2m)
  starts = each("all=23:30", "a=00:00,b=01:30,c=02:30")
  for name in tzdata.names() {
    schedule = schedule_of(name, starts)
    var after = Moment.epoch()
    schedule.expect_one_shift_at(after)
    while schedule.zone.next_change(after) is some(jump) and jump < moment("2040-01-01T00:00:00Z") {
      schedule.expect_one_shift_at(jump - 1us)
      schedule.expect_one_shift_at(jump)
      after = jump
    }
  }
}
