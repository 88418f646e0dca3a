// A plain model of how the plant's clocks divide time. It shares no code with shifts.stet, and
// doesn't use the table of time zones.
import time { Date }

pub table Place | zone_name: Str {
  chicago       | "America/Chicago"
  kolkata       | "Asia/Kolkata"
  tokyo         | "Asia/Tokyo"
}

// No shift here starts in an hour that the clocks skip or repeat. shifts.tests covers those.
pub type Rota = three_shifts | two_shifts | from_midnight

// Each shift's name, and the hour at which it starts.
fn Rota.starts(self) -> List<(Text, Int)> {
  match self {
    :three_shifts => [("day", 6), ("evening", 14), ("night", 22)]
    :two_shifts => [("early", 5), ("late", 17)]
    :from_midnight => [("all", 0)]
  }
}

pub data Plant { place: Place = :chicago, rota: Rota = :three_shifts }

pub fn Plant.settings(self) -> List<Text> {
  starts = @rota.starts().map(((name, hour)) => "{name}={hour.zero_pad(2)}:00")
  ["PLANT_TIME_ZONE={@place.zone_name}", "SHIFTS={starts.join(",")}"]
}

pub fn moment(text: Str) -> Moment { time.parse(text) else panic("that's a time") }

// Returns the moment at which a clock in UTC shows what the plant's shows at `at`. It's right from
// the spring of 2026 to the autumn of 2027.
fn Plant.wall(self, at: Moment) -> Moment {
  is_winter = moment("2026-11-01T07:00:00Z") <= at < moment("2027-03-14T08:00:00Z")
  match @place {
    :chicago => at - if is_winter { 6h } else { 5h }
    :kolkata => at + 5h + 30m
    :tokyo => at + 9h
  }
}

pub data Filing { day: Date, shift: Text, shift_date: Date }

pub fn Plant.filing(self, at: Moment) -> Filing {
  (wall, starts) = (@wall(at), @rota.starts())
  (day, hour) = (time.date(wall), wall.seconds() / 3_600 % 24)
  if starts.last_where(start => start.1 <= hour) is some(started) {
    return Filing { day, shift: started.0, shift_date: day }
  }

  Filing { day, shift: starts[starts.size - 1].0, shift_date: time.date(wall - 24h) }
}

pub fn last_quarter_hour(at: Moment) -> Moment { Moment.from_seconds(at.seconds() / 900 * 900) }

pub fn Plant.next_change(self, after: Moment) -> Moment {
  on_duty = @filing(after)
  var at = last_quarter_hour(after) + 15m
  while @filing(at).shift == on_duty.shift and @filing(at).shift_date == on_duty.shift_date {
    at += 15m
  }

  at
}
