// The plant's schedule, as the settings give it to every handler.
import settings
import tzdata
import server/http
import server/verbs { Verbs }
import ./access { Person }
import ./shifts { Schedule, Shift }

// Neither setting has a default, since a wrong guess would misfile readings without any sign.
pub fn read_schedule() -> Schedule {
  zone = settings.parsed("PLANT_TIME_ZONE", tzdata.load, "a time zone such as America/Chicago")
    else fail settings.invalid("PLANT_TIME_ZONE", "it isn't set")
  starts = settings.parsed(
    "SHIFTS",
    shifts.parse_starts,
    "a list such as day=06:00,night=18:00, with no name or time twice",
  ) else fail settings.invalid("SHIFTS", "it isn't set")
  Schedule { zone, starts }
}

pub fn schedule() -> Frozen<Schedule> { settings.Given<Schedule>.get() }

pub fn add_routes(edit router: http.Router<Text>) { router.read("GET /shift", show_shift) }

fn show_shift(_: Person) -> Shift { schedule().shift_at(Clock.now()) }
