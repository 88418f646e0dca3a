// When a request reached the server. A handler can't tell that from the clock, since it only starts
// after several trips to the database, and starts again if it conflicts with another.
//
// So main gives the server `note_then_identify` as its sign-in function, which is the first of our
// code to see a request. That notes the time, and `change` later hands it to the handler.
import error
import serving
import type_parts
import server/auth
import server/db { Tx }
import server/http { Input }
import server/marks
import server/repeats
import server/row_ids
import server/verbs { Caller, Outcome }

// `ticks` is the same moment in microseconds of this process's monotonic clock, which can't be set.
pub type Arrival { pub readonly at: Moment, pub readonly ticks: Int }

pub fn Arrival.time_since(self) -> Duration { (Clock.monotonic_micros() - @ticks) * 1us }

// Each request has its own of these, which are 0 until they're set.
const noted_at = serving.Note.new(:request)
const noted_ticks = serving.Note.new(:request)

// A request has arrived once all of it is in. That has to be noted before `identify` is called,
// since that waits for the database.
pub fn note_then_identify(
  request: http.SignInRequest,
  identify: fn(http.SignInRequest) -> auth.SignIn<Text>,
) -> auth.SignIn<Text> {
  // Here :down isn't a failure. It has the library read the rest of the body, and call this again.
  // A request without a token is refused or let through at once.
  if request.bearer() is not none and request.with_body() is none { return :down }
  note()
  identify(request)
}

// Only a request's first call counts.
fn note() {
  if noted_at.get() != 0 { return }
  noted_at.set(Clock.now().micros())
  noted_ticks.set(Clock.monotonic_micros())
}

fn noted() -> Arrival {
  if noted_at.get() == 0 { panic("an arrival is noted before its caller is looked up") }
  Arrival { at: Moment.epoch() + noted_at.get() * 1us, ticks: noted_ticks.get() }
}

// This is `router.change`, for a handler that takes its request's Arrival after the transaction.
// That can't be an ordinary input, since those are read in the transaction, where a note can't be.
pub inline fn change<W: Caller<Text>, A: record of Input, O: row_ids.Searchable + Outcome of db.Recorded>(
  edit router: http.Router<Text>,
  route: Route<W, A, O>,
  handler: pure fn(W, edit Tx, Arrival, ..A) -> O fails error.Error allowing marks.InTx,
) {
  from handler

  router.writes(route.planned, call => {
    arrival = noted()
    W.enter(call.by, call.request)
    verbs.change_once<http.Router<Text>, W, A, O, error.Error>(
      call,
      repeats.key_sent(call),
      :optional,
      (caller, tx) => handler(caller, edit tx, arrival, ..call.inputs<A>()),
    )
  })
}

// A method and a path, which are checked against the handler as the program is built.
pub type Route<W: Caller<Text>, A, O> { planned: read http.Planned<http.Writes, W.By> }

pub Route<W: Caller<Text>, A: record of Input, O: Outcome> is FromLiteral<()> {
  fn plan(pieces: [Str], _known: [type_parts.Nothing?]) -> http.Planned<http.Writes, W.By>
      fails type_parts.Refused {
    http.plan<http.Writes, Text, W.By>(
      pieces[0],
      W.checks,
      http.taken_by<A>,
      http.taken_by<W.Given>,
      W.role,
      O.sends,
    )
  }

  fn fill(plan: http.Planned<http.Writes, W.By>, .._holes: ()) -> Route<W, A, O> {
    Route { planned: plan }
  }
}
