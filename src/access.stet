// Who is calling, and which rows they may reach. Everyone at the plant reads the same bench sheet,
// and each writes to it only under their own name.

import error
import json { Json }
import sql
import time { Date }
import server/http
import server/row_ids
import server/tables
import server/verbs

// In order of rank, since the library knows a role by its number. Each may do all that those
// before it may.
pub type Role = operator | supervisor | manager
pub Role is Json

pub fn Role.rank(self) -> Int { Int(self) }

// A type needs this as a plain number.
pub const supervisor_rank = 1
claim supervisor_rank == Role.supervisor.rank()

// A manager who was added by the settings has a rank above the usual one.
pub type Rank = Int where it >= 0

pub table role_with_rank(rank: Rank) -> Role {
  0    => :operator
  1    => :supervisor
  else => :manager
}

claim every role: Role { role_with_rank(role.rank()) == role }

// The role that's shown is the highest whose routes the person may use.
claim every rank: Rank {
  role_with_rank(rank).rank() == min(rank, Role.manager.rank())
}

// A handler's first parameter is one of these.
pub type Person = http.SignedIn<Text>
pub type Supervisor = verbs.HasRole<Text, supervisor_rank>
pub type Manager = http.Staff<Text>

// An operator has this long to catch up. After that, a day's sheet may have gone to the regulator.
const days_open = 7

// Fails unless the person may still record or void a reading that's filed under `day`.
pub fn check_in_time(person: Person, day: Date, today: Date) {
  // The seven days are spelled out, so that this would catch a slip in `days_open`.
  claim succeeds
    == (person.role >= Role.supervisor.rank() or today.day_number() - day.day_number() <= 7)

  if person.role < supervisor_rank and day.day_number() + days_open < today.day_number() {
    fail error.forbidden(
      "That reading's day is {in_digits(day)}, over {days_open} days ago. A supervisor can do it.",
      code: "too_late",
    )
  }
}

// Writes a date as 2027-01-04. A Sentence takes numbers, but not a Date or padded text.
fn in_digits(date: Date) -> error.Sentence {
  "{date.year}-{date.month / 10}{date.month % 10}-{date.day / 10}{date.day % 10}"
}

pub type Readings {}
Readings is tables.Shared { name = "reading" }

pub Readings is row_ids.Table {
  Key = Int
  fn column() -> row_ids.Column { Readings.whole().ids_in("id") }
}

pub fn readings() -> sql.Rows<Readings> { Readings.rows().read_only() }

pub fn readings_by(person: Person) -> sql.Writable<Readings, sql.Everyone> {
  Readings.rows().restrict_to("recorder_id = {person.id}")
}

pub type Voidings {}
Voidings is tables.Shared { name = "voiding" }

pub fn voidings() -> sql.Rows<Voidings> { Voidings.rows().read_only() }

// An operator may void their own readings, and a supervisor anyone's.
pub fn voidings_by(person: Person, recorder_id: Str) -> sql.Writable<Voidings, sql.Everyone> {
  claim succeeds == (person.id == recorder_id or person.role >= Role.supervisor.rank())

  if person.id != recorder_id and person.role < supervisor_rank {
    fail error.forbidden("Only a supervisor can void someone else's reading.")
  }

  Voidings.rows().restrict_to("voider_id = {person.id}")
}

pub type Orders {}
Orders is tables.Shared { name = "wasting_order" }

pub Orders is row_ids.Table {
  Key = Int
  fn column() -> row_ids.Column { Orders.whole().ids_in("id") }
}

pub fn orders() -> sql.Rows<Orders> { Orders.rows().read_only() }

pub fn orders_by(supervisor: Supervisor) -> sql.Writable<Orders, sql.Everyone> {
  Orders.rows().restrict_to("issuer_id = {supervisor.caller.id}")
}

// The server adds these itself as it starts, so they're under nobody's name.
pub type EarlyExpiries {}
EarlyExpiries is tables.Shared { name = "early_expiry" }

pub fn early_expiries() -> sql.Writable<EarlyExpiries, sql.Everyone> { EarlyExpiries.rows() }

pub type Targets {}
Targets is tables.Shared { name = "target_age" }

pub Targets is row_ids.Table {
  Key = Int
  fn column() -> row_ids.Column { Targets.whole().ids_in("id") }
}

pub fn targets() -> sql.Rows<Targets> { Targets.rows().read_only() }

pub fn targets_by(supervisor: Supervisor) -> sql.Writable<Targets, sql.Everyone> {
  Targets.rows().restrict_to("setter_id = {supervisor.caller.id}")
}
