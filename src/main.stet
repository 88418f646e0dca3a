// The bench sheet of an activated-sludge plant. Any number of copies can share the database.
// NOTES.md lists the rules that must always hold, and README.md says which are proved.

import cores
import settings
import system
import time { Date }
import server/account
import server/config
import server/db { Db }
import server/http
import server/session
import server/session_sql
import ./access { Person, Role }
import ./accounts
import ./advice
import ./arrivals
import ./bench_sheet
import ./current_order
import ./database
import ./early_expiries
import ./month_sheet
import ./orders
import ./plant
import ./readings
import ./targets
import ./turns

fn main() {
  system.private_file_modes()
  host = settings.host("HOST") else "127.0.0.1"
  port = settings.port("PORT") else 8080
  schedule = plant.read_schedule()
  http_config = http.Config { max_body: 65_536, staff_role: Role.manager.rank() }

  // Check the settings first, since a migration can't be undone.
  http_config.validate(host)

  // Transactions behave as if they ran one at a time, across all copies of the server. So what a
  // handler has checked is still true when it commits.
  var opened = db.open_from_settings(db.all_serializable())
  opened.migrate<database.Migrations>()
  run = with Db = opened {
    accounts.add_manager_from_settings()
    db.transaction(tx => early_expiries.apply_schedule(edit tx, schedule))
    db.transaction(turns.start_run)
  }

  session.bearer_only()
  account.reserve_hash_memory()
  cores.each(config.core_count(port), _ => {
    with Db = opened,
        session.Sessions = session_sql.in_db(),
        settings.Given = settings.give(schedule),
        settings.Given = settings.give(run) {
      http.serve(
        host,
        port,
        http_config,
        request => arrivals.note_then_identify(request, accounts.identify),
        http.coded_errors,
        add_routes,
      )
    }
  })
}

fn add_routes(edit router: http.Router<Text>) {
  // Every other route needs a session.
  claim before http.Router.adds(_, route, _) {
    route.entry is :credential | :staff
      or route.text == "POST /login"
      or route.text == "GET /healthz"
  }

  accounts.add_routes(edit router)
  plant.add_routes(edit router)
  readings.add_routes(edit router)
  orders.add_routes(edit router)
  current_order.add_routes(edit router)
  targets.add_routes(edit router)
  advice.add_routes(edit router)
  bench_sheet.add_routes(edit router)
  month_sheet.add_routes(edit router)
  router.health("/healthz", () => true)
}

// The rest of this file is about everything that the server saves, by whatever route, even one
// that's added later. Such claims have to be in main's file. They spell out their own numbers, so
// that a slip in one of the code's constants can't change them too.

// Readings and voidings.

// A reading is filed under the day and the shift in which it was taken.
claim never uses access.readings_by except [readings.save]

claim before readings.save(_, _, entry) {
  any plant.schedule() returned schedule {
    entry.day == schedule.day_at(entry.taken_at)
      and entry.shift == schedule.shift_at(entry.taken_at)
      and entry.shift.starts_at <= entry.taken_at < entry.shift.ends_at
  }
}

// A reading isn't entered over five minutes before it could have been read.
claim before readings.save(_, _, entry) {
  entry.taken_at.micros() + (entry.minutes else 0) * 1m.micros()
    <= entry.recorded_at.micros() + 5m.micros()
}

// An operator can reach today and the seven days before it, and those above them can reach any day.
spec fn is_within_reach(person: Person, day: Date, today: Date) -> Bool {
  person.role >= Role.supervisor.rank() or today.day_number() - day.day_number() <= 7
}

// A reading is only recorded or voided if its day was within reach when the request arrived.
claim before readings.save(_, person, entry) inside http.run_route {
  last arrivals.noted() returned arrival
    and entry.recorded_at == arrival.at
    and any plant.schedule() returned schedule {
      is_within_reach(person, entry.day, schedule.day_at(arrival.at))
    }
}

claim before access.voidings_by(person, _) inside http.run_route {
  last readings.find_origin(_, _) returned origin
    and last arrivals.noted() returned arrival
    and any plant.schedule() returned schedule {
      is_within_reach(person, origin.day, schedule.day_at(arrival.at))
    }
}

// So from the 8th of the next month on, no day of a month is within an operator's reach.
pub proof fn month_closes_on_the_8th(person: Person, day: Date, today: Date) {
  spec months_since = (today.year - day.year) * 12 + today.month - day.month
  claim if person.role == Role.operator.rank() and is_within_reach(person, day, today) {
    months_since <= 0 or (months_since == 1 and today.day < 8)
  }
}

// Orders.

// An order's hours are counted in hundredths.
spec fn micros_in(hours: orders.Hours) -> Int { hours.units * 1h.micros() / 100 }

// An order expires at the end of the shift in which it's issued, or when its hours have passed, if
// that's sooner.
claim never uses access.orders_by except [orders.save]

claim before orders.save(_, _, entry) {
  any plant.schedule() returned schedule {
    entry.day == schedule.day_at(entry.issued_at)
      and entry.shift == schedule.shift_at(entry.issued_at)
      and entry.issued_at < entry.expires_at
      and entry.expires_at.micros()
        == if entry.hours is some(hours) {
          min(entry.issued_at.micros() + micros_in(hours), entry.shift.ends_at.micros())
        } else {
          entry.shift.ends_at.micros()
        }
  }
}

// However long an order was held up, it's only ever in force in the shift in which it arrived.
claim before orders.save(_, _, entry) inside http.run_route {
  last arrivals.noted() returned arrival and any plant.schedule() returned schedule {
    schedule.shift_at(arrival.at).starts_at <= entry.issued_at
      and entry.expires_at <= schedule.shift_at(arrival.at).ends_at
  }
}

// An order is only saved in its turn, which was checked in the same transaction.
claim before orders.save(_, _, entry) inside db.change {
  last turns.admit(_, :order, _, _) returned admission and entry.turn == admission.turn
}

// Whatever cuts an order short can't make it end in the past, when it may have been shown in force.
claim never uses access.early_expiries except [early_expiries.save, orders.all_orders]

claim before early_expiries.save(_, order, expires_at, _) inside early_expiries.apply_schedule {
  last Clock.now() returned now and now <= expires_at < order.expires_at
}

// Targets.

// A target is filed under the day and the shift in which it's set.
claim never uses access.targets_by except [targets.save]

claim before targets.save(_, _, entry) {
  any plant.schedule() returned schedule {
    entry.day == schedule.day_at(entry.set_at) and entry.shift == schedule.shift_at(entry.set_at)
  }
}

// A target is only saved in its turn, which was checked in the same transaction.
claim before targets.save(_, _, entry) inside db.change {
  last turns.admit(_, :target, _, _) returned admission and entry.turn == admission.turn
}
