import json
import keys
import server/scenarios { Reply, TestClient, anonymous, move_clock, start }
import ./measures { Measure, Value }
import ./plant_model { moment }
import ./scene {
  UsualDay, enter, enter_settled, enter_usual_day, hire, manager, order_batch, order_rate,
  signed_in, set_clock, set_target, void_reading, with_server, without_effluent,
}

with scenarios, keys.Keys, keys.KeyChecks = scene.database_keys()

fn lines_of(by: TestClient, month: Str, entry: Str) -> List<Line> {
  csv.decode<Line>(by.get("/sheets/{month}").body, ',').filter(line => line.entry == entry)
}

test "only a manager downloads a month's sheet" {
  with_server(() => {
    expect anonymous().get("/sheets/2027-02").status() == 401
    expect hire("sue", "supervisor").get("/sheets/2027-02").status() == 403
    meg = manager()
    reply = meg.get("/sheets/2027-02")
    expect reply.header("content-type") == "text/csv; charset=utf-8"
    expect reply.header("content-disposition").contains("bench-sheet-2027-02.csv")
    expect reply.body.lines()[0]
      .ends_with("day,time,shift,shift_date,entry,reading_id,minutes,value,unit,by,entered_at,note")
    for month in ["2027-13", "0000-01"] { expect meg.get("/sheets/{month}").status() == 404 }
    expect lines_of(meg, "9999-12", "sludge_age").is_empty()
  })
}

test "a reading is on the sheet of the plant's month, and no other" {
  with_server(() => {
    meg = manager()
    for i, at in ["2027-01-31T23:59", "2027-02-01T00:00", "2027-02-28T23:59", "2027-03-01T00:00"] {
      _ = enter(meg, "return_flow", "{i}", at)
    }

    values = ["2027-01", "2027-02", "2027-03"].map(
      month => lines_of(meg, month, "return_flow").map(line => line.value).join(" ")
    )
    expect values == ["0.00", "1.00 2.00", "3.00"]
    line = lines_of(meg, "2027-03", "return_flow")[0]
    expect "{line.time} {line.shift} {line.unit} {line.by}"
      == "2027-03-01T00:00:00-06:00 night m3/d meg"
    expect line.shift_date == Date.of(2027, 2, 28)
  })
}

test "a refused index and an unknown age are words, and not numbers" {
  with_server(() => {
    meg = manager()
    enter_usual_day(meg, "2027-02-27")
    _ = enter_settled(meg, 30, 300, "2027-02-28T08:00")
    _ = enter(meg, "mixed_liquor_solids", "0", "2027-02-28T08:00")
    _ = enter(meg, "waste_flow", "0", "2027-02-28T08:00")

    indexes = lines_of(meg, "2027-02", "sludge_volume_index")
    expect indexes.map(line => line.value) == ["120", "refused"]
    expect indexes[1].note == "The solids are from reading 9. The mixed liquor solids are zero."
    ages = lines_of(meg, "2027-02", "sludge_age").map(line => "{line.value}: {line.note}")
    expect ages.size == 28
    expect ages[25] == "unknown: There's no reading of waste_flow."
    expect ages[26] == "10.0: The aeration volume is 4000.00 m3."
    expect ages[27]
      == "unknown: The readings show no solids leaving. Effluent solids weren't read, and aren't counted."
  })
}

test "an age says so if it leaves out the effluent" {
  with_server(() => {
    meg = manager()
    enter_usual_day(meg, "2027-02-27")
    enter_usual_day(meg, "2027-02-28", UsualDay { ..without_effluent, aeration_volume: none })
    age = lines_of(meg, "2027-02", "sludge_age")[27]
    expect age.value == "12.5"
    expect age.note
      == "The aeration volume is 4000.00 m3. Effluent solids weren't read, and aren't counted."
  })
}

test "a sheet doesn't say that no solids left without saying that the effluent wasn't read" {
  with_server(() => {
    meg = manager()
    _ = enter(meg, "waste_flow", "0", "2027-02-28T08:00")
    _ = enter(meg, "influent_flow", "20000", "2027-02-28T08:00")
    expect lines_of(meg, "2027-02", "sludge_age")[27].note
      == "The readings show no solids leaving. Effluent solids weren't read, and aren't counted."
  })
}

fn any_figure() -> Value? { each(none, some(Value(0)), some(Value(100))) }

test "whatever a sheet says about the solids that left, it says if it didn't count the effluent" {
  figures = Figures {
    mixed_liquor_solids: any_figure(),
    waste_solids: any_figure(),
    effluent_solids: any_figure(),
    influent_flow: any_figure(),
    waste_flow: any_figure(),
    aeration_volume: any_figure(),
  }

  day = time.date(Moment.epoch())
  week = weeks.Week.of(List.filled(7, figures))
  summary = Summary {
    day,
    figures,
    volume_indexes: [],
    sludge_age: SludgeAge.of(figures),
    week,
    target_days: none,
  }

  line =
    each(age_line(summary, is_over: true), age_line(summary, is_over: false), week_line(summary))
  is_a_finding = line.value != "unknown" or line.note.contains("no solids leaving")
  expect line.note.contains("Effluent solids weren't read")
    == (is_a_finding and figures.effluent_solids is none)
}

test "this month's sheet has the orders and the voided readings, and stops at today" {
  with_server(() => {
    meg = manager()
    _ = order_rate(meg, 120)
    _ = void_reading(
      meg,
      enter(meg, "waste_flow", "1200", "2027-03-01T02:00"),
      "a \"typo\",\nsorry",
    )

    order = lines_of(meg, "2027-03", "wasting_order")[0]
    expect order.value == "120.00" and order.note.contains("until 2027-03-01T06:00:00-06:00")
    voided = lines_of(meg, "2027-03", "waste_flow")[0]
    expect voided.value == "void" and voided.note.starts_with("It was 1200.00 until meg voided it")
    expect voided.note.ends_with(": a \"typo\",\nsorry")
    ages = lines_of(meg, "2027-03", "sludge_age")
    expect ages.size == 1 and ages[0].note.ends_with("The day isn't over.")
  })
}

test "an order's note gives its hours, and says if the shift changes before they're up" {
  with_server(() => {
    set_clock("2027-01-18T09:59:00")
    meg = manager()
    set_clock("2027-01-18T10:00:00")
    _ = order_batch(meg, "1200", "2")
    _ = order_batch(meg, "1200", "4.5")
    _ = order_rate(meg, 100)
    _ = order_batch(meg, "1200", "3")
    start(["SHIFTS=day=06:00,evening=11:00"])

    lines = lines_of(meg, "2027-01", "wasting_order")
    expect lines[0].value == "1200.00" and lines[0].unit == "m3/d" and lines[0].minutes is none
    expect lines[0].note
      == "It runs until 2027-01-18T12:00:00-06:00, or the next order. It was ordered for 2.00 hours."
    expect lines[1].note
      == "It runs until 2027-01-18T14:00:00-06:00, or the next order. It was ordered for 4.50 hours."
        + " The shift changes before they're up."
    expect lines[2].note == "It runs until 2027-01-18T14:00:00-06:00, or the next order."
    expect lines[3].note.starts_with(
      "It runs until 2027-01-18T11:00:00-06:00, or the next order. A new schedule brought that "
        + "forward from 2027-01-18T13:00:"
    )
    expect lines[3].note.ends_with(
      ". It was ordered for 3.00 hours. The shift changes before they're up."
    )
  })
}

test "each day's age is followed by its week's, whose note has its dates and the day's target" {
  with_server(() => {
    _ = set_target(scene.after_weekday_wasting(), "10")
    lines = csv.decode<Line>(manager().get("/sheets/2027-01").body, ',')
    for i, line in lines {
      if line.entry != "sludge_age" { continue }
      expect lines[i + 1].entry == "week_sludge_age" and lines[i + 1].day == line.day
    }

    expect lines_of(manager(), "2027-01", "sludge_age")[16].value == "unknown"
    ages = lines
      .filter(line => line.entry == "week_sludge_age")
      .map(line => "{line.value} {line.unit}: {line.note}")
    expect ages.size == 17
    expect ages[0]
      == "unknown d: The week is 2026-12-26 to 2027-01-01. There's no reading of waste_flow."
    expect ages[15] == "9.7 d: The week is 2027-01-10 to 2027-01-16."
    expect ages[16] == "11.1 d: The week is 2027-01-11 to 2027-01-17. The target is 10.0 d."
  })
}

test "a week's line counts last month's days, and says what left and whether the effluent was read" {
  with_server(() => {
    meg = manager()
    enter_usual_day(meg, "2027-01-26", without_effluent)
    _ = enter(meg, "waste_flow", "0", "2027-02-02T08:00")
    ages = lines_of(meg, "2027-02", "week_sludge_age").map(line => "{line.value}: {line.note}")
    effluent = "Effluent solids weren't read, and aren't counted."
    expect ages[0] == "12.5: The week is 2027-01-26 to 2027-02-01. {effluent}"
    expect ages[1]
      == "unknown: The week is 2027-01-27 to 2027-02-02. The readings show no solids leaving. {effluent}"
  })
}

test "each target has one line, after its day's orders" {
  with_server(() => {
    (meg, sue) = (manager(), hire("sue", "supervisor"))
    _ = set_target(sue, "10")
    _ = order_rate(sue, 120)
    _ = set_target(meg, "12.5")
    lines = csv.decode<Line>(meg.get("/sheets/2027-03").body, ',')
    expect lines.map(line => line.entry).join(" ")
      == "wasting_order target_sludge_age target_sludge_age sludge_age week_sludge_age"
    expect lines[1..3].map(line => "{line.shift} {line.value} {line.unit} {line.by}").join(", ")
      == "night 10.0 d sue, night 12.5 d meg"
    expect lines[1].time.starts_with("2027-03-01T03:00:")
      and lines[1].shift_date == Date.of(2027, 2, 28)
  })
}

test "next month's readings and targets leave a month's sheet exactly as it was" {
  with_server(() => {
    _ = scene.after_weekday_wasting()
    set_clock("2027-02-01T10:00:00")
    meg = manager()
    _ = enter(meg, "waste_flow", "60", "2027-01-31T08:00")
    filed = meg.get("/sheets/2027-01").body
    _ = enter(meg, "waste_flow", "120", "2027-02-01T08:00")
    expect set_target(meg, "15").status() == 201
    first = meg.get("/days/2027-02-01")
    expect first.json_at("week.figures.waste_flow") == "90.00"
      and first.int_at("week.days_read.waste_flow") == 2
    expect meg.get("/sheets/2027-01").body == filed
  })
}

test "a name can't run as a formula in the regulator's spreadsheet" {
  with_server(() => {
    _ = enter(hire("=1+1", "operator"), "waste_flow", "120", "2027-02-28T08:00")
    expect lines_of(manager(), "2027-02", "waste_flow")[0].by == "'=1+1"
  })
}

test "what someone entered stays on the sheet after they've been demoted and have left" {
  with_server(() => {
    (meg, sue) = (manager(), hire("sue", "supervisor"))
    _ = enter(sue, "waste_flow", "120", "2027-03-01T01:00")
    _ = void_reading(sue, enter(meg, "waste_flow", "1200", "2027-03-01T02:00"))
    _ = order_rate(sue, 120)
    (path, sheet) = (scene.account_path(sue), meg.get("/sheets/2027-03").body)
    expect meg.put("{path}/role", `{"role":"operator"}`).status() == 204
    expect meg.put("{path}/disabled", `{"is_disabled":true}`).status() == 204
    expect meg.get("/sheets/2027-03").body == sheet
    expect meg.get("/wasting-orders/current").text_at("in_force.issued_by") == "sue"
  })
}

// The readings below are from 20 days before January ends until a week after.
type HoursFromMonthEnd = Int where -480 <= it <= 168
type UsualReading = Int where 1 <= it <= 21
type Attempt = record(Measure, HoursFromMonthEnd) | void(UsualReading)
type Attempts = List<Attempt> where it.size <= 8
type HoursAfterClosing = Int where 0 <= it <= 600

test "from the 8th of the next month on, nothing that an operator does changes a month's sheet" (
  hours: HoursAfterClosing,
  attempts: Attempts,
) {
  set_time_limit(2m)
  with_server(() => {
    set_clock("2027-02-01T12:00:00")
    earlier = hire("oli", "operator")
    for day in ["2027-01-25", "2027-01-31", "2027-02-01"] { enter_usual_day(earlier, day) }

    set_clock("2027-02-08T00:00:00")
    move_clock(hours * 1h)
    (meg, oli) = (manager(), signed_in("oli"))
    filed = meg.get("/sheets/2027-01").body
    expect filed.contains("The aeration volume is 4000.00 m3.")
    for attempt in attempts {
      _ = match attempt {
        :record(measure, offset) => {
          taken_at = moment("2027-02-01T00:00:00-06:00") + offset * 1h
          var body = json.object().put("measure", measure.name).put("value", 700)
          if measure == :settled_volume { body = body.put("minutes", 30) }
          oli.post("/readings", body.put("taken_at", "{taken_at}").finish())
        }
        :void(id) => oli.post("/readings/{id}/void", `{"reason":"a typo"}`)
      }
    }

    expect meg.get("/sheets/2027-01").body == filed
  })
}

// These are all on 1 or 2 February, and a voiding is of the reading before it.
type HoursIntoMonth = Int where 0 <= it <= 47
type LaterEntry = record(Measure, HoursIntoMonth) | void | set_target | order
type LaterEntries = List<LaterEntry> where it.size <= 8

test "nothing that's filed under a later day changes a day's week or target, or its month's sheet" (
  entries: LaterEntries,
) {
  set_time_limit(2m)
  with_server(() => {
    set_clock("2027-01-31T23:59:00")
    enter_usual_day(manager(), "2027-01-31")
    _ = set_target(manager(), "10")

    set_clock("2027-02-02T23:00:00")
    meg = manager()
    paths = ["/days/2027-01-31", "/trend?days=2&to=2027-01-31", "/sheets/2027-01"]
    filed = paths.map(path => meg.get(path).body)
    var last: Reply? = none
    for entry in entries {
      reply = match entry {
        :record(measure, hours) => {
          at = "2027-02-0{1 + hours / 24}T{(hours % 24).zero_pad(2)}:00"
          if measure == :settled_volume {
            enter_settled(meg, 0, 700, at)
          } else {
            enter(meg, measure.name, "700", at)
          }
        }
        :void => void_reading(meg, last.take() else continue)
        :set_target => set_target(meg, "15")
        :order => order_rate(meg, 120)
      }

      expect reply.status() == if entry == :void { 200 } else { 201 }
      if entry is :record(_, _) { last = reply }
    }

    expect paths.map(path => meg.get(path).body) == filed
  })
}
