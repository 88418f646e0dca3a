import keys
import tasks
import server/scenarios { Reply, TestClient, anonymous, kill, set_peer, start, wait }
import server/test_db
import ./plant_model { moment }
import ./scene {
  breaks_rule, run_sql, void_reading, enter, hire, is_too_late, manager, set_clock, with_server,
}

with scenarios, Keys, keys.KeyChecks = scene.database_keys()

test "a reading has its recorder's name, and outlasts a kill" {
  with_server(() => {
    oli = hire("oli", "operator")
    body = `{"measure":"mixed_liquor_solids","value":2450.5}`
    expect anonymous().post("/readings", body).status() == 401
    added = oli.post("/readings", body)
    expect added.status() == 201 and added.json_at("value") == "2450.50"
    expect added.text_at("recorded_by") == "oli" and added.is_time_near("taken_at", 0s)

    kill()
    start([])
    expect oli.get("/readings/{added.int_at("id")}").body == added.body
    expect oli.get("/readings/999").status() == 404
  })
}

test "a reading is filed under the day and the shift in which it was taken" {
  with_server(() => {
    meg = manager()
    for (at, filed) in [
      ("2027-02-27T21:59", "2027-02-27 evening 2027-02-27"),
      ("2027-02-27T22:00", "2027-02-27 night 2027-02-27"),
      ("2027-02-28T00:00", "2027-02-28 night 2027-02-27"),
      ("2027-02-28T06:00", "2027-02-28 day 2027-02-28"),
    ] {
      reply = enter(meg, "influent_flow", "12000", at)
      expect ["day", "shift", "shift_date"].map(field => reply.text_at(field)).join(" ") == filed
    }
  })
}

test "a settled volume dates from when its sample was poured" {
  with_server(() => {
    added = manager().post("/readings", `{"measure":"settled_volume","minutes":30,"value":280}`)
    expect added.is_time_near("taken_at", -30m)
  })
}

// Sends a settled volume at 10:00:00 on 15 January, whose sample was drawn at `time` that day.
fn enter_settled_at_ten(by: TestClient, minutes: Int, time: Str) -> Reply {
  set_clock("2027-01-15T10:00:00")
  body = json.object().put("measure", "settled_volume").put("minutes", minutes).put("value", 280)
  by.post("/readings", body.put("taken_at", "2027-01-15T{time}-06:00").finish())
}

test "nobody can enter a settled volume over five minutes before it could have been read" {
  with_server(() => {
    set_clock("2027-01-15T09:00:00")
    for person in [hire("oli", "operator"), manager()] {
      for time in ["09:35:01", "10:00:00", "11:00:00"] {
        refused = enter_settled_at_ten(person, 30, time)
        expect refused.status() == 400 and refused.text_at("field") == "taken_at"
        expect refused.text_at("message").contains("minutes haven't passed")
        expect refused.text_at("message").contains("taken_at is when the sample was drawn")
      }

      expect enter_settled_at_ten(person, 30, "09:35:00").status() == 201
    }

    expect manager().get("/days/2027-01-15").int_at("readings.size") == 2
  })
}

test "a clock may be five minutes ahead, and a settled volume needn't give its time" {
  with_server(() => {
    set_clock("2027-01-15T09:00:00")
    oli = hire("oli", "operator")
    expect enter_settled_at_ten(oli, 5, "10:00:00").status() == 201

    set_clock("2027-01-15T10:00:00")
    expect enter(oli, "mixed_liquor_solids", "2500", "2027-01-15T10:05").status() == 201

    set_clock("2027-01-15T10:00:00")
    added = oli.post("/readings", `{"measure":"settled_volume","minutes":30,"value":280}`)
    expect added.status() == 201 and added.text_at("taken_at").starts_with("2027-01-15T15:30:00.")
  })
}

test "a settled volume that was stored before its minutes had passed keeps its index" {
  with_server(() => {
    meg = manager()
    run_sql("""
      insert into reading
        (measure, minutes, value, taken_at, day, shift, shift_date, recorder_id, recorded_at)
      select 'settled_volume', 30, 300, at, day, 'night', day - 1, id, at
      from st_member, (values (timestamptz '2027-03-01 09:00Z', date '2027-03-01')) sample (at, day)
      """)
    _ = enter(meg, "mixed_liquor_solids", "2500", "2027-03-01T03:00")
    expect meg.get("/days/2027-03-01").int_at("volume_indexes.0.ml_per_g") == 120
    expect meg.get("/sheets/2027-03").contains("sludge_volume_index,1,,120,")
  })
}

test "an impossible reading is refused, and its field is named" {
  with_server(() => {
    meg = manager()
    for (body, field) in [
      (`{"measure":"ph","value":7}`, "measure"),
      (`{"measure":"waste_flow","value":-0.01}`, "value"),
      (`{"measure":"waste_flow","value":0.001}`, "value"),
      (`{"measure":"waste_flow","value":1e30}`, "value"),
      (`{"measure":"settled_volume","minutes":30,"value":1000.01}`, "value"),
      (`{"measure":"settled_volume","value":280}`, "minutes"),
      (`{"measure":"settled_volume","minutes":-5,"value":280}`, "minutes"),
      (`{"measure":"waste_flow","minutes":30,"value":280}`, "minutes"),
      (`{"measure":"waste_flow","value":1,"taken_at":"2027-03-01T09:06:00Z"}`, "taken_at"),
      (`{"measure":"waste_flow","value":1,"taken_at":"9999-12-31T23:59:59Z"}`, "taken_at"),
      (`{"measure":"waste_flow","value":1,"taken_at":"0000-01-01T00:00:00Z"}`, "taken_at"),
    ] {
      reply = meg.post("/readings", body)
      expect reply.status() == 400 and reply.text_at("field") == field
    }

    expect test_db.rows("select id from reading").is_empty()
    expect enter(meg, "waste_flow", "100000000", "2027-03-01T03:04").status() == 201
    expect enter(meg, "waste_flow", "0", "1969-12-31T18:00").status() == 201
  })
}

test "a sample can stand for 1,440 minutes, and a voiding's reason can have 200 characters" {
  scene.on_monday((oli, _) => {
    too_long = scene.enter_settled(oli, 1_441, 300, "2027-01-16T08:00")
    expect too_long.status() == 400 and too_long.text_at("field") == "minutes"
    added = scene.enter_settled(oli, 1_440, 300, "2027-01-16T08:00")
    expect added.status() == 201

    too_wordy = void_reading(oli, added, "é".repeat(201))
    expect too_wordy.status() == 400 and too_wordy.text_at("field") == "reason"
    expect void_reading(oli, added, "é".repeat(200)).status() == 200
  })
}

test "a tablet that loses the reply and tries again records one reading" {
  with_server(() => {
    tablet = manager().with_header("idempotency-key", "k")
    _ = simulate(only: [:lost_reply], () => enter(tablet, "waste_flow", "150", "2027-02-28T08:00"))
    expect enter(tablet, "waste_flow", "150", "2027-02-28T08:00").status() == 201
    expect test_db.rows("select id from reading").size == 1
  })
}

// This is quicker than entering them.
fn store_readings(name: Str, count: Int, day: Str) {
  run_sql("""
    insert into reading (measure, value, taken_at, day, shift, shift_date, recorder_id, recorded_at)
    select 'waste_flow', 1, now(), day, 'day', day, id, now()
    from st_member, generate_series(1, {count}), to_date({day}, 'YYYY-MM-DD') day where name = {name}
    """)
}

test "several people can record at once, and together can't overfill a day" {
  with_server(() => {
    crew = [hire("oli", "operator"), hire("pat", "operator"), hire("sue", "supervisor")]
    all_enter =
      tasks.map_index(3, i => enter(crew[i], "waste_flow", "1", "2027-02-28T08:00").status())
    expect all_enter == [201, 201, 201]

    for (name, count) in [("oli", 1_598), ("pat", 199), ("sue", 199)] {
      store_readings(name, count, "2027-02-28")
    }

    one_enters =
      tasks.map_index(3, i => enter(crew[i], "waste_flow", "1", "2027-02-28T09:00").status())
    expect one_enters.sorted() == [201, 409, 409]
    expect enter(crew[0], "waste_flow", "1", "2027-02-27T09:00").status() == 201
  })
}

test "a tablet that fills the day doesn't stop anyone else from recording" {
  with_server(() => {
    (oli, pat) = (hire("oli", "operator"), hire("pat", "operator"))
    store_readings("oli", 2_000, "2027-03-01")
    expect enter(oli, "waste_flow", "1", "2027-03-01T01:00").text_at("error") == "day_full"
    expect enter(pat, "mixed_liquor_solids", "2500", "2027-03-01T02:00").status() == 201
  })
}

type ByOthers = Int where 0 <= it <= 3_000

// Someone who reads every measure hourly through a double shift, and runs a settleometer test every
// four hours, enters about 170.
type ByOnePerson = Int where 0 <= it < 200

test "whatever else is on the sheets, a person can enter a double shift's readings" (
  by_others: ByOthers,
  own: ByOnePerson,
  own_day_before: ByOthers,
  are_void: Bool,
) {
  set_time_limit(2m)
  with_server(() => {
    oli = hire("oli", "operator")
    store_readings("meg", by_others, "2027-03-01")
    store_readings("oli", own, "2027-03-01")
    store_readings("oli", own_day_before, "2027-02-28")
    if are_void {
      run_sql("insert into voiding select id, 'junk', recorder_id, now() from reading")
    }

    expect enter(oli, "waste_flow", "1", "2027-03-01T01:00").status() == 201
  })
}

test "someone on two tablets can't go past their share of a full day" {
  with_server(() => {
    oli = hire("oli", "operator")
    store_readings("meg", 2_000, "2027-03-01")
    store_readings("oli", 199, "2027-03-01")
    statuses = tasks.map_index(2, _ => enter(oli, "waste_flow", "1", "2027-03-01T01:00").status())
    expect statuses.sorted() == [201, 409]
  })
}

test "an operator voids their own reading, and a supervisor anyone's" {
  with_server(() => {
    (oli, pat, sue) = (hire("oli", "operator"), hire("pat", "operator"), hire("sue", "supervisor"))
    first = enter(oli, "waste_flow", "1500", "2027-02-28T08:00")
    second = enter(oli, "waste_flow", "15", "2027-02-28T08:00")
    expect void_reading(pat, first).status() == 403
    expect void_reading(oli, first, " ").status() == 400
    expect oli.post("/readings/999/void", `{"reason":"typo"}`).status() == 404

    voided = void_reading(oli, first, "one zero too many")
    expect voided.json_at("value") == "1500.00" and voided.text_at("voided_by") == "oli"
    expect voided.text_at("void_reason") == "one zero too many"
    expect void_reading(sue, second).text_at("voided_by") == "sue"
  })
}

test "when two people void a reading at once, one of them is told that it's already void" {
  with_server(() => {
    crew = [hire("oli", "operator"), hire("sue", "supervisor")]
    added = enter(crew[0], "waste_flow", "1500", "2027-02-28T08:00")
    expect tasks.map_index(2, i => void_reading(crew[i], added).status()).sorted() == [200, 409]
  })
}

test "an operator who types last year's date can't change that sheet, and a supervisor can" {
  with_server(() => {
    set_clock("2027-01-15T10:00:00")
    (meg, oli, sue) = (manager(), hire("oli", "operator"), hire("sue", "supervisor"))
    scene.enter_usual_day(meg, "2026-01-15", scene.without_effluent)
    expect meg.get("/days/2026-01-15").json_at("sludge_age.days") == "12.5"
    filed = meg.get("/sheets/2026-01").body
    refused = enter(oli, "waste_flow", "300", "2026-01-15T09:00")
    expect is_too_late(refused)
    expect refused.text_at("message").contains("2026-01-15")
    expect refused.text_at("message").contains("supervisor can")
    expect meg.get("/sheets/2026-01").body == filed

    expect enter(sue, "waste_flow", "300", "2026-01-15T09:00").status() == 201
    expect meg.get("/days/2026-01-15").json_at("sludge_age.days") == "6.3"
  })
}

test "an operator can go back seven of the plant's days, and a bad field is reported first" {
  with_server(() => {
    set_clock("2027-01-15T10:00:00")
    oli = hire("oli", "operator")
    expect enter(oli, "return_flow", "1", "2027-01-08T00:00").status() == 201
    expect is_too_late(
      oli.post("/readings", `{"measure":"return_flow","value":1,"taken_at":"2027-01-08T05:59:59Z"}`)
    )
    bad = oli.post(
      "/readings",
      `{"measure":"settled_volume","minutes":30,"value":1001,"taken_at":"2027-01-08T05:59:59Z"}`,
    )
    expect bad.status() == 400 and bad.text_at("field") == "value"
  })
}

test "from the 8th, only a supervisor can void last month's reading" {
  with_server(() => {
    set_clock("2027-02-07T20:00:00")
    (oli, sue) = (hire("oli", "operator"), hire("sue", "supervisor"))
    first = enter(oli, "waste_flow", "100", "2027-01-31T08:00")
    second = enter(oli, "waste_flow", "300", "2027-01-31T09:00")

    set_clock("2027-02-07T23:59:59")
    expect void_reading(oli, first).status() == 200

    set_clock("2027-02-08T00:00:00")
    refused = void_reading(oli, second)
    expect is_too_late(refused)
    expect refused.text_at("message").contains("2027-01-31")
    expect refused.text_at("message").contains("supervisor can")
    expect oli.get("/days/2027-01-31").json_at("figures.waste_flow") == "300.00"
    expect void_reading(sue, second).status() == 200
  })
}

test "a retry of a reading or a voiding that was in time gets the first reply after midnight" {
  with_server(() => {
    set_clock("2027-01-15T23:59:00")
    oli = hire("oli", "operator")
    (recording, voiding) =
      (oli.with_header("idempotency-key", "r"), oli.with_header("idempotency-key", "v"))
    added = enter(recording, "return_flow", "1", "2027-01-08T08:00")
    voided = void_reading(voiding, added)
    expect added.status() == 201 and voided.status() == 200

    set_clock("2027-01-16T00:01:00")
    added_again = enter(recording, "return_flow", "1", "2027-01-08T08:00")
    expect added_again.status() == 201 and added_again.body == added.body
    voided_again = void_reading(voiding, added)
    expect voided_again.status() == 200 and voided_again.body == voided.body

    afresh = oli.with_header("idempotency-key", "new")
    expect is_too_late(enter(afresh, "return_flow", "1", "2027-01-08T08:00"))
    expect oli.get("/days/2027-01-08").int_at("readings.size") == 1
  })
}

test "a closed day is too late even if it's full, or the reading is void or someone else's" {
  with_server(() => {
    set_clock("2027-01-15T10:00:00")
    (meg, oli) = (manager(), hire("oli", "operator"))
    store_readings("oli", 2_000, "2026-12-09")
    refused = enter(oli, "waste_flow", "1", "2026-12-09T08:00")
    expect is_too_late(refused) and refused.text_at("message").contains("2026-12-09")

    added = enter(meg, "waste_flow", "1", "2026-12-09T08:00")
    expect is_too_late(void_reading(oli, added))
    expect void_reading(meg, added).status() == 200
    expect is_too_late(void_reading(oli, added))
  })
}

test "what arrives as the 7th ends is in time, though a slow database saves it on the 8th" {
  with_server(() => {
    set_clock("2027-02-07T23:00:00")
    oli = hire("oli", "operator")
    earlier = enter(oli, "waste_flow", "100", "2027-01-31T08:00")
    set_peer("sql", :slow(50ms))
    set_clock("2027-02-07T23:59:59")
    statuses = tasks.map_index(5, i => {
      if i == 4 { return void_reading(oli, earlier).status() }
      enter(oli, "return_flow", "{i}", "2027-01-31T09:00").status()
    })

    expect statuses == [201, 201, 201, 201, 200]
    set_clock("2027-02-08T00:00:00")
    expect is_too_late(enter(oli, "return_flow", "5", "2027-01-31T09:00"))

    set_peer("sql", :ok)
    sheet = manager().get("/sheets/2027-01").body
    expect sheet.count(",oli,2027-02-07T23:59:59-06:00,") == 4
    expect sheet.contains("until oli voided it at 2027-02-07T23:59:59-06:00")
  })
}

// In tenths of a second, a request is begun `after` 23:59:58.45, and its body `takes` some more.
type Tenths = Int where 0 <= it <= 20
data Sending { after: Tenths, takes: Tenths, is_voiding: Bool, has_key: Bool }
type Sendings = List<Sending> where it.size <= 4
type StatementMs = Int where 0 <= it <= 300

test "however slow the database is, a reading or a voiding goes by when all of it had arrived" (
  sendings: Sendings,
  statement_ms: StatementMs,
) {
  set_time_limit(2m)
  with_server(() => {
    set_clock("2027-02-07T23:00:00")
    oli = hire("oli", "operator")
    earlier = sendings.map(_ => enter(oli, "waste_flow", "100", "2027-01-31T08:00"))
    set_peer("sql", :slow(statement_ms * 1ms), optional: true)
    set_clock("2027-02-07T23:59:58.450")
    tasks.each_index(sendings.size, i => {
      sending = sendings[i]
      var tablet = oli.with_slow_body(sending.takes * 100ms)
      if sending.has_key { tablet = tablet.with_header("idempotency-key", "k{i}") }
      wait(sending.after * 100ms)
      sent_by = Clock.now() + sending.takes * 100ms
      (reply, field) = if sending.is_voiding {
        (void_reading(tablet, earlier[i]), "voided_at")
      } else {
        (enter(tablet, "return_flow", "1", "2027-01-31T09:00"), "recorded_at")
      }

      expect is_too_late(reply) == (sent_by > moment("2027-02-08T00:00:00-06:00"))
      if is_too_late(reply) { return }

      // The simulated network takes a few milliseconds.
      expect sent_by - 40ms < moment(reply.text_at(field)) < sent_by + 40ms
    })
  })
}

test "nothing that an operator sent in time is saved over a minute after midnight" {
  delay = each(1s, 2s, 4s, 14s, 29s, 65s)
  with_server(() => {
    set_clock("2027-02-07T23:00:00")
    oli = hire("oli", "operator")
    set_peer("sql", :slow(delay))
    set_clock("2027-02-07T23:59:59")
    reply = enter(oli.with_timeout(1m), "return_flow", "1", "2027-01-31T09:00")
    set_peer("sql", :ok)
    wait(2m)
    expect reply.status() == 201 or reply.status() >= 500
    expect test_db.rows("select id from reading").size == if reply.status() == 201 { 1 } else { 0 }
  })
}

test "an operator can't hold a day open by starting a request before midnight" {
  with_server(() => {
    set_clock("2027-02-07T23:59:55")
    oli = hire("oli", "operator")
    added = enter(oli, "waste_flow", "100", "2027-01-31T08:00")
    slow = oli.with_slow_body(8s)
    replies = tasks.map_index(2, i => {
      if i == 0 { return void_reading(slow, added) }
      enter(slow, "waste_flow", "300", "2027-01-31T09:00")
    })

    expect replies.all(is_too_late)
  })
}

test "the database refuses to alter or delete a reading or its voiding" {
  with_server(() => {
    meg = manager()
    added = enter(meg, "waste_flow", "150", "2027-02-28T08:00")
    expect breaks_rule("update reading set value = 1", "reading_is_never_altered")
    expect breaks_rule("delete from reading", "reading_is_never_deleted")
    expect void_reading(meg, added).status() == 200
    expect breaks_rule("update voiding set reason = 'none'", "voiding_is_never_altered")
    expect breaks_rule("delete from voiding", "voiding_is_never_deleted")
  })
}
