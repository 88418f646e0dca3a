import keys
import tasks
import server/scenarios { TestClient, move_clock, set_peer, wait }
import ./plant_model { moment }
import ./scene {
  breaks_rule, hire, is_held_up, manager, on_monday, order_rate, run_sql, set_clock, set_target,
  while_held, with_server,
}

with scenarios, keys.Keys, keys.KeyChecks = scene.database_keys()

// Returns the targets of the days up to `last`, with a dash for a day that has none.
fn shown(by: TestClient, days: Int, last: Str) -> Text {
  trend = json.parse(by.get("/trend?days={days}&to={last}").body)
  var targets = List<Text>()
  for day in trend.at("days").items() {
    targets.push(day.at("target_days").opt_float().map(target => "{target}") else "-")
  }

  targets.join(" ")
}

test "a supervisor sets a target from 0.5 to 100 days, in tenths, and an operator can't" {
  with_server(() => {
    set_clock("2027-01-17T10:00:00")
    (oli, sue) = (hire("oli", "operator"), hire("sue", "supervisor"))
    expect set_target(oli, "10").status() == 403
    for days in ["0.4", "100.1", "10.25", "0", "-1", "null"] {
      expect set_target(sue, days).status() == 400
    }

    expect not oli.get("/days/2027-01-17").contains("target_days")
    for days in ["0.5", "100"] { expect set_target(manager(), days).status() == 201 }
    added = set_target(sue, "10")
    expect added.status() == 201 and added.json_at("days") == "10.0"
    expect added.text_at("set_by") == "sue" and added.is_time_near("set_at", 0s)
    expect added.text_at("day") == "2027-01-17" and added.text_at("shift") == "day"
    expect oli.get("/days/2027-01-17").json_at("target_days") == "10.0"
    expect not oli.get("/days/2027-01-16").contains("target_days")
  })
}

test "a target stands until the next one, and leaves the earlier days alone" {
  with_server(() => {
    set_clock("2027-01-17T23:59:00")
    _ = set_target(manager(), "10")
    set_clock("2027-01-20T00:00:00")
    meg = manager()
    _ = set_target(meg, "15")
    _ = set_target(meg, "12.5")
    expect shown(meg, 6, "2027-01-21") == "- 10 10 10 12.5 12.5"
    expect shown(meg, 1, "9999-12-31") == "12.5"
  })
}

test "the target that was saved last wins, even if the clock was set back a day between them" {
  with_server(() => {
    _ = set_target(manager(), "100")
    move_clock(-24h)
    meg = manager()
    _ = set_target(meg, "10")
    expect shown(meg, 3, "2027-03-01") == "- 10 10"
  })
}

test "a target can't be backdated, altered or deleted" {
  with_server(() => {
    meg = manager()
    _ = meg.post("/target-age", `{"days":9,"day":"2027-02-28","set_at":"2027-02-28T12:00:00Z"}`)
    _ = set_target(meg, "10")
    expect shown(meg, 2, "2027-03-01") == "- 10"
    expect breaks_rule("update target_age set days = 1", "target_is_never_altered")
    expect breaks_rule("delete from target_age", "target_is_never_deleted")
  })
}

test "a late retry of a target doesn't replace a newer one" {
  with_server(() => {
    meg = manager()
    tablet = meg.with_header("idempotency-key", "k")
    first = set_target(tablet, "10")
    _ = set_target(meg, "12")
    expect set_target(tablet, "10").body == first.body
    expect shown(meg, 1, "2027-03-01") == "12"
  })
}

test "a supervisor has 200 targets a day, even from two terminals, and can still issue an order" {
  with_server(() => {
    (meg, sue) = (manager(), hire("sue", "supervisor"))
    run_sql("""
      insert into target_age (days, setter_id, set_at, day, shift, shift_date)
      select 1, id, now(), '2027-03-01', 'night', '2027-02-28'
      from st_member, generate_series(1, 199) where name = 'meg'
      """)
    expect tasks.map_index(2, _ => set_target(meg, "10").status()).sorted() == [201, 409]
    expect set_target(meg, "10").text_at("error") == "day_full"
    expect order_rate(meg, 120).status() == 201 and set_target(sue, "10").status() == 201
    move_clock(24h)
    expect set_target(manager(), "10").status() == 201
  })
}

test "a mistaken target that's held up doesn't replace its correction, and a lone one is set" {
  on_monday((oli, sue) => {
    mistake = while_held(
      1.5s,
      () => set_target(sue, "1"),
      () => {
        wait(1s)
        expect set_target(sue, "10").status() == 201
      },
    )

    expect is_held_up(mistake) and shown(oli, 1, "2027-01-18") == "10"
    sheet = manager().get("/sheets/2027-01").body
    expect sheet.count("target_sludge_age") == 1 and sheet.contains("target_sludge_age,,,10.0,")

    expect while_held(1.5s, () => set_target(sue, "12"), () => {}).status() == 201
    expect shown(oli, 1, "2027-01-18") == "12"
  })
}

// Each of the first target's statements takes a second, and the day ends during each in turn.
test "a target that's held up at midnight doesn't replace one that was set after it" {
  head_start = each(0..6) * 1s + 500ms
  with_server(() => {
    move_clock(moment("2027-03-02T05:00:00Z") - Clock.now())
    (sue, sam) = (hire("sue", "supervisor"), hire("sam", "supervisor"))
    move_clock(moment("2027-03-02T06:00:00Z") - head_start - Clock.now())
    set_peer("sql", :slow(1s))
    replies = tasks.map_index(2, i => {
      if i == 0 { return set_target(sue, "10") }
      wait(head_start + 1ms)
      set_peer("sql", :ok)
      set_target(sam, "12")
    })

    expect is_held_up(replies[0]) and replies[1].status() == 201
    expect shown(sam, 2, "2027-03-02") == "- 12"
  })
}
