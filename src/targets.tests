import keys
import tasks
import server/scenarios { move_clock }
import ./scene {
  breaks_rule, hire, manager, order_rate, run_sql, set_clock, set_target, targets_shown,
  with_server,
}

with scenarios, keys.Keys, keys.KeyChecks = scene.database_keys()

test "a supervisor sets a target from 0.5 to 100 days, in tenths, and an operator can't" {
  with_server(() => {
    set_clock("2027-01-17T10:00:00")
    (oli, sue) = (hire("oli", "operator"), hire("sue", "supervisor"))
    expect set_target(oli, "10").status() == 403
    for days in ["0.4", "100.1", "10.25", "0", "-1", "null"] {
      expect set_target(sue, days).status() == 400
    }

    expect not oli.get("/days/2027-01-17").contains("target_days")
    for days in ["0.5", "100"] { expect set_target(manager(), days).status() == 201 }
    added = set_target(sue, "10")
    expect added.status() == 201 and added.json_at("days") == "10.0"
    expect added.text_at("set_by") == "sue" and added.is_time_near("set_at", 0s)
    expect added.text_at("day") == "2027-01-17" and added.text_at("shift") == "day"
    expect oli.get("/days/2027-01-17").json_at("target_days") == "10.0"
    expect not oli.get("/days/2027-01-16").contains("target_days")
  })
}

test "a target stands until the next one, and leaves the earlier days alone" {
  with_server(() => {
    set_clock("2027-01-17T23:59:00")
    _ = set_target(manager(), "10")
    set_clock("2027-01-20T00:00:00")
    meg = manager()
    _ = set_target(meg, "15")
    _ = set_target(meg, "12.5")
    expect targets_shown(meg, 6, "2027-01-21") == "- 10 10 10 12.5 12.5"
    expect targets_shown(meg, 1, "9999-12-31") == "12.5"
  })
}

test "the target that was saved last wins, even if the clock was set back a day between them" {
  with_server(() => {
    _ = set_target(manager(), "100")
    move_clock(-24h)
    meg = manager()
    _ = set_target(meg, "10")
    expect targets_shown(meg, 3, "2027-03-01") == "- 10 10"
  })
}

test "a target can't be backdated, altered or deleted" {
  with_server(() => {
    meg = manager()
    _ = meg.post("/target-age", `{"days":9,"day":"2027-02-28","set_at":"2027-02-28T12:00:00Z"}`)
    _ = set_target(meg, "10")
    expect targets_shown(meg, 2, "2027-03-01") == "- 10"
    expect breaks_rule("update target_age set days = 1", "target_is_never_altered")
    expect breaks_rule("delete from target_age", "target_is_never_deleted")
  })
}

test "a late retry of a target doesn't replace a newer one" {
  with_server(() => {
    meg = manager()
    tablet = meg.with_header("idempotency-key", "k")
    first = set_target(tablet, "10")
    _ = set_target(meg, "12")
    expect set_target(tablet, "10").body == first.body
    expect targets_shown(meg, 1, "2027-03-01") == "12"
  })
}

test "a supervisor has 200 targets a day, even from two terminals, and can still issue an order" {
  with_server(() => {
    (meg, sue) = (manager(), hire("sue", "supervisor"))
    run_sql("""
      insert into target_age (days, setter_id, set_at, day, shift, shift_date)
      select 1, id, now(), '2027-03-01', 'night', '2027-02-28'
      from st_member, generate_series(1, 199) where name = 'meg'
      """)
    expect tasks.map_index(2, _ => set_target(meg, "10").status()).sorted() == [201, 409]
    expect set_target(meg, "10").text_at("error") == "day_full"
    expect order_rate(meg, 120).status() == 201 and set_target(sue, "10").status() == 201
    move_clock(24h)
    expect set_target(manager(), "10").status() == 201
  })
}
