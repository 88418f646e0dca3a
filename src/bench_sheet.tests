import keys
import server/scenarios { Reply, TestClient }
import ./scene {
  UsualDay, enter, enter_on, enter_settled, on_monday, enter_usual_day, hire, manager, void_reading,
  with_server,
}

with scenarios, keys.Keys, keys.KeyChecks = scene.database_keys()

fn index_of(by: TestClient, settled: Reply) -> Reply {
  by.get("/readings/{settled.int_at("id")}/volume-index")
}

fn flow_and_age(by: TestClient, day: Str) -> Text {
  sheet = by.get("/days/{day}")
  "{sheet.json_at("figures.waste_flow")} {sheet.json_at("sludge_age.days")}"
}

test "an index uses the mixed liquor solids that were sampled nearest on the same day" {
  with_server(() => {
    meg = manager()
    settled = enter_settled(meg, 30, 300, "2027-02-28T01:00")
    _ = enter(meg, "mixed_liquor_solids", "1000", "2027-02-27T23:59")
    _ = enter(meg, "return_solids", "8000", "2027-02-28T01:00")
    expect index_of(meg, settled).text_at("error") == "no_solids_reading"

    near = enter(meg, "mixed_liquor_solids", "2500", "2027-02-28T08:00")
    _ = enter(meg, "mixed_liquor_solids", "2000", "2027-02-28T16:00")
    expect index_of(meg, settled).int_at("ml_per_g") == 120
    expect index_of(meg, settled).int_at("solids_id") == near.int_at("id")
  })
}

test "of two solids readings that are equally near, the later entry is used" {
  with_server(() => {
    meg = manager()
    settled = enter_settled(meg, 30, 300, "2027-02-28T08:00")
    _ = enter(meg, "mixed_liquor_solids", "2000", "2027-02-28T09:00")
    _ = enter(meg, "mixed_liquor_solids", "3000", "2027-02-28T07:00")
    expect index_of(meg, settled).int_at("ml_per_g") == 100
  })
}

test "an index is refused while its solids are zero, and returns once they're voided" {
  with_server(() => {
    meg = manager()
    settled = enter_settled(meg, 30, 300, "2027-02-28T08:00")
    _ = enter(meg, "mixed_liquor_solids", "2500", "2027-02-28T16:00")
    zero = enter(meg, "mixed_liquor_solids", "0", "2027-02-28T08:00")
    refused = index_of(meg, settled)
    expect refused.status() == 422 and refused.text_at("error") == "zero_solids"
    _ = void_reading(meg, zero)
    expect index_of(meg, settled).int_at("ml_per_g") == 120
  })
}

test "only a 30-minute settled volume that isn't void has an index" {
  with_server(() => {
    meg = manager()
    solids = enter(meg, "mixed_liquor_solids", "2500", "2027-02-28T08:00")
    early = enter_settled(meg, 5, 600, "2027-02-28T08:00")
    voided = void_reading(meg, enter_settled(meg, 30, 300, "2027-02-28T08:00"))
    for reading in [solids, early, voided] {
      expect index_of(meg, reading).text_at("error") == "has_no_index"
    }
  })
}

test "a day's sheet has its readings in order, and works from the means of those that aren't void" {
  with_server(() => {
    meg = manager()
    enter_usual_day(meg, "2027-02-28")
    expect meg.get("/days/2027-02-28").json_at("sludge_age.days") == "10.0"

    _ = enter(meg, "waste_flow", "0", "2027-02-28T00:00")
    _ = enter(meg, "waste_flow", "87.36", "2027-02-28T23:59")
    _ = void_reading(meg, enter(meg, "waste_flow", "9999", "2027-02-28T12:00"))
    _ = enter(meg, "waste_flow", "9999", "2027-03-01T00:00")
    sheet = meg.get("/days/2027-02-28")
    expect sheet.int_at("readings.size") == 10 and sheet.json_at("readings.0.value") == "0.00"
    expect sheet.json_at("figures.waste_flow") == "66.67"
    expect sheet.json_at("sludge_age.days") == "15.8"
    expect sheet.int_at("volume_indexes.0.ml_per_g") == 120
  })
}

test "a day's batches are recorded as one total, since waste flows are never added up" {
  on_monday((oli, sue) => {
    for day in ["2027-01-17", "2027-01-18"] {
      enter_usual_day(oli, day, UsualDay { waste_flow: none })
    }

    _ = oli.post("/readings", `{"measure":"waste_flow","value":112.64}`)
    expect flow_and_age(oli, "2027-01-18") == "112.64 10.0"

    parts = ["10:00", "18:00"].map(time => enter(oli, "waste_flow", "56.32", "2027-01-17T{time}"))
    expect flow_and_age(oli, "2027-01-17") == "56.32 18.2"
    for part in parts {
      expect void_reading(sue, part, "replaced by the total").status() == 200
    }

    _ = enter(sue, "waste_flow", "112.64", "2027-01-17T20:00")
    expect flow_and_age(oli, "2027-01-17") == "112.64 10.0"
  })
}

test "the sludge age is unknown on a day when no solids left" {
  with_server(() => {
    meg = manager()
    enter_usual_day(meg, "2027-02-27")
    idle = UsualDay { ..scene.without_effluent, aeration_volume: none, waste_flow: 0 }
    enter_usual_day(meg, "2027-02-28", idle)
    expect meg.get("/days/2027-02-28").json_at("sludge_age")
      == `{"status":"unknown","reason":"no_solids_left"}`
  })
}

test "an age that lacks several readings names them one at a time" {
  on_monday((oli, _) => {
    enter_on(oli, "2027-01-18", "effluent_solids", 10)
    for (measure, value) in [
      ("waste_flow", "100"),
      ("waste_solids", "8000"),
      ("influent_flow", "10000"),
      ("mixed_liquor_solids", "2500"),
      ("aeration_volume", "4000"),
    ] {
      expect oli.get("/days/2027-01-18").text_at("sludge_age.missing") == measure
      expect enter(oli, measure, value, "2027-01-18T08:00").status() == 201
    }

    expect flow_and_age(oli, "2027-01-18") == "100.00 11.1"
  })
}

test "a mean waste flow that rounds to zero counts as nothing wasted" {
  on_monday((oli, _) => {
    enter_usual_day(oli, "2027-01-18", UsualDay { ..scene.without_effluent, waste_flow: 0.01 })
    for _ in 0..2 { enter_on(oli, "2027-01-18", "waste_flow", 0) }
    sheet = oli.get("/days/2027-01-18")
    expect sheet.json_at("figures.waste_flow") == "0.00"
    expect sheet.text_at("sludge_age.reason") == "no_solids_left"

    enter_on(oli, "2027-01-18", "waste_flow", 0.01)
    expect flow_and_age(oli, "2027-01-18") == "0.01 125000.0"
  })
}

test "the aeration volume carries over until a new one, which leaves the earlier days alone" {
  with_server(() => {
    meg = manager()
    _ = enter(meg, "aeration_volume", "3000", "2027-02-27T16:00")
    _ = enter(meg, "aeration_volume", "3500", "2027-02-27T08:00")
    _ = enter(meg, "aeration_volume", "4000", "2026-06-01T08:00")
    _ = void_reading(meg, enter(meg, "aeration_volume", "30", "2027-02-28T08:00"))
    trend = meg.get("/trend?days=3&to=2027-02-28")
    volumes = [0, 1, 2].map(i => trend.json_at("days.{i}.figures.aeration_volume"))
    expect volumes == ["4000.00", "3000.00", "3000.00"]
  })
}

test "the next crew sees the last two weeks, with the days that lack readings" {
  with_server(() => {
    enter_usual_day(hire("oli", "operator"), "2027-02-28")
    trend = hire("pat", "operator").get("/trend")
    expect trend.int_at("days.size") == 14 and trend.text_at("days.13.day") == "2027-03-01"
    expect trend.text_at("days.13.sludge_age.reason") == "missing_reading"
    expect trend.json_at("days.12.sludge_age.days") == "10.0"
    expect trend.int_at("days.12.volume_indexes.0.ml_per_g") == 120
    expect trend.text_at("days.12.volume_indexes.0.shift") == "day"
  })
}

test "days and spans at the ends of the calendar are empty or refused" {
  with_server(() => {
    meg = manager()
    for day in ["1900-01-01", "9999-12-31"] {
      expect meg.get("/days/{day}").int_at("readings.size") == 0
    }

    for day in ["0000-01-01", "2027-02-29"] { expect meg.get("/days/{day}").status() == 404 }
    expect meg.get("/trend?days=92&to=1900-01-01").int_at("days.size") == 92
    for query in ["days=0", "days=93", "to=0000-01-05", "to=soon"] {
      expect meg.get("/trend?{query}").status() == 400
    }
  })
}
