import keys
import server/scenarios
import ./scene {
  UsualDay, after_weekday_wasting, enter, enter_on, enter_usual_day, manager, on_monday, set_clock,
  set_target, void_reading, with_server, without_effluent,
}

with scenarios, keys.Keys, keys.KeyChecks = scene.database_keys()

test "a week has an age, though its weekend doesn't" {
  with_server(() => {
    sue = after_weekday_wasting()
    for day in 11..=15 {
      expect sue.get("/days/2027-01-{day}").json_at("sludge_age.days") == "8.2"
    }

    for day in 16..=17 {
      expect sue.get("/days/2027-01-{day}").text_at("sludge_age.reason") == "no_solids_left"
    }

    sunday = sue.get("/days/2027-01-17")
    expect sunday.json_at("week.figures")
      == `{"mixed_liquor_solids":2500.00,"waste_solids":8000.00,"effluent_solids":10.00,`
        + `"influent_flow":10000.00,"waste_flow":100.00,"aeration_volume":4000.00}`
    expect sunday.json_at("week.days_read")
      == `{"mixed_liquor_solids":5,"return_solids":0,"waste_solids":5,"effluent_solids":5,`
        + `"influent_flow":5,"return_flow":0,"waste_flow":7,"aeration_volume":7}`
    expect sunday.json_at("week.sludge_age")
      == `{"status":"known","days":11.1,"counts_effluent":true}`
    expect sue.get("/trend?days=1").json_at("days.0.week") == sunday.json_at("week")
  })
}

test "a day that's read twice counts once in its week, which follows late entries and voidings" {
  with_server(() => {
    sue = after_weekday_wasting()
    second = enter(sue, "mixed_liquor_solids", "3100", "2027-01-15T16:00")
    expect sue.get("/days/2027-01-15").json_at("figures.mixed_liquor_solids") == "2800.00"
    sunday = sue.get("/days/2027-01-17")
    expect sunday.json_at("week.figures.mixed_liquor_solids") == "2560.00"
    expect sunday.json_at("week.sludge_age.days") == "11.4"
    _ = void_reading(sue, second)
    expect sue.get("/days/2027-01-17").json_at("week.sludge_age.days") == "11.1"
  })
}

test "a weekend's waste solids of zero change neither the week's age nor the advice" {
  with_server(() => {
    sue = after_weekday_wasting()
    for day in 16..=17 { enter_on(sue, "2027-01-{day}", "waste_solids", 0) }
    _ = set_target(sue, "10")
    shown = sue.get("/wasting-advice")
    expect shown.json_at("week.figures.waste_solids") == "8000.00"
    expect shown.int_at("week.days_read.waste_solids") == 5
    expect shown.json_at("week.figures.waste_flow") == "100.00"
    expect shown.int_at("week.days_read.waste_flow") == 7
    expect shown.json_at("week.sludge_age.days") == "11.1"
    expect shown.json_at("advice.rate") == "112.64"

    saturday = sue.get("/days/2027-01-16")
    expect saturday.json_at("figures.waste_solids") == "0.00"
    expect saturday.text_at("sludge_age.reason") == "no_solids_left"
  })
}

test "solids of zero stay on the sheet and refuse an index, but only count if there are no others" {
  on_monday((oli, sue) => {
    enter_usual_day(oli, "2027-01-18", UsualDay { settled_volume: none, mixed_liquor_solids: none })
    solids = enter(oli, "mixed_liquor_solids", "2500", "2027-01-18T08:00")
    _ = set_target(sue, "10")
    _ = enter(oli, "mixed_liquor_solids", "0", "2027-01-18T09:00")
    _ = enter(oli, "waste_solids", "0", "2027-01-18T09:00")
    _ = scene.enter_settled(oli, 30, 300, "2027-01-18T09:00")
    sheet = oli.get("/days/2027-01-18")
    expect sheet.json_at("figures.mixed_liquor_solids") == "2500.00"
    expect sheet.json_at("figures.waste_solids") == "8000.00"
    expect sheet.json_at("sludge_age.days") == "10.0"
    expect sheet.text_at("volume_indexes.0.refused") == "zero_solids"
    expect sheet.int_at("readings.size") == 9
    expect manager().get("/sheets/2027-01").body.count(",0.00,mg/L,") == 2

    expect void_reading(oli, solids).json_at("value") == "2500.00"
    expect oli.get("/days/2027-01-18").json_at("figures.mixed_liquor_solids") == "0.00"
    shown = oli.get("/wasting-advice")
    expect shown.json_at("week.figures.mixed_liquor_solids") == "0.00"
    expect shown.int_at("week.days_read.mixed_liquor_solids") == 1
    expect shown.text_at("advice.reason") == "no_solids_held"
  })
}

test "zeros are left out of the mixed liquor solids and the waste solids, and count in the others" {
  (measure, days_figure, weeks_figure, days_read) = each(
    ("mixed_liquor_solids", "3000.00", "3000.00", 1),
    ("waste_solids", "3000.00", "3000.00", 1),
    ("return_solids", "2000.00", "1000.00", 2),
    ("effluent_solids", "2000.00", "1000.00", 2),
  )
  on_monday((oli, _) => {
    for value in [0, 3_000, 3_000] { enter_on(oli, "2027-01-16", measure, Value(value)) }
    enter_on(oli, "2027-01-17", measure, 0)
    expect oli.get("/days/2027-01-16").json_at("figures.{measure}") == days_figure
    sunday = oli.get("/days/2027-01-17")
    expect sunday.json_at("week.figures.{measure}") == weeks_figure
    expect sunday.int_at("week.days_read.{measure}") == days_read
  })
}

test "if no solids left on any of its days, none left in the week" {
  with_server(() => {
    set_clock("2027-01-17T10:00:00")
    meg = manager()
    enter_usual_day(meg, "2027-01-11", UsualDay { ..without_effluent, waste_solids: 0 })
    for day in 12..=17 {
      enter_usual_day(meg, "2027-01-{day}", UsualDay { ..without_effluent, waste_flow: 0 })
    }

    trend = meg.get("/trend?days=7")
    for i in 0..7 {
      expect trend.text_at("days.{i}.sludge_age.reason") == "no_solids_left"
    }

    expect trend.json_at("days.6.week.figures.waste_flow") == "14.29"
    expect trend.json_at("days.6.week.sludge_age")
      == `{"status":"unknown","reason":"no_solids_left"}`
  })
}

test "a reading is in the weeks of its own day and the next six, wherever a trend starts" {
  with_server(() => {
    meg = manager()
    _ = enter(meg, "return_flow", "10", "2027-02-10T00:00")
    _ = enter(meg, "return_flow", "30", "2027-02-12T23:59")
    _ = enter(meg, "aeration_volume", "3000", "2027-02-01T08:00")
    _ = enter(meg, "aeration_volume", "3700", "2027-02-15T08:00")
    trend = meg.get("/trend?days=11&to=2027-02-19")
    expect trend.json_at("days.7.week.figures.return_flow") == "20.00"
    expect trend.json_at("days.7.week.figures.aeration_volume") == "3200.00"
    for i, days_read in [0, 1, 1, 2, 2, 2, 2, 2, 1, 1, 0] {
      expect trend.int_at("days.{i}.week.days_read.return_flow") == days_read
      day = trend.text_at("days.{i}.day")
      expect meg.get("/days/{day}").json_at("week") == trend.json_at("days.{i}.week")
      expect meg.get("/trend?days=2&to={day}").json_at("days.1") == trend.json_at("days.{i}")
    }
  })
}

fn week_of_flows(flows: [Value?]) -> Week {
  Week.of(flows.map(waste_flow => Figures { waste_flow }))
}

test "a week's mean is to two places, and a half goes up" {
  expect week_of_flows([0.01, none, none, 0.02, none, none, none]).figures.waste_flow == 0.02
  expect week_of_flows([0.01, 0.01, none, 0.02, none, none, none]).figures.waste_flow == 0.01
}

test "a week with a day that wasn't read takes its age from its figures" {
  idle = Figures { aeration_volume: 4_000, mixed_liquor_solids: 2_500, waste_flow: 0 }
  days = [Figures { ..idle, waste_flow: 100, waste_solids: 0 }, Figures {}]
    + List.filled(5, Figures { ..idle, waste_solids: 8_000 })
  expect Week.of(days).sludge_age is :known(age) and age.days == 75
  expect Week.of(List.filled(7, Figures {})).sludge_age
    == :unknown(Unknown { reason: :missing_reading, missing: :waste_flow })
}
