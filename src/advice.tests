import keys
import server/scenarios { TestClient, kill, start, wait }
import ./scene {
  UsualDay, after_weekday_wasting, enter, hire, order_rate, set_target, void_reading, with_server,
}

with scenarios, keys.Keys, keys.KeyChecks = scene.database_keys()

fn advice_for(by: TestClient) -> Text { by.get("/wasting-advice").json_at("advice") }

test "once there's a target, an operator sees a rate, and still no order" {
  with_server(() => {
    (sue, oli) = (after_weekday_wasting(), hire("oli", "operator"))
    before = oli.get("/wasting-advice")
    expect before.status() == 200 and not before.contains("target_days")
    expect before.json_at("advice") == `{"status":"unknown","reason":"no_target"}`

    expect set_target(sue, "10").status() == 201
    shown = oli.get("/wasting-advice")
    expect shown.text_at("day") == "2027-01-17" and shown.json_at("target_days") == "10.0"
    expect shown.json_at("week") == oli.get("/days/2027-01-17").json_at("week")
    expect shown.json_at("advice")
      == `{"status":"known","rate":112.64,"reaches_target":true,"counts_effluent":true}`
    expect oli.get("/wasting-orders/current").json_at("in_force") == "null"

    // By 19:00 the shift has changed, and it's the next day in UTC.
    kill()
    wait(9h)
    start([])
    expect oli.get("/wasting-advice").body == shown.body
  })
}

test "the advice follows late entries and voidings" {
  with_server(() => {
    sue = after_weekday_wasting()
    _ = set_target(sue, "10")
    second = enter(sue, "mixed_liquor_solids", "3100", "2027-01-15T16:00")
    expect sue.get("/wasting-advice").json_at("advice.rate") == "115.64"
    _ = void_reading(sue, second)
    expect sue.get("/wasting-advice").json_at("advice.rate") == "112.64"
  })
}

test "the effluent counts as it does for an age" {
  (readings, rate, reaches_target, counts_effluent) = each(
    (UsualDay { effluent_solids: 100 }, "0.00", true, true),
    (UsualDay { effluent_solids: 120 }, "0.00", false, true),
    (UsualDay { effluent_solids: none }, "125.00", true, false),
    (UsualDay { influent_flow: 50 }, "125.00", true, true),
  )
  with_server(() => {
    sue = after_weekday_wasting(readings)
    _ = set_target(sue, "10")
    expect advice_for(sue)
      == "\{\"status\":\"known\",\"rate\":{rate},\"reaches_target\":{reaches_target},"
        + "\"counts_effluent\":{counts_effluent}\}"
    expect order_rate(sue, 100).json_at("suggested_rate") == rate
  })
}

test "advice that can't be given says why, and doesn't stop an order" {
  (readings, why) = each(
    (UsualDay { waste_solids: none }, `"missing_reading","missing":"waste_solids"`),
    (UsualDay { waste_solids: 10 }, `"waste_too_thin"`),
    (UsualDay { waste_solids: 11, aeration_volume: 10_000_000 }, `"over_limit"`),
    (UsualDay { mixed_liquor_solids: 0 }, `"no_solids_held"`),
  )
  with_server(() => {
    sue = after_weekday_wasting(readings)
    _ = set_target(sue, "10")
    expect sue.get("/wasting-advice").status() == 200
    expect advice_for(sue) == "\{\"status\":\"unknown\",\"reason\":{why}\}"
    order = order_rate(sue, 100)
    expect order.status() == 201 and order.json_at("target_days") == "10.0"
    expect not order.contains("suggested_rate")
  })
}

fn unknown(reason: Reason) -> Advice { :unknown(Unknown { reason }) }

fn reaching(rate: Value) -> Advice {
  :known(Known { rate, reaches_target: true, counts_effluent: false })
}

test "of several reasons, the first is given, and no waste flow is needed" {
  var figures = Figures { effluent_solids: 20 }
  expect Advice.of(figures, none) == unknown(:no_target)
  expect Advice.of(figures, 10) == lacks(:mixed_liquor_solids)
  figures.mixed_liquor_solids = 2_500
  expect Advice.of(figures, 10) == lacks(:aeration_volume)
  figures.aeration_volume = 0
  expect Advice.of(figures, 10) == lacks(:waste_solids)
  figures.waste_solids = 0
  expect Advice.of(figures, 10) == lacks(:influent_flow)
  figures.influent_flow = 1_000_000
  expect Advice.of(figures, 10) == unknown(:no_solids_held)

  // That's so even though the effluent alone takes the age below the target.
  figures.aeration_volume = 4_000
  expect Advice.of(figures, 10) == unknown(:waste_too_thin)
  (figures.effluent_solids, figures.influent_flow) = (none, none)
  expect Advice.of(figures, 10) == unknown(:waste_too_thin)
  figures.waste_solids = 8_000
  expect Advice.of(figures, 10) == reaching(125)
}

test "a half goes up, and a rate that rounds to zero reaches the target" {
  figures = Figures { aeration_volume: 1, mixed_liquor_solids: 1, waste_solids: 20 }
  expect Advice.of(figures, 10) == reaching(0.01)
  expect Advice.of(figures, 10.1) == reaching(0)
}

test "a rate is over the limit only if it's above it once it's rounded" {
  // These give 100,000,000.0001 and 100,000,000.0050.
  under = Figures { aeration_volume: 9_999_000.10, mixed_liquor_solids: 200.02, waste_solids: 2 }
  over = Figures { aeration_volume: 9_834_050.40, mixed_liquor_solids: 211.51, waste_solids: 2.08 }
  expect Advice.of(under, 10) == reaching(100_000_000)
  expect Advice.of(over, 10) == unknown(:over_limit)
}

fn extreme(measure: Measure) -> Value? { each(some(Value(0.01)), some(Value(measure.most))) }

test "no readings are so large or small that they overflow" {
  figures = Figures {
    mixed_liquor_solids: extreme(:mixed_liquor_solids),
    waste_solids: extreme(:waste_solids),
    effluent_solids: extreme(:effluent_solids),
    influent_flow: extreme(:influent_flow),
    waste_flow: extreme(:waste_flow),
    aeration_volume: extreme(:aeration_volume),
  }

  week = Week.of(List.filled(7, figures))
  expect Advice.of(week.figures, each(some(TargetDays(0.5)), some(TargetDays(100))))
    != unknown(:no_target)
}
