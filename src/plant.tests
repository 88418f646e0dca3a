import keys
import server/scenarios { start, wait }
import ./scene { enter, enter_usual_day, manager, order_rate, with_server }

with scenarios, Keys, keys.KeyChecks = scene.database_keys()

test "the current shift follows the plant's clocks" {
  with_server(() => {
    meg = manager()
    night = meg.get("/shift")
    expect night.text_at("name") == "night" and night.text_at("date") == "2027-02-28"
    expect night.text_at("ends_at") == "2027-03-01T12:00:00.000Z"
    wait(3h)
    expect meg.get("/shift").text_at("name") == "day"
  })
}

test "a new schedule or zone leaves what's stored in its day and shift, and files what's new" {
  (setting, filed) = each(
    ("SHIFTS=early=00:00,late=12:00", "2027-02-28 late 2027-02-28"),
    ("PLANT_TIME_ZONE=Asia/Tokyo", "2027-03-01 evening 2027-03-01"),
  )
  with_server(() => {
    meg = manager()
    enter_usual_day(meg, "2027-02-28")
    late = enter(meg, "return_flow", "1", "2027-02-28T23:30")
    _ = order_rate(meg, 120)
    paths = [
      "/readings/{late.int_at("id")}",
      "/days/2027-02-28",
      "/days/2027-03-01",
      "/trend?to=2027-03-01",
    ]
    before = paths.map(path => meg.get(path).body)

    start([setting])
    expect paths.map(path => meg.get(path).body) == before
    expect meg.get("/sheets/2027-02").contains("night,2027-02-28,return_flow")
    expect not meg.get("/sheets/2027-03").contains("return_flow")

    again = enter(meg, "return_flow", "1", "2027-02-28T23:30")
    expect ["day", "shift", "shift_date"].map(field => again.text_at(field)).join(" ") == filed
  })
}
