import keys
import server/scenarios { wait }
import ./scene { manager, with_server }

with scenarios, Keys, keys.KeyChecks = scene.database_keys()

test "the current shift follows the plant's clocks" {
  with_server(() => {
    meg = manager()
    night = meg.get("/shift")
    expect night.text_at("name") == "night" and night.text_at("date") == "2027-02-28"
    expect night.text_at("ends_at") == "2027-03-01T12:00:00.000Z"
    wait(3h)
    expect meg.get("/shift").text_at("name") == "day"
  })
}
