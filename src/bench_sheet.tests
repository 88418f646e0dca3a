import keys
import server/scenarios { Reply, TestClient }
import ./scene { enter, enter_settled, manager, void_reading, with_server }

with scenarios, keys.Keys, keys.KeyChecks = scene.database_keys()

fn index_of(by: TestClient, settled: Reply) -> Reply {
  by.get("/readings/{settled.int_at("id")}/volume-index")
}

test "an index uses the mixed liquor solids that were sampled nearest on the same day" {
  with_server(() => {
    meg = manager()
    settled = enter_settled(meg, 30, 300, "2027-02-28T01:00")
    _ = enter(meg, "mixed_liquor_solids", "1000", "2027-02-27T23:59")
    _ = enter(meg, "return_solids", "8000", "2027-02-28T01:00")
    expect index_of(meg, settled).text_at("error") == "no_solids_reading"

    near = enter(meg, "mixed_liquor_solids", "2500", "2027-02-28T08:00")
    _ = enter(meg, "mixed_liquor_solids", "2000", "2027-02-28T16:00")
    expect index_of(meg, settled).int_at("ml_per_g") == 120
    expect index_of(meg, settled).int_at("solids_id") == near.int_at("id")
  })
}

test "of two solids readings that are equally near, the later entry is used" {
  with_server(() => {
    meg = manager()
    settled = enter_settled(meg, 30, 300, "2027-02-28T08:00")
    _ = enter(meg, "mixed_liquor_solids", "2000", "2027-02-28T09:00")
    _ = enter(meg, "mixed_liquor_solids", "3000", "2027-02-28T07:00")
    expect index_of(meg, settled).int_at("ml_per_g") == 100
  })
}

test "an index is refused while its solids are zero, and returns once they're voided" {
  with_server(() => {
    meg = manager()
    settled = enter_settled(meg, 30, 300, "2027-02-28T08:00")
    _ = enter(meg, "mixed_liquor_solids", "2500", "2027-02-28T16:00")
    zero = enter(meg, "mixed_liquor_solids", "0", "2027-02-28T08:00")
    refused = index_of(meg, settled)
    expect refused.status() == 422 and refused.text_at("error") == "zero_solids"
    _ = void_reading(meg, zero)
    expect index_of(meg, settled).int_at("ml_per_g") == 120
  })
}

test "only a 30-minute settled volume that isn't void has an index" {
  with_server(() => {
    meg = manager()
    solids = enter(meg, "mixed_liquor_solids", "2500", "2027-02-28T08:00")
    early = enter_settled(meg, 5, 600, "2027-02-28T08:00")
    voided = void_reading(meg, enter_settled(meg, 30, 300, "2027-02-28T08:00"))
    for reading in [solids, early, voided] {
      expect index_of(meg, reading).text_at("error") == "has_no_index"
    }
  })
}
