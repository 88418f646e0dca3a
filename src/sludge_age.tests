// This plant holds 10,000 kg of solids, wastes 800 kg a day, and loses 200 kg over the weirs.
const usual = Figures {
  aeration_volume: 4_000,
  mixed_liquor_solids: 2_500,
  waste_flow: 100,
  waste_solids: 8_000,
  influent_flow: 20_100,
  effluent_solids: 10,
}

fn known(days: Days, counts_effluent: Bool = true) -> SludgeAge {
  :known(Known { days, counts_effluent })
}

const no_solids_left: SludgeAge = :unknown(Unknown { reason: :no_solids_left })

test "solids leave in the waste and in the effluent" {
  expect SludgeAge.of(usual) == known(10)
  expect SludgeAge.of(Figures { ..usual, effluent_solids: none })
    == known(12.5, counts_effluent: false)
  expect SludgeAge.of(Figures { ..usual, waste_flow: 0, waste_solids: none }) == known(49.8)
}

test "there's no effluent when more is wasted than comes in" {
  expect SludgeAge.of(Figures { ..usual, influent_flow: 50 }) == known(12.5)
}

test "the age is unknown when no solids left" {
  expect SludgeAge.of(Figures { ..usual, waste_flow: 0, effluent_solids: each(none, some(0)) })
    == no_solids_left
  expect SludgeAge.of(Figures { ..usual, waste_solids: 0, influent_flow: 0 }) == no_solids_left
}

test "a missing reading is named, and isn't taken for a zero" {
  expect SludgeAge.of(Figures { ..usual, waste_flow: none }) == lacks(:waste_flow)
  expect SludgeAge.of(Figures { ..usual, waste_solids: none }) == lacks(:waste_solids)
  expect SludgeAge.of(Figures { ..usual, influent_flow: none }) == lacks(:influent_flow)
  expect SludgeAge.of(Figures { ..usual, mixed_liquor_solids: none }) == lacks(:mixed_liquor_solids)
  expect SludgeAge.of(Figures { ..usual, aeration_volume: none }) == lacks(:aeration_volume)
}

test "the greatest age that readings can give doesn't overflow" {
  figures = Figures {
    aeration_volume: Measure.aeration_volume.most,
    mixed_liquor_solids: Measure.mixed_liquor_solids.most,
    waste_flow: 0.01,
    waste_solids: 0.01,
  }

  expect SludgeAge.of(figures) == known(100_000_000_000_000_000, counts_effluent: false)
}

test "an unknown age has no number in its JSON" {
  expect json.encode(no_solids_left) == `{"status":"unknown","reason":"no_solids_left"}`
  expect json.encode(known(10)) == `{"status":"known","days":10.0,"counts_effluent":true}`
}
