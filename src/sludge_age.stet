// The sludge age: the solids under aeration, over the solids that leave the system in a day.
import json { Json }
import ./figures { Figures, is_counted, mean_is_among_the_readings }
import ./measures { Measure, Value }
import ./readings { Reading }

pub type Days = Decimal(1)

// Without a reading of the effluent's solids, only the waste is counted.
pub data Known { days: Days, counts_effluent: Bool }

pub type Reason = no_solids_left | missing_reading
pub data Unknown { reason: Reason, missing: Measure? = none }

pub type SludgeAge = known(Known) | unknown(Unknown)
pub SludgeAge is Json { tag = :member("status") }

// These amounts are in ten-thousandths of a gram, since mg/L × m3 is grams.
pub spec fn grams_held(figures: Figures) -> Int {
  (figures.aeration_volume else 0).units * (figures.mixed_liquor_solids else 0).units
}

pub spec fn grams_leaving(figures: Figures) -> Int {
  waste_flow = (figures.waste_flow else 0).units
  effluent_flow = max((figures.influent_flow else 0).units - waste_flow, 0)
  waste_flow * (figures.waste_solids else 0).units
    + effluent_flow * (figures.effluent_solids else 0).units
}

// Says whether the age needs a figure for `measure`, and the day has none.
spec fn is_missing(figures: Figures, measure: Measure) -> Bool {
  match measure {
    :waste_flow => figures.waste_flow is none
    :waste_solids => figures.waste_solids is none and figures.waste_flow is some(flow) and flow > 0
    :influent_flow => figures.influent_flow is none and figures.effluent_solids is not none
    :mixed_liquor_solids => figures.mixed_liquor_solids is none
    :aeration_volume => figures.aeration_volume is none
    :settled_volume | :return_solids | :return_flow | :effluent_solids => false
  }
}

spec fn is_outflow_known(figures: Figures) -> Bool {
  figures.waste_flow is not none
    and (figures.waste_solids is not none or figures.waste_flow == 0)
    and (figures.influent_flow is not none or figures.effluent_solids is none)
}

spec fn is_complete(figures: Figures) -> Bool {
  figures.aeration_volume is not none
    and figures.mixed_liquor_solids is not none
    and is_outflow_known(figures)
}

pub fn SludgeAge.of(figures: Figures) -> SludgeAge {
  claim (result is :known(_)) == (is_complete(figures) and grams_leaving(figures) > 0)

  // The age is the nearest tenth of a day, and a half goes up. Its units are tenths, and each side
  // is doubled, so that the halves are whole numbers.
  claim if result is :known(age) {
    (2 * age.days.units - 1) * grams_leaving(figures)
      <= 2 * 10 * grams_held(figures)
      < (2 * age.days.units + 1) * grams_leaving(figures)
  }

  claim if result is :known(age) { age.counts_effluent == (figures.effluent_solids is not none) }

  // It only says that no solids left if the figures show that. Otherwise it names a reading that's
  // really needed, and really missing.
  claim if result is :unknown(why) {
    if is_outflow_known(figures) and grams_leaving(figures) == 0 {
      why.reason == :no_solids_left and why.missing is none
    } else {
      why.reason == :missing_reading
        and why.missing is some(measure)
        and is_missing(figures, measure)
    }
  }

  waste_flow = figures.waste_flow else return lacks(:waste_flow)
  var leaving: i128 = 0
  if waste_flow > 0 {
    leaving += mass(waste_flow, figures.waste_solids else return lacks(:waste_solids))
  }

  if figures.effluent_solids is some(effluent_solids) {
    // What comes in and isn't wasted goes over the weirs. While the tanks are drawn down, none
    // does.
    influent_flow = figures.influent_flow else return lacks(:influent_flow)
    if influent_flow > waste_flow { leaving += mass(influent_flow - waste_flow, effluent_solids) }
  }

  if leaving == 0 { return :unknown(Unknown { reason: :no_solids_left }) }

  solids = figures.mixed_liquor_solids else return lacks(:mixed_liquor_solids)
  held = mass(figures.aeration_volume else return lacks(:aeration_volume), solids)
  tenths = (20 * held + leaving) / (2 * leaving)
  :known(Known {
    days: Days.units(Int(tenths)),
    counts_effluent: figures.effluent_solids is not none,
  })
}

pub fn mass(volume: Value, solids: Value) -> i128 { i128(volume.units) * i128(solids.units) }

fn lacks(measure: Measure) -> SludgeAge {
  :unknown(Unknown { reason: :missing_reading, missing: measure })
}

spec fn has_only_zeros(of_day: [Reading], measure: Measure) -> Bool {
  every reading in of_day {
    if is_counted(reading, measure) { reading.value == 0 }
  }
}

// If the day's readings show no solids going out by either way, no age is given.
pub proof fn no_age_without_outflow(of_day: [Reading], aeration_volume: Value?) {
  require has_only_zeros(of_day, :waste_flow) or has_only_zeros(of_day, :waste_solids)
  require has_only_zeros(of_day, :influent_flow) or has_only_zeros(of_day, :effluent_solids)
  claim SludgeAge.of(Figures.of(of_day, aeration_volume)) is :unknown(_)

  prove every measure: Measure {
    if has_only_zeros(of_day, measure) { (figures.mean(of_day, measure) else 0) == 0 }
  } by {
    if has_only_zeros(of_day, measure) { mean_is_among_the_readings(of_day, measure, 0, 0) }
  }
}

// The regulator is never told that no solids left, unless a reading of the waste was zero.
pub proof fn wasting_is_never_denied(of_day: [Reading], aeration_volume: Value?) {
  require every reading in of_day {
    if is_counted(reading, :waste_flow) or is_counted(reading, :waste_solids) { reading.value > 0 }
  }

  claim SludgeAge.of(Figures.of(of_day, aeration_volume))
    != :unknown(Unknown { reason: :no_solids_left })

  // Each of those readings is at least a hundredth, so neither mean can round down to zero.
  mean_is_among_the_readings(of_day, :waste_flow, 0.01, measures.greatest_value)
  mean_is_among_the_readings(of_day, :waste_solids, 0.01, measures.greatest_value)
}
