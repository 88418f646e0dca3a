// A day's figures, which are what its readings come to. The sludge age is worked out from them.
import json { Json }
import ./means { Mean, is_mean }
import ./measures { Measure, Value }
import ./readings { Reading }

// A day's mean of each measure that was read that day, and the aeration volume as the day ended.
pub data Figures is Json {
  mixed_liquor_solids: Value? = none,
  return_solids: Value? = none,
  waste_solids: Value? = none,
  effluent_solids: Value? = none,
  influent_flow: Value? = none,
  return_flow: Value? = none,
  waste_flow: Value? = none,
  aeration_volume: Value? = none,
}

pub fn Figures.by_measure(figure: pure fn(Measure) -> Value?) -> Figures {
  Figures {
    mixed_liquor_solids: figure(:mixed_liquor_solids),
    return_solids: figure(:return_solids),
    waste_solids: figure(:waste_solids),
    effluent_solids: figure(:effluent_solids),
    influent_flow: figure(:influent_flow),
    return_flow: figure(:return_flow),
    waste_flow: figure(:waste_flow),
    aeration_volume: figure(:aeration_volume),
  }
}

pub fn Figures.get(self, measure: Measure) -> Value? {
  match measure {
    :settled_volume => none
    :mixed_liquor_solids => @mixed_liquor_solids
    :return_solids => @return_solids
    :waste_solids => @waste_solids
    :effluent_solids => @effluent_solids
    :influent_flow => @influent_flow
    :return_flow => @return_flow
    :waste_flow => @waste_flow
    :aeration_volume => @aeration_volume
  }
}

// The claims go by this and not by `get`, so that they would catch a field that's mixed up there.
pub spec fn figure_in(figures: Figures, measure: Measure) -> Value? {
  match measure {
    :settled_volume => none
    :mixed_liquor_solids => figures.mixed_liquor_solids
    :return_solids => figures.return_solids
    :waste_solids => figures.waste_solids
    :effluent_solids => figures.effluent_solids
    :influent_flow => figures.influent_flow
    :return_flow => figures.return_flow
    :waste_flow => figures.waste_flow
    :aeration_volume => figures.aeration_volume
  }
}

pub spec fn is_counted(reading: Reading, measure: Measure) -> Bool {
  reading.measure == measure and reading.voided_at is none
}

spec fn values_of(of_day: [Reading], measure: Measure) -> [Value] {
  of_day.filter(reading => is_counted(reading, measure)).map(reading => reading.value)
}

pub fn Figures.of(of_day: [Reading], aeration_volume: Value?) -> Figures {
  claim every measure: Measure {
    if measure is not :settled_volume | :aeration_volume {
      is_mean(figure_in(result, measure), measure, values_of(of_day, measure))
    }
  }

  claim result.aeration_volume == aeration_volume

  Figures.by_measure(measure => if measure == :aeration_volume {
    aeration_volume
  } else {
    mean(of_day, measure)
  })
}

pub fn mean(of_day: [Reading], measure: Measure) -> Value? {
  claim is_mean(result, measure, values_of(of_day, measure))

  values =
    of_day.filter_map(reading => if reading.counts_as(measure) { reading.value } else { none })
  Mean.of(measure, values).figure
}

// A figure is never above all of the day's readings, or below them all.
pub proof fn mean_is_among_the_readings(
  of_day: [Reading],
  measure: Measure,
  low: Value,
  high: Value,
) {
  require every reading in of_day {
    if is_counted(reading, measure) { low <= reading.value <= high }
  }

  claim if mean(of_day, measure) is some(figure) { low <= figure <= high }

  means.mean_is_between(mean(of_day, measure), measure, values_of(of_day, measure), low, high)
}

// Wherever it falls among the day's readings, a zero leaves the mixed liquor solids and the waste
// solids as they'd be without it.
pub proof fn a_zero_never_lowers_a_days_solids(
  earlier: [Reading],
  zero: Reading,
  later: [Reading],
  aeration_volume: Value?,
) {
  require zero.value == 0, earlier.size + later.size < Size.max_items()

  spec without = Figures.of(earlier + later, aeration_volume)
  spec with_zero = Figures.of(earlier + [zero] + later, aeration_volume)
  claim if without.mixed_liquor_solids is some(figure) { with_zero.mixed_liquor_solids == figure }
  claim if without.waste_solids is some(figure) { with_zero.waste_solids == figure }

  zero_leaves_a_days_figure(earlier, zero, later, :mixed_liquor_solids)
  zero_leaves_a_days_figure(earlier, zero, later, :waste_solids)
}

proof fn zero_leaves_a_days_figure(
  earlier: [Reading],
  zero: Reading,
  later: [Reading],
  measure: Measure,
) {
  require zero.value == 0, earlier.size + later.size < Size.max_items()
  require measure is :mixed_liquor_solids | :waste_solids

  spec without = mean(earlier + later, measure)
  spec with_zero = mean(earlier + [zero] + later, measure)
  claim without is none or with_zero == without

  (before, after) = (values_of(earlier, measure), values_of(later, measure))
  prove values_of(earlier + later, measure) == before + after
  if is_counted(zero, measure) {
    prove values_of(earlier + [zero] + later, measure) == before + [Value(0)] + after
    means.zero_leaves_the_mean(measure, before, after, without, with_zero)
  } else {
    prove values_of(earlier + [zero] + later, measure) == before + after
  }
}
