// A day's figures, which are what its readings come to. The sludge age is worked out from them.
import json { Json }
import ./measures { Amount, Measure, Value }
import ./readings { Reading }

// A day's mean of each measure that was read that day, and the aeration volume as the day ended.
pub data Figures is Json {
  mixed_liquor_solids: Value? = none,
  return_solids: Value? = none,
  waste_solids: Value? = none,
  effluent_solids: Value? = none,
  influent_flow: Value? = none,
  return_flow: Value? = none,
  waste_flow: Value? = none,
  aeration_volume: Value? = none,
}

pub fn Figures.of(of_day: [Reading], aeration_volume: Value?) -> Figures {
  claim is_mean(result.mixed_liquor_solids, of_day, :mixed_liquor_solids)
  claim is_mean(result.return_solids, of_day, :return_solids)
  claim is_mean(result.waste_solids, of_day, :waste_solids)
  claim is_mean(result.effluent_solids, of_day, :effluent_solids)
  claim is_mean(result.influent_flow, of_day, :influent_flow)
  claim is_mean(result.return_flow, of_day, :return_flow)
  claim is_mean(result.waste_flow, of_day, :waste_flow)
  claim result.aeration_volume == aeration_volume

  Figures {
    mixed_liquor_solids: mean(of_day, :mixed_liquor_solids),
    return_solids: mean(of_day, :return_solids),
    waste_solids: mean(of_day, :waste_solids),
    effluent_solids: mean(of_day, :effluent_solids),
    influent_flow: mean(of_day, :influent_flow),
    return_flow: mean(of_day, :return_flow),
    waste_flow: mean(of_day, :waste_flow),
    aeration_volume,
  }
}

pub spec fn is_counted(reading: Reading, measure: Measure) -> Bool {
  reading.measure == measure and reading.voided_at is none
}

spec fn count_above_zero(of_day: [Reading], measure: Measure) -> Int {
  of_day.count(reading => is_counted(reading, measure) and reading.value > 0)
}

// Returns how many readings the mean is of.
spec fn count_of(of_day: [Reading], measure: Measure) -> Int {
  if measure is :mixed_liquor_solids | :waste_solids and count_above_zero(of_day, measure) > 0 {
    return count_above_zero(of_day, measure)
  }

  of_day.count(reading => is_counted(reading, measure))
}

// This is in hundredths.
spec fn total_of(of_day: [Reading], measure: Measure) -> Int {
  of_day.sum(reading => if is_counted(reading, measure) { reading.value.units } else { 0 })
}

// Says whether `figure` is the mean to the nearest hundredth, where a half goes up. There's no
// figure if nothing was read.
spec fn is_mean(figure: Value?, of_day: [Reading], measure: Measure) -> Bool {
  count = count_of(of_day, measure)
  value = figure else return count == 0
  (2 * value.units - 1) * count <= 2 * total_of(of_day, measure) < (2 * value.units + 1) * count
}

pub spec fn has_only_zeros(of_day: [Reading], measure: Measure) -> Bool {
  every reading in of_day {
    if is_counted(reading, measure) { reading.value == 0 }
  }
}

// This is rounded to the hundredths that are shown, so that anyone can check the age from them.
fn mean(of_day: [Reading], measure: Measure) -> Value? {
  claim is_mean(result, of_day, measure)
  claim if has_only_zeros(of_day, measure) { result is none or result == 0 }

  var total: Amount = 0, count = 0, zeros = 0
  for reading in of_day {
    // So the mean is still a Value without the zeros.
    invariant 0 <= zeros <= count and 0 <= total.units <= (count - zeros) * 10_000_000_000

    if not reading.counts_as(measure) { continue }
    total += reading.value
    count += 1
    if reading.value == 0 { zeros += 1 }
  }

  // Sludge always has solids, so beside a real reading, a zero only says that none was sampled.
  if measure is :mixed_liquor_solids | :waste_solids and zeros < count { count -= zeros }
  if count == 0 { none } else { total.div(count, :half_up) }
}

// A figure is never above all of the day's readings, or below them all.
pub proof fn mean_is_among_the_readings(
  of_day: [Reading],
  measure: Measure,
  low: Value,
  high: Value,
) {
  require every reading in of_day {
    if is_counted(reading, measure) { low <= reading.value <= high }
  }

  claim if mean(of_day, measure) is some(figure) { low <= figure <= high }

  total_is_between(of_day, measure, low, high)
}

pub proof fn total_is_between(of_day: [Reading], measure: Measure, low: Value, high: Value) {
  require every reading in of_day {
    if is_counted(reading, measure) { low <= reading.value <= high }
  }

  claim low.units * count_of(of_day, measure)
    <= total_of(of_day, measure)
    <= high.units * count_of(of_day, measure)

  if not of_day.is_empty() {
    total_is_between(of_day[..of_day.size - 1], measure, low, high)
  }
}

// Wherever it falls among the day's readings, a zero leaves the mixed liquor solids and the waste
// solids as they'd be without it.
pub proof fn a_zero_never_lowers_a_days_solids(
  earlier: [Reading],
  zero: Reading,
  later: [Reading],
  aeration_volume: Value?,
) {
  require zero.value == 0, earlier.size + later.size < Size.max_items()

  spec without = Figures.of(earlier + later, aeration_volume)
  spec with_zero = Figures.of(earlier + [zero] + later, aeration_volume)
  claim if without.mixed_liquor_solids is some(figure) { with_zero.mixed_liquor_solids == figure }
  claim if without.waste_solids is some(figure) { with_zero.waste_solids == figure }

  zero_leaves_the_mean(
    earlier, zero, later, :mixed_liquor_solids, without.mixed_liquor_solids,
    with_zero.mixed_liquor_solids,
  )
  zero_leaves_the_mean(
    earlier, zero, later, :waste_solids, without.waste_solids, with_zero.waste_solids,
  )
}

proof fn zero_leaves_the_mean(
  earlier: [Reading],
  zero: Reading,
  later: [Reading],
  measure: Measure,
  without: Value?,
  with_zero: Value?,
) {
  require zero.value == 0, measure is :mixed_liquor_solids | :waste_solids
  require is_mean(without, earlier + later, measure)
  require is_mean(with_zero, earlier + [zero] + later, measure)
  claim without is none or with_zero == without

  prove total_of(earlier + [zero] + later, measure) == total_of(earlier + later, measure)
  prove count_above_zero(earlier + [zero] + later, measure)
    == count_above_zero(earlier + later, measure)
  prove if count_above_zero(earlier + later, measure) == 0 {
    total_of(earlier + later, measure) == 0
  }

  prove count_of(earlier + [zero] + later, measure) >= count_of(earlier + later, measure)
}
