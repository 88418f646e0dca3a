// The sludge age: the solids under aeration, over the solids that leave the system in a day.
import json { Json }
import ./measures { Amount, Measure, Value }
import ./readings { Reading }

// A day's mean of each measure that was read that day, and the aeration volume as the day ended.
pub data Figures is Json {
  mixed_liquor_solids: Value? = none,
  return_solids: Value? = none,
  waste_solids: Value? = none,
  effluent_solids: Value? = none,
  influent_flow: Value? = none,
  return_flow: Value? = none,
  waste_flow: Value? = none,
  aeration_volume: Value? = none,
}

pub fn Figures.of(of_day: [Reading], aeration_volume: Value?) -> Figures {
  claim is_mean(result.mixed_liquor_solids, of_day, :mixed_liquor_solids)
  claim is_mean(result.return_solids, of_day, :return_solids)
  claim is_mean(result.waste_solids, of_day, :waste_solids)
  claim is_mean(result.effluent_solids, of_day, :effluent_solids)
  claim is_mean(result.influent_flow, of_day, :influent_flow)
  claim is_mean(result.return_flow, of_day, :return_flow)
  claim is_mean(result.waste_flow, of_day, :waste_flow)
  claim result.aeration_volume == aeration_volume

  Figures {
    mixed_liquor_solids: mean(of_day, :mixed_liquor_solids),
    return_solids: mean(of_day, :return_solids),
    waste_solids: mean(of_day, :waste_solids),
    effluent_solids: mean(of_day, :effluent_solids),
    influent_flow: mean(of_day, :influent_flow),
    return_flow: mean(of_day, :return_flow),
    waste_flow: mean(of_day, :waste_flow),
    aeration_volume,
  }
}

spec fn is_counted(reading: Reading, measure: Measure) -> Bool {
  reading.measure == measure and reading.voided_at is none
}

spec fn count_above_zero(of_day: [Reading], measure: Measure) -> Int {
  of_day.count(reading => is_counted(reading, measure) and reading.value > 0)
}

// Returns how many readings the mean is of.
spec fn count_of(of_day: [Reading], measure: Measure) -> Int {
  if measure is :mixed_liquor_solids | :waste_solids and count_above_zero(of_day, measure) > 0 {
    return count_above_zero(of_day, measure)
  }

  of_day.count(reading => is_counted(reading, measure))
}

// This is in hundredths.
spec fn total_of(of_day: [Reading], measure: Measure) -> Int {
  of_day.sum(reading => if is_counted(reading, measure) { reading.value.units } else { 0 })
}

// Says whether `figure` is the mean to the nearest hundredth, where a half goes up. There's no
// figure if nothing was read.
spec fn is_mean(figure: Value?, of_day: [Reading], measure: Measure) -> Bool {
  count = count_of(of_day, measure)
  value = figure else return count == 0
  (2 * value.units - 1) * count <= 2 * total_of(of_day, measure) < (2 * value.units + 1) * count
}

spec fn has_only_zeros(of_day: [Reading], measure: Measure) -> Bool {
  every reading in of_day {
    if is_counted(reading, measure) { reading.value == 0 }
  }
}

// This is rounded to the hundredths that are shown, so that anyone can check the age from them.
fn mean(of_day: [Reading], measure: Measure) -> Value? {
  claim is_mean(result, of_day, measure)
  claim if has_only_zeros(of_day, measure) { result is none or result == 0 }

  var total: Amount = 0, count = 0, zeros = 0
  for reading in of_day {
    // So the mean is still a Value without the zeros.
    invariant 0 <= zeros <= count and 0 <= total.units <= (count - zeros) * 10_000_000_000

    if not reading.counts_as(measure) { continue }
    total += reading.value
    count += 1
    if reading.value == 0 { zeros += 1 }
  }

  // Sludge always has solids, so beside a real reading, a zero only says that none was sampled.
  if measure is :mixed_liquor_solids | :waste_solids and zeros < count { count -= zeros }
  if count == 0 { none } else { total.div(count, :half_up) }
}

// A figure is never above all of the day's readings, or below them all.
pub proof fn mean_is_among_the_readings(
  of_day: [Reading],
  measure: Measure,
  low: Value,
  high: Value,
) {
  require every reading in of_day {
    if is_counted(reading, measure) { low <= reading.value <= high }
  }

  claim if mean(of_day, measure) is some(figure) { low <= figure <= high }

  total_is_between(of_day, measure, low, high)
}

proof fn total_is_between(of_day: [Reading], measure: Measure, low: Value, high: Value) {
  require every reading in of_day {
    if is_counted(reading, measure) { low <= reading.value <= high }
  }

  claim low.units * count_of(of_day, measure)
    <= total_of(of_day, measure)
    <= high.units * count_of(of_day, measure)

  if not of_day.is_empty() {
    total_is_between(of_day[..of_day.size - 1], measure, low, high)
  }
}

// Wherever it falls among the day's readings, a zero leaves the mixed liquor solids and the waste
// solids as they'd be without it.
pub proof fn a_zero_never_lowers_a_days_solids(
  earlier: [Reading],
  zero: Reading,
  later: [Reading],
  aeration_volume: Value?,
) {
  require zero.value == 0, earlier.size + later.size < Size.max_items()

  spec without = Figures.of(earlier + later, aeration_volume)
  spec with_zero = Figures.of(earlier + [zero] + later, aeration_volume)
  claim if without.mixed_liquor_solids is some(figure) { with_zero.mixed_liquor_solids == figure }
  claim if without.waste_solids is some(figure) { with_zero.waste_solids == figure }

  zero_leaves_the_mean(
    earlier, zero, later, :mixed_liquor_solids, without.mixed_liquor_solids,
    with_zero.mixed_liquor_solids,
  )
  zero_leaves_the_mean(
    earlier, zero, later, :waste_solids, without.waste_solids, with_zero.waste_solids,
  )
}

proof fn zero_leaves_the_mean(
  earlier: [Reading],
  zero: Reading,
  later: [Reading],
  measure: Measure,
  without: Value?,
  with_zero: Value?,
) {
  require zero.value == 0, measure is :mixed_liquor_solids | :waste_solids
  require is_mean(without, earlier + later, measure)
  require is_mean(with_zero, earlier + [zero] + later, measure)
  claim without is none or with_zero == without

  prove total_of(earlier + [zero] + later, measure) == total_of(earlier + later, measure)
  prove count_above_zero(earlier + [zero] + later, measure)
    == count_above_zero(earlier + later, measure)
  prove if count_above_zero(earlier + later, measure) == 0 {
    total_of(earlier + later, measure) == 0
  }

  prove count_of(earlier + [zero] + later, measure) >= count_of(earlier + later, measure)
}

pub type Days = Decimal(1)

// Without a reading of the effluent's solids, only the waste is counted.
pub data Known { days: Days, counts_effluent: Bool }

pub type Reason = no_solids_left | missing_reading
pub data Unknown { reason: Reason, missing: Measure? = none }

pub type SludgeAge = known(Known) | unknown(Unknown)
pub SludgeAge is Json { tag = :member("status") }

// These amounts are in ten-thousandths of a gram, since mg/L × m3 is grams.
pub spec fn grams_held(figures: Figures) -> Int {
  (figures.aeration_volume else 0).units * (figures.mixed_liquor_solids else 0).units
}

pub spec fn grams_leaving(figures: Figures) -> Int {
  waste_flow = (figures.waste_flow else 0).units
  effluent_flow = max((figures.influent_flow else 0).units - waste_flow, 0)
  waste_flow * (figures.waste_solids else 0).units
    + effluent_flow * (figures.effluent_solids else 0).units
}

// Says whether the age needs a figure for `measure`, and the day has none.
spec fn is_missing(figures: Figures, measure: Measure) -> Bool {
  match measure {
    :waste_flow => figures.waste_flow is none
    :waste_solids => figures.waste_solids is none and figures.waste_flow is some(flow) and flow > 0
    :influent_flow => figures.influent_flow is none and figures.effluent_solids is not none
    :mixed_liquor_solids => figures.mixed_liquor_solids is none
    :aeration_volume => figures.aeration_volume is none
    :settled_volume | :return_solids | :return_flow | :effluent_solids => false
  }
}

spec fn is_outflow_known(figures: Figures) -> Bool {
  figures.waste_flow is not none
    and (figures.waste_solids is not none or figures.waste_flow == 0)
    and (figures.influent_flow is not none or figures.effluent_solids is none)
}

spec fn is_complete(figures: Figures) -> Bool {
  figures.aeration_volume is not none
    and figures.mixed_liquor_solids is not none
    and is_outflow_known(figures)
}

pub fn Figures.sludge_age(self) -> SludgeAge {
  claim (result is :known(_)) == (is_complete(self) and grams_leaving(self) > 0)

  // The age is the nearest tenth of a day, and a half goes up.
  claim if result is :known(age) {
    (2 * age.days.units - 1) * grams_leaving(self)
      <= 20 * grams_held(self)
      < (2 * age.days.units + 1) * grams_leaving(self)
  }

  claim if result is :known(age) { age.counts_effluent == (@effluent_solids is not none) }

  // It only says that no solids left if the figures show that. Otherwise it names a reading that's
  // really needed, and really missing.
  claim if result is :unknown(why) {
    if is_outflow_known(self) and grams_leaving(self) == 0 {
      why.reason == :no_solids_left and why.missing is none
    } else {
      why.reason == :missing_reading and why.missing is some(measure) and is_missing(self, measure)
    }
  }

  waste_flow = @waste_flow else return lacks(:waste_flow)
  var leaving: i128 = 0
  if waste_flow > 0 {
    leaving += mass(waste_flow, @waste_solids else return lacks(:waste_solids))
  }

  if @effluent_solids is some(effluent_solids) {
    // What comes in and isn't wasted goes over the weirs. While the tanks are drawn down, none
    // does.
    influent_flow = @influent_flow else return lacks(:influent_flow)
    if influent_flow > waste_flow { leaving += mass(influent_flow - waste_flow, effluent_solids) }
  }

  if leaving == 0 { return :unknown(Unknown { reason: :no_solids_left }) }

  solids = @mixed_liquor_solids else return lacks(:mixed_liquor_solids)
  held = mass(@aeration_volume else return lacks(:aeration_volume), solids)
  tenths = (20 * held + leaving) / (2 * leaving)
  :known(Known { days: Days.units(Int(tenths)), counts_effluent: @effluent_solids is not none })
}

pub fn mass(volume: Value, solids: Value) -> i128 { i128(volume.units) * i128(solids.units) }

fn lacks(measure: Measure) -> SludgeAge {
  :unknown(Unknown { reason: :missing_reading, missing: measure })
}

// If the day's readings show no solids going out by either way, no age is given.
pub proof fn no_age_without_outflow(of_day: [Reading], aeration_volume: Value?) {
  require has_only_zeros(of_day, :waste_flow) or has_only_zeros(of_day, :waste_solids)
  require has_only_zeros(of_day, :influent_flow) or has_only_zeros(of_day, :effluent_solids)
  claim Figures.of(of_day, aeration_volume).sludge_age() is :unknown(_)
}

// The regulator is never told that no solids left, unless a reading of the waste was zero.
pub proof fn wasting_is_never_denied(of_day: [Reading], aeration_volume: Value?) {
  require every reading in of_day {
    if is_counted(reading, :waste_flow) or is_counted(reading, :waste_solids) { reading.value > 0 }
  }

  claim Figures.of(of_day, aeration_volume).sludge_age()
    != :unknown(Unknown { reason: :no_solids_left })

  // The mean flow can't round down to zero.
  total_is_between(of_day, :waste_flow, 0.01, 100_000_000)

  // Nor can the mean solids.
  total_is_between(of_day, :waste_solids, 0.01, 100_000_000)
}
