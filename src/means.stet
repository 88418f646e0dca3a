// The mean of one measure, whether it's of a day's readings or of a week's day figures.
import ./measures { Amount, Measure, Value, greatest_value }

// `count` is how many values the figure is from. If that's 0, there's no figure.
pub data Mean { figure: Value?, count: Int }

pub spec fn count_of(measure: Measure, values: [Value]) -> Int {
  above_zero = values.count(value => value > 0)
  if measure is :mixed_liquor_solids | :waste_solids and above_zero > 0 { return above_zero }
  values.size
}

spec fn total_hundredths(values: [Value]) -> Int { values.sum(value => value.units) }

// Says whether `figure` is the mean to the nearest hundredth, where a half goes up.
pub spec fn is_mean(figure: Value?, measure: Measure, values: [Value]) -> Bool {
  count = count_of(measure, values)
  mean = figure else return count == 0
  (2 * mean.units - 1) * count <= 2 * total_hundredths(values) < (2 * mean.units + 1) * count
}

// Sludge always has solids, so beside a real value, a zero only says that none was sampled.
fn leaves_out_zeros(measure: Measure, values: [Value]) -> Bool {
  measure is :mixed_liquor_solids | :waste_solids and values.any(value => value > 0)
}

// This is rounded to the hundredths that are shown, so that anyone can check the age from them.
pub fn Mean.of(measure: Measure, values: [Value]) -> Mean {
  claim is_mean(result.figure, measure, values) and result.count == count_of(measure, values)

  skips_zeros = leaves_out_zeros(measure, values)
  var total: Amount = 0, count = 0
  for at, value in values {
    invariant total.units == total_hundredths(values[..at])
    invariant count == if skips_zeros { values[..at].count(other => other > 0) } else { at }

    // So the mean is a Value too.
    invariant 0 <= total.units <= count * greatest_value.units

    if skips_zeros and value == 0 { continue }
    total += value
    count += 1
  }

  Mean { figure: if count == 0 { none } else { total.div(count, :half_up) }, count }
}

// A mean is never above all of its values, or below them all.
pub proof fn mean_is_between(
  figure: Value?,
  measure: Measure,
  values: [Value],
  low: Value,
  high: Value,
) {
  require is_mean(figure, measure, values), every value in values { low <= value <= high }
  claim if figure is some(mean) { low <= mean <= high }

  total_is_between(measure, values, low, high)
}

proof fn total_is_between(measure: Measure, values: [Value], low: Value, high: Value) {
  require every value in values { low <= value <= high }
  claim low.units * count_of(measure, values)
    <= total_hundredths(values)
    <= high.units * count_of(measure, values)

  if not values.is_empty() {
    total_is_between(measure, values[..values.size - 1], low, high)
  }
}

// Wherever it falls among the values, a zero leaves a mean of a sludge's solids as it was.
pub proof fn zero_leaves_the_mean(
  measure: Measure,
  earlier: [Value],
  later: [Value],
  without: Value?,
  with_zero: Value?,
) {
  require measure is :mixed_liquor_solids | :waste_solids
  require is_mean(without, measure, earlier + later)
  require is_mean(with_zero, measure, earlier + [Value(0)] + later)
  claim without is none or with_zero == without

  (fewer, more) = (earlier + later, earlier + [Value(0)] + later)
  prove total_hundredths(more) == total_hundredths(fewer)
  prove more.count(value => value > 0) == fewer.count(value => value > 0)
  prove if fewer.count(value => value > 0) == 0 { total_hundredths(fewer) == 0 }
}
