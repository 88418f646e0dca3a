// The sludge volume index: the millilitres that a gram of solids fills after 30 minutes' settling.
import error
import json { Json }
import time { Date }
import server/row_ids { Id }
import ./access { Readings }
import ./measures { Value }
import ./readings { Reading }

pub table Refusal   | sentence: error.Sentence {
  zero_solids       | "The mixed liquor solids are zero."
  no_solids_reading | "That day has no reading of the mixed liquor solids."
}

pub Refusal is Json

// Exactly one of `ml_per_g` and `refused` is there.
pub data VolumeIndex is Json {
  taken_at: Moment,
  shift: Text,
  shift_date: Date,
  settled_volume_id: Id<Readings>,
  solids_id: Id<Readings>? = none,
  ml_per_g: Int? = none,
  refused: Refusal? = none,
}

// Says whether `index` is within a half of settled × 1000 / solids, where a half goes up.
spec fn is_nearest(index: Int, settled: Value, solids: Value) -> Bool {
  (2 * index - 1) * solids.units <= 2 * 1_000 * settled.units < (2 * index + 1) * solids.units
}

// This works in whole numbers, so that nothing near a half can be rounded either way.
fn compute(settled: Value, solids: Value) -> Int? {
  claim (result is none) == (solids == 0)
  claim if result is some(index) { is_nearest(index, settled, solids) }

  if solids == 0 { return none }
  (2_000 * settled.units + solids.units) / (2 * solids.units)
}

// Sludge that settles worse never gets a better index.
pub proof fn worse_never_looks_better(less: Value, more: Value, solids: Value) {
  claim if less <= more
      and compute(less, solids) is some(low)
      and compute(more, solids) is some(high) {
    0 <= low <= high
  }
}

pub spec fn is_half_hour_test(reading: Reading) -> Bool {
  reading.measure == :settled_volume and reading.minutes == 30 and reading.voided_at is none
}

pub fn has_index(reading: Reading) -> Bool {
  claim result == is_half_hour_test(reading)

  reading.counts_as(:settled_volume) and reading.minutes == 30
}

spec fn is_usable(solids: Reading) -> Bool {
  solids.measure == :mixed_liquor_solids and solids.voided_at is none
}

spec fn gap(a: Reading, b: Reading) -> Int { (a.taken_at.micros() - b.taken_at.micros()).abs() }

spec fn is_preferred(solids: Reading, other: Reading, settled: Reading) -> Bool {
  gap(solids, settled) < gap(other, settled)
    or (gap(solids, settled) == gap(other, settled) and solids.id.value >= other.id.value)
}

// Pairs a settled volume with the solids that were sampled nearest to it, out of its day's
// readings. Of two that are equally near, it takes the one that was entered later.
pub fn of_reading(settled: Reading, of_day: [Reading]) -> VolumeIndex {
  proved require is_half_hour_test(settled)
  claim result.settled_volume_id == settled.id
    and result.taken_at == settled.taken_at
    and result.shift == settled.shift
    and result.shift_date == settled.shift_date
  claim (result.ml_per_g is none) != (result.refused is none)
  claim (result.solids_id is none) == (result.refused == :no_solids_reading)
  claim (result.refused == :no_solids_reading)
    == (every reading in of_day { not is_usable(reading) })
  claim if result.refused != :no_solids_reading {
    any solids in of_day {
      result.solids_id == solids.id
        and is_usable(solids)
        and (every other in of_day {
          if is_usable(other) { is_preferred(solids, other, settled) }
        })
        and (result.refused == :zero_solids) == (solids.value == 0)
        and (if result.ml_per_g is some(index) { is_nearest(index, settled.value, solids.value) })
    }
  }

  blank = VolumeIndex {
    taken_at: settled.taken_at,
    shift: settled.shift,
    shift_date: settled.shift_date,
    settled_volume_id: settled.id,
  }

  // A `filter` would copy the day's readings for each settled volume, which is slow on a full day.
  best = of_day.max_by(
    reading => (
      reading.counts_as(:mixed_liquor_solids),
      -(reading.taken_at - settled.taken_at).micros().abs(),
      reading.id.value,
    )
  )
  if best is not some(solids) or not solids.counts_as(:mixed_liquor_solids) {
    return VolumeIndex { ..blank, refused: :no_solids_reading }
  }

  ml_per_g = compute(settled.value, solids.value)
    else return VolumeIndex { ..blank, solids_id: solids.id, refused: :zero_solids }
  VolumeIndex { ..blank, solids_id: solids.id, ml_per_g }
}

// The same readings give the same index, in whatever order they're listed.
pub proof fn same_every_time(settled: Reading, a: [Reading], b: [Reading]) {
  require is_half_hour_test(settled)
  require every reading in a { b.has(reading) }, every reading in b { a.has(reading) }
  require every one in a {
    every other in a {
      if one.id.value == other.id.value { one == other }
    }
  }

  claim of_reading(settled, a) == of_reading(settled, b)
}
