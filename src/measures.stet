// What's measured at the plant, and the values that a reading can have.
import json { Json }
import sql { Row }

// A quantity in its measure's unit.
pub type Amount = Decimal(2)

// A litre can't settle to more than a litre, or hold more than a kilogram of suspended solids. The
// limits on flows and tanks are beyond the largest plants in the world.
pub table Measure     | unit: Str | most: Amount {
  settled_volume      | "mL/L"    | 1_000
  mixed_liquor_solids | "mg/L"    | 1_000_000
  return_solids       | "mg/L"    | 1_000_000
  waste_solids        | "mg/L"    | 1_000_000
  effluent_solids     | "mg/L"    | 1_000_000
  influent_flow       | "m3/d"    | 100_000_000
  return_flow         | "m3/d"    | 100_000_000
  waste_flow          | "m3/d"    | 100_000_000
  aeration_volume     | "m3"      | 10_000_000
}

pub Measure is Json
pub Measure is Row

// This covers the range of every measure.
pub type Value = Amount where 0 <= it <= 100_000_000

// Proofs use this as a bound on any reading.
pub const greatest_value: Value = 100_000_000
claim every value: Value { value <= greatest_value }

// How long a sample has stood in the settleometer. A rise test can go on for a day.
pub type Minutes = Int where 0 <= it <= 1_440
