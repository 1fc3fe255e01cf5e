// The units that people give sizes in. Each has three decimals, so its `units` are thousandths:
// micrometers of a length, and milligrams of a weight.

pub type Millimeters = Decimal(3)
pub type Grams = Decimal(3)

const micrometers_per_millimeter = 1e3
const micrometers_per_meter = 1e6
const milligrams_per_kilogram = 1e6

pub fn to_millimeters(micrometers: F64) -> F64 { micrometers / micrometers_per_millimeter }
pub fn to_meters(length: Millimeters) -> F64 { F64(length.units) / micrometers_per_meter }
pub fn to_kilograms(weight: Grams) -> F64 { F64(weight.units) / milligrams_per_kilogram }

expect to_millimeters(1_500.0) == 1.5 and to_meters(1_500) == 1.5 and to_kilograms(1_500) == 1.5
