// The units that people give sizes in. Each has three decimals, so its `units` are thousandths:
// micrometers of a length, and milligrams of a weight.

pub type Millimeters = Decimal(3)
pub type Grams = Decimal(3)
