// The whole glider that a wing has to carry.
import ./units { Grams, Millimeters, to_kilograms, to_meters }

pub type Weight = Grams where 1 <= it <= 100_000, "has to be from 1 to 100000 grams"
pub type Span = Millimeters where 1 <= it <= 100_000, "has to be from 1 to 100000 millimeters"

pub data Glider { weight: Weight, span: Span }

const newtons_per_kilogram = 9.81

// What each meter of the span has to carry.
pub fn Glider.newtons_per_meter(self) -> F64 {
  to_kilograms(@weight) * newtons_per_kilogram / to_meters(@span)
}

expect Glider { weight: 1_000, span: 1_000 }.newtons_per_meter() == 9.81
expect Glider { weight: 500, span: 1_200 }.newtons_per_meter().is_near(4.0875, 1e-12)
