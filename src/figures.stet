// Numbers as they're shown to people.
import ./section { Shape }
import ./units { Millimeters }

// Never gives "-0.00".
pub fn fixed(value: F64, places: Int) -> Text {
  require 0 <= places <= 15

  (value.round_to(places) + 0.0).to_fixed(places)
}

pub fn percent(share: F64) -> Text { "{fixed(100.0 * share, 2)}%" }

pub fn exact<D: Decimal>(value: D) -> Text { value.text().without_trailing_zeros() }

pub fn length(value: Millimeters) -> Text { "{exact(value)} mm" }

pub fn describe(shape: Shape) -> Text {
  "{percent(shape.thickness)} thick with {percent(shape.camber)} camber"
}

expect fixed(-1e-9, 3) == "0.000" and fixed(-0.25, 3) == "-0.250"
expect length(180) == "180 mm" and length(180.975) == "180.975 mm"
expect describe(Shape { thickness: 0.12, camber: -0.04 }) == "12.00% thick with -4.00% camber"
