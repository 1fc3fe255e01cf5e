// The strips that a rib has to make room for. They're the same size on every rib.
import ./rib { Millimeters }

pub type WoodSize = Millimeters where 0 < it <= 100, "has to be above 0 and at most 100 millimeters"

pub data Wood { leading_edge: WoodSize? = none, trailing_edge: WoodSize? = none }

// Both are in micrometers, and 0 for an end that isn't cut.
pub fn Wood.off_nose(self) -> Int { @leading_edge?.units else 0 }
pub fn Wood.off_tail(self) -> Int { @trailing_edge?.units else 0 }
