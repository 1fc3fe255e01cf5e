// The strips and spars that a rib has to make room for. They're the same size on every rib.
import ./figures { exact }
import ./rib { Chord }
import ./section { Side }
import ./units { Millimeters }

pub type WoodSize = Millimeters where 0 < it <= 100, "has to be above 0 and at most 100 millimeters"

type Thousandths = Decimal(3)
pub type Percent = Thousandths where 0 <= it <= 100

// Its center is a percentage of each rib's whole chord.
pub data Spar { side: Side, center: Percent, width: WoodSize, depth: WoodSize }

pub Spar is Shown, FromText {
  misfit = "has to be like top,25,5,3: top or bottom, a percentage from 0 to 100, then a width "
    + "and a depth above 0 and at most 100 millimeters, each with at most 3 decimal places"

  fn text(self) -> Text {
    "{@side.name},{exact(@center)},{exact(@width)},{exact(@depth)}"
  }

  fn read(text: Str) -> Spar? {
    [side, center, width, depth] = text.split(',').list() else return none
    Spar {
      side: try Side.from_name(side),
      center: try Percent.of(try Thousandths.read(center)),
      width: try WoodSize.of(try Millimeters.read(width)),
      depth: try WoodSize.of(try Millimeters.read(depth)),
    }
  }
}

pub data Wood {
  leading_edge: WoodSize? = none,
  trailing_edge: WoodSize? = none,
  spars: List<Spar> = [],
}

// How far behind a whole rib's nose each of its ends is, as cut, in micrometers.
pub fn Wood.front(self) -> Int { @leading_edge?.units else 0 }
pub fn Wood.back(self, chord: Chord) -> Int { chord.units - (@trailing_edge?.units else 0) }
