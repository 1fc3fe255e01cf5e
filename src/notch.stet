// Where a spar's notch goes on a rib. Lengths are in micrometers, unless they say otherwise.
import ./rib { Chord, Rib, Spot, highest, lowest, spot_at }
import ./wood { Side, Spar }

// A percentage of a chord, each with three decimals, is a whole number of these parts.
pub const parts_per_micrometer = 100_000

// Exactly where the spar's two faces are, in those parts, behind the nose.
pub fn front_of(spar: Spar, chord: Chord) -> Int {
  spar.center.units * chord.units - spar.width.units * (parts_per_micrometer / 2)
}

pub fn back_of(spar: Spar, chord: Chord) -> Int {
  front_of(spar, chord) + spar.width.units * parts_per_micrometer
}

// `front` and `back` are where its sides meet the surface, and `floor` is a height above the chord.
pub data Notch { side: Side, front: Spot, back: Spot, floor: Int }

// The spar has to lie between the rib's nose and its trailing edge.
pub fn Notch.of(whole: Rib, spar: Spar) -> Notch {
  // Only the front is rounded, so that the notch is exactly as wide as the spar.
  from = (front_of(spar, whole.chord) + parts_per_micrometer / 2).floor_div(parts_per_micrometer)
  surface = across(whole, spar.side, from, from + spar.width.units)
  floor = match spar.side {
    :top => lowest(surface) - spar.depth.units
    :bottom => highest(surface) + spar.depth.units
  }

  Notch { side: spar.side, front: surface[0], back: surface[surface.size - 1], floor }
}

// The least wood from the floor to the opposite surface. It's negative if the notch goes through.
pub fn Notch.wood_beyond(self, whole: Rib) -> Int {
  match @side {
    :top => @floor - highest(across(whole, :bottom, @front.x, @back.x))
    :bottom => lowest(across(whole, :top, @front.x, @back.x)) - @floor
  }
}

pub fn Notch.corners(self) -> List<Spot> {
  [@front, Spot { x: @front.x, y: @floor }, Spot { x: @back.x, y: @floor }, @back]
}

// A stretch of one surface. Its two ends are rounded into the rib, so that rounding never adds
// wood.
fn across(whole: Rib, side: Side, from: Int, to: Int) -> List<Spot> {
  line = if side == :top { whole.upper } else { whole.lower }
  inward: Round = if side == :top { :floor } else { :ceiling }
  [spot_at(line, from, inward)]
    + line.filter(spot => from <= spot.x <= to)
    + [spot_at(line, to, inward)]
}
