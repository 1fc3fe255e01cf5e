// Where a spar's notch goes on a rib. Lengths are in micrometers, unless they say otherwise.
import ./geometry { Spot, excess, highest, is_on, lowest, spot_at }
import ./rib { Chord, Rib }
import ./section { Side }
import ./wood { Spar }

// A percentage of a chord, each with three decimals, is a whole number of these parts.
pub const parts_per_micrometer = 100_000

// Exactly where the spar's two faces are, in those parts, behind the nose.
pub fn front_of(spar: Spar, chord: Chord) -> Int {
  spar.center.units * chord.units - spar.width.units * (parts_per_micrometer / 2)
}

pub fn back_of(spar: Spar, chord: Chord) -> Int {
  front_of(spar, chord) + spar.width.units * parts_per_micrometer
}

// `front` and `back` are where its sides meet the surface, and `floor` is a height above the chord.
pub data Notch { side: Side, front: Spot, back: Spot, floor: Int }

// The spar has to lie between the rib's nose and its trailing edge.
pub fn Notch.of(whole: Rib, spar: Spar) -> Notch {
  claim is_notch_for(result, whole, spar)

  // Only the front is rounded, so that the notch is exactly as wide as the spar.
  from = (front_of(spar, whole.chord) + parts_per_micrometer / 2).floor_div(parts_per_micrometer)
  surface = across(whole, spar.side, from, from + spar.width.units)
  floor = match spar.side {
    :top => lowest(surface) - spar.depth.units
    :bottom => highest(surface) + spar.depth.units
  }

  Notch { side: spar.side, front: surface[0], back: surface[surface.size - 1], floor }
}

// The notch is exactly as wide as the spar, and centered to half a micrometer. Its floor is the
// spar's depth or more inside the surface right across, and somewhere less than a micrometer more.
pub spec fn is_notch_for(notch: Notch, whole: Rib, spar: Spar) -> Bool {
  Notch { side, front, back, floor } = notch
  surface = if side == :top { whole.upper } else { whole.lower }
  outward = if side == :top { 1 } else { -1 }
  side == spar.side
    and back.x - front.x == spar.width.units
    and -50_000 < (front.x + back.x) * 50_000 - spar.center.units * whole.chord.units <= 50_000
    and is_on(surface, front)
    and is_on(surface, back)
    and reaches(whole, side, front.x, back.x, floor + outward * spar.depth.units)
    and not reaches(whole, side, front.x, back.x, floor + outward * (spar.depth.units + 1))
}

// All the way between two places along the chord, the rib reaches that height: its top is there or
// above, or its bottom is there or below. A surface is straight between its points.
pub spec fn reaches(whole: Rib, side: Side, from: Int, to: Int, y: Int) -> Bool {
  match side {
    :top => excess(whole.upper, from, y) >= 0
      and excess(whole.upper, to, y) >= 0
      and every spot in whole.upper {
        if from <= spot.x <= to { spot.y >= y }
      }
    :bottom => excess(whole.lower, from, y) <= 0
      and excess(whole.lower, to, y) <= 0
      and every spot in whole.lower {
        if from <= spot.x <= to { spot.y <= y }
      }
  }
}

// The least wood from the floor to the opposite surface. It's negative if the notch goes through.
pub fn Notch.wood_beyond(self, whole: Rib) -> Int {
  require @floor.abs() <= whole.chord.units + 100_000  // No spar is deeper than 100 mm.

  claim (result >= 1_000) == @has_wood_beyond(whole)

  opposite = across(whole, if @side == :top { :bottom } else { :top }, @front.x, @back.x)

  match @side {
    :top => @floor - highest(opposite)
    :bottom => lowest(opposite) - @floor
  }
}

pub spec fn Notch.has_wood_beyond(self, whole: Rib) -> Bool {
  match @side {
    :top => reaches(whole, :bottom, @front.x, @back.x, @floor - 1_000)
    :bottom => reaches(whole, :top, @front.x, @back.x, @floor + 1_000)
  }
}

pub fn Notch.corners(self) -> List<Spot> {
  [@front, Spot { x: @front.x, y: @floor }, Spot { x: @back.x, y: @floor }, @back]
}

// A stretch of one surface. Its two ends are rounded into the rib, so that rounding never adds
// wood.
fn across(whole: Rib, side: Side, from: Int, to: Int) -> List<Spot> {
  claim if side == :top {
    every y: Int {
      reaches(whole, :top, from, to, y) == every spot in result { spot.y >= y }
    }
  }

  claim if side == :bottom {
    every y: Int {
      reaches(whole, :bottom, from, to, y) == every spot in result { spot.y <= y }
    }
  }

  line = if side == :top { whole.upper } else { whole.lower }
  inward: Round = if side == :top { :floor } else { :ceiling }
  [spot_at(line, from, inward)]
    + line.filter(spot => from <= spot.x <= to)
    + [spot_at(line, to, inward)]
}
