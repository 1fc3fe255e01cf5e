// Places and lines on a flat sheet, in whole micrometers. A line is straight between its spots.

// On a rib, x is behind the nose and y is above the chord.
pub data Spot { x: Int, y: Int }

// Returns the place on a surface that's `x` behind the nose.
pub fn spot_at(line: [Spot], x: Int, rounding: Round) -> Spot {
  claim result.x == x and is_on(line, result)
  claim if rounding == :floor {
    every y: Int { (y <= result.y) == (excess(line, x, y) >= 0) }
  }

  claim if rounding == :ceiling {
    every y: Int { (y >= result.y) == (excess(line, x, y) <= 0) }
  }

  after = line.find_where(spot => spot.x > x) else panic("x is ahead of the trailing edge")
  from = line[after - 1]
  to = line[after]
  rise = (to.y - from.y).mul_div(x - from.x, to.x - from.x, rounding)
    else panic("a share of a rise fits in an Int")
  spec run = to.x - from.x
  spec rest = (to.y - from.y) * (x - from.x) - rise * run

  // The rest is less than one run, so it only decides the sign at the rounded height itself.
  prove every y: Int { excess(line, x, y) == (from.y + rise - y) * run + rest }
  prove every y: Int {
    if y < from.y + rise { (from.y + rise - y) * run >= run }
  }

  prove every y: Int {
    if y > from.y + rise { (from.y + rise - y) * run <= -run }
  }

  Spot { x, y: from.y + rise }
}

// The spot is less than a micrometer above or below the line.
pub spec fn is_on(line: [Spot], spot: Spot) -> Bool {
  excess(line, spot.x, spot.y - 1) > 0 and excess(line, spot.x, spot.y + 1) < 0
}

// This is positive if the line passes above the place (x, y), and negative if it passes below.
pub spec fn excess(line: [Spot], x: Int, y: Int) -> Int {
  after = line.find_where(spot => spot.x > x) else return 0
  if after == 0 { return 0 }
  from = line[after - 1]
  to = line[after]
  (from.y - y) * (to.x - from.x) + (to.y - from.y) * (x - from.x)
}

pub fn lowest(line: [Spot]) -> Int {
  claim (every spot in line { result <= spot.y }) and any spot in line { result == spot.y }

  line.map(spot => spot.y).min() else panic("a line has spots")
}

pub fn highest(line: [Spot]) -> Int {
  claim (every spot in line { result >= spot.y }) and any spot in line { result == spot.y }

  line.map(spot => spot.y).max() else panic("a line has spots")
}
