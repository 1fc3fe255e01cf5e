// Spots, lines and areas on a flat sheet, in whole micrometers. A line is straight between its
// spots.

// On a rib, x is behind the nose and y is above the chord.
pub data Spot { x: Int, y: Int }

// The places from `low` to `high`, along one axis.
pub data Interval { low: Int, high: Int } where -100_000_000 <= low <= high <= 100_000_000

pub fn Interval.size(self) -> Int { @high - @low }

// Returns the place on a surface that's `x` behind the nose.
pub fn spot_at(line: [Spot], x: Int, rounding: Round) -> Spot {
  claim result.x == x and is_on(line, result)
  claim if rounding == :floor {
    every y: Int { (y <= result.y) == (excess(line, x, y) >= 0) }
  }

  claim if rounding == :ceiling {
    every y: Int { (y >= result.y) == (excess(line, x, y) <= 0) }
  }

  after = line.find_where(spot => spot.x > x) else panic("x is ahead of the trailing edge")
  from = line[after - 1]
  to = line[after]
  rise = (to.y - from.y).mul_div(x - from.x, to.x - from.x, rounding)
    else panic("a share of a rise fits in an Int")
  spec run = to.x - from.x
  spec rest = (to.y - from.y) * (x - from.x) - rise * run

  // The rest is less than one run, so it only decides the sign at the rounded height itself.
  prove every y: Int { excess(line, x, y) == (from.y + rise - y) * run + rest }
  prove every y: Int {
    if y < from.y + rise { (from.y + rise - y) * run >= run }
  }

  prove every y: Int {
    if y > from.y + rise { (from.y + rise - y) * run <= -run }
  }

  Spot { x, y: from.y + rise }
}

// The spot is less than a micrometer above or below the line.
pub spec fn is_on(line: [Spot], spot: Spot) -> Bool {
  excess(line, spot.x, spot.y - 1) > 0 and excess(line, spot.x, spot.y + 1) < 0
}

// This is positive if the line passes above the place (x, y), and negative if it passes below.
pub spec fn excess(line: [Spot], x: Int, y: Int) -> Int {
  after = line.find_where(spot => spot.x > x) else return 0
  if after == 0 { return 0 }
  from = line[after - 1]
  to = line[after]
  (from.y - y) * (to.x - from.x) + (to.y - from.y) * (x - from.x)
}

pub fn lowest(line: [Spot]) -> Int {
  claim (every spot in line { result <= spot.y }) and any spot in line { result == spot.y }

  line.map(spot => spot.y).min() else panic("a line has spots")
}

pub fn highest(line: [Spot]) -> Int {
  claim (every spot in line { result >= spot.y }) and any spot in line { result == spot.y }

  line.map(spot => spot.y).max() else panic("a line has spots")
}

// An upright rectangle.
pub data Area { left: Int, right: Int, low: Int, high: Int }

// Returns none if the line is farther away than `reach`. The line runs from left to right.
pub fn Area.distance_to(self, line: [Spot], reach: Int) -> F64? {
  var least = F64.infinity()
  for at in max(line.partition_point(spot => spot.x < @left - reach), 1)..line.size {
    (from, to) = (line[at - 1], line[at])
    if from.x > @right + reach { break }
    if min(from.y, to.y) > @high + reach or max(from.y, to.y) < @low - reach { continue }
    least = min(least, @distance_to_piece(from, to))
  }

  if least <= F64(reach) { least } else { none }
}

// No part of the line is nearer than that. The line runs from left to right.
pub fn Area.is_clear_of(self, line: [Spot], distance: F64) -> Bool {
  reach = distance.ceil().to_int() else panic("a distance on a sheet fits in an Int")
  nearest = @distance_to(line, reach) else return true
  nearest >= distance
}

fn Area.distance_to_piece(self, from: Spot, to: Spot) -> F64 {
  corners = [
    Spot { x: @left, y: @low },
    Spot { x: @right, y: @low },
    Spot { x: @left, y: @high },
    Spot { x: @right, y: @high },
  ]

  // The piece is clear of the area if it's all to one side of it, or has every corner on one side.
  is_clear = to.x < @left
    or from.x > @right
    or max(from.y, to.y) < @low
    or min(from.y, to.y) > @high
    or corners.all(corner => turn(from, to, corner) > 0)
    or corners.all(corner => turn(from, to, corner) < 0)
  if not is_clear { return 0.0 }

  var least = min(@distance_to_spot(from), @distance_to_spot(to))
  for corner in corners { least = min(least, distance_between(corner, from, to)) }
  least
}

fn Area.distance_to_spot(self, spot: Spot) -> F64 {
  length_of(spot.x - spot.x.clamp(@left, @right), spot.y - spot.y.clamp(@low, @high))
}

// From a spot to the straight piece that joins two others.
fn distance_between(spot: Spot, from: Spot, to: Spot) -> F64 {
  (run, rise) = (to.x - from.x, to.y - from.y)
  along = (spot.x - from.x) * run + (spot.y - from.y) * rise
  if along <= 0 { return length_of(spot.x - from.x, spot.y - from.y) }
  if along >= run * run + rise * rise { return length_of(spot.x - to.x, spot.y - to.y) }
  F64(turn(from, to, spot).abs()) / length_of(run, rise)
}

// This is positive if the spot is to the left of the way from `from` to `to`.
fn turn(from: Spot, to: Spot, spot: Spot) -> Int {
  (to.x - from.x) * (spot.y - from.y) - (to.y - from.y) * (spot.x - from.x)
}

fn length_of(x: Int, y: Int) -> F64 { F64(x * x + y * y).sqrt() }
