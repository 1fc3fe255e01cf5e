// Finds a place for a rib's label where it can't be taken for another rib's. Lengths are in
// micrometers, and y goes up.
import ./geometry { Spot }
import ./sheets { clearance, window_width }
import ./stacks { Layout, Placed, Stack }

pub const height = 3_000

// No letter is wider than this, on average, or reaches farther below its baseline.
const letter_width = 1_800
const descent = 630

// A label's box keeps this far from its rib. Its letters are shorter than the box, so they're about
// 1 mm below the rib, and over 2 mm above the next.
const room_above = 150
const room_beside = 500

// A label that's farther than this from its rib doesn't look as if it belongs to it.
const farthest = 2_000

data Area { left: Int, right: Int, low: Int, high: Int }

// All that a label could cover, given the start of its baseline.
fn box_at(at: Spot, text: Str) -> Area {
  Area {
    left: at.x,
    right: at.x + letter_width * text.size,
    low: at.y - descent,
    high: at.y + height,
  }
}

// The least that it covers, which is the stem of its first letter, an R.
fn stem_at(at: Spot) -> Area {
  Area { left: at.x + 270, right: at.x + 550, low: at.y, high: at.y + 2_150 }
}

const stem_middle = 400

// Returns where the label's baseline starts. That's just under the rib, at the first place from the
// nose where the other ribs are four times as far, or failing that, twice. All the ribs count as
// they are before they're cut.
pub fn place(text: Str, placed: Placed, stack: Stack) -> Spot {
  require text.starts_with("R")

  layout = stack.lay_out()
  underside = placed.moved(placed.cut.whole.lower)
  others = stack.ribs
    .filter(other => other.number != placed.number)
    .flat_map(other => [other.moved(other.cut.whole.upper), other.moved(other.cut.whole.lower)])

  // On a small rib, many spots are all but in one place.
  var spots = copy underside
  spots.dedup_by(spot => spot.x / 100)
  for times in [4.0, 2.0] {
    for spot in spots {
      at = hung_from(spot.x, text, placed, underside)
      box = box_at(at, text)
      if not is_whole_on_sheet(box, spot.x, layout) { continue }
      own = stem_at(at).distance_to(underside, farthest) else continue
      needed = times * own
      is_plain = others.all(line => (box.distance_to(line, 4 * farthest) else needed) >= needed)
      if is_plain { return at }
    }
  }

  panic("there's always a place under a rib that's twice as far from the others")
}

// Puts the stem at `x`, as high as it can go with the label below both the rib and its chord line.
fn hung_from(x: Int, text: Str, placed: Placed, underside: [Spot]) -> Spot {
  box = box_at(Spot { x: x - stem_middle, y: 0 }, text)
  from = box.left - room_beside
  to = box.right + room_beside
  var ceiling = placed.level
  for spot in underside {
    if from <= spot.x <= to { ceiling = min(ceiling, spot.y) }
  }

  for side in [from, to] {
    if 0 <= side < placed.cut.whole.chord.units {
      ceiling = min(ceiling, geometry.spot_at(underside, side, :floor).y)
    }
  }

  // Where a notch has taken the rib's lowest part, the next rib has moved up into that room.
  ceiling = max(ceiling, placed.level + placed.cut.heights.low)
  Spot { x: box.left, y: ceiling - room_above - height }
}

// It's on the first sheet that shows that place on its rib, so a rib that's whole on a sheet has
// its label there. Rows overlap by more than a label's height, so they need no test.
fn is_whole_on_sheet(box: Area, x: Int, layout: Layout) -> Bool {
  left = layout.lefts.first_where(start => x <= start + window_width - clearance)
    else panic("every part of a rib is on a sheet")
  box.right + room_beside <= left + window_width
}

// Returns none if the line is farther away than `reach`. The line runs from left to right.
fn Area.distance_to(self, line: [Spot], reach: Int) -> F64? {
  var least = F64.infinity()
  for at in max(line.partition_point(spot => spot.x < @left - reach), 1)..line.size {
    (from, to) = (line[at - 1], line[at])
    if from.x > @right + reach { break }
    if min(from.y, to.y) > @high + reach or max(from.y, to.y) < @low - reach { continue }
    least = min(least, @distance_to_piece(from, to))
  }

  if least <= F64(reach) { least } else { none }
}

fn Area.distance_to_piece(self, from: Spot, to: Spot) -> F64 {
  corners = [
    Spot { x: @left, y: @low },
    Spot { x: @right, y: @low },
    Spot { x: @left, y: @high },
    Spot { x: @right, y: @high },
  ]

  // The piece is clear of the area if it's all to one side of it, or has every corner on one side.
  is_clear = to.x < @left
    or from.x > @right
    or max(from.y, to.y) < @low
    or min(from.y, to.y) > @high
    or corners.all(corner => turn(from, to, corner) > 0)
    or corners.all(corner => turn(from, to, corner) < 0)
  if not is_clear { return 0.0 }

  var least = min(@distance_to_spot(from), @distance_to_spot(to))
  for corner in corners { least = min(least, distance_between(corner, from, to)) }
  least
}

fn Area.distance_to_spot(self, spot: Spot) -> F64 {
  length_of(spot.x - spot.x.clamp(@left, @right), spot.y - spot.y.clamp(@low, @high))
}

// From a spot to the straight piece that joins two others.
fn distance_between(spot: Spot, from: Spot, to: Spot) -> F64 {
  (run, rise) = (to.x - from.x, to.y - from.y)
  along = (spot.x - from.x) * run + (spot.y - from.y) * rise
  if along <= 0 { return length_of(spot.x - from.x, spot.y - from.y) }
  if along >= run * run + rise * rise { return length_of(spot.x - to.x, spot.y - to.y) }
  F64(turn(from, to, spot).abs()) / length_of(run, rise)
}

// This is positive if the spot is to the left of the way from `from` to `to`.
fn turn(from: Spot, to: Spot, spot: Spot) -> Int {
  (to.x - from.x) * (spot.y - from.y) - (to.y - from.y) * (spot.x - from.x)
}

fn length_of(x: Int, y: Int) -> F64 { F64(x * x + y * y).sqrt() }

const square = Area { left: 0, right: 10, low: 0, high: 10 }

expect square.distance_to([Spot { x: -5, y: 5 }, Spot { x: 20, y: 6 }], 9) == 0.0
expect square.distance_to([Spot { x: -5, y: 13 }, Spot { x: 20, y: 13 }], 9) == 3.0
expect square.distance_to([Spot { x: 13, y: 14 }, Spot { x: 20, y: 20 }], 9) == 5.0
expect square.distance_to([Spot { x: 13, y: 14 }, Spot { x: 20, y: 20 }], 4) is none
