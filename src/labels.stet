// Finds a place for a rib's label where it can't be taken for another rib's. Lengths are in
// micrometers, and y goes up.
import ./geometry { Area, Spot }
import ./sheets { clearance, window_width }
import ./stacks { Layout, Placed, Stack }

pub const height = 3_000

// No letter is wider than this, on average, or reaches farther below its baseline.
const letter_width = 1_800
const descent = 630

// A label's box keeps this far from its rib. Its letters are shorter than the box, so they're about
// 1 mm below the rib, and over 2 mm above the next.
const room_above = 150
const room_beside = 500

// A label that's farther than this from its rib doesn't look as if it belongs to it.
const farthest = 2_000

// All that a label could cover, given the start of its baseline.
fn box_at(at: Spot, text: Str) -> Area {
  Area {
    left: at.x,
    right: at.x + letter_width * text.size,
    low: at.y - descent,
    high: at.y + height,
  }
}

// The least that it covers, which is the stem of its first letter, an R.
fn stem_at(at: Spot) -> Area {
  Area { left: at.x + 270, right: at.x + 550, low: at.y, high: at.y + 2_150 }
}

const stem_middle = 400

// Returns where the label's baseline starts. That's just under the rib, at the first place from the
// nose where the other ribs are four times as far, or failing that, twice. All the ribs count as
// they are before they're cut.
pub fn place(text: Str, placed: Placed, stack: Stack) -> Spot {
  require text.starts_with("R")

  layout = stack.lay_out()
  underside = placed.moved(placed.cut.whole.lower)
  others = stack.ribs
    .filter(other => other.number != placed.number)
    .flat_map(other => [other.moved(other.cut.whole.upper), other.moved(other.cut.whole.lower)])

  // On a small rib, many spots are all but in one place.
  var spots = copy underside
  spots.dedup_by(spot => spot.x / 100)
  for times in [4.0, 2.0] {
    for spot in spots {
      at = hung_from(spot.x, text, placed, underside)
      box = box_at(at, text)
      if not is_whole_on_sheet(box, spot.x, layout) { continue }
      own = stem_at(at).distance_to(underside, farthest) else continue
      if others.all(line => box.is_clear_of(line, times * own)) { return at }
    }
  }

  panic("there's always a place under a rib that's twice as far from the others")
}

// Puts the stem at `x`, as high as it can go with the label below both the rib and its chord line.
fn hung_from(x: Int, text: Str, placed: Placed, underside: [Spot]) -> Spot {
  box = box_at(Spot { x: x - stem_middle, y: 0 }, text)
  from = box.left - room_beside
  to = box.right + room_beside
  var ceiling = placed.level
  for spot in underside {
    if from <= spot.x <= to { ceiling = min(ceiling, spot.y) }
  }

  for side in [from, to] {
    if 0 <= side < placed.cut.whole.chord.units {
      ceiling = min(ceiling, geometry.spot_at(underside, side, :floor).y)
    }
  }

  // Where a notch has taken the rib's lowest part, the next rib has moved up into that room.
  ceiling = max(ceiling, placed.level + placed.cut.heights.low)
  Spot { x: box.left, y: ceiling - room_above - height }
}

// It's on the first sheet that shows that place on its rib, so a rib that's whole on a sheet has
// its label there. Rows overlap by more than a label's height, so they need no test.
fn is_whole_on_sheet(box: Area, x: Int, layout: Layout) -> Bool {
  left = layout.lefts.first_where(start => x <= start + window_width - clearance)
    else panic("every part of a rib is on a sheet")
  box.right + room_beside <= left + window_width
}
