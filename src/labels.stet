// A rib's label: what it says, how big it is, and where it goes so that it can't be taken for
// another rib's. Lengths are in micrometers, and y goes up.
import ./figures
import ./geometry { Area, Spot }
import ./pdf { Drawing }
import ./rib { Chord }
import ./sheets { clearance, window_width }
import ./stacks { Layout, Stack, StackedRib }

const height = 3_000

// No letter is wider than this, on average, or reaches farther below its baseline.
const letter_width = 1_800
const descent = 630

// The least that a label covers is the stem of its first letter, an R. These are measured from the
// start of the baseline, and the middle is to the nearest tenth of a millimeter.
const stem_left = 270
const stem_middle = 400
const stem_right = 550
const stem_height = 2_150

// A label may start at its rib's tail, so a figure with labels leaves this much room behind its
// ribs. It's more than any label's width.
pub const room_behind = 60_000

// A label's box keeps this far from its rib. Its letters are shorter than the box, so they're about
// 1 mm below the rib, and over 2 mm above the next.
const room_above = 150
const room_beside = 500

// A label that's farther than this from its rib doesn't look as if it belongs to it.
const farthest = 2_000

// The other ribs are this many times as far from a label as its own, if there's such a place.
const best_ratio = 4.0
const least_ratio = 2.0

// On a small rib, many spots are all but in one place, so only one is tried in each step this long.
const trial_step = 100

pub fn draw(edit drawing: Drawing, stacked: StackedRib, stack: Stack) {
  text = wording(stacked.number, stacked.cut.whole.chord)
  drawing.label(start_for(text, stacked, stack), height, text)
}

fn wording(number: Int, chord: Chord) -> Text {
  claim result.starts_with("R")  // The stem's measures depend on it.

  "Rib {number}: {figures.length(chord)} chord"
}

fn most_width(text: Str) -> Int { letter_width * text.size }

// All that a label could cover, given the start of its baseline.
fn box_at(at: Spot, text: Str) -> Area {
  Area { left: at.x, right: at.x + most_width(text), low: at.y - descent, high: at.y + height }
}

fn stem_at(at: Spot) -> Area {
  Area { left: at.x + stem_left, right: at.x + stem_right, low: at.y, high: at.y + stem_height }
}

// Returns where the label's baseline starts. That's just under the rib, at the first place from the
// nose that has the best ratio, or failing that, the least. Its own rib is measured from the stem
// and the others from the box, so the lettering's true ratio is no less. All the ribs count as they
// are before they're cut.
fn start_for(text: Str, stacked: StackedRib, stack: Stack) -> Spot {
  layout = stack.lay_out()
  underside = stacked.moved(stacked.cut.whole.lower)
  others = stack.ribs
    .filter(other => other.number != stacked.number)
    .flat_map(other => [other.moved(other.cut.whole.upper), other.moved(other.cut.whole.lower)])

  var spots = copy underside
  spots.dedup_by(spot => spot.x / trial_step)
  for ratio in [best_ratio, least_ratio] {
    for spot in spots {
      at = hung_from(spot.x, text, stacked, underside)
      box = box_at(at, text)
      if not is_whole_on_sheet(box, spot.x, layout) { continue }
      own = stem_at(at).distance_to(underside, farthest) else continue
      if others.all(line => box.is_clear_of(line, ratio * own)) { return at }
    }
  }

  panic("there's always a place under a rib that's twice as far from the others")
}

// Puts the stem at `x`, as high as it can go with the label below both the rib and its chord line.
fn hung_from(x: Int, text: Str, stacked: StackedRib, underside: [Spot]) -> Spot {
  box = box_at(Spot { x: x - stem_middle, y: 0 }, text)
  from = box.left - room_beside
  to = box.right + room_beside
  var ceiling = stacked.level
  for spot in underside {
    if from <= spot.x <= to { ceiling = min(ceiling, spot.y) }
  }

  for end in [from, to] {
    if 0 <= end < stacked.cut.whole.chord.units {
      ceiling = min(ceiling, geometry.spot_at(underside, end, :floor).y)
    }
  }

  // Where a notch has taken the rib's lowest part, the next rib has moved up into that room.
  ceiling = max(ceiling, stacked.level + stacked.cut.heights.low)
  Spot { x: box.left, y: ceiling - room_above - height }
}

// It's on the first sheet that shows that place on its rib, so a rib that's whole on a sheet has
// its label there. Rows overlap by more than a label's height, so they need no test.
fn is_whole_on_sheet(box: Area, x: Int, layout: Layout) -> Bool {
  left = layout.lefts.first_where(start => x <= start + window_width - clearance)
    else panic("every part of a rib is on a sheet")
  box.right + room_beside <= left + window_width
}
