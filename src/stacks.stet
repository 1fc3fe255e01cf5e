// Shares out ribs among sheets. A stack is the ribs that lie one below another, with their noses in
// line, on one sheet or on sheets that are joined. Lengths are in micrometers, and y goes up.
import ./cutting { CutRib }
import ./geometry { Interval, Spot }
import ./sheets { window_count, window_height, window_width }

// From the lowest point of a rib to the highest of the next. Its label goes there.
const gap = 6_000

// `level` is the height of the rib's chord line in its stack.
pub data StackedRib { number: Int, cut: CutRib, level: Int }

// Takes spots on the rib, and returns them in the stack.
pub fn StackedRib.moved(self, line: [Spot]) -> List<Spot> {
  line.map(spot => Spot { x: spot.x, y: spot.y + @level })
}

pub type Stack {
  pub readonly ribs: List<StackedRib>,
  // These take in all of the ribs.
  pub readonly heights: Interval,
  pub readonly length: Int,
  // The rows of sheets that its tallest rib needs.
  rows: Int,
}
  claim @ribs.size >= 1 and @heights.low == @ribs[@ribs.size - 1].low()
  claim every stacked in @ribs {
    stacked.cut.whole.chord.units <= @length
      and @heights.low <= stacked.low()
      and stacked.high() <= @heights.high
  }
  claim every at in 1..@ribs.size { 5_000 <= @ribs[at - 1].low() - @ribs[at].high() <= 12_000 }

  // No rib is over another.
  claim every later in 0..@ribs.size {
    every earlier in 0..later { @ribs[later].high() < @ribs[earlier].low() }
  }

spec fn StackedRib.low(self) -> Int { @level + @cut.heights.low }
spec fn StackedRib.high(self) -> Int { @level + @cut.heights.high }

// The spot is in the box round the ribs, as are the straight pieces between their points.
pub spec fn Stack.covers(self, spot: Spot) -> Bool {
  0 <= spot.x <= @length and @heights.low <= spot.y <= @heights.high
}

pub fn stack_up(ribs: [CutRib]) -> List<Stack> {
  claim are_in_order(result.flat_map(stack => stack.ribs), ribs)

  var stacks = List<Stack>()
  for at, cut in ribs {
    invariant are_in_order(stacks.flat_map(stack => stack.ribs), ribs[..at])

    if stacks.size > 0 and stacks[stacks.size - 1].has_room_for(cut) {
      stacks[stacks.size - 1].add(at + 1, cut)
    } else {
      stacks.push(Stack.of(at + 1, cut))
    }
  }

  stacks
}

// Each rib is stacked once, in order, with its own number.
spec fn are_in_order(all: [StackedRib], ribs: [CutRib]) -> Bool {
  all.size == ribs.size
    and every at, stacked in all { stacked.number == at + 1 and stacked.cut == ribs[at] }
}

fn Stack.of(number: Int, cut: CutRib) -> Stack {
  Stack {
    ribs: [StackedRib { number, cut, level: 0 }],
    heights: cut.heights,
    length: cut.whole.chord.units,
    rows: rows_for(cut.heights.size()),
  }
}

// A stack never has more rows than its tallest rib needs. So that rib crosses every seam between
// rows, and no other rib is split by one.
fn Stack.has_room_for(self, cut: CutRib) -> Bool {
  rows_for(@heights.size() + gap + cut.heights.size()) <= max(@rows, rows_for(cut.heights.size()))
}

fn Stack.add(edit self, number: Int, cut: CutRib) {
  level = @heights.low - gap - cut.heights.high
  @ribs.push(StackedRib { number, cut, level })
  @heights = Interval { low: level + cut.heights.low, high: @heights.high }
  @length = max(@length, cut.whole.chord.units)
  @rows = max(@rows, rows_for(cut.heights.size()))
}

fn rows_for(height: Int) -> Int { window_count(height, window_height) }

// There's a sheet for each pair of a left and a bottom, which give its window's corner on a stack.
pub data Layout { lefts: List<Int>, bottoms: List<Int> }

pub fn Stack.lay_out(self) -> Layout {
  claim every spot: Spot {
    if @covers(spot) { is_shown(spot, result) }
  }

  // A lone rib is in the middle of its sheets. Several start at the left, so that a short one is
  // whole on the first sheet even if a longer one needs more.
  width = if @ribs.size == 1 { @length } else { sheets.room_for(@length, window_width) }
  Layout {
    lefts: sheets.window_starts(Interval { low: 0, high: width }, window_width),
    bottoms: sheets.window_starts(@heights, window_height),
  }
}

spec fn is_shown(spot: Spot, layout: Layout) -> Bool {
  (any left in layout.lefts { left < spot.x < left + window_width })
    and (any bottom in layout.bottoms { bottom < spot.y < bottom + window_height })
}
