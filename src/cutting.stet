// Cuts a rib to take its wood, unless too little of the rib would be left. Lengths are in
// micrometers.
import ./rib { Rib, Spot, spot_at }
import ./wood { Wood }

const least_wood = 1_000

// Where a rib would have less than that.
pub type Shortage = between_ends

pub type CutRib { pub readonly whole: Rib, pub readonly wood: Wood }

pub fn CutRib.of(take whole: Rib, take wood: Wood) -> CutRib {
  if whole.chord.units - wood.off_nose() - wood.off_tail() < least_wood {
    fail Shortage.between_ends
  }

  CutRib { whole, wood }
}

// How far behind the whole rib's nose each end is, as cut.
fn CutRib.front(self) -> Int { @wood.off_nose() }
fn CutRib.back(self) -> Int { @whole.chord.units - @wood.off_tail() }

// The line to cut. It goes from the front over the top, and back along the underside to its start.
pub fn CutRib.outline(self) -> List<Spot> {
  top = @trimmed(@whole.upper)
  underside = @trimmed(@whole.lower).reversed()

  // The two surfaces share their spot at an end that isn't cut.
  var outline = top + if @wood.trailing_edge is none { underside[1..] } else { underside }
  if @wood.leading_edge is not none { outline.push(top[0]) }
  outline
}

fn CutRib.trimmed(self, surface: [Spot]) -> List<Spot> {
  var line = copy surface
  if @wood.leading_edge is not none { line = [end_at(surface, @front())] + behind(line, @front()) }

  if @wood.trailing_edge is not none { line = ahead_of(line, @back()) + [end_at(surface, @back())] }

  line
}

// The outline of each end that's cut off, from the top of its cut round to the bottom.
pub fn CutRib.offcuts(self) -> List<List<Spot>> {
  Rib { upper, lower, .. } = @whole
  var offcuts = List<List<Spot>>()
  if @wood.leading_edge is not none {
    nose = ahead_of(upper, @front()).reversed() + ahead_of(lower[1..], @front())
    offcuts.push([end_at(upper, @front())] + nose + [end_at(lower, @front())])
  }

  if @wood.trailing_edge is not none {
    tail = behind(upper, @back()) + behind(lower[..lower.size - 1], @back()).reversed()
    offcuts.push([end_at(upper, @back())] + tail + [end_at(lower, @back())])
  }

  offcuts
}

pub fn CutRib.drawn_spots(self) -> List<Spot> { @outline() + @offcuts().flat_map(line => line) }

// Both are 0 for an end that isn't cut.
pub fn CutRib.nose_height(self) -> Int {
  if @wood.leading_edge is none { 0 } else { @height_at(@front()) }
}

pub fn CutRib.tail_height(self) -> Int {
  if @wood.trailing_edge is none { 0 } else { @height_at(@back()) }
}

fn CutRib.height_at(self, x: Int) -> Int { end_at(@whole.upper, x).y - end_at(@whole.lower, x).y }

fn end_at(surface: [Spot], x: Int) -> Spot { spot_at(surface, x, :half_even) }
fn ahead_of(line: [Spot], x: Int) -> List<Spot> { line.filter(spot => spot.x < x) }
fn behind(line: [Spot], x: Int) -> List<Spot> { line.filter(spot => spot.x > x) }
