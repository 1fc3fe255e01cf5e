// Cuts a rib to take its wood, unless too little of the rib would be left. Lengths are in
// micrometers.
import ./notch { Notch, back_of, front_of, parts_per_micrometer }
import ./rib { Chord, Rib, Spot, spot_at }
import ./wood { Side, Spar, Wood }

const least_wood = 1_000

// Where a rib would have less than that.
pub type Shortage =
  | between_ends
  | ahead_of_notch(Spar)
  | behind_notch(Spar)
  | beyond_floor(Spar)
  | between_notches(Spar, Spar)

// There's a notch for each of the wood's spars, in the same order.
pub type CutRib { pub readonly whole: Rib, pub readonly wood: Wood, notches: List<Notch> }

pub fn CutRib.of(take whole: Rib, take wood: Wood) -> CutRib {
  front = wood.off_nose()
  back = whole.chord.units - wood.off_tail()
  if back - front < least_wood { fail Shortage.between_ends }

  var notches = List<Notch>()
  for spar in wood.spars { notches.push(notch_between(front, back, whole, spar)) }
  confirm_apart(wood.spars, notches, whole.chord)
  CutRib { whole, wood, notches }
}

fn notch_between(front: Int, back: Int, whole: Rib, spar: Spar) -> Notch {
  if front_of(spar, whole.chord) < (front + least_wood) * parts_per_micrometer {
    fail Shortage.ahead_of_notch(spar)
  }

  if back_of(spar, whole.chord) > (back - least_wood) * parts_per_micrometer {
    fail Shortage.behind_notch(spar)
  }

  notch = Notch.of(whole, spar)
  if notch.wood_beyond(whole) < least_wood { fail Shortage.beyond_floor(spar) }
  notch
}

fn confirm_apart(spars: [Spar], notches: [Notch], chord: Chord) {
  require spars.size == notches.size

  for later in 0..spars.size {
    for earlier in 0..later {
      if are_apart_along(spars[earlier], spars[later], chord) { continue }
      if are_floors_apart(notches[earlier], notches[later]) { continue }
      fail Shortage.between_notches(spars[earlier], spars[later])
    }
  }
}

fn are_apart_along(a: Spar, b: Spar, chord: Chord) -> Bool {
  gap = max(front_of(b, chord) - back_of(a, chord), front_of(a, chord) - back_of(b, chord))
  gap >= least_wood * parts_per_micrometer
}

fn are_floors_apart(a: Notch, b: Notch) -> Bool {
  match (a.side, b.side) {
    (:top, :bottom) => a.floor - b.floor >= least_wood
    (:bottom, :top) => b.floor - a.floor >= least_wood
    (:top, :top) | (:bottom, :bottom) => false
  }
}

// How far behind the whole rib's nose each end is, as cut.
fn CutRib.front(self) -> Int { @wood.off_nose() }
fn CutRib.back(self) -> Int { @whole.chord.units - @wood.off_tail() }

// The line to cut. It goes from the front over the top, and back along the underside to its start.
pub fn CutRib.outline(self) -> List<Spot> {
  top = @edge(:top)
  underside = @edge(:bottom).reversed()

  // The two surfaces share their spot at an end that isn't cut.
  var outline = top + if @wood.trailing_edge is none { underside[1..] } else { underside }
  if @wood.leading_edge is not none { outline.push(top[0]) }
  outline
}

// One surface as it's cut, from the front to the back.
fn CutRib.edge(self, side: Side) -> List<Spot> {
  surface = if side == :top { @whole.upper } else { @whole.lower }
  var line = copy surface
  if @wood.leading_edge is not none { line = [end_at(surface, @front())] + behind(line, @front()) }

  if @wood.trailing_edge is not none { line = ahead_of(line, @back()) + [end_at(surface, @back())] }

  for notch in @notches {
    if notch.side != side { continue }
    line = ahead_of(line, notch.front.x) + notch.corners() + behind(line, notch.back.x)
  }

  line
}

// The outline of each end that's cut off, from the top of its cut round to the bottom.
pub fn CutRib.offcuts(self) -> List<List<Spot>> {
  Rib { upper, lower, .. } = @whole
  var offcuts = List<List<Spot>>()
  if @wood.leading_edge is not none {
    nose = ahead_of(upper, @front()).reversed() + ahead_of(lower[1..], @front())
    offcuts.push([end_at(upper, @front())] + nose + [end_at(lower, @front())])
  }

  if @wood.trailing_edge is not none {
    tail = behind(upper, @back()) + behind(lower[..lower.size - 1], @back()).reversed()
    offcuts.push([end_at(upper, @back())] + tail + [end_at(lower, @back())])
  }

  offcuts
}

pub fn CutRib.drawn_spots(self) -> List<Spot> { @outline() + @offcuts().flat_map(line => line) }

// Both are 0 for an end that isn't cut.
pub fn CutRib.nose_height(self) -> Int {
  if @wood.leading_edge is none { 0 } else { @height_at(@front()) }
}

pub fn CutRib.tail_height(self) -> Int {
  if @wood.trailing_edge is none { 0 } else { @height_at(@back()) }
}

fn CutRib.height_at(self, x: Int) -> Int { end_at(@whole.upper, x).y - end_at(@whole.lower, x).y }

fn end_at(surface: [Spot], x: Int) -> Spot { spot_at(surface, x, :half_even) }
fn ahead_of(line: [Spot], x: Int) -> List<Spot> { line.filter(spot => spot.x < x) }
fn behind(line: [Spot], x: Int) -> List<Spot> { line.filter(spot => spot.x > x) }
