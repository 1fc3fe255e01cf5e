// Cuts a rib to take its wood, unless too little of the rib would be left. Lengths are in
// micrometers.
import ./notch { Notch, back_of, front_of, parts_per_micrometer }
import ./rib { Chord, Rib, Spot, highest, lowest, spot_at }
import ./sheets { Span }
import ./wood { Side, Spar, Wood }

const least_wood = 1_000

// Where a rib would have less than that.
pub type Shortage =
  | between_ends
  | ahead_of_notch(Spar)
  | behind_notch(Spar)
  | beyond_floor(Spar)
  | between_notches(Spar, Spar)

pub type CutRib {
  pub readonly whole: Rib,
  pub readonly wood: Wood,
  // There's one for each of the wood's spars, in the same order.
  notches: List<Notch>,
  // The line to cut. It goes from the front over the top, and back along the underside to its
  // start.
  pub readonly outline: List<Spot>,
  // The line round each end that's cut off, from the top of its cut to the bottom.
  pub readonly offcuts: List<List<Spot>>,
  // From the lowest spot of all those lines to the highest.
  pub readonly heights: Span,
}

pub fn CutRib.of(take whole: Rib, take wood: Wood) -> CutRib {
  notches = fit_notches(whole, wood)
  outline = outline_of(whole, wood, notches)
  offcuts = offcuts_of(whole, wood)
  drawn = outline + offcuts.flat_map(line => line)
  heights = Span { low: lowest(drawn), high: highest(drawn) }
  CutRib { whole, wood, notches, outline, offcuts, heights }
}

fn fit_notches(whole: Rib, wood: Wood) -> List<Notch> {
  front = wood.front()
  back = wood.back(whole.chord)
  if back - front < least_wood { fail Shortage.between_ends }

  var notches = List<Notch>()
  for spar in wood.spars { notches.push(notch_between(front, back, whole, spar)) }
  confirm_apart(wood.spars, notches, whole.chord)
  notches
}

fn notch_between(front: Int, back: Int, whole: Rib, spar: Spar) -> Notch {
  if front_of(spar, whole.chord) < (front + least_wood) * parts_per_micrometer {
    fail Shortage.ahead_of_notch(spar)
  }

  if back_of(spar, whole.chord) > (back - least_wood) * parts_per_micrometer {
    fail Shortage.behind_notch(spar)
  }

  notch = Notch.of(whole, spar)
  if notch.wood_beyond(whole) < least_wood { fail Shortage.beyond_floor(spar) }
  notch
}

fn confirm_apart(spars: [Spar], notches: [Notch], chord: Chord) {
  require spars.size == notches.size

  for later in 0..spars.size {
    for earlier in 0..later {
      if are_apart_along(spars[earlier], spars[later], chord) { continue }
      if are_floors_apart(notches[earlier], notches[later]) { continue }
      fail Shortage.between_notches(spars[earlier], spars[later])
    }
  }
}

fn are_apart_along(a: Spar, b: Spar, chord: Chord) -> Bool {
  gap = max(front_of(b, chord) - back_of(a, chord), front_of(a, chord) - back_of(b, chord))
  gap >= least_wood * parts_per_micrometer
}

fn are_floors_apart(a: Notch, b: Notch) -> Bool {
  match (a.side, b.side) {
    (:top, :bottom) => a.floor - b.floor >= least_wood
    (:bottom, :top) => b.floor - a.floor >= least_wood
    (:top, :top) | (:bottom, :bottom) => false
  }
}

fn outline_of(whole: Rib, wood: Wood, notches: [Notch]) -> List<Spot> {
  top = notched(trimmed(whole.upper, whole.chord, wood), :top, notches)
  underside = notched(trimmed(whole.lower, whole.chord, wood), :bottom, notches).reversed()

  // The two surfaces share their spot at an end that isn't cut.
  var outline = top + if wood.trailing_edge is none { underside[1..] } else { underside }
  if wood.leading_edge is not none { outline.push(top[0]) }
  outline
}

fn trimmed(surface: [Spot], chord: Chord, wood: Wood) -> List<Spot> {
  var line = copy surface
  if wood.leading_edge is not none {
    line = [end_at(surface, wood.front())] + behind(line, wood.front())
  }

  if wood.trailing_edge is not none {
    line = ahead_of(line, wood.back(chord)) + [end_at(surface, wood.back(chord))]
  }

  line
}

fn notched(surface: [Spot], side: Side, notches: [Notch]) -> List<Spot> {
  var line = copy surface
  for notch in notches {
    if notch.side != side { continue }
    line = ahead_of(line, notch.front.x) + notch.corners() + behind(line, notch.back.x)
  }

  line
}

fn offcuts_of(whole: Rib, wood: Wood) -> List<List<Spot>> {
  Rib { upper, lower, chord } = whole
  var offcuts = List<List<Spot>>()
  if wood.leading_edge is not none {
    front = wood.front()
    nose = ahead_of(upper, front).reversed() + ahead_of(lower[1..], front)
    offcuts.push([end_at(upper, front)] + nose + [end_at(lower, front)])
  }

  if wood.trailing_edge is not none {
    back = wood.back(chord)
    tail = behind(upper, back) + behind(lower[..lower.size - 1], back).reversed()
    offcuts.push([end_at(upper, back)] + tail + [end_at(lower, back)])
  }

  offcuts
}

// Both are 0 for an end that isn't cut.
pub fn CutRib.nose_height(self) -> Int {
  if @wood.leading_edge is none { 0 } else { @height_at(@wood.front()) }
}

pub fn CutRib.tail_height(self) -> Int {
  if @wood.trailing_edge is none { 0 } else { @height_at(@wood.back(@whole.chord)) }
}

fn CutRib.height_at(self, x: Int) -> Int { end_at(@whole.upper, x).y - end_at(@whole.lower, x).y }

fn end_at(surface: [Spot], x: Int) -> Spot { spot_at(surface, x, :half_even) }
fn ahead_of(line: [Spot], x: Int) -> List<Spot> { line.filter(spot => spot.x < x) }
fn behind(line: [Spot], x: Int) -> List<Spot> { line.filter(spot => spot.x > x) }
