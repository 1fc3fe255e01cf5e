// Cuts a rib to take its wood, unless too little of the rib would be left. Lengths are in
// micrometers.
import ./geometry { Interval, Spot, highest, is_on, lowest, spot_at }
import ./notch { Notch, back_of, front_of, is_notch_for, parts_per_micrometer }
import ./rib { Chord, Rib, spans }
import ./section { Side }
import ./wood { Spar, Wood }

const least_wood = 1_000

// Where a rib would have less than that.
pub type Shortage =
  | between_ends
  | ahead_of_notch(Spar)
  | behind_notch(Spar)
  | beyond_floor(Spar)
  | between_notches(Spar, Spar)

pub type CutRib {
  pub readonly whole: Rib,
  pub readonly wood: Wood,
  // There's one for each of the wood's spars, in the same order.
  notches: List<Notch>,
  // The line to cut. It goes from the front over the top, and back along the underside to its
  // start.
  pub readonly outline: List<Spot>,
  // The line round each end that's cut off, from the top of its cut to the bottom.
  pub readonly offcuts: List<List<Spot>>,
  // From the lowest spot of all those lines to the highest.
  pub readonly heights: Interval,
}
  claim are_notches_for(@notches, @whole, @wood.spars) and keeps_wood(@whole, @wood, @notches)
  claim is_outline(@outline, @whole, @wood, @notches)
  claim if @wood == Wood {} { @outline == @whole.upper + @whole.lower.reversed()[1..] }
  claim is_within(@outline, @whole.chord, @heights)
  claim every offcut in @offcuts { is_within(offcut, @whole.chord, @heights) }

spec fn are_notches_for(notches: [Notch], whole: Rib, spars: [Spar]) -> Bool {
  notches.size == spars.size and every at, spar in spars { is_notch_for(notches[at], whole, spar) }
}

// There's 1 mm of wood in each place where it's needed, measured on the notches as they're drawn.
spec fn keeps_wood(whole: Rib, wood: Wood, notches: [Notch]) -> Bool {
  front = wood.leading_edge?.units else 0
  back = whole.chord.units - (wood.trailing_edge?.units else 0)
  back - front >= 1_000
    and (every notch in notches {
      notch.front.x - front >= 1_000
        and back - notch.back.x >= 1_000
        and notch.has_wood_beyond(whole)
    })
    and every i, a in notches {
      every j, b in notches { i == j or are_apart(a, b) }
    }
}

spec fn are_apart(a: Notch, b: Notch) -> Bool {
  b.front.x - a.back.x >= 1_000 or a.front.x - b.back.x >= 1_000 or has_web(a, b) or has_web(b, a)
}

spec fn has_web(top: Notch, bottom: Notch) -> Bool {
  top.side == :top and bottom.side == :bottom and top.floor - bottom.floor >= 1_000
}

// The line is closed, and runs from one end as cut to the other. Its spots are each surface's own,
// wherever that isn't cut, and the corners of the cuts. Their order is left out.
spec fn is_outline(line: [Spot], whole: Rib, wood: Wood, notches: [Notch]) -> Bool {
  front = wood.leading_edge?.units else 0
  back = whole.chord.units - (wood.trailing_edge?.units else 0)
  line.size >= 2
    and line[0] == line[line.size - 1]
    and line[0].x == front
    and (any spot in line { spot.x == back })
    and (every spot in line { front <= spot.x <= back })
    and (every spot in line {
      belongs(spot, whole.upper, :top, front, back, notches)
        or belongs(spot, whole.lower, :bottom, front, back, notches)
    })
    and (every spot in whole.upper {
      if front < spot.x < back and is_unnotched(spot, :top, notches) { line.has(spot) }
    })
    and (every spot in whole.lower {
      if front < spot.x < back and is_unnotched(spot, :bottom, notches) { line.has(spot) }
    })
    and every notch in notches { has_corners(line, notch) }
}

spec fn belongs(
  spot: Spot,
  surface: [Spot],
  side: Side,
  front: Int,
  back: Int,
  notches: [Notch],
) -> Bool {
  (surface.has(spot) and is_unnotched(spot, side, notches))
    or ((spot.x == front or spot.x == back) and is_on(surface, spot))
    or any notch in notches { is_corner(spot, notch) }
}

spec fn is_unnotched(spot: Spot, side: Side, notches: [Notch]) -> Bool {
  every notch in notches {
    notch.side != side or spot.x < notch.front.x or spot.x > notch.back.x
  }
}

spec fn is_corner(spot: Spot, notch: Notch) -> Bool {
  spot == notch.front
    or spot == notch.back
    or (spot.y == notch.floor and (spot.x == notch.front.x or spot.x == notch.back.x))
}

spec fn has_corners(line: [Spot], notch: Notch) -> Bool {
  line.has(notch.front)
    and line.has(Spot { x: notch.front.x, y: notch.floor })
    and line.has(Spot { x: notch.back.x, y: notch.floor })
    and line.has(notch.back)
}

spec fn is_within(line: [Spot], chord: Chord, heights: Interval) -> Bool {
  every spot in line {
    0 <= spot.x <= chord.units and heights.low <= spot.y <= heights.high
  }
}

// The rib really would have less than 1 mm there. Along the chord, that's measured exactly, in
// hundred-thousandths of a micrometer.
pub spec fn lacks_wood(whole: Rib, wood: Wood, shortage: Shortage) -> Bool {
  chord = whole.chord.units
  front = wood.leading_edge?.units else 0
  back = chord - (wood.trailing_edge?.units else 0)
  match shortage {
    :between_ends => back - front < 1_000
    :ahead_of_notch(spar) => wood.spars.has(spar)
      and spar.center.units * chord - spar.width.units * 50_000 < (front + 1_000) * 100_000
    :behind_notch(spar) => wood.spars.has(spar)
      and spar.center.units * chord + spar.width.units * 50_000 > (back - 1_000) * 100_000
    :beyond_floor(spar) => wood.spars.has(spar) and any notch: Notch {
      is_notch_for(notch, whole, spar) and not notch.has_wood_beyond(whole)
    }
    :between_notches(a, b) => (any j in 0..wood.spars.size {
      any i in 0..j { wood.spars[i] == a and wood.spars[j] == b }
    })
      and are_near(a, b, chord)
      and any first: Notch {
        any second: Notch {
          is_notch_for(first, whole, a)
            and is_notch_for(second, whole, b)
            and not has_web(first, second)
            and not has_web(second, first)
        }
      }
  }
}

spec fn are_near(a: Spar, b: Spar, chord: Int) -> Bool {
  (a.center.units * chord - b.center.units * chord).abs() - (a.width.units + b.width.units) * 50_000
    < 1_000 * 100_000
}

pub fn CutRib.of(take whole: Rib, take wood: Wood) -> CutRib {
  claim if succeeds { result.whole == whole and result.wood == wood }
  claim if fails shortage { lacks_wood(whole, wood, shortage) }

  notches = fit_notches(whole, wood)
  outline = outline_of(whole, wood, notches)
  offcuts = offcuts_of(whole, wood)
  drawn = outline + offcuts.flat_map(line => line)
  heights = Interval { low: lowest(drawn), high: highest(drawn) }
  CutRib { whole, wood, notches, outline, offcuts, heights }
}

fn fit_notches(whole: Rib, wood: Wood) -> List<Notch> {
  claim if succeeds {
    are_notches_for(result, whole, wood.spars) and keeps_wood(whole, wood, result)
  }

  claim if fails shortage { lacks_wood(whole, wood, shortage) }

  front = wood.front()
  back = wood.back(whole.chord)
  if back - front < least_wood { fail Shortage.between_ends }

  var notches = List<Notch>()
  for at, spar in wood.spars {
    // Each spar so far has a notch,
    invariant notches.size == at

    // and it's that spar's own.
    invariant every i in 0..at { is_notch_for(notches[i], whole, wood.spars[i]) }
    invariant every notch in notches {
      notch.front.x - front >= 1_000
        and back - notch.back.x >= 1_000
        and notch.has_wood_beyond(whole)
    }

    notches.push(notch_between(front, back, whole, spar))
  }

  confirm_apart(wood.spars, notches, whole.chord)

  // That measured the spars' exact places, but it's the rounded notches that get cut.
  prove every j in 0..notches.size {
    every i in 0..j { are_apart(notches[i], notches[j]) }
  } by {
    // Rounding can't close a gap of 1 mm.
    rounding_keeps_apart(whole, wood.spars[i], wood.spars[j], notches[i], notches[j])
  }

  notches
}

// Spars that are 1 mm apart have notches that are too, since rounding moves each by at most half a
// micrometer, and halves always go the same way.
proof fn rounding_keeps_apart(whole: Rib, a: Spar, b: Spar, first: Notch, second: Notch) {
  require is_notch_for(first, whole, a) and is_notch_for(second, whole, b)

  claim are_near(a, b, whole.chord.units)
    or second.front.x - first.back.x >= 1_000
    or first.front.x - second.back.x >= 1_000
}

fn notch_between(front: Int, back: Int, whole: Rib, spar: Spar) -> Notch {
  if front_of(spar, whole.chord) < (front + least_wood) * parts_per_micrometer {
    fail Shortage.ahead_of_notch(spar)
  }

  if back_of(spar, whole.chord) > (back - least_wood) * parts_per_micrometer {
    fail Shortage.behind_notch(spar)
  }

  notch = Notch.of(whole, spar)
  if notch.wood_beyond(whole) < least_wood { fail Shortage.beyond_floor(spar) }
  notch
}

fn confirm_apart(spars: [Spar], notches: [Notch], chord: Chord) {
  require spars.size == notches.size

  claim if succeeds {
    every j in 0..spars.size {
      every i in 0..j {
        not are_near(spars[i], spars[j], chord.units)
          or has_web(notches[i], notches[j])
          or has_web(notches[j], notches[i])
      }
    }
  }

  claim if fails shortage {
    any j in 0..spars.size {
      any i in 0..j {
        shortage == :between_notches(spars[i], spars[j])
          and are_near(spars[i], spars[j], chord.units)
          and not has_web(notches[i], notches[j])
          and not has_web(notches[j], notches[i])
      }
    }
  }

  for later in 0..spars.size {
    for earlier in 0..later {
      if are_apart_along(spars[earlier], spars[later], chord) { continue }
      if are_floors_apart(notches[earlier], notches[later]) { continue }
      fail Shortage.between_notches(spars[earlier], spars[later])
    }
  }
}

fn are_apart_along(a: Spar, b: Spar, chord: Chord) -> Bool {
  claim result == not are_near(a, b, chord.units)

  gap = max(front_of(b, chord) - back_of(a, chord), front_of(a, chord) - back_of(b, chord))
  gap >= least_wood * parts_per_micrometer
}

fn are_floors_apart(a: Notch, b: Notch) -> Bool {
  match (a.side, b.side) {
    (:top, :bottom) => a.floor - b.floor >= least_wood
    (:bottom, :top) => b.floor - a.floor >= least_wood
    (:top, :top) | (:bottom, :bottom) => false
  }
}

fn outline_of(whole: Rib, wood: Wood, notches: [Notch]) -> List<Spot> {
  proved require keeps_wood(whole, wood, notches)
    and every notch in notches { notch.front.x < notch.back.x }

  claim is_outline(result, whole, wood, notches)
  claim if wood == Wood {} and notches.is_empty() {
    result == whole.upper + whole.lower.reversed()[1..]
  }

  top = notched(trimmed(whole.upper, whole.chord, wood), :top, notches)
  underside = notched(trimmed(whole.lower, whole.chord, wood), :bottom, notches).reversed()

  // The two surfaces share their spot at an end that isn't cut.
  var outline = top + if wood.trailing_edge is none { underside[1..] } else { underside[..] }
  if wood.leading_edge is not none { outline.push(top[0]) }
  prove every spot in top { outline.has(spot) }
  prove every spot in underside { outline.has(spot) }
  prove every notch in notches { has_corners(top, notch) or has_corners(underside, notch) }

  outline
}

fn trimmed(surface: [Spot], chord: Chord, wood: Wood) -> List<Spot> {
  proved require spans(surface, chord) and wood.front() < wood.back(chord)

  claim result.size >= 2
    and result[0].x == wood.front()
    and result[result.size - 1].x == wood.back(chord)
  claim if wood.leading_edge is none { result[0] == surface[0] }
  claim if wood.trailing_edge is none { result[result.size - 1] == surface[surface.size - 1] }
  claim if wood.leading_edge is none and wood.trailing_edge is none { result == surface }
  claim every spot in result {
    wood.front() <= spot.x <= wood.back(chord)
      and (surface.has(spot)
        or ((spot.x == wood.front() or spot.x == wood.back(chord)) and is_on(surface, spot)))
  }

  claim every spot in surface {
    if wood.front() < spot.x < wood.back(chord) { result.has(spot) }
  }

  var line = copy surface
  if wood.leading_edge is not none {
    line = [end_at(surface, wood.front())] + behind(line, wood.front())
  }

  if wood.trailing_edge is not none {
    line = ahead_of(line, wood.back(chord)) + [end_at(surface, wood.back(chord))]
  }

  line
}

fn notched(surface: [Spot], side: Side, notches: [Notch]) -> List<Spot> {
  proved require surface.size >= 2
  proved require every notch in notches {
    surface[0].x < notch.front.x < notch.back.x < surface[surface.size - 1].x
  }

  proved require every i, a in notches {
    every j, b in notches { i == j or are_apart(a, b) }
  }

  claim is_notched(result, surface, side, notches)
  claim if notches.is_empty() { result == surface }

  var line = copy surface
  for at, notch in notches {
    invariant is_notched(line, surface, side, notches[..at])
    invariant if at == 0 { line == surface }

    if notch.side != side { continue }
    line = ahead_of(line, notch.front.x) + notch.corners() + behind(line, notch.back.x)
  }

  line
}

spec fn is_notched(line: [Spot], surface: [Spot], side: Side, notches: [Notch]) -> Bool {
  line.size >= 2
    and surface.size >= 2
    and line[0] == surface[0]
    and line[line.size - 1] == surface[surface.size - 1]
    and (every spot in line {
      (surface.has(spot) and is_unnotched(spot, side, notches))
        or any notch in notches { is_corner(spot, notch) }
    })
    and (every spot in surface {
      if is_unnotched(spot, side, notches) { line.has(spot) }
    })
    and every notch in notches {
      if notch.side == side { has_corners(line, notch) }
    }
}

fn offcuts_of(whole: Rib, wood: Wood) -> List<List<Spot>> {
  proved require wood.front() < wood.back(whole.chord)

  claim every offcut in result {
    every spot in offcut { 0 <= spot.x <= whole.chord.units }
  }

  Rib { upper, lower, chord } = whole
  var offcuts = List<List<Spot>>()
  if wood.leading_edge is not none {
    front = wood.front()
    nose = ahead_of(upper, front).reversed() + ahead_of(lower[1..], front)
    offcuts.push([end_at(upper, front)] + nose + [end_at(lower, front)])
  }

  if wood.trailing_edge is not none {
    back = wood.back(chord)
    tail = behind(upper, back) + behind(lower[..lower.size - 1], back).reversed()
    offcuts.push([end_at(upper, back)] + tail + [end_at(lower, back)])
  }

  offcuts
}

// Both are 0 for an end that isn't cut.
pub fn CutRib.nose_height(self) -> Int {
  if @wood.leading_edge is none { 0 } else { @height_at(@wood.front()) }
}

pub fn CutRib.tail_height(self) -> Int {
  if @wood.trailing_edge is none { 0 } else { @height_at(@wood.back(@whole.chord)) }
}

fn CutRib.height_at(self, x: Int) -> Int { end_at(@whole.upper, x).y - end_at(@whole.lower, x).y }

fn end_at(surface: [Spot], x: Int) -> Spot { spot_at(surface, x, :half_even) }
fn ahead_of(line: [Spot], x: Int) -> List<Spot> { line.filter(spot => spot.x < x) }
fn behind(line: [Spot], x: Int) -> List<Spot> { line.filter(spot => spot.x > x) }
