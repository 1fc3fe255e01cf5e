// The wing section that a circle maps to, scaled to a chord of 1, and its thickness and camber.
import math { tau }
import ./complex { Complex, one, two }
import ./joukowski { Circle }

// With this many straight pieces on a surface, a usual section is within about 0.002% of the chord
// of its true curve.
const pieces_per_surface = 256

// Where an outline is all but upright, its thickness or camber can peak inside a piece that's near
// an edge. `fine_ends` splits the pieces there.
pub type Sampling = even | fine_ends

const pieces_per_end = 8
const splits_per_piece = 16

// Surfaces that overlap by less than this only touch. It's 0.0001 mm on the longest chord.
const touch = 1e-8

// Both are fractions of the chord. The camber is negative if the section bows downward.
pub data Shape { thickness: F64, camber: F64 }

// The chord runs along the x axis, from the nose at 0 to the trailing edge at 1.
pub data Point { x: F64, y: F64 } where 0.0 <= x <= 1.0 and -1.0 <= y <= 1.0

// A section's two surfaces. `outward` is the sign of a step in y that leaves it on that side.
pub table Side | outward: Int {
  top          | 1
  bottom       | -1
}

// The points run from the nose to the trailing edge, and never double back.
pub type Surface {
  pub readonly points: List<Point>,
  // Where each of the points started on the circle.
  starts: List<Complex>,
}
  claim @points.size >= 2
  claim @points[0] == Point { x: 0.0, y: 0.0 }
  claim @points[@points.size - 1] == Point { x: 1.0, y: 0.0 }
  claim are_scaled_from(@points, @starts.map(w => joukowski.to_wing(w)))

// The points are those of the wing's plane, turned and scaled so that the first is at 0 and the
// last, which is the trailing edge, is at 1.
spec fn are_scaled_from(points: [Point], on_wing: [Complex]) -> Bool {
  on_wing.size == points.size
    and points.size >= 2
    and on_wing[points.size - 1] == two
    and every at in 1..points.size - 1 {
      identical(
        Complex { re: points[at].x, im: points[at].y },
        (on_wing[at] - on_wing[0]) / (two - on_wing[0]),
      )
    }
}

pub type Section {
  pub readonly circle: Circle,
  // From the nose to the trailing edge, in the wing's plane. It's tilted if there's any camber.
  pub readonly chord: Complex,
  pub readonly upper: Surface,
  pub readonly lower: Surface,
}

// Returns none if the outline hooks back under itself, since it then has no one thickness at each
// place along the chord, and is no wing.
pub fn Section.of(circle: Circle, sampling: Sampling = :even) -> Section? {
  claim if result is some(section) { identical(section.circle, circle) }

  nose_angle = find_nose_angle(circle)
  nose = circle.points_at([nose_angle])
  over = circle.points_at(angles_between(nose_angle, 0.0, sampling))
  under = circle.points_at(angles_between(nose_angle, tau, sampling))
  var upper = try Surface.of(nose + over + [one])
  var lower = try Surface.of(nose + under + [one])

  // On a thin, curved plate, a straight piece can cut through the other surface. The true curves
  // never cross, so nor do surfaces whose points are right above one another. This holds at any
  // size. Rounding to a rib's micrometers can cross them again, and `Rib.of` sees to that.
  if are_crossed(upper, lower) {
    (upper, lower) = (try upper.matched_to(lower, circle), try lower.matched_to(upper, circle))
  }

  Section { circle, chord: two - joukowski.to_wing(nose[0]), upper, lower }
}

// Confirms that every point of the outline maps back to where it started on the circle.
pub fn Section.confirm_round_trip(self) {
  claim if succeeds {
    has_made_trip(@upper, @circle) and has_made_trip(@lower, @circle)
  }

  claim if fails { Circle.round_trip failed _ }

  _ = @circle.round_trip(@upper.starts)
  _ = @circle.round_trip(@lower.starts)
}

// The surface's own points, which are the ones that get drawn, went round this circle and back.
pub spec fn has_made_trip(surface: Surface, circle: Circle) -> Bool {
  any Circle.round_trip(used, _) returned trip {
    identical(used, circle) and are_scaled_from(surface.points, trip.on_wing)
  }
}

// Measures at right angles to the chord. The camber is that of the line midway between the
// surfaces.
pub fn Section.shape(self) -> Shape {
  var shape = Shape { thickness: 0.0, camber: 0.0 }
  for point in @upper.points { shape.include(point.y, @lower.height_at(point.x)) }
  for point in @lower.points { shape.include(@upper.height_at(point.x), point.y) }
  shape
}

fn Shape.include(edit self, top: F64, bottom: F64) {
  middle = (top + bottom) / 2.0
  @thickness = max(@thickness, top - bottom)
  if middle.abs() > @camber.abs() { @camber = middle }
}

// The nose is the point farthest from the trailing edge, so this bisects for the angle at which the
// outline stops moving away. Taking the farthest sample instead would tilt the chord, and so spoil
// the camber.
fn find_nose_angle(circle: Circle) -> F64 {
  // The steps halve each time, so one call to the C library gives all of their rotations.
  steps = List.filled_by(48, at => tau.ldexp(-1 - at))
  var angle = 0.0, spoke = one - circle.center
  for at, rotation in complex.rotations(steps) {
    next_spoke = spoke * rotation
    w = circle.center + next_spoke
    heading = complex.i * next_spoke * joukowski.stretch(w)
    is_moving_away = (heading / (joukowski.to_wing(w) - two)).re > 0.0
    if is_moving_away {
      angle += steps[at]
      spoke = next_spoke
    }
  }

  angle
}

// Leaves out both ends. Even steps on the circle crowd toward the edges, where the outline bends.
fn angles_between(from: F64, to: F64, sampling: Sampling) -> List<F64> {
  splits = if sampling == :fine_ends { splits_per_piece } else { 1 }
  steps = pieces_per_surface * splits
  var angles = List<F64>()
  for step in 1..steps {
    is_near_end = min(step, steps - step) < pieces_per_end * splits
    if is_near_end or step % splits == 0 {
      angles.push(from + (to - from) * F64(step) / F64(steps))
    }
  }

  angles
}

// Takes the circle's points, from the nose's to the trailing edge's.
fn Surface.of(take starts: List<Complex>) -> Surface? {
  proved require starts.size >= 2 and identical(starts[starts.size - 1], one)

  nose = joukowski.to_wing(starts[0])
  var points: List<Point> = [Point { x: 0.0, y: 0.0 }], last_x = 0.0
  for w in starts[1..starts.size - 1] {
    Complex { re: x, im: y } = to_section(w, nose)
    if not (last_x < x < 1.0 and -1.0 <= y <= 1.0) { return none }
    points.push(Point { x, y })
    last_x = x
  }

  points.push(Point { x: 1.0, y: 0.0 })
  Surface { points, starts }
}

fn are_crossed(upper: Surface, lower: Surface) -> Bool {
  upper.passes_beyond(lower, :bottom) or lower.passes_beyond(upper, :top)
}

// Whether any of its points is outside the other surface, which is the section's `side`.
fn Surface.passes_beyond(self, other: Surface, side: Side) -> Bool {
  outward = F64(side.outward)
  var after = 1
  for point in @points {
    while other.points[after].x < point.x { after += 1 }
    left = other.points[after - 1]
    right = other.points[after]
    run = right.x - left.x
    excess = (point.y - left.y) * run - (right.y - left.y) * (point.x - left.x)
    if outward * excess > touch * run { return true }
  }

  false
}

// Adds a point of the true curve at each place along the chord where the other surface has one.
fn Surface.matched_to(self, other: Surface, circle: Circle) -> Surface? {
  nose = joukowski.to_wing(@starts[0])
  var starts: List<Complex> = [@starts[0]], next = 1
  for at in 1..@points.size {
    var last_x = @points[at - 1].x
    while other.points[next].x < @points[at].x {
      w = start_between(@starts[at - 1], @starts[at], other.points[next].x, nose, circle)
      x = to_section(w, nose).re
      if last_x < x < @points[at].x {
        starts.push(w)
        last_x = x
      }

      next += 1
    }

    if at < @points.size - 1 { starts.push(@starts[at]) }
  }

  Surface.of(starts + [one])
}

// Bisects an arc of the circle for the point that maps to `x`, to a millionth of the arc.
fn start_between(from: Complex, to: Complex, x: F64, nose: Complex, circle: Circle) -> Complex {
  radius = circle.radius()
  var ahead = from, behind = to
  for _ in 0..20 {
    spoke = (ahead + behind) / 2.0 - circle.center
    middle = circle.center + spoke * (radius / spoke.abs())
    if to_section(middle, nose).re < x { ahead = middle } else { behind = middle }
  }

  behind
}

// Where a point of the circle is on the section, given where the nose is in the wing's plane.
fn to_section(w: Complex, nose: Complex) -> Complex { (joukowski.to_wing(w) - nose) / (two - nose) }

fn Surface.height_at(self, x: F64) -> F64 {
  after = max(@points.partition_point(point => point.x < x), 1)
  left = @points[after - 1]
  right = @points[after]
  left.y + (right.y - left.y) * (x - left.x) / (right.x - left.x)
}
