import math { tau }
import ./complex
import ./joukowski
import ./lift { Wing }
import ./samples { circle_of }

type GliderThickness = F64 where 0.0 <= it <= 0.3
type GliderCamber = F64 where -0.2 <= it <= 0.2
type Angle = F64 where -1.0 <= it <= 1.0
type Swing = F64 where 0.0 <= it <= 1.57

test "a usual section is found all but exactly" {
  fit = nearest(Shape { thickness: 0.12, camber: 0.04 })
  expect fit.is_close()
  expect distance(fit.section.shape(), fit.wanted) <= 1e-8
  expect fit.section.circle.center.re.is_near(-0.101, 0.001)
  expect fit.section.circle.center.im.is_near(0.089, 0.001)
}

test "any section that a glider could use is found" (
  thickness: GliderThickness,
  camber: GliderCamber,
) {
  expect nearest(Shape { thickness, camber }).is_close()
}

test "the thinnest and the thickest sections are found" {
  expect nearest(Shape { thickness: each(0.0, 1.0), camber: 0.0 }).is_close()
}

test "a shape that some circle gives is never called impossible" (u: Swing, v: Angle) {
  section = Section.of(circle_at(Guess { u, v })) else return
  expect nearest(section.shape()).is_close()
}

// These circles don't come from `circle_at`, which could only give those that the search reaches.
// They go down to the thinnest that counts, whose center is 0.00001 to the left.
type PowerOfTen = F64 where -5.0 <= it <= 6.0
type Bearing = F64 where -1.57 <= it <= 1.57

fn check_circle_is_found(power: PowerOfTen, bearing: Bearing) {
  section = Section.of(circle_of(power, bearing)) else return
  expect nearest(section.shape()).is_close()
}

test "the search overlooks no circle" (power: PowerOfTen, bearing: Bearing) {
  set_time_limit(120s)
  check_circle_is_found(power, bearing)
}

test "nor does it overlook the thinnest, the fattest or the most curved" {
  set_time_limit(120s)
  check_circle_is_found(each(-5.0, -4.5, -3.0, 0.0, 2.0, 6.0), each(0.0, 0.7, 0.78, -0.785, 1.57))
}

type PlateCamber = F64 where -0.498 <= it <= 0.498

// The thinnest circles are the hardest to map back, so the search mustn't go too far either.
test "a plate is found at any camber short of a half circle, and maps back" (camber: PlateCamber) {
  set_time_limit(120s)
  fit = nearest(Shape { thickness: 0.0, camber })
  expect fit.is_close()
  expect fit.section.confirm_round_trip() succeeds
  expect Wing.of(fit.section) succeeds
}

test "no circle on a grid is nearer to an impossible shape than the one offered" {
  var shapes = List<Shape>()
  for u in 0..=40 {
    for v in -40..=40 {
      circle = circle_at(Guess { u: F64(u) * 1.57 / 40.0, v: F64(v) / 40.0 })
      if Section.of(circle) is some(section) { shapes.push(section.shape()) }
    }
  }

  for (thickness, camber) in [
    (0.0, 0.6),
    (0.1, 0.6),
    (0.4, 0.5),
    (0.6, -0.45),
    (0.8, 0.4),
    (1.0, 0.1),
    (1.0, 1.0),
    (0.0, -1.0),
  ] {
    fit = nearest(Shape { thickness, camber })
    expect not fit.is_close()
    for shape in shapes {
      expect distance(fit.found, fit.wanted) <= distance(shape, fit.wanted)
    }
  }
}

test "a shape is close enough just inside 0.02% of the chord, and not just outside it" {
  fit = nearest(Shape { thickness: 0.12, camber: 0.04 })
  (along, across) = each((1.0, 0.0), (-1.0, 0.0), (0.0, 1.0), (0.0, -1.0), (1.0, 1.0), (-1.0, 1.0))
  for (miss, is_close) in [(0.000199, true), (0.000201, false)] {
    wanted = Shape { thickness: 0.12 + along * miss, camber: 0.04 + across * miss }
    expect Fit { ..fit, wanted }.is_close() == is_close
  }
}

type Thickness = F64 where 0.0 <= it <= 1.0

// The section that's offered for far too much camber is at the edge of what circles can give.
fn check_past_the_edge(thickness: F64, camber: F64) {
  edge = nearest(Shape { thickness, camber }).found
  wanted = Shape {
    thickness: edge.thickness + 0.00019,
    camber: edge.camber + if camber > 0.0 { 0.00019 } else { -0.00019 },
  }

  expect nearest(wanted).is_close()
}

test "a shape that's just past the edge, but close enough to it, isn't called impossible" {
  set_time_limit(120s)
  check_past_the_edge(each(0.1, 0.4, 0.6, 0.8, 1.0), each(0.6, -0.6))
}

test "a close enough shape is found even where the first search stalls" {
  check_past_the_edge(each(0.10441920716964126, 0.56, 0.9066666666666666), 0.6)
}

test "a close enough shape is found all along the edge" (thickness: Thickness, bows_up: Bool) {
  set_time_limit(120s)  // A search along the edge is the slowest kind.
  check_past_the_edge(thickness, if bows_up { 0.6 } else { -0.6 })
}

// Measures the curve itself, at so many points that the way a section is sampled plays no part.
// Returns none if it hooks back.
fn true_shape(circle: Circle) -> Shape? {
  chord = (try Section.of(circle)).chord
  outline = circle.points_at(List.filled_by(40_001, at => tau * F64(at) / 40_000.0))
    .map(w => (joukowski.to_wing(w) - complex.two) / chord)
  nose = try outline.find_min_by(point => point.re)
  top = outline[..=nose].reversed()
  bottom = outline[nose..]
  if not top.map(point => point.re).is_sorted() { return none }
  if not bottom.map(point => point.re).is_sorted() { return none }

  var thickness = 0.0, camber = 0.0
  for point in top[1..top.size - 1] {
    after = bottom.partition_point(other => other.re < point.re)
    piece = bottom[after] - bottom[after - 1]
    below = bottom[after].im - piece.im * (bottom[after].re - point.re) / piece.re
    thickness = max(thickness, point.im - below)
    camber = max(camber, (point.im + below) / 2.0)
  }

  Shape { thickness, camber }
}

// Sampling matters most where the outline is all but upright, just before it hooks back.
fn check_true_curve_is_found(power: F64, share_of_edge: F64) {
  var edge = 0.0
  for halvings in 0..12 {
    step = F64(0.8).ldexp(-halvings)
    if true_shape(circle_of(power, edge + step)) is not none { edge += step }
  }

  wanted = true_shape(circle_of(power, edge * share_of_edge)) else panic("it's short of the edge")
  expect nearest(wanted).is_close()
}

type FatPower = F64 where 0.0 <= it <= 3.0
type NearlyAll = F64 where 0.9 <= it <= 1.0

test "the shape of a fat circle's true curve is found" (power: FatPower, share: NearlyAll) {
  set_time_limit(120s)
  check_true_curve_is_found(power, share)
}

test "so is that of the most curved circle of each size" {
  set_time_limit(120s)
  check_true_curve_is_found(each(-4.0, -2.0, -1.0, 0.0, 1.0, 1.5, 1.8, 2.0, 2.2, 2.5, 3.0), 1.0)
}
