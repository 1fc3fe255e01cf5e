import math { tau }

type Left = F64 where 0.00001 <= it <= 100.0
type Up = F64 where -2.0 <= it <= 2.0

const cambered = Circle { center: Complex { re: -0.1, im: 0.2 } }

fn all_the_way_round(circle: Circle) -> List<Complex> {
  circle.points_at(List.filled_by(361, at => tau * F64(at) / 360.0))
}

expect to_wing(one) == two
expect to_wing(Complex { re: 0.0, im: 2.0 }) == Complex { re: 0.0, im: 1.5 }
expect stretch(one).abs() == 0.0
expect stretch(two) == one * 0.75

test "points lie on the circle, and go over the top first" {
  points = all_the_way_round(cambered)
  expect points.all(w => (w - cambered.center).abs().is_near(cambered.radius(), 1e-14))
  expect (points[0] - one).abs() < 1e-15
  expect points[90].im > 1.0
}

test "every point returns to where it started" (left: Left, up: Up) {
  circle = Circle { center: Complex { re: -left, im: up } }
  starts = all_the_way_round(circle)
  expect circle.round_trip(starts) succeeds
  for at, back in circle.from_wing(starts.map(w => to_wing(w))) {
    expect (back - starts[at]).abs() <= 1e-6
  }
}

test "the underside of a cambered wing returns to inside the unit circle" {
  under = cambered.points_at([0.75 * tau])[0]
  expect under.abs() < 1.0
  expect (cambered.from_wing([to_wing(under)])[0] - under).abs() < 1e-14
}

test "a point far from the wing comes from far from the circle" {
  w = Complex { re: each(-9.0, 0.0, 9.0), im: each(-7.0, 7.0) }
  expect (cambered.from_wing([to_wing(w)])[0] - w).abs() < 1e-13
}

test "a point on the other branch strays" {
  expect cambered.round_trip([one * 0.5]) fails Strayed { start: one * 0.5, back: two }
}

test "a wrong root from the library is caught" {
  Libm.csqrt.answer_next([one * each(0.3, F64.nan(), F64.infinity())])
  expect cambered.round_trip(cambered.points_at([1.0])) fails Strayed { .. }
}

test "a point may miss its start by just under a millionth, but not by just over" {
  starts = cambered.points_at([1.0])
  root = starts[0] - one / starts[0]

  // A root that's off by some amount moves the point by half of that.
  direction = each(one, one * -1.0, complex.i, complex.i * -1.0)
  Libm.csqrt.answer_next([root + direction * 1.98e-6])
  expect cambered.round_trip(starts) succeeds
  Libm.csqrt.answer_next([root + direction * 2.02e-6])
  expect cambered.round_trip(starts) fails Strayed { .. }
}
