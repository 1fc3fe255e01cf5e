// The Joukowski mapping, z = w + 1/w, from the plane of a circle (w) to the plane of a wing (z).
import ./complex { Complex, Libm, one, two }

// The circle passes through w = 1, which becomes the sharp trailing edge at z = 2. It encloses
// w = -1, so the mapping is one-to-one outside it. Moving the center left thickens the section,
// and moving it up adds camber.
pub data Circle { center: Complex } where center.re < 0.0

// A point came back from the wing's plane to somewhere other than where it started.
pub data Strayed { start: Complex, back: Complex }

// A root near the trailing edge keeps only half of its digits, so it's good to about 1e-8.
pub const return_tolerance = 1e-6

pub fn to_wing(w: Complex) -> Complex { w + one / w }

// The derivative of the mapping, dz/dw.
pub fn stretch(w: Complex) -> Complex { one - one / (w * w) }

pub fn Circle.radius(self) -> F64 { (one - @center).abs() }

// The angles are in radians, counterclockwise from the trailing edge, so the upper surface is
// first.
pub fn Circle.points_at(self, angles: [F64]) -> List<Complex> {
  complex.rotations(angles).map(rotation => @center + (one - @center) * rotation)
}

// Inverts the mapping, for points on the wing or outside it. Each has two preimages, whose product
// is 1, and the right one is the one that isn't inside the circle. Neither the principal root nor
// the larger preimage will do: a cambered wing's underside comes from inside the unit circle.
pub fn Circle.from_wing(self, points: [Complex]) -> List<Complex> {
  roots = Libm.csqrt(points.map(z => (z - two) * (z + two)))
  List.filled_by(points.size, at => {
    plus = (points[at] + roots[at]) / 2.0
    minus = (points[at] - roots[at]) / 2.0
    if (plus - @center).abs_squared() >= (minus - @center).abs_squared() { plus } else { minus }
  })
}

// Points that went from a circle to the wing, and came back to where they started.
pub type RoundTrip {
  pub readonly starts: List<Complex>,
  pub readonly on_wing: List<Complex>,
  pub readonly ends: List<Complex>,
}
  claim are_mapped(@starts, @on_wing) and have_returned(@starts, @ends)

spec fn are_mapped(starts: [Complex], on_wing: [Complex]) -> Bool {
  on_wing.size == starts.size
    and every at in 0..starts.size { identical(on_wing[at], to_wing(starts[at])) }
}

spec fn have_returned(starts: [Complex], ends: [Complex]) -> Bool {
  ends.size == starts.size
    and every at in 0..starts.size { (ends[at] - starts[at]).abs() <= 0.000001 }
}

// Maps points of the circle to the wing and back again, and fails unless they all return.
pub fn Circle.round_trip(self, take starts: List<Complex>) -> RoundTrip {
  // The trip ends where the inverse mapping says, and only fails if a point strayed.
  claim any Circle.from_wing(circle, on_wing) returned ends {
    identical(circle, self)
      and are_mapped(starts, on_wing)
      and if succeeds {
        identical(result.starts, starts) and identical(result.ends, ends)
      } else {
        not have_returned(starts, ends)
      }
  }

  on_wing = starts.map(w => to_wing(w))
  ends = @from_wing(on_wing)
  confirm_returns(starts, ends)
  RoundTrip { starts, on_wing, ends }
}

fn confirm_returns(starts: [Complex], ends: [Complex]) {
  require starts.size == ends.size

  claim succeeds == have_returned(starts, ends)

  for at, start in starts {
    miss = (ends[at] - start).abs()

    // Written this way round, the test also refuses a NaN.
    if not (miss <= return_tolerance) { fail Strayed { start, back: ends[at] } }
  }
}
