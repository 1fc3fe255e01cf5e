// Searches for the circle whose section is nearest to a wanted shape.
import ./complex { Complex }
import ./joukowski { Circle }
import ./section { Sampling, Section, Shape }
import ./simplex { Guess }

// How far the thickness and the camber may each be from what's wanted, as a fraction of the chord.
pub const tolerance = 0.0002

// The search goes well past the tolerance, so that a report shows the figures that were asked for.
const as_good_as_exact = 1e-8

// A miss this small may be the search's own doing, so it gets a second look. Either the search
// stopped at the edge of the shapes that circles give, a little way from a close enough one, which
// has been seen to cost up to 0.09% of the chord. Or even sampling stepped over the place where a
// steep outline's thickness or camber peaks, and so measured it short.
const near_miss = 0.002

// A circle's fatness is how far left its center is, as a share of the way from there to w = 1. It's
// about three quarters of the thickness, or less where camber makes the surfaces steep. The least
// is as thin as is safe: from about 0.000003 down, rounding mixes up the two surfaces near the
// trailing edge, and the round trip fails. The most is within the tolerance of 100% thick.
const least_fatness = 0.00001
const most_fatness = 0.9998

pub type Fit {
  pub readonly wanted: Shape,
  pub readonly section: Section,
  pub readonly found: Shape,
}
  claim identical(@found, @section.shape())

pub fn Fit.is_close(self) -> Bool {
  (@found.thickness - @wanted.thickness).abs() <= tolerance
    and (@found.camber - @wanted.camber).abs() <= tolerance
}

fn Fit.of(wanted: Shape, take section: Section) -> Fit {
  Fit { wanted, found: section.shape(), section }
}

fn Fit.is_near_miss(self) -> Bool { not @is_close() and distance(@found, @wanted) <= near_miss }

pub fn nearest(wanted: Shape) -> Fit {
  claim identical(result.wanted, wanted)

  fit = Fit.of(wanted, aim_at(wanted, :even))
  if fit.is_near_miss() { second_look(wanted) else fit } else { fit }
}

// Tries the cure for each cause of a near miss, and then both. Returns a close enough fit or none.
fn second_look(wanted: Shape) -> Fit? {
  claim if result is some(fit) { identical(fit.wanted, wanted) }

  if aim_around(wanted, :even) is some(fit) { return fit }

  finer = Fit.of(wanted, aim_at(wanted, :fine_ends))
  if finer.is_close() { return finer }
  if finer.is_near_miss() { aim_around(wanted, :fine_ends) } else { none }
}

// The nearest shape misses by too much in one figure, but one that shares the miss between the two
// may still be close enough. Aiming at those is surer than creeping along the edge to them.
fn aim_around(wanted: Shape, sampling: Sampling) -> Fit? {
  claim if result is some(fit) { identical(fit.wanted, wanted) }

  reach = tolerance - 2.0 * as_good_as_exact
  for thickness in [wanted.thickness - reach, wanted.thickness + reach] {
    for camber in [wanted.camber - reach, wanted.camber + reach] {
      fit = Fit.of(wanted, aim_at(Shape { thickness, camber }, sampling))
      if fit.is_close() { return fit }
    }
  }

  none
}

// One search, for the section that's nearest to the target.
fn aim_at(target: Shape, sampling: Sampling) -> Section {
  best = simplex.minimize(first_guess(target), as_good_as_exact, guess => {
    tried = Section.of(circle_at(guess), sampling) else return F64.infinity()
    distance(tried.shape(), target)
  })

  Section.of(circle_at(best), sampling)
    else panic("the search starts at a section, and only improves")
}

fn distance(a: Shape, b: Shape) -> F64 { (a.thickness - b.thickness).hypot(a.camber - b.camber) }

// u swings the fatness between its bounds, so the search meets no wall there. v is the angle at
// which the center lies above w = 1.
fn circle_at(guess: Guess) -> Circle {
  fatness = least_fatness + (most_fatness - least_fatness) * guess.u.sin().powi(2)
  left = fatness / (1.0 - fatness)
  Circle { center: Complex { re: -left, im: (1.0 + left) * guess.v.tan() } }
}

// Thin-wing theory's answer, held to the circles whose outlines are sure not to hook back.
fn first_guess(wanted: Shape) -> Guess {
  Guess {
    u: (wanted.thickness / 1.3).clamp(0.0, 0.7).sqrt().asin(),
    v: (2.0 * wanted.camber).atan().clamp(-0.7, 0.7),
  }
}
