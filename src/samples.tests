// Values that several modules' tests start from.
import ./complex { Complex }
import ./joukowski { Circle }
import ./rib { Chord, Rib }
import ./search { Fit }
import ./section { Section, Shape }
import ./wood { Spar }

// Its center is 10 to that power left of the origin. `bearing` is the angle, in radians, at which
// the center lies above w = 1. Each test has its own range of both.
pub fn circle_of(power: F64, bearing: F64) -> Circle {
  left = F64(10).pow(power)
  Circle { center: Complex { re: -left, im: (1.0 + left) * bearing.tan() } }
}

// Takes the center of its circle.
pub fn section_at(re: F64, im: F64) -> Section {
  Section.of(Circle { center: Complex { re, im } }) else panic("this circle gives a wing")
}

// It's about 12% thick, with 4% of camber.
pub fn sample_section() -> Section { section_at(-0.10146, 0.08964) }

// What the search finds for that shape.
pub fn usual_fit() -> Fit { search.nearest(Shape { thickness: 0.12, camber: 0.04 }) }

pub fn sample_rib(chord: Chord) -> Rib { Rib.of(sample_section(), chord) }

pub fn spar(text: Str) -> Spar { Spar.read(text) else panic("that isn't a spar") }
