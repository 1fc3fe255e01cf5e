// Values that several modules' tests start from.
import ./complex { Complex }
import ./joukowski { Circle }
import ./rib { Chord, Rib }
import ./section { Section }
import ./wood { Spar }

// It's about 12% thick, with 4% of camber.
pub fn sample_section() -> Section {
  Section.of(Circle { center: Complex { re: -0.10146, im: 0.08964 } })
    else panic("this circle gives a wing")
}

pub fn sample_rib(chord: Chord) -> Rib { Rib.of(sample_section(), chord) }

pub fn spar(text: Str) -> Spar { Spar.read(text) else panic("that isn't a spar") }
