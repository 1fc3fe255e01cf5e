// A wing's ribs, which are numbered from 1. They all have the same section and take the same wood.
import ./cutting { CutRib, Shortage }
import ./rib { Chord, Rib }
import ./section { Section }
import ./wood { Wood }

// The first rib that would have too little wood.
pub data Misfit { number: Int, chord: Chord, shortage: Shortage }

pub fn cut_all(section: Section, chords: [Chord], wood: Wood) -> List<CutRib> {
  var ribs = List<CutRib>()
  for at, chord in chords {
    cut = CutRib.of(Rib.of(section, chord), wood) catch shortage {
      fail Misfit { number: at + 1, chord, shortage }
    }

    ribs.push(cut)
  }

  ribs
}
