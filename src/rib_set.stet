// A wing's ribs, which are numbered from 1. They all have the same section and take the same wood.
import ./cutting { CutRib, Shortage }
import ./rib { Chord, Rib }
import ./section { Section }
import ./units { Millimeters }
import ./wood { Wood }

pub type RibCount = Int where 2 <= it <= 50, "has to be from 2 to 50"

pub fn chords(root: Chord, tip: Chord, count: RibCount) -> List<Chord> {
  claim result.size == count and result[0] == root and result[count - 1] == tip
  claim every at, chord in result {
    is_rounded(chord, root.units * (count - 1) + (tip.units - root.units) * at, count - 1)
  }

  List.filled_by(count, at => chord_between(root, tip, at, count - 1))
}

pub fn mean_chord(root: Chord, tip: Chord) -> Chord {
  claim is_rounded(result, root.units + tip.units, 2)

  chord_between(root, tip, 1, 2)
}

// The chord is that fraction, in micrometers, rounded to the nearest with halves up.
spec fn is_rounded(chord: Chord, numerator: Int, denominator: Int) -> Bool {
  -denominator < 2 * (chord.units * denominator - numerator) <= denominator
}

// The chord after some of the even steps from root to tip. It's the chord that's rounded, and not
// the step, so a half goes up whichever way the wing tapers.
fn chord_between(root: Chord, tip: Chord, step: Int, steps: Int) -> Chord {
  require 0 <= step <= steps and 1 <= steps < 50

  claim is_rounded(result, root.units * steps + (tip.units - root.units) * step, steps)

  weighted = root.units * (steps - step) + tip.units * step
  Millimeters.units((2 * weighted + steps) / (2 * steps))
}

// The first rib that would have too little wood.
pub data Misfit { number: Int, chord: Chord, shortage: Shortage }

pub fn cut_all(section: Section, rib_chords: [Chord], wood: Wood) -> List<CutRib> {
  claim if succeeds {
    result.size == rib_chords.size and every at, cut in result {
      cut.whole == Rib.of(section, rib_chords[at])
        and cut.whole.chord == rib_chords[at]
        and cut.wood == wood
    }
  }

  // The rib that's named is really short of wood.
  claim if fails misfit {
    rib_chords.get(misfit.number - 1) == misfit.chord
      and cutting.lacks_wood(Rib.of(section, misfit.chord), wood, misfit.shortage)
  }

  var ribs = List<CutRib>()
  for at, chord in rib_chords {
    cut = CutRib.of(Rib.of(section, chord), wood) catch shortage {
      fail Misfit { number: at + 1, chord, shortage }
    }

    ribs.push(cut)
  }

  ribs
}
