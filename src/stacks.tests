import ./geometry { highest, lowest }
import ./rib { Chord, Rib }
import ./samples { sample_section, section_at }
import ./section { Section }
import ./wood { Wood }

// It's about 92% thick, so that a rib can be too tall for a sheet without being too long.
fn round_section() -> Section { section_at(-5.0, 0.0) }

fn stacks_of(section: Section, chords: [Chord]) -> List<Stack> {
  stack_up(chords.map(chord => CutRib.of(Rib.of(section, chord), Wood {})))
}

// Each stack's ribs, rows and columns.
fn summary(section: Section, chords: [Chord]) -> List<(Int, Int, Int)> {
  stacks_of(section, chords).map(stack => {
    layout = stack.lay_out()
    (stack.ribs.size, layout.bottoms.size, layout.lefts.size)
  })
}

test "ribs share a sheet, as many as fit" {
  expect summary(sample_section(), [225, 210, 195, 180, 165, 150, 135]) == [(4, 1, 1), (3, 1, 1)]
  expect summary(sample_section(), List.filled(50, 1)) == [(24, 1, 1), (24, 1, 1), (2, 1, 1)]
}

test "they share joined sheets too, and short ones get no more than they need" {
  expect summary(sample_section(), [300, 260, 220, 180, 140, 100]) == [(4, 1, 2), (2, 1, 1)]
  expect summary(sample_section(), [100, 140, 180, 220, 260, 300]) == [(5, 1, 2), (1, 1, 2)]
  expect summary(sample_section(), [600, 600]) == [(1, 1, 3), (1, 1, 3)]
}

test "a tall rib's rows are shared with the ribs before and after it" {
  expect summary(round_section(), [200, 80, 80]) == [(2, 2, 1), (1, 1, 1)]
  expect summary(round_section(), [40, 200, 40, 40]) == [(3, 2, 1), (1, 1, 1)]
}

type SetChord = Chord where it <= 400
type SomeChords = List<SetChord> where it.size <= 12

test "ribs lie in order, 5 to 12 mm apart, and one that could be on one sheet is" (
  is_round: Bool,
  chords: SomeChords,
) {
  stacks = stacks_of(if is_round { round_section() } else { sample_section() }, chords.map(c => c))
  all = stacks.flat_map(stack => stack.ribs)
  expect all.map(stacked => stacked.cut.whole.chord.units) == chords.map(chord => chord.units)
  for at, stacked in all { expect stacked.number == at + 1 }

  for stack in stacks {
    layout = stack.lay_out()
    var above: Int? = none
    for StackedRib { cut, level, .. } in stack.ribs {
      low = level + lowest(cut.outline)
      high = level + highest(cut.outline)
      if above is some(last_low) { expect 5_000 <= last_low - high <= 12_000 }
      above = low

      length = cut.whole.chord.units
      if length > 235_000 or high - low > 145_000 { continue }
      expect layout.lefts.any(left => left + 5_000 <= 0 and length <= left + 240_000)
      expect layout.bottoms.any(bottom => bottom + 5_000 <= low and high <= bottom + 150_000)
    }
  }
}
