import ./samples { sample_section, spar }

expect chords(180, 120, 3) == [180, 150, 120]
expect chords(100, 100, 2) == [100, 100]
expect chords(100, 200, 4) == [100, 133.333, 166.667, 200]
expect chords(100, 150.001, 3) == [100, 125.001, 150.001]
expect chords(150.001, 100, 3) == [150.001, 125.001, 100]
expect mean_chord(100, 150.001) == 125.001 and mean_chord(150.001, 100) == 125.001

test "the first rib that doesn't fit is the one that's named" {
  wood = Wood { spars: [spar("top,30,5,12")] }
  expect cut_all(sample_section(), [200, 150], wood).size == 2
  expect cut_all(sample_section(), [200, 100, 50], wood) fails Misfit { number: 2, .. }
  expect cut_all(sample_section(), [50, 100, 200], wood) fails Misfit { number: 1, .. }
}
