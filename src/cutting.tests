import ./rib { Chord }
import ./samples { sample_rib }
import ./wood { WoodSize }

test "with no wood, a rib is whole, however small it is" (chord: Chord) {
  whole = sample_rib(chord)
  cut = CutRib.of(whole, Wood {})
  expect cut.outline() == whole.upper + whole.lower.reversed()[1..]
  expect cut.offcuts().is_empty() and cut.nose_height() == 0 and cut.tail_height() == 0
}

test "each end is cut square, at its strip's size" {
  cut = CutRib.of(sample_rib(225), Wood { leading_edge: 6, trailing_edge: 24 })
  outline = cut.outline()
  expect outline.first() == outline.last()
  expect outline.all(spot => 6_000 <= spot.x <= 201_000)

  [nose_top, nose_bottom, _] = outline.filter(spot => spot.x == 6_000) else panic("it's closed")
  [tail_top, tail_bottom] = outline.filter(spot => spot.x == 201_000) else panic("it's square")
  expect cut.nose_height() == nose_top.y - nose_bottom.y and 12_950 < cut.nose_height() < 13_050
  expect cut.tail_height() == tail_top.y - tail_bottom.y and 2_750 < cut.tail_height() < 2_850
  expect cut.offcuts().map(line => (line[0], line[line.size - 1]))
    == [(nose_top, nose_bottom), (tail_top, tail_bottom)]
}

// Twice the area inside a line that's closed by a straight piece, whichever way round it goes.
fn doubled_area(line: [Spot]) -> Int {
  var total = 0
  for at, from in line {
    to = line[(at + 1) % line.size]
    total += from.x * to.y - to.x * from.y
  }

  total.abs()
}

test "a rib and its offcuts add up to the whole rib" (
  chord: Chord,
  leading_edge: WoodSize?,
  trailing_edge: WoodSize?,
) {
  whole = sample_rib(chord)
  cut = CutRib.of(whole, Wood { leading_edge, trailing_edge }) catch _ {
    expect chord.units - (leading_edge?.units else 0) - (trailing_edge?.units else 0) < 1_000
    return
  }

  // Each of the four new corners is up to half a micrometer off a piece under 1% of the chord long.
  parts = doubled_area(cut.outline()) + cut.offcuts().sum(line => doubled_area(line))
  expect (parts - doubled_area(whole.upper + whole.lower.reversed())).abs() <= chord.units / 50
}

test "exactly 1 mm between the ends is enough" {
  expect CutRib.of(sample_rib(50), Wood { leading_edge: 20, trailing_edge: 29 }).offcuts().size == 2
  expect CutRib.of(sample_rib(50), Wood {
    leading_edge: 20,
    trailing_edge: 29.001,
  }) fails :between_ends

  expect CutRib.of(sample_rib(1), Wood { leading_edge: 0.001 }) fails :between_ends
  expect CutRib.of(sample_rib(50), Wood { trailing_edge: 100 }) fails :between_ends
}
