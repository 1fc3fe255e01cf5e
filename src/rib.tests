import ./samples { section_at }

test "a rib is as long as its chord" (chord: Chord) {
  rib = Rib.of(section_at(-0.1, 0.1), chord)
  along = (rib.upper + rib.lower).map(spot => spot.x)
  expect along.min() == 0
  expect along.max() == chord.units
}

test "a symmetric rib is as thick as its section says" {
  section = section_at(-0.1, 0.0)
  top = Rib.of(section, 200).upper.map(spot => spot.y).max() else panic("a rib has points")
  expect F64(2 * top).is_near(200_000.0 * section.shape().thickness, 1.0)
}

expect enlarged(Point { x: 0.25, y: -0.1 }, 180.975) == Spot { x: 45_244, y: -18_098 }

test "a point that's rounded apart goes to the micrometer on its own side" {
  point = Point { x: 0.2504, y: 0.1004 }
  expect enlarged(point, 1, outward_lean(:top, :front, bow: :top)) == Spot { x: 250, y: 101 }
  expect enlarged(point, 1, outward_lean(:bottom, :front, bow: :top)) == Spot { x: 251, y: 100 }
}
