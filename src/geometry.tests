test "a place between two points is on the straight piece that joins them" {
  line = [(0, 0), (0, 4), (3, 14), (6, -6), (9, 0)].map(((x, y)) => Spot { x, y })
  expect [0, 1, 3, 4, 8].map(x => spot_at(line, x, :floor).y) == [4, 7, 14, 7, -2]
  expect [0, 1, 3, 4, 8].map(x => spot_at(line, x, :ceiling).y) == [4, 8, 14, 8, -2]
}

const square = Area { left: 0, right: 10, low: 0, high: 10 }

expect square.distance_to([Spot { x: -5, y: 5 }, Spot { x: 20, y: 6 }], 9) == 0.0
expect square.distance_to([Spot { x: -5, y: 13 }, Spot { x: 20, y: 13 }], 9) == 3.0
expect square.distance_to([Spot { x: 13, y: 14 }, Spot { x: 20, y: 20 }], 9) == 5.0
expect square.distance_to([Spot { x: 13, y: 14 }, Spot { x: 20, y: 20 }], 4) is none

test "an area is clear of a line up to its distance, and no farther" {
  line = [Spot { x: 11, y: 11 }, Spot { x: 20, y: 20 }]
  expect square.is_clear_of(line, each(0.0, 0.5, 1.4, F64(2).sqrt()))
  expect not square.is_clear_of(line, each(1.5, 2.0, 100.0))
}
