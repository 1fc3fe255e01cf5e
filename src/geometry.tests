test "a place between two points is on the straight piece that joins them" {
  line = [(0, 0), (0, 4), (3, 14), (6, -6), (9, 0)].map(((x, y)) => Spot { x, y })
  expect [0, 1, 3, 4, 8].map(x => spot_at(line, x, :floor).y) == [4, 7, 14, 7, -2]
  expect [0, 1, 3, 4, 8].map(x => spot_at(line, x, :ceiling).y) == [4, 8, 14, 8, -2]
}
