test "a table of levels changes midway between two lights, to the lowest level of the brighter" {
  table = Curve.new([10, 10, 13, 13, 14, 65_535, 65_535]).level_table()
  expect table.size == 131_072
  expect table.chunks_by(level => level).map(run => (run[0], run.size))
    == [(0, 23), (2, 4), (4, 65_522), (5, 65_523)]
}

test "a light that a curve can't reach gets the level at that end" {
  table = Curve.new([1000, 2000, 2000]).level_table()
  expect (table[0], table[2 * 65_535]) == (0, 1)
}
