test apportion {
  [5]             => [128]
  [1, 1, 4, 1, 1] => [16, 16, 64, 16, 16]
  [1, 2]          => [43, 85]
  [1, 1, 1]       => [43, 42, 43]
  [0, 7, 0]       => [0, 128, 0]
}

test "more areas than there are units of weight get an even spread" {
  weights = apportion(List.filled(256, u32(9)))
  expect weights.chunks(2).all(pair => pair.sum() == 1)
}

test "a portion with no weight isn't a tap" {
  portions = [Portion { dx: -1, dy: 0, area: 1 }, Portion { dx: 0, dy: 2, area: 1000 }]
  expect Kernel.new(portions).taps == [Tap { dx: 0, dy: 2, weight: 128 }]
}
