test "each pattern is a sound cell" {
  expect [stripe(), pentile(), delta()].map(cell => cell.dots.size) == [3, 8, 6]
}
