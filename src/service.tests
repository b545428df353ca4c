test "the allowance is rounded down to a whole second" {
  expect allowance(99.9, 30 * 86_400) == 2592
  expect allowance(99.9, 31 * 86_400) == 2678
  expect allowance(99.999, 28 * 86_400) == 24
  expect allowance(100, 31 * 86_400) == 0
  expect allowance(0, 31 * 86_400) == 31 * 86_400
}
