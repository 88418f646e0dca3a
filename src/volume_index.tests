expect compute(300, 2_500) == 120
expect compute(0, 2_500) == 0
expect compute(300, 0) is none
expect compute(0, 0) is none
expect compute(1_000, 0.01) == 100_000_000

test "a half goes up, whether the number below is even or odd" {
  expect compute(241, 2_000) == 121
  expect compute(243, 2_000) == 122
  expect compute(240.99, 2_000) == 120
}
