test "the largest error is found by size, and a tie goes to the first input" {
  var worst = Worst(-4.0)
  for input in [-4.0, -3.0, 1.0, 3.0] { worst.include(input, Ratio.from_float(input % 4.0)) }
  expect worst.input == -3.0 and worst.size.nearest() == 3.0
}
