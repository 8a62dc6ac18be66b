test "an error that float arithmetic would lose is found" {
  samples = Samples.of(_ => 1.0, [-0.25, 0.5], :absolute)
  worst = Polynomial.from_floats([1.0, 0.0, 1e-30], samples).largest_error(samples)
  expect worst.input == 0.5 and worst.size.nearest() == 0.25e-30
}

test "the worst absolute and relative errors are at different inputs" {
  grid = [0.25, 1.0, 1.5]
  absolute = Samples.of(x => x * x, grid, :absolute)
  expect Polynomial.from_floats([0.0, 1.0], absolute).largest_error(absolute).input == 1.5

  relative = Samples.of(x => x * x, grid, :relative)
  worst = Polynomial.from_floats([0.0, 1.0], relative).largest_error(relative)
  expect worst.input == 0.25 and worst.size.nearest() == 3.0
}

// These numbers are so short that float arithmetic on them is exact.
test "an error agrees with float arithmetic" (digits: [i8; 4], input: i8, value: i8) {
  c = digits.map(digit => F64(digit) / 8.0)
  x = F64(input) / 16.0
  y = F64(value) / 4.0
  samples = Samples.of(_ => y, [x], :absolute)
  error = Polynomial.from_floats(c, samples).error_at(samples.all[0].point)
  expect error.nearest() == c[0] + c[1] * x + c[2] * x * x + c[3] * x * x * x - y
}

test "coefficients come back unchanged" (coefficients: [F64; 3]) {
  if not coefficients.all(c => c.is_finite()) { return }
  samples = Samples.of(x => x / 3.0, [0.1, 7.0], :absolute)
  exact = Polynomial.from_floats(coefficients, samples).coefficients(samples)
  expect exact.map(c => c.nearest()) == coefficients
}
