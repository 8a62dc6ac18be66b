// The samples are of x^2 at 0, 1, 2 and 3.
fn is_level_at(coefficients: [F64], positions: [Size], level: F64) -> Bool {
  samples = Samples.of(x => x * x, [0.0, 1.0, 2.0, 3.0], :absolute)
  is_level(
    Polynomial.from_floats(coefficients, samples),
    samples,
    positions,
    Ratio.from_float(level),
  )
}

test "errors that alternate and match are level, and so are errors of 0" {
  expect is_level_at([-0.5, 2.0], [0, 1, 2], 0.5)
  expect is_level_at([0.0, 0.0, 1.0], [0, 1, 2, 3], 0.0)
}

test "errors of another size, or two of one sign together, aren't level" {
  expect not is_level_at([-0.5, 2.0], [0, 1, 2], each(0.0, 0.25, 0.75))
  expect not is_level_at([-0.5, 2.0], [0, 1, 3], 0.5)
  expect not is_level_at([-1.0, 3.0], [0, 1, 2], 1.0)
}
