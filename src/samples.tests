test "a grid is sorted, and its repeats are dropped" {
  samples = Samples.of(x => x * x, [2.0, 0.0, -0.5, 2.0, -0.0], :absolute)
  expect samples.all.map(sample => sample.input) == [-0.5, 0.0, 2.0]
  expect samples.all.map(sample => "{sample.point.x} {sample.point.y}") == ["-1 1", "0 0", "4 16"]
}

fn refusal_of(function: fn(F64) -> F64, grid: [F64], kind: ErrorKind) -> Refusal? {
  _ = Samples.of(function, grid, kind) catch reason { return reason }
  none
}

test "a grid on which no error can be measured is refused" {
  expect Samples.of(x => x, [], :absolute) fails :empty_grid
  expect Samples.of(x => x, [1.0, F64.nan()], :absolute) fails :input_not_finite(_)
  expect Samples.of(_ => 1.0, [F64.infinity()], :absolute) fails :input_not_finite(_)
  expect refusal_of(x => x.ln(), [1.0, 0.0], :absolute) == :value_not_finite(0.0)
  expect refusal_of(x => x.sqrt(), [-1.0], :absolute) == :value_not_finite(-1.0)
  expect refusal_of(x => x - 1.0, [0.0, 1.0], :relative) == :relative_to_zero(1.0)
  expect refusal_of(x => F64(1).copysign(x), [0.0, -0.0], :absolute) == :two_values(0.0)
}

fn error_of(estimate: F64, value: F64, kind: ErrorKind) -> F64 {
  samples = Samples.of(_ => value, [0.0], kind)
  samples.all[0].point.error_of(samples.to_point_units(Ratio.from_float(estimate))).nearest()
}

test "an error is positive when the estimate is too high, whatever the value's sign" {
  expect error_of(0.75, 0.5, :absolute) == 0.25
  expect error_of(0.75, 0.5, :relative) == 0.5
  expect error_of(-0.75, -0.5, :absolute) == -0.25
  expect error_of(-0.75, -0.5, :relative) == -0.5
}
