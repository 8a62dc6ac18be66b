import ./samples { ErrorKind, Samples }

fn reference_of(samples: Samples) -> Reference {
  Reference(samples.all.map(sample => sample.point))
}

test "the best line for a square on 0 to 1 is x - 1/8" {
  samples = Samples.of(x => x * x, [0.0, 0.5, 1.0], :absolute)
  reference = reference_of(samples)
  expect reference.leveled().coefficients(samples).map(c => c.nearest()) == [-0.125, 1.0]
  expect reference.last_error().nearest() == -0.125
  expect reference.interpolated().coefficients(samples).map(c => c.nearest()) == [0.0, 0.0, 1.0]
}

test "the best constant for 1 and 3, by relative error, is 1.5" {
  samples = Samples.of(x => x, [1.0, 3.0], :relative)
  expect reference_of(samples).leveled().coefficients(samples).map(c => c.nearest()) == [1.5]
}

type Inputs = List<i16> where 2 <= it.size <= 8

test "the errors alternate in sign and match exactly" (inputs: Inputs, kind: ErrorKind) {
  samples = Samples.of(x => x.cos(), inputs.map(input => F64(input) / 10.0), kind)
  reference = reference_of(samples)
  leveled = reference.leveled()
  expect leveled.numerators.size == samples.all.size - 1

  var expected = reference.last_error()
  for point in reverse reference.points {
    expect leveled.error_at(point).minus(expected).numerator.is_zero()
    expect reference.interpolated().error_at(point).numerator.is_zero()
    expected = Ratio.zero().minus(expected)
  }
}

type Count = Int where 3 <= it <= 16
type Places = Int where 1 <= it <= 1074

// Every step of the search multiplies by the weights. The distance between two ordinary inputs has
// fewer than 64 digits that matter, and only the distances from the tiny one are longer.
test "the weights are no longer than the distances need" (count: Count, places: Places) {
  grid = List.filled_by(count, i => if i == 0 { F64(-1).ldexp(-places) } else { F64(i) / 10.0 })
  weights = reference_of(Samples.of(x => x, grid, :absolute)).weights
  longest = count * (count - 1) / 2 * 64 + count * places
  expect weights.all(weight => weight.magnitude.bit_length() <= longest)
}
