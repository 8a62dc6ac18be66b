// Why the worst error in a Point's units, rounded up, is the one that the caller should be told.

part of worst

proof fn a_larger_size_holds_too(
  samples: Samples,
  size: Fraction,
  larger: Fraction,
  error_at: fn(Sample) -> Fraction,
) {
  require all_within(samples, size, error_at), not size.exceeds(larger)

  claim all_within(samples, larger, error_at)

  prove every sample in samples.all { error_at(sample).is_within(larger) } by {
    order_is_transitive(error_at(sample).abs(), size, larger)
  }
}

pub proof fn the_worst_is_the_callers(
  samples: Samples,
  worst: Worst,
  error: F64,
  tolerance: Tolerance,
  measured: fn(Sample) -> Fraction,
  error_at: fn(Sample) -> Fraction,
) {
  spec size = worst.size.value()

  require every sample in samples.all { measured(sample).equals(error_at(sample)) }
  require worst.is_largest(samples, measured), rounds_outward_to(size, error)

  claim is_true_error(samples, worst.input, error, error_at)
  claim (error > tolerance) == size.exceeds(exact(tolerance)) and error >= 0.0
  claim (error <= tolerance) == all_within(samples, exact(tolerance), error_at)
  claim if error.is_finite() { all_within(samples, exact(error), error_at) }

  prove every sample in samples.all { error_at(sample).is_within(size) } by {
    equals_have_one_size(measured(sample), error_at(sample), size)
  }

  float.outward_keeps_its_side(size, error, tolerance)
  if error.is_finite() {
    a_larger_size_holds_too(samples, size, exact(error), error_at)
  }

  if not error > tolerance {
    a_larger_size_holds_too(samples, size, exact(tolerance), error_at)
  }

  if samples.all.first_where(
    sample => identical(sample.input, worst.input) and measured(sample).reaches(size)
  ) is some(sample) {
    spec there = error_at(sample).abs()
    equals_have_one_size(measured(sample), error_at(sample), size)
    prove error_at(sample).is_within(size) and error_at(sample).reaches(size)
    prove size.equals(there) and size.top >= 0
    float.equals_round_alike(size, there, error)
    fraction.equals_compare_alike(size, there, exact(tolerance))
    a_larger_size_holds_too(samples, size, there, error_at)
  }
}
