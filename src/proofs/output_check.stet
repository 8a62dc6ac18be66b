// Why only the nearest output word has to be tried.

part of output_check

spec fn is_no_further(word: Int, other: Int, number: Fraction) -> Bool {
  (word * number.bottom - number.top).abs() <= (other * number.bottom - number.top).abs()
}

proof fn no_further_word_does_better(
  nearest: Int,
  other: Int,
  sample: Sample,
  samples: Samples,
  format: Format,
  size: Fraction,
) {
  spec number = Fraction {
    top: sample.point.y.value() * power(2, format.fraction_bits),
    bottom: power(2, samples.value_places),
  }

  require sample.is_exact(samples.kind, samples.input_places, samples.value_places)
  require is_no_further(nearest, other, number)

  require true_error(other, sample, samples, format).is_within(size)

  claim true_error(nearest, sample, samples, format).is_within(size)

  spec near = samples.in_point_units(number_of(format, nearest))
  spec far = samples.in_point_units(number_of(format, other))
  errors_agree(samples, sample, number_of(format, nearest), near)
  errors_agree(samples, sample, number_of(format, other), far)
  equals_have_one_size(
    sample.point.true_error(near),
    true_error(nearest, sample, samples, format),
    size,
  )
  equals_have_one_size(
    sample.point.true_error(far),
    true_error(other, sample, samples, format),
    size,
  )
  mul_monotonic(
    sample.point.true_error(near).abs().top,
    sample.point.true_error(far).abs().top,
    size.bottom,
  )
}

// If any allowed word is within the tolerance, the nearest is once it's held.
proof fn the_nearest_decides(
  nearest: Int,
  sample: Sample,
  samples: Samples,
  format: Format,
  tolerance: F64,
  allowed: OutputLimits,
  error: Fraction,
) {
  spec held = allowed.held(nearest)
  spec number = Fraction {
    top: sample.point.y.value() * power(2, format.fraction_bits),
    bottom: power(2, samples.value_places),
  }

  require sample.is_exact(samples.kind, samples.input_places, samples.value_places)
  require is_nearest_word(nearest, number, format), allowed.fit(format)
  require error.equals(true_error(held, sample, samples, format))

  claim has_an_output(sample, samples, format, tolerance, allowed)
    == error.is_within(exact(tolerance))

  equals_have_one_size(error, true_error(held, sample, samples, format), exact(tolerance))
  prove every other: Int {
    if allowed.allow(other)
        and true_error(other, sample, samples, format).is_within(exact(tolerance)) {
      error.is_within(exact(tolerance))
    }
  } by {
    no_further_word_does_better(held, other, sample, samples, format, exact(tolerance))
  }
}
