// Carries what's known in a Point's units over to the caller's.

part of fitting

proof fn the_error_is_true(
  polynomial: Polynomial,
  floats: [F64],
  samples: Samples,
  largest: Worst,
  error: F64,
  tolerance: Tolerance,
) {
  spec coefficients = exact_all(floats)
  spec size = largest.size.value()

  require polynomial.value().stands_for(coefficients, samples), rounds_outward_to(size, error)
  require largest.is_largest(samples, sample => polynomial.true_error(sample.point))

  claim is_true_error(coefficients, samples, largest.input, error)
  claim (error > tolerance) == size.exceeds(exact(tolerance))
  claim error > tolerance
    or error <= tolerance
      and all_within(coefficients, samples, exact(error))
      and all_within(coefficients, samples, exact(tolerance))

  prove every sample in samples.all {
    polynomial.true_error(sample.point).equals(error_of(coefficients, sample, samples.kind))
  } by {
    has_the_same_error(polynomial.value(), coefficients, samples, sample)
  }

  worst.the_worst_is_the_callers(
    samples,
    largest,
    error,
    tolerance,
    sample => polynomial.true_error(sample.point),
    sample => error_of(coefficients, sample, samples.kind),
  )
}

proof fn the_peaks_are_true(fit: Fit, samples: Samples, best: Best, unrounded: Rival) {
  spec level = best.least_error.value()

  require is_reference(best.positions, fit.degree, 0, samples.all.size),
    is_rounded_from(fit, unrounded, level)
  require best.polynomial.value().stands_for(unrounded.coefficients, samples)
  require fraction.alternate(peaks.errors_at(best.polynomial, samples, best.positions), level)
  require peaks.are_at(fit.peaks, samples, best.positions)
  require peaks.are_measured(fit.peaks, exact_all(fit.coefficients), samples)

  claim has_true_peaks(fit, samples)

  peaks.level_in_the_callers_units(
    fit.peaks, best.polynomial, unrounded.coefficients, samples, best.positions, level,
  )
  if fit.peaks.size == fit.degree + 1 {
    prove every i, sample in samples.all { identical(fit.peaks[i].input, sample.input) }
  }
}

proof fn the_miss_is_true(
  miss: Miss,
  samples: Samples,
  tolerance: F64,
  best: Best,
  unrounded: Rival,
  floats: [F64],
  worst_input: F64,
) {
  spec level = best.least_error.value()

  require is_reference(best.positions, miss.degree, 0, samples.all.size)
  require are_rising_positions(best.positions, samples)
  require best.polynomial.value().stands_for(unrounded.coefficients, samples)
  require fraction.alternate(peaks.errors_at(best.polynomial, samples, best.positions), level)
  require not level.exceeds(exact(tolerance)),
    unrounded.coefficients.size == floats.size == miss.degree + 1
  require every k, c in floats { rounds_to(unrounded.coefficients[k], c) }
  require if (every c in floats { c.is_finite() }) {
    is_true_error(exact_all(floats), samples, worst_input, miss.error)
  } else {
    miss.error == F64.infinity()
  }

  claim is_lost_in_rounding(miss, samples, tolerance)

  spec all = best.positions.map(position => Peak { input: samples.all[position].input, error: 0.0 })
  peaks.level_in_the_callers_units(
    all, best.polynomial, unrounded.coefficients, samples, best.positions, level,
  )
  if all.size == miss.degree + 1 {
    prove every i, sample in samples.all { identical(all[i].input, sample.input) }
  }

  prove Attempt { peaks: all, level, unrounded, floats, worst_input }.shows(
    miss, samples, tolerance,
  )
}
