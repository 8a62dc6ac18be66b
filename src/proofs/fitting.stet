// Carries what's known in a Point's units over to the caller's.

part of fitting

proof fn a_larger_size_holds_too(
  coefficients: [Fraction],
  samples: Samples,
  size: Fraction,
  larger: Fraction,
) {
  require all_within(coefficients, samples, size), not size.exceeds(larger)

  claim all_within(coefficients, samples, larger)

  prove every sample in samples.all {
    error_of(coefficients, sample, samples.kind).is_within(larger)
  } by {
    order_is_transitive(error_of(coefficients, sample, samples.kind).abs(), size, larger)
  }
}

proof fn the_worst_is_the_callers(
  polynomial: Polynomial,
  floats: [F64],
  samples: Samples,
  worst: Worst,
  error: F64,
  limit: Limit,
) {
  spec coefficients = exact_all(floats)
  spec size = worst.size.value()

  require polynomial.value().stands_for(coefficients, samples)
  require polynomial.has_largest_error(samples, worst), rounds_outward_to(size, error)

  claim is_true_error(coefficients, samples, worst.input, error)
  claim (error > limit) == size.exceeds(exact(limit))
  claim error > limit
    or error <= limit
      and all_within(coefficients, samples, exact(error))
      and all_within(coefficients, samples, exact(limit))

  prove every sample in samples.all {
    error_of(coefficients, sample, samples.kind).is_within(size)
  } by {
    has_the_same_error(polynomial.value(), coefficients, samples, sample)
    equals_have_one_size(
      polynomial.true_error(sample.point),
      error_of(coefficients, sample, samples.kind),
      size,
    )
  }

  if samples.all.first_where(
    sample => identical(sample.input, worst.input)
      and polynomial.true_error(sample.point).reaches(size)
  ) is some(sample) {
    spec there = error_of(coefficients, sample, samples.kind)
    has_the_same_error(polynomial.value(), coefficients, samples, sample)
    equals_have_one_size(polynomial.true_error(sample.point), there, size)
    prove size.equals(there.abs())
    equals_have_one_size(size, there.abs(), size)
    float.equals_round_alike(size, there.abs(), error)
    a_larger_size_holds_too(coefficients, samples, size, there.abs())
  }

  float.outward_keeps_its_side(size, error, limit)
  if not error > limit {
    a_larger_size_holds_too(coefficients, samples, size, exact(error))
    a_larger_size_holds_too(coefficients, samples, size, exact(limit))
  }
}

proof fn a_rounded_level_is_unbeatable(
  samples: Samples,
  positions: [Size],
  degree: Int,
  level: Fraction,
  error: F64,
) {
  require is_lower_bound(samples, positions, degree, level), rounds_inward_to(level, error)

  claim is_unbeatable(samples, degree, error)

  float.inward_keeps_its_side(level, error, 0.0)
  prove every other: Fraction {
    if other.reaches(level) { other.reaches(exact(error)) }
  } by {
    order_is_transitive(exact(error), level, other.abs())
  }
}

proof fn a_high_level_is_evidence(
  samples: Samples,
  positions: [Size],
  level: Fraction,
  evidence: RuledOut,
  limit: Limit,
) {
  require is_lower_bound(samples, positions, evidence.degree, level)
  require level.exceeds(exact(limit)), rounds_inward_to(level, evidence.error)
  require samples.has_rising(evidence.inputs),
    evidence.inputs.size == positions.size == evidence.degree + 2
  require every i, position in positions {
    position < samples.all.size and identical(evidence.inputs[i], samples.all[position].input)
  }

  claim is_evidence(evidence, samples, limit)
  claim is_out_of_reach(samples, evidence.degree, limit)
  claim is_unbeatable(samples, evidence.degree, evidence.error)

  float.inward_keeps_its_side(level, evidence.error, limit)
  prove every other: Fraction {
    if other.reaches(level) {
      other.reaches(exact(evidence.error)) and not other.is_within(exact(limit))
    }
  } by {
    order_is_transitive(exact(evidence.error), level, other.abs())
    order_is_transitive(exact(limit), level, other.abs())
  }
}

proof fn the_peaks_are_true(fit: Fit, samples: Samples, best: Best, unrounded: Rival) {
  spec level = best.least_error.value()

  require is_reference(best.positions, samples, fit.degree), is_rounded_from(fit, unrounded, level)
  require best.polynomial.value().stands_for(unrounded.coefficients, samples)
  require fraction.alternate(peaks.errors_at(best.polynomial, samples, best.positions), level)
  require peaks.are_at(fit.peaks, samples, best.positions)
  require peaks.are_measured(fit.peaks, exact_all(fit.coefficients), samples)

  claim has_true_peaks(fit, samples)

  peaks.level_in_the_callers_units(
    fit.peaks, best.polynomial, unrounded.coefficients, samples, best.positions, level,
  )
  if fit.peaks.size == fit.degree + 1 {
    prove every i, sample in samples.all { identical(fit.peaks[i].input, sample.input) }
  }
}
