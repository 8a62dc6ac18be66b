// Carries what's known about the samples over to the grid that they came from.

part of minimax

proof fn within_on_the_grid(
  target: Target,
  function: fn(F64) -> F64,
  grid: [F64],
  samples: Samples,
  coefficients: [Fraction],
  size: Fraction,
) {
  require samples.kind == target.kind(), samples.are_from(function, grid)
  require all_within(coefficients, samples, size)

  claim target.stays_within(coefficients, size, function, grid)

  prove every x in grid { target.error_of(coefficients, function, x).is_within(size) } by {
    if samples.all.first_where(sample => sample.input == x and sample.value == function(x))
        is some(sample) {
      prove exact(sample.input) == exact(x) and exact(sample.value) == exact(function(x))
    }
  }
}

proof fn errors_are_the_grids(
  target: Target,
  function: fn(F64) -> F64,
  grid: [F64],
  samples: Samples,
  found: Fit,
) {
  require samples.kind == target.kind(), samples.are_from(function, grid)
  require fitting.has_true_error(found, samples),
    fitting.meets_target(found, samples, target.size())

  spec coefficients = exact_all(found.coefficients)

  claim target.has_true_error(found, function, grid)
  claim target.stays_within(coefficients, exact(found.error), function, grid)
  claim target.stays_within(coefficients, exact(target.size()), function, grid)

  spec largest = target.error_of(coefficients, function, found.worst_input).abs()
  prove is_in(grid, found.worst_input)
  prove rounds_outward_to(largest, found.error) and all_within(coefficients, samples, largest)
  within_on_the_grid(target, function, grid, samples, coefficients, largest)
}

// Each sample's error is that of an input of the grid.
proof fn samples_are_on_the_grid(
  target: Target,
  function: fn(F64) -> F64,
  grid: [F64],
  samples: Samples,
  rival: Rival,
) {
  require samples.kind == target.kind(), samples.are_from(function, grid)

  claim every sample in samples.all {
    is_in(grid, sample.input)
      and error_of(rival.coefficients, sample, samples.kind)
        == target.error_of(rival.coefficients, function, sample.input)
  }
}

proof fn evidence_on_the_grid(
  target: Target,
  function: fn(F64) -> F64,
  grid: [F64],
  samples: Samples,
  evidence: RuledOut,
) {
  require samples.kind == target.kind(), samples.are_from(function, grid)
  require is_evidence(evidence, samples, target.size())

  claim target.is_ruled_out_by(evidence, function, grid)

  prove every rival: Rival {
    if rival.coefficients.size <= evidence.degree + 1 {
      any x in evidence.inputs {
        error = target.error_of(rival.coefficients, function, x)
        error.reaches(exact(evidence.error)) and not error.is_within(exact(target.size()))
      }
    }
  }
}

proof fn bounds_are_the_grids(
  target: Target,
  function: fn(F64) -> F64,
  grid: [F64],
  samples: Samples,
) {
  require samples.kind == target.kind(), samples.are_from(function, grid)

  claim every degree: Int {
    if is_out_of_reach(samples, degree, target.size()) {
      target.is_out_of_reach(degree, function, grid)
    }
  }

  claim every degree: Int, size: F64 {
    if is_unbeatable(samples, degree, size) { target.is_unbeatable(degree, size, function, grid) }
  }

  claim every evidence: RuledOut {
    if is_evidence(evidence, samples, target.size()) {
      target.is_ruled_out_by(evidence, function, grid)
    }
  } by {
    evidence_on_the_grid(target, function, grid, samples, evidence)
  }
}

proof fn peak_errors_are_the_grids(
  target: Target,
  function: fn(F64) -> F64,
  grid: [F64],
  samples: Samples,
  all: [Peak],
  rival: Rival,
) {
  require samples.kind == target.kind(), samples.are_from(function, grid)
  require samples.has_rising(all.map(peak => peak.input))

  claim every peak in all {
    is_in(grid, peak.input)
      and error_of(rival.coefficients, samples.at(peak.input), samples.kind)
        == target.error_of(rival.coefficients, function, peak.input)
  }

  samples_are_on_the_grid(target, function, grid, samples, rival)
}

proof fn peaks_are_the_grids(
  target: Target,
  function: fn(F64) -> F64,
  grid: [F64],
  samples: Samples,
  found: Fit,
) {
  require samples.kind == target.kind(), samples.are_from(function, grid)
  require fitting.has_true_peaks(found, samples)

  claim target.has_true_peaks(found, function, grid)

  peak_errors_are_the_grids(target, function, grid, samples, found.peaks, Rival {
    coefficients: exact_all(found.coefficients),
  })

  prove every best: Rival, level: Fraction {
    if peaks.are_level(found.peaks, best.coefficients, samples, level) {
      target.alternates_at(found.peaks, best, level, function)
    }
  } by {
    peak_errors_are_the_grids(target, function, grid, samples, found.peaks, best)
    prove found.peaks.map(peak => error_of(best.coefficients, samples.at(peak.input), samples.kind))
      == found.peaks.map(peak => target.error_of(best.coefficients, function, peak.input))
  }
}

proof fn attempt_on_the_grid(
  target: Target,
  function: fn(F64) -> F64,
  grid: [F64],
  samples: Samples,
  attempt: Attempt,
  miss: Miss,
) {
  require samples.kind == target.kind(), samples.are_from(function, grid)
  require attempt.shows(miss, samples, target.size())

  claim target.is_missed_by(attempt, miss, function, grid)

  spec best = attempt.unrounded
  peak_errors_are_the_grids(target, function, grid, samples, attempt.peaks, best)
  prove attempt.peaks.map(peak => error_of(best.coefficients, samples.at(peak.input), samples.kind))
    == attempt.peaks.map(peak => target.error_of(best.coefficients, function, peak.input))
  prove is_reference(attempt.peaks, miss.degree, grid)

  if attempt.is_finite() {
    spec coefficients = exact_all(attempt.floats)
    spec largest = target.error_of(coefficients, function, attempt.worst_input).abs()
    prove is_in(grid, attempt.worst_input)
    prove rounds_outward_to(largest, miss.error) and all_within(coefficients, samples, largest)
    within_on_the_grid(target, function, grid, samples, coefficients, largest)
  }
}

proof fn misses_are_the_grids(
  target: Target,
  function: fn(F64) -> F64,
  grid: [F64],
  samples: Samples,
) {
  require samples.kind == target.kind(), samples.are_from(function, grid)

  claim every miss: Miss {
    if fitting.is_lost_in_rounding(miss, samples, target.size()) {
      target.is_lost_in_rounding(miss, function, grid)
    }
  }

  prove every miss: Miss, attempt: Attempt {
    if attempt.shows(miss, samples, target.size()) {
      target.is_missed_by(attempt, miss, function, grid)
    }
  } by {
    attempt_on_the_grid(target, function, grid, samples, attempt, miss)
  }
}

proof fn fixed_errors_are_the_grids(
  target: Target,
  function: fn(F64) -> F64,
  grid: [F64],
  samples: Samples,
  fixed: IntegerVersion,
) {
  spec words = fixed.coefficients

  require samples.kind == target.kind(), samples.are_from(function, grid)
  require integer_version.has_true_error(fixed, samples, target.size())
  require every sample in samples.all { runs_at(fixed.format, words, sample.input) }

  claim target.has_true_fixed_error(fixed, function, grid)
  claim every x in grid { runs_at(fixed.format, words, x) }

  prove every sample in samples.all {
    is_in(grid, sample.input)
      and integer_version.true_error(sample, words, fixed.format, samples)
        == target.fixed_error(fixed, function, sample.input)
  }

  prove every x in grid {
    runs_at(fixed.format, words, x) and any sample in samples.all {
      integer_version.true_error(sample, words, fixed.format, samples)
        == target.fixed_error(fixed, function, x)
    }
  } by {
    if samples.all.first_where(sample => sample.input == x and sample.value == function(x))
        is some(sample) {
      prove float.steps(sample.input) == float.steps(x)
        and exact(sample.value) == exact(function(x))
      prove output_at(fixed.format, words, sample.input) == output_at(fixed.format, words, x)
    }
  }
}
