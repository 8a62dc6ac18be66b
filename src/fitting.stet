// Rounds the lowest-degree polynomial that can meet the target to floats, and measures it.

part proofs/fitting

import ./climb { Best, is_reference }
import ./evidence {
  RuledOut, a_rounded_level_is_unbeatable, all_within, are_ruled_out, is_lower_bound,
  is_out_of_reach, is_unbeatable,
}
import ./float { exact, exact_all, rounds_inward_to, rounds_outward_to, rounds_to }
import ./fraction { Fraction }
import ./peaks { Peak }
import ./polynomial { Polynomial, Rival, error_of, has_the_same_error }
import ./ratio { Ratio }
import ./refusal { Miss, Refusal }
import ./samples { Samples, Tolerance }
import ./view { View }
import ./worst { Worst }

// The lowest-degree polynomial that meets a target. Its errors are of the target's kind.
pub data Fit {
  degree: Size,
  // The coefficient of x^k is at position k.
  coefficients: List<F64>,
  // The largest error of these coefficients on the grid, worked out exactly and then rounded up.
  error: F64,
  // The lowest input that has that error.
  worst_input: F64,
  // The largest error of `evaluate`, whose float arithmetic adds roundings of its own. The target
  // doesn't apply to this, so look at it before you use `evaluate`. Where large terms cancel, it
  // can be above even a loose target.
  float_error: F64,
  // No polynomial of this degree has a largest error below this. Only the rounding of the
  // coefficients keeps `error` from matching it.
  least_error: F64,
  // The final reference, in rising order of input. It has degree + 2 points, or all of a grid that
  // has only degree + 1.
  peaks: List<Peak>,
  // The evidence against each lower degree, starting from 0.
  ruled_out: List<RuledOut>,
}

// Returns the polynomial's value by Horner's rule in F64, with no fused multiply-add.
pub fn Fit.evaluate(self, x: F64) -> F64 { horner(@coefficients, x) }

fn horner(coefficients: [F64], x: F64) -> F64 {
  var total = 0.0
  for coefficient in reverse coefficients { total = total * x + coefficient }
  total
}

pub fn lowest_fit(samples: Samples, tolerance: Tolerance, max_degree: Size) -> Fit fails Refusal {
  claim if succeeds {
    result.coefficients.size == result.degree + 1 and result.degree <= max_degree
  }

  claim if succeeds {
    has_true_error(result, samples) and meets_target(result, samples, tolerance)
  }

  claim if succeeds { has_true_peaks(result, samples) }
  claim if succeeds { is_unbeatable(samples, result.degree, result.least_error) }
  claim if succeeds {
    result.ruled_out.size == result.degree and are_ruled_out(result.ruled_out, samples, tolerance)
  }

  // Nobody is given more terms than they need, or sent away without a reason.
  claim if succeeds and result.degree > 0 { is_out_of_reach(samples, result.degree - 1, tolerance) }
  claim if fails :lost_in_rounding(miss) {
    miss.degree <= max_degree
      and miss.error > tolerance
      and (miss.degree == 0 or is_out_of_reach(samples, miss.degree - 1, tolerance))
      and is_lost_in_rounding(miss, samples, tolerance)
  }

  claim if fails :needs_higher_degree(miss) {
    miss.degree == max_degree
      and miss.error >= tolerance
      and is_out_of_reach(samples, max_degree, tolerance)
      and is_unbeatable(samples, max_degree, miss.error)
  }

  claim if fails reason { reason is :lost_in_rounding(_) | :needs_higher_degree(_) }

  best = climb.lowest_degree(samples, View.of(samples), 0, tolerance, max_degree) catch miss {
    fail :needs_higher_degree(miss)
  }

  rounded(samples, best, tolerance)
}

// Rounds the coefficients to floats, and measures what the caller will really get.
fn rounded(samples: Samples, best: Best, tolerance: Tolerance) -> Fit fails Refusal {
  require best.polynomial.numerators.size == best.ruled_out.size + 1
  require are_rising_positions(best.positions, samples)
  proved require not best.least_error.value().exceeds(exact(tolerance))
  proved require is_reference(best.positions, best.ruled_out.size, 0, samples.all.size)
  proved require is_lower_bound(
    samples,
    best.positions,
    best.ruled_out.size,
    best.least_error.value(),
  )

  claim if succeeds { has_true_peaks(result, samples) }
  claim if succeeds {
    identical(result.ruled_out, best.ruled_out)
      and is_unbeatable(samples, result.degree, result.least_error)
  }

  claim if succeeds {
    has_true_error(result, samples) and meets_target(result, samples, tolerance)
  }

  claim if succeeds {
    result.degree == best.ruled_out.size and result.coefficients.size == best.ruled_out.size + 1
  }

  claim if fails reason {
    reason is :lost_in_rounding(miss)
      and miss.degree == best.ruled_out.size
      and miss.error > tolerance
      and is_lost_in_rounding(miss, samples, tolerance)
  }

  if not peaks.is_level(best.polynomial, samples, best.positions, best.least_error) {
    panic("a reference's errors alternate and match")
  }

  degree = best.ruled_out.size
  unrounded = best.polynomial.coefficients(samples)
  coefficients = unrounded.map(ratio => ratio.nearest())
  spec rival = Rival { coefficients: unrounded.map(ratio => ratio.value()) }
  if not coefficients.all(c => c.is_finite()) {
    miss = Miss { degree, error: F64.infinity() }
    proof the_miss_is_true(miss, samples, tolerance, best, rival, coefficients, 0.0)
    fail :lost_in_rounding(miss)
  }

  polynomial = Polynomial.from_floats(coefficients, samples)
  worst = polynomial.largest_error(samples)
  error = worst.size.rounded_outward()
  proof the_error_is_true(polynomial, coefficients, samples, worst, error, tolerance)

  // Moving on to a higher degree would pass over one that nothing has ruled out.
  if worst.size.exceeds_float(tolerance) {
    miss = Miss { degree, error }
    proof the_miss_is_true(miss, samples, tolerance, best, rival, coefficients, worst.input)
    fail :lost_in_rounding(miss)
  }

  least_error = best.least_error.rounded_inward()
  proof a_rounded_level_is_unbeatable(
    samples,
    best.positions,
    degree,
    best.least_error.value(),
    least_error,
  )
  found = Fit {
    degree,
    coefficients,
    error,
    worst_input: worst.input,
    float_error: float_error(coefficients, samples),
    least_error,
    peaks: peaks.measured(coefficients, samples, best.positions),
    ruled_out: best.ruled_out,
  }

  proof the_peaks_are_true(found, samples, best, rival)
  found
}

fn are_rising_positions(positions: [Size], samples: Samples) -> Bool {
  positions.all(position => position < samples.all.size)
    and every i in 1..positions.size { positions[i - 1] < positions[i] }
}

fn float_error(coefficients: [F64], samples: Samples) -> F64 {
  var worst = Worst(samples.all[0].input)
  for sample in samples.all {
    estimate = horner(coefficients, sample.input)
    if not estimate.is_finite() { return F64.infinity() }
    error = sample.point.error_of(samples.to_point_units(Ratio.from_float(estimate)))
    worst.include(sample.input, error)
  }

  worst.size.rounded_outward()
}

pub spec fn has_true_error(fit: Fit, samples: Samples) -> Bool {
  (every coefficient in fit.coefficients { coefficient.is_finite() })
    and is_true_error(exact_all(fit.coefficients), samples, fit.worst_input, fit.error)
}

pub spec fn is_true_error(
  coefficients: [Fraction],
  samples: Samples,
  input: F64,
  error: F64,
) -> Bool {
  worst.is_true_error(samples, input, error, sample => error_of(coefficients, sample, samples.kind))
}

pub spec fn meets_target(fit: Fit, samples: Samples, tolerance: F64) -> Bool {
  fit.error <= tolerance
    and all_within(exact_all(fit.coefficients), samples, exact(fit.error))
    and all_within(exact_all(fit.coefficients), samples, exact(tolerance))
}

pub spec fn has_true_peaks(fit: Fit, samples: Samples) -> Bool {
  opaque

  are_enough(fit.peaks, samples, fit.degree)
    and peaks.are_measured(fit.peaks, exact_all(fit.coefficients), samples)
    and any best: Rival, level: Fraction {
      is_rounded_from(fit, best, level)
        and peaks.are_level(fit.peaks, best.coefficients, samples, level)
    }
}

// The coefficients are the nearest floats to this polynomial's, and `least_error` is the level,
// rounded down.
pub spec fn is_rounded_from(fit: Fit, best: Rival, level: Fraction) -> Bool {
  rounds_inward_to(level, fit.least_error)
    and best.coefficients.size == fit.coefficients.size
    and every k, coefficient in fit.coefficients { rounds_to(best.coefficients[k], coefficient) }
}

// A polynomial that was refused: where it's level, and its coefficients before and after rounding.
pub spec data Attempt {
  peaks: List<Peak>,
  level: Fraction,
  unrounded: Rival,
  floats: List<F64>,
  worst_input: F64,
}

// The level is within the tolerance, and the floats are the nearest to the coefficients. If one of
// them is infinite, so is the miss.
pub spec fn Attempt.is_for(self, miss: Miss, tolerance: F64) -> Bool {
  not @level.exceeds(exact(tolerance))
    and @unrounded.coefficients.size == @floats.size == miss.degree + 1
    and (every k, c in @floats { rounds_to(@unrounded.coefficients[k], c) })
    and (@is_finite() or miss.error == F64.infinity())
}

pub spec fn Attempt.is_finite(self) -> Bool {
  every c in @floats { c.is_finite() }
}

pub spec fn is_lost_in_rounding(miss: Miss, samples: Samples, tolerance: F64) -> Bool {
  opaque

  any attempt: Attempt { attempt.shows(miss, samples, tolerance) }
}

pub spec fn Attempt.shows(self, miss: Miss, samples: Samples, tolerance: F64) -> Bool {
  @is_for(miss, tolerance)
    and samples.has_rising(@peaks.map(peak => peak.input))
    and are_enough(@peaks, samples, miss.degree)
    and peaks.are_level(@peaks, @unrounded.coefficients, samples, @level)
    and if @is_finite() {
      is_true_error(exact_all(@floats), samples, @worst_input, miss.error)
    }
}

spec fn are_enough(all: [Peak], samples: Samples, degree: Int) -> Bool {
  all.size == degree + 2
    or all.size == degree + 1 and every sample in samples.all {
      any peak in all { identical(peak.input, sample.input) }
    }
}
