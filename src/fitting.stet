// Tries each degree in turn, and measures the first polynomial that can meet the target.

part proofs/fitting

import ./evidence { checked_level, inputs_at, is_lower_bound }
import ./search/exchange
import ./search/stop { Stop }
import ./float { exact, exact_all, rounds_inward_to, rounds_outward_to, rounds_to }
import ./fraction { Fraction }
import ./peaks { Peak }
import ./polynomial { Polynomial, Rival, error_of, has_the_same_error }
import ./ratio { Ratio }
import ./reference { Reference }
import ./refusal { Miss, Refusal }
import ./samples { Tolerance, Samples, is_in }
import ./view { View }
import ./worst { Worst }

// The lowest-degree polynomial that meets a target. Its errors are of the target's kind.
pub data Fit {
  degree: Size,
  // The coefficient of x^k is at position k.
  coefficients: List<F64>,
  // The largest error of these coefficients on the grid, worked out exactly and then rounded up.
  error: F64,
  // The lowest input that has that error.
  worst_input: F64,
  // The largest error of `evaluate`, whose float arithmetic adds roundings of its own. The target
  // doesn't apply to this, so look at it before you use `evaluate`. Where large terms cancel, it
  // can be above even a loose target.
  float_error: F64,
  // No polynomial of this degree has a largest error below this. Only the rounding of the
  // coefficients keeps `error` from matching it.
  least_error: F64,
  // The final reference, in rising order of input. It has degree + 2 points, or all of a grid that
  // has only degree + 1.
  peaks: List<Peak>,
  // The evidence against each lower degree, starting from 0.
  ruled_out: List<RuledOut>,
}

// At these degree + 2 inputs, a polynomial of this degree has errors of one size that alternate in
// sign, so none does better at all of them. `error` is that size, rounded down.
pub data RuledOut { degree: Size, inputs: List<F64>, error: F64 }

// Returns the polynomial's value by Horner's rule in F64, with no fused multiply-add.
pub fn Fit.evaluate(self, x: F64) -> F64 { horner(@coefficients, x) }

fn horner(coefficients: [F64], x: F64) -> F64 {
  var total = 0.0
  for coefficient in reverse coefficients { total = total * x + coefficient }
  total
}

// The best polynomial of a degree, before its coefficients are rounded.
data Best { polynomial: Polynomial, positions: List<Size>, least_error: Ratio }

// A degree that's too low comes with where its search stopped.
type Verdict = too_low(RuledOut, Stop) | enough(Best)

pub fn lowest_degree(samples: Samples, tolerance: Tolerance, max_degree: Size) -> Fit
    fails Refusal {
  claim if succeeds {
    result.coefficients.size == result.degree + 1 and result.degree <= max_degree
  }

  claim if succeeds {
    has_true_error(result, samples) and meets_target(result, samples, tolerance)
  }

  claim if succeeds { has_true_peaks(result, samples) }
  claim if succeeds { is_unbeatable(samples, result.degree, result.least_error) }
  claim if succeeds {
    result.ruled_out.size == result.degree and are_ruled_out(result.ruled_out, samples, tolerance)
  }

  // Nobody is given more terms than they need, or sent away without a reason.
  claim if succeeds and result.degree > 0 { is_out_of_reach(samples, result.degree - 1, tolerance) }
  claim if fails :lost_in_rounding(miss) {
    miss.degree <= max_degree
      and miss.error > tolerance
      and (miss.degree == 0 or is_out_of_reach(samples, miss.degree - 1, tolerance))
      and is_lost_in_rounding(miss, samples, tolerance)
  }

  claim if fails :needs_higher_degree(miss) {
    miss.degree == max_degree
      and miss.error >= tolerance
      and is_out_of_reach(samples, max_degree, tolerance)
      and is_unbeatable(samples, max_degree, miss.error)
  }

  claim if fails reason { reason is :lost_in_rounding(_) | :needs_higher_degree(_) }

  var ruled_out = List<RuledOut>(), lower: Stop? = none
  for degree in 0..max_degree + 1 {
    // Ruling out a degree rules out all those below it too.
    invariant degree == 0 or is_out_of_reach(samples, degree - 1, tolerance)
    invariant ruled_out.size == degree and are_ruled_out(ruled_out, samples, tolerance)

    match try_degree(samples, degree, tolerance, lower) {
      :too_low(evidence, stop) => {
        ruled_out.push(evidence)
        lower = stop
      }
      :enough(best) => return rounded(samples, best, tolerance, ruled_out)
    }
  }

  fail :needs_higher_degree(Miss { degree: max_degree, error: ruled_out[max_degree].error })
}

fn try_degree(samples: Samples, degree: Size, tolerance: Tolerance, lower: Stop?) -> Verdict {
  claim if result is :too_low(evidence, _) {
    evidence.degree == degree
      and is_evidence(evidence, samples, tolerance)
      and is_out_of_reach(samples, degree, tolerance)
      and is_unbeatable(samples, degree, evidence.error)
  }

  claim if result is :enough(best) {
    is_reference(best.positions, samples, degree)
      and is_lower_bound(samples, best.positions, degree, best.least_error.value())
      and not best.least_error.value().exceeds(exact(tolerance))
  }

  // This degree passes through every sample, so the search never goes beyond it.
  if degree + 1 == samples.all.size {
    best = Best {
      polynomial: Reference(samples.all.map(sample => sample.point)).interpolated(),
      positions: List.filled_by(samples.all.size, position => Size(position)),
      least_error: Ratio.zero(),
    }

    return :enough(best)
  }

  stop = exchange.search(View.of(samples), degree, Ratio.from_float(tolerance), lower)
  least_error = checked_level(samples, stop.positions, stop.reference, degree)
  if least_error.exceeds_float(tolerance) {
    evidence = evidence_from(samples, stop.positions, degree, least_error, tolerance)
    return :too_low(evidence, stop)
  }

  :enough(Best { polynomial: stop.reference.leveled(), positions: stop.positions, least_error })
}

// Returns the evidence that's given by a reference whose level is above the tolerance.
pub fn evidence_from(
  samples: Samples,
  positions: [Size],
  degree: Size,
  level: Ratio,
  tolerance: Tolerance,
) -> RuledOut {
  require positions.size == degree + 2
  proved require is_lower_bound(samples, positions, degree, level.value())
  proved require level.value().exceeds(exact(tolerance))

  claim result.degree == degree
    and is_evidence(result, samples, tolerance)
    and is_out_of_reach(samples, degree, tolerance)
    and is_unbeatable(samples, degree, result.error)
  claim every x in result.inputs {
    any position in positions {
      position < samples.all.size and identical(x, samples.all[position].input)
    }
  }

  inputs = inputs_at(samples, positions)
  evidence = RuledOut { degree, inputs, error: level.rounded_inward() }
  proof a_high_level_is_evidence(samples, positions, level.value(), evidence, tolerance)
  evidence
}

// Rounds the coefficients to floats, and measures what the caller will really get.
fn rounded(
  samples: Samples,
  best: Best,
  tolerance: Tolerance,
  take ruled_out: List<RuledOut>,
) -> Fit fails Refusal {
  require best.polynomial.numerators.size == ruled_out.size + 1
  require are_rising_positions(best.positions, samples)
  proved require not best.least_error.value().exceeds(exact(tolerance))
  proved require is_reference(best.positions, samples, ruled_out.size)
  proved require is_lower_bound(samples, best.positions, ruled_out.size, best.least_error.value())

  claim if succeeds { has_true_peaks(result, samples) }
  claim if succeeds {
    identical(result.ruled_out, old ruled_out)
      and is_unbeatable(samples, result.degree, result.least_error)
  }

  claim if succeeds {
    has_true_error(result, samples) and meets_target(result, samples, tolerance)
  }

  claim if succeeds {
    result.degree == ruled_out.size and result.coefficients.size == ruled_out.size + 1
  }

  claim if fails reason {
    reason is :lost_in_rounding(miss)
      and miss.degree == ruled_out.size
      and miss.error > tolerance
      and is_lost_in_rounding(miss, samples, tolerance)
  }

  if not peaks.is_level(best.polynomial, samples, best.positions, best.least_error) {
    panic("a reference's errors alternate and match")
  }

  degree = ruled_out.size
  unrounded = best.polynomial.coefficients(samples)
  coefficients = unrounded.map(ratio => ratio.nearest())
  spec rival = Rival { coefficients: unrounded.map(ratio => ratio.value()) }
  if not coefficients.all(c => c.is_finite()) {
    miss = Miss { degree, error: F64.infinity() }
    proof the_miss_is_true(miss, samples, tolerance, best, rival, coefficients, 0.0)
    fail :lost_in_rounding(miss)
  }

  polynomial = Polynomial.from_floats(coefficients, samples)
  worst = polynomial.largest_error(samples)
  error = worst.size.rounded_outward()
  proof the_error_is_true(polynomial, coefficients, samples, worst, error, tolerance)

  // Moving on to a higher degree would pass over one that nothing has ruled out.
  if worst.size.exceeds_float(tolerance) {
    miss = Miss { degree, error }
    proof the_miss_is_true(miss, samples, tolerance, best, rival, coefficients, worst.input)
    fail :lost_in_rounding(miss)
  }

  least_error = best.least_error.rounded_inward()
  proof a_rounded_level_is_unbeatable(
    samples,
    best.positions,
    degree,
    best.least_error.value(),
    least_error,
  )
  found = Fit {
    degree,
    coefficients,
    error,
    worst_input: worst.input,
    float_error: float_error(coefficients, samples),
    least_error,
    peaks: peaks.measured(coefficients, samples, best.positions),
    ruled_out,
  }

  proof the_peaks_are_true(found, samples, best, rival)
  found
}

fn are_rising_positions(positions: [Size], samples: Samples) -> Bool {
  positions.all(position => position < samples.all.size)
    and every i in 1..positions.size { positions[i - 1] < positions[i] }
}

fn float_error(coefficients: [F64], samples: Samples) -> F64 {
  var worst = Worst(samples.all[0].input)
  for sample in samples.all {
    estimate = horner(coefficients, sample.input)
    if not estimate.is_finite() { return F64.infinity() }
    error = sample.point.error_of(samples.to_point_units(Ratio.from_float(estimate)))
    worst.include(sample.input, error)
  }

  worst.size.rounded_outward()
}

pub spec fn has_true_error(fit: Fit, samples: Samples) -> Bool {
  (every coefficient in fit.coefficients { coefficient.is_finite() })
    and is_true_error(exact_all(fit.coefficients), samples, fit.worst_input, fit.error)
}

pub spec fn is_true_error(
  coefficients: [Fraction],
  samples: Samples,
  input: F64,
  error: F64,
) -> Bool {
  worst.is_true_error(samples, input, error, sample => error_of(coefficients, sample, samples.kind))
}

pub spec fn meets_target(fit: Fit, samples: Samples, tolerance: F64) -> Bool {
  fit.error <= tolerance
    and all_within(exact_all(fit.coefficients), samples, exact(fit.error))
    and all_within(exact_all(fit.coefficients), samples, exact(tolerance))
}

pub spec fn all_within(coefficients: [Fraction], samples: Samples, size: Fraction) -> Bool {
  worst.all_within(samples, size, sample => error_of(coefficients, sample, samples.kind))
}

// No polynomial of this degree or lower meets the tolerance, whatever fractions its coefficients
// are.
pub spec fn is_out_of_reach(samples: Samples, degree: Int, tolerance: F64) -> Bool {
  opaque

  every rival: Rival {
    if rival.coefficients.size <= degree + 1 {
      not all_within(rival.coefficients, samples, exact(tolerance))
    }
  }
}

// Every polynomial of this degree or lower has an error of at least this size somewhere.
pub spec fn is_unbeatable(samples: Samples, degree: Int, size: F64) -> Bool {
  opaque

  size.is_finite() and every rival: Rival {
    if rival.coefficients.size <= degree + 1 {
      any sample in samples.all {
        error_of(rival.coefficients, sample, samples.kind).reaches(exact(size))
      }
    }
  }
}

pub spec fn are_ruled_out(all: [RuledOut], samples: Samples, tolerance: F64) -> Bool {
  every degree, evidence in all {
    evidence.degree == degree and is_evidence(evidence, samples, tolerance)
  }
}

// At one of the inputs, every polynomial of the degree has an error that's both above the tolerance
// and at least the evidence's.
pub spec fn is_evidence(evidence: RuledOut, samples: Samples, tolerance: F64) -> Bool {
  opaque

  evidence.inputs.size == evidence.degree + 2
    and samples.has_rising(evidence.inputs)
    and evidence.error.is_finite()
    and evidence.error >= tolerance
    and every rival: Rival {
      if rival.coefficients.size <= evidence.degree + 1 {
        any sample in samples.all {
          error = error_of(rival.coefficients, sample, samples.kind)
          is_in(evidence.inputs, sample.input)
            and error.reaches(exact(evidence.error))
            and not error.is_within(exact(tolerance))
        }
      }
    }
}

spec fn is_reference(positions: [Size], samples: Samples, degree: Int) -> Bool {
  positions.size == degree + 2
    or positions.size == degree + 1 == samples.all.size
      and every i, position in positions { position == i }
}

pub spec fn has_true_peaks(fit: Fit, samples: Samples) -> Bool {
  opaque

  are_enough(fit.peaks, samples, fit.degree)
    and peaks.are_measured(fit.peaks, exact_all(fit.coefficients), samples)
    and any best: Rival, level: Fraction {
      is_rounded_from(fit, best, level)
        and peaks.are_level(fit.peaks, best.coefficients, samples, level)
    }
}

// The coefficients are the nearest floats to this polynomial's, and `least_error` is the level,
// rounded down.
pub spec fn is_rounded_from(fit: Fit, best: Rival, level: Fraction) -> Bool {
  rounds_inward_to(level, fit.least_error)
    and best.coefficients.size == fit.coefficients.size
    and every k, coefficient in fit.coefficients { rounds_to(best.coefficients[k], coefficient) }
}

// A polynomial that was refused: where it's level, and its coefficients before and after rounding.
pub spec data Attempt {
  peaks: List<Peak>,
  level: Fraction,
  unrounded: Rival,
  floats: List<F64>,
  worst_input: F64,
}

// The level is within the tolerance, and the floats are the nearest to the coefficients. If one of
// them is infinite, so is the miss.
pub spec fn Attempt.is_for(self, miss: Miss, tolerance: F64) -> Bool {
  not @level.exceeds(exact(tolerance))
    and @unrounded.coefficients.size == @floats.size == miss.degree + 1
    and (every k, c in @floats { rounds_to(@unrounded.coefficients[k], c) })
    and (@is_finite() or miss.error == F64.infinity())
}

pub spec fn Attempt.is_finite(self) -> Bool {
  every c in @floats { c.is_finite() }
}

pub spec fn is_lost_in_rounding(miss: Miss, samples: Samples, tolerance: F64) -> Bool {
  opaque

  any attempt: Attempt { attempt.shows(miss, samples, tolerance) }
}

pub spec fn Attempt.shows(self, miss: Miss, samples: Samples, tolerance: F64) -> Bool {
  @is_for(miss, tolerance)
    and samples.has_rising(@peaks.map(peak => peak.input))
    and are_enough(@peaks, samples, miss.degree)
    and peaks.are_level(@peaks, @unrounded.coefficients, samples, @level)
    and if @is_finite() {
      is_true_error(exact_all(@floats), samples, @worst_input, miss.error)
    }
}

spec fn are_enough(all: [Peak], samples: Samples, degree: Int) -> Bool {
  all.size == degree + 2
    or all.size == degree + 1 and every sample in samples.all {
      any peak in all { identical(peak.input, sample.input) }
    }
}
