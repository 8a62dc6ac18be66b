// Measures the peaks of a polynomial's error, and checks that they alternate and match.

import ./evidence { inputs_at }
import ./float { equals_round_alike, exact_all, rounds_outward_to }
import ./fraction { Fraction, alternate, equals_compare_alike, equals_have_one_size }
import ./polynomial { Polynomial, error_of, has_the_same_error }
import ./ratio { Ratio }
import ./samples { Samples }

// The error at an input, which is positive if the polynomial is above the function.
pub data Peak { input: F64, error: F64 }

// Returns the errors of these very coefficients at a reference's positions.
pub fn measured(coefficients: [F64], samples: Samples, positions: [Size]) -> List<Peak> {
  claim are_at(result, samples, positions)
    and are_measured(result, exact_all(coefficients), samples)

  polynomial = Polynomial.from_floats(coefficients, samples)
  inputs = inputs_at(samples, positions)
  List.filled_by(positions.size, i => {
    sample = samples.all[positions[i]]
    error = polynomial.error_at(sample.point).rounded_outward()
    spec true_error = error_of(exact_all(coefficients), sample, samples.kind)
    proof has_the_same_error(polynomial.value(), exact_all(coefficients), samples, sample)
    proof equals_round_alike(polynomial.true_error(sample.point), true_error, error)
    prove identical(samples.at(inputs[i]), sample)
    Peak { input: inputs[i], error }
  })
}

// Whether a polynomial's errors at these positions have the level's size, and alternate in sign.
pub fn is_level(polynomial: Polynomial, samples: Samples, positions: [Size], level: Ratio) -> Bool {
  claim result == alternate(errors_at(polynomial, samples, positions), level.value())

  errors = positions.map(position => polynomial.error_at(samples.all[position].point))
  for i, error in errors {
    invariant alternate(errors_at(polynomial, samples, positions)[..i], level.value())

    if error.abs().exceeds(level) or level.exceeds(error.abs()) { return false }
    has_same_sign = i > 0 and error.is_negative() == errors[i - 1].is_negative()
    if has_same_sign and not level.numerator.is_zero() { return false }
  }

  true
}

pub spec fn errors_at(
  polynomial: Polynomial,
  samples: Samples,
  positions: [Size],
) -> List<Fraction> {
  positions.map(
    position => polynomial.true_error((samples.all.get(position) else samples.all[0]).point)
  )
}

pub spec fn are_at(peaks: [Peak], samples: Samples, positions: [Size]) -> Bool {
  peaks.size == positions.size and every i in 0..peaks.size {
    positions[i] < samples.all.size and identical(peaks[i].input, samples.all[positions[i]].input)
  }
}

// The peaks rise through the samples, and each has the coefficients' error there, rounded outward.
pub spec fn are_measured(peaks: [Peak], coefficients: [Fraction], samples: Samples) -> Bool {
  samples.has_rising(peaks.map(peak => peak.input)) and every peak in peaks {
    rounds_outward_to(error_of(coefficients, samples.at(peak.input), samples.kind), peak.error)
  }
}

// Before the coefficients are rounded, their errors at the peaks alternate and match exactly.
pub spec fn are_level(
  peaks: [Peak],
  coefficients: [Fraction],
  samples: Samples,
  level: Fraction,
) -> Bool {
  alternate(peaks.map(peak => error_of(coefficients, samples.at(peak.input), samples.kind)), level)
}

pub proof fn level_in_the_callers_units(
  peaks: [Peak],
  polynomial: Polynomial,
  coefficients: [Fraction],
  samples: Samples,
  positions: [Size],
  level: Fraction,
) {
  spec scaled = errors_at(polynomial, samples, positions)

  require are_at(peaks, samples, positions), alternate(scaled, level)
  require polynomial.value().stands_for(coefficients, samples)

  claim are_level(peaks, coefficients, samples, level)

  spec errors = peaks.map(peak => error_of(coefficients, samples.at(peak.input), samples.kind))
  prove every i in 0..peaks.size {
    errors[i].abs().equals(level) and (errors[i].top < 0) == (scaled[i].top < 0)
  } by {
    prove identical(samples.at(peaks[i].input), samples.all[positions[i]])
    has_the_same_error(polynomial.value(), coefficients, samples, samples.all[positions[i]])
    equals_have_one_size(scaled[i], errors[i], level)
    equals_compare_alike(scaled[i].abs(), errors[i].abs(), level)
  }
}
