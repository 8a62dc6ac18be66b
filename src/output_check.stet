// Refuses a target that no output word can meet at some input, however the grid were cut.

part proofs/output_check

import big { power }
import ./fixed_point { Format, word_for }
import ./float { exact }
import ./fraction { Fraction, equals_have_one_size }
import ./output_error { number_of, output_error, true_error }
import ./output_limits { OutputLimits, widest_limits }
import ./ratio { Ratio, power_of_two }
import ./refusal { Refusal }
import ./samples { Sample, Samples, Tolerance, errors_agree }
import ./scaling { is_nearest_word, nearest_output }

// Refuses the lowest input at which no output word is within the tolerance.
pub fn check_outputs(samples: Samples, format: Format, tolerance: Tolerance) fails Refusal {
  claim if succeeds {
    every sample in samples.all { has_an_output(sample, samples, format, tolerance) }
  }

  claim if fails reason {
    any sample in samples.all {
      is_first_unserved(sample, reason, samples, format, tolerance)
    }
  }

  for at, sample in samples.all {
    invariant every i in 0..at { has_an_output(samples.all[i], samples, format, tolerance) }

    nearest = best_output(sample, samples, format)
    error = output_error(nearest, sample, samples, format)
    proof the_nearest_decides(nearest, sample, samples, format, tolerance, error.value())
    if not error.abs().exceeds_float(tolerance) { continue }
    if format.encode_value(sample.value) is none { fail :output_overflow(sample.input) }
    fail :output_too_coarse(sample.input)
  }
}

// Refuses the lowest input at which no word that the output limits allow is within the tolerance.
// Holding an output there would make it miss, whatever the pieces were.
pub fn check_held_outputs(
  samples: Samples,
  format: Format,
  tolerance: Tolerance,
  output_limits: OutputLimits,
) fails Refusal {
  proved require output_limits.fit(format)
  proved require every sample in samples.all { has_an_output(sample, samples, format, tolerance) }

  claim if succeeds {
    every sample in samples.all {
      has_an_allowed_output(sample, samples, format, tolerance, output_limits)
    }
  }

  claim if fails reason {
    any sample in samples.all {
      is_first_shut_out(sample, reason, samples, format, tolerance, output_limits)
    }
  }

  // These allow every word, and `check_outputs` has found one for each input.
  if output_limits == widest_limits(format) { return }

  for at, sample in samples.all {
    invariant every i in 0..at {
      has_an_allowed_output(samples.all[i], samples, format, tolerance, output_limits)
    }

    nearest = best_output(sample, samples, format)
    error = output_error(output_limits.hold(nearest), sample, samples, format)
    proof the_held_nearest_decides(
      nearest,
      sample,
      samples,
      format,
      tolerance,
      output_limits,
      error.value(),
    )
    if error.abs().exceeds_float(tolerance) { fail :limits_miss_target(sample.input) }
  }
}

// Returns the output word that's nearest to a sample's value.
fn best_output(sample: Sample, samples: Samples, format: Format) -> Int {
  value = Ratio {
    numerator: sample.point.y.shl(format.fraction_bits),
    denominator: power_of_two(samples.value_places),
  }

  nearest_output(value, format)
}

// Whether some output word is within the tolerance at this sample.
pub spec fn has_an_output(
  sample: Sample,
  samples: Samples,
  format: Format,
  tolerance: F64,
) -> Bool {
  opaque

  any output: Int {
    format.holds(output) and true_error(output, sample, samples, format).is_within(exact(tolerance))
  }
}

// Whether some word that the output limits allow is within the tolerance at this sample.
pub spec fn has_an_allowed_output(
  sample: Sample,
  samples: Samples,
  format: Format,
  tolerance: F64,
  output_limits: OutputLimits,
) -> Bool {
  opaque

  any output: Int {
    output_limits.allow(output)
      and true_error(output, sample, samples, format).is_within(exact(tolerance))
  }
}

// The refusal names this sample, which is the lowest that no allowed word serves.
pub spec fn is_first_shut_out(
  sample: Sample,
  reason: Refusal,
  samples: Samples,
  format: Format,
  tolerance: F64,
  output_limits: OutputLimits,
) -> Bool {
  reason is :limits_miss_target(named)
    and identical(named, sample.input)
    and not has_an_allowed_output(sample, samples, format, tolerance, output_limits)
    and every lower in samples.all {
      lower.input >= sample.input
        or has_an_allowed_output(lower, samples, format, tolerance, output_limits)
    }
}

// Whether this refusal names x, and says truly whether its value is beyond the output words.
pub spec fn names_output(x: F64, value: F64, reason: Refusal, format: Format) -> Bool {
  fits = format.holds(word_for(value, format.fraction_bits))
  reason is :output_too_coarse(named) and identical(named, x) and fits
    or reason is :output_overflow(too_large) and identical(too_large, x) and not fits
}

// The refusal names this sample, which is the lowest that no output word serves.
pub spec fn is_first_unserved(
  sample: Sample,
  reason: Refusal,
  samples: Samples,
  format: Format,
  tolerance: F64,
) -> Bool {
  names_output(sample.input, sample.value, reason, format)
    and not has_an_output(sample, samples, format, tolerance)
    and every lower in samples.all {
      lower.input >= sample.input or has_an_output(lower, samples, format, tolerance)
    }
}
