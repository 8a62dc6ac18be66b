// Refuses a target that no output word can meet at some input, however the grid were cut.

part proofs/output_check

import big { power }
import ./fixed_point { Format, word_for }
import ./float { exact }
import ./fraction { Fraction, equals_have_one_size }
import ./output_error { number_of, output_error, true_error }
import ./output_limits { OutputLimits, every_word, widest_limits }
import ./ratio { Ratio, power_of_two }
import ./refusal { Refusal }
import ./samples { Sample, Samples, Tolerance, errors_agree }
import ./scaling { is_nearest_word, nearest_output }

// Refuses the lowest input that no output word serves, or else the lowest that no word between the
// limits does. Holding an output there would make it miss, whatever the pieces were.
pub fn check_outputs(
  samples: Samples,
  format: Format,
  tolerance: Tolerance,
  output_limits: OutputLimits,
) fails Refusal {
  proved require output_limits.fit(format)

  claim if succeeds {
    every sample in samples.all {
      has_an_output(sample, samples, format, tolerance, every_word(format))
        and has_an_output(sample, samples, format, tolerance, output_limits)
    }
  }

  claim if fails reason {
    any sample in samples.all {
      is_refused_at(sample, reason, samples, format, tolerance, output_limits)
    }
  }

  widest = widest_limits(format)
  if first_unserved(samples, format, tolerance, widest) is some(at) {
    sample = samples.all[at]
    if format.encode_value(sample.value) is none { fail :output_overflow(sample.input) }
    fail :output_too_coarse(sample.input)
  }

  if output_limits == widest { return }
  if first_unserved(samples, format, tolerance, output_limits) is some(at) {
    fail :limits_miss_target(samples.all[at].input)
  }
}

// Returns the position of the lowest sample at which no allowed word is within the tolerance.
fn first_unserved(
  samples: Samples,
  format: Format,
  tolerance: Tolerance,
  allowed: OutputLimits,
) -> Size? {
  proved require allowed.fit(format)

  claim if result is some(at) {
    at < samples.all.size
      and is_first_unserved(samples.all[at], samples, format, tolerance, allowed)
  } else {
    every sample in samples.all { has_an_output(sample, samples, format, tolerance, allowed) }
  }

  for at, sample in samples.all {
    invariant every i in 0..at {
      has_an_output(samples.all[i], samples, format, tolerance, allowed)
    }

    nearest = best_output(sample, samples, format)
    error = output_error(allowed.hold(nearest), sample, samples, format)
    proof the_nearest_decides(nearest, sample, samples, format, tolerance, allowed, error.value())
    if error.abs().exceeds_float(tolerance) { return at }
  }

  none
}

// Returns the output word that's nearest to a sample's value.
fn best_output(sample: Sample, samples: Samples, format: Format) -> Int {
  value = Ratio {
    numerator: sample.point.y.shl(format.fraction_bits),
    denominator: power_of_two(samples.value_places),
  }

  nearest_output(value, format)
}

// Whether some allowed word is within the tolerance at this sample.
pub spec fn has_an_output(
  sample: Sample,
  samples: Samples,
  format: Format,
  tolerance: F64,
  allowed: OutputLimits,
) -> Bool {
  opaque

  any output: Int {
    allowed.allow(output)
      and true_error(output, sample, samples, format).is_within(exact(tolerance))
  }
}

// This is the lowest sample that no allowed word serves.
pub spec fn is_first_unserved(
  sample: Sample,
  samples: Samples,
  format: Format,
  tolerance: F64,
  allowed: OutputLimits,
) -> Bool {
  not has_an_output(sample, samples, format, tolerance, allowed) and every lower in samples.all {
    lower.input >= sample.input or has_an_output(lower, samples, format, tolerance, allowed)
  }
}

// The refusal names this sample, which is the lowest that no word serves, or none between the
// limits if it blames those.
pub spec fn is_refused_at(
  sample: Sample,
  reason: Refusal,
  samples: Samples,
  format: Format,
  tolerance: F64,
  output_limits: OutputLimits,
) -> Bool {
  if reason is :limits_miss_target(named) {
    identical(named, sample.input)
      and is_first_unserved(sample, samples, format, tolerance, output_limits)
  } else {
    names_output(sample.input, sample.value, reason, format)
      and is_first_unserved(sample, samples, format, tolerance, every_word(format))
  }
}

// Whether this refusal names x, and says truly whether its value is beyond the output words.
pub spec fn names_output(x: F64, value: F64, reason: Refusal, format: Format) -> Bool {
  fits = format.holds(word_for(value, format.fraction_bits))
  reason is :output_too_coarse(named) and identical(named, x) and fits
    or reason is :output_overflow(too_large) and identical(too_large, x) and not fits
}
