// Rounds a polynomial to fixed point, and measures it by running it on every input of the grid.

import ./fixed_point {
  Format, horner, never_overflows, output_at, runs_at, unbounded, word_for, words_for,
}
import ./float { exact }
import ./fraction { Fraction }
import ./output_error { output_error }
import ./ratio { Ratio }
import ./refusal { Refusal }
import ./samples { Sample, Samples, Tolerance, errors_agree }
import ./worst { Worst, all_within, is_true_error, the_worst_is_the_callers }

// A polynomial in fixed point that doesn't overflow at any input of its grid.
pub type IntegerVersion {
  pub readonly format: Format,
  // The coefficient of x^k is at position k.
  pub readonly coefficients: List<Int>,
  // The largest error on the grid, of the target's kind, worked out exactly and then rounded up. It
  // includes the rounding of the input, of the coefficients and of each product.
  pub readonly error: F64,
  // The lowest input that has that error.
  pub readonly worst_input: F64,
  // Rounding can take the error above a target that the polynomial met.
  pub readonly meets_target: Bool,
}

pub fn rounded(
  floats: [F64],
  format: Format,
  samples: Samples,
  tolerance: Tolerance,
) -> IntegerVersion fails Refusal {
  require floats.all(c => c.is_finite())

  spec words = words_for(format, floats)

  // The words are the coefficients, rounded, and no overflow on the grid gets through.
  claim if succeeds {
    result.format == format
      and result.coefficients == words
      and (every word in words { format.holds(word) })
      and every sample in samples.all { runs_at(format, words, sample.input) }
  }

  claim if succeeds { has_true_error(result, samples, tolerance) }

  // Nothing else is refused.
  claim if fails reason {
    reason is :coefficient_overflow(k) and k < words.size and not format.holds(words[k])
      or any sample in samples.all { is_overflow_at(sample.input, reason, words, format) }
  }

  var coefficients = List<Int>()
  for k, coefficient in floats {
    coefficients.push(format.encode_value(coefficient) else fail :coefficient_overflow(k))
  }

  worst = largest_error(coefficients, format, samples)
  error = worst.size.rounded_outward()
  prove every sample in samples.all {
    measured(sample, coefficients, format, samples)
      .equals(true_error(sample, coefficients, format, samples))
  } by {
    spec output = output_at(format, coefficients, sample.input)
    errors_agree(samples, sample, output, samples.in_point_units(output))
  }

  proof the_worst_is_the_callers(
    samples,
    worst,
    error,
    tolerance,
    sample => measured(sample, coefficients, format, samples),
    sample => true_error(sample, coefficients, format, samples),
  )
  IntegerVersion {
    format,
    coefficients,
    error,
    worst_input: worst.input,
    meets_target: not worst.size.exceeds_float(tolerance),
  }
}

// Returns the output word for an input word, or none if the arithmetic overflows, as it may off the
// grid. `Format.encode_input` makes the one, and `Format.decode_value` reads the other.
pub fn IntegerVersion.evaluate(self, input: Int) -> Int? {
  claim (result is not none) == never_overflows(@format, @coefficients, input)
  claim if result is some(output) { output == unbounded(@format, @coefficients, input) }

  horner(@format, @coefficients, input)
}

fn largest_error(coefficients: [Int], format: Format, samples: Samples) -> Worst fails Refusal {
  claim succeeds == every sample in samples.all { runs_at(format, coefficients, sample.input) }
  claim if succeeds {
    result.is_largest(samples, sample => measured(sample, coefficients, format, samples))
  }

  claim if fails reason {
    any sample in samples.all { is_overflow_at(sample.input, reason, coefficients, format) }
  }

  var worst = Worst(samples.all[0].input)
  for at, sample in samples.all {
    // No earlier input does worse than the worst so far.
    invariant every i in 0..at {
      measured(samples.all[i], coefficients, format, samples).is_within(worst.size.value())
    }

    // An overflow at any earlier input would have ended the loop.
    invariant every i in 0..at { runs_at(format, coefficients, samples.all[i].input) }

    worst.include(sample.input, error_at(sample, coefficients, format, samples))
  }

  worst
}

fn error_at(sample: Sample, coefficients: [Int], format: Format, samples: Samples) -> Ratio
    fails Refusal {
  proved require sample.is_exact(samples.kind, samples.input_places, samples.value_places)

  claim succeeds == runs_at(format, coefficients, sample.input)
  claim if succeeds {
    result.value() == measured(sample, coefficients, format, samples)
  }

  claim if fails reason { is_overflow_at(sample.input, reason, coefficients, format) }

  input = format.encode_input(sample.input) else fail :input_overflow(sample.input)
  output = horner(format, coefficients, input) else fail :arithmetic_overflow(sample.input)
  output_error(output, sample, samples, format)
}

// Whether this refusal names x, and says truly what overflows there.
pub spec fn is_overflow_at(x: F64, reason: Refusal, words: [Int], format: Format) -> Bool {
  input_fits = format.holds(word_for(x, format.input_fraction_bits))
  match reason {
    :input_overflow(named) => identical(named, x) and not input_fits
    :arithmetic_overflow(named) =>
      identical(named, x) and input_fits and not runs_at(format, words, x)
    else => false
  }
}

pub spec fn has_true_error(fixed: IntegerVersion, samples: Samples, tolerance: F64) -> Bool {
  words = fixed.coefficients
  is_true_error(
    samples,
    fixed.worst_input,
    fixed.error,
    sample => true_error(sample, words, fixed.format, samples),
  )
    and fixed.meets_target == all_within(
      samples,
      exact(tolerance),
      sample => true_error(sample, words, fixed.format, samples),
    )
}

// The error of the integer arithmetic's output, at a sample where it runs.
pub spec fn true_error(sample: Sample, words: [Int], format: Format, samples: Samples) -> Fraction {
  samples.kind.error(output_at(format, words, sample.input), exact(sample.value))
}

// The same error, as it's worked out in a Point's units.
spec fn measured(sample: Sample, words: [Int], format: Format, samples: Samples) -> Fraction {
  opaque

  sample.point.true_error(samples.in_point_units(output_at(format, words, sample.input)))
}
