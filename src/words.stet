// Checks that a format's words can stand for a grid's inputs and values, and measures outputs.

part proofs/words

import big { Integer, power }
import ./fixed_point { Format, word_for }
import ./float { exact, is_scaled, rounds_outward_to }
import ./fraction { Fraction, equals_have_one_size, order_is_transitive }
import ./output_limits { OutputLimits, widest_limits }
import ./ratio { Ratio, power_of_two }
import ./refusal { Refusal }
import ./samples { Tolerance, Sample, Samples, errors_agree }
import ./scaling { is_nearest_word, nearest_output }
import ./worst { Worst }

// Returns the word that each sample's input is, with no rounding.
pub fn input_words(samples: Samples, format: Format) -> List<Int> fails Refusal {
  claim if succeeds { are_words(result, samples, format) }
  claim if fails reason {
    any sample in samples.all { is_bad_input(sample.input, reason, format) }
  }

  var words = List<Int>()
  for at, sample in samples.all {
    invariant words.size == at and every i, word in words {
      word == word_of(format, samples.all[i].input) and is_word(format, samples.all[i].input)
    }

    word = format.encode_input(sample.input) else fail :input_overflow(sample.input)
    x = sample.point.x.shl(format.input_fraction_bits)
    proof same_in_a_points_units(samples, sample, word, format.input_fraction_bits)
    if x.compare(Integer.from_int(word).shl(samples.input_places)) != 0 {
      fail :input_not_a_word(sample.input)
    }

    words.push(word)
  }

  prove every j in 0..words.size {
    every i in 0..j { words[i] < words[j] }
  } by {
    words_rise(format, samples.all[i].input, samples.all[j].input)
  }

  words
}

// Refuses the lowest input at which no output word is within the tolerance.
pub fn check_outputs(samples: Samples, format: Format, tolerance: Tolerance) fails Refusal {
  claim if succeeds {
    every sample in samples.all { has_an_output(sample, samples, format, tolerance) }
  }

  claim if fails reason {
    any sample in samples.all {
      is_first_unserved(sample, reason, samples, format, tolerance)
    }
  }

  for at, sample in samples.all {
    invariant every i in 0..at { has_an_output(samples.all[i], samples, format, tolerance) }

    nearest = best_output(sample, samples, format)
    error = output_error(nearest, sample, samples, format)
    proof the_nearest_decides(nearest, sample, samples, format, tolerance, error.value())
    if not error.abs().exceeds_float(tolerance) { continue }
    if format.encode_value(sample.value) is none { fail :output_overflow(sample.input) }
    fail :output_too_coarse(sample.input)
  }
}

// Refuses the lowest input at which no word that the output limits allow is within the tolerance.
// Holding an output there would make it miss, whatever the pieces were.
pub fn check_held_outputs(
  samples: Samples,
  format: Format,
  tolerance: Tolerance,
  output_limits: OutputLimits,
) fails Refusal {
  proved require output_limits.fit(format)
  proved require every sample in samples.all { has_an_output(sample, samples, format, tolerance) }

  claim if succeeds {
    every sample in samples.all {
      has_an_allowed_output(sample, samples, format, tolerance, output_limits)
    }
  }

  claim if fails reason {
    any sample in samples.all {
      is_first_shut_out(sample, reason, samples, format, tolerance, output_limits)
    }
  }

  // These allow every word, and `check_outputs` has found one for each input.
  if output_limits == widest_limits(format) { return }

  for at, sample in samples.all {
    invariant every i in 0..at {
      has_an_allowed_output(samples.all[i], samples, format, tolerance, output_limits)
    }

    nearest = best_output(sample, samples, format)
    error = output_error(output_limits.hold(nearest), sample, samples, format)
    proof the_held_nearest_decides(
      nearest,
      sample,
      samples,
      format,
      tolerance,
      output_limits,
      error.value(),
    )
    if error.abs().exceeds_float(tolerance) { fail :limits_miss_target(sample.input) }
  }
}

// Returns the output word that's nearest to a sample's value.
fn best_output(sample: Sample, samples: Samples, format: Format) -> Int {
  value = Ratio {
    numerator: sample.point.y.shl(format.fraction_bits),
    denominator: power_of_two(samples.value_places),
  }

  nearest_output(value, format)
}

// The first of the output words is for the sample at `from`.
pub fn largest_error(outputs: [Int], from: Size, samples: Samples, format: Format) -> Worst {
  require outputs.size > 0, from + outputs.size <= samples.all.size

  claim is_largest(result, errors_of(outputs, from, samples, format), from, samples)

  spec errors = errors_of(outputs, from, samples, format)
  var worst = Worst(samples.all[from].input)
  spec var worst_at = 0
  for i, output in outputs {
    invariant 0 <= worst_at < outputs.size and (worst_at < i or worst_at == 0)
    invariant identical(worst.input, samples.all[from + worst_at].input)
    invariant if i == 0 {
      worst.size.value().top == 0
    } else {
      errors[worst_at].abs().equals(worst.size.value())
    }

    invariant every j in 0..i { errors[j].is_within(worst.size.value()) }
    invariant every j in 0..worst_at { not errors[j].reaches(worst.size.value()) }

    sample = samples.all[from + i]
    error = output_error(output, sample, samples, format)
    spec before = worst.size.value()
    proof equals_have_one_size(error.value(), errors[i], before)
    worst.include(sample.input, error)
    spec worst_at = if error.value().is_within(before) { worst_at } else { i }
  }

  worst
}

fn output_error(output: Int, sample: Sample, samples: Samples, format: Format) -> Ratio {
  proved require sample.is_exact(samples.kind, samples.input_places, samples.value_places)

  claim result.value().equals(true_error(output, sample, samples, format))

  estimate = Ratio {
    numerator: Integer.from_int(output),
    denominator: power_of_two(format.fraction_bits),
  }

  proof errors_agree(samples, sample, estimate.value(), samples.in_point_units(estimate.value()))
  sample.point.error_of(samples.to_point_units(estimate))
}

// The input word that's nearest to x, whether or not it fits.
pub spec fn word_of(format: Format, x: F64) -> Int { word_for(x, format.input_fraction_bits) }

// Whether x is exactly what some input word stands for.
pub spec fn is_word(format: Format, x: F64) -> Bool {
  format.holds(word_of(format, x)) and is_scaled(word_of(format, x), x, format.input_fraction_bits)
}

// These are the samples' inputs as words, and they rise.
pub spec fn are_words(words: [Int], samples: Samples, format: Format) -> Bool {
  words.size == samples.all.size
    and (every i, sample in samples.all {
      words[i] == word_of(format, sample.input) and is_word(format, sample.input)
    })
    and every j in 0..words.size {
      every i in 0..j { words[i] < words[j] }
    }
}

// Whether this refusal names x, and says truly why it isn't an input word.
pub spec fn is_bad_input(x: F64, reason: Refusal, format: Format) -> Bool {
  match reason {
    :input_overflow(named) => identical(named, x) and not format.holds(word_of(format, x))
    :input_not_a_word(named) =>
      identical(named, x) and format.holds(word_of(format, x)) and not is_word(format, x)
    else => false
  }
}

// The number that an output word stands for.
pub spec fn number_of(format: Format, output: Int) -> Fraction {
  Fraction { top: output, bottom: power(2, format.fraction_bits) }
}

pub spec fn true_error(output: Int, sample: Sample, samples: Samples, format: Format) -> Fraction {
  samples.kind.error(number_of(format, output), exact(sample.value))
}

pub spec fn errors_of(
  outputs: [Int],
  from: Int,
  samples: Samples,
  format: Format,
) -> List<Fraction> {
  range_list(0, outputs.size).map(
    i => true_error(outputs[i], samples.all.get(from + i) else samples.all[0], samples, format)
  )
}

// The errors are those of the samples from `from` on, and the worst is the first of the largest.
pub spec fn is_largest(worst: Worst, errors: [Fraction], from: Int, samples: Samples) -> Bool {
  any at in 0..errors.size { is_largest_at(at, worst, errors, from, samples) }
}

spec fn is_largest_at(
  at: Int,
  worst: Worst,
  errors: [Fraction],
  from: Int,
  samples: Samples,
) -> Bool {
  0 <= from + at < samples.all.size
    and identical(worst.input, samples.all[from + at].input)
    and is_first_largest(errors, at, worst.size.value())
}

spec fn is_first_largest(errors: [Fraction], at: Int, size: Fraction) -> Bool {
  0 <= at < errors.size
    and errors[at].abs().equals(size)
    and every j, error in errors { yields_to(error, j < at, size) }
}

// Among the samples whose words are from first to last, none does worse than the one at `input`,
// and none below it does as badly. `error` is the size of its error, rounded up.
pub spec fn is_worst_between(
  samples: Samples,
  format: Format,
  first: Int,
  last: Int,
  input: F64,
  error: F64,
  output_for: fn(Int) -> Int,
) -> Bool {
  opaque

  worst = samples.at(input)
  largest = true_error(output_for(word_of(format, input)), worst, samples, format).abs()
  identical(worst.input, input)
    and first <= word_of(format, input) <= last
    and rounds_outward_to(largest, error)
    and every sample in samples.all {
      word = word_of(format, sample.input)
      there = true_error(output_for(word), sample, samples, format)
      if first <= word <= last { yields_to(there, sample.input < input, largest) }
    }
}

// Whether an error is within the largest, and short of it if it comes earlier.
pub spec fn yields_to(error: Fraction, is_earlier: Bool, largest: Fraction) -> Bool {
  opaque

  error.is_within(largest) and not (is_earlier and error.reaches(largest))
}

// Whether some output word is within the tolerance at this sample.
pub spec fn has_an_output(
  sample: Sample,
  samples: Samples,
  format: Format,
  tolerance: F64,
) -> Bool {
  opaque

  any output: Int {
    format.holds(output) and true_error(output, sample, samples, format).is_within(exact(tolerance))
  }
}

// Whether some word that the output limits allow is within the tolerance at this sample.
pub spec fn has_an_allowed_output(
  sample: Sample,
  samples: Samples,
  format: Format,
  tolerance: F64,
  output_limits: OutputLimits,
) -> Bool {
  opaque

  any output: Int {
    output_limits.allow(output)
      and true_error(output, sample, samples, format).is_within(exact(tolerance))
  }
}

// The refusal names this sample, which is the lowest that no allowed word serves.
pub spec fn is_first_shut_out(
  sample: Sample,
  reason: Refusal,
  samples: Samples,
  format: Format,
  tolerance: F64,
  output_limits: OutputLimits,
) -> Bool {
  reason is :limits_miss_target(named)
    and identical(named, sample.input)
    and not has_an_allowed_output(sample, samples, format, tolerance, output_limits)
    and every lower in samples.all {
      lower.input >= sample.input
        or has_an_allowed_output(lower, samples, format, tolerance, output_limits)
    }
}

// Whether this refusal names x, and says truly whether its value is beyond the output words.
pub spec fn names_output(x: F64, value: F64, reason: Refusal, format: Format) -> Bool {
  fits = format.holds(word_for(value, format.fraction_bits))
  reason is :output_too_coarse(named) and identical(named, x) and fits
    or reason is :output_overflow(too_large) and identical(too_large, x) and not fits
}

// The refusal names this sample, which is the lowest that no output word serves.
pub spec fn is_first_unserved(
  sample: Sample,
  reason: Refusal,
  samples: Samples,
  format: Format,
  tolerance: F64,
) -> Bool {
  names_output(sample.input, sample.value, reason, format)
    and not has_an_output(sample, samples, format, tolerance)
    and every lower in samples.all {
      lower.input >= sample.input or has_an_output(lower, samples, format, tolerance)
    }
}
