// Why what's checked in a Point's units holds for the caller's floats.

part of words

proof fn same_in_a_points_units(samples: Samples, sample: Sample, word: Int, places: Int) {
  require is_scaled(sample.point.x.value(), sample.input, samples.input_places)

  claim is_scaled(word, sample.input, places)
    == (sample.point.x.value() * power(2, places) == word * power(2, samples.input_places))
}

proof fn words_rise(format: Format, low: F64, high: F64) {
  require low.is_finite(), high.is_finite(), low < high
  require is_word(format, low), is_word(format, high)

  claim word_of(format, low) < word_of(format, high)

  float.floats_compare_exactly(high, low)
}

pub proof fn the_largest_is_the_worst(
  samples: Samples,
  format: Format,
  words: [Int],
  from: Int,
  outputs: [Int],
  worst: Worst,
  error: F64,
  output_for: fn(Int) -> Int,
) {
  spec errors = errors_of(outputs, from, samples, format)
  spec size = worst.size.value()
  spec to = from + outputs.size

  require are_words(words, samples, format), 0 <= from < to <= words.size
  require every i, output in outputs { output == output_for(words[from + i]) }
  require is_largest(worst, errors, from, samples), rounds_outward_to(size, error)

  claim is_worst_between(
    samples,
    format,
    words[from],
    words[to - 1],
    worst.input,
    error,
    output_for,
  )

  prove every i in from..to {
    true_error(output_for(words[i]), samples.all[i], samples, format) == errors[i - from]
  }

  prove every at in 0..errors.size {
    if is_largest_at(at, worst, errors, from, samples) {
      is_worst_between(samples, format, words[from], words[to - 1], worst.input, error, output_for)
    }
  } by {
    the_size_is_an_errors(errors, at, size, error)
    positions_are_words(samples, format, words, from, errors, at, error, output_for)
  }
}

proof fn the_size_is_an_errors(errors: [Fraction], at: Int, size: Fraction, error: F64) {
  require is_first_largest(errors, at, size), rounds_outward_to(size, error)

  spec largest = errors[at].abs()

  claim is_first_largest(errors, at, largest) and rounds_outward_to(largest, error)
}

// If the worst error is within a tolerance once it's rounded up, so is any other.
proof fn within_tolerance(
  other: Fraction,
  is_earlier: Bool,
  largest: Fraction,
  error: F64,
  tolerance: Tolerance,
) {
  require yields_to(other, is_earlier, largest), largest.top >= 0
  require rounds_outward_to(largest, error), error <= tolerance

  claim other.is_within(exact(tolerance))

  float.outward_keeps_its_side(largest, error, tolerance)
}

pub proof fn all_are_within_tolerance(
  samples: Samples,
  format: Format,
  first: Int,
  last: Int,
  input: F64,
  error: F64,
  tolerance: Tolerance,
  output_for: fn(Int) -> Int,
) {
  require is_worst_between(samples, format, first, last, input, error, output_for),
    error <= tolerance

  spec largest =
    true_error(output_for(word_of(format, input)), samples.at(input), samples, format).abs()

  claim every sample in samples.all {
    if first <= word_of(format, sample.input) <= last {
      true_error(output_for(word_of(format, sample.input)), sample, samples, format)
        .is_within(exact(tolerance))
    }
  } by {
    spec there = true_error(output_for(word_of(format, sample.input)), sample, samples, format)
    within_tolerance(there, sample.input < input, largest, error, tolerance)
  }
}

proof fn positions_are_words(
  samples: Samples,
  format: Format,
  words: [Int],
  from: Int,
  errors: [Fraction],
  at: Int,
  error: F64,
  output_for: fn(Int) -> Int,
) {
  spec to = from + errors.size

  require are_words(words, samples, format), 0 <= from < to <= words.size, 0 <= at < errors.size
  require is_first_largest(errors, at, errors[at].abs()), rounds_outward_to(errors[at].abs(), error)
  require every i in from..to {
    true_error(output_for(words[i]), samples.all[i], samples, format) == errors[i - from]
  }

  spec worst = samples.all[from + at]

  claim is_worst_between(
    samples,
    format,
    words[from],
    words[to - 1],
    worst.input,
    error,
    output_for,
  )

  prove words[from] <= words[from + at] <= words[to - 1]
    and words[from + at] == word_of(format, worst.input)
  spec largest = true_error(output_for(word_of(format, worst.input)), worst, samples, format).abs()
  prove largest == errors[at].abs() and identical(samples.at(worst.input), worst)
  prove every i, sample in samples.all {
    word = word_of(format, sample.input)
    there = true_error(output_for(word), sample, samples, format)
    if words[from] <= word <= words[to - 1] {
      yields_to(there, sample.input < worst.input, largest)
    }
  } by {
    if words[from] <= words[i] <= words[to - 1] {
      prove from <= i < to and (sample.input < worst.input) == (i - from < at)
    }
  }
}

spec fn is_no_further(word: Int, other: Int, number: Fraction) -> Bool {
  (word * number.bottom - number.top).abs() <= (other * number.bottom - number.top).abs()
}

proof fn no_further_word_does_better(
  nearest: Int,
  other: Int,
  sample: Sample,
  samples: Samples,
  format: Format,
  size: Fraction,
) {
  spec number = Fraction {
    top: sample.point.y.value() * power(2, format.fraction_bits),
    bottom: power(2, samples.value_places),
  }

  require sample.is_exact(samples.kind, samples.input_places, samples.value_places)
  require is_no_further(nearest, other, number)

  require true_error(other, sample, samples, format).is_within(size)

  claim true_error(nearest, sample, samples, format).is_within(size)

  spec near = samples.in_point_units(number_of(format, nearest))
  spec far = samples.in_point_units(number_of(format, other))
  errors_agree(samples, sample, number_of(format, nearest), near)
  errors_agree(samples, sample, number_of(format, other), far)
  equals_have_one_size(
    sample.point.true_error(near),
    true_error(nearest, sample, samples, format),
    size,
  )
  equals_have_one_size(
    sample.point.true_error(far),
    true_error(other, sample, samples, format),
    size,
  )
  mul_monotonic(
    sample.point.true_error(near).abs().top,
    sample.point.true_error(far).abs().top,
    size.bottom,
  )
}

// If any output word is within the tolerance, the nearest is.
proof fn the_nearest_decides(
  nearest: Int,
  sample: Sample,
  samples: Samples,
  format: Format,
  tolerance: F64,
  error: Fraction,
) {
  spec number = Fraction {
    top: sample.point.y.value() * power(2, format.fraction_bits),
    bottom: power(2, samples.value_places),
  }

  require sample.is_exact(samples.kind, samples.input_places, samples.value_places)
  require is_nearest_word(nearest, number, format),
    error.equals(true_error(nearest, sample, samples, format))

  claim has_an_output(sample, samples, format, tolerance) == error.is_within(exact(tolerance))

  equals_have_one_size(error, true_error(nearest, sample, samples, format), exact(tolerance))
  prove every other: Int {
    if format.holds(other)
        and true_error(other, sample, samples, format).is_within(exact(tolerance)) {
      error.is_within(exact(tolerance))
    }
  } by {
    no_further_word_does_better(nearest, other, sample, samples, format, exact(tolerance))
  }
}

// If any word that the output limits allow is within the tolerance, the nearest is once it's held.
proof fn the_held_nearest_decides(
  nearest: Int,
  sample: Sample,
  samples: Samples,
  format: Format,
  tolerance: F64,
  output_limits: OutputLimits,
  error: Fraction,
) {
  spec held = output_limits.held(nearest)
  spec number = Fraction {
    top: sample.point.y.value() * power(2, format.fraction_bits),
    bottom: power(2, samples.value_places),
  }

  require sample.is_exact(samples.kind, samples.input_places, samples.value_places)
  require is_nearest_word(nearest, number, format), output_limits.fit(format)
  require error.equals(true_error(held, sample, samples, format))

  claim has_an_allowed_output(sample, samples, format, tolerance, output_limits)
    == error.is_within(exact(tolerance))

  equals_have_one_size(error, true_error(held, sample, samples, format), exact(tolerance))
  prove every other: Int {
    if output_limits.allow(other)
        and true_error(other, sample, samples, format).is_within(exact(tolerance)) {
      error.is_within(exact(tolerance))
    }
  } by {
    no_further_word_does_better(held, other, sample, samples, format, exact(tolerance))
  }
}
