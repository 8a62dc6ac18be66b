// Why the largest of a run's errors is the worst among the words that the run covers.

part of output_error

pub proof fn the_largest_is_the_worst(
  samples: Samples,
  format: Format,
  words: [Int],
  from: Int,
  outputs: [Int],
  worst: Worst,
  error: F64,
  output_for: fn(Int) -> Int,
) {
  spec errors = errors_of(outputs, from, samples, format)
  spec size = worst.size.value()
  spec to = from + outputs.size

  require are_words(words, samples, format), 0 <= from < to <= words.size
  require every i, output in outputs { output == output_for(words[from + i]) }
  require is_largest(worst, errors, from, samples), rounds_outward_to(size, error)

  claim is_worst_between(
    samples,
    format,
    words[from],
    words[to - 1],
    worst.input,
    error,
    output_for,
  )

  prove every i in from..to {
    true_error(output_for(words[i]), samples.all[i], samples, format) == errors[i - from]
  }

  prove every at in 0..errors.size {
    if is_largest_at(at, worst, errors, from, samples) {
      is_worst_between(samples, format, words[from], words[to - 1], worst.input, error, output_for)
    }
  } by {
    the_size_is_an_errors(errors, at, size, error)
    positions_are_words(samples, format, words, from, errors, at, error, output_for)
  }
}

proof fn the_size_is_an_errors(errors: [Fraction], at: Int, size: Fraction, error: F64) {
  require is_first_largest(errors, at, size), rounds_outward_to(size, error)

  spec largest = errors[at].abs()

  claim is_first_largest(errors, at, largest) and rounds_outward_to(largest, error)
}

// Rounding up never takes an error across the tolerance, which is a float.
pub proof fn the_largest_stays_within(
  worst: Worst,
  errors: [Fraction],
  from: Int,
  samples: Samples,
  error: F64,
  tolerance: Tolerance,
) {
  spec size = worst.size.value()

  require is_largest(worst, errors, from, samples), not size.exceeds(exact(tolerance))
  require rounds_outward_to(size, error)

  claim error <= tolerance

  prove every at in 0..errors.size {
    if errors[at].abs().equals(size) { size.top >= 0 }
  }

  float.outward_keeps_its_side(size, error, tolerance)
}

// If the worst error is within a tolerance once it's rounded up, so is any other.
proof fn within_tolerance(
  other: Fraction,
  is_earlier: Bool,
  largest: Fraction,
  error: F64,
  tolerance: Tolerance,
) {
  require yields_to(other, is_earlier, largest), largest.top >= 0
  require rounds_outward_to(largest, error), error <= tolerance

  claim other.is_within(exact(tolerance))

  float.outward_keeps_its_side(largest, error, tolerance)
}

pub proof fn all_are_within_tolerance(
  samples: Samples,
  format: Format,
  first: Int,
  last: Int,
  input: F64,
  error: F64,
  tolerance: Tolerance,
  output_for: fn(Int) -> Int,
) {
  require is_worst_between(samples, format, first, last, input, error, output_for),
    error <= tolerance

  spec largest =
    true_error(output_for(word_of(format, input)), samples.at(input), samples, format).abs()

  claim every sample in samples.all {
    if first <= word_of(format, sample.input) <= last {
      true_error(output_for(word_of(format, sample.input)), sample, samples, format)
        .is_within(exact(tolerance))
    }
  } by {
    spec there = true_error(output_for(word_of(format, sample.input)), sample, samples, format)
    within_tolerance(there, sample.input < input, largest, error, tolerance)
  }
}

proof fn positions_are_words(
  samples: Samples,
  format: Format,
  words: [Int],
  from: Int,
  errors: [Fraction],
  at: Int,
  error: F64,
  output_for: fn(Int) -> Int,
) {
  spec to = from + errors.size

  require are_words(words, samples, format), 0 <= from < to <= words.size, 0 <= at < errors.size
  require is_first_largest(errors, at, errors[at].abs()), rounds_outward_to(errors[at].abs(), error)
  require every i in from..to {
    true_error(output_for(words[i]), samples.all[i], samples, format) == errors[i - from]
  }

  spec worst = samples.all[from + at]

  claim is_worst_between(
    samples,
    format,
    words[from],
    words[to - 1],
    worst.input,
    error,
    output_for,
  )

  prove words[from] <= words[from + at] <= words[to - 1]
    and words[from + at] == word_of(format, worst.input)
  spec largest = true_error(output_for(word_of(format, worst.input)), worst, samples, format).abs()
  prove largest == errors[at].abs() and identical(samples.at(worst.input), worst)
  prove every i, sample in samples.all {
    word = word_of(format, sample.input)
    there = true_error(output_for(word), sample, samples, format)
    if words[from] <= word <= words[to - 1] {
      yields_to(there, sample.input < worst.input, largest)
    }
  } by {
    if words[from] <= words[i] <= words[to - 1] {
      prove from <= i < to and (sample.input < worst.input) == (i - from < at)
    }
  }
}
