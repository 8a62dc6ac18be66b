// Measures the errors of a device's output words.

part proofs/output_error

import big { Integer, power }
import ./fixed_point { Format }
import ./float { exact, rounds_outward_to }
import ./fraction { Fraction, equals_have_one_size }
import ./input_words { are_words, word_of }
import ./ratio { Ratio, power_of_two }
import ./samples { Sample, Samples, Tolerance, errors_agree }
import ./worst { Worst }

// Returns the exact error of an output word, for an integer version or a routine.
pub fn output_error(output: Int, sample: Sample, samples: Samples, format: Format) -> Ratio {
  proved require sample.is_exact(samples.kind, samples.input_places, samples.value_places)

  claim result.value().equals(true_error(output, sample, samples, format))

  estimate = Ratio {
    numerator: Integer.from_int(output),
    denominator: power_of_two(format.fraction_bits),
  }

  proof errors_agree(samples, sample, estimate.value(), samples.in_point_units(estimate.value()))
  sample.point.error_of(samples.to_point_units(estimate))
}

// The first of the output words is for the sample at `from`.
pub fn largest_error(outputs: [Int], from: Size, samples: Samples, format: Format) -> Worst {
  require outputs.size > 0, from + outputs.size <= samples.all.size

  claim is_largest(result, errors_of(outputs, from, samples, format), from, samples)

  spec errors = errors_of(outputs, from, samples, format)
  var worst = Worst(samples.all[from].input)
  spec var worst_at = 0
  for i, output in outputs {
    invariant 0 <= worst_at < outputs.size and (worst_at < i or worst_at == 0)
    invariant identical(worst.input, samples.all[from + worst_at].input)
    invariant if i == 0 {
      worst.size.value().top == 0
    } else {
      errors[worst_at].abs().equals(worst.size.value())
    }

    invariant every j in 0..i { errors[j].is_within(worst.size.value()) }
    invariant every j in 0..worst_at { not errors[j].reaches(worst.size.value()) }

    sample = samples.all[from + i]
    error = output_error(output, sample, samples, format)
    spec before = worst.size.value()
    proof equals_have_one_size(error.value(), errors[i], before)
    worst.include(sample.input, error)
    spec worst_at = if error.value().is_within(before) { worst_at } else { i }
  }

  worst
}

// The number that an output word stands for.
pub spec fn number_of(format: Format, output: Int) -> Fraction {
  Fraction { top: output, bottom: power(2, format.fraction_bits) }
}

pub spec fn true_error(output: Int, sample: Sample, samples: Samples, format: Format) -> Fraction {
  samples.kind.error(number_of(format, output), exact(sample.value))
}

pub spec fn errors_of(
  outputs: [Int],
  from: Int,
  samples: Samples,
  format: Format,
) -> List<Fraction> {
  range_list(0, outputs.size).map(
    i => true_error(outputs[i], samples.all.get(from + i) else samples.all[0], samples, format)
  )
}

// The errors are those of the samples from `from` on, and the worst is the first of the largest.
pub spec fn is_largest(worst: Worst, errors: [Fraction], from: Int, samples: Samples) -> Bool {
  any at in 0..errors.size { is_largest_at(at, worst, errors, from, samples) }
}

spec fn is_largest_at(
  at: Int,
  worst: Worst,
  errors: [Fraction],
  from: Int,
  samples: Samples,
) -> Bool {
  0 <= from + at < samples.all.size
    and identical(worst.input, samples.all[from + at].input)
    and is_first_largest(errors, at, worst.size.value())
}

spec fn is_first_largest(errors: [Fraction], at: Int, size: Fraction) -> Bool {
  0 <= at < errors.size
    and errors[at].abs().equals(size)
    and every j, error in errors { yields_to(error, j < at, size) }
}

// Among the samples whose words are from first to last, none does worse than the one at `input`,
// and none below it does as badly. `error` is the size of its error, rounded up.
pub spec fn is_worst_between(
  samples: Samples,
  format: Format,
  first: Int,
  last: Int,
  input: F64,
  error: F64,
  output_for: fn(Int) -> Int,
) -> Bool {
  opaque

  worst = samples.at(input)
  largest = true_error(output_for(word_of(format, input)), worst, samples, format).abs()
  identical(worst.input, input)
    and first <= word_of(format, input) <= last
    and rounds_outward_to(largest, error)
    and every sample in samples.all {
      word = word_of(format, sample.input)
      there = true_error(output_for(word), sample, samples, format)
      if first <= word <= last { yields_to(there, sample.input < input, largest) }
    }
}

// Whether an error is within the largest, and short of it if it comes earlier.
pub spec fn yields_to(error: Fraction, is_earlier: Bool, largest: Fraction) -> Bool {
  opaque

  error.is_within(largest) and not (is_earlier and error.reaches(largest))
}
