// Rounds a polynomial to fixed point, and measures it by running it on every input of the grid.

import big { Integer, power }
import ./fixed_point { Format, horner, never_overflows, unbounded, word_for }
import ./float { exact }
import ./fraction { Fraction }
import ./ratio { Ratio, power_of_two }
import ./refusal { Refusal }
import ./samples { Limit, Sample, Samples }
import ./worst { Worst }

// A polynomial in fixed point that doesn't overflow at any input of its grid.
pub type IntegerVersion {
  pub readonly format: Format,
  // The coefficient of x^k is at position k.
  pub readonly coefficients: List<Int>,
  // The largest error on the grid, of the target's kind, worked out exactly and then rounded up. It
  // includes the rounding of the input, of the coefficients and of each product.
  pub readonly error: F64,
  // The lowest input that has that error.
  pub readonly worst_input: F64,
  // Rounding can take the error above a target that the polynomial met.
  pub readonly meets_target: Bool,
}

pub fn rounded(floats: [F64], format: Format, samples: Samples, limit: Limit) -> IntegerVersion
    fails Refusal {
  require floats.all(c => c.is_finite())

  claim if succeeds {
    result.format == format
      and result.coefficients.size == floats.size
      and every word in result.coefficients { format.holds(word) }
  }

  // The words are the coefficients, rounded. One that doesn't fit is refused, and no other is.
  claim if succeeds {
    every k, word in result.coefficients { word == word_for(floats[k], format.fraction_bits) }
  }

  claim if fails :coefficient_overflow(k) {
    k < floats.size and not format.holds(word_for(floats[k], format.fraction_bits))
  }

  // No overflow on the grid gets through.
  claim if succeeds {
    every sample in samples.all { runs_at(sample, result.coefficients, format) }
  }

  claim if succeeds {
    largest_error(result.coefficients, format, samples) returns worst
      and identical(result.error, worst.size.rounded_outward())
      and identical(result.worst_input, worst.input)
      and result.meets_target == not worst.size.value().exceeds(exact(limit))
  }

  var coefficients = List<Int>()
  for k, coefficient in floats {
    coefficients.push(format.encode_value(coefficient) else fail :coefficient_overflow(k))
  }

  worst = largest_error(coefficients, format, samples)
  IntegerVersion {
    format,
    coefficients,
    error: worst.size.rounded_outward(),
    worst_input: worst.input,
    meets_target: not worst.size.exceeds_float(limit),
  }
}

// Returns the output word for an input word, or none if the arithmetic overflows, as it may off the
// grid. `Format.encode_input` makes the one, and `Format.decode_value` reads the other.
pub fn IntegerVersion.evaluate(self, input: Int) -> Int? {
  claim (result is not none) == never_overflows(@format, @coefficients, input)
  claim if result is some(output) { output == unbounded(@format, @coefficients, input) }

  horner(@format, @coefficients, input)
}

fn largest_error(coefficients: [Int], format: Format, samples: Samples) -> Worst fails Refusal {
  claim succeeds == every sample in samples.all { runs_at(sample, coefficients, format) }

  // No sample's error is larger than the result, and the sample that it names has that error.
  claim if succeeds {
    (every sample in samples.all {
      true_error(sample, coefficients, format, samples).is_within(result.size.value())
    })
      and any sample in samples.all {
        identical(sample.input, result.input)
          and true_error(sample, coefficients, format, samples).reaches(result.size.value())
      }
  }

  var worst = Worst(samples.all[0].input)
  for at, sample in samples.all {
    invariant every i in 0..at {
      true_error(samples.all[i], coefficients, format, samples).is_within(worst.size.value())
    }

    worst.include(sample.input, error_at(sample, coefficients, format, samples))
  }

  worst
}

fn error_at(sample: Sample, coefficients: [Int], format: Format, samples: Samples) -> Ratio
    fails Refusal {
  claim succeeds == runs_at(sample, coefficients, format)
  claim if succeeds {
    result.value() == true_error(sample, coefficients, format, samples)
  }

  input = format.encode_input(sample.input) else fail :input_overflow(sample.input)
  output = horner(format, coefficients, input) else fail :arithmetic_overflow(sample.input)
  estimate = Ratio {
    numerator: Integer.from_int(output),
    denominator: power_of_two(format.fraction_bits),
  }

  sample.point.error_of(samples.to_point_units(estimate))
}

spec fn runs_at(sample: Sample, coefficients: [Int], format: Format) -> Bool {
  format.encode_input(sample.input) is some(input) and never_overflows(format, coefficients, input)
}

// The error of the integer arithmetic's output, at a sample where it runs.
spec fn true_error(
  sample: Sample,
  coefficients: [Int],
  format: Format,
  samples: Samples,
) -> Fraction {
  output = unbounded(format, coefficients, format.encode_input(sample.input) else 0)
  top = output * power(2, samples.value_places)
  sample.point.true_error(Fraction { top, bottom: power(2, format.fraction_bits) })
}
