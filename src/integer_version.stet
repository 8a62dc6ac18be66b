// Rounds a polynomial to fixed point, and measures it by running it on every input of the grid.

import big { Integer }
import ./fixed_point { Format, horner }
import ./ratio { Ratio, power_of_two }
import ./refusal { Refusal }
import ./samples { Sample, Samples }
import ./worst { Worst }

// A polynomial in fixed point that doesn't overflow at any input of its grid.
pub type IntegerVersion {
  pub readonly format: Format,
  // The coefficient of x^k is at position k.
  pub readonly coefficients: List<Int>,
  // The largest error on the grid, of the target's kind, worked out exactly and then rounded up. It
  // includes the rounding of the input, of the coefficients and of each product.
  pub readonly error: F64,
  // The lowest input that has that error.
  pub readonly worst_input: F64,
  // Rounding can take the error above a target that the polynomial met.
  pub readonly meets_target: Bool,
}

pub fn rounded(floats: [F64], format: Format, samples: Samples, limit: Ratio) -> IntegerVersion
    fails Refusal {
  var coefficients = List<Int>()
  for power, coefficient in floats {
    coefficients.push(format.encode_value(coefficient) else fail :coefficient_overflow(power))
  }

  var worst = Worst(samples.all[0].input)
  for sample in samples.all {
    worst.include(sample.input, error_at(sample, coefficients, format, samples))
  }

  IntegerVersion {
    format,
    coefficients,
    error: worst.size.rounded_outward(),
    worst_input: worst.input,
    meets_target: not worst.size.exceeds(limit),
  }
}

// Returns the output word for an input word, or none if the arithmetic overflows, as it may off the
// grid. `Format.encode_input` makes the one, and `Format.decode_value` reads the other.
pub fn IntegerVersion.evaluate(self, input: Int) -> Int? { horner(@format, @coefficients, input) }

fn error_at(sample: Sample, coefficients: [Int], format: Format, samples: Samples) -> Ratio
    fails Refusal {
  input = format.encode_input(sample.input) else fail :input_overflow(sample.input)
  output = horner(format, coefficients, input) else fail :arithmetic_overflow(sample.input)
  estimate = Ratio {
    numerator: Integer.from_int(output),
    denominator: power_of_two(format.fraction_bits),
  }

  sample.point.error_of(samples.to_point_units(estimate))
}
