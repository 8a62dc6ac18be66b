// Polynomials with exact coefficients.

import big { Integer }
import ./float { binary_places, scaled }
import ./fraction { Fraction }
import ./ratio { Ratio, is_positive, power_of_two }
import ./samples { Point, Samples }
import ./worst { Worst }

// A polynomial that estimates a Point's y from its x. The coefficient of x^k is
// numerators[k] / denominator.
pub data Polynomial { numerators: List<Integer>, denominator: Integer }
  where is_positive(denominator)

// Returns exactly the polynomial that has these coefficients for the function's own inputs and
// values, with the constant term first.
pub fn Polynomial.from_floats(coefficients: [F64], samples: Samples) -> Polynomial {
  require coefficients.size > 0, coefficients.all(c => c.is_finite())

  degree = coefficients.size - 1
  places = coefficients.map(binary_places).max() else panic("there's a coefficient")
  Polynomial {
    numerators: List.filled_by(coefficients.size, k => {
      scaled(coefficients[k], places + samples.value_places + (degree - k) * samples.input_places)
    }),
    denominator: power_of_two(places + degree * samples.input_places),
  }
}

// Returns the coefficients for the function's own inputs and values, with the constant term first.
pub fn Polynomial.coefficients(self, samples: Samples) -> List<Ratio> {
  denominator = @denominator.shl(samples.value_places)
  List.filled_by(@numerators.size, k => {
    Ratio { numerator: @numerators[k].shl(k * samples.input_places), denominator }
  })
}

pub fn Polynomial.error_at(self, point: Point) -> Ratio {
  claim result.value() == @true_error(point)

  var total = Integer.from_int(0)
  for numerator in reverse @numerators { total = total.mul(point.x).add(numerator) }

  point.error_of(Ratio { numerator: total, denominator: @denominator })
}

pub fn Polynomial.largest_error(self, samples: Samples) -> Worst {
  claim @has_largest_error(samples, result)

  var worst = Worst(samples.all[0].input)
  for at, sample in samples.all {
    invariant every i in 0..at {
      @true_error(samples.all[i].point).is_within(worst.size.value())
    }

    invariant any other in samples.all {
      identical(other.input, worst.input) and @true_error(other.point).reaches(worst.size.value())
    }

    worst.include(sample.input, @error_at(sample.point))
  }

  worst
}

// The value at x of the polynomial with these whole coefficients.
pub spec fn value_at(coefficients: [Integer], x: Int) -> Int {
  if coefficients.size == 0 {
    0
  } else {
    coefficients[0].value() + x * value_at(coefficients[1..], x)
  }
}

pub spec fn Polynomial.true_error(self, point: Point) -> Fraction {
  point.true_error(Fraction {
    top: value_at(@numerators, point.x.value()),
    bottom: @denominator.value(),
  })
}

// No sample's error is larger than the worst, and the sample that it names has that error.
pub spec fn Polynomial.has_largest_error(self, samples: Samples, worst: Worst) -> Bool {
  (every sample in samples.all { @true_error(sample.point).is_within(worst.size.value()) })
    and any sample in samples.all {
      identical(sample.input, worst.input) and @true_error(sample.point).reaches(worst.size.value())
    }
}
