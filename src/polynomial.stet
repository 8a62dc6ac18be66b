// Polynomials with exact coefficients.

import big { Integer }
import ./ratio { Ratio, binary_places, power_of_two, scaled }
import ./samples { Point, Samples, Worst }

// A polynomial that estimates a Point's y from its x. The coefficient of x^k is
// numerators[k] / denominator.
pub data Polynomial { numerators: List<Integer>, denominator: Integer } where denominator.sign() > 0

// Returns exactly the polynomial that has these coefficients for the function's own inputs and
// values, with the constant term first.
pub fn Polynomial.from_floats(coefficients: [F64], samples: Samples) -> Polynomial {
  require coefficients.size > 0, coefficients.all(c => c.is_finite())

  degree = coefficients.size - 1
  places = coefficients.map(binary_places).max() else panic("there's a coefficient")
  Polynomial {
    numerators: List.filled_by(coefficients.size, k => {
      scaled(coefficients[k], places + samples.value_places + (degree - k) * samples.input_places)
    }),
    denominator: power_of_two(places + degree * samples.input_places),
  }
}

// Returns the coefficients for the function's own inputs and values, with the constant term first.
pub fn Polynomial.coefficients(self, samples: Samples) -> List<Ratio> {
  denominator = @denominator.shl(samples.value_places)
  List.filled_by(@numerators.size, k => {
    Ratio { numerator: @numerators[k].shl(k * samples.input_places), denominator }
  })
}

pub fn Polynomial.error_at(self, point: Point) -> Ratio {
  var total = Integer.from_int(0)
  for numerator in reverse @numerators { total = total.mul(point.x).add(numerator) }
  point.error_of(Ratio { numerator: total, denominator: @denominator })
}

pub fn Polynomial.largest_error(self, samples: Samples) -> Worst {
  samples.largest(sample => @error_at(sample.point))
}
