// Polynomials with exact coefficients.

part proofs/polynomial

import big { Integer, exponents_add, power }
import ./float { binary_places, exact, exact_all, is_scaled, scaled }
import ./fraction { Fraction }
import ./ratio { Ratio, is_positive, power_of_two }
import ./samples { ErrorKind, Point, Sample, Samples, errors_agree }
import ./worst { Worst }

// A polynomial that estimates a Point's y from its x. The coefficient of x^k is
// numerators[k] / denominator.
pub data Polynomial { numerators: List<Integer>, denominator: Integer }
  where is_positive(denominator)

// Returns exactly the polynomial that has these coefficients for the function's own inputs and
// values, with the constant term first.
pub fn Polynomial.from_floats(coefficients: [F64], samples: Samples) -> Polynomial {
  require coefficients.size > 0, coefficients.all(c => c.is_finite())

  claim result.value().stands_for(exact_all(coefficients), samples)

  degree = coefficients.size - 1
  places = coefficients.map(binary_places).max() else panic("there's a coefficient")
  numerators = List.filled_by(coefficients.size, k => {
    scaled(coefficients[k], places + samples.value_places + (degree - k) * samples.input_places)
  })

  denominator = power_of_two(places + degree * samples.input_places)
  prove every k in 0..coefficients.size {
    samples.is_term(numerators[k].value(), denominator.value(), exact(coefficients[k]), k)
  } by {
    scaled_float_is_a_term(samples, numerators[k].value(), coefficients[k], places, degree, k)
  }

  Polynomial { numerators, denominator }
}

// Returns the coefficients for the function's own inputs and values, with the constant term first.
pub fn Polynomial.coefficients(self, samples: Samples) -> List<Ratio> {
  claim @value().stands_for(result.map(ratio => ratio.value()), samples)

  @in_units(samples.input_places, samples.value_places)
}

// Returns the coefficients for x / 2^input_places and y / 2^value_places.
pub fn Polynomial.in_units(self, input_places: Size, value_places: Size) -> List<Ratio> {
  denominator = @denominator.shl(value_places)
  List.filled_by(@numerators.size, k => {
    Ratio { numerator: @numerators[k].shl(k * input_places), denominator }
  })
}

pub fn Polynomial.error_at(self, point: Point) -> Ratio {
  claim result.value() == @true_error(point)

  @shrunk(@magnified_error_at(point))
}

// Returns the error times the polynomial's denominator. That's the same for every point, and is so
// long that leaving it in would be most of the work of comparing two errors.
fn Polynomial.magnified_error_at(self, point: Point) -> Ratio {
  claim result.value() == @magnified_error(point)

  var total = Integer.from_int(0)
  for numerator in reverse @numerators { total = total.mul(point.x).add(numerator) }

  Ratio { numerator: total.sub(point.y.mul(@denominator)), denominator: point.scale }
}

fn Polynomial.shrunk(self, magnified: Ratio) -> Ratio {
  Ratio { ..magnified, denominator: magnified.denominator.mul(@denominator) }
}

pub fn Polynomial.largest_error(self, samples: Samples) -> Worst {
  claim result.is_largest(samples, sample => @true_error(sample.point))

  var worst = Worst(samples.all[0].input)
  for at, sample in samples.all {
    invariant every i in 0..at {
      @magnified_error(samples.all[i].point).is_within(worst.size.value())
    }

    // The worst is always an error that some sample really has.
    invariant any other in samples.all {
      identical(other.input, worst.input)
        and @magnified_error(other.point).reaches(worst.size.value())
    }

    worst.include(sample.input, @magnified_error_at(sample.point))
  }

  size = @shrunk(worst.size)
  prove every sample in samples.all {
    @true_error(sample.point).is_within(size.value())
        == @magnified_error(sample.point).is_within(worst.size.value())
      and @true_error(sample.point).reaches(size.value())
        == @magnified_error(sample.point).reaches(worst.size.value())
  } by {
    shrinking_keeps_the_order(
      @magnified_error(sample.point),
      worst.size.value(),
      @denominator.value(),
    )
  }

  Worst { ..worst, size }
}

// The value at x of a polynomial in the caller's own units, with the constant term first.
pub spec fn value_of(coefficients: [Fraction], x: Fraction) -> Fraction {
  if coefficients.size == 0 { return Fraction { top: 0, bottom: 1 } }
  coefficients[0].plus(x.times(value_of(coefficients[1..], x)))
}

// The error of such a polynomial at a sample.
pub spec fn error_of(coefficients: [Fraction], sample: Sample, kind: ErrorKind) -> Fraction {
  kind.error(value_of(coefficients, exact(sample.input)), exact(sample.value))
}

// Any polynomial at all that the caller might have used instead.
pub spec data Rival { coefficients: List<Fraction> }

// A Polynomial as claims see it, with no limit on its numbers.
pub spec data Scaled { numerators: List<Int>, denominator: Int } where denominator > 0

pub spec fn Polynomial.value(self) -> Scaled {
  Scaled { numerators: @numerators.map(n => n.value()), denominator: @denominator.value() }
}

// Whether this is the polynomial that has these coefficients in the caller's units.
pub spec fn Scaled.stands_for(self, coefficients: [Fraction], samples: Samples) -> Bool {
  @numerators.size == coefficients.size and every k in 0..coefficients.size {
    samples.is_term(@numerators[k], @denominator, coefficients[k], k)
  }
}

// The value at x of the polynomial with these whole coefficients.
pub spec fn value_at(coefficients: [Int], x: Int) -> Int {
  if coefficients.size == 0 { 0 } else { coefficients[0] + x * value_at(coefficients[1..], x) }
}

pub spec fn Scaled.true_error(self, point: Point) -> Fraction {
  point.true_error(Fraction { top: value_at(@numerators, point.x.value()), bottom: @denominator })
}

pub spec fn Polynomial.true_error(self, point: Point) -> Fraction { @value().true_error(point) }

spec fn Polynomial.magnified_error(self, point: Point) -> Fraction {
  Fraction { top: @true_error(point).top, bottom: point.scale.value() }
}
