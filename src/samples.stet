// The function's values on the grid, and the one definition of an error.
//
// Each sample is kept twice: as floats, and as whole numbers, so that the rest of the package can
// work exactly. All inputs are multiplied by one power of two to make them whole, and all values by
// another.

import big { Integer }
import ./float { binary_places, scaled }
import ./fraction { Fraction }
import ./ratio { Ratio, is_positive, power_of_two }
import ./refusal { Refusal }

pub type ErrorKind = absolute | relative

// A sample in whole numbers. A difference from y is divided by `scale` to give the error.
pub data Point { x: Integer, y: Integer, scale: Integer } where is_positive(scale)

pub data Sample { input: F64, value: F64, point: Point }

// The samples are in rising order of input, with no input twice.
pub type Samples {
  pub readonly all: List<Sample>,
  pub readonly kind: ErrorKind,
  pub readonly input_places: Size,
  pub readonly value_places: Size,
} where all.size > 0

// Calls the function once for each item of the grid, which may be in any order and have repeats.
pub fn Samples.of(function: fn(F64) -> F64, grid: [F64], kind: ErrorKind) -> Samples fails Refusal {
  var pairs = List<(F64, F64)>()
  for input in grid {
    if not input.is_finite() { fail :input_not_finite(input) }
    value = function(input)
    if not value.is_finite() { fail :value_not_finite(input) }
    if kind == :relative and value == 0.0 { fail :relative_to_zero(input) }
    pairs.push((input, value))
  }

  pairs.sort_by(((input, _)) => input)
  input_places = pairs.map(((input, _)) => binary_places(input)).max() else fail :empty_grid
  value_places = pairs.map(((_, value)) => binary_places(value)).max() else fail :empty_grid

  var all = List<Sample>()
  for (input, value) in pairs {
    if all.last() is some(last) and last.input == input {
      // Keeping just one of two values would hide the error at the other.
      if last.value != value { fail :two_values(input) }
      continue
    }

    y = scaled(value, value_places)
    scale = match kind {
      :absolute => power_of_two(value_places)
      :relative => y.abs()
    }

    all.push(Sample { input, value, point: Point { x: scaled(input, input_places), y, scale } })
  }

  Samples { all, kind, input_places, value_places }
}

// Returns the error of an estimate of y, which is positive if the estimate is too high.
pub fn Point.error_of(self, estimate: Ratio) -> Ratio {
  claim result.value() == @true_error(estimate.value())

  Ratio {
    numerator: estimate.numerator.sub(@y.mul(estimate.denominator)),
    denominator: @scale.mul(estimate.denominator),
  }
}

// Turns an estimate of the function's value into an estimate of a Point's y.
pub fn Samples.to_point_units(self, estimate: Ratio) -> Ratio {
  Ratio { numerator: estimate.numerator.shl(@value_places), denominator: estimate.denominator }
}

// This is (estimate - y) / scale.
pub spec fn Point.true_error(self, estimate: Fraction) -> Fraction {
  Fraction {
    top: estimate.top - @y.value() * estimate.bottom,
    bottom: @scale.value() * estimate.bottom,
  }
}
