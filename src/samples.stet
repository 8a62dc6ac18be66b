// The function's values on the grid, and the one definition of an error.
//
// Each sample is kept twice: as floats, and as whole numbers, so that the rest of the package can
// work exactly. All inputs are multiplied by one power of two to make them whole, and all values by
// another.

part proofs/samples

import big { Integer, power }
import ./float { binary_places, exact, is_scaled, scaled }
import ./fraction { Fraction }
import ./ratio { Ratio, is_positive, power_of_two }
import ./refusal { Refusal }

pub type ErrorKind = absolute | relative

// The size of a target, which is the largest error allowed. A "limit" is always on an output.
pub type Tolerance = F64 where it.is_finite() and it >= 0.0

// A sample in whole numbers. A difference from y is divided by `scale` to give the error.
pub data Point { x: Integer, y: Integer, scale: Integer } where is_positive(scale)

pub data Sample { input: F64, value: F64, point: Point }

// The samples are in rising order of input, with no input twice.
pub type Samples {
  pub readonly all: List<Sample>,
  pub readonly kind: ErrorKind,
  pub readonly input_places: Size,
  pub readonly value_places: Size,
} where all.size > 0
  claim every sample in @all { sample.is_exact(@kind, @input_places, @value_places) }
  claim every j in 0..@all.size {
    every i in 0..j { @all[i].input < @all[j].input }
  }

// Calls the function once for each item of the grid, which may be in any order and have repeats.
pub fn Samples.of(function: fn(F64) -> F64, grid: [F64], kind: ErrorKind) -> Samples fails Refusal {
  claim if succeeds { result.kind == kind and result.are_from(function, grid) }
  claim if fails reason { is_bad_grid(reason, function, grid, kind) }

  var rows = evaluated(function, grid, kind)
  rows.sort_by(row => row.input)
  Samples.of_sorted(rows, kind)
}

data Row { input: F64, value: F64 }

fn evaluated(function: fn(F64) -> F64, grid: [F64], kind: ErrorKind) -> List<Row> fails Refusal {
  claim if succeeds {
    result.size == grid.size and every i, row in result {
      identical(row.input, grid[i])
        and identical(row.value, function(grid[i]))
        and has_an_error(row.input, row.value, kind)
    }
  }

  claim if fails reason { is_bad_grid(reason, function, grid, kind) }

  var rows = List<Row>()
  for at, input in grid {
    invariant rows.size == at and every i, row in rows {
      identical(row.input, grid[i])
        and identical(row.value, function(grid[i]))
        and has_an_error(row.input, row.value, kind)
    }

    if not input.is_finite() { fail :input_not_finite(input) }
    value = function(input)
    if not value.is_finite() { fail :value_not_finite(input) }
    if kind == :relative and value == 0.0 { fail :relative_to_zero(input) }
    rows.push(Row { input, value })
  }

  rows
}

fn Samples.of_sorted(rows: [Row], kind: ErrorKind) -> Samples fails Refusal {
  proved require every row in rows { has_an_error(row.input, row.value, kind) }
  proved require every j in 0..rows.size {
    every i in 0..j { rows[i].input <= rows[j].input }
  }

  claim if succeeds { result.kind == kind and are_the_same(result.all, rows) }
  claim if fails reason {
    reason is :empty_grid and rows.size == 0
      or reason is :two_values(x) and any a in rows {
        any b in rows { a.input == x and b.input == x and a.value != b.value }
      }
  }

  input_places = rows.map(row => binary_places(row.input)).max() else fail :empty_grid
  value_places = rows.map(row => binary_places(row.value)).max() else fail :empty_grid

  var all = List<Sample>()
  for at, row in rows {
    invariant are_the_same(all, rows[..at])

    if all.last() is some(last) and last.input == row.input {
      // Keeping just one of two values would hide the error at the other.
      if last.value != row.value { fail :two_values(row.input) }
      continue
    }

    y = scaled(row.value, value_places)
    scale = match kind {
      :absolute => power_of_two(value_places)
      :relative => y.abs()
    }

    point = Point { x: scaled(row.input, input_places), y, scale }
    all.push(Sample { input: row.input, value: row.value, point })
  }

  Samples { all, kind, input_places, value_places }
}

// Returns the error of an estimate of y, which is positive if the estimate is too high.
pub fn Point.error_of(self, estimate: Ratio) -> Ratio {
  claim result.value() == @true_error(estimate.value())

  Ratio {
    numerator: estimate.numerator.sub(@y.mul(estimate.denominator)),
    denominator: @scale.mul(estimate.denominator),
  }
}

// Turns an estimate of the function's value into an estimate of a Point's y.
pub fn Samples.to_point_units(self, estimate: Ratio) -> Ratio {
  claim result.value() == @in_point_units(estimate.value())

  Ratio { numerator: estimate.numerator.shl(@value_places), denominator: estimate.denominator }
}

// What an error means to the caller: estimate - value, which is divided by |value| if it's
// relative.
pub spec fn ErrorKind.error(self, estimate: Fraction, value: Fraction) -> Fraction {
  opaque

  difference = estimate.plus(value.negated())
  if self == :absolute or value.top == 0 { return difference }
  difference.times(Fraction { top: value.bottom, bottom: value.abs().top })
}

// Whether an error can be measured at this input.
pub spec fn has_an_error(input: F64, value: F64, kind: ErrorKind) -> Bool {
  input.is_finite() and value.is_finite() and (kind == :absolute or value != 0.0)
}

// No input of the grid is left out, none is added, and each has the function's value.
pub spec fn Samples.are_from(self, function: fn(F64) -> F64, grid: [F64]) -> Bool {
  (every x in grid {
    any sample in @all { sample.input == x and sample.value == function(x) }
  })
    and every sample in @all {
      any x in grid {
        identical(x, sample.input) and identical(sample.value, function(x))
      }
    }
}

// The sample at one of the inputs.
pub spec fn Samples.at(self, x: F64) -> Sample {
  @all.first_where(sample => identical(sample.input, x)) else @all[0]
}

// Whether these are some of the samples' inputs, in rising order.
pub spec fn Samples.has_rising(self, inputs: [F64]) -> Bool {
  is_rising(inputs) and every x in inputs {
    any sample in @all { identical(sample.input, x) }
  }
}

pub spec fn is_rising(xs: [F64]) -> Bool {
  every i in 1..xs.size { xs[i - 1] < xs[i] }
}

// Whether this refusal tells the truth about a grid on which no error can be measured.
pub spec fn is_bad_grid(
  reason: Refusal,
  function: fn(F64) -> F64,
  grid: [F64],
  kind: ErrorKind,
) -> Bool {
  match reason {
    :empty_grid => grid.size == 0
    :input_not_finite(x) => is_in(grid, x) and not x.is_finite()
    :value_not_finite(x) => is_in(grid, x) and not function(x).is_finite()
    :relative_to_zero(x) => is_in(grid, x) and kind == :relative and function(x) == 0.0
    :two_values(x) => any a in grid {
      any b in grid { a == x and b == x and function(a) != function(b) }
    }
    else => false
  }
}

pub spec fn is_in(grid: [F64], x: F64) -> Bool {
  any item in grid { identical(item, x) }
}

// Whether a sample's whole numbers stand for its floats.
pub spec fn Sample.is_exact(self, kind: ErrorKind, input_places: Int, value_places: Int) -> Bool {
  y = @point.y.value()
  has_an_error(@input, @value, kind)
    and is_scaled(@point.x.value(), @input, input_places)
    and is_scaled(y, @value, value_places)
    and @point.scale.value() == if kind == :relative { y.abs() } else { power(2, value_places) }
}

pub spec fn Samples.in_point_units(self, estimate: Fraction) -> Fraction {
  Fraction { top: estimate.top * power(2, @value_places), bottom: estimate.bottom }
}

// Whether numerator / denominator, as the coefficient of x^k in a Point's units, is the same as
// this coefficient in the caller's.
pub spec fn Samples.is_term(
  self,
  numerator: Int,
  denominator: Int,
  coefficient: Fraction,
  k: Int,
) -> Bool {
  numerator * power(2, k * @input_places) * coefficient.bottom
    == coefficient.top * denominator * power(2, @value_places)
}

// This is (estimate - y) / scale.
pub spec fn Point.true_error(self, estimate: Fraction) -> Fraction {
  Fraction {
    top: estimate.top - @y.value() * estimate.bottom,
    bottom: @scale.value() * estimate.bottom,
  }
}
