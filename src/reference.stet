// Solves one step of the Remez exchange, with no rounding.
//
// A *reference* is degree + 2 samples, in rising order. Exactly one polynomial of that degree has
// errors there that alternate in sign and match in size. That size is the *level*.

import big { Integer }
import ./polynomial { Polynomial }
import ./ratio { Ratio }
import ./samples { Point }

pub type Reference {
  pub readonly points: List<Point>,
  // These alternate in sign. Weighted by them, the values of any polynomial of the reference's
  // degree add up to 0, which is how the level is found without the polynomial.
  pub readonly weights: List<Integer>,
  // Each weight is this, divided by the product of its point's distances from the other points.
  spread: Integer,
} where weights.size == points.size

// The points have to be in rising order of x, with no x twice.
pub fn Reference.new(take points: List<Point>) -> Reference {
  var spread = Integer.from_int(1)
  for i, point in points {
    for earlier in points[..i] { spread = spread.mul(point.x.sub(earlier.x)) }
  }

  weights = List.filled_by(points.size, i => {
    division = spread.div_rem_truncated(distance_product(points, i)) else panic("no x is repeated")
    division.quotient
  })

  // One tiny input makes every other x a multiple of a huge power of two. Left in, that would be
  // most of each weight's length.
  zeros = weights.filter_map(weight => weight.magnitude.trailing_zeros()).min()
    else panic("no weight is 0")
  Reference { points, weights: weights.map(weight => weight.shr(zeros)), spread: spread.shr(zeros) }
}

fn distance_product(points: [Point], from: Size) -> Integer {
  var product = Integer.from_int(1)
  for i, other in points {
    if i != from { product = product.mul(points[from].x.sub(other.x)) }
  }

  product
}

// Returns the leveled polynomial's error at the last point. Its size is the level.
pub fn Reference.last_error(self) -> Ratio {
  var values = Integer.from_int(0), scales = Integer.from_int(0)
  for i, point in @points {
    values = values.add(@weights[i].mul(point.y))
    scales = scales.add(@weights[i].abs().mul(point.scale))
  }

  Ratio { numerator: values.neg(), denominator: scales }
}

// Returns the polynomial whose errors at the points alternate in sign and match in size.
pub fn Reference.leveled(self) -> Polynomial {
  var polynomial = @with_last_error(@last_error())

  // The level was chosen to make the highest coefficient 0.
  _ = polynomial.numerators.pop()
  polynomial
}

// Returns the polynomial that passes through every point. Its degree is one more than `leveled`'s.
pub fn Reference.interpolated(self) -> Polynomial { @with_last_error(Ratio.zero()) }

// Uses Lagrange's formula to find the polynomial whose errors alternate, and end with this one.
//
// That's the sum of share / (x - point.x), times the product of every (x - point.x). The sum is
// written out in powers of 1 / x, and then multiplied by one factor at a time, so that the long
// shares are only ever multiplied by an input. The negative powers cancel, so they aren't kept.
fn Reference.with_last_error(self, error: Ratio) -> Polynomial {
  var numerators = List.filled(@points.size, Integer.from_int(0))
  for i, point in @points {
    offset = error.numerator.mul(point.scale).mul_int(@weights[i].sign())
    var share = point.y.mul(error.denominator).add(offset).mul(@weights[i])
    for edit numerator in reverse numerators {
      numerator = numerator.add(share)
      share = share.mul(point.x)
    }
  }

  for point in @points {
    for k in 0..numerators.size - 1 {
      numerators[k] = numerators[k].sub(numerators[k + 1].mul(point.x))
    }
  }

  Polynomial { numerators, denominator: @spread.mul(error.denominator) }
}
