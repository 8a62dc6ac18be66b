// Exact fractions, and the way between them and floats. Every finite float is a fraction whose
// denominator is a power of two, so nothing is lost on the way in.

import big { Integer, power }
import ./float { binary_places, exact, scaled }
import ./fraction { Fraction }

// A fraction that isn't reduced, so compare two with `exceeds` and not with `==`.
pub data Ratio { numerator: Integer, denominator: Integer } where is_positive(denominator)

pub fn is_positive(n: Integer) -> Bool {
  claim result == (n.value() > 0)

  n.compare(Integer.from_int(0)) > 0
}

pub fn Ratio.zero() -> Ratio {
  Ratio { numerator: Integer.from_int(0), denominator: Integer.from_int(1) }
}

// Returns the exact value of a float.
pub fn Ratio.from_float(x: F64) -> Ratio {
  require x.is_finite()

  claim result.value().equals(exact(x))

  places = binary_places(x)
  Ratio { numerator: scaled(x, places), denominator: power_of_two(places) }
}

pub fn Ratio.abs(self) -> Ratio {
  Ratio { numerator: @numerator.abs(), denominator: @denominator }
}

pub fn Ratio.minus(self, other: Ratio) -> Ratio {
  Ratio {
    numerator: @numerator.mul(other.denominator).sub(other.numerator.mul(@denominator)),
    denominator: @denominator.mul(other.denominator),
  }
}

pub fn Ratio.exceeds(self, other: Ratio) -> Bool {
  claim result == @value().exceeds(other.value())

  @numerator.mul(other.denominator).compare(other.numerator.mul(@denominator)) > 0
}

// Returns the nearest float, which is an infinity if the fraction is too large for any other.
pub fn Ratio.nearest(self) -> F64 {
  infinity = if @numerator.negative { -F64.infinity() } else { F64.infinity() }
  @numerator.divide_to_float(@denominator) else infinity
}

// Returns the closest float that's no smaller in size, so that an error is never understated.
pub fn Ratio.rounded_outward(self) -> F64 {
  near = @nearest()
  is_short = near.is_finite() and @abs().exceeds(Ratio.from_float(near.abs()))
  if is_short { near.nextafter(F64.infinity().copysign(near)) } else { near }
}

// Returns the closest float that's no larger in size, so that a lower bound stays one.
pub fn Ratio.rounded_inward(self) -> F64 {
  near = @nearest()
  is_long = not near.is_finite() or Ratio.from_float(near.abs()).exceeds(@abs())
  if is_long { near.nextafter(0.0) } else { near }
}

pub fn power_of_two(exponent: Size) -> Integer {
  claim result.value() == power(2, exponent)

  Integer.from_int(1).shl(exponent)
}

pub spec fn Ratio.value(self) -> Fraction {
  Fraction { top: @numerator.value(), bottom: @denominator.value() }
}
