// Exact fractions, and the way between them and floats. Every finite float is a fraction whose
// denominator is a power of two, so nothing is lost on the way in.

import big { Integer, power }
import ./float { Rank, binary_places, exact, infinite_rank, scaled, size_at }
import ./fraction { Fraction }

// A fraction that isn't reduced, so compare two with `exceeds` and not with `==`.
pub data Ratio { numerator: Integer, denominator: Integer } where is_positive(denominator)

pub fn is_positive(n: Integer) -> Bool {
  claim result == (n.value() > 0)

  n.compare(Integer.from_int(0)) > 0
}

pub fn Ratio.zero() -> Ratio {
  Ratio { numerator: Integer.from_int(0), denominator: Integer.from_int(1) }
}

// Returns the exact value of a float.
pub fn Ratio.from_float(x: F64) -> Ratio {
  require x.is_finite()

  claim result.value().equals(exact(x))

  places = binary_places(x)
  Ratio { numerator: scaled(x, places), denominator: power_of_two(places) }
}

pub fn Ratio.is_negative(self) -> Bool {
  claim result == (@value().top < 0)

  @numerator.compare(Integer.from_int(0)) < 0
}

pub fn Ratio.abs(self) -> Ratio {
  claim result.value() == @value().abs()

  Ratio { numerator: @numerator.abs(), denominator: @denominator }
}

pub fn Ratio.minus(self, other: Ratio) -> Ratio {
  Ratio {
    numerator: @numerator.mul(other.denominator).sub(other.numerator.mul(@denominator)),
    denominator: @denominator.mul(other.denominator),
  }
}

pub fn Ratio.exceeds(self, other: Ratio) -> Bool {
  claim result == @value().exceeds(other.value())

  @numerator.mul(other.denominator).compare(other.numerator.mul(@denominator)) > 0
}

pub fn Ratio.exceeds_float(self, bound: F64) -> Bool {
  require bound.is_finite()

  claim result == @value().exceeds(exact(bound))

  @exceeds(Ratio.from_float(bound))
}

// Returns about how many times 1 has to be doubled to give this fraction, which has to be positive.
pub fn Ratio.exponent(self) -> Int {
  @numerator.magnitude.bit_length() - @denominator.magnitude.bit_length()
}

// Returns the logarithm to base 2 of a positive fraction, even of one that no float is near.
pub fn Ratio.log2(self) -> F64 {
  exponent = @exponent()
  digits = @numerator.shl(max(-exponent, 0)).divide_to_float(@denominator.shl(max(exponent, 0)))
  (digits else panic("the digits are between 1/2 and 2")).log2() + F64(exponent)
}

// Returns the nearest float, which is an infinity if the fraction is too large for any other. A tie
// goes to the even one.
pub fn Ratio.nearest(self) -> F64 {
  claim float.rounds_to(@value(), result)

  rank = @rank_inward()
  halfway = Ratio {
    numerator: float.step_count(rank).add(float.step_count(rank + 1)),
    denominator: power_of_two(1075),
  }

  prove halfway.value() == float.halfway_above(rank)
  proof float.halfway_is_between(@value(), rank)
  goes_up = if rank % 2 == 0 { @abs().exceeds(halfway) } else { not halfway.exceeds(@abs()) }
  float.from_rank(if goes_up { rank + 1 } else { rank }, @is_negative())
}

// Returns the closest float that's no smaller in size, so that an error is never understated.
pub fn Ratio.rounded_outward(self) -> F64 {
  claim float.rounds_outward_to(@value(), result)

  rank = @rank_inward()
  proof float.halfway_is_between(@value(), rank)
  is_short = @abs().exceeds(Ratio.at_rank(rank))
  float.from_rank(if is_short { rank + 1 } else { rank }, @is_negative())
}

// Returns the closest float that's no larger in size, so that a lower bound stays one.
pub fn Ratio.rounded_inward(self) -> F64 {
  claim float.rounds_inward_to(@value(), result)

  float.from_rank(@rank_inward(), @is_negative())
}

// Returns the rank of the largest finite float that's no larger in size.
fn Ratio.rank_inward(self) -> Rank {
  claim result < infinite_rank and @value().reaches(size_at(result))
  claim result + 1 == infinite_rank or not @value().reaches(size_at(result + 1))

  // The division has no claims, so it only says where to start looking.
  size = @abs()
  guess = size.numerator.divide_to_float(size.denominator) else F64.max_value()
  var rank = Int(min(guess.bits(), infinite_rank - 1))
  while Ratio.at_rank(rank).exceeds(size) { rank -= 1 }

  while rank + 1 < infinite_rank and not Ratio.at_rank(rank + 1).exceeds(size) { rank += 1 }

  rank
}

fn Ratio.at_rank(rank: Rank) -> Ratio {
  claim result.value() == size_at(rank)

  Ratio { numerator: float.step_count(rank), denominator: power_of_two(1074) }
}

// Returns the quotient, rounded down.
pub fn floor_of(numerator: Integer, denominator: Integer) -> Integer {
  require is_positive(denominator)

  claim 0 <= numerator.value() - result.value() * denominator.value() < denominator.value()

  (numerator.div_rem_floor(denominator) else panic("a denominator is positive")).quotient
}

pub fn power_of_two(exponent: Size) -> Integer {
  claim result.value() == power(2, exponent)

  Integer.from_int(1).shl(exponent)
}

pub spec fn Ratio.value(self) -> Fraction {
  Fraction { top: @numerator.value(), bottom: @denominator.value() }
}
