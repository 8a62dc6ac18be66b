// What number a float stands for, and how to take it apart.
//
// Every finite float is a whole number of *steps*, where a step is 2^-1074. A float's *rank* is its
// bits without the sign, so a float that's next in size has the next rank.

import big { Integer, exponents_add, power, power_of_two_is_shift }
import ./fraction { Fraction }

const sign_bit = u64(1) << 63
const ranks_per_exponent = 1 << 52

// The exact value of a finite float, by IEEE 754.
pub spec fn exact(x: F64) -> Fraction { Fraction { top: steps(x), bottom: steps_in_one() } }

pub spec fn steps(x: F64) -> Int {
  if x.bits() >= sign_bit { -steps_at(rank(x)) } else { steps_at(rank(x)) }
}

pub spec fn rank(x: F64) -> Int { Int(x.bits() % sign_bit) }

pub spec fn steps_at(rank: Int) -> Int {
  if rank < ranks_per_exponent { return rank }
  (ranks_per_exponent + rank % ranks_per_exponent) * power(2, rank / ranks_per_exponent - 1)
}

pub spec fn steps_in_one() -> Int {
  opaque

  claim result > 0

  power(2, 1074)
}

// Returns how many binary digits a float has after the point.
pub fn binary_places(x: F64) -> Size {
  require x.is_finite()

  (_, exponent) = odd_times_power_of_two(x)
  max(-exponent, 0)
}

// Returns x * 2^places. That has to be a whole number, so places is at least `binary_places(x)`.
pub fn scaled(x: F64, places: Size) -> Integer {
  require x.is_finite()

  claim is_scaled(result.value(), x, places)

  (odd, exponent) = odd_times_power_of_two(x)
  whole = Integer.from_int(odd).shl(exponent + places)
  proof exponents_add(2, exponent + places, 1074)
  proof exponents_add(2, exponent + 1074, places)
  whole
}

// Whether n is exactly x * 2^places.
pub spec fn is_scaled(n: Int, x: F64, places: Int) -> Bool {
  n * steps_in_one() == steps(x) * power(2, places)
}

// Splits a float into an odd number and the power of two that it's multiplied by. Zero is (0, 0).
pub fn odd_times_power_of_two(x: F64) -> (Int, Int) {
  require x.is_finite()

  claim -(1 << 53) < result.0 < 1 << 53 and -1074 <= result.1 <= 1100
  claim steps(x) == result.0 * power(2, result.1 + 1074)

  (digits, doublings) = digits_at(Int(x.bits() % sign_bit))
  if digits == 0 { return (0, 0) }
  zeros = u64(digits).trailing_zeros()
  odd = digits >> zeros
  prove digits == odd * (1 << zeros)
  proof power_of_two_is_shift(zeros)
  proof exponents_add(2, zeros, doublings)
  (if x.bits() >= sign_bit { -odd } else { odd }, doublings + zeros - 1074)
}

// Returns a rank's digits, and how many times they're doubled to give its steps.
fn digits_at(rank: Int) -> (Int, Int) {
  require rank >= 0

  claim 0 <= result.0 < 1 << 53 and 0 <= result.1 <= rank / ranks_per_exponent
  claim steps_at(rank) == result.0 * power(2, result.1)

  if rank < ranks_per_exponent { return (rank, 0) }
  (ranks_per_exponent + rank % ranks_per_exponent, rank / ranks_per_exponent - 1)
}
