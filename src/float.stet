// What number a float stands for, and how to take it apart.
//
// Every finite float is a whole number of *steps*, where a step is 2^-1074. A float's *rank* is its
// bits without the sign, so a float that's next in size has the next rank.

part proofs/float

import big { Integer, exponents_add, power, power_of_two_is_shift }
import ./fraction { Fraction, equals_have_one_size }

const sign_bit = u64(1) << 63
const ranks_per_exponent = 1 << 52
pub const infinite_rank = 2047 * ranks_per_exponent

pub type Rank = Int where 0 <= it <= infinite_rank

// The exact value of a finite float, by IEEE 754.
pub spec fn exact(x: F64) -> Fraction { Fraction { top: steps(x), bottom: steps_in_one() } }

pub spec fn exact_all(xs: [F64]) -> List<Fraction> { xs.map(x => exact(x)) }

pub spec fn steps(x: F64) -> Int {
  if x.bits() >= sign_bit { -steps_at(rank(x)) } else { steps_at(rank(x)) }
}

pub spec fn rank(x: F64) -> Int { Int(x.bits() % sign_bit) }

pub spec fn steps_at(rank: Int) -> Int {
  if rank < ranks_per_exponent { return rank }
  (ranks_per_exponent + rank % ranks_per_exponent) * power(2, rank / ranks_per_exponent - 1)
}

pub spec fn steps_in_one() -> Int {
  opaque

  claim result > 0

  power(2, 1074)
}

pub spec fn size_at(rank: Int) -> Fraction {
  Fraction { top: steps_at(rank), bottom: steps_in_one() }
}

pub spec fn halfway_above(rank: Int) -> Fraction {
  Fraction { top: steps_at(rank) + steps_at(rank + 1), bottom: 2 * steps_in_one() }
}

// Whether x is the closest float that's no smaller in size than the number. That may be infinite.
pub spec fn rounds_outward_to(number: Fraction, x: F64) -> Bool {
  has_sign_of(x, number)
    and (rank(x) == infinite_rank or number.is_within(size_at(rank(x))))
    and (rank(x) == 0 or not number.is_within(size_at(rank(x) - 1)))
}

// Whether x is the closest float that's no larger in size than the number.
pub spec fn rounds_inward_to(number: Fraction, x: F64) -> Bool {
  has_sign_of(x, number)
    and x.is_finite()
    and number.reaches(size_at(rank(x)))
    and (rank(x) + 1 == infinite_rank or not number.reaches(size_at(rank(x) + 1)))
}

// Whether neither of x's neighbors is nearer to the number. An infinity counts as 2^1024.
pub spec fn rounds_to(number: Fraction, x: F64) -> Bool {
  has_sign_of(x, number)
    and (rank(x) == infinite_rank or number.is_within(halfway_above(rank(x))))
    and (rank(x) == 0 or number.reaches(halfway_above(rank(x) - 1)))
}

pub spec fn has_sign_of(x: F64, number: Fraction) -> Bool {
  not x.is_nan() and (x.bits() >= sign_bit) == (number.top < 0)
}

pub fn from_rank(position: Rank, is_negative: Bool) -> F64 {
  claim rank(result) == position and (result.bits() >= sign_bit) == is_negative
  claim not result.is_nan() and result.is_finite() == (position < infinite_rank)

  F64.from_bits(u64(position) + if is_negative { sign_bit } else { 0 })
}

pub fn step_count(rank: Rank) -> Integer {
  claim result.value() == steps_at(rank)

  (digits, doublings) = digits_at(rank)
  Integer.from_int(digits).shl(doublings)
}

// Returns how many binary digits a float has after the point.
pub fn binary_places(x: F64) -> Size {
  require x.is_finite()

  (_, exponent) = odd_times_power_of_two(x)
  max(-exponent, 0)
}

// Returns x * 2^places. That has to be a whole number, so places is at least `binary_places(x)`.
pub fn scaled(x: F64, places: Size) -> Integer {
  require x.is_finite()

  claim is_scaled(result.value(), x, places)

  (odd, exponent) = odd_times_power_of_two(x)
  whole = Integer.from_int(odd).shl(exponent + places)
  proof exponents_add(2, exponent + places, 1074)
  proof exponents_add(2, exponent + 1074, places)
  whole
}

// Whether n is exactly x * 2^places.
pub spec fn is_scaled(n: Int, x: F64, places: Int) -> Bool {
  n * steps_in_one() == steps(x) * power(2, places)
}

// Splits a float into an odd number and the power of two that it's multiplied by. Zero is (0, 0).
pub fn odd_times_power_of_two(x: F64) -> (Int, Int) {
  require x.is_finite()

  claim -(1 << 53) < result.0 < 1 << 53 and -1074 <= result.1 <= 1100
  claim steps(x) == result.0 * power(2, result.1 + 1074)

  (digits, doublings) = digits_at(Int(x.bits() % sign_bit))
  if digits == 0 { return (0, 0) }
  zeros = u64(digits).trailing_zeros()
  odd = digits >> zeros
  prove digits == odd * (1 << zeros)
  proof power_of_two_is_shift(zeros)
  proof exponents_add(2, zeros, doublings)
  (if x.bits() >= sign_bit { -odd } else { odd }, doublings + zeros - 1074)
}

// Returns a rank's digits, and how many times they're doubled to give its steps.
fn digits_at(rank: Int) -> (Int, Int) {
  require rank >= 0

  claim 0 <= result.0 < 1 << 53 and 0 <= result.1 <= rank / ranks_per_exponent
  claim steps_at(rank) == result.0 * power(2, result.1)

  if rank < ranks_per_exponent { return (rank, 0) }
  (ranks_per_exponent + rank % ranks_per_exponent, rank / ranks_per_exponent - 1)
}
