// Why a higher rank means a larger float, and what follows from that about rounding.

part of float

proof fn the_next_rank_is_larger(rank: Int) {
  require rank >= 0

  claim 0 <= steps_at(rank) < steps_at(rank + 1)
}

pub proof fn steps_rise_with_rank(low: Int, high: Int) {
  require 0 <= low <= high
  decreases high

  claim 0 <= steps_at(low) <= steps_at(high)
  claim low == high or steps_at(low) < steps_at(high)

  if low < high { steps_rise_with_rank(low, high - 1) }
}

// The floats' own comparisons agree with their exact values.
pub proof fn floats_compare_exactly(a: F64, b: F64) {
  require a.is_finite(), b.is_finite()

  claim (a > b) == exact(a).exceeds(exact(b))
  claim (a == b) == (exact(a) == exact(b))

  steps_rise_with_rank(min(rank(a), rank(b)), max(rank(a), rank(b)))
  steps_rise_with_rank(0, rank(a))
}

// A number that reaches a rank is beyond the one before, and beyond the point halfway to that. One
// that's short of the next rank is also short of the halfway point that follows it.
pub proof fn halfway_is_between(number: Fraction, rank: Int) {
  require rank >= 0, number.reaches(size_at(rank))

  claim rank == 0
    or not number.is_within(size_at(rank - 1)) and number.reaches(halfway_above(rank - 1))
  claim number.reaches(size_at(rank + 1)) or number.is_within(halfway_above(rank + 1))

  if rank > 0 { the_next_rank_is_larger(rank - 1) }
}

pub proof fn equals_round_alike(a: Fraction, b: Fraction, x: F64) {
  require a.equals(b)

  claim rounds_outward_to(a, x) == rounds_outward_to(b, x)
  claim rounds_inward_to(a, x) == rounds_inward_to(b, x)
  claim rounds_to(a, x) == rounds_to(b, x)

  equals_have_one_size(a, b, size_at(rank(x) - 1))
  equals_have_one_size(a, b, size_at(rank(x)))
  equals_have_one_size(a, b, size_at(rank(x) + 1))
  equals_have_one_size(a, b, halfway_above(rank(x) - 1))
  equals_have_one_size(a, b, halfway_above(rank(x)))
}

// Rounding an error outward never understates it, and never takes it across a target.
pub proof fn outward_keeps_its_side(size: Fraction, x: F64, bound: F64) {
  require size.top >= 0, rounds_outward_to(size, x), bound.is_finite(), bound >= 0.0

  claim (x > bound) == size.exceeds(exact(bound))
  claim if x.is_finite() { not size.exceeds(exact(x)) }

  if x > bound {
    steps_rise_with_rank(rank(bound), rank(x) - 1)
  } else {
    steps_rise_with_rank(rank(x), rank(bound))
    mul_monotonic(steps_at(rank(x)), steps_at(rank(bound)), size.bottom)
  }
}

// Rounding a lower bound inward leaves it one, and never takes it from above a target to below it.
pub proof fn inward_keeps_its_side(size: Fraction, x: F64, bound: F64) {
  require size.top >= 0, rounds_inward_to(size, x), bound.is_finite(), bound >= 0.0

  claim x >= 0.0 and not exact(x).exceeds(size)
  claim if size.exceeds(exact(bound)) { x >= bound }

  if not x >= bound {
    steps_rise_with_rank(rank(x) + 1, rank(bound))
    mul_monotonic(steps_at(rank(x) + 1), steps_at(rank(bound)), size.bottom)
  }
}
