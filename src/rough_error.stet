// Works out a polynomial's errors in floats, with a bound on how wrong each may be.
//
// An exact error takes arithmetic on thousands of bits, and the search mostly needs to know only
// whether it's above the level. So it asks here first. Nothing that's reported comes from here.

import ./polynomial { Polynomial }
import ./ratio { Ratio }
import ./samples { ErrorKind, Sample, Samples }

// A number that's the sum of two floats, which gives it twice their digits.
data Pair { high: F64, low: F64 }

pub type RoughError { coefficients: List<Pair>, level: F64, kind: ErrorKind }

// An error's sign, and roughly how far its size is above the level. That's kept as a logarithm to
// base 2, since it may be too large or too small for a float, and such errors mustn't all tie.
pub data Excess { is_high: Bool, log: F64 }

// Where the size of an error stands against the level.
pub type Standing = below | above(Excess) | too_close_to_tell

pub fn RoughError.new(polynomial: Polynomial, level: Ratio, samples: Samples) -> RoughError {
  coefficients = polynomial.coefficients(samples).map(exact => {
    high = exact.nearest()
    low = if high.is_finite() { exact.minus(Ratio.from_float(high)).nearest() } else { 0.0 }
    Pair { high, low }
  })

  RoughError { coefficients, level: level.nearest(), kind: samples.kind }
}

// Uses the compensated Horner's rule of Graillat, Langlois and Louvet, which finds what each step
// lost to rounding and carries that along in `low`.
pub fn RoughError.standing(self, sample: Sample) -> Standing {
  epsilon = F64.epsilon()
  x = sample.input

  // An underflow can lose more than a term's share of the digits, so no term counts as smaller.
  least_term = F64.smallest_normal() / epsilon

  var high = 0.0, low = 0.0, terms = 0.0
  for coefficient in reverse @coefficients {
    product = high * x
    sum = exact_sum(product, coefficient.high)
    low = low * x + (high.mul_add(x, -product) + sum.low + coefficient.low)
    high = sum.high
    terms = terms * x.abs() + (coefficient.high.abs() + least_term)
  }

  scale = match @kind {
    :absolute => 1.0
    :relative => sample.value.abs()
  }

  difference = (high - sample.value) + low
  excess = difference.abs() - @level * scale
  roundings = F64(2 * @coefficients.size + 2) * epsilon
  slack = roundings * roundings * terms
    + 4.0 * epsilon * (difference.abs() + (@level + F64.smallest_normal()) * scale)

  // After an overflow, the slack is infinite or NaN, and neither test passes.
  if excess < -slack { return :below }
  if excess > slack {
    return :above(Excess { is_high: difference > 0.0, log: excess.log2() - scale.log2() })
  }

  :too_close_to_tell
}

// Knuth's two-sum: the rounded sum, and exactly what the rounding lost.
fn exact_sum(a: F64, b: F64) -> Pair {
  high = a + b
  from_b = high - a
  Pair { high, low: (a - (high - from_b)) + (b - from_b) }
}
