// Works out a polynomial's errors roughly, with a bound on how wrong each may be.
//
// An exact error takes arithmetic on thousands of bits, and the search mostly needs to know only
// whether it's above the level. So it asks here first. Nothing that's reported comes from here.
//
// Floats are tried first, since they're much the quickest. Where the terms cancel by more digits
// than they have, as at a high degree on a grid that isn't centered on 0, short integers are next.
// Longer ones follow for a near tie.

import big { Integer }
import ../polynomial { Polynomial }
import ../ratio { Ratio, floor_of }
import ../samples { ErrorKind, Point, Sample }
import ../view { View }

// A number that's the sum of two floats, which gives it twice their digits.
data Pair { high: F64, low: F64 }

pub type RoughError { floats: InFloats, integers: List<InIntegers> }

type InFloats { coefficients: List<Pair>, level: F64, kind: ErrorKind }

// The level and the coefficients are multiplied by 2^places, and rounded down. The coefficients are
// for x / 2^input_bits, whose size is below 1, so that no later step makes a rounding any larger.
type InIntegers { coefficients: List<Integer>, level: Integer, places: Size, input_bits: Size }

// How many of the level's digits the integers keep, at each try. A grid that's spaced by powers has
// very many tiny inputs, whose errors differ only by about their squares. The last is enough for
// the square of any float.
const level_bits = [128, 512, 2304]

// An error's sign, and roughly how far its size is above the level. That's kept as a logarithm to
// base 2, since it may be too large or too small for a float, and such errors mustn't all tie.
pub data Excess { is_high: Bool, log: F64 }

// Where the size of an error stands against the level.
pub type Standing = below | above(Excess) | too_close_to_tell

pub fn RoughError.new(polynomial: Polynomial, level: Ratio, samples: View) -> RoughError {
  // A further try is worthwhile only if its numbers are much shorter than the exact ones.
  exact_bits = polynomial.denominator.magnitude.bit_length()
  tries = level_bits.filter(bits => bits == level_bits[0] or 2 * bits < exact_bits)
  RoughError {
    floats: InFloats(polynomial, level, samples),
    integers: tries.map(bits => InIntegers(polynomial, level, samples, bits)),
  }
}

pub fn RoughError.standing(self, sample: Sample) -> Standing {
  var standing = @floats.standing(sample)
  for integers in @integers {
    if standing is not :too_close_to_tell { break }
    standing = integers.standing(sample.point)
  }

  standing
}

fn InFloats.new(polynomial: Polynomial, level: Ratio, samples: View) -> InFloats {
  coefficients = polynomial.in_units(samples.input_places, samples.value_places).map(exact => {
    high = exact.nearest()
    low = if high.is_finite() { exact.minus(Ratio.from_float(high)).nearest() } else { 0.0 }
    Pair { high, low }
  })

  InFloats { coefficients, level: level.nearest(), kind: samples.kind }
}

// Uses the compensated Horner's rule of Graillat, Langlois and Louvet, which finds what each step
// lost to rounding and carries that along in `low`.
fn InFloats.standing(self, sample: Sample) -> Standing {
  epsilon = F64.epsilon()
  x = sample.input

  // An underflow can lose more than a term's share of the digits, so no term counts as smaller.
  least_term = F64.smallest_normal() / epsilon

  var high = 0.0, low = 0.0, terms = 0.0
  for coefficient in reverse @coefficients {
    product = high * x
    sum = exact_sum(product, coefficient.high)
    low = low * x + (high.mul_add(x, -product) + sum.low + coefficient.low)
    high = sum.high
    terms = terms * x.abs() + (coefficient.high.abs() + least_term)
  }

  scale = match @kind {
    :absolute => 1.0
    :relative => sample.value.abs()
  }

  difference = (high - sample.value) + low
  excess = difference.abs() - @level * scale
  roundings = F64(2 * @coefficients.size + 2) * epsilon
  slack = roundings * roundings * terms
    + 4.0 * epsilon * (difference.abs() + (@level + F64.smallest_normal()) * scale)

  // After an overflow, or for an input of NaN, the slack is infinite or NaN. Neither test passes.
  if excess < -slack { return :below }
  if excess > slack {
    return :above(Excess { is_high: difference > 0.0, log: excess.log2() - scale.log2() })
  }

  :too_close_to_tell
}

// Knuth's two-sum: the rounded sum, and exactly what the rounding lost.
fn exact_sum(a: F64, b: F64) -> Pair {
  high = a + b
  from_b = high - a
  Pair { high, low: (a - (high - from_b)) + (b - from_b) }
}

fn InIntegers.new(polynomial: Polynomial, level: Ratio, samples: View, bits: Size) -> InIntegers {
  input_bits = max(
    samples.all[0].point.x.magnitude.bit_length(),
    samples.all[samples.all.size - 1].point.x.magnitude.bit_length(),
  )

  // A level of 0 has no digits to keep, so there the smallest error that a float can be is used.
  exponent = if level.numerator.is_zero() { -1074 } else { level.exponent() }
  places = bits + max(-exponent, 0)
  coefficients = List.filled_by(polynomial.numerators.size, k => {
    floor_of(polynomial.numerators[k].shl(places + k * input_bits), polynomial.denominator)
  })

  InIntegers {
    coefficients,
    level: floor_of(level.numerator.shl(places), level.denominator),
    places,
    input_bits,
  }
}

fn InIntegers.standing(self, point: Point) -> Standing {
  var total = Integer.from_int(0)
  for coefficient in reverse @coefficients {
    total = total.mul(point.x).shr(@input_bits).add(coefficient)
  }

  difference = total.sub(point.y.shl(@places))
  excess = difference.abs().sub(@level.mul(point.scale))

  // Each coefficient, each shift and the level lost less than 1, and the level's loss was scaled.
  // The slack is twice all that, so that an excess that's returned is good enough to rank by.
  slack = point.scale.add_int(2 * @coefficients.size).shl(1)
  if excess.abs().compare(slack) <= 0 { return :too_close_to_tell }
  if excess.negative { return :below }

  log = Ratio { numerator: excess, denominator: point.scale.shl(@places) }.log2()
  :above(Excess { is_high: not difference.negative, log })
}
