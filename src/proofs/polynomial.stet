// Why a polynomial has the same errors in a Point's units as in the caller's.

part of polynomial

proof fn scaled_float_is_a_term(
  samples: Samples,
  numerator: Int,
  coefficient: F64,
  places: Int,
  degree: Int,
  k: Int,
) {
  spec below = places + degree * samples.input_places
  spec above = places + samples.value_places + (degree - k) * samples.input_places

  require places >= 0, 0 <= k <= degree, is_scaled(numerator, coefficient, above)

  claim samples.is_term(numerator, power(2, below), exact(coefficient), k)

  exponents_add(2, above, k * samples.input_places)
  exponents_add(2, below, samples.value_places)
}

// One step of Horner's rule keeps the two values in proportion, which is `unit` to `factor`.
proof fn step_keeps_proportion(
  numerator: Int,
  rest: Int,
  x: Int,
  coefficient: Fraction,
  true_rest: Fraction,
  true_x: Fraction,
  x_unit: Int,
  factor: Int,
  unit: Int,
) {
  require x * true_x.bottom == true_x.top * x_unit
  require numerator * factor * coefficient.bottom == coefficient.top * unit
  require rest * factor * x_unit * true_rest.bottom == true_rest.top * unit

  spec product = true_x.times(true_rest)
  spec total = coefficient.plus(product)

  claim (numerator + x * rest) * factor * total.bottom == total.top * unit
}

// This is about the terms from x^k up, divided by x^k.
proof fn values_agree(
  scaled: Scaled,
  coefficients: [Fraction],
  samples: Samples,
  x: Int,
  input: F64,
  k: Int,
) {
  require scaled.stands_for(coefficients, samples), is_scaled(x, input, samples.input_places)
  require 0 <= k <= coefficients.size
  decreases coefficients.size - k

  spec true_value = value_of(coefficients[k..], exact(input))
  spec factor = power(2, k * samples.input_places)
  spec unit = scaled.denominator * power(2, samples.value_places)

  claim value_at(scaled.numerators[k..], x) * factor * true_value.bottom == true_value.top * unit

  if k < coefficients.size {
    values_agree(scaled, coefficients, samples, x, input, k + 1)
    exponents_add(2, k * samples.input_places, samples.input_places)
    step_keeps_proportion(
      scaled.numerators[k],
      value_at(scaled.numerators[k + 1..], x),
      x,
      coefficients[k],
      value_of(coefficients[k + 1..], exact(input)),
      exact(input),
      power(2, samples.input_places),
      factor,
      unit,
    )
  }
}

pub proof fn has_the_same_error(
  scaled: Scaled,
  coefficients: [Fraction],
  samples: Samples,
  sample: Sample,
) {
  require scaled.stands_for(coefficients, samples)
  require sample.is_exact(samples.kind, samples.input_places, samples.value_places)

  claim scaled.true_error(sample.point).equals(error_of(coefficients, sample, samples.kind))

  spec x = sample.point.x.value()
  values_agree(scaled, coefficients, samples, x, sample.input, 0)
  errors_agree(samples, sample, value_of(coefficients, exact(sample.input)), Fraction {
    top: value_at(scaled.numerators, x),
    bottom: scaled.denominator,
  })
}

// Any polynomial in the caller's units can be written in a Point's.
pub spec fn in_point_units(coefficients: [Fraction], samples: Samples) -> Scaled {
  if coefficients.size == 0 { return Scaled { numerators: [], denominator: 1 } }
  first = coefficients[0]
  rest = in_point_units(coefficients[1..], samples)
  below = rest.denominator * power(2, samples.input_places)
  Scaled {
    numerators: [first.top * below * power(2, samples.value_places)]
      + rest.numerators.map(n => n * first.bottom),
    denominator: below * first.bottom,
  }
}

proof fn a_term_moves_up(
  samples: Samples,
  numerator: Int,
  denominator: Int,
  coefficient: Fraction,
  k: Int,
  factor: Int,
) {
  require k >= 0, samples.is_term(numerator, denominator, coefficient, k)

  spec below = denominator * power(2, samples.input_places)

  claim samples.is_term(numerator * factor, below * factor, coefficient, k + 1)

  exponents_add(2, k * samples.input_places, samples.input_places)
}

pub proof fn point_units_stand_for_it(coefficients: [Fraction], samples: Samples) {
  claim in_point_units(coefficients, samples).stands_for(coefficients, samples)

  if coefficients.size > 0 {
    point_units_stand_for_it(coefficients[1..], samples)
    spec all = in_point_units(coefficients, samples)
    spec rest = in_point_units(coefficients[1..], samples)
    prove every k in 1..coefficients.size {
      samples.is_term(all.numerators[k], all.denominator, coefficients[k], k)
    } by {
      a_term_moves_up(
        samples,
        rest.numerators[k - 1],
        rest.denominator,
        coefficients[k],
        k - 1,
        coefficients[0].bottom,
      )
    }
  }
}

proof fn shrinking_keeps_the_order(error: Fraction, size: Fraction, factor: Int) {
  require factor > 0

  spec small_error = Fraction { top: error.top, bottom: error.bottom * factor }
  spec small_size = Fraction { top: size.top, bottom: size.bottom * factor }

  claim small_error.is_within(small_size) == error.is_within(size)
  claim small_error.reaches(small_size) == error.reaches(size)
}
