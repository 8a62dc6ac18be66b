// Why `lower_bound` holds for every polynomial.

part of bound

spec fn magnitude(n: Int) -> Int { max(n, -n) }

// Whether a polynomial's error is at most this size at the point of every term.
spec fn stays_within(rival: Scaled, terms: [Term], size: Fraction) -> Bool {
  every term in terms { rival.true_error(term.point).is_within(size) }
}

spec fn weighted_values(terms: [Term]) -> Int {
  terms.sum(term => term.weight.value() * term.point.y.value())
}

spec fn weighted_scales(terms: [Term]) -> Int {
  terms.sum(term => magnitude(term.weight.value()) * term.point.scale.value())
}

// The weighted sum of x^shift * p(x). The shift lets an induction take off one coefficient at a
// time.
spec fn weighted_estimates(terms: [Term], coefficients: [Int], shift: Int) -> Int {
  terms.sum(term => {
    term.weight.value() * power(term.point.x.value(), shift)
      * value_at(coefficients, term.point.x.value())
  })
}

spec fn weighted_errors(terms: [Term], rival: Scaled) -> Int {
  terms.sum(term => term.weight.value() * rival.true_error(term.point).top)
}

proof fn first_coefficient_splits_off(terms: [Term], coefficients: [Int], shift: Int) {
  require coefficients.size > 0, shift >= 0

  claim weighted_estimates(terms, coefficients, shift)
    == coefficients[0] * true_moment(terms, shift)
      + weighted_estimates(terms, coefficients[1..], shift + 1)

  if terms.last() is some(last) {
    first_coefficient_splits_off(terms[..terms.size - 1], coefficients, shift)
    spec x = last.point.x.value()
    prove power(x, shift + 1) == x * power(x, shift)
    prove value_at(coefficients, x) == coefficients[0] + x * value_at(coefficients[1..], x)
  }
}

// Weights that cancel each power of x cancel every polynomial that's made of those powers.
proof fn estimates_cancel(terms: [Term], coefficients: [Int], shift: Int) {
  require shift >= 0, every k in shift..shift + coefficients.size { true_moment(terms, k) == 0 }

  claim weighted_estimates(terms, coefficients, shift) == 0

  if coefficients.size > 0 {
    first_coefficient_splits_off(terms, coefficients, shift)
    estimates_cancel(terms, coefficients[1..], shift + 1)
  }
}

proof fn errors_are_estimates_less_values(terms: [Term], rival: Scaled) {
  claim weighted_errors(terms, rival)
    == weighted_estimates(terms, rival.numerators, 0) - weighted_values(terms) * rival.denominator

  if terms.size > 0 {
    errors_are_estimates_less_values(terms[..terms.size - 1], rival)
  }
}

proof fn weighting_keeps_a_bound(weight: Int, error: Int, bottom: Int, most: Int) {
  require magnitude(error) * bottom <= most

  claim magnitude(weight * error) * bottom <= magnitude(weight) * most
}

// Adds one weighted error to a total that's within its bound.
proof fn one_more_keeps_a_bound(
  total: Int,
  scales: Int,
  weight: Int,
  error: Fraction,
  scale: Int,
  denominator: Int,
  size: Fraction,
) {
  require magnitude(total) * size.bottom <= size.top * denominator * scales
  require error.is_within(size), error.bottom == scale * denominator

  claim magnitude(total + weight * error.top) * size.bottom
    <= size.top * denominator * (scales + magnitude(weight) * scale)

  weighting_keeps_a_bound(weight, error.top, size.bottom, size.top * error.bottom)
  mul_monotonic(
    magnitude(total + weight * error.top),
    magnitude(total) + magnitude(weight * error.top),
    size.bottom,
  )
}

// The triangle inequality: small errors have a small weighted sum.
proof fn small_errors_add_up_to_little(terms: [Term], rival: Scaled, size: Fraction) {
  require stays_within(rival, terms, size)

  claim magnitude(weighted_errors(terms, rival)) * size.bottom
    <= size.top * rival.denominator * weighted_scales(terms)

  if terms.last() is some(last) {
    spec before = terms[..terms.size - 1]
    small_errors_add_up_to_little(before, rival, size)
    one_more_keeps_a_bound(
      weighted_errors(before, rival),
      weighted_scales(before),
      last.weight.value(),
      rival.true_error(last.point),
      last.point.scale.value(),
      rival.denominator,
      size,
    )
  }
}

proof fn no_rival_beats_the_bound(terms: [Term], rival: Scaled, size: Fraction) {
  require every k in 0..rival.numerators.size { true_moment(terms, k) == 0 }
  require stays_within(rival, terms, size)

  claim magnitude(weighted_values(terms)) * size.bottom <= size.top * weighted_scales(terms)

  estimates_cancel(terms, rival.numerators, 0)
  errors_are_estimates_less_values(terms, rival)
  small_errors_add_up_to_little(terms, rival, size)
}

spec fn is_hardest(rival: Scaled, terms: [Term], term: Term) -> Bool {
  stays_within(rival, terms, rival.true_error(term.point).abs())
}

proof fn some_term_is_hardest(terms: [Term], rival: Scaled) {
  require terms.size > 0

  claim any term in terms { is_hardest(rival, terms, term) }

  spec last = terms[terms.size - 1]
  spec before = terms[..terms.size - 1]
  if before.size > 0 { some_term_is_hardest(before, rival) }
  if before.first_where(term => is_hardest(rival, before, term)) is some(hardest) {
    spec size = rival.true_error(hardest.point).abs()
    spec last_size = rival.true_error(last.point).abs()
    if last_size.exceeds(size) {
      prove every term in before { rival.true_error(term.point).is_within(last_size) } by {
        order_is_transitive(rival.true_error(term.point).abs(), size, last_size)
      }
    } else {
      prove is_hardest(rival, terms, hardest)
    }
  } else {
    prove is_hardest(rival, terms, last)
  }
}

proof fn every_rival_reaches_the_bound(terms: [Term], rival: Scaled, bound: Fraction) {
  require every k in 0..rival.numerators.size { true_moment(terms, k) == 0 }
  require bound.top == magnitude(weighted_values(terms)), bound.bottom == weighted_scales(terms)

  claim reaches_somewhere(rival, terms, bound)

  some_term_is_hardest(terms, rival)
  if terms.first_where(term => is_hardest(rival, terms, term)) is some(hardest) {
    no_rival_beats_the_bound(terms, rival, rival.true_error(hardest.point).abs())
  }
}
