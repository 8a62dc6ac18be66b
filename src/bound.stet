// Decides how small an error a degree could reach. This check trusts nothing about the search.
//
// Suppose that some weights make the values of every polynomial of a degree add up to 0. Then the
// weighted differences from the function add up to the same total for all of those polynomials, so
// none of them can make every difference small. This is de la Vallée Poussin's argument about
// alternating errors, in a form that needs only sums.

part proofs/bound

import big { Integer, power }
import ./fraction { Fraction, order_is_transitive }
import ./polynomial { Scaled, value_at }
import ./ratio { Ratio }
import ./samples { Point }

pub data Term { point: Point, weight: Integer }

// Returns an error that every polynomial of this degree or lower reaches at one of the points, or
// none if the weights don't show one.
pub fn lower_bound(terms: [Term], degree: Size) -> Ratio? {
  claim if result is some(bound) {
    bound.value().top >= 0 and every rival: Scaled {
      if rival.numerators.size <= degree + 1 { reaches_somewhere(rival, terms, bound.value()) }
    }
  }

  if not cancels_powers(terms, degree) { return none }

  var values = Integer.from_int(0), scales = Integer.from_int(0)
  for at, term in terms {
    // The bound is the ratio of this sum to the next.
    invariant values.value() == weighted_values(terms[..at])

    // This one is never negative.
    invariant scales.value() == weighted_scales(terms[..at]) and scales.value() >= 0

    values = values.add(term.weight.mul(term.point.y))
    scales = scales.add(term.weight.abs().mul(term.point.scale))
  }

  if scales.is_zero() { return none }
  bound = Ratio { numerator: values.abs(), denominator: scales }
  prove every rival: Scaled {
    if rival.numerators.size <= degree + 1 { reaches_somewhere(rival, terms, bound.value()) }
  } by {
    every_rival_reaches_the_bound(terms, rival, bound.value())
  }

  bound
}

// Whether the weighted sum of x^k is 0 for each k up to the degree.
fn cancels_powers(terms: [Term], degree: Size) -> Bool {
  claim result == every k in 0..degree + 1 { true_moment(terms, k) == 0 }

  // Each product comes from the last, since multiplying a weight by a whole power is much slower.
  var products = terms.map(term => term.weight)
  for exponent in 0..degree + 1 {
    invariant products.size == terms.size and every i, term in terms {
      products[i].value() == term.weight.value() * power(term.point.x.value(), exponent)
    }

    var total = Integer.from_int(0)
    for at, product in products {
      invariant total.value() == true_moment(terms[..at], exponent)

      total = total.add(product)
    }

    if not total.is_zero() { return false }
    products = List.filled_by(terms.size, i => products[i].mul(terms[i].point.x))
  }

  true
}

// Whether a polynomial's error is at least this size at the point of some term.
pub spec fn reaches_somewhere(rival: Scaled, terms: [Term], size: Fraction) -> Bool {
  any term in terms { rival.true_error(term.point).reaches(size) }
}

spec fn true_moment(terms: [Term], exponent: Int) -> Int {
  terms.sum(term => term.weight.value() * power(term.point.x.value(), exponent))
}
