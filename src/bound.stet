// Decides how small an error a degree could reach. This check trusts nothing about the search.
//
// Suppose that some weights make the values of every polynomial of a degree add up to 0. Then the
// weighted differences from the function add up to the same total for all of those polynomials, so
// none of them can make every difference small. This is de la Vallée Poussin's argument about
// alternating errors, in a form that needs only sums.

import big { Integer }
import ./ratio { Ratio }
import ./samples { Point }

pub data Term { point: Point, weight: Integer }

// Returns an error that every polynomial of this degree or lower reaches at one of the points, or
// none if the weights don't show one.
pub fn lower_bound(terms: [Term], degree: Size) -> Ratio? {
  for exponent in 0..=degree {
    if not moment(terms, exponent).is_zero() { return none }
  }

  var values = Integer.from_int(0), scales = Integer.from_int(0)
  for term in terms {
    values = values.add(term.weight.mul(term.point.y))
    scales = scales.add(term.weight.abs().mul(term.point.scale))
  }

  if scales.is_zero() { return none }
  Ratio { numerator: values.abs(), denominator: scales }
}

// Returns the weighted sum of x^exponent.
fn moment(terms: [Term], exponent: Size) -> Integer {
  var total = Integer.from_int(0)
  for term in terms {
    total = total.add(term.weight.mul(term.point.x.pow(exponent)))
  }

  total
}
