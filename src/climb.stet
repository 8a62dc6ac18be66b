// Tries each degree in turn, until one can meet the target. Fits and pieces both come from here.

import ./evidence {
  RuledOut, are_ruled_out, checked_level, evidence_from, is_lower_bound, is_out_of_reach,
  is_unbeatable,
}
import ./float { exact }
import ./polynomial { Polynomial }
import ./ratio { Ratio }
import ./reference { Reference }
import ./refusal { Miss }
import ./samples { Samples, Tolerance }
import ./search/exchange
import ./search/stop { Stop }
import ./view { View }

// The best polynomial of the lowest degree that's enough, before its coefficients are rounded.
pub data Best {
  // This takes the view's x.
  polynomial: Polynomial,
  // Where its error peaks, among the samples.
  positions: List<Size>,
  least_error: Ratio,
  // The evidence against each lower degree, starting from 0.
  ruled_out: List<RuledOut>,
}

// The view is of some of the samples, from `from` on, and may be centered. If every degree is ruled
// out, this fails with the highest one's error.
pub fn lowest_degree(
  samples: Samples,
  view: View,
  from: Size,
  tolerance: Tolerance,
  max_degree: Size,
) -> Best fails Miss {
  require view.all.size > 0, from + view.all.size <= samples.all.size

  spec to = from + view.all.size

  // Nobody is given more terms than they need, or sent away without a reason.
  claim if succeeds {
    degree = result.ruled_out.size
    degree <= max_degree
      and are_ruled_out(result.ruled_out, samples, tolerance)
      and are_among(result.ruled_out, samples, from, to)
      and (degree == 0 or is_out_of_reach(samples, degree - 1, tolerance))
  }

  claim if fails miss {
    miss.degree == max_degree
      and miss.error >= tolerance
      and is_out_of_reach(samples, max_degree, tolerance)
      and is_unbeatable(samples, max_degree, miss.error)
  }

  // No polynomial of the degree does better than `least_error`, which is within the tolerance.
  claim if succeeds {
    degree = result.ruled_out.size
    is_reference(result.positions, degree, from, to)
      and is_lower_bound(samples, result.positions, degree, result.least_error.value())
      and not result.least_error.value().exceeds(exact(tolerance))
  }

  var ruled_out = List<RuledOut>(), lower: Stop? = none
  for degree in 0..max_degree + 1 {
    // A degree is reached only with evidence against all those below it.
    invariant ruled_out.size == degree and are_ruled_out(ruled_out, samples, tolerance)

    // Ruling out a degree rules out all those below it too.
    invariant degree == 0 or is_out_of_reach(samples, degree - 1, tolerance)

    // This degree passes through every sample, so the search never goes beyond it.
    if degree + 1 == view.all.size {
      return Best {
        polynomial: Reference(view.all.map(sample => sample.point)).interpolated(),
        positions: List.filled_by(view.all.size, offset => Size(from + offset)),
        least_error: Ratio.zero(),
        ruled_out,
      }
    }

    // Weights that cancel the powers of a distance cancel those of the input too, so even a
    // centered view's level is checked at the caller's own inputs.
    stop = exchange.search(view, degree, Ratio.from_float(tolerance), lower)
    positions = stop.positions.map(offset => Size(from + offset))
    level = checked_level(samples, positions, stop.reference, degree)
    if not level.exceeds_float(tolerance) {
      return Best { polynomial: stop.reference.leveled(), positions, least_error: level, ruled_out }
    }

    ruled_out.push(evidence_from(samples, positions, degree, level, tolerance))
    lower = stop
  }

  fail Miss { degree: max_degree, error: ruled_out[max_degree].error }
}

// There are degree + 2 positions, or all of those from `from` up to `to` if that's one fewer.
pub spec fn is_reference(positions: [Size], degree: Int, from: Int, to: Int) -> Bool {
  positions.size == degree + 2
    or positions.size == degree + 1 == to - from
      and every i, position in positions { position == from + i }
}

// The evidence is all at the inputs of the samples from `from` up to `to`.
pub spec fn are_among(all: [RuledOut], samples: Samples, from: Int, to: Int) -> Bool {
  every evidence in all {
    every x in evidence.inputs {
      any i, sample in samples.all { from <= i < to and identical(x, sample.input) }
    }
  }
}
