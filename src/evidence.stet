// Checks the reference that the search found, and turns it into a bound in the caller's units.

import ./bound { Term, lower_bound }
import ./fraction { Fraction, equals_have_one_size }
import ./polynomial {
  Rival, error_of, has_the_same_error, in_point_units, point_units_stand_for_it,
}
import ./ratio { Ratio }
import ./reference { Reference }
import ./samples { Samples }

// Returns the level of a reference at these positions among the samples, checking all that it's
// told.
pub fn checked_level(
  samples: Samples,
  positions: [Size],
  reference: Reference,
  degree: Size,
) -> Ratio {
  require positions.size == degree + 2

  claim is_lower_bound(samples, positions, degree, result.value())

  terms = List.filled_by(positions.size, i => {
    Term { point: samples.all[positions[i]].point, weight: reference.weights[i] }
  })

  level = lower_bound(terms, degree) else panic("a reference's weights cancel its degree")
  prove every rival: Rival {
    if rival.coefficients.size <= degree + 1 {
      reaches_at(rival, samples, positions, level.value())
    }
  } by {
    spec scaled = in_point_units(rival.coefficients, samples)
    point_units_stand_for_it(rival.coefficients, samples)
    if terms.find_where(term => scaled.true_error(term.point).reaches(level.value())) is some(i) {
      spec sample = samples.all[positions[i]]
      has_the_same_error(scaled, rival.coefficients, samples, sample)
      equals_have_one_size(
        scaled.true_error(sample.point),
        error_of(rival.coefficients, sample, samples.kind),
        level.value(),
      )
    }
  }

  level
}

// Returns the inputs at a reference's positions.
pub fn inputs_at(samples: Samples, positions: [Size]) -> List<F64> {
  require every i in 1..positions.size { positions[i - 1] < positions[i] }

  claim samples.has_rising(result) and result.size == positions.size
  claim every i, position in positions {
    position < samples.all.size and identical(result[i], samples.all[position].input)
  }

  positions.map(position => samples.all[position].input)
}

// Every polynomial of this degree or lower has an error of this size at one of the positions.
pub spec fn is_lower_bound(
  samples: Samples,
  positions: [Size],
  degree: Int,
  size: Fraction,
) -> Bool {
  size.top >= 0 and every rival: Rival {
    if rival.coefficients.size <= degree + 1 { reaches_at(rival, samples, positions, size) }
  }
}

// Whether a polynomial's error is at least this size at one of these positions among the samples.
pub spec fn reaches_at(rival: Rival, samples: Samples, positions: [Size], size: Fraction) -> Bool {
  any position in positions {
    position < samples.all.size
      and error_of(rival.coefficients, samples.all[position], samples.kind).reaches(size)
  }
}
