// Checks the reference that the search found, and turns it into evidence in the caller's units.

part proofs/evidence

import ./bound { Term, lower_bound }
import ./float { exact, rounds_inward_to }
import ./fraction { Fraction, equals_have_one_size }
import ./polynomial {
  Rival, error_of, has_the_same_error, in_point_units, point_units_stand_for_it,
}
import ./ratio { Ratio }
import ./reference { Reference }
import ./samples { Samples, Tolerance, is_in }
import ./worst

// At these degree + 2 inputs, a polynomial of this degree has errors of one size that alternate in
// sign, so none does better at all of them. `error` is that size, rounded down.
pub data RuledOut { degree: Size, inputs: List<F64>, error: F64 }

// Returns the level of a reference at these positions among the samples, checking all that it's
// told.
pub fn checked_level(
  samples: Samples,
  positions: [Size],
  reference: Reference,
  degree: Size,
) -> Ratio {
  require positions.size == degree + 2

  claim is_lower_bound(samples, positions, degree, result.value())

  terms = List.filled_by(positions.size, i => {
    Term { point: samples.all[positions[i]].point, weight: reference.weights[i] }
  })

  level = lower_bound(terms, degree) else panic("a reference's weights cancel its degree")
  prove every rival: Rival {
    if rival.coefficients.size <= degree + 1 {
      reaches_at(rival, samples, positions, level.value())
    }
  } by {
    spec scaled = in_point_units(rival.coefficients, samples)
    point_units_stand_for_it(rival.coefficients, samples)
    if terms.find_where(term => scaled.true_error(term.point).reaches(level.value())) is some(i) {
      spec sample = samples.all[positions[i]]
      has_the_same_error(scaled, rival.coefficients, samples, sample)
      equals_have_one_size(
        scaled.true_error(sample.point),
        error_of(rival.coefficients, sample, samples.kind),
        level.value(),
      )
    }
  }

  level
}

// Returns the evidence that's given by a reference whose level is above the tolerance.
pub fn evidence_from(
  samples: Samples,
  positions: [Size],
  degree: Size,
  level: Ratio,
  tolerance: Tolerance,
) -> RuledOut {
  require positions.size == degree + 2
  proved require is_lower_bound(samples, positions, degree, level.value())
  proved require level.value().exceeds(exact(tolerance))

  claim result.degree == degree
    and is_evidence(result, samples, tolerance)
    and is_out_of_reach(samples, degree, tolerance)
    and is_unbeatable(samples, degree, result.error)
  claim every x in result.inputs {
    any position in positions {
      position < samples.all.size and identical(x, samples.all[position].input)
    }
  }

  inputs = inputs_at(samples, positions)
  evidence = RuledOut { degree, inputs, error: level.rounded_inward() }
  proof a_high_level_is_evidence(samples, positions, level.value(), evidence, tolerance)
  evidence
}

// Returns the inputs at a reference's positions.
pub fn inputs_at(samples: Samples, positions: [Size]) -> List<F64> {
  require every i in 1..positions.size { positions[i - 1] < positions[i] }

  claim samples.has_rising(result) and result.size == positions.size
  claim every i, position in positions {
    position < samples.all.size and identical(result[i], samples.all[position].input)
  }

  positions.map(position => samples.all[position].input)
}

// Every polynomial of this degree or lower has an error of this size at one of the positions.
pub spec fn is_lower_bound(
  samples: Samples,
  positions: [Size],
  degree: Int,
  size: Fraction,
) -> Bool {
  size.top >= 0 and every rival: Rival {
    if rival.coefficients.size <= degree + 1 { reaches_at(rival, samples, positions, size) }
  }
}

// Whether a polynomial's error is at least this size at one of these positions among the samples.
pub spec fn reaches_at(rival: Rival, samples: Samples, positions: [Size], size: Fraction) -> Bool {
  any position in positions {
    position < samples.all.size
      and error_of(rival.coefficients, samples.all[position], samples.kind).reaches(size)
  }
}

pub spec fn all_within(coefficients: [Fraction], samples: Samples, size: Fraction) -> Bool {
  worst.all_within(samples, size, sample => error_of(coefficients, sample, samples.kind))
}

// No polynomial of this degree or lower meets the tolerance, whatever fractions its coefficients
// are.
pub spec fn is_out_of_reach(samples: Samples, degree: Int, tolerance: F64) -> Bool {
  opaque

  every rival: Rival {
    if rival.coefficients.size <= degree + 1 {
      not all_within(rival.coefficients, samples, exact(tolerance))
    }
  }
}

// Every polynomial of this degree or lower has an error of at least this size somewhere.
pub spec fn is_unbeatable(samples: Samples, degree: Int, size: F64) -> Bool {
  opaque

  size.is_finite() and every rival: Rival {
    if rival.coefficients.size <= degree + 1 {
      any sample in samples.all {
        error_of(rival.coefficients, sample, samples.kind).reaches(exact(size))
      }
    }
  }
}

pub spec fn are_ruled_out(all: [RuledOut], samples: Samples, tolerance: F64) -> Bool {
  every degree, evidence in all {
    evidence.degree == degree and is_evidence(evidence, samples, tolerance)
  }
}

// At one of the inputs, every polynomial of the degree has an error that's both above the tolerance
// and at least the evidence's.
pub spec fn is_evidence(evidence: RuledOut, samples: Samples, tolerance: F64) -> Bool {
  opaque

  evidence.inputs.size == evidence.degree + 2
    and samples.has_rising(evidence.inputs)
    and evidence.error.is_finite()
    and evidence.error >= tolerance
    and every rival: Rival {
      if rival.coefficients.size <= evidence.degree + 1 {
        any sample in samples.all {
          error = error_of(rival.coefficients, sample, samples.kind)
          is_in(evidence.inputs, sample.input)
            and error.reaches(exact(evidence.error))
            and not error.is_within(exact(tolerance))
        }
      }
    }
}
