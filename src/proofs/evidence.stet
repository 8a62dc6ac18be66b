// Why a level is still a lower bound once it's rounded down to a float.

part of evidence

pub proof fn a_rounded_level_is_unbeatable(
  samples: Samples,
  positions: [Size],
  degree: Int,
  level: Fraction,
  error: F64,
) {
  require is_lower_bound(samples, positions, degree, level), rounds_inward_to(level, error)

  claim is_unbeatable(samples, degree, error)

  // The float is no larger than the level, so an error that reaches the level reaches it too.
  float.inward_keeps_its_side(level, error, 0.0)
}

proof fn a_high_level_is_evidence(
  samples: Samples,
  positions: [Size],
  level: Fraction,
  evidence: RuledOut,
  tolerance: Tolerance,
) {
  require is_lower_bound(samples, positions, evidence.degree, level)
  require level.exceeds(exact(tolerance)), rounds_inward_to(level, evidence.error)
  require samples.has_rising(evidence.inputs),
    evidence.inputs.size == positions.size == evidence.degree + 2
  require every i, position in positions {
    position < samples.all.size and identical(evidence.inputs[i], samples.all[position].input)
  }

  claim is_evidence(evidence, samples, tolerance)
  claim is_out_of_reach(samples, evidence.degree, tolerance)
  claim is_unbeatable(samples, evidence.degree, evidence.error)

  float.inward_keeps_its_side(level, evidence.error, tolerance)
  prove every other: Fraction {
    if other.reaches(level) {
      other.reaches(exact(evidence.error)) and not other.is_within(exact(tolerance))
    }
  }
}
