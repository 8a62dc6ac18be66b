// Why an error that's worked out in whole numbers is the one that the caller means.

part of samples

spec fn are_the_same(all: [Sample], rows: [Row]) -> Bool {
  (every row in rows {
    any sample in all { sample.input == row.input and sample.value == row.value }
  })
    and every sample in all {
      any row in rows {
        identical(row.input, sample.input) and identical(row.value, sample.value)
      }
    }
}

pub proof fn errors_agree(samples: Samples, sample: Sample, estimate: Fraction, scaled: Fraction) {
  require sample.is_exact(samples.kind, samples.input_places, samples.value_places)
  require scaled.equals(samples.in_point_units(estimate))

  claim sample.point.true_error(scaled).equals(samples.kind.error(estimate, exact(sample.value)))

  units_cancel(
    samples.kind,
    estimate,
    exact(sample.value),
    scaled,
    sample.point.y.value(),
    sample.point.scale.value(),
    power(2, samples.value_places),
  )
}

proof fn units_cancel(
  kind: ErrorKind,
  estimate: Fraction,
  value: Fraction,
  scaled: Fraction,
  y: Int,
  scale: Int,
  unit: Int,
) {
  require unit > 0, scale > 0, scale == if kind == :relative { y.abs() } else { unit }
  require y * value.bottom == value.top * unit
  require scaled.top * estimate.bottom == estimate.top * unit * scaled.bottom

  claim Fraction { top: scaled.top - y * scaled.bottom, bottom: scale * scaled.bottom }.equals(
    kind.error(estimate, value)
  )

  if kind == :relative {
    prove scale * value.bottom == value.abs().top * unit
    prove value.top != 0
  }
}
