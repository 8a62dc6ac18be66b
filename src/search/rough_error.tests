import ../reference { Reference }
import ../samples { Samples }

// Levels a polynomial on the first samples, and checks each standing against the exact error, for
// levels that are on it and ever closer to it. Only a near tie may be left to exact arithmetic,
// which is far too slow to use on a whole grid.
fn check_standings(samples: Samples, count: Size) {
  polynomial = Reference(samples.all.first_items(count).map(sample => sample.point)).leveled()
  for sample in samples.all {
    error = polynomial.error_at(sample.point)
    for nudge in [0.0, 0.5, -0.5, 1e-14, -1e-14, 1e-17, -1e-17, 1e-37, -1e-37, 1e-39, -1e-39] {
      level = error.abs().minus(Ratio.from_float(error.abs().rounded_inward() * nudge))
      match RoughError(polynomial, level, View.of(samples)).standing(sample) {
        :below => expect level.exceeds(error.abs())
        :above(excess) => {
          expect error.abs().exceeds(level) and excess.is_high == not error.is_negative()
        }
        :too_close_to_tell => {
          gap = error.abs().minus(level).abs()
          expect not Ratio { ..gap, numerator: gap.numerator.shl(40) }.exceeds(level)
        }
      }
    }
  }
}

test "a standing is never wrong or withheld, for any floats" (
  rows: [(F64, F64); 5],
  kind: ErrorKind,
) {
  value_at = Map.of(rows, row => (row.0.bits(), row.1))
  samples = Samples.of(x => value_at[x.bits()], rows.map(row => row.0), kind) catch _ { return }
  check_standings(samples, 3)
}

test "a standing is never wrong or withheld where terms cancel, underflow or overflow" {
  offset = each(0.0, 1.0, 1000.0)
  input_scale = each(1.0, 1e-70, 1e70)
  value_scale = each(1.0, 1e-300, 1e-318, 1e307)
  grid = List.filled_by(8, i => (offset + F64(i) / 7.0) * input_scale)
  kind = each(ErrorKind.all)
  check_standings(Samples.of(x => (x / input_scale).cos() * value_scale, grid, kind), 6)
}

test "it can tell errors apart that are far below a float's precision" {
  samples = Samples.of(_ => 1.0, [0.3], :absolute)
  polynomial = Polynomial.from_floats([1.0, -1e-20], samples)
  sample = samples.all[0]
  expect RoughError(polynomial, Ratio.from_float(0.31e-20), View.of(samples)).standing(sample)
    == :below
  expect RoughError(polynomial, Ratio.from_float(0.29e-20), View.of(samples)).standing(sample)
      is :above(excess)
    and not excess.is_high
    and 0.9e-22 < excess.log.exp2() < 1.1e-22
}

// The errors at 0 and at a tiny input differ by about its square, since the function is even.
test "at a high degree, it tells any tiny input's error from a peak at 0" {
  tiny = F64(1).ldexp(each(-70, -126, -300, -1074))
  half = List.filled_by(9, i => F64(i + 1) / 10.0)
  grid = half + half.map(x => -x) + [0.0, tiny]
  samples = Samples.of(x => (5.0 * x).cosh(), grid, each(ErrorKind.all))
  others = samples.all.filter(sample => sample.input != tiny)
  reference = Reference(others.map(sample => sample.point))
  (polynomial, level) = (reference.leveled(), reference.last_error().abs())

  sample = samples.all[10]
  standing = RoughError(polynomial, level, View.of(samples)).standing(sample)
  expect sample.input == tiny and standing is not :too_close_to_tell
  expect (standing is :below) == level.exceeds(polynomial.error_at(sample.point).abs())
}
