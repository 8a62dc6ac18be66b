// Compares the package with brute force, which shares none of its code.

import minimax { Target, fit }

type Digit = Int where -9 <= it <= 9
type Rows = List<(Digit, Digit)> where 1 <= it.size <= 8

// The least error that a degree can have on a grid is the largest that it must have on any
// degree + 2 of the inputs, and that's a ratio of two divided differences. These numbers are small
// enough for floats to be good to many digits.
fn least_error(table: [(F64, F64)], degree: Int, is_relative: Bool) -> F64 {
  var least = 0.0
  for mask in 0..1 << table.size {
    chosen = List.filled_by(table.size, i => i).filter(i => ((mask >> i) & 1) == 1)
    if chosen.size != degree + 2 { continue }

    var values = 0.0, scales = 0.0
    for i in chosen {
      var product = 1.0
      for j in chosen {
        if j != i { product *= table[i].0 - table[j].0 }
      }

      values += table[i].1 / product
      scale = if is_relative { table[i].1 } else { 1.0 }
      scales += (scale / product).abs()
    }

    least = max(least, values.abs() / scales)
  }

  least
}

fn value_at(table: [(F64, F64)], x: F64) -> F64 {
  (table.first_where(row => row.0 == x) else panic("only the grid's inputs are asked for")).1
}

test "the degree and errors agree with brute force" (rows: Rows, step: u8, is_relative: Bool) {
  var table = List<(F64, F64)>()
  for (x, y) in rows {
    if not table.any(row => row.0 == F64(x) / 4.0) { table.push((F64(x) / 4.0, F64(y) + 0.5)) }
  }

  // No best error of such a table is this close to a target, so floats can tell which is larger.
  tolerance = (F64(step) + 0.3183098861837907) / 128.0
  target: Target = if is_relative { :relative(tolerance) } else { :absolute(tolerance) }
  found = fit(x => value_at(table, x), table.map(row => row.0), target)

  best = least_error(table, found.degree, is_relative)
  expect best <= tolerance and found.error <= tolerance
  expect found.error.is_near(best, 1e-9) and found.least_error.is_near(best, 1e-9)

  expect found.ruled_out.size == found.degree
  for degree, evidence in found.ruled_out {
    shown = least_error(evidence.inputs.map(x => (x, value_at(table, x))), degree, is_relative)
    expect evidence.degree == degree and evidence.inputs.size == degree + 2
    expect shown > tolerance and evidence.error.is_near(shown, 1e-9)
  }
}

test "any floats get an answer that meets the target, or a refusal" (
  rows: [(F64, F64); 4],
  tolerance: F64,
) {
  target = each(Target.absolute(tolerance), Target.relative(tolerance))
  grid = rows.map(row => row.0)
  found = fit(x => value_at(rows, x), grid, target) catch _ { return }
  expect found.least_error <= found.error <= tolerance and found.degree < grid.size
  expect found.ruled_out.all(evidence => evidence.error >= tolerance)
}
