// Checks fits and integer versions against the exact models.

import minimax { Fit, Format, approximate, even_grid, fit }
import ./device { device_output, word_for }
import ./fraction { Exact, exact, whole }
import ./problem { Problem, Rows, check_evidence, is_rising }

fn polynomial_at(coefficients: [F64], x: F64) -> Exact {
  var total = whole(0)
  for coefficient in reverse coefficients { total = total.times(exact(x)).plus(exact(coefficient)) }
  total
}

fn check_fit(problem: Problem, found: Fit) {
  (input, error) = problem.worst(x => polynomial_at(found.coefficients, x))
  expect found.coefficients.size == found.degree + 1
  expect found.worst_input == input and error.rounds_up_to(found.error)
  expect not error.is_above(exact(problem.tolerance))

  if problem.grid().all(x => found.evaluate(x).is_finite()) {
    expect problem.worst(x => exact(found.evaluate(x))).1.rounds_up_to(found.float_error)
  } else {
    expect found.float_error == F64.infinity()
  }

  for peak in found.peaks {
    there = problem.error(peak.input, polynomial_at(found.coefficients, peak.input))
    expect there.size().rounds_up_to(peak.error.abs())
      and F64(there.top.sign()) == peak.error.sign()
  }

  inputs = found.peaks.map(peak => peak.input)
  expect is_rising(inputs) and inputs.size == min(found.degree + 2, problem.rows.size)
  level = if inputs.size == found.degree + 2 { problem.level(inputs) } else { whole(0) }
  expect level.rounds_down_to(found.least_error)

  expect found.ruled_out.size == found.degree
  check_evidence(problem, found.ruled_out)
}

// Checks a small problem's fit, or its refusal, against the best polynomial of each degree in turn.
fn checked_by_brute_force(problem: Problem) -> Fit? {
  var degree = 0
  while problem.best(degree).1.is_above(exact(problem.tolerance)) { degree += 1 }
  (unrounded, level) = problem.best(degree)
  floats = unrounded.map(c => c.top.divide_to_float(c.bottom) else F64.infinity())

  found = fit(
    x => problem.value(x),
    problem.grid(),
    problem.target(),
  ) catch :lost_in_rounding(miss) {
    expect miss.degree == degree
    if floats.all(c => c.is_finite()) {
      (_, error) = problem.worst(x => polynomial_at(floats, x))
      expect error.is_above(exact(problem.tolerance)) and error.rounds_up_to(miss.error)
    } else {
      expect miss.error == F64.infinity()
    }

    return none
  }

  expect found.coefficients == floats and level.rounds_down_to(found.least_error)
  found
}

fn check_approximation(problem: Problem, found: Fit, format: Format) {
  words = found.coefficients.filter_map(c => word_for(c, format.fraction_bits, format))
  overflows_at = problem.grid().first_where(x => device_output(words, x, format) is none)
  both = approximate(x => problem.value(x), problem.grid(), problem.target(), format) catch reason {
    if found.coefficients.find_where(c => word_for(c, format.fraction_bits, format) is none)
        is some(k) {
      expect reason == :coefficient_overflow(k)
      return
    }

    x = overflows_at else panic("only an overflow is refused")
    input_fits = word_for(x, format.input_fraction_bits, format) is not none
    expect reason == if input_fits { :arithmetic_overflow(x) } else { :input_overflow(x) }
    return
  }

  fixed = both.fixed
  expect both.fit == found and fixed.format == format and overflows_at is none
  expect fixed.coefficients == words and words.size == found.coefficients.size

  (input, error) = problem.worst(x => {
    output = device_output(words, x, format) else panic("nothing overflows")
    whole(output).over(exact(F64(1).ldexp(format.fraction_bits)))
  })

  expect fixed.worst_input == input and error.rounds_up_to(fixed.error)
  expect fixed.meets_target == not error.is_above(exact(problem.tolerance))
}

test "a smooth function's numbers are right to the last bit" {
  rows = even_grid(-0.3, 1.1, 24).map(x => (x, (3.0 * x).exp() / 7.0 - 0.5))
  problem = Problem(rows, each(0.5, 1e-2, 1e-5), each(false, true))
  found = fit(x => problem.value(x), problem.grid(), problem.target())
  check_fit(problem, found)
  for format in [Format(8, 4), Format(8, 6), Format(16, 12), Format(32, 30), Format(64, 60)] {
    check_approximation(problem, found, format)
  }
}

test "a coefficient of any power that doesn't fit is refused" {
  power = each(0..5)
  grid = even_grid(0.0, 0.5, 9)
  expect approximate(
    x => 8.0 * x.powi(power),
    grid,
    :absolute(0.0),
    Format(8, 4),
  ) fails :coefficient_overflow(k) and k == power
}

test "a small table's numbers are right to the last bit" (
  rows: Rows,
  step: u8,
  is_relative: Bool,
  format: Format,
) {
  table = rows.map(((x, y)) => (F64(x) / 5.0, F64(y) / 3.0 + 0.1))
  problem = Problem(table, (F64(step) + 0.5) / 128.0, is_relative)
  found = checked_by_brute_force(problem) else panic("rounding spoils no small table's fit")
  check_fit(problem, found)
  check_approximation(problem, found, format)
  check_approximation(problem, found, Format(8, 4))
}

test "the numbers for any floats are right to the last bit" (
  rows: [(F64, F64); 4],
  tolerance: F64,
  is_relative: Bool,
  format: Format,
) {
  table = rows.filter(((x, y)) => x.is_finite() and y.is_finite() and (y != 0.0 or not is_relative))
  if table.is_empty() or not tolerance.is_finite() { return }
  problem = Problem(table, tolerance.abs(), is_relative)
  found = checked_by_brute_force(problem) else return
  check_fit(problem, found)
  check_approximation(problem, found, format)
}

// The function is so close to a polynomial that only the last bits of its values decide the best
// one, where the search's float screen is most likely to be wrong.
test "the best polynomial is found when the errors are near a float's precision" {
  offset = each(0.0, 1.0, 1000.0)
  rows = even_grid(0.1, 0.9, 7).map(x => (offset + x, 1.0 + x / 3.0 - x * x / 7.0))
  problem = Problem(rows, each(1e-12, 1e-15, 1e-16, 0.0), each(false, true))
  if checked_by_brute_force(problem) is some(found) { check_fit(problem, found) }
}
