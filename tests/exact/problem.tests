// A model of what's asked of a fit or of a piece: its errors, its best polynomial and its evidence.

import minimax { RuledOut, Target }
import ./fraction { Exact, exact, whole }

// A small table for a test to draw.
pub type Digit = Int where -9 <= it <= 9
pub type Rows = List<(Digit, Digit)> where 1 <= it.size <= 7

// A function's values, in rising order of input, and what's asked of an approximation to them.
pub data Problem { rows: List<(F64, F64)>, tolerance: F64, is_relative: Bool }

pub fn Problem.new(rows: [(F64, F64)], tolerance: F64, is_relative: Bool) -> Problem {
  var sorted = rows.sorted_by(row => row.0)
  sorted.dedup_by(row => row.0)
  Problem { rows: sorted, tolerance, is_relative }
}

pub fn Problem.grid(self) -> List<F64> { @rows.map(row => row.0) }

pub fn Problem.target(self) -> Target {
  if @is_relative { :relative(@tolerance) } else { :absolute(@tolerance) }
}

pub fn Problem.value(self, x: F64) -> F64 {
  (@rows.first_where(row => row.0 == x) else panic("only the grid's inputs are named")).1
}

fn Problem.scale(self, x: F64) -> Exact {
  exact(if @is_relative { @value(x).abs() } else { 1.0 })
}

pub fn Problem.error(self, x: F64, estimate: Exact) -> Exact {
  estimate.minus(exact(@value(x))).over(@scale(x))
}

// Returns the last of the errors that alternate and match at these inputs, by divided differences.
fn Problem.last_error(self, inputs: [F64]) -> Exact {
  var values = whole(0), scales = whole(0)
  for x in inputs {
    product = distance_product(x, inputs)
    values = values.minus(exact(@value(x)).over(product))
    scales = scales.plus(@scale(x).over(product.size()))
  }

  values.over(scales)
}

pub fn Problem.level(self, inputs: [F64]) -> Exact { @last_error(inputs).size() }

fn distance_product(x: F64, inputs: [F64]) -> Exact {
  var product = whole(1)
  for other in inputs {
    if other != x { product = product.times(exact(x).minus(exact(other))) }
  }

  product
}

// Returns a degree's best polynomial and its error. That's level at whichever degree + 2 inputs
// have the highest level, and is found from there by Lagrange's formula.
pub fn Problem.best(self, degree: Int) -> (List<Exact>, Exact) {
  require @rows.size <= 16  // Every subset is tried.

  grid = @grid()
  var inputs = grid, error = whole(0)
  for mask in 0..1 << grid.size {
    chosen = List.filled_by(grid.size, i => i).filter(i => ((mask >> i) & 1) == 1).map(i => grid[i])
    if chosen.size == degree + 2 and not error.size().is_above(@level(chosen)) {
      inputs = chosen
      error = @last_error(chosen)
    }
  }

  var coefficients = List.filled(degree + 1, whole(0))
  for i, x in inputs {
    sign = whole(if (inputs.size - i) % 2 == 1 { 1 } else { -1 })
    estimate = exact(@value(x)).plus(error.times(sign).times(@scale(x)))
    var term: List<Exact> = [estimate.over(distance_product(x, inputs))]
    for root in inputs.filter(other => other != x) {
      term.insert(0, whole(0))
      for k in 0..term.size - 1 { term[k] = term[k].minus(term[k + 1].times(exact(root))) }
    }

    for k in 0..=degree { coefficients[k] = coefficients[k].plus(term[k]) }
  }

  (coefficients, error.size())
}

// Returns the first input whose estimate has the largest error, and that error's size.
pub fn Problem.worst(self, estimate: fn(F64) -> Exact) -> (F64, Exact) {
  var worst = (@rows[0].0, whole(0))
  for x in @grid() {
    size = @error(x, estimate(x)).size()
    if size.is_above(worst.1) { worst = (x, size) }
  }

  worst
}

pub fn check_evidence(problem: Problem, ruled_out: [RuledOut]) {
  for degree, evidence in ruled_out {
    expect evidence.degree == degree and evidence.inputs.size == degree + 2
    expect is_rising(evidence.inputs)
    shown = problem.level(evidence.inputs)
    expect shown.is_above(exact(problem.tolerance)) and shown.rounds_down_to(evidence.error)
  }
}

pub fn is_rising(inputs: [F64]) -> Bool {
  every i in 1..inputs.size { inputs[i - 1] < inputs[i] }
}
