// The terms that `fit`'s claims use, which those of the other calls build on. Nothing here is ever
// run.

part of minimax

spec fn Target.size(self) -> F64 {
  match self {
    :absolute(size) | :relative(size) => size
  }
}

spec fn Target.kind(self) -> ErrorKind {
  if self is :relative(_) { :relative } else { :absolute }
}

// The exact error at x of the polynomial that has these coefficients.
spec fn Target.error_of(
  self,
  coefficients: [Fraction],
  function: fn(F64) -> F64,
  x: F64,
) -> Fraction {
  @kind().error(value_of(coefficients, exact(x)), exact(function(x)))
}

spec fn Target.has_true_error(self, found: Fit, function: fn(F64) -> F64, grid: [F64]) -> Bool {
  opaque

  @is_true_error(found.coefficients, found.worst_input, found.error, function, grid)
}

spec fn Target.is_true_error(
  self,
  floats: [F64],
  worst_input: F64,
  error: F64,
  function: fn(F64) -> F64,
  grid: [F64],
) -> Bool {
  coefficients = exact_all(floats)
  if not is_in(grid, worst_input) { return false }
  largest = @error_of(coefficients, function, worst_input).abs()
  rounds_outward_to(largest, error) and @stays_within(coefficients, largest, function, grid)
}

spec fn Target.stays_within(
  self,
  coefficients: [Fraction],
  size: Fraction,
  function: fn(F64) -> F64,
  grid: [F64],
) -> Bool {
  every x in grid { @error_of(coefficients, function, x).is_within(size) }
}

// Each peak has the error of the coefficients that are returned. Those are rounded from a
// polynomial whose errors at the peaks alternate and match exactly.
spec fn Target.has_true_peaks(self, found: Fit, function: fn(F64) -> F64, grid: [F64]) -> Bool {
  opaque

  is_reference(found.peaks, found.degree, grid)
    and (every peak in found.peaks {
      rounds_outward_to(@error_of(exact_all(found.coefficients), function, peak.input), peak.error)
    })
    and any best: Rival, level: Fraction {
      fitting.is_rounded_from(found, best, level)
        and @alternates_at(found.peaks, best, level, function)
    }
}

// The peaks are at degree + 2 rising inputs of the grid, or at all of a grid that has one fewer.
spec fn is_reference(all: [Peak], degree: Int, grid: [F64]) -> Bool {
  inputs = all.map(peak => peak.input)
  is_rising(inputs)
    and (every peak in all { is_in(grid, peak.input) })
    and (inputs.size == degree + 2
      or inputs.size == degree + 1 and every x in grid {
        any input in inputs { input == x }
      })
}

spec fn Target.alternates_at(
  self,
  all: [Peak],
  best: Rival,
  level: Fraction,
  function: fn(F64) -> F64,
) -> Bool {
  alternate(all.map(peak => @error_of(best.coefficients, function, peak.input)), level)
}

// Every polynomial of this degree or lower misses the target somewhere on the grid.
spec fn Target.is_out_of_reach(self, degree: Int, function: fn(F64) -> F64, grid: [F64]) -> Bool {
  opaque

  every rival: Rival {
    if rival.coefficients.size <= degree + 1 {
      any x in grid {
        not @error_of(rival.coefficients, function, x).is_within(exact(@size()))
      }
    }
  }
}

// Every polynomial of this degree or lower has an error of at least this size somewhere on the
// grid.
spec fn Target.is_unbeatable(
  self,
  degree: Int,
  size: F64,
  function: fn(F64) -> F64,
  grid: [F64],
) -> Bool {
  opaque

  size.is_finite() and every rival: Rival {
    if rival.coefficients.size <= degree + 1 {
      any x in grid {
        @error_of(rival.coefficients, function, x).reaches(exact(size))
      }
    }
  }
}

// The evidence names degree + 2 inputs of the grid, and those alone are too much for the degree.
spec fn Target.is_ruled_out_by(
  self,
  evidence: RuledOut,
  function: fn(F64) -> F64,
  grid: [F64],
) -> Bool {
  opaque

  evidence.inputs.size == evidence.degree + 2
    and is_rising(evidence.inputs)
    and (every x in evidence.inputs { is_in(grid, x) })
    and evidence.error >= @size()
    and @is_out_of_reach(evidence.degree, function, evidence.inputs)
    and @is_unbeatable(evidence.degree, evidence.error, function, evidence.inputs)
}

spec fn Target.is_true_refusal(
  self,
  reason: Refusal,
  max_degree: Int,
  function: fn(F64) -> F64,
  grid: [F64],
) -> Bool {
  match reason {
    :bad_target => not (@size().is_finite() and @size() >= 0.0)
    :needs_higher_degree(miss) => miss.degree == max_degree
      and miss.error >= @size()
      and @is_out_of_reach(max_degree, function, grid)
      and @is_unbeatable(max_degree, miss.error, function, grid)
    :lost_in_rounding(miss) => miss.degree <= max_degree
      and miss.error > @size()
      and (miss.degree == 0 or @is_out_of_reach(miss.degree - 1, function, grid))
      and @is_lost_in_rounding(miss, function, grid)
    else => is_bad_grid(reason, function, grid, @kind())
  }
}

// Some polynomial of the degree has errors that alternate and match within the target, and the miss
// is the true error of the floats that are nearest to its coefficients.
spec fn Target.is_lost_in_rounding(
  self,
  miss: Miss,
  function: fn(F64) -> F64,
  grid: [F64],
) -> Bool {
  opaque

  any attempt: Attempt { @is_missed_by(attempt, miss, function, grid) }
}

spec fn Target.is_missed_by(
  self,
  attempt: Attempt,
  miss: Miss,
  function: fn(F64) -> F64,
  grid: [F64],
) -> Bool {
  attempt.is_for(miss, @size())
    and is_reference(attempt.peaks, miss.degree, grid)
    and @alternates_at(attempt.peaks, attempt.unrounded, attempt.level, function)
    and if attempt.is_finite() {
      @is_true_error(attempt.floats, attempt.worst_input, miss.error, function, grid)
    }
}
