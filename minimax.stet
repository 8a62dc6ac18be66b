// Finds the lowest-degree polynomial that meets a maximum error over a grid, by Remez exchange, and
// rounds it to fixed point. It can also cut the grid into pieces, until the integers meet it too.

pub module

part src/proofs/minimax, src/proofs/routine

import ./src/device
import ./src/evidence { all_within, is_evidence, is_out_of_reach, is_unbeatable }
import ./src/fitting { Attempt }
import ./src/fixed_point { output_at, runs_at, words_for }
import ./src/float { exact, exact_all, rounds_outward_to }
import ./src/fraction { Fraction, alternate }
import ./src/input_words { is_bad_input, is_word, word_of }
import ./src/integer_version { is_overflow_at }
import ./src/output_check { names_output }
import ./src/output_error { number_of, yields_to }
import ./src/output_limits { are_bad_limits, checked_limits, every_word }
import ./src/peaks
import ./src/piece { is_lowest, serves }
import ./src/piecewise { are_rising, is_covered }
import ./src/polynomial { Rival, error_of, value_of }
import ./src/refusal
import ./src/samples {
  ErrorKind, Tolerance, Sample, Samples, has_an_error, is_bad_grid, is_in, is_rising,
}

pub type Fit = fitting.Fit
pub type Peak = peaks.Peak
pub type RuledOut = evidence.RuledOut
pub type Format = fixed_point.Format
pub type WordBits = fixed_point.WordBits
pub type FractionBits = fixed_point.FractionBits
pub type IntegerVersion = integer_version.IntegerVersion
pub type Routine = piecewise.Routine
pub type Piece = piece.Piece
pub type OutputLimits = output_limits.OutputLimits
pub type Shift = device.Shift
pub type Refusal = refusal.Refusal
pub type Miss = refusal.Miss

// The largest error allowed. For a polynomial p and a function f, an absolute error is
// p(x) - f(x), and a relative error is that divided by |f(x)|.
pub type Target = absolute(F64) | relative(F64)

// Without a highest degree, a target that's out of reach would keep the search going until the
// polynomial passed through the whole grid. Beyond this one, F64 coefficients seldom have the
// digits that a polynomial needs.
pub const default_max_degree = 40

pub const default_max_pieces = 16

pub data Approximation { fit: Fit, fixed: IntegerVersion }

// Finds the lowest-degree polynomial that meets the target at every input of the grid, rounds it to
// the format, and measures it again. The grid may be in any order and have repeats, and the
// function is called once for each of its items.
pub fn approximate(
  function: fn(F64) -> F64,
  grid: [F64],
  target: Target,
  format: Format,
  max_degree: Size = default_max_degree,
) -> Approximation fails Refusal {
  // The fit is the one that `fit` returns, so all that's claimed there holds here too.
  claim if succeeds {
    fit(function, grid, target, max_degree) returns alone and identical(result.fit, alone)
  }

  // The words are the fit's coefficients, rounded, and nothing overflows on the grid.
  claim if succeeds {
    words = result.fixed.coefficients
    result.fixed.format == format
      and words == words_for(format, result.fit.coefficients)
      and (every word in words { format.holds(word) })
      and every x in grid { runs_at(format, words, x) }
  }

  // The integer version's error is the true maximum of what a device computes.
  claim if succeeds { target.has_true_fixed_error(result.fixed, function, grid) }

  // A call is refused only if `fit` refuses it, or for an overflow that's really there.
  claim if fails reason {
    fit(function, grid, target, max_degree) fails same and identical(reason, same)
      or fit(function, grid, target, max_degree) returns alone
        and is_true_overflow(reason, words_for(format, alone.coefficients), format, grid)
  }

  (kind, tolerance) = target.checked()
  samples = Samples.of(function, grid, kind)
  found = fitting.lowest_fit(samples, tolerance, max_degree)
  fixed = integer_version.rounded(found.coefficients, format, samples, tolerance)
  proof fixed_errors_are_the_grids(target, function, grid, samples, fixed)
  Approximation { fit: found, fixed }
}

// Does what `approximate` does, for a caller who needs no integer version.
pub fn fit(
  function: fn(F64) -> F64,
  grid: [F64],
  target: Target,
  max_degree: Size = default_max_degree,
) -> Fit fails Refusal {
  claim if succeeds {
    result.coefficients.size == result.degree + 1
      and result.degree <= max_degree
      and every coefficient in result.coefficients { coefficient.is_finite() }
  }

  // An infinity or a NaN never gets through, and nor does an error that's relative to 0.
  claim if succeeds {
    target.size().is_finite() and every x in grid { has_an_error(x, function(x), target.kind()) }
  }

  // No input does worse than `worst_input`, and `error` is the size of its error, rounded up.
  claim if succeeds { target.has_true_error(result, function, grid) }

  // No input's error is above the one that's reported, or above the target.
  claim if succeeds {
    result.error <= target.size() and every x in grid {
      error = target.error_of(exact_all(result.coefficients), function, x)
      error.is_within(exact(result.error)) and error.is_within(exact(target.size()))
    }
  }

  // The peaks alternate in sign and match in size, but for the rounding of the coefficients.
  claim if succeeds { target.has_true_peaks(result, function, grid) }

  // No polynomial of a lower degree would have done.
  claim if succeeds and result.degree > 0 {
    target.is_out_of_reach(result.degree - 1, function, grid)
  }

  // Each lower degree has evidence that's enough by itself.
  claim if succeeds {
    result.ruled_out.size == result.degree and every degree, evidence in result.ruled_out {
      evidence.degree == degree and target.is_ruled_out_by(evidence, function, grid)
    }
  }

  // No polynomial of this degree does better than `least_error`.
  claim if succeeds {
    target.is_unbeatable(result.degree, result.least_error, function, grid)
  }

  // A refusal tells the truth. After `lost_in_rounding`, other floats might still have done.
  claim if fails reason { target.is_true_refusal(reason, max_degree, function, grid) }

  (kind, tolerance) = target.checked()
  samples = Samples.of(function, grid, kind)
  proof bounds_are_the_grids(target, function, grid, samples)
  proof misses_are_the_grids(target, function, grid, samples)
  found = fitting.lowest_fit(samples, tolerance, max_degree)
  proof errors_are_the_grids(target, function, grid, samples, found)
  proof peaks_are_the_grids(target, function, grid, samples, found)
  found
}

// Returns integer arithmetic that meets the target at every input of the grid, each of which has to
// be exactly an input word. The grid is cut in two wherever one polynomial's integers won't do.
// Every word from the lowest input to the highest has an output, unless its distance from its
// piece's middle doesn't fit in a word.
//
// The device's last step holds its output between two words, which are the ends of the word's range
// if they're left out. They change no piece's arithmetic, and are refused if a held output would
// miss the target.
pub fn routine(
  function: fn(F64) -> F64,
  grid: [F64],
  target: Target,
  format: Format,
  max_degree: Size = default_max_degree,
  max_pieces: Size = default_max_pieces,
  lowest_output: Int? = none,
  highest_output: Int? = none,
) -> Routine fails Refusal {
  // Every input is exactly a word, from which a device gets to an output that meets the target.
  claim if succeeds {
    result.format == format and every x in grid { target.is_met_at(x, result, function) }
  }

  // The routine has the limits that were asked for, and `evaluate` never leaves a routine's limits.
  claim if succeeds {
    result.output_limits.are_as_asked(format, lowest_output, highest_output)
  }

  // With no limits, holding changes no word.
  claim if succeeds and lowest_output is none and highest_output is none {
    every word: Int {
      if format.holds(word) { result.output_limits.held(word) == word }
    }
  }

  // The pieces rise, and a device uses for each input the piece that it belongs to.
  claim if succeeds {
    0 < result.pieces.size <= max_pieces
      and are_rising(result.pieces)
      and every x in grid { is_covered(result.pieces, word_of(format, x)) }
  }

  // The routine's error is the true maximum on the grid, and each piece's is on its own inputs.
  claim if succeeds {
    target.has_true_routine_error(result, function, grid) and every piece in result.pieces {
      target.has_true_piece_error(piece, format, result.output_limits, function, grid)
    }
  }

  // No polynomial of a lower degree would have done for any piece.
  claim if succeeds {
    every piece in result.pieces {
      piece.degree <= max_degree and target.has_lowest_degree(piece, format, function, grid)
    }
  }

  // A refusal tells the truth about the target, the limits, the grid or the format. That more
  // pieces are needed is said only when nothing else is wrong.
  claim if fails reason {
    target.is_true_routine_refusal(
      reason, format, max_pieces, lowest_output, highest_output, function, grid,
    )
  }

  (kind, tolerance) = target.checked()
  allowed = checked_limits(format, lowest_output, highest_output)
  samples = Samples.of(function, grid, kind)
  proof routine_refusals_are_the_grids(
    target, function, grid, samples, format, max_pieces, lowest_output, highest_output, allowed,
  )
  found = piecewise.built(samples, format, tolerance, max_degree, max_pieces, allowed)
  proof routine_errors_are_the_grids(target, function, grid, samples, found)
  prove every piece in found.pieces {
    piece.degree <= max_degree and target.has_lowest_degree(piece, format, function, grid)
  } by {
    degree_on_the_grid(target, function, grid, samples, format, piece, max_degree)
  }

  found
}

// Returns evenly spaced inputs, of which the first is exactly `first` and the last exactly `last`.
// If those are opposites, the grid is exactly symmetric.
pub fn even_grid(first: F64, last: F64, count: Size) -> List<F64> {
  require count >= 2

  claim result.size == count and identical(result[0], first) and identical(result[count - 1], last)

  // Between opposite ends, each input is the opposite of its mirror, and a middle is 0 and not -0.
  // That finite ends give no NaN is only tested.
  claim if first == -last and last.is_finite() {
    (every i in 0..count { result[i] == -result[count - 1 - i] or result[i].is_nan() })
      and (count % 2 == 0 or identical(result[count / 2], 0.0))
  }

  // Ends that are very far apart are divided by a power of two, so that no step overflows.
  scale = if ((last - first) * F64(count)).is_finite() { 1.0 } else { F64(1).ldexp(64) }
  span = last / scale - first / scale
  List.filled_by(count, i => {
    if i == 0 { return first }
    if i == count - 1 { return last }
    if first != -last {
      return (first / scale + span * F64(i) / F64(count - 1)) * scale
    }

    // An input and its mirror come from one number. Adding it to 0 keeps either from being -0.
    half_steps = 2 * i - (count - 1)
    if half_steps == 0 { return 0.0 }
    nearer_last = share_of(last / scale, F64(half_steps.abs()), F64(count - 1)) * scale
    if half_steps > 0 { 0.0 + nearer_last } else { 0.0 - nearer_last }
  })
}

// Returns whole * part / parts. What the product and the quotient lose to rounding is added back,
// so the result is exact if any float is.
fn share_of(whole: F64, part: F64, parts: F64) -> F64 {
  product = whole * part
  quotient = product / parts
  quotient + ((-quotient).mul_add(parts, product) + whole.mul_add(part, -product)) / parts
}

fn Target.checked(self) -> (ErrorKind, Tolerance) fails Refusal {
  claim if succeeds { result.0 == @kind() and identical(result.1, @size()) }
  claim fails == not (@size().is_finite() and @size() >= 0.0)

  (kind, tolerance) = match self {
    :absolute(size) => (ErrorKind.absolute, size)
    :relative(size) => (ErrorKind.relative, size)
  }

  (kind, Tolerance.of(tolerance) else fail :bad_target)
}

spec fn Target.size(self) -> F64 {
  match self {
    :absolute(size) | :relative(size) => size
  }
}

spec fn Target.kind(self) -> ErrorKind {
  if self is :relative(_) { :relative } else { :absolute }
}

// The exact error at x of the polynomial that has these coefficients.
spec fn Target.error_of(
  self,
  coefficients: [Fraction],
  function: fn(F64) -> F64,
  x: F64,
) -> Fraction {
  @kind().error(value_of(coefficients, exact(x)), exact(function(x)))
}

spec fn Target.has_true_error(self, found: Fit, function: fn(F64) -> F64, grid: [F64]) -> Bool {
  opaque

  @is_true_error(found.coefficients, found.worst_input, found.error, function, grid)
}

spec fn Target.is_true_error(
  self,
  floats: [F64],
  worst_input: F64,
  error: F64,
  function: fn(F64) -> F64,
  grid: [F64],
) -> Bool {
  coefficients = exact_all(floats)
  if not is_in(grid, worst_input) { return false }
  largest = @error_of(coefficients, function, worst_input).abs()
  rounds_outward_to(largest, error) and @stays_within(coefficients, largest, function, grid)
}

spec fn Target.stays_within(
  self,
  coefficients: [Fraction],
  size: Fraction,
  function: fn(F64) -> F64,
  grid: [F64],
) -> Bool {
  every x in grid { @error_of(coefficients, function, x).is_within(size) }
}

// Each peak has the error of the coefficients that are returned. Those are rounded from a
// polynomial whose errors at the peaks alternate and match exactly.
spec fn Target.has_true_peaks(self, found: Fit, function: fn(F64) -> F64, grid: [F64]) -> Bool {
  opaque

  is_reference(found.peaks, found.degree, grid)
    and (every peak in found.peaks {
      rounds_outward_to(@error_of(exact_all(found.coefficients), function, peak.input), peak.error)
    })
    and any best: Rival, level: Fraction {
      fitting.is_rounded_from(found, best, level)
        and @alternates_at(found.peaks, best, level, function)
    }
}

// The peaks are at degree + 2 rising inputs of the grid, or at all of a grid that has one fewer.
spec fn is_reference(all: [Peak], degree: Int, grid: [F64]) -> Bool {
  inputs = all.map(peak => peak.input)
  is_rising(inputs)
    and (every peak in all { is_in(grid, peak.input) })
    and (inputs.size == degree + 2
      or inputs.size == degree + 1 and every x in grid {
        any input in inputs { input == x }
      })
}

spec fn Target.alternates_at(
  self,
  all: [Peak],
  best: Rival,
  level: Fraction,
  function: fn(F64) -> F64,
) -> Bool {
  alternate(all.map(peak => @error_of(best.coefficients, function, peak.input)), level)
}

// Every polynomial of this degree or lower misses the target somewhere on the grid.
spec fn Target.is_out_of_reach(self, degree: Int, function: fn(F64) -> F64, grid: [F64]) -> Bool {
  opaque

  every rival: Rival {
    if rival.coefficients.size <= degree + 1 {
      any x in grid {
        not @error_of(rival.coefficients, function, x).is_within(exact(@size()))
      }
    }
  }
}

// Every polynomial of this degree or lower has an error of at least this size somewhere on the
// grid.
spec fn Target.is_unbeatable(
  self,
  degree: Int,
  size: F64,
  function: fn(F64) -> F64,
  grid: [F64],
) -> Bool {
  opaque

  size.is_finite() and every rival: Rival {
    if rival.coefficients.size <= degree + 1 {
      any x in grid {
        @error_of(rival.coefficients, function, x).reaches(exact(size))
      }
    }
  }
}

// The evidence names degree + 2 inputs of the grid, and those alone are too much for the degree.
spec fn Target.is_ruled_out_by(
  self,
  evidence: RuledOut,
  function: fn(F64) -> F64,
  grid: [F64],
) -> Bool {
  opaque

  evidence.inputs.size == evidence.degree + 2
    and is_rising(evidence.inputs)
    and (every x in evidence.inputs { is_in(grid, x) })
    and evidence.error >= @size()
    and @is_out_of_reach(evidence.degree, function, evidence.inputs)
    and @is_unbeatable(evidence.degree, evidence.error, function, evidence.inputs)
}

spec fn Target.is_true_refusal(
  self,
  reason: Refusal,
  max_degree: Int,
  function: fn(F64) -> F64,
  grid: [F64],
) -> Bool {
  match reason {
    :bad_target => not (@size().is_finite() and @size() >= 0.0)
    :needs_higher_degree(miss) => miss.degree == max_degree
      and miss.error >= @size()
      and @is_out_of_reach(max_degree, function, grid)
      and @is_unbeatable(max_degree, miss.error, function, grid)
    :lost_in_rounding(miss) => miss.degree <= max_degree
      and miss.error > @size()
      and (miss.degree == 0 or @is_out_of_reach(miss.degree - 1, function, grid))
      and @is_lost_in_rounding(miss, function, grid)
    else => is_bad_grid(reason, function, grid, @kind())
  }
}

// Some polynomial of the degree has errors that alternate and match within the target, and the miss
// is the true error of the floats that are nearest to its coefficients.
spec fn Target.is_lost_in_rounding(
  self,
  miss: Miss,
  function: fn(F64) -> F64,
  grid: [F64],
) -> Bool {
  opaque

  any attempt: Attempt { @is_missed_by(attempt, miss, function, grid) }
}

spec fn Target.is_missed_by(
  self,
  attempt: Attempt,
  miss: Miss,
  function: fn(F64) -> F64,
  grid: [F64],
) -> Bool {
  attempt.is_for(miss, @size())
    and is_reference(attempt.peaks, miss.degree, grid)
    and @alternates_at(attempt.peaks, attempt.unrounded, attempt.level, function)
    and if attempt.is_finite() {
      @is_true_error(attempt.floats, attempt.worst_input, miss.error, function, grid)
    }
}

// No input does worse than `worst_input`, `error` is the size of its error, rounded up, and
// `meets_target` is true exactly if every input's error is within the target.
spec fn Target.has_true_fixed_error(
  self,
  fixed: IntegerVersion,
  function: fn(F64) -> F64,
  grid: [F64],
) -> Bool {
  opaque

  if not is_in(grid, fixed.worst_input) { return false }
  largest = @fixed_error(fixed, function, fixed.worst_input).abs()
  rounds_outward_to(largest, fixed.error)
    and (every x in grid { @fixed_error(fixed, function, x).is_within(largest) })
    and fixed.meets_target
      == every x in grid { @fixed_error(fixed, function, x).is_within(exact(@size())) }
}

// The exact error of what a device outputs for x.
spec fn Target.fixed_error(
  self,
  fixed: IntegerVersion,
  function: fn(F64) -> F64,
  x: F64,
) -> Fraction {
  @kind().error(output_at(fixed.format, fixed.coefficients, x), exact(function(x)))
}

spec fn is_true_overflow(reason: Refusal, words: [Int], format: Format, grid: [F64]) -> Bool {
  reason is :coefficient_overflow(k) and k < words.size and not format.holds(words[k])
    or any x in grid { is_overflow_at(x, reason, words, format) }
}

// The exact error of an output word at x.
spec fn Target.word_error(
  self,
  format: Format,
  output: Int,
  function: fn(F64) -> F64,
  x: F64,
) -> Fraction {
  @kind().error(number_of(format, output), exact(function(x)))
}

// The exact error of what a device outputs for x.
spec fn Target.routine_error(self, found: Routine, function: fn(F64) -> F64, x: F64) -> Fraction {
  @word_error(
    found.format,
    piecewise.output_at(found.pieces, found.output_limits, word_of(found.format, x)),
    function,
    x,
  )
}

spec fn Target.is_met_at(self, x: F64, found: Routine, function: fn(F64) -> F64) -> Bool {
  is_word(found.format, x)
    and piecewise.runs_at(found.format, found.pieces, word_of(found.format, x))
    and @routine_error(found, function, x).is_within(exact(@size()))
}

spec fn Target.has_true_routine_error(
  self,
  found: Routine,
  function: fn(F64) -> F64,
  grid: [F64],
) -> Bool {
  opaque

  is_worst(found.worst_input, found.error, grid, _ => true, x => @routine_error(found, function, x))
}

spec fn Target.has_true_piece_error(
  self,
  piece: Piece,
  format: Format,
  allowed: OutputLimits,
  function: fn(F64) -> F64,
  grid: [F64],
) -> Bool {
  opaque

  is_worst(
    piece.worst_input,
    piece.error,
    grid,
    x => piece.covers(word_of(format, x)),
    x => {
      @word_error(format, piece.output_at(allowed, word_of(format, x)), function, x)
    },
  )
}

// Of the grid's inputs that count, none does worse than this one, and no lower one does as badly.
// `error` is the size of its error, rounded up.
spec fn is_worst(
  input: F64,
  error: F64,
  grid: [F64],
  counts: fn(F64) -> Bool,
  error_at: fn(F64) -> Fraction,
) -> Bool {
  largest = error_at(input).abs()
  is_in(grid, input) and counts(input) and rounds_outward_to(largest, error) and every x in grid {
    if counts(x) { yields_to(error_at(x), x < input, largest) }
  }
}

// The degree below is out of reach on the piece's own inputs, and each lower degree has evidence
// there that's enough by itself.
spec fn Target.has_lowest_degree(
  self,
  piece: Piece,
  format: Format,
  function: fn(F64) -> F64,
  grid: [F64],
) -> Bool {
  opaque

  own = grid.filter(x => piece.covers(word_of(format, x)))
  (piece.degree == 0 or @is_out_of_reach(piece.degree - 1, function, own))
    and piece.ruled_out.size == piece.degree
    and every degree, evidence in piece.ruled_out {
      evidence.degree == degree and @is_ruled_out_by(evidence, function, own)
    }
}

// Whether some output word meets the target at x, and isn't beyond a limit that was given.
spec fn Target.has_an_output(
  self,
  lowest: Int?,
  highest: Int?,
  format: Format,
  function: fn(F64) -> F64,
  x: F64,
) -> Bool {
  opaque

  any output: Int {
    format.holds(output)
      and (lowest else output) <= output <= (highest else output)
      and @word_error(format, output, function, x).is_within(exact(@size()))
  }
}

spec fn Target.is_true_routine_refusal(
  self,
  reason: Refusal,
  format: Format,
  max_pieces: Int,
  lowest: Int?,
  highest: Int?,
  function: fn(F64) -> F64,
  grid: [F64],
) -> Bool {
  match reason {
    :bad_target => not (@size().is_finite() and @size() >= 0.0)
    :limit_overflow(_) | :limits_crossed => are_bad_limits(reason, format, lowest, highest)
    :input_overflow(x) | :input_not_a_word(x) => is_in(grid, x) and is_bad_input(x, reason, format)
    :output_too_coarse(x) | :output_overflow(x) => names_output(x, function(x), reason, format)
      and @is_first_unserved(x, none, none, format, function, grid)
    :limits_miss_target(x) => @is_first_unserved(x, lowest, highest, format, function, grid)
    :needs_more_pieces(allowed) => allowed == max_pieces and every x in grid {
      is_word(format, x)
        and @has_an_output(none, none, format, function, x)
        and @has_an_output(lowest, highest, format, function, x)
    }
    else => is_bad_grid(reason, function, grid, @kind())
  }
}

// x is the lowest input that no output word serves, between any limits that are given.
spec fn Target.is_first_unserved(
  self,
  x: F64,
  lowest: Int?,
  highest: Int?,
  format: Format,
  function: fn(F64) -> F64,
  grid: [F64],
) -> Bool {
  opaque

  is_in(grid, x)
    and not @has_an_output(lowest, highest, format, function, x)
    and every lower in grid {
      lower >= x or @has_an_output(lowest, highest, format, function, lower)
    }
}
