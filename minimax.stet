// Finds the lowest-degree polynomial that meets a maximum error over a grid, by Remez exchange, and
// rounds it to fixed point. It can also cut the grid into pieces, until the integers meet it too.

pub module

// The terms that the claims below use are in src/specs, and their lemmas are in src/proofs.
part src/specs/fit, src/specs/integer_version, src/specs/routine
part src/proofs/minimax, src/proofs/routine

import ./src/device
import ./src/evidence { all_within, is_evidence, is_out_of_reach, is_unbeatable }
import ./src/fitting { Attempt }
import ./src/fixed_point { output_at, runs_at, words_for }
import ./src/float { exact, exact_all, rounds_outward_to }
import ./src/fraction { Fraction, alternate }
import ./src/input_words { is_bad_input, is_word, word_of }
import ./src/integer_version { is_overflow_at }
import ./src/output_check { names_output }
import ./src/output_error { number_of, yields_to }
import ./src/output_limits { are_bad_limits, checked_limits, every_word }
import ./src/peaks
import ./src/piece { is_lowest, serves }
import ./src/piecewise { are_rising, is_covered }
import ./src/polynomial { Rival, error_of, value_of }
import ./src/refusal
import ./src/samples {
  ErrorKind, Sample, Samples, Tolerance, has_an_error, is_bad_grid, is_in, is_rising,
}
import ./src/spacing

pub type Fit = fitting.Fit
pub type Peak = peaks.Peak
pub type RuledOut = evidence.RuledOut
pub type Format = fixed_point.Format
pub type WordBits = fixed_point.WordBits
pub type FractionBits = fixed_point.FractionBits
pub type IntegerVersion = integer_version.IntegerVersion
pub type Routine = piecewise.Routine
pub type Piece = piece.Piece
pub type OutputLimits = output_limits.OutputLimits
pub type Shift = device.Shift
pub type Refusal = refusal.Refusal
pub type Miss = refusal.Miss

// The largest error allowed. For a polynomial p and a function f, an absolute error is
// p(x) - f(x), and a relative error is that divided by |f(x)|.
pub type Target = absolute(F64) | relative(F64)

// Without a highest degree, a target that's out of reach would keep the search going until the
// polynomial passed through the whole grid. Beyond this one, F64 coefficients seldom have the
// digits that a polynomial needs.
pub const default_max_degree = 40

pub const default_max_pieces = 16

pub data Approximation { fit: Fit, fixed: IntegerVersion }

// Finds the lowest-degree polynomial that meets the target at every input of the grid, rounds it to
// the format, and measures it again. The grid may be in any order and have repeats, and the
// function is called once for each of its items.
pub fn approximate(
  function: fn(F64) -> F64,
  grid: [F64],
  target: Target,
  format: Format,
  max_degree: Size = default_max_degree,
) -> Approximation fails Refusal {
  // The fit is the one that `fit` returns, so all that's claimed there holds here too.
  claim if succeeds {
    fit(function, grid, target, max_degree) returns alone and identical(result.fit, alone)
  }

  // The words are the fit's coefficients, rounded, and nothing overflows on the grid.
  claim if succeeds {
    words = result.fixed.coefficients
    result.fixed.format == format
      and words == words_for(format, result.fit.coefficients)
      and (every word in words { format.holds(word) })
      and every x in grid { runs_at(format, words, x) }
  }

  // The integer version's error is the true maximum of what a device computes.
  claim if succeeds { target.has_true_fixed_error(result.fixed, function, grid) }

  // A call is refused only if `fit` refuses it, or for an overflow that's really there.
  claim if fails reason {
    fit(function, grid, target, max_degree) fails same and identical(reason, same)
      or fit(function, grid, target, max_degree) returns alone
        and is_true_overflow(reason, words_for(format, alone.coefficients), format, grid)
  }

  (kind, tolerance) = target.checked()
  samples = Samples.of(function, grid, kind)
  found = fitting.lowest_fit(samples, tolerance, max_degree)
  fixed = integer_version.rounded(found.coefficients, format, samples, tolerance)
  proof fixed_errors_are_the_grids(target, function, grid, samples, fixed)
  Approximation { fit: found, fixed }
}

// Does what `approximate` does, for a caller who needs no integer version.
pub fn fit(
  function: fn(F64) -> F64,
  grid: [F64],
  target: Target,
  max_degree: Size = default_max_degree,
) -> Fit fails Refusal {
  claim if succeeds {
    result.coefficients.size == result.degree + 1
      and result.degree <= max_degree
      and every coefficient in result.coefficients { coefficient.is_finite() }
  }

  // An infinity or a NaN never gets through, and nor does an error that's relative to 0.
  claim if succeeds {
    target.size().is_finite() and every x in grid { has_an_error(x, function(x), target.kind()) }
  }

  // No input does worse than `worst_input`, and `error` is the size of its error, rounded up.
  claim if succeeds { target.has_true_error(result, function, grid) }

  // No input's error is above the one that's reported, or above the target.
  claim if succeeds {
    result.error <= target.size() and every x in grid {
      error = target.error_of(exact_all(result.coefficients), function, x)
      error.is_within(exact(result.error)) and error.is_within(exact(target.size()))
    }
  }

  // The peaks alternate in sign and match in size, but for the rounding of the coefficients.
  claim if succeeds { target.has_true_peaks(result, function, grid) }

  // No polynomial of a lower degree would have done.
  claim if succeeds and result.degree > 0 {
    target.is_out_of_reach(result.degree - 1, function, grid)
  }

  // Each lower degree has evidence that's enough by itself.
  claim if succeeds {
    result.ruled_out.size == result.degree and every degree, evidence in result.ruled_out {
      evidence.degree == degree and target.is_ruled_out_by(evidence, function, grid)
    }
  }

  // No polynomial of this degree does better than `least_error`.
  claim if succeeds {
    target.is_unbeatable(result.degree, result.least_error, function, grid)
  }

  // A refusal tells the truth. After `lost_in_rounding`, other floats might still have done.
  claim if fails reason { target.is_true_refusal(reason, max_degree, function, grid) }

  (kind, tolerance) = target.checked()
  samples = Samples.of(function, grid, kind)
  proof bounds_are_the_grids(target, function, grid, samples)
  proof misses_are_the_grids(target, function, grid, samples)
  found = fitting.lowest_fit(samples, tolerance, max_degree)
  proof errors_are_the_grids(target, function, grid, samples, found)
  proof peaks_are_the_grids(target, function, grid, samples, found)
  found
}

// Returns integer arithmetic that meets the target at every input of the grid, each of which has to
// be exactly an input word. The grid is cut in two wherever one polynomial's integers won't do.
// Every word from the lowest input to the highest has an output, unless its distance from its
// piece's middle doesn't fit in a word.
//
// The device's last step holds its output between two words, which are the ends of the word's range
// if they're left out. They change no piece's arithmetic, and are refused if a held output would
// miss the target.
pub fn routine(
  function: fn(F64) -> F64,
  grid: [F64],
  target: Target,
  format: Format,
  max_degree: Size = default_max_degree,
  max_pieces: Size = default_max_pieces,
  lowest_output: Int? = none,
  highest_output: Int? = none,
) -> Routine fails Refusal {
  // Every input is exactly a word, from which a device gets to an output that meets the target.
  claim if succeeds {
    result.format == format and every x in grid { target.is_met_at(x, result, function) }
  }

  // The routine has the limits that were asked for, and `evaluate` never leaves a routine's limits.
  claim if succeeds {
    result.output_limits.are_as_asked(format, lowest_output, highest_output)
  }

  // With no limits, holding changes no word.
  claim if succeeds and lowest_output is none and highest_output is none {
    every word: Int {
      if format.holds(word) { result.output_limits.held(word) == word }
    }
  }

  // The pieces rise, and a device uses for each input the piece that it belongs to.
  claim if succeeds {
    0 < result.pieces.size <= max_pieces
      and are_rising(result.pieces)
      and every x in grid { is_covered(result.pieces, word_of(format, x)) }
  }

  // The routine's error is the true maximum on the grid, and each piece's is on its own inputs.
  claim if succeeds {
    target.has_true_routine_error(result, function, grid) and every piece in result.pieces {
      target.has_true_piece_error(piece, format, result.output_limits, function, grid)
    }
  }

  // No polynomial of a lower degree would have done for any piece.
  claim if succeeds {
    every piece in result.pieces {
      piece.degree <= max_degree and target.has_lowest_degree(piece, format, function, grid)
    }
  }

  // A refusal tells the truth about the target, the limits, the grid or the format. That more
  // pieces are needed is said only when nothing else is wrong.
  claim if fails reason {
    target.is_true_routine_refusal(
      reason, format, max_pieces, lowest_output, highest_output, function, grid,
    )
  }

  (kind, tolerance) = target.checked()
  allowed = checked_limits(format, lowest_output, highest_output)
  samples = Samples.of(function, grid, kind)
  proof routine_refusals_are_the_grids(
    target, function, grid, samples, format, max_pieces, lowest_output, highest_output, allowed,
  )
  found = piecewise.built(samples, format, tolerance, max_degree, max_pieces, allowed)
  proof routine_errors_are_the_grids(target, function, grid, samples, found)
  prove every piece in found.pieces {
    piece.degree <= max_degree and target.has_lowest_degree(piece, format, function, grid)
  } by {
    degree_on_the_grid(target, function, grid, samples, format, piece, max_degree)
  }

  found
}

// Returns evenly spaced inputs, of which the first is exactly `first` and the last exactly `last`.
// If those are opposites, the grid is exactly symmetric.
pub fn even_grid(first: F64, last: F64, count: Size) -> List<F64> {
  require count >= 2

  claim result.size == count and identical(result[0], first) and identical(result[count - 1], last)

  // Between opposite ends, each input is the opposite of its mirror, and a middle is 0 and not -0.
  // That finite ends give no NaN is only tested.
  claim if first == -last and last.is_finite() {
    (every i in 0..count { result[i] == -result[count - 1 - i] or result[i].is_nan() })
      and (count % 2 == 0 or identical(result[count / 2], 0.0))
  }

  var grid = if first == -last {
    spacing.mirrored(last, count)
  } else {
    spacing.stepped(first, last, count)
  }

  grid[0] = first
  grid[count - 1] = last
  grid
}

fn Target.checked(self) -> (ErrorKind, Tolerance) fails Refusal {
  claim if succeeds { result.0 == @kind() and identical(result.1, @size()) }
  claim fails == not (@size().is_finite() and @size() >= 0.0)

  (kind, tolerance) = match self {
    :absolute(size) => (ErrorKind.absolute, size)
    :relative(size) => (ErrorKind.relative, size)
  }

  (kind, Tolerance.of(tolerance) else fail :bad_target)
}
