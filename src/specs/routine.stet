// The terms that `routine`'s claims use. Nothing here is ever run.

part of minimax

// The exact error of an output word at x.
spec fn Target.word_error(
  self,
  format: Format,
  output: Int,
  function: fn(F64) -> F64,
  x: F64,
) -> Fraction {
  @kind().error(number_of(format, output), exact(function(x)))
}

// The exact error of what a device outputs for x.
spec fn Target.routine_error(self, found: Routine, function: fn(F64) -> F64, x: F64) -> Fraction {
  @word_error(
    found.format,
    piecewise.output_at(found.pieces, found.output_limits, word_of(found.format, x)),
    function,
    x,
  )
}

spec fn Target.is_met_at(self, x: F64, found: Routine, function: fn(F64) -> F64) -> Bool {
  is_word(found.format, x)
    and piecewise.runs_at(found.format, found.pieces, word_of(found.format, x))
    and @routine_error(found, function, x).is_within(exact(@size()))
}

spec fn Target.has_true_routine_error(
  self,
  found: Routine,
  function: fn(F64) -> F64,
  grid: [F64],
) -> Bool {
  opaque

  is_worst(found.worst_input, found.error, grid, _ => true, x => @routine_error(found, function, x))
}

spec fn Target.has_true_piece_error(
  self,
  piece: Piece,
  format: Format,
  allowed: OutputLimits,
  function: fn(F64) -> F64,
  grid: [F64],
) -> Bool {
  opaque

  is_worst(
    piece.worst_input,
    piece.error,
    grid,
    x => piece.covers(word_of(format, x)),
    x => {
      @word_error(format, piece.output_at(allowed, word_of(format, x)), function, x)
    },
  )
}

// Of the grid's inputs that count, none does worse than this one, and no lower one does as badly.
// `error` is the size of its error, rounded up.
spec fn is_worst(
  input: F64,
  error: F64,
  grid: [F64],
  counts: fn(F64) -> Bool,
  error_at: fn(F64) -> Fraction,
) -> Bool {
  largest = error_at(input).abs()
  is_in(grid, input) and counts(input) and rounds_outward_to(largest, error) and every x in grid {
    if counts(x) { yields_to(error_at(x), x < input, largest) }
  }
}

// The degree below is out of reach on the piece's own inputs, and each lower degree has evidence
// there that's enough by itself.
spec fn Target.has_lowest_degree(
  self,
  piece: Piece,
  format: Format,
  function: fn(F64) -> F64,
  grid: [F64],
) -> Bool {
  opaque

  own = grid.filter(x => piece.covers(word_of(format, x)))
  (piece.degree == 0 or @is_out_of_reach(piece.degree - 1, function, own))
    and piece.ruled_out.size == piece.degree
    and every degree, evidence in piece.ruled_out {
      evidence.degree == degree and @is_ruled_out_by(evidence, function, own)
    }
}

// Whether some output word meets the target at x, and isn't beyond a limit that was given.
spec fn Target.has_an_output(
  self,
  lowest: Int?,
  highest: Int?,
  format: Format,
  function: fn(F64) -> F64,
  x: F64,
) -> Bool {
  opaque

  any output: Int {
    format.holds(output)
      and (lowest else output) <= output <= (highest else output)
      and @word_error(format, output, function, x).is_within(exact(@size()))
  }
}

spec fn Target.is_true_routine_refusal(
  self,
  reason: Refusal,
  format: Format,
  max_pieces: Int,
  lowest: Int?,
  highest: Int?,
  function: fn(F64) -> F64,
  grid: [F64],
) -> Bool {
  match reason {
    :bad_target => not (@size().is_finite() and @size() >= 0.0)
    :limit_overflow(_) | :limits_crossed => are_bad_limits(reason, format, lowest, highest)
    :input_overflow(x) | :input_not_a_word(x) => is_in(grid, x) and is_bad_input(x, reason, format)
    :output_too_coarse(x) | :output_overflow(x) => names_output(x, function(x), reason, format)
      and @is_first_unserved(x, none, none, format, function, grid)
    :limits_miss_target(x) => @is_first_unserved(x, lowest, highest, format, function, grid)
    :needs_more_pieces(allowed) => allowed == max_pieces and every x in grid {
      is_word(format, x)
        and @has_an_output(none, none, format, function, x)
        and @has_an_output(lowest, highest, format, function, x)
    }
    else => is_bad_grid(reason, function, grid, @kind())
  }
}

// x is the lowest input that no output word serves, between any limits that are given.
spec fn Target.is_first_unserved(
  self,
  x: F64,
  lowest: Int?,
  highest: Int?,
  format: Format,
  function: fn(F64) -> F64,
  grid: [F64],
) -> Bool {
  opaque

  is_in(grid, x)
    and not @has_an_output(lowest, highest, format, function, x)
    and every lower in grid {
      lower >= x or @has_an_output(lowest, highest, format, function, lower)
    }
}
