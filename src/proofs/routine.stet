// Carries what's known about a routine's samples over to the grid that they came from.

part of minimax

// Each input of the grid has a sample with the same word and the same value, even if one is -0.
proof fn inputs_have_samples(
  function: fn(F64) -> F64,
  grid: [F64],
  samples: Samples,
  format: Format,
) {
  require samples.are_from(function, grid)

  claim every x in grid {
    any sample in samples.all {
      sample.input == x
        and is_word(format, sample.input) == is_word(format, x)
        and word_of(format, sample.input) == word_of(format, x)
        and exact(sample.value) == exact(function(x))
    }
  } by {
    if samples.all.first_where(sample => sample.input == x and sample.value == function(x))
        is some(sample) {
      prove float.steps(sample.input) == float.steps(x)
        and exact(sample.value) == exact(function(x))
    }
  }
}

proof fn worst_on_the_grid(
  target: Target,
  function: fn(F64) -> F64,
  grid: [F64],
  samples: Samples,
  format: Format,
  first: Int,
  last: Int,
  input: F64,
  error: F64,
  output_for: fn(Int) -> Int,
) {
  require samples.kind == target.kind(), samples.are_from(function, grid)
  require output_error.is_worst_between(samples, format, first, last, input, error, output_for)

  claim is_worst(
    input,
    error,
    grid,
    x => first <= word_of(format, x) <= last,
    x => target.word_error(format, output_for(word_of(format, x)), function, x),
  )

  inputs_have_samples(function, grid, samples, format)
  spec worst = samples.at(input)
  prove is_in(grid, input) and identical(worst.value, function(input))
  prove output_error.true_error(output_for(word_of(format, input)), worst, samples, format)
    == target.word_error(format, output_for(word_of(format, input)), function, input)
}

proof fn routine_errors_are_the_grids(
  target: Target,
  function: fn(F64) -> F64,
  grid: [F64],
  samples: Samples,
  found: Routine,
) {
  spec format = found.format
  spec pieces = found.pieces

  require samples.kind == target.kind(), samples.are_from(function, grid)
  require piecewise.has_true_error(found, samples)
  require every piece in pieces {
    serves(piece, samples, format, target.size(), found.output_limits)
  }

  require every sample in samples.all {
    piecewise.serves_at(pieces, sample, samples, format, target.size(), found.output_limits)
  }

  claim every x in grid {
    target.is_met_at(x, found, function) and is_covered(pieces, word_of(format, x))
  }

  claim target.has_true_routine_error(found, function, grid)
  claim every piece in pieces {
    target.has_true_piece_error(piece, format, found.output_limits, function, grid)
  } by {
    worst_on_the_grid(
      target,
      function,
      grid,
      samples,
      format,
      piece.first_word,
      piece.last_word,
      piece.worst_input,
      piece.error,
      word => piece.output_at(found.output_limits, word),
    )
  }

  inputs_have_samples(function, grid, samples, format)
  spec first = pieces[0].first_word
  spec last = pieces[pieces.size - 1].last_word
  prove every x in grid { is_covered(pieces, word_of(format, x)) }
  worst_on_the_grid(
    target,
    function,
    grid,
    samples,
    format,
    first,
    last,
    found.worst_input,
    found.error,
    word => piecewise.output_at(pieces, found.output_limits, word),
  )
}

proof fn evidence_on_a_part(
  target: Target,
  function: fn(F64) -> F64,
  grid: [F64],
  own: [F64],
  evidence: RuledOut,
) {
  require target.is_ruled_out_by(evidence, function, grid),
    every x in evidence.inputs { is_in(own, x) }

  claim target.is_ruled_out_by(evidence, function, own)
  claim target.is_out_of_reach(evidence.degree, function, own)
}

proof fn degree_on_the_grid(
  target: Target,
  function: fn(F64) -> F64,
  grid: [F64],
  samples: Samples,
  format: Format,
  piece: Piece,
  max_degree: Int,
) {
  require samples.kind == target.kind(), samples.are_from(function, grid)
  require is_lowest(piece, samples, format, target.size(), max_degree)

  claim piece.degree <= max_degree and target.has_lowest_degree(piece, format, function, grid)

  spec own = grid.filter(x => piece.covers(word_of(format, x)))
  prove every degree, evidence in piece.ruled_out {
    evidence.degree == degree
      and target.is_ruled_out_by(evidence, function, own)
      and target.is_out_of_reach(degree, function, own)
  } by {
    evidence_on_the_grid(target, function, grid, samples, evidence)
    evidence_on_a_part(target, function, grid, own, evidence)
  }
}

proof fn same_outputs(
  target: Target,
  function: fn(F64) -> F64,
  samples: Samples,
  format: Format,
  lowest: Int?,
  highest: Int?,
  allowed: OutputLimits,
  sample: Sample,
  x: F64,
) {
  require samples.kind == target.kind(), exact(sample.value) == exact(function(x))
  require allowed.are_as_asked(format, lowest, highest)

  claim output_check.has_an_output(sample, samples, format, target.size(), allowed)
    == target.has_an_output(lowest, highest, format, function, x)
}

proof fn outputs_are_the_grids(
  target: Target,
  function: fn(F64) -> F64,
  grid: [F64],
  samples: Samples,
  format: Format,
  lowest: Int?,
  highest: Int?,
  allowed: OutputLimits,
) {
  require samples.kind == target.kind(), samples.are_from(function, grid)
  require allowed.are_as_asked(format, lowest, highest)

  claim every x in grid {
    any sample in samples.all {
      sample.input == x
        and output_check.has_an_output(sample, samples, format, target.size(), allowed)
          == target.has_an_output(lowest, highest, format, function, x)
    }
  } by {
    if samples.all.first_where(sample => sample.input == x and sample.value == function(x))
        is some(sample) {
      same_outputs(target, function, samples, format, lowest, highest, allowed, sample, x)
    }
  }
}

proof fn unserved_on_the_grid(
  target: Target,
  function: fn(F64) -> F64,
  grid: [F64],
  samples: Samples,
  format: Format,
  lowest: Int?,
  highest: Int?,
  allowed: OutputLimits,
  sample: Sample,
) {
  spec x = sample.input

  require samples.kind == target.kind(), samples.are_from(function, grid)
  require allowed.are_as_asked(format, lowest, highest)
  require is_in(grid, x), identical(sample.value, function(x))
  require output_check.is_first_unserved(sample, samples, format, target.size(), allowed)

  claim target.is_first_unserved(x, lowest, highest, format, function, grid)

  outputs_are_the_grids(target, function, grid, samples, format, lowest, highest, allowed)
}

proof fn refusal_on_the_grid(
  target: Target,
  function: fn(F64) -> F64,
  grid: [F64],
  samples: Samples,
  format: Format,
  max_pieces: Int,
  lowest: Int?,
  highest: Int?,
  allowed: OutputLimits,
  reason: Refusal,
) {
  require samples.kind == target.kind(), samples.are_from(function, grid)
  require allowed.are_as_asked(format, lowest, highest)
  require piecewise.is_true_refusal(reason, samples, format, target.size(), max_pieces, allowed)

  claim target.is_true_routine_refusal(reason, format, max_pieces, lowest, highest, function, grid)

  match reason {
    :output_too_coarse(_) | :output_overflow(_) | :limits_miss_target(_) => {
      prove every sample in samples.all {
        if output_check.is_refused_at(sample, reason, samples, format, target.size(), allowed) {
          target.is_true_routine_refusal(
            reason, format, max_pieces, lowest, highest, function, grid,
          )
        }
      } by {
        if reason is :limits_miss_target(_) {
          unserved_on_the_grid(
            target, function, grid, samples, format, lowest, highest, allowed, sample,
          )
        } else {
          unserved_on_the_grid(
            target,
            function,
            grid,
            samples,
            format,
            none,
            none,
            every_word(format),
            sample,
          )
        }
      }
    }
    :needs_more_pieces(_) => {
      inputs_have_samples(function, grid, samples, format)
      outputs_are_the_grids(target, function, grid, samples, format, none, none, every_word(format))
      outputs_are_the_grids(target, function, grid, samples, format, lowest, highest, allowed)
    }
    else => {}
  }
}

proof fn routine_refusals_are_the_grids(
  target: Target,
  function: fn(F64) -> F64,
  grid: [F64],
  samples: Samples,
  format: Format,
  max_pieces: Int,
  lowest: Int?,
  highest: Int?,
  allowed: OutputLimits,
) {
  require samples.kind == target.kind(), samples.are_from(function, grid)
  require allowed.are_as_asked(format, lowest, highest)

  claim every reason: Refusal {
    if piecewise.is_true_refusal(reason, samples, format, target.size(), max_pieces, allowed) {
      target.is_true_routine_refusal(reason, format, max_pieces, lowest, highest, function, grid)
    }
  } by {
    refusal_on_the_grid(
      target, function, grid, samples, format, max_pieces, lowest, highest, allowed, reason,
    )
  }
}
