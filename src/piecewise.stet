// Cuts a grid into pieces until each is served by one polynomial in integers.

import ./device
import ./fixed_point { Format, middle_of }
import ./float { exact }
import ./input_words { are_words, input_words, is_bad_input, is_word, word_of }
import ./output_check { check_outputs, has_an_output, is_refused_at }
import ./output_error { is_worst_between, largest_error, the_largest_is_the_worst, true_error }
import ./output_limits { OutputLimits, every_word }
import ./piece { Job, Piece, is_lowest, serves }
import ./refusal { Refusal }
import ./samples { Sample, Samples, Tolerance }

// Integer arithmetic that meets a target at every input of its grid, and has an output between
// them.
pub type Routine {
  pub readonly format: Format,
  // These are in rising order.
  pub readonly pieces: List<Piece>,
  // Every output is held between these.
  pub readonly output_limits: OutputLimits,
  // The largest error on the grid, of the target's kind, worked out exactly and then rounded up.
  pub readonly error: F64,
  // The lowest input that has that error.
  pub readonly worst_input: F64,
}
  claim are_rising(@pieces)
  // Nothing overflows between the grid's inputs either.
  claim runs_throughout(@format, @pieces)

pub fn built(
  samples: Samples,
  format: Format,
  tolerance: Tolerance,
  max_degree: Size,
  max_pieces: Size,
  output_limits: OutputLimits,
) -> Routine fails Refusal {
  proved require output_limits.fit(format)

  claim if succeeds {
    every piece in result.pieces { is_lowest(piece, samples, format, tolerance, max_degree) }
  }

  claim if succeeds {
    result.format == format
      and result.output_limits == output_limits
      and 0 < result.pieces.size <= max_pieces
      and (every piece in result.pieces {
        serves(piece, samples, format, tolerance, output_limits)
      })
      and (every sample in samples.all {
        serves_at(result.pieces, sample, samples, format, tolerance, output_limits)
      })
      and has_true_error(result, samples)
  }

  claim if fails reason {
    is_true_refusal(reason, samples, format, tolerance, max_pieces, output_limits)
  }

  words = input_words(samples, format)
  check_outputs(samples, format, tolerance, output_limits)
  pieces = cut(Job { samples, words, format, tolerance, max_degree, output_limits }, max_pieces)

  outputs =
    words.map(word => output(format, pieces, output_limits, word) else panic("each piece runs"))
  worst = largest_error(outputs, 0, samples, format)
  error = worst.size.rounded_outward()
  proof the_largest_is_the_worst(
    samples,
    format,
    words,
    0,
    outputs,
    worst,
    error,
    word => output_at(pieces, output_limits, word),
  )
  prove every i, sample in samples.all {
    serves_at(pieces, sample, samples, format, tolerance, output_limits)
  } by {
    the_owner_serves(pieces, i, samples, format, tolerance, output_limits)
  }

  proof no_word_is_left_out(format, pieces)
  Routine { format, pieces, output_limits, error, worst_input: worst.input }
}

// Returns the output word for an input word, just as a device would. A word between two pieces
// belongs to the lower, and the last step holds the output between its limits. Returns none only
// for a word that's outside the grid's range, or whose distance from its piece's middle doesn't fit
// in a word.
pub fn Routine.evaluate(self, input: Int) -> Int? {
  claim (result is not none) == runs_at(@format, @pieces, input)
  claim (result is not none) == is_in_range(@format, @pieces, input)
  claim if result is some(word) { word == output_at(@pieces, @output_limits, input) }

  // No output is outside the limits, whatever the input.
  claim if result is some(word) { @output_limits.lowest <= word <= @output_limits.highest }

  output(@format, @pieces, @output_limits, input)
}

fn output(format: Format, pieces: [Piece], output_limits: OutputLimits, input: Int) -> Int? {
  proved require are_rising(pieces)

  claim (result is not none) == runs_at(format, pieces, input)
  claim if result is some(word) { word == output_at(pieces, output_limits, input) }

  if input > (try pieces.last()).last_word { return none }
  owner = try pieces.get(pieces.partition_point(piece => piece.first_word <= input) - 1)
  unheld = try device.run(format, owner.middle, owner.coefficients, owner.shifts, input)
  output_limits.hold(unheld)
}

fn cut(job: Job, max_pieces: Size) -> List<Piece> fails Refusal {
  proved require are_words(job.words, job.samples, job.format)

  claim if succeeds {
    are_rising(result)
      and 0 < result.size <= max_pieces
      and result[0].first_word == job.words[0]
      and result[result.size - 1].last_word == job.words[job.words.size - 1]
      and (every piece in result {
        serves(piece, job.samples, job.format, job.tolerance, job.output_limits)
      })
      and every word in job.words {
        any piece in result { piece.covers(word) }
      }
  }

  claim if succeeds {
    every piece in result {
      is_lowest(piece, job.samples, job.format, job.tolerance, job.max_degree)
    }
  }

  claim if succeeds { run_up_to(job.format, result, job.words[job.words.size - 1]) }
  claim if fails reason { reason == :needs_more_pieces(max_pieces) }

  // The samples before `from` are served. The cuts are among the rest, with the nearest last.
  var pieces = List<Piece>(), from: Size = 0, cuts = List<Size>()
  while from < job.words.size {
    // No sample is skipped on the way to `from`.
    invariant every i in 0..from {
      any piece in pieces { piece.covers(job.words[i]) }
    }

    invariant pieces.size == 0
      or pieces[0].first_word == job.words[0]
        and pieces[pieces.size - 1].last_word == job.words[from - 1]

    invariant pieces.size == 0 or run_up_to(job.format, pieces, job.last_word_before(from))

    // A cut is never undone, so there's no need to look further.
    if pieces.size + cuts.size + 1 > max_pieces { fail :needs_more_pieces(max_pieces) }

    to = cuts.last() else job.words.size
    if job.piece(from, to) is some(served) {
      pieces.push(served)
      from = to
      _ = cuts.pop()
      continue
    }

    if to == from + 1 { panic("the nearest output word serves a single input") }
    middle = middle_of(job.words[from], job.words[to - 1])
    cuts.push(from + job.words[from..to].partition_point(word => word < middle))
  }

  pieces
}

// Each piece lies wholly above those before it.
pub spec fn are_rising(pieces: [Piece]) -> Bool {
  every j, piece in pieces {
    piece.first_word <= piece.last_word
      and every i in 0..j { pieces[i].last_word < piece.first_word }
  }
}

// The position of the piece that a device uses for a word.
pub spec fn owner_of(pieces: [Piece], word: Int) -> Int? {
  pieces.find_last_where(piece => piece.first_word <= word)
}

// Whether a word is in the grid's range, and a device gets from it to an output with no overflow.
pub spec fn runs_at(format: Format, pieces: [Piece], word: Int) -> Bool {
  owner_of(pieces, word) is some(i)
    and word <= pieces[pieces.size - 1].last_word
    and pieces[i].runs_at(format, word)
}

// Whether a word is from the lowest input to the highest, and its distance from its piece's middle
// fits in a word.
spec fn is_in_range(format: Format, pieces: [Piece], word: Int) -> Bool {
  owner_of(pieces, word) is some(i)
    and word <= pieces[pieces.size - 1].last_word
    and format.holds(word - pieces[i].middle)
}

spec fn runs_throughout(format: Format, pieces: [Piece]) -> Bool {
  opaque

  every word: Int {
    if is_in_range(format, pieces, word) { runs_at(format, pieces, word) }
  }
}

// Each piece runs until the next begins, and the last runs up to this word.
spec fn run_up_to(format: Format, pieces: [Piece], last: Int) -> Bool {
  every i, piece in pieces {
    piece.runs_up_to(format, if i + 1 < pieces.size { pieces[i + 1].first_word - 1 } else { last })
  }
}

// The output word that a device would give if nothing could overflow.
pub spec fn output_at(pieces: [Piece], output_limits: OutputLimits, word: Int) -> Int {
  if owner_of(pieces, word) is some(i) { pieces[i].output_at(output_limits, word) } else { 0 }
}

// The word is among the inputs of the piece that a device uses for it.
pub spec fn is_covered(pieces: [Piece], word: Int) -> Bool {
  owner_of(pieces, word) is some(i) and pieces[i].covers(word)
}

pub spec fn serves_at(
  pieces: [Piece],
  sample: Sample,
  samples: Samples,
  format: Format,
  tolerance: F64,
  output_limits: OutputLimits,
) -> Bool {
  word = word_of(format, sample.input)
  output_word = output_at(pieces, output_limits, word)
  is_word(format, sample.input)
    and is_covered(pieces, word)
    and runs_at(format, pieces, word)
    and true_error(output_word, sample, samples, format).is_within(exact(tolerance))
}

pub spec fn has_true_error(found: Routine, samples: Samples) -> Bool {
  pieces = found.pieces
  pieces.size > 0
    and is_worst_between(
      samples,
      found.format,
      pieces[0].first_word,
      pieces[pieces.size - 1].last_word,
      found.worst_input,
      found.error,
      word => output_at(pieces, found.output_limits, word),
    )
}

pub spec fn is_true_refusal(
  reason: Refusal,
  samples: Samples,
  format: Format,
  tolerance: F64,
  max_pieces: Int,
  output_limits: OutputLimits,
) -> Bool {
  match reason {
    :input_overflow(_) | :input_not_a_word(_) => any sample in samples.all {
      is_bad_input(sample.input, reason, format)
    }
    :output_too_coarse(_)
      | :output_overflow(_)
      | :limits_miss_target(_) => any sample in samples.all {
        is_refused_at(sample, reason, samples, format, tolerance, output_limits)
      }
    :needs_more_pieces(allowed) => allowed == max_pieces and every sample in samples.all {
      is_word(format, sample.input)
        and has_an_output(sample, samples, format, tolerance, every_word(format))
        and has_an_output(sample, samples, format, tolerance, output_limits)
    }
    else => false
  }
}

proof fn the_owner_serves(
  pieces: [Piece],
  at: Int,
  samples: Samples,
  format: Format,
  tolerance: F64,
  output_limits: OutputLimits,
) {
  require 0 <= at < samples.all.size

  spec sample = samples.all[at]
  spec word = word_of(format, sample.input)

  require are_rising(pieces), is_word(format, sample.input)
  require every piece in pieces { serves(piece, samples, format, tolerance, output_limits) }
  require any piece in pieces { piece.covers(word) }

  claim serves_at(pieces, sample, samples, format, tolerance, output_limits)
}

proof fn no_word_is_left_out(format: Format, pieces: [Piece]) {
  require pieces.size > 0, run_up_to(format, pieces, pieces[pieces.size - 1].last_word)

  claim runs_throughout(format, pieces)
}
