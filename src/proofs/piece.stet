// Why a piece whose outputs were measured has a true error, and meets the tolerance.

part of piece

proof fn the_piece_serves(piece: Piece, job: Job, from: Int, outputs: [Int], worst: Worst) {
  spec to = from + outputs.size

  require are_words(job.words, job.samples, job.format), 0 <= from < to <= job.words.size
  require piece.first_word == job.words[from], piece.last_word == job.words[to - 1]
  require every word in piece.first_word..=piece.last_word { piece.runs_at(job.format, word) }
  require every i, output in outputs {
    output
      == device.unbounded(piece.coefficients, piece.shifts, job.words[from + i] - piece.middle, 0)
  }

  require job.is_held_error(worst, outputs, from)
  require identical(piece.worst_input, worst.input),
    rounds_outward_to(worst.size.value(), piece.error)

  claim serves(piece, job.samples, job.format, job.tolerance, job.output_limits)

  spec held = outputs.map(output => job.output_limits.held(output))
  the_largest_stays_within(
    worst,
    errors_of(held, from, job.samples, job.format),
    from,
    job.samples,
    piece.error,
    job.tolerance,
  )
  the_largest_is_the_worst(
    job.samples,
    job.format,
    job.words,
    from,
    held,
    worst,
    piece.error,
    word => piece.output_at(job.output_limits, word),
  )
  all_are_within_tolerance(
    job.samples,
    job.format,
    piece.first_word,
    piece.last_word,
    worst.input,
    piece.error,
    job.tolerance,
    word => piece.output_at(job.output_limits, word),
  )
}
