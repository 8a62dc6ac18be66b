import ./input_words { input_words }
import ./output_limits { widest_limits }

// Tries one piece on all but the first of the whole numbers from 9 to 20.
fn piece_for(function: fn(F64) -> F64, tolerance: Tolerance, max_degree: Size = 40) -> Piece? {
  samples = Samples.of(function, List.filled_by(12, i => F64(9 + i)), :absolute)
  format = Format(8, 0)
  (words, output_limits) = (input_words(samples, format), widest_limits(format))
  Job { samples, words, format, tolerance, max_degree, output_limits }.piece(1, 12)
}

test "a piece is in the distance from its middle, and its evidence is at the caller's inputs" {
  expect piece_for(x => 3.0 * x - 20.0, 0.0) == Piece {
    first_word: 10,
    last_word: 20,
    middle: 15,
    degree: 1,
    coefficients: [50, 96],
    shifts: [1, 4],
    error: 0.0,
    worst_input: 10.0,
    ruled_out: [RuledOut { degree: 0, inputs: [10.0, 20.0], error: 15.0 }],
  }
}

test "there's no piece if every degree is ruled out" {
  expect piece_for(x => (x - 15.0) * (x - 15.0), 0.0, max_degree: 1) is none
  expect piece_for(x => (x - 15.0) * (x - 15.0), 0.0, max_degree: 2)?.degree == 2
}

test "there's no piece if an output overflows" {
  expect piece_for(x => x + 107.0, 1.0)?.degree == 1
  expect piece_for(x => x + 108.0, 1.0) is none
}

test "the degree isn't raised when the integers miss" {
  // The constant 0.5 meets the target, but no word does. A line would have.
  expect piece_for(x => (x - 10.0) / 10.0, 0.5) is none
  expect piece_for(x => (x - 10.0) / 5.0, 0.5)?.degree == 1
}
