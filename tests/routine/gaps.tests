// A routine's outputs between the inputs of its grid: inside a piece, and then between two pieces.

import minimax { Format, Routine, Target, even_grid, routine }
import ./helpers { format_of, outputs_of }

fn words_without_output(found: Routine, first: Int, last: Int) -> List<Int> {
  List.filled_by(last - first + 1, i => first + i).filter(word => found.evaluate(word) is none)
}

test "a parabola with room between its inputs is still one exact piece" {
  found = routine(x => (x - 2.0).powi(2) - 1.0, [0.0, 1.0, 3.0, 4.0], :absolute(0.0), Format(16, 0))
  expect found.pieces.map(piece => piece.degree) == [2]
  expect outputs_of(found, [0, 1, 2, 3, 4]) == [3, 0, -1, 0, 3]
}

test "a sine has an output at its crest, which is between two inputs" {
  found = routine(x => x.sin(), even_grid(0.0, 4.0, 33), :absolute(0.0002), format_of(16, 12, 14))
  expect found.pieces.map(piece => (piece.first_word, piece.last_word, piece.degree))
    == [(0, 7680, 5), (8192, 16384, 5)]
  expect words_without_output(found, -1, 16385) == [-1, 16385]
  expect found.evaluate(6434) is some(crest) and (crest - 16384).abs() <= 4
}

test "a sine whose crest is beyond the output words is cut until every word has an output" {
  found = routine(x => x.sin(), even_grid(0.0, 4.0, 257), :absolute(0.0002), format_of(16, 12, 15))
  expect found.error <= 0.0002 and words_without_output(found, 0, 16384).is_empty()
}

test "in 64 bits, a crest on the very end of a word gets a longer shift, and not a cut" {
  format = format_of(64, 60, 60)
  found = routine(x => (x - 0.25).powi(2) - 1.0, [0.0, 0.125, 0.75, 1.0], :absolute(0.0), format)
  expect found.pieces.size == 1 and found.evaluate(1 << 58) == -(1 << 60)
}

// A line on three low inputs, and 0 on one that's far above them.
fn line_before_a_gap(height: F64, highest_output: Int? = none) -> Routine {
  (grid, target, format) = ([-100.0, -99.0, -98.0, 100.0], Target.absolute(0.0), Format(8, 0))
  routine(
    x => if x < 0.0 { x + height } else { 0.0 },
    grid,
    target,
    format,
    1,
    4,
    none,
    highest_output,
  )
}

test "a word between two pieces belongs to the lower, as far as its distance fits in a word" {
  found = line_before_a_gap(99.0)
  expect found.pieces.map(piece => (piece.first_word, piece.last_word)) == [(-100, -98), (100, 100)]
  expect outputs_of(found, [-73, 28, 29, 99, 100]) == [26, 127, none, none, 0]
}

test "a piece is cut if its output would overflow before the next piece begins" {
  found = line_before_a_gap(each(100.0, 200.0))
  expect found.pieces.map(piece => piece.first_word) == [-100, -99, -98, 100]
  expect words_without_output(found, -100, 30) == [30]
}

test "holding doesn't save a cut that makes room in a gap" {
  expect line_before_a_gap(200.0, highest_output: 110).pieces == line_before_a_gap(200.0).pieces
}

test "in wide words, a tanh has an output between two pieces" {
  format = format_of(32, 28, 30)
  found = routine(x => x.tanh(), even_grid(-4.0, 4.0, 257), :absolute(1e-7), format)
  expect found.error <= 1e-7
  expect found.evaluate(-6_000_000) is some(output)
    and format.decode_value(output).is_near(-0.02235, 0.0001)
}

// This is 2x at 0, 1 and 2, and 0 at the last input.
fn doubling_before_a_gap(last: Int, word_bits: Int) -> Routine {
  grid = [0.0, 1.0, 2.0, F64(last)]
  routine(x => if x <= 2.0 { 2.0 * x } else { 0.0 }, grid, :absolute(0.0), Format(word_bits, 0), 1)
}

test "a line that just fits all through a long gap isn't cut" {
  (word_bits, last, top) = each((16, 16_384, 32_766), (32, 1_073_741_824, 2_147_483_646))
  found = doubling_before_a_gap(last, word_bits)
  expect found.pieces.map(piece => (piece.first_word, piece.last_word, piece.degree))
    == [(0, 2, 1), (last, last, 0)]
  expect found.evaluate(last - 1) == top
}

test "a line that would overflow at the last word of a long gap is cut" {
  (word_bits, last) = each((16, 16_385), (32, 1_073_741_825))
  found = doubling_before_a_gap(last, word_bits)
  expect found.pieces.map(piece => piece.degree) == [0, 0, 0, 0] and found.evaluate(last - 1) == 4
}
