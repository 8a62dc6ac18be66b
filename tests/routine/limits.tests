// Routines whose outputs are held between limits.

import math { pi }
import minimax { Format, OutputLimits, Piece, Routine, Target, routine }
import ./helpers { format_of, inputs, outputs_of }

// All that a device is given for each piece.
fn arithmetic_of(pieces: [Piece]) -> List<Piece> {
  pieces.map(piece => Piece { ..piece, error: 0.0, worst_input: 0.0 })
}

test "a sine is held at 0, in the same eight pieces" {
  (grid, target, format) = (inputs(0, 32767, 15), Target.absolute(0.0001), format_of(16, 15, 15))
  free = routine(x => (pi * x / 2.0).sin(), grid, target, format)
  held = routine(x => (pi * x / 2.0).sin(), grid, target, format, lowest_output: 0)
  expect held.pieces.size == 8 and arithmetic_of(held.pieces) == arithmetic_of(free.pieces)
  expect outputs_of(free, [0, 16384]) == [-2, 23170] and outputs_of(held, [0, 16384]) == [0, 23170]
  expect held.output_limits == OutputLimits { lowest: 0, highest: 32767 }
}

fn logistic_between(lowest: Int?, highest: Int?) -> Routine {
  routine(
    x => 1.0 / (1.0 + (-x).exp()),
    inputs(-2048, 2047, 8),
    :absolute(0.002),
    format_of(16, 8, 14),
    lowest_output: lowest,
    highest_output: highest,
  )
}

test "a logistic curve is held between 0 and 1" {
  (free, held) = (logistic_between(none, none), logistic_between(0, 16384))
  expect held.pieces.map(piece => piece.degree) == [6, 6]
  expect arithmetic_of(held.pieces) == arithmetic_of(free.pieces)
  expect outputs_of(free, [-2048, 0, 2047]) == [-12, 8175, 16395]
  expect outputs_of(held, [-2048, 0, 2047]) == [0, 8175, 16384]
  for word in -2048..2048 {
    expect held.evaluate(word) is some(output) and 0 <= output <= 16384
  }
}

test "a logistic curve with only a highest output still goes below 0" {
  held = logistic_between(none, 16384)
  expect outputs_of(held, [-2048, 2047]) == [-12, 16384]
  expect held.output_limits == OutputLimits { lowest: -32768, highest: 16384 }
}

test "a word between the grid's inputs is held too, and one outside its range gives nothing" {
  (grid, format) = ([0.0, 1.0, 3.0, 4.0], Format(16, 0))
  free = routine(x => (x - 2.0).powi(2) - 1.0, grid, :absolute(0.0), format)
  held = routine(x => (x - 2.0).powi(2) - 1.0, grid, :absolute(0.0), format, lowest_output: 0)
  expect held.pieces.map(piece => piece.degree) == [2]
  expect outputs_of(held, [-1, 0, 1, 2, 3, 4, 5]) == [none, 3, 0, 0, 0, 3, none]
  expect outputs_of(free, [-1, 2, 5]) == [none, -1, none]
}

fn seven_between(lowest: Int?, highest: Int?, count: Size = 3, tolerance: F64 = 0.0) -> Routine {
  grid = inputs(0, count - 1)
  routine(_ => 7.0, grid, :absolute(tolerance), Format(16, 0), 40, 16, lowest, highest)
}

test "equal limits allow one output" {
  found = seven_between(7, 7)
  expect found.pieces.map(piece => piece.degree) == [0]
  expect outputs_of(found, [0, 1, 2]) == [7, 7, 7]
}

test "bad limits are refused after a bad target, and before a bad grid" {
  expect seven_between(8, 6) fails :limits_crossed
  expect seven_between(none, 32768) fails :limit_overflow(32768)
  expect seven_between(-32769, none) fails :limit_overflow(-32769)
  expect seven_between(8, 6, count: 0) fails :limits_crossed
  expect seven_between(none, 32768, count: 0) fails :limit_overflow(32768)
  expect seven_between(8, 6, tolerance: -1.0) fails :bad_target
}

test "the errors are those of the held outputs, whether holding helps or hurts" {
  // The constant 5 is 5 from both values, until it's held at 7.
  (grid, format) = ([0.0, 1.0], Format(16, 0))
  worse = routine(x => 10.0 * x, grid, :absolute(7.0), format, lowest_output: 7)
  expect worse.error == 7.0 and worse.worst_input == 0.0
  expect worse.pieces.map(piece => (piece.error, piece.worst_input)) == [(7.0, 0.0)]

  // The line is 1 below, 1 above and 1 below these values, until its first output is held.
  better = routine(x => 2.0 * x * x, inputs(0, 2), :absolute(1.0), format, lowest_output: 0)
  expect outputs_of(better, [0, 1, 2]) == [0, 3, 7] and better.worst_input == 1.0
  expect better.pieces.map(piece => (piece.error, piece.worst_input)) == [(1.0, 1.0)]
}

test "limits that would make an output miss the target are refused at the lowest such input" {
  expect seven_between(8, none) fails :limits_miss_target(x) and x == 0.0
  expect seven_between(8, none, tolerance: 1.0).error == 1.0

  (grid, format) = ([9.0, 1.0, 6.0, 5.0], Format(8, 0))
  expect routine(x => x, grid, :absolute(0.0), format, highest_output: 5) fails reason
    and reason == :limits_miss_target(6.0)

  // More pieces wouldn't help, and nor would other limits if no word at all will do.
  expect routine(x => x, grid, :absolute(0.0), format, 0, 1, 2) fails :limits_miss_target(_)
  expect routine(x => 20.0 * x, grid, :absolute(0.0), format, 0, 1, 21) fails :output_overflow(_)
}

test "holding doesn't save a cut" {
  // The best constant rounds to 2, which misses. Held at 1, it would have served both inputs.
  found = routine(x => 1.0 + 2.5 * x, [0.0, 1.0], :relative(0.75), Format(8, 0), highest_output: 1)
  expect found.pieces.size == 2 and outputs_of(found, [0, 1]) == [1, 1]
}
