// Routines for the requests that users have made, and for the edges of what they may ask.

import math { pi }
import minimax {
  Format, OutputLimits, Piece, Refusal, Routine, RuledOut, Target, even_grid, routine,
}

fn format_of(word_bits: Int, input_fraction_bits: Int, fraction_bits: Int) -> Format {
  Format { word_bits, input_fraction_bits, fraction_bits }
}

// The inputs that the words from first to last stand for.
fn inputs(first: Int, last: Int, fraction_bits: Int = 0) -> List<F64> {
  List.filled_by(last - first + 1, i => F64(first + i).ldexp(-fraction_bits))
}

// A thermistor's temperature, from a count of a 12-bit ADC.
fn celsius(count: F64) -> F64 {
  1.0 / (1.0 / 298.15 + (count / (4096.0 - count)).ln() / 3950.0) - 273.15
}

test "a thermistor on raw counts is one piece in 16 bits" {
  found = routine(celsius, inputs(300, 3800), :absolute(0.1), format_of(16, 0, 8))
  expect found.pieces.map(piece => (piece.middle, piece.degree)) == [(2050, 8)]
  expect found.error <= 0.1
  expect found.evaluate(299) is none and found.evaluate(3801) is none
  expect found.evaluate(300) is not none and found.evaluate(3800) is not none
}

test "the README's routine is as it's printed there" {
  found = routine(celsius, inputs(300, 3800), :absolute(0.5), format_of(16, 0, 8), max_degree: 3)
  expect found.pieces.map(piece => "{piece.first_word} {piece.coefficients} {piece.shifts}") == [
    "300 [16210, -12131, 10903, -26893] [0, 10, 10, 11]",
    "1175 [18184, -26429] [1, 11]",
    "2050 [6114, -11891, -13352, -27667] [2, 9, 12, 11]",
  ]
  expect found.error.to_fixed(3) == "0.478" and found.worst_input == 1545.0
  expect found.evaluate(1500) == 9815
}

test "moving the thermistor by a billion counts changes only the positions" {
  format = format_of(32, 0, 16)
  near = routine(celsius, inputs(300, 3800), :absolute(0.1), format)
  far = routine(a => celsius(a - 1e9), inputs(1_000_000_300, 1_000_003_800), :absolute(0.1), format)
  expect far.pieces.map(piece => (piece.middle, piece.degree)) == [(1_000_002_050, 8)]
  expect far.pieces.map(piece => (piece.coefficients, piece.shifts, piece.error))
    == near.pieces.map(piece => (piece.coefficients, piece.shifts, piece.error))
  expect far.error == near.error and far.worst_input == near.worst_input + 1e9
}

test "a sine is one piece, unless its top is beyond the output words" {
  grid = inputs(0, 32767, 15)
  roomy = routine(x => (pi * x / 2.0).sin(), grid, :absolute(0.0001), format_of(16, 15, 14))
  expect roomy.pieces.map(piece => piece.degree) == [5]

  tight = routine(x => (pi * x / 2.0).sin(), grid, :absolute(0.0001), format_of(16, 15, 15))
  expect tight.pieces.size > 1 and tight.evaluate(32767) is some(top) and 32765 <= top <= 32767
}

test "a looser target can take more pieces" {
  (grid, format) = (even_grid(0.0, 1.0, 16_385), Format(16, 14))
  tight = routine(x => (pi * x / 2.0).sin(), grid, :absolute(0.0001), format)
  expect tight.pieces.map(piece => piece.degree) == [5]

  loose = routine(x => (pi * x / 2.0).sin(), grid, :absolute(0.00015), format)
  expect loose.pieces.map(piece => (piece.first_word, piece.degree))
    == [(0, 3), (8192, 3), (12288, 2)]
}

test "a corner is cut into two exact lines, if two pieces are allowed" {
  (grid, format) = (inputs(-100, 99), Format(16, 0))
  found = routine(x => x.abs(), grid, :absolute(0.0), format, max_degree: 1)
  expect found.pieces.map(piece => (piece.first_word, piece.middle, piece.degree))
    == [(-100, -50, 1), (0, 50, 1)]
  expect found.error == 0.0 and found.worst_input == -100.0

  two = routine(x => x.abs(), grid, :absolute(0.0), format, 1, 2)
  expect two.pieces == found.pieces and two.error == 0.0 and two.worst_input == -100.0
  expect routine(x => x.abs(), grid, :absolute(0.0), format, 1, 1) fails :needs_more_pieces(1)
}

test "a square root in cubics needs more than four pieces" {
  (grid, format) = (inputs(0, 32767, 15), format_of(16, 15, 14))
  found = routine(x => x.sqrt(), grid, :absolute(0.001), format, max_degree: 3)
  expect found.pieces.last() is some(last) and last.first_word == 16384 and last.degree == 2
  expect routine(x => x.sqrt(), grid, :absolute(0.001), format, 3, 4) fails :needs_more_pieces(4)
}

test "a reciprocal meets a relative target" {
  found = routine(x => 1.0 / x, inputs(16384, 32767, 15), :relative(0.001), format_of(16, 15, 13))
  expect found.pieces.map(piece => piece.degree) == [4] and found.error <= 0.001
}

test "an output that's too coarse or too narrow is refused at the lowest input" {
  grid = inputs(300, 3800)
  expect routine(celsius, grid, :absolute(0.1), format_of(16, 0, 0)) fails :output_too_coarse(x)
    and x == 300.0
  expect routine(celsius, grid, :absolute(0.1), format_of(16, 0, 9)) fails :output_overflow(x)
    and x == 300.0
}

test "an input that isn't a word is refused, whatever the function" {
  value = each(0.0, 0.3, 1e300)
  expect routine(
    _ => value,
    [0.0, 0.1, 1.0],
    :absolute(0.0),
    Format(16, 12),
  ) fails :input_not_a_word(x) and x == 0.1
}

fn refusal_of(function: fn(F64) -> F64, grid: [F64], target: Target) -> Refusal? {
  _ = routine(function, grid, target, Format(8, 0), max_pieces: 0) catch reason { return reason }
  none
}

test "refusals come in order, from the target to the number of pieces" {
  expect refusal_of(x => x, [], :absolute(-1.0)) == :bad_target
  expect refusal_of(x => x, [], :absolute(0.0)) == :empty_grid
  expect refusal_of(x => x.ln(), [0.5, 0.0], :absolute(0.0)) == :value_not_finite(0.0)
  expect refusal_of(x => x, [0.5, 0.0], :relative(0.0)) == :relative_to_zero(0.0)
  expect refusal_of(_ => 0.5, [1.0, 128.0], :absolute(0.0)) == :input_overflow(128.0)
  expect refusal_of(_ => 0.5, [2.0, 1.0], :absolute(0.0)) == :output_too_coarse(1.0)
  expect refusal_of(_ => 1.0, [2.0, 1.0], :absolute(0.0)) == :needs_more_pieces(0)
  expect "{Refusal.needs_more_pieces(4)}"
    == "the routine needs more pieces than the 4 allowed: raise max_pieces, or loosen the target"
}

test "sixteen pieces are allowed by default" {
  expect routine(x => x, inputs(1, 16), :absolute(0.0), Format(8, 0), 0).pieces.size == 16
  expect routine(x => x, inputs(1, 17), :absolute(0.0), Format(8, 0), 0) fails :needs_more_pieces(
    16
  )
}

// A line on three low inputs, and 0 on one that's far above them.
fn line_before_a_gap(height: F64, highest_output: Int? = none) -> Routine {
  (grid, target, format) = ([-100.0, -99.0, -98.0, 100.0], Target.absolute(0.0), Format(8, 0))
  routine(
    x => if x < 0.0 { x + height } else { 0.0 },
    grid,
    target,
    format,
    1,
    4,
    none,
    highest_output,
  )
}

test "a word between two pieces belongs to the lower, as far as its distance fits in a word" {
  found = line_before_a_gap(99.0)
  expect found.pieces.map(piece => (piece.first_word, piece.last_word)) == [(-100, -98), (100, 100)]
  expect outputs_of(found, [-73, 28, 29, 99, 100]) == [26, 127, none, none, 0]
}

test "a piece is cut if its output would overflow before the next piece begins" {
  found = line_before_a_gap(each(100.0, 200.0))
  expect found.pieces.map(piece => piece.first_word) == [-100, -99, -98, 100]
  expect words_without_output(found, -100, 30) == [30]
}

// This is 2x at 0, 1 and 2, and 0 at the last input.
fn doubling_before_a_gap(last: Int, word_bits: Int) -> Routine {
  grid = [0.0, 1.0, 2.0, F64(last)]
  routine(x => if x <= 2.0 { 2.0 * x } else { 0.0 }, grid, :absolute(0.0), Format(word_bits, 0), 1)
}

test "a line that just fits all through a long gap isn't cut" {
  (word_bits, last, top) = each((16, 16_384, 32_766), (32, 1_073_741_824, 2_147_483_646))
  found = doubling_before_a_gap(last, word_bits)
  expect found.pieces.map(piece => (piece.first_word, piece.last_word, piece.degree))
    == [(0, 2, 1), (last, last, 0)]
  expect found.evaluate(last - 1) == top
}

test "a line that would overflow at the last word of a long gap is cut" {
  (word_bits, last) = each((16, 16_385), (32, 1_073_741_825))
  found = doubling_before_a_gap(last, word_bits)
  expect found.pieces.map(piece => piece.degree) == [0, 0, 0, 0] and found.evaluate(last - 1) == 4
}

test "a slope that no F64 holds needs no cut" {
  found = routine(x => x / 3.0, [0.0, 3.0, 6.0], :absolute(0.0), Format(each(8, 64), 0))
  expect found.pieces.map(piece => piece.degree) == [1] and found.error == 0.0
}

test "a middle and its distances needn't be floats" {
  grid = [-F64(1).ldexp(63), 1.0, F64(1).ldexp(62)]
  found = routine(x => x, grid[1..], :absolute(0.0), Format(64, 0))
  expect found.pieces.map(piece => (piece.middle, piece.degree)) == [((1 << 61) + 1, 1)]
  expect routine(x => x, grid, :absolute(0.0), Format(64, 0)).evaluate(-5) == -5
}

fn moved(piece: Piece, words: Int) -> Piece {
  step = F64(words) / 8.0
  Piece {
    ..piece,
    first_word: piece.first_word + words,
    last_word: piece.last_word + words,
    middle: piece.middle + words,
    worst_input: piece.worst_input + step,
    ruled_out: piece.ruled_out.map(lower => {
      RuledOut { ..lower, inputs: lower.inputs.map(x => x + step) }
    }),
  }
}

type Table = List<(i8, i8)> where 1 <= it.size <= 30

// Small whole values make many errors tie, where the least change to the search would show.
test "moving any table by whole words changes only the positions, even in the evidence" (
  rows: Table,
  words: i32,
  step: u8,
  max_degree: u8,
) {
  values = Map.of_pairs(rows.map(((x, y)) => (Int(x) * 2, F64(y))))
  near = values.keys().map(word => F64(word) / 8.0)
  (target, format) = (Target.absolute(F64(step) / 8.0), format_of(40, 3, 20))
  offset = F64(words) / 8.0
  here = routine(x => looked_up(values, x), near, target, format, max_degree, 30)
  far = near.map(x => x + offset).reversed()
  there = routine(x => looked_up(values, x - offset), far, target, format, max_degree, 30)

  expect there.pieces == here.pieces.map(piece => moved(piece, words))
  expect there.error == here.error and there.worst_input == here.worst_input + offset
}

fn looked_up(values: Map<Int, F64>, x: F64) -> F64 {
  values[(x * 8.0).to_int() else panic("an input is a word")]
}

// All that a device is given for each piece.
fn arithmetic_of(pieces: [Piece]) -> List<Piece> {
  pieces.map(piece => Piece { ..piece, error: 0.0, worst_input: 0.0 })
}

fn outputs_of(found: Routine, words: [Int]) -> List<Int?> {
  words.map(word => found.evaluate(word))
}

test "a sine is held at 0, in the same eight pieces" {
  (grid, target, format) = (inputs(0, 32767, 15), Target.absolute(0.0001), format_of(16, 15, 15))
  free = routine(x => (pi * x / 2.0).sin(), grid, target, format)
  held = routine(x => (pi * x / 2.0).sin(), grid, target, format, lowest_output: 0)
  expect held.pieces.size == 8 and arithmetic_of(held.pieces) == arithmetic_of(free.pieces)
  expect outputs_of(free, [0, 16384]) == [-2, 23170] and outputs_of(held, [0, 16384]) == [0, 23170]
  expect held.output_limits == OutputLimits { lowest: 0, highest: 32767 }
}

fn logistic_between(lowest: Int?, highest: Int?) -> Routine {
  routine(
    x => 1.0 / (1.0 + (-x).exp()),
    inputs(-2048, 2047, 8),
    :absolute(0.002),
    format_of(16, 8, 14),
    lowest_output: lowest,
    highest_output: highest,
  )
}

test "a logistic curve is held between 0 and 1" {
  (free, held) = (logistic_between(none, none), logistic_between(0, 16384))
  expect held.pieces.map(piece => piece.degree) == [6, 6]
  expect arithmetic_of(held.pieces) == arithmetic_of(free.pieces)
  expect outputs_of(free, [-2048, 0, 2047]) == [-12, 8175, 16395]
  expect outputs_of(held, [-2048, 0, 2047]) == [0, 8175, 16384]
  for word in -2048..2048 {
    expect held.evaluate(word) is some(output) and 0 <= output <= 16384
  }
}

test "a logistic curve with only a highest output still goes below 0" {
  held = logistic_between(none, 16384)
  expect outputs_of(held, [-2048, 2047]) == [-12, 16384]
  expect held.output_limits == OutputLimits { lowest: -32768, highest: 16384 }
}

test "a word between the grid's inputs is held too, and one outside its range gives nothing" {
  (grid, format) = ([0.0, 1.0, 3.0, 4.0], Format(16, 0))
  free = routine(x => (x - 2.0).powi(2) - 1.0, grid, :absolute(0.0), format)
  held = routine(x => (x - 2.0).powi(2) - 1.0, grid, :absolute(0.0), format, lowest_output: 0)
  expect held.pieces.map(piece => piece.degree) == [2]
  expect outputs_of(held, [-1, 0, 1, 2, 3, 4, 5]) == [none, 3, 0, 0, 0, 3, none]
  expect outputs_of(free, [-1, 2, 5]) == [none, -1, none]
}

fn seven_between(lowest: Int?, highest: Int?, count: Size = 3, limit: F64 = 0.0) -> Routine {
  grid = inputs(0, count - 1)
  routine(_ => 7.0, grid, :absolute(limit), Format(16, 0), 40, 16, lowest, highest)
}

test "equal limits allow one output" {
  found = seven_between(7, 7)
  expect found.pieces.map(piece => piece.degree) == [0]
  expect outputs_of(found, [0, 1, 2]) == [7, 7, 7]
}

test "bad limits are refused after a bad target, and before a bad grid" {
  expect seven_between(8, 6) fails :limits_crossed
  expect seven_between(none, 32768) fails :limit_overflow(32768)
  expect seven_between(-32769, none) fails :limit_overflow(-32769)
  expect seven_between(8, 6, count: 0) fails :limits_crossed
  expect seven_between(none, 32768, count: 0) fails :limit_overflow(32768)
  expect seven_between(8, 6, limit: -1.0) fails :bad_target
}

test "the errors are those of the held outputs, whether holding helps or hurts" {
  // The constant 5 is 5 from both values, until it's held at 7.
  (grid, format) = ([0.0, 1.0], Format(16, 0))
  worse = routine(x => 10.0 * x, grid, :absolute(7.0), format, lowest_output: 7)
  expect worse.error == 7.0 and worse.worst_input == 0.0
  expect worse.pieces.map(piece => (piece.error, piece.worst_input)) == [(7.0, 0.0)]

  // The line is 1 below, 1 above and 1 below these values, until its first output is held.
  better = routine(x => 2.0 * x * x, inputs(0, 2), :absolute(1.0), format, lowest_output: 0)
  expect outputs_of(better, [0, 1, 2]) == [0, 3, 7] and better.worst_input == 1.0
  expect better.pieces.map(piece => (piece.error, piece.worst_input)) == [(1.0, 1.0)]
}

test "limits that would make an output miss the target are refused at the lowest such input" {
  expect seven_between(8, none) fails :limits_miss_target(x) and x == 0.0
  expect seven_between(8, none, limit: 1.0).error == 1.0

  (grid, format) = ([9.0, 1.0, 6.0, 5.0], Format(8, 0))
  expect routine(x => x, grid, :absolute(0.0), format, highest_output: 5) fails reason
    and reason == :limits_miss_target(6.0)

  // More pieces wouldn't help, and nor would other limits if no word at all will do.
  expect routine(x => x, grid, :absolute(0.0), format, 0, 1, 2) fails :limits_miss_target(_)
  expect routine(x => 20.0 * x, grid, :absolute(0.0), format, 0, 1, 21) fails :output_overflow(_)
}

test "holding doesn't save a cut" {
  // The best constant rounds to 2, which misses. Held at 1, it would have served both inputs.
  found = routine(x => 1.0 + 2.5 * x, [0.0, 1.0], :relative(0.75), Format(8, 0), highest_output: 1)
  expect found.pieces.size == 2 and outputs_of(found, [0, 1]) == [1, 1]
}

test "holding doesn't save a cut that makes room in a gap" {
  expect line_before_a_gap(200.0, highest_output: 110).pieces == line_before_a_gap(200.0).pieces
}

fn words_without_output(found: Routine, first: Int, last: Int) -> List<Int> {
  List.filled_by(last - first + 1, i => first + i).filter(word => found.evaluate(word) is none)
}

test "a sine has an output at its crest, which is between two inputs" {
  found = routine(x => x.sin(), even_grid(0.0, 4.0, 33), :absolute(0.0002), format_of(16, 12, 14))
  expect found.pieces.map(piece => (piece.first_word, piece.last_word, piece.degree))
    == [(0, 7680, 5), (8192, 16384, 5)]
  expect words_without_output(found, -1, 16385) == [-1, 16385]
  expect found.evaluate(6434) is some(crest) and (crest - 16384).abs() <= 4
}

test "a sine whose crest is beyond the output words is cut until every word has an output" {
  found = routine(x => x.sin(), even_grid(0.0, 4.0, 257), :absolute(0.0002), format_of(16, 12, 15))
  expect found.error <= 0.0002 and words_without_output(found, 0, 16384).is_empty()
}

test "in wide words, a tanh has an output between two pieces" {
  format = format_of(32, 28, 30)
  found = routine(x => x.tanh(), even_grid(-4.0, 4.0, 257), :absolute(1e-7), format)
  expect found.error <= 1e-7
  expect found.evaluate(-6_000_000) is some(output)
    and format.decode_value(output).is_near(-0.02235, 0.0001)
}

test "a parabola with room between its inputs is still one exact piece" {
  found = routine(x => (x - 2.0).powi(2) - 1.0, [0.0, 1.0, 3.0, 4.0], :absolute(0.0), Format(16, 0))
  expect found.pieces.map(piece => piece.degree) == [2]
  expect outputs_of(found, [0, 1, 2, 3, 4]) == [3, 0, -1, 0, 3]
}

test "in 64 bits, a crest on the very end of a word gets a longer shift, and not a cut" {
  format = format_of(64, 60, 60)
  found = routine(x => (x - 0.25).powi(2) - 1.0, [0.0, 0.125, 0.75, 1.0], :absolute(0.0), format)
  expect found.pieces.size == 1 and found.evaluate(1 << 58) == -(1 << 60)
}
