// The pieces of routines that users have asked for, and how they move with their grid.

import math { pi }
import minimax { Format, Piece, RuledOut, Target, even_grid, routine }
import ./helpers { celsius, format_of, inputs }

test "a thermistor on raw counts is one piece in 16 bits" {
  found = routine(celsius, inputs(300, 3800), :absolute(0.1), format_of(16, 0, 8))
  expect found.pieces.map(piece => (piece.middle, piece.degree)) == [(2050, 8)]
  expect found.error <= 0.1
  expect found.evaluate(299) is none and found.evaluate(3801) is none
  expect found.evaluate(300) is not none and found.evaluate(3800) is not none
}

test "the README's routine is as it's printed there" {
  found = routine(celsius, inputs(300, 3800), :absolute(0.5), format_of(16, 0, 8), max_degree: 3)
  expect found.pieces.map(piece => "{piece.first_word} {piece.coefficients} {piece.shifts}") == [
    "300 [16210, -12131, 10903, -26893] [0, 10, 10, 11]",
    "1175 [18184, -26429] [1, 11]",
    "2050 [6114, -11891, -13352, -27667] [2, 9, 12, 11]",
  ]
  expect found.error.to_fixed(3) == "0.478" and found.worst_input == 1545.0
  expect found.evaluate(1500) == 9815
}

test "a sine is one piece, unless its top is beyond the output words" {
  grid = inputs(0, 32767, 15)
  roomy = routine(x => (pi * x / 2.0).sin(), grid, :absolute(0.0001), format_of(16, 15, 14))
  expect roomy.pieces.map(piece => piece.degree) == [5]

  tight = routine(x => (pi * x / 2.0).sin(), grid, :absolute(0.0001), format_of(16, 15, 15))
  expect tight.pieces.size > 1 and tight.evaluate(32767) is some(top) and 32765 <= top <= 32767
}

test "a looser target can take more pieces" {
  (grid, format) = (even_grid(0.0, 1.0, 16_385), Format(16, 14))
  tight = routine(x => (pi * x / 2.0).sin(), grid, :absolute(0.0001), format)
  expect tight.pieces.map(piece => piece.degree) == [5]

  loose = routine(x => (pi * x / 2.0).sin(), grid, :absolute(0.00015), format)
  expect loose.pieces.map(piece => (piece.first_word, piece.degree))
    == [(0, 3), (8192, 3), (12288, 2)]
}

test "a corner is cut into two exact lines, if two pieces are allowed" {
  (grid, format) = (inputs(-100, 99), Format(16, 0))
  found = routine(x => x.abs(), grid, :absolute(0.0), format, max_degree: 1)
  expect found.pieces.map(piece => (piece.first_word, piece.middle, piece.degree))
    == [(-100, -50, 1), (0, 50, 1)]
  expect found.error == 0.0 and found.worst_input == -100.0

  two = routine(x => x.abs(), grid, :absolute(0.0), format, 1, 2)
  expect two.pieces == found.pieces and two.error == 0.0 and two.worst_input == -100.0
  expect routine(x => x.abs(), grid, :absolute(0.0), format, 1, 1) fails :needs_more_pieces(1)
}

test "a square root in cubics needs more than four pieces" {
  (grid, format) = (inputs(0, 32767, 15), format_of(16, 15, 14))
  found = routine(x => x.sqrt(), grid, :absolute(0.001), format, max_degree: 3)
  expect found.pieces.last() is some(last) and last.first_word == 16384 and last.degree == 2
  expect routine(x => x.sqrt(), grid, :absolute(0.001), format, 3, 4) fails :needs_more_pieces(4)
}

test "a reciprocal meets a relative target" {
  found = routine(x => 1.0 / x, inputs(16384, 32767, 15), :relative(0.001), format_of(16, 15, 13))
  expect found.pieces.map(piece => piece.degree) == [4] and found.error <= 0.001
}

test "a slope that no F64 holds needs no cut" {
  found = routine(x => x / 3.0, [0.0, 3.0, 6.0], :absolute(0.0), Format(each(8, 64), 0))
  expect found.pieces.map(piece => piece.degree) == [1] and found.error == 0.0
}

test "a middle and its distances needn't be floats" {
  grid = [-F64(1).ldexp(63), 1.0, F64(1).ldexp(62)]
  found = routine(x => x, grid[1..], :absolute(0.0), Format(64, 0))
  expect found.pieces.map(piece => (piece.middle, piece.degree)) == [((1 << 61) + 1, 1)]
  expect routine(x => x, grid, :absolute(0.0), Format(64, 0)).evaluate(-5) == -5
}

test "moving the thermistor by a billion counts changes only the positions" {
  format = format_of(32, 0, 16)
  near = routine(celsius, inputs(300, 3800), :absolute(0.1), format)
  far = routine(a => celsius(a - 1e9), inputs(1_000_000_300, 1_000_003_800), :absolute(0.1), format)
  expect far.pieces.map(piece => (piece.middle, piece.degree)) == [(1_000_002_050, 8)]
  expect far.pieces.map(piece => (piece.coefficients, piece.shifts, piece.error))
    == near.pieces.map(piece => (piece.coefficients, piece.shifts, piece.error))
  expect far.error == near.error and far.worst_input == near.worst_input + 1e9
}

fn moved(piece: Piece, words: Int) -> Piece {
  step = F64(words) / 8.0
  Piece {
    ..piece,
    first_word: piece.first_word + words,
    last_word: piece.last_word + words,
    middle: piece.middle + words,
    worst_input: piece.worst_input + step,
    ruled_out: piece.ruled_out.map(lower => {
      RuledOut { ..lower, inputs: lower.inputs.map(x => x + step) }
    }),
  }
}

type Table = List<(i8, i8)> where 1 <= it.size <= 30

// Small whole values make many errors tie, where the least change to the search would show.
test "moving any table by whole words changes only the positions, even in the evidence" (
  rows: Table,
  words: i32,
  step: u8,
  max_degree: u8,
) {
  values = Map.of_pairs(rows.map(((x, y)) => (Int(x) * 2, F64(y))))
  near = values.keys().map(word => F64(word) / 8.0)
  (target, format) = (Target.absolute(F64(step) / 8.0), format_of(40, 3, 20))
  offset = F64(words) / 8.0
  here = routine(x => looked_up(values, x), near, target, format, max_degree, 30)
  far = near.map(x => x + offset).reversed()
  there = routine(x => looked_up(values, x - offset), far, target, format, max_degree, 30)

  expect there.pieces == here.pieces.map(piece => moved(piece, words))
  expect there.error == here.error and there.worst_input == here.worst_input + offset
}

fn looked_up(values: Map<Int, F64>, x: F64) -> F64 {
  values[(x * 8.0).to_int() else panic("an input is a word")]
}
