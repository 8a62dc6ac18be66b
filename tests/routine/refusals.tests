// What a routine refuses, and in what order. The refusals of output limits are in limits.tests.

import minimax { Format, Refusal, Target, routine }
import ./helpers { celsius, format_of, inputs }

test "an output that's too coarse or too narrow is refused at the lowest input" {
  grid = inputs(300, 3800)
  expect routine(celsius, grid, :absolute(0.1), format_of(16, 0, 0)) fails :output_too_coarse(x)
    and x == 300.0
  expect routine(celsius, grid, :absolute(0.1), format_of(16, 0, 9)) fails :output_overflow(x)
    and x == 300.0
}

test "an input that isn't a word is refused, whatever the function" {
  value = each(0.0, 0.3, 1e300)
  expect routine(
    _ => value,
    [0.0, 0.1, 1.0],
    :absolute(0.0),
    Format(16, 12),
  ) fails :input_not_a_word(x) and x == 0.1
}

fn refusal_of(function: fn(F64) -> F64, grid: [F64], target: Target) -> Refusal? {
  _ = routine(function, grid, target, Format(8, 0), max_pieces: 0) catch reason { return reason }
  none
}

test "refusals come in order, from the target to the number of pieces" {
  expect refusal_of(x => x, [], :absolute(-1.0)) == :bad_target
  expect refusal_of(x => x, [], :absolute(0.0)) == :empty_grid
  expect refusal_of(x => x.ln(), [0.5, 0.0], :absolute(0.0)) == :value_not_finite(0.0)
  expect refusal_of(x => x, [0.5, 0.0], :relative(0.0)) == :relative_to_zero(0.0)
  expect refusal_of(_ => 0.5, [1.0, 128.0], :absolute(0.0)) == :input_overflow(128.0)
  expect refusal_of(_ => 0.5, [2.0, 1.0], :absolute(0.0)) == :output_too_coarse(1.0)
  expect refusal_of(_ => 1.0, [2.0, 1.0], :absolute(0.0)) == :needs_more_pieces(0)
  expect "{Refusal.needs_more_pieces(4)}"
    == "the routine needs more pieces than the 4 allowed: raise max_pieces, or loosen the target"
}

test "sixteen pieces are allowed by default" {
  expect routine(x => x, inputs(1, 16), :absolute(0.0), Format(8, 0), 0).pieces.size == 16
  expect routine(x => x, inputs(1, 17), :absolute(0.0), Format(8, 0), 0) fails :needs_more_pieces(
    16
  )
}
