fn words_of(grid: [F64], format: Format) -> List<Int> {
  input_words(Samples.of(_ => 1.0, grid, :absolute), format)
}

test "inputs are taken only if they're exactly words, and the lowest that isn't is named" {
  format = Format(8, 4)
  expect words_of([7.9375, -8.0, -0.0, 0.5], format) == [-128, 0, 8, 127]
  expect words_of([9.0, 8.0, 0.0], format) fails :input_overflow(x) and x == 8.0
  expect words_of([8.0, 0.3, 0.1], format) fails :input_not_a_word(x) and x == 0.1
  expect words_of([0.0, 5e-324], format) fails :input_not_a_word(x) and x == 5e-324
  expect words_of([1.0, -F64(1).ldexp(63)], Format(64, 0)) == [Int.min_value(), 1]
}
