test "a shift rounds to the nearest, and a tie goes up whatever its sign" {
  expect [5, 6, -6, -7].map(n => shifted(n, 1, 2)) == [1, 2, -1, -2]
  expect shifted(-7, 3, 0) == -21 and shifted(-7, 1, -2) == -28
}

test "each step has its own shift, and the first of them makes the output" {
  // The distance is 5. 100 * 5 / 8 rounds to 63, (63 - 20) * 5 / 4 to 54, and (54 + 7) / 2 to 31.
  expect run(Format(8, 0), 10, [7, -20, 100], [1, 2, 3], 15) == 31
  expect run(Format(8, 0), 10, [7, -20, 100], [-1, 2, 3], 15) == 122
  expect run(Format(8, 0), 10, [7], [0], 15) == 7
}

test "any number but a product that doesn't fit gives no output" {
  format = Format(8, 0)

  // The distance.
  expect run(format, -1, [1], [0], 126) == 1 and run(format, -1, [1], [0], 127) is none

  // A coefficient, though the sum would fit.
  expect run(format, 0, [128, -1], [0, 0], 5) is none

  // A shifted product, though the sum would fit.
  expect run(format, 0, [-100, 127], [0, 1], 2) == 27
  expect run(format, 0, [-100, 64], [0, 1], 4) is none

  // A sum, though the output would fit.
  expect run(format, 0, [126, 1], [1, 0], 1) == 64 and run(format, 0, [126, 1], [1, 0], 2) is none

  // The output.
  expect run(format, 0, [-64], [-1], 0) == -128 and run(format, 0, [64], [-1], 0) is none
}

test "the widest words subtract, multiply and shift exactly" {
  least = Int.min_value()
  expect run(Format(64, 0), 0, [0, least], [0, 126], least) == 1
  expect run(Format(64, 0), 0, [0, least], [0, 63], least + 1) == Int.max_value()
  expect run(Format(64, 0), 0, [-1], [-63], 0) == least
  expect run(Format(64, 0), 1, [0], [0], least) is none
}
