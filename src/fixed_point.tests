test "a number is rounded to the nearest word, and a tie to the even one" {
  format = Format { word_bits: 8, input_fraction_bits: 2, fraction_bits: 4 }
  expect [0.3, 0.375, 0.625, -0.625].map(x => format.encode_input(x)) == [1, 2, 2, -2]
  expect format.encode_value(0.3) == 5 and format.decode_value(5) == 0.3125
}

test "a word holds one more negative number than positive" {
  format = Format(each(2, 8, 32, 64), 0)
  bound = F64(1).ldexp(format.word_bits - 1)
  expect format.encode_input(-bound) is not none and format.encode_input(bound) is none
  expect format.encode_input(bound.nextafter(0.0).floor()) is not none
  expect format.encode_input((-bound).nextafter(-F64.infinity()).floor()) is none
  expect format.encode_input(each(F64.nan(), F64.infinity(), F64.max_value())) is none
}

test "a product's tie is rounded up, whatever its sign" {
  expect horner(Format(8, 4), [0, 1], 8) == 1
  expect horner(Format(8, 4), [0, 1], -8) == 0
  expect horner(Format(8, 4), [0, 1], -9) == -1
  expect horner(Format(8, 0), [1, 2, 3], 5) == 86
}

test "an overflow at any step gives no answer, even if the last value would fit" {
  format = Format(8, 4)
  expect horner(format, [1], 128) is none
  expect horner(format, [-100, 64], 32) is none
  expect horner(format, [-100, 63], 32) == 26
  expect horner(format, [0, 120, 16], 8) is none
  expect horner(format, [0, 119, 16], 8) == 64
}

test "the widest words multiply exactly" {
  least = Int.min_value()
  expect horner(Format(64, 126), [0, least], least) == 1
  expect horner(Format(64, 63), [0, least], least) is none
  expect horner(Format(64, 63), [0, least], least + 1) == Int.max_value()
}

// With 8-bit words, floats are exact.
test "it agrees with float arithmetic" (words: [i8; 3], input: i8, pick: u8) {
  places = Int(pick) % 15
  x = F64(input) / F64(1 << places)
  first = (F64(words[2]) * x + 0.5).floor()
  second = ((first + F64(words[1])) * x + 0.5).floor()
  steps = [first, first + F64(words[1]), second, second + F64(words[0])]
  expected = if steps.all(step => -128.0 <= step <= 127.0) { steps[3].to_int() } else { none }
  expect horner(Format(8, places), words.map(word => Int(word)), input) == expected
}

test "a word is what rounding in floats gives" (x: F64, digits: i32, format: Format) {
  // The second number is often halfway between two words.
  for y in [x, F64(digits).ldexp(-format.fraction_bits - 2)] {
    whole = y.ldexp(format.fraction_bits).round_half_even()
    bound = F64(1).ldexp(format.word_bits - 1)
    expect format.encode_value(y) == if -bound <= whole < bound { whole.to_int() } else { none }
  }
}

test "the largest word is one short of half the words" {
  expect [Format(2, 0), Format(16, 0), Format(64, 0)].map(format => format.largest_word())
    == [1, 32767, Int.max_value()]
}

test "a middle is halfway, rounded up" {
  expect middle_of(0, 99) == 50 and middle_of(-100, -1) == -50 and middle_of(-3, -3) == -3
  expect middle_of(Int.min_value(), Int.max_value()) == 0
  expect middle_of(Int.max_value() - 1, Int.max_value()) == Int.max_value()
}
