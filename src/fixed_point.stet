// Fixed-point numbers, and the integer arithmetic that a device does with them.

part proofs/fixed_point

import big { exponents_add, power, power_of_two_is_shift }
import ./float { steps, steps_in_one }
import ./fraction { Fraction, only_one_whole_is_nearest }

pub type WordBits = Int where 2 <= it <= 64

// A product is two words wide, and the half that's added to round it has to fit beside it.
pub type FractionBits = Int where 0 <= it <= 126

// Every number is a signed word. An input stands for itself divided by 2^input_fraction_bits, and a
// coefficient or an output for itself divided by 2^fraction_bits.
pub data Format {
  word_bits: WordBits,
  input_fraction_bits: FractionBits,
  fraction_bits: FractionBits,
} where input_fraction_bits <= 2 * word_bits - 2

// Returns a format that gives inputs, coefficients and outputs the same number of fraction bits.
pub fn Format.new(word_bits: WordBits, fraction_bits: FractionBits) -> Format {
  require fraction_bits <= 2 * word_bits - 2

  Format { word_bits, input_fraction_bits: fraction_bits, fraction_bits }
}

// Returns the word that's nearest to an input, or none if it doesn't fit. A tie goes to the even
// one.
pub fn Format.encode_input(self, x: F64) -> Int? {
  claim @encodes(x, @input_fraction_bits, result)

  @nearest_word(x, @input_fraction_bits)
}

// Does the same for a coefficient or an output.
pub fn Format.encode_value(self, y: F64) -> Int? {
  claim @encodes(y, @fraction_bits, result)

  @nearest_word(y, @fraction_bits)
}

// Returns the float that's nearest to what a coefficient or an output stands for.
pub fn Format.decode_value(self, word: Int) -> F64 { F64(word).ldexp(-@fraction_bits) }

fn Format.nearest_word(self, x: F64, places: FractionBits) -> Int? {
  claim @encodes(x, places, result)

  if not x.is_finite() { return none }
  (odd, exponent) = float.odd_times_power_of_two(x)
  proof same_number_in_other_terms(x, places, odd, exponent)
  @to_word(try nearest_whole(odd, exponent + places))
}

// Returns the whole number that's nearest to digits * 2^exponent, or none if that's far too large
// for any word.
fn nearest_whole(digits: Int, exponent: Int) -> i128? {
  require -(1 << 53) < digits < 1 << 53

  spec number = times_power_of_two(digits, exponent)

  claim if result is some(n) { n == number.nearest_whole() } by {
    if result is some(n) { only_one_whole_is_nearest(number, number, n) }
  }

  claim if result is none { number.nearest_whole().abs() >= 1 << 64 }

  if digits == 0 { return 0 }
  if exponent >= 64 {
    proof exponents_add(2, 64, exponent - 64)
    proof power_of_two_is_shift(64)
    return none
  }

  if exponent >= 0 { return i128(digits) * (i128(1) << exponent) }

  if exponent < -54 {
    proof exponents_add(2, 54, -exponent - 54)
    return 0
  }

  unit = 1 << -exponent
  below = digits >> -exponent
  twice_rest = 2 * (digits - below * unit)
  if twice_rest < unit or twice_rest == unit and below % 2 == 0 { below } else { below + 1 }
}

// The lowest word is one below this one's opposite.
internal fn Format.largest_word(self) -> Int {
  claim @holds(result) and not @holds(result + 1)

  Int((i128(1) << (@word_bits - 1)) - 1)
}

internal fn Format.to_word(self, n: i128) -> Int? {
  claim if result is some(word) { word == n and @holds(n) } else { not @holds(n) }

  largest = @largest_word()
  if -largest - 1 <= n <= largest { Int(n) } else { none }
}

// Returns the word that's halfway between two, rounded up. So a distance from it fits in a word.
pub fn middle_of(first_word: Int, last_word: Int) -> Int {
  claim 0 <= 2 * result - (first_word + last_word) <= 1

  Int((i128(first_word) + last_word + 1) >> 1)
}

// Evaluates a polynomial by Horner's rule. The constant term comes first. Each product is two words
// wide, and is rounded to the nearest output step, with a tie going up. Returns none if the input,
// a rounded product or a sum doesn't fit in a word, even if wrapping would have come out right.
pub fn horner(format: Format, coefficients: [Int], input: Int) -> Int? {
  claim (result is not none) == never_overflows(format, coefficients, input)
  claim if result is some(output) { output == unbounded(format, coefficients, input) }

  x = try format.to_word(input)
  half = (i128(1) << format.input_fraction_bits) >> 1
  var total = 0
  for k, coefficient in reverse coefficients {
    invariant total == unbounded(format, coefficients[k..], input)
    invariant never_overflows(format, coefficients[k..], input)

    product = try format.to_word((i128(total) * x + half) >> format.input_fraction_bits)
    total = try format.to_word(i128(product) + coefficient)
  }

  total
}

// The whole number that's nearest to x * 2^places, whether or not a word can hold it.
pub spec fn word_for(x: F64, places: Int) -> Int {
  Fraction { top: steps(x) * power(2, places), bottom: steps_in_one() }.nearest_whole()
}

// Whether the answer is x's word if that fits, and none if it doesn't.
spec fn Format.encodes(self, x: F64, places: Int, answer: Int?) -> Bool {
  (answer is not none) == (x.is_finite() and @holds(word_for(x, places)))
    and if answer is some(word) { word == word_for(x, places) }
}

pub spec fn words_for(format: Format, coefficients: [F64]) -> List<Int> {
  coefficients.map(coefficient => word_for(coefficient, format.fraction_bits))
}

pub spec fn Format.holds(self, n: Int) -> Bool {
  -(1 << (@word_bits - 1)) <= n < 1 << (@word_bits - 1)
}

// What `horner` would give if words had no limit.
pub spec fn unbounded(format: Format, coefficients: [Int], input: Int) -> Int {
  if coefficients.size == 0 { return 0 }
  rounded_product(format, unbounded(format, coefficients[1..], input), input) + coefficients[0]
}

pub spec fn rounded_product(format: Format, total: Int, input: Int) -> Int {
  (total * input + (1 << format.input_fraction_bits) / 2) >> format.input_fraction_bits
}

// The input fits in a word, and so do the rounded product and the sum at every step.
pub spec fn never_overflows(format: Format, coefficients: [Int], input: Int) -> Bool {
  format.holds(input) and every k in 0..coefficients.size {
    format.holds(rounded_product(format, unbounded(format, coefficients[k + 1..], input), input))
      and format.holds(unbounded(format, coefficients[k..], input))
  }
}

// Whether a device gets from x to an output with no overflow.
pub spec fn runs_at(format: Format, coefficients: [Int], x: F64) -> Bool {
  never_overflows(format, coefficients, word_for(x, format.input_fraction_bits))
}

// The number that the device's output for x stands for.
pub spec fn output_at(format: Format, coefficients: [Int], x: F64) -> Fraction {
  Fraction {
    top: unbounded(format, coefficients, word_for(x, format.input_fraction_bits)),
    bottom: power(2, format.fraction_bits),
  }
}
