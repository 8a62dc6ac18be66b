// Fixed-point numbers, and the integer arithmetic that a device does with them.

pub type WordBits = Int where 2 <= it <= 64

// A product is two words wide, and the half that's added to round it has to fit beside it.
pub type FractionBits = Int where 0 <= it <= 126

// Every number is a signed word. An input stands for itself divided by 2^input_fraction_bits, and a
// coefficient or an output for itself divided by 2^fraction_bits.
pub data Format {
  word_bits: WordBits,
  input_fraction_bits: FractionBits,
  fraction_bits: FractionBits,
} where input_fraction_bits <= 2 * word_bits - 2

// Returns a format that gives inputs, coefficients and outputs the same number of fraction bits.
pub fn Format.new(word_bits: WordBits, fraction_bits: FractionBits) -> Format {
  require fraction_bits <= 2 * word_bits - 2

  Format { word_bits, input_fraction_bits: fraction_bits, fraction_bits }
}

// Returns the word that's nearest to an input, or none if it doesn't fit. A tie goes to the even
// one.
pub fn Format.encode_input(self, x: F64) -> Int? { @nearest_word(x, @input_fraction_bits) }

// Does the same for a coefficient or an output.
pub fn Format.encode_value(self, y: F64) -> Int? { @nearest_word(y, @fraction_bits) }

// Returns the float that's nearest to what a coefficient or an output stands for.
pub fn Format.decode_value(self, word: Int) -> F64 { F64(word).ldexp(-@fraction_bits) }

fn Format.nearest_word(self, x: F64, places: FractionBits) -> Int? {
  @to_word(try x.ldexp(places).round_half_even().to_int())
}

fn Format.to_word(self, n: i128) -> Int? {
  bound = i128(1) << (@word_bits - 1)
  if -bound <= n < bound { Int(n) } else { none }
}

// Evaluates a polynomial by Horner's rule. The constant term comes first. Each product is two words
// wide, and is rounded to the nearest output step, with a tie going up. Returns none if the input,
// a rounded product or a sum doesn't fit in a word, even if wrapping would have come out right.
pub fn horner(format: Format, coefficients: [Int], input: Int) -> Int? {
  x = try format.to_word(input)
  half = (i128(1) << format.input_fraction_bits) >> 1
  var total = 0
  for coefficient in reverse coefficients {
    product = try format.to_word((i128(total) * x + half) >> format.input_fraction_bits)
    total = try format.to_word(i128(product) + coefficient)
  }

  total
}
