// What the tests of routines in this folder share.

import minimax { Format, Routine }

pub fn format_of(word_bits: Int, input_fraction_bits: Int, fraction_bits: Int) -> Format {
  Format { word_bits, input_fraction_bits, fraction_bits }
}

// The inputs that the words from first to last stand for.
pub fn inputs(first: Int, last: Int, fraction_bits: Int = 0) -> List<F64> {
  List.filled_by(last - first + 1, i => F64(first + i).ldexp(-fraction_bits))
}

// A thermistor's temperature, from a count of a 12-bit ADC.
pub fn celsius(count: F64) -> F64 {
  1.0 / (1.0 / 298.15 + (count / (4096.0 - count)).ln() / 3950.0) - 273.15
}

pub fn outputs_of(found: Routine, words: [Int]) -> List<Int?> {
  words.map(word => found.evaluate(word))
}
