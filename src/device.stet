// The integer arithmetic that a device does for one piece of a routine.

import ./fixed_point { Format }

// How many places a number is moved to the right, or to the left if that's negative.
pub type Shift = Int where -63 <= it <= 126

// Runs Horner's rule on an input's distance from the middle. The constant term comes first. Once
// coefficient k is added, the total is multiplied by the distance and moved by shift k, but for the
// last step, which only moves it. Returns none if any number but a product doesn't fit in a word.
pub fn run(format: Format, middle: Int, coefficients: [Int], shifts: [Shift], input: Int) -> Int? {
  require coefficients.size == shifts.size

  distance = try format.to_word(i128(input) - middle)
  var carried = 0
  for k in reverse 0..coefficients.size {
    coefficient = try format.to_word(coefficients[k])
    total = try format.to_word(i128(carried) + coefficient)
    carried = try format.to_word(shifted(total, if k == 0 { 1 } else { distance }, shifts[k]))
  }

  carried
}

// Returns total * factor / 2^shift, rounded to the nearest whole number, with a tie going up.
pub fn shifted(total: Int, factor: Int, shift: Shift) -> i128 {
  require shift >= 0 or factor == 1

  product = i128(total) * factor
  if shift < 0 { return product * (i128(1) << -shift) }
  (product + ((i128(1) << shift) >> 1)) >> shift
}
