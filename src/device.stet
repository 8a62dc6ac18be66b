// The integer arithmetic that a device does for one piece of a routine.

import ./fixed_point { Format }

// How many places a number is moved to the right, or to the left if that's negative.
pub type Shift = Int where -63 <= it <= 126

// Runs Horner's rule on an input's distance from the middle. The constant term comes first. Once
// coefficient k is added, the total is multiplied by the distance and moved by shift k, but for the
// last step, which only moves it. Returns none if any number but a product doesn't fit in a word.
pub fn run(format: Format, middle: Int, coefficients: [Int], shifts: [Shift], input: Int) -> Int? {
  require coefficients.size == shifts.size

  claim (result is not none) == never_overflows(format, coefficients, shifts, input - middle)
  claim if result is some(output) { output == unbounded(coefficients, shifts, input - middle, 0) }

  distance = try format.to_word(i128(input) - middle)
  var carried = 0
  for k in reverse 0..coefficients.size {
    invariant carried == unbounded(coefficients, shifts, distance, k)
    invariant every done in k..coefficients.size {
      step_fits(format, coefficients, shifts, distance, done)
    }

    coefficient = try format.to_word(coefficients[k])
    total = try format.to_word(i128(carried) + coefficient)
    carried = try format.to_word(shifted(total, if k == 0 { 1 } else { distance }, shifts[k]))
  }

  carried
}

// Returns total * factor / 2^shift, rounded to the nearest whole number, with a tie going up.
pub fn shifted(total: Int, factor: Int, shift: Shift) -> i128 {
  require shift >= 0 or factor == 1

  claim result == moved(total * factor, shift)

  product = i128(total) * factor
  if shift < 0 { return product * (i128(1) << -shift) }
  (product + ((i128(1) << shift) >> 1)) >> shift
}

pub spec fn moved(n: Int, shift: Shift) -> Int {
  if shift < 0 { n * (1 << -shift) } else { (n + (1 << shift) / 2) >> shift }
}

// What the step for coefficient k would pass on if words had no limit. Step 0 gives the output.
pub spec fn unbounded(coefficients: [Int], shifts: [Shift], distance: Int, k: Int) -> Int {
  decreases coefficients.size - k

  if k < 0 or k >= coefficients.size or k >= shifts.size { return 0 }
  total = unbounded(coefficients, shifts, distance, k + 1) + coefficients[k]
  moved(total * if k == 0 { 1 } else { distance }, shifts[k])
}

// The distance fits in a word, and so do the coefficient, the sum and the result of every step.
pub spec fn never_overflows(
  format: Format,
  coefficients: [Int],
  shifts: [Shift],
  distance: Int,
) -> Bool {
  format.holds(distance)
    and every k in 0..coefficients.size { step_fits(format, coefficients, shifts, distance, k) }
}

spec fn step_fits(
  format: Format,
  coefficients: [Int],
  shifts: [Shift],
  distance: Int,
  k: Int,
) -> Bool {
  coefficient = coefficients.get(k) else 0
  format.holds(coefficient)
    and format.holds(unbounded(coefficients, shifts, distance, k + 1) + coefficient)
    and format.holds(unbounded(coefficients, shifts, distance, k))
}
