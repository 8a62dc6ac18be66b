// Rounds an exact polynomial to a device's words, and chooses the shift for each step.
//
// A step's *places* are the fraction bits that its total has beyond an output's, which may be fewer
// than none. Each shift is the difference between one step's places and the next's.

import big { Integer }
import ./device { Shift }
import ./fixed_point { Format }
import ./fraction { Fraction }
import ./headroom { Reach, has_room }
import ./ratio { Ratio }

// What `device.run` takes.
pub data Integers { coefficients: List<Int>, shifts: List<Shift> }

// The polynomial turns a distance in input words into output words, and has its constant term
// first. Each step keeps as many places as have room at all of the distances. Returns none if no
// shifts will do. Whether the outputs fit, and are good enough, is for the caller to find out.
pub fn rounded(polynomial: [Ratio], reach: Reach, format: Format) -> Integers? {
  require polynomial.size > 0

  // Rounding a constant twice could end at a word that isn't the nearest.
  if polynomial.size == 1 {
    return Integers { coefficients: [nearest_output(polynomial[0], format)], shifts: [0] }
  }

  degree = polynomial.size - 1
  ceilings = most_places(polynomial, format)
  var places = ceilings[degree]
  highest = word_at(polynomial[degree], places, format) else panic("it fits at its ceiling")

  // These are the steps so far, with a last shift of 0.
  var steps = Integers { coefficients: [highest], shifts: [0] }
  for k in reverse 0..degree {
    steps = try with_finest_step(steps, polynomial[k], ceilings[k], places, reach, format)
    places -= steps.shifts[1]
  }

  // This would move all of a word's bits out of it.
  if places <= -format.word_bits { return none }
  steps.shifts[0] = places
  steps
}

// Returns the word that's nearest to a number of output words, which may be beyond them all.
pub fn nearest_output(number: Ratio, format: Format) -> Int {
  claim is_nearest_word(result, number.value(), format)

  largest = format.largest_word()
  whole = nearest_whole(number.numerator, number.denominator)
  if whole.compare(Integer.from_int(largest)) > 0 { return largest }

  if whole.compare(Integer.from_int(-largest - 1)) < 0 {
    proof mul_monotonic(whole.value(), -largest - 2, number.denominator.value())
    return -largest - 1
  }

  whole.to_int() else panic("a word fits in an Int")
}

// A shift that's any longer would leave nothing of any product.
fn longest_shift(format: Format) -> Shift { 2 * format.word_bits - 2 }

// Returns the most places that each step may have. Its coefficient has to fit, and one shift has to
// take it down to the next step, with a place to spare for that step's sum.
fn most_places(polynomial: [Ratio], format: Format) -> List<Int> {
  var ceilings = List<Int>(), places = 0
  for coefficient in polynomial {
    places += longest_shift(format) - 1
    if not coefficient.numerator.is_zero() {
      places = min(places, format.word_bits - coefficient.exponent())
    }

    while word_at(coefficient, places, format) is none { places -= 1 }
    ceilings.push(places)
  }

  ceilings
}

// Adds the step with the shortest shift that leaves room. The places are those of the step before.
fn with_finest_step(
  take steps: Integers,
  exact: Ratio,
  ceiling: Int,
  places: Int,
  reach: Reach,
  format: Format,
) -> Integers? {
  steps.coefficients.insert(0, 0)
  steps.shifts.insert(0, 0)
  for shift in max(places - ceiling, 0)..=longest_shift(format) {
    steps.coefficients[0] =
      word_at(exact, places - shift, format) else panic("it fits below its ceiling")
    steps.shifts[1] = shift
    if has_room(format, steps.coefficients, steps.shifts, reach) { return steps }
  }

  none
}

// Returns the whole number that's nearest to number * 2^places, or none if it doesn't fit a word.
fn word_at(number: Ratio, places: Int, format: Format) -> Int? {
  top = number.numerator.shl(max(places, 0))
  format.to_word(try nearest_whole(top, number.denominator.shl(max(-places, 0))).to_i128())
}

fn nearest_whole(top: Integer, bottom: Integer) -> Integer {
  top.div_rounded(bottom, :half_even) else panic("a denominator is positive")
}

// The word fits, and no other that does is nearer to the number.
pub spec fn is_nearest_word(word: Int, number: Fraction, format: Format) -> Bool {
  miss = 2 * (word * number.bottom - number.top)
  format.holds(word)
    and (miss <= number.bottom or not format.holds(word - 1))
    and (miss >= -number.bottom or not format.holds(word + 1))
}
