// Finds out whether a device overflows anywhere in a range of distances, which may be far too long
// to try one at a time.
//
// Each total is an exact polynomial, but for the roundings so far. Written around the middle of a
// range, that polynomial gives bounds on the total, which close in quickly as the range is halved.

part proofs/headroom

import big { Integer }
import ./device { Shift, moved, never_overflows, run, shifted, unbounded }
import ./fixed_point { Format, middle_of }
import ./polynomial { value_at }
import ./ratio { floor_of, is_positive }

// All the distances from the first to the last, and how many of them are inputs of the grid.
pub data Reach { first: Int, last: Int, input_count: Size } where first <= last

// Trying this many distances costs about as much as working out their bounds.
const few_distances = 256

// A total that stays within its roundings of a word's end defeats the bounds, however short the
// range. This many halvings are far more than any other total needs.
const spare_halvings = 4096

// Returns true only if nothing overflows at any distance. It may return false without having found
// an overflow, but never for up to a million distances, or if they're all inputs.
pub fn has_room(format: Format, coefficients: [Int], shifts: [Shift], reach: Reach) -> Bool {
  require coefficients.size == shifts.size > 0, every k in 1..shifts.size { shifts[k] >= 0 }

  claim if result {
    runs_between(format, coefficients, shifts, reach.first, reach.last)
  }

  var halvings = spare_halvings + reach.input_count / (few_distances / 2)
  has_room_between(format, coefficients, shifts, reach.first, reach.last, edit halvings)
}

fn has_room_between(
  format: Format,
  coefficients: [Int],
  shifts: [Shift],
  first: Int,
  last: Int,
  edit halvings: Int,
) -> Bool {
  require coefficients.size == shifts.size > 0, every k in 1..shifts.size { shifts[k] >= 0 }
  require first <= last
  decreases i128(last) - first

  claim if result { runs_between(format, coefficients, shifts, first, last) }

  if run(format, 0, coefficients, shifts, first) is none { return false }
  if run(format, 0, coefficients, shifts, last) is none { return false }
  if i128(last) - first < few_distances {
    for distance in first..last {
      if run(format, 0, coefficients, shifts, distance) is none { return false }
    }

    return true
  }

  // The radius may leave out the first distance, which has been tried.
  middle = middle_of(first, last)
  if bounds_fit(format, coefficients, shifts, middle, last - middle) {
    prove every distance in first + 1..last {
      never_overflows(format, coefficients, shifts, distance)
    } by {
      every_step_fits(format, coefficients, shifts, distance)
    }

    return true
  }

  if halvings <= 0 { return false }
  halvings -= 1
  has_room_between(format, coefficients, shifts, first, middle - 1, edit halvings)
    and has_room_between(format, coefficients, shifts, middle, last, edit halvings)
}

// Whether the bounds show that every step fits, at the distances within the radius of the middle.
fn bounds_fit(
  format: Format,
  coefficients: [Int],
  shifts: [Shift],
  middle: Int,
  radius: Int,
) -> Bool {
  require coefficients.size == shifts.size > 0, every k in 1..shifts.size { shifts[k] >= 0 }
  require radius >= 0

  claim if result {
    every distance in middle - radius..=middle + radius {
      are_words_from(format, coefficients, shifts, distance, 0)
    }
  }

  var estimate = Estimate.zero()
  for k in reverse 0..coefficients.size {
    invariant every distance in middle - radius..=middle + radius {
      estimate.is_near(total_at(coefficients, shifts, distance, k), distance - middle)
        and are_words_from(format, coefficients, shifts, distance, k)
    }

    coefficient = format.to_word(coefficients[k]) else return false
    shift = shifts.get(k + 1) else 0
    next = estimate.next(middle, radius, shift, coefficient)
    (least, most) = next.bounds(radius) else return false
    last_shift = if k == 0 { shifts[0] } else { 0 }
    if not fits(format, least, coefficient, last_shift) { return false }
    if not fits(format, most, coefficient, last_shift) { return false }

    prove every distance in middle - radius..=middle + radius {
      next.is_near(total_at(coefficients, shifts, distance, k), distance - middle)
        and are_words_from(format, coefficients, shifts, distance, k)
    } by {
      spec before = total_at(coefficients, shifts, distance, k + 1)
      spec total = total_at(coefficients, shifts, distance, k)
      prove total == moved(before * distance, shift) + coefficient
      the_next_is_near(estimate, next, middle, radius, shift, coefficient, before, distance)
      a_near_total_is_bounded(next, radius, least, most, total, distance - middle)
      what_is_between_fits(format, least, most, total, coefficient, last_shift)
      one_more_step_fits(format, coefficients, shifts, distance, k)
    }

    estimate = next
  }

  true
}

// Whether a word holds a total, the product that it was added up from, and the total once it's
// moved.
fn fits(format: Format, total: Int, coefficient: Int, shift: Shift) -> Bool {
  claim result == are_words(format, total, coefficient, shift)

  format.to_word(total) is not none
    and format.to_word(i128(total) - coefficient) is not none
    and format.to_word(shifted(total, 1, shift)) is not none
}

// A total times `unit` is within `slack` of a polynomial in the offset from a range's middle.
data Estimate { terms: List<Integer>, slack: Integer, unit: Integer } where is_positive(unit)

fn Estimate.zero() -> Estimate {
  Estimate { terms: [], slack: Integer.from_int(0), unit: Integer.from_int(1) }
}

// Multiplies the total by the distance, shifts it, and adds the coefficient.
fn Estimate.next(self, middle: Int, radius: Int, shift: Shift, coefficient: Int) -> Estimate {
  require shift >= 0

  claim result.follows(self, middle, radius, shift, coefficient)

  step = i128(1) << shift
  unit = @unit.mul(Integer.from_i128(step))
  terms = List.filled_by(@terms.size + 1, k => {
    below = if k == 0 { unit.mul_int(coefficient) } else { @terms[k - 1] }
    if k < @terms.size { below.add(@terms[k].mul_int(middle)) } else { below }
  })

  farthest = Integer.from_int(middle).abs().add_int(radius)
  rounding = @unit.mul(Integer.from_i128(step / 2))
  Estimate { terms, slack: @slack.mul(farthest).add(rounding), unit }
}

// Returns the least and the most that the total may be, or none if either is beyond every word.
fn Estimate.bounds(self, radius: Int) -> (Int, Int)? {
  require @terms.size > 0

  claim if result is some((least, most)) { @is_bounded_by(radius, least, most) }

  var swing = Integer.from_int(0)
  for k in reverse 1..@terms.size {
    invariant swing.value() == swing_of(@values(), radius, k)

    swing = swing.add(@terms[k].abs()).mul_int(radius)
  }

  spread = swing.add(@slack)
  least = floor_of(spread.sub(@terms[0]), @unit).neg()
  most = floor_of(spread.add(@terms[0]), @unit)
  (try least.to_int(), try most.to_int())
}

pub spec fn runs_between(
  format: Format,
  coefficients: [Int],
  shifts: [Shift],
  first: Int,
  last: Int,
) -> Bool {
  every distance in first..=last { never_overflows(format, coefficients, shifts, distance) }
}
