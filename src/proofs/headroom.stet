// Why the bounds on a total hold at every distance of a range.

part of headroom

// The total once coefficient k is added, or 0 before the first step.
spec fn total_at(coefficients: [Int], shifts: [Shift], distance: Int, k: Int) -> Int {
  unbounded(coefficients, shifts, distance, k + 1) + (coefficients.get(k) else 0)
}

spec fn are_words(format: Format, total: Int, coefficient: Int, shift: Shift) -> Bool {
  format.holds(total) and format.holds(total - coefficient) and format.holds(moved(total, shift))
}

// The steps down to coefficient k fit, but for the product that comes after them.
spec fn are_words_from(
  format: Format,
  coefficients: [Int],
  shifts: [Shift],
  distance: Int,
  k: Int,
) -> Bool {
  opaque

  (every j, coefficient in coefficients {
    if j >= k {
      format.holds(coefficient)
        and format.holds(total_at(coefficients, shifts, distance, j))
        and format.holds(unbounded(coefficients, shifts, distance, j + 1))
    }
  }) and (k > 0 or format.holds(unbounded(coefficients, shifts, distance, 0)))
}

spec fn Estimate.values(self) -> List<Int> { @terms.map(term => term.value()) }

spec fn Estimate.is_near(self, total: Int, offset: Int) -> Bool {
  opaque

  (total * @unit.value() - value_at(@values(), offset)).abs() <= @slack.value()
}

spec fn Estimate.follows(
  self,
  before: Estimate,
  middle: Int,
  radius: Int,
  shift: Shift,
  coefficient: Int,
) -> Bool {
  opaque

  shift >= 0
    and @unit.value() == before.unit.value() * (1 << shift)
    and is_product(@values(), before.values(), middle, @unit.value() * coefficient)
    and @slack.value()
      == before.slack.value() * (middle.abs() + radius) + before.unit.value() * ((1 << shift) / 2)
}

// The terms are those of before * (middle + offset) + added.
spec fn is_product(terms: [Int], before: [Int], middle: Int, added: Int) -> Bool {
  terms.size == before.size + 1 and every k, term in terms {
    term == (before.get(k - 1) else added) + (before.get(k) else 0) * middle
  }
}

// The most that the terms from k on can come to, if term k is taken to be the linear one.
spec fn swing_of(terms: [Int], radius: Int, k: Int) -> Int {
  decreases terms.size - k

  if k < 0 or k >= terms.size {
    0
  } else {
    (swing_of(terms, radius, k + 1) + terms[k].abs()) * radius
  }
}

spec fn Estimate.is_bounded_by(self, radius: Int, least: Int, most: Int) -> Bool {
  opaque

  spread = swing_of(@values(), radius, 1) + @slack.value()
  @terms.size > 0
    and (least - 1) * @unit.value() < @terms[0].value() - spread
    and @terms[0].value() + spread < (most + 1) * @unit.value()
}

proof fn sizes_multiply(a: Int, b: Int, a_size: Int, b_size: Int) {
  require a.abs() <= a_size, b.abs() <= b_size

  claim (a * b).abs() <= a_size * b_size
}

proof fn value_of_a_product(
  terms: [Int],
  before: [Int],
  middle: Int,
  added: Int,
  offset: Int,
  k: Int,
) {
  require is_product(terms, before, middle, added), 0 <= k <= before.size
  decreases before.size - k

  claim value_at(terms[k..], offset)
    == value_at(before[k..], offset) * (middle + offset) + (before.get(k - 1) else added)

  if k < before.size {
    value_of_a_product(terms, before, middle, added, offset, k + 1)
  }
}

proof fn the_next_is_near(
  before: Estimate,
  next: Estimate,
  middle: Int,
  radius: Int,
  shift: Shift,
  coefficient: Int,
  total: Int,
  distance: Int,
) {
  spec offset = distance - middle

  require next.follows(before, middle, radius, shift, coefficient)
  require offset.abs() <= radius, before.is_near(total, offset)

  claim next.is_near(moved(total * distance, shift) + coefficient, offset)

  spec unit = before.unit.value()
  spec earlier = total * unit - value_at(before.values(), offset)
  spec rounding = moved(total * distance, shift) * (1 << shift) - total * distance
  value_of_a_product(
    next.values(),
    before.values(),
    middle,
    next.unit.value() * coefficient,
    offset,
    0,
  )
  sizes_multiply(earlier, distance, before.slack.value(), middle.abs() + radius)
  sizes_multiply(unit, rounding, unit, (1 << shift) / 2)

  // The new miss is the old one times the distance, plus this step's rounding.
  prove (moved(total * distance, shift) + coefficient) * next.unit.value()
      - value_at(next.values(), offset)
    == earlier * distance + unit * rounding
}

proof fn terms_stay_within_their_swing(terms: [Int], radius: Int, offset: Int, k: Int) {
  require offset.abs() <= radius, 0 <= k <= terms.size
  decreases terms.size - k

  claim (value_at(terms[k..], offset) * offset).abs() <= swing_of(terms, radius, k)

  if k < terms.size { terms_stay_within_their_swing(terms, radius, offset, k + 1) }
}

proof fn a_near_total_is_bounded(
  estimate: Estimate,
  radius: Int,
  least: Int,
  most: Int,
  total: Int,
  offset: Int,
) {
  require offset.abs() <= radius,
    estimate.is_near(total, offset),
    estimate.is_bounded_by(radius, least, most)

  claim least <= total <= most

  terms_stay_within_their_swing(estimate.values(), radius, offset, 1)
}

proof fn what_is_between_fits(
  format: Format,
  least: Int,
  most: Int,
  total: Int,
  coefficient: Int,
  shift: Shift,
) {
  require least <= total <= most
  require are_words(format, least, coefficient, shift), are_words(format, most, coefficient, shift)

  claim are_words(format, total, coefficient, shift)
}

proof fn one_more_step_fits(
  format: Format,
  coefficients: [Int],
  shifts: [Shift],
  distance: Int,
  k: Int,
) {
  require 0 <= k < coefficients.size == shifts.size, format.holds(coefficients[k])
  require are_words_from(format, coefficients, shifts, distance, k + 1)
  require are_words(
    format,
    total_at(coefficients, shifts, distance, k),
    coefficients[k],
    if k == 0 { shifts[0] } else { 0 },
  )

  claim are_words_from(format, coefficients, shifts, distance, k)
}

proof fn every_step_fits(format: Format, coefficients: [Int], shifts: [Shift], distance: Int) {
  require format.holds(distance), are_words_from(format, coefficients, shifts, distance, 0)

  claim never_overflows(format, coefficients, shifts, distance)
}
