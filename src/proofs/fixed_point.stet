// Why a float's word can be worked out from its digits and its exponent.

part of fixed_point

// One of the two powers is 1.
spec fn times_power_of_two(digits: Int, exponent: Int) -> Fraction {
  Fraction { top: digits * power(2, exponent), bottom: power(2, -exponent) }
}

proof fn same_number_in_other_terms(x: F64, places: Int, odd: Int, exponent: Int) {
  require places >= 0, exponent >= -1074, steps(x) == odd * power(2, exponent + 1074)

  spec number = times_power_of_two(odd, exponent + places)

  claim word_for(x, places) == number.nearest_whole()

  exponents_add(2, exponent + 1074, places)
  if exponent + places >= 0 {
    exponents_add(2, exponent + places, 1074)
  } else {
    exponents_add(2, exponent + places + 1074, -exponent - places)
  }

  spec scaled = Fraction { top: steps(x) * power(2, places), bottom: steps_in_one() }
  prove scaled.equals(number)
  only_one_whole_is_nearest(scaled, number, number.nearest_whole())
}
