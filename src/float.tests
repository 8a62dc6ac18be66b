test "a float's places are those of its last digit that isn't 0" {
  expect [0.0, -0.0, 96.0, -0.375, 0.1].map(binary_places) == [0, 0, 0, 3, 55]
  expect binary_places(F64.from_bits(1)) == 1074 and binary_places(F64.max_value()) == 0
}

// The claims rest on this module's reading of a float's bits, so std's `ldexp` checks it.
test "a float's parts multiply back to it" (bits: u64) {
  x = F64.from_bits(bits)
  if not x.is_finite() { return }
  (odd, exponent) = odd_times_power_of_two(x)
  expect F64(odd).ldexp(exponent) == x and (odd % 2 != 0 or x == 0.0)
}
