fn ratio(numerator: Int, denominator: Int) -> Ratio {
  Ratio { numerator: Integer.from_int(numerator), denominator: Integer.from_int(denominator) }
}

test "a float becomes the fraction that it really is" {
  expect Ratio.from_float(-0.375) == ratio(-3, 8)
  expect Ratio.from_float(96.0) == ratio(96, 1)
  expect Ratio.from_float(-0.0) == ratio(0, 1)
  expect Ratio.from_float(0.1) == ratio(3602879701896397, 1 << 55)
  expect Ratio.from_float(F64.from_bits(1)).denominator == power_of_two(1074)
}

test "every float comes back unchanged, however it's rounded" (bits: u64) {
  x = F64.from_bits(bits)
  if not x.is_finite() { return }
  exact = Ratio.from_float(x)
  expect exact.nearest() == x and exact.rounded_outward() == x and exact.rounded_inward() == x
}

test "fractions are ordered as their floats are" (a: F64, b: F64) {
  if not a.is_finite() or not b.is_finite() { return }
  expect Ratio.from_float(a).exceeds(Ratio.from_float(b)) == (a > b)
  expect Ratio.from_float(a).minus(Ratio.from_float(b)).nearest() == a - b
}

test "a fraction lies between its two roundings, which are neighbors" (top: i32, bottom: u32) {
  exact = ratio(top, Int(bottom) + 1)
  inner = exact.rounded_inward()
  outer = exact.rounded_outward()
  expect not Ratio.from_float(inner).abs().exceeds(exact.abs())
  expect not exact.abs().exceeds(Ratio.from_float(outer).abs())
  expect inner.nextafter(outer) == outer and outer.sign() == F64(top).sign()
}

test "a fraction beyond the range of floats is still rounded the right way" {
  sign = each(1, -1)
  huge = Ratio { numerator: power_of_two(2000).mul_int(sign), denominator: power_of_two(0) }
  expect huge.rounded_outward() == F64(sign) * F64.infinity()
  expect huge.rounded_inward() == F64(sign) * F64.max_value()

  tiny = Ratio { numerator: Integer.from_int(sign), denominator: power_of_two(2000) }
  expect tiny.rounded_outward() == F64(sign) * F64.from_bits(1)
  expect tiny.rounded_inward() == 0.0
}

test "the nearest float is the one that division gives" (top: i32, bottom: u32) {
  expect ratio(top, Int(bottom) + 1).nearest() == F64(top) / (F64(bottom) + 1.0)
}

test "a fraction that's halfway between two floats goes to the even one" {
  expect ratio((1 << 53) + 1, 1).nearest() == F64(1 << 53)
  expect ratio(-(1 << 53) - 3, 1).nearest() == -F64((1 << 53) + 4)
  expect Ratio { numerator: power_of_two(0), denominator: power_of_two(1075) }.nearest() == 0.0

  top = power_of_two(1024).sub(power_of_two(970))
  expect Ratio { numerator: top, denominator: power_of_two(0) }.nearest() == F64.infinity()
  expect Ratio { numerator: top.sub_int(1), denominator: power_of_two(0) }.nearest()
    == F64.max_value()
}

test "a logarithm is right far beyond the range of floats" {
  expect ratio(3, 5).log2().is_near(F64(0.6).log2(), 1e-15)
  expect Ratio { numerator: power_of_two(5000), denominator: power_of_two(1) }.log2() == 4999.0
  expect Ratio { numerator: power_of_two(1), denominator: power_of_two(5000) }.log2() == -4999.0
}
