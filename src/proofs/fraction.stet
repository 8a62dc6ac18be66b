// Why equal fractions can stand in for each other.

part of fraction

// Multiplying by a positive number keeps two numbers' order.
proof fn order_is_kept(a: Int, b: Int, factor: Int) {
  require factor > 0

  claim (a * factor < b * factor) == (a < b) and (a * factor == b * factor) == (a == b)
}

pub proof fn only_one_whole_is_nearest(number: Fraction, same: Fraction, n: Int) {
  require number.equals(same), same.has_nearest_whole(n)

  claim number.nearest_whole() == n

  spec miss = 2 * (n * number.bottom - number.top)
  order_is_kept(miss, number.bottom, same.bottom)
}

pub proof fn order_is_transitive(a: Fraction, b: Fraction, c: Fraction) {
  require not a.exceeds(b), not b.exceeds(c)

  claim not a.exceeds(c)
  claim c.exceeds(a) == (b.exceeds(a) or c.exceeds(b))
}

pub proof fn equals_compare_alike(a: Fraction, b: Fraction, other: Fraction) {
  require a.equals(b)

  claim a.exceeds(other) == b.exceeds(other) and other.exceeds(a) == other.exceeds(b)
  claim a.equals(other) == b.equals(other)
}

pub proof fn equals_have_one_size(a: Fraction, b: Fraction, size: Fraction) {
  require a.equals(b)

  claim a.abs().equals(b.abs()) and (a.top < 0) == (b.top < 0)
  claim a.is_within(size) == b.is_within(size) and a.reaches(size) == b.reaches(size)
}
