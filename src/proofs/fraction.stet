// Why equal fractions can stand in for each other.

part of fraction

// Multiplying by a positive number keeps two numbers' order.
proof fn order_is_kept(a: Int, b: Int, factor: Int) {
  require factor > 0

  claim (a * factor < b * factor) == (a < b) and (a * factor == b * factor) == (a == b)
}

pub proof fn only_one_whole_is_nearest(number: Fraction, same: Fraction, n: Int) {
  require number.equals(same), same.has_nearest_whole(n)

  claim number.nearest_whole() == n

  spec miss = 2 * (n * number.bottom - number.top)
  spec same_miss = 2 * (n * same.bottom - same.top)
  prove miss * same.bottom == same_miss * number.bottom
  order_is_kept(miss, number.bottom, same.bottom)
  order_is_kept(miss, -number.bottom, same.bottom)
  order_is_kept(same_miss, same.bottom, number.bottom)
  order_is_kept(same_miss, -same.bottom, number.bottom)
  prove number.has_nearest_whole(n)

  spec gap = number.nearest_whole() - n
  order_is_kept(gap, 1, number.bottom)
  order_is_kept(gap, -1, number.bottom)
}

pub proof fn order_is_transitive(a: Fraction, b: Fraction, c: Fraction) {
  require not a.exceeds(b), not b.exceeds(c)

  claim not a.exceeds(c)
  claim c.exceeds(a) == (b.exceeds(a) or c.exceeds(b))

  order_is_kept(a.top * b.bottom, b.top * a.bottom, c.bottom)
  order_is_kept(b.top * c.bottom, c.top * b.bottom, a.bottom)
  order_is_kept(a.top * c.bottom, c.top * a.bottom, b.bottom)
}

pub proof fn equals_compare_alike(a: Fraction, b: Fraction, other: Fraction) {
  require a.equals(b)

  claim a.exceeds(other) == b.exceeds(other) and other.exceeds(a) == other.exceeds(b)
  claim a.equals(other) == b.equals(other)

  if a.exceeds(other) { order_is_transitive(other, a, b) } else { order_is_transitive(b, a, other) }
}

pub proof fn equals_have_one_size(a: Fraction, b: Fraction, size: Fraction) {
  require a.equals(b)

  claim a.abs().equals(b.abs()) and (a.top < 0) == (b.top < 0)
  claim a.is_within(size) == b.is_within(size) and a.reaches(size) == b.reaches(size)

  order_is_kept(a.top, 0, b.bottom)
  order_is_kept(b.top, 0, a.bottom)
  equals_compare_alike(a.abs(), b.abs(), size)
}
