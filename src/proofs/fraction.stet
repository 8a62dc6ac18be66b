// Why equal fractions can stand in for each other.

part of fraction

// Multiplying by a positive number keeps two numbers' order.
proof fn order_is_kept(a: Int, b: Int, factor: Int) {
  require factor > 0

  claim (a * factor < b * factor) == (a < b) and (a * factor == b * factor) == (a == b)
}

pub proof fn only_one_whole_is_nearest(number: Fraction, same: Fraction, n: Int) {
  require number.equals(same), same.has_nearest_whole(n)

  claim number.nearest_whole() == n

  spec miss = 2 * (n * number.bottom - number.top)
  spec same_miss = 2 * (n * same.bottom - same.top)
  prove miss * same.bottom == same_miss * number.bottom
  order_is_kept(miss, number.bottom, same.bottom)
  order_is_kept(miss, -number.bottom, same.bottom)
  order_is_kept(same_miss, same.bottom, number.bottom)
  order_is_kept(same_miss, -same.bottom, number.bottom)
  prove number.has_nearest_whole(n)

  spec gap = number.nearest_whole() - n
  order_is_kept(gap, 1, number.bottom)
  order_is_kept(gap, -1, number.bottom)
}
